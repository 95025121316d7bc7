// This file is only here for its claim, which is about `tokenize` and `get` together.

import ./tokenizer { Tokenizer }

// Joining all the tokens gives the source back, for any language and any bytes.
pub fn cut_and_join(tokenizer: Tokenizer, source: [u8]) -> List<u8> {
  tested claim result == source

  tokens = tokenizer.tokenize(source)
  var joined = List<u8>()
  for index in 0..tokens.count() {
    if tokens.get(index) is some(token) { joined.extend(token.text) }
  }

  joined
}
