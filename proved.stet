// This file is only here for its claims, which are each about several calls together.

import ./tokenizer { Tokenizer }

// Joining all the tokens gives the source back, for any language and any bytes.
pub fn cut_and_join(tokenizer: Tokenizer, source: [u8]) -> List<u8> {
  claim result == source

  tokens = tokenizer.tokenize(source)
  var joined = List<u8>()
  for index in 0..tokens.count() {
    invariant joined == source[..tokens.size_of_first(index)]

    if tokens.get(index) is some(token) { joined.extend(token.text) }
  }

  joined
}

// So does joining the tokens that `iter` gives.
pub fn iterate_and_join(tokenizer: Tokenizer, source: [u8]) -> List<u8> {
  claim result == source

  tokens = tokenizer.tokenize(source)
  var joined = List<u8>(), iterator = tokens.iter()
  while iterator.next() is some(token) {
    invariant identical(iterator.tokens, tokens)
    invariant joined == source[..tokens.size_of_first(iterator.given)]
    decreases source.size - joined.size

    joined.extend(token.text)
  }

  joined
}
