// Checks that time grows in step with the source when block comments' openers begin alike.

import tokenizer { Language }
import ./checks { check_quickly, million, repeated }

fn main() {
  // The shorter comment's closer is never there, so it mustn't be sought past the longer opener.
  rivals = Language { comments: [:block("(*", "]"), :block("(**", ")")] }
  check_quickly(rivals, "(**)".repeat(million), repeated(million, [(:comment(1), 4)]))
}
