// Says whether a whole name is a keyword.

import masks
import ./page { Draft }
import ./rows { lanes_equal, row_size }
import ./token { Tag, code_of, kind_of, max_declarations, tag_of, unchecked_name }

pub type Keywords { tags: Map<List<u8>, Tag> }

pub fn Keywords.new(words: [Text]) -> Keywords {
  require words.size <= max_declarations
  claim every name: [u8] {
    match kind_of(result.tag_for(name)) {
      :keyword(index) => index < words.size and words[index].bytes == name
      :name => every word in words { word.bytes != name }
      else => false
    }
  }

  var tags = Map<List<u8>, Tag>()
  for index, word in words { tags.put(copy word.bytes, tag_of(:keyword(index))) }

  Keywords { tags }
}

// Returns the keyword's tag, or a name's if it isn't one.
pub fn Keywords.tag_for(self, name: [u8]) -> Tag { @tags.get(name) else tag_of(:name) }

// Gives each of the draft's unchecked names its real code. The last token can't be one.
pub inline fn Keywords.mark(self, edit draft: Draft, source: [u8]) {
  for first in 0..draft.count by row_size {
    var unchecked = lanes_equal(rows.load(draft.codes, first), unchecked_name)
    while unchecked != 0 {
      index = first + masks.first_set_bit(unchecked)
      if index >= draft.count { break }

      name = source[draft.base..][draft.starts[index]..draft.starts[index + 1]]
      draft.codes[index] = code_of(@tag_for(name))
      unchecked = masks.clear_first_set_bit(unchecked)
    }
  }
}
