// Says whether a whole name is a keyword.

import ./language { are_distinct }
import ./rules { word_kind }
import ./token { Tag, kind_of, max_declarations, tag_of }

pub type Keywords { tags: Map<List<u8>, Tag> }

pub spec fn Keywords.is_for(self, words: [Text]) -> Bool {
  every name: [u8] { kind_of(@tag_for(name)) == word_kind(words, name) }
}

pub fn Keywords.new(words: [Text]) -> Keywords {
  require words.size <= max_declarations
  claim if are_distinct(words) { result.is_for(words) }
  claim every name: [u8] {
    match kind_of(result.tag_for(name)) {
      :keyword(index) => index < words.size and words[index].bytes == name
      :name => every word in words { word.bytes != name }
      else => false
    }
  }

  var tags = Map<List<u8>, Tag>()
  for index, word in words { tags.put(copy word.bytes, tag_of(:keyword(index))) }

  Keywords { tags }
}

// Returns the keyword's tag, or a name's if it isn't one.
pub fn Keywords.tag_for(self, name: [u8]) -> Tag { @tags.get(name) else tag_of(:name) }
