// Says whether a whole name is a keyword.

import ./token_list { Tag, tag_of }

pub type Keywords { tags: Map<List<u8>, Tag> }

pub fn Keywords.new(words: [Text]) -> Keywords {
  var tags = Map<List<u8>, Tag>()
  for index, word in words { tags.put(copy word.bytes, tag_of(:keyword(index))) }
  Keywords { tags }
}

// Returns the keyword's tag, or a name's if it isn't one.
pub fn Keywords.tag_for(self, name: [u8]) -> Tag { @tags.get(name) else tag_of(:name) }
