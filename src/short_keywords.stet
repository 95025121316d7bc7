// Tells most names from keywords with one multiplication and no branch, by their first 8 bytes.

import lanes
import masks
import ./keywords { Keywords }
import ./page { Draft, max_tokens }
import ./rows { Row, lanes_equal, row_size }
import ./token { Code, code_of, max_declarations, tag_of, unchecked_name }

const key_size = 8
const name_code = code_of(tag_of(:name))

// A name with this key and size has the first code, and any other has the second. That one is
// `unchecked_name` if a keyword belongs here but was too long, or found the slot taken.
data Slot { key: u64 = 0, size: u32 = 0, codes: [Code; 2] = [name_code; 2] }

pub type ShortKeywords { multiplier: u64, slots: [Slot; 256], longest: Size }

// With 35 keywords, one multiplier in ten gives each a slot of its own.
const multipliers_to_try = 64

pub fn ShortKeywords.new(words: [Text]) -> ShortKeywords {
  require words.size <= max_declarations

  keys = words.map(word => key_of(word.bytes.first_items(key_size).load_le64_padded(), word.size))
  multipliers = List.filled_by(multipliers_to_try, i => u64(2 * i + 1) *% 0x9e37_79b9_7f4a_7c15)
  multiplier = multipliers.max_by(tried => slots_used(keys, tried)) else panic("none was tried")

  var slots = [Slot {}; 256]
  for index, word in words {
    edit slot = slots[slot_of(keys[index], multiplier)]
    if word.size > key_size or slot.size > 0 {
      slot.codes[1] = unchecked_name
    } else {
      slot.key = keys[index]
      slot.size = u32(word.size)
      slot.codes[0] = code_of(tag_of(:keyword(index)))
    }
  }

  ShortKeywords { multiplier, slots, longest: words.map(word => word.size).max() else 0 }
}

fn slots_used(keys: [u64], multiplier: u64) -> Int {
  var is_used = [false; 256], count = 0
  for key in keys {
    count += Int(not replace(edit is_used[slot_of(key, multiplier)], true))
  }

  count
}

// Shifts out the bytes that come after a short name. A longer one keeps some of its first 8 bytes.
inline fn key_of(bytes: u64, size: Int) -> u64 { bytes <<% ((size *% -8) & 63) }

inline fn slot_of(key: u64, multiplier: u64) -> u8 { u8((key *% multiplier) >> 56) }

// Names are listed a batch at a time, so that the loop over them seldom ends.
const batch_size = 256

// Finds the keywords among the draft's unchecked names. The last token can't be such a name.
pub simd fn ShortKeywords.check_names(self, edit draft: Draft, source: [u8], all: Keywords) {
  require draft.count <= max_tokens, draft.base <= source.size
  proved require draft.covers(source.size) and draft.code_at(draft.count - 1) != unchecked_name
  claim never panics
  claim draft.base == old draft.base
    and draft.count == old draft.count
    and draft.starts == old draft.starts

  text = source[draft.base..]
  longest = u16.of(@longest) else u16.max_value()
  var listed = [u8(0); batch_size]

  // The lanes after the last token may be left over from earlier ones.
  for k in 0..batch_size { draft.codes[draft.count + k] = name_code }

  for first in 0..draft.count by batch_size {
    invariant every i in max(draft.count - 1, 0)..draft.count + batch_size {
      draft.codes[i] != unchecked_name
    }

    var count: Size = 0
    for row in 0..batch_size / row_size {
      invariant count <= row * row_size
      invariant every n in 0..count { first + listed[n] < draft.count - 1 }

      at = first + row * row_size
      unchecked = lanes_equal(rows.load(draft.codes, at), unchecked_name)
        & masks.bitmask_x64(k => draft.starts[at + k + 1] -% draft.starts[at + k] <= longest)
      prove every k in 0..row_size {
        if has_bit(unchecked, k) { at + k < draft.count - 1 }
      }

      lanes.store(edit listed, count, places_of(unchecked, row))
      count += unchecked.count_ones()
    }

    for place in listed[..count] {
      invariant every i in max(draft.count - 1, 0)..draft.count + batch_size {
        draft.codes[i] != unchecked_name
      }

      index = first + place
      draft.codes[index] = @code_for(text, draft.starts[index], draft.starts[index + 1], all)
    }
  }
}

// Returns the places in a batch of the mask's lanes.
inline fn places_of(mask: u64, row: Size) -> Row {
  require row < batch_size / row_size
  claim every n in 0..mask.count_ones() { has_bit(mask, result[n] - row * row_size) }

  listed = rows.list_lanes(mask)
  var places = [u8(0); row_size]
  for k in 0..row_size { places[k] = listed[k] +% u8(row * row_size) }
  prove every n in 0..count_ones(mask, row_size) {
    listed[n] < row_size and places[n] == listed[n] + row * row_size
  }

  places
}

inline fn ShortKeywords.code_for(self, text: [u8], start: Size, end: Size, all: Keywords) -> Code {
  if start + key_size <= text.size {
    key = key_of(text.load_le64(start), end - start)
    slot = @slots[slot_of(key, @multiplier)]
    differences = (slot.key ^ key) | u64.wrap(end - start - slot.size)
    code = slot.codes[Int(differences != 0)]
    if code != unchecked_name { return code }
  }

  look_up(all, text[start..end])
}

fn look_up(all: Keywords, name: [u8]) -> Code { code_of(all.tag_for(name)) }
