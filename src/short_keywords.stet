// Tells most names from keywords with one multiplication and no branch, by their first 8 bytes.

import lanes
import masks
import ./keywords { Keywords }
import ./page { Draft, max_tokens }
import ./rows { Row, lanes_equal, row_size }
import ./language { are_distinct }
import ./rules { word_kind }
import ./token {
  Code, code_of, is_code_for, kind_by_code, max_declarations, no_code, tag_of, unchecked_name,
}

const key_size = 8
const name_code = code_of(tag_of(:name))

// A name with this key and size has the first code, and any other has the second. That one is
// `unchecked_name` if a keyword belongs here but was too long, or found the slot taken.
data Slot { key: u64 = 0, size: u32 = 0, codes: [Code; 2] = [name_code; 2] }

pub type ShortKeywords { multiplier: u64, slots: [Slot; 256], longest: Size }

pub spec fn ShortKeywords.is_for(self, words: [Text]) -> Bool {
  are_distinct(words)
    and words.size <= max_declarations
    and (every word in words { word.size <= @longest })
    and are_slots_for(@slots, @multiplier, words, words.size)
}

// The slot of each of the first `count` words holds it or leaves it unchecked, and no slot holds
// another word.
spec fn are_slots_for(slots: [Slot; 256], multiplier: u64, words: [Text], count: Int) -> Bool {
  require 0 <= count <= words.size, count <= max_declarations

  (every index in 0..count {
    slot = slots[slot_of(key_for(words[index].bytes), multiplier)]
    slot.codes[1] == unchecked_name or slot.holds(words[index].bytes) or words[index].size == 0
  })
    and every slot in slots {
      (slot.codes[1] == name_code or slot.codes[1] == unchecked_name)
        and (slot.size == 0 or any index in 0..count {
          slot.holds(words[index].bytes) and is_code_for(slot.codes[0], :keyword(index))
        })
    }
}

spec fn Slot.holds(self, word: [u8]) -> Bool {
  @size == word.size and @size <= key_size and @key == key_for(word)
}

spec fn key_for(word: [u8]) -> u64 {
  if word.size <= Size.max_items() { key_of(word.load_le64_padded(), word.size) } else { 0 }
}

// With 35 keywords, one multiplier in ten gives each a slot of its own.
const multipliers_to_try = 64

pub fn ShortKeywords.new(words: [Text]) -> ShortKeywords {
  require words.size <= max_declarations
  claim if are_distinct(words) { result.is_for(words) }

  keys = words.map(word => key_of(word.bytes.load_le64_padded(), word.size))
  multipliers = List.filled_by(multipliers_to_try, i => u64(2 * i + 1) *% 0x9e37_79b9_7f4a_7c15)
  multiplier = multipliers.max_by(tried => slots_used(keys, tried)) else panic("none was tried")

  var slots = [Slot {}; 256]
  for index, word in words {
    invariant are_slots_for(slots, multiplier, words, index)

    edit slot = slots[slot_of(keys[index], multiplier)]
    if word.size > key_size or slot.size > 0 {
      slot.codes[1] = unchecked_name
    } else {
      slot.key = keys[index]
      slot.size = u32(word.size)
      slot.codes[0] = code_of(tag_of(:keyword(index)))
    }
  }

  ShortKeywords { multiplier, slots, longest: words.map(word => word.size).max() else 0 }
}

fn slots_used(keys: [u64], multiplier: u64) -> Int {
  var is_used = [false; 256], count = 0
  for key in keys {
    count += Int(not replace(edit is_used[slot_of(key, multiplier)], true))
  }

  count
}

// Shifts out the bytes that come after a short name. A longer one keeps some of its first 8 bytes.
inline fn key_of(bytes: u64, size: Int) -> u64 { bytes <<% ((size *% -8) & 63) }

inline fn slot_of(key: u64, multiplier: u64) -> u8 { u8((key *% multiplier) >> 56) }

// Names are listed a batch at a time, so that the loop over them seldom ends.
const batch_size = 256

// Finds the keywords among the draft's unchecked names. The last token can't be such a name.
pub simd fn ShortKeywords.check_names(
  self,
  edit draft: Draft,
  source: [u8],
  all: Keywords,
  words: ProofOnly<List<Text>>,
) {
  require draft.count <= max_tokens, draft.base <= source.size
  proved require draft.covers(source.size) and draft.code_at(draft.count - 1) != unchecked_name
  proved require @is_for(words) and all.is_for(words)
  claim never panics
  claim draft.base == old draft.base
    and draft.count == old draft.count
    and draft.starts == old draft.starts

  spec before = old draft
  claim every i in 0..draft.count { is_checked(before, i, draft.codes[i], source, words) }

  text = source[draft.base..]
  longest = u16.of(@longest) else u16.max_value()
  var listed = [u8(0); batch_size]

  // The lanes after the last token may be left over from earlier ones.
  for k in 0..batch_size { draft.codes[draft.count + k] = name_code }

  for first in 0..draft.count by batch_size {
    invariant every i in max(draft.count - 1, 0)..draft.count + batch_size {
      draft.codes[i] != unchecked_name
    }

    invariant every i in 0..draft.count {
      if i < first {
        is_checked(before, i, draft.codes[i], source, words)
      } else {
        draft.codes[i] == before.codes[i]
      }
    }

    var count: Size = 0
    for row in 0..batch_size / row_size {
      invariant count <= row * row_size
      invariant every n in 0..count { before.code_at(first + listed[n]) == unchecked_name }
      invariant every i in first..min(first + row * row_size, draft.count) {
        is_checked(before, i, draft.codes[i], source, words)
          or any n in 0..count { first + listed[n] == i }
      }

      invariant every n in 0..count { first + listed[n] < draft.count - 1 }

      at = first + row * row_size
      unchecked = lanes_equal(rows.load(draft.codes, at), unchecked_name)
        & masks.bitmask_x64(k => draft.starts[at + k + 1] -% draft.starts[at + k] <= longest)
      prove every k in 0..row_size {
        if has_bit(unchecked, k) { at + k < draft.count - 1 }
      }

      prove every i in at..min(at + row_size, draft.count - 1) {
        has_bit(unchecked, i - at)
          or before.code_at(i) != unchecked_name
          or before.start_of(i + 1) - before.start_of(i) > @longest
      }

      prove every i in at..min(at + row_size, draft.count) {
        has_bit(unchecked, i - at) or is_checked(before, i, draft.codes[i], source, words)
      } by {
        long_name_is_checked(before, i, source, words, @longest)
      }

      lanes.store(edit listed, count, places_of(unchecked, row))
      prove every k in 0..row_size {
        if has_bit(unchecked, k) {
          count_ones(unchecked, k) < unchecked.count_ones()
            and first + listed[count + count_ones(unchecked, k)] == at + k
        }
      }

      count += unchecked.count_ones()
    }

    for done, place in listed[..count] {
      invariant every i in 0..draft.count {
        if i < first + batch_size {
          is_checked(before, i, draft.codes[i], source, words)
            or any n in done..count { first + listed[n] == i }
        } else {
          draft.codes[i] == before.codes[i]
        }
      }

      invariant every i in max(draft.count - 1, 0)..draft.count + batch_size {
        draft.codes[i] != unchecked_name
      }

      index = first + place
      draft.codes[index] = @code_for(text, draft.starts[index], draft.starts[index + 1], all, words)
    }
  }
}

// Says whether `code` will do for one of the draft's tokens, once the names have been checked.
pub spec fn is_checked(draft: Draft, index: Int, code: Code, source: [u8], words: [Text]) -> Bool {
  if draft.code_at(index) != unchecked_name { return code == draft.code_at(index) }

  (start, end) = (draft.start_of(index), draft.start_of(index + 1))
  start < end <= source.size
    and (code == no_code or kind_by_code[code] == word_kind(words, source[start..end]))
}

// Returns the places in a batch of the mask's lanes.
inline fn places_of(mask: u64, row: Size) -> Row {
  require row < batch_size / row_size
  claim every n in 0..mask.count_ones() { has_bit(mask, result[n] - row * row_size) }
  claim every k in 0..row_size {
    if has_bit(mask, k) {
      count_ones(mask, k) < mask.count_ones() and result[count_ones(mask, k)] == row * row_size + k
    }
  }

  listed = rows.list_lanes(mask)
  var places = [u8(0); row_size]
  for k in 0..row_size { places[k] = listed[k] +% u8(row * row_size) }
  prove every n in 0..count_ones(mask, row_size) {
    listed[n] < row_size and places[n] == listed[n] + row * row_size
  }

  places
}

inline fn ShortKeywords.code_for(
  self,
  text: [u8],
  start: Size,
  end: Size,
  all: Keywords,
  words: ProofOnly<List<Text>>,
) -> Code {
  proved require start < end <= text.size and @is_for(words) and all.is_for(words)
  claim is_code_for(result, word_kind(words, text[start..end]))

  if start + key_size <= text.size {
    key = key_of(text.load_le64(start), end - start)
    slot = @slots[slot_of(key, @multiplier)]
    differences = slot.differences(key, end - start)
    code = slot.codes[Int(differences != 0)]
    spec name = text[start..end]
    proof key_ignores_what_follows(text, start, end)
    prove every word in words {
      if slot.holds(word.bytes) and differences == 0 { word.bytes == name }
    } by {
      short_keys_differ(word.bytes, name)
    }

    if code != unchecked_name { return code }
  }

  look_up(all, text[start..end])
}

inline fn Slot.differences(self, key: u64, size: Int) -> u64 {
  claim (result == 0) == (@key == key and @size == size)

  (@key ^ key) | u64.wrap(size -% Int(@size))
}

fn look_up(all: Keywords, name: [u8]) -> Code { code_of(all.tag_for(name)) }

spec fn byte_in(word: u64, k: Int) -> u8 {
  require 0 <= k < key_size

  u8.wrap(word >> (8 * k))
}

proof fn key_has_first_bytes(a: u64, b: u64, size: Int) {
  require 0 < size <= key_size
  claim (key_of(a, size) == key_of(b, size))
    == every k in 0..key_size { k >= size or byte_in(a, k) == byte_in(b, k) }
}

proof fn key_ignores_what_follows(text: [u8], start: Size, end: Size) {
  require start < end <= text.size <= Size.max_items(), start + key_size <= text.size
  claim key_of(text.load_le64(start), end - start) == key_for(text[start..end])

  prove text.load_le64(start) == text[start..start + key_size].load_le64_padded()

  key_has_first_bytes(
    text.load_le64(start),
    text[start..end].load_le64_padded(),
    min(end - start, key_size),
  )
}

proof fn short_keys_differ(a: [u8], b: [u8]) {
  require 0 < a.size <= key_size, a.size == b.size, key_for(a) == key_for(b)
  claim a == b

  key_has_first_bytes(a.load_le64_padded(), b.load_le64_padded(), a.size)
}

proof fn long_name_is_checked(
  draft: Draft,
  index: Int,
  source: [u8],
  words: [Text],
  longest: Size,
) {
  require every word in words { word.size <= longest }
  claim if draft.start_of(index) + longest < draft.start_of(index + 1) <= source.size {
    is_checked(draft, index, draft.code_at(index), source, words)
  }
}
