// A page keeps a few thousand tokens in about 2 bytes each. They're first listed in a draft, so
// that a page is allocated once, at its exact size.

import masks
import ./token { Code, Kind, Tag, kind_by_code, kind_of, no_code, tag_of }

// A token's size in the high byte, and its code in the low one.
pub type Entry = u16

const max_entry_size = 255

pub inline fn size_in(entry: Entry) -> u8 { u8(entry >> 8) }
pub inline fn code_in(entry: Entry) -> Code { u8.wrap(entry) }

// A token that doesn't fit in an entry, because it's long or its kind has no code. Its entry has
// `no_code`.
pub data Outlier { index: u16, tag: Tag, end: Size }

const tokens_per_mark = 8

// Row n keeps the first n lanes.
const lanes_before = lane_masks()

fn lane_masks() -> [[u16; tokens_per_mark]; tokens_per_mark] {
  var rows = [[u16(0); tokens_per_mark]; tokens_per_mark]
  for count, edit row in rows { row[..count].fill(u16.max_value()) }
  rows
}

pub data Page {
  start: Size,
  end: Size,
  // How many tokens the earlier pages have.
  tokens_before: Size = 0,
  count: Size,
  // These are padded with zeros up to the last mark.
  entries: List<Entry>,
  outliers: List<Outlier>,
  // The offset in the page of every eighth token, and then of the page's end.
  marks: List<u16>,
}

// Returns a token's kind, start and end.
pub inline fn Page.get(self, index: Size) -> (Kind, Int, Int) {
  require index < @count

  mark = index / tokens_per_mark
  group = @entries.chunk(mark, tokens_per_mark)
  place = u16(index % tokens_per_mark)
  entry = group[place]
  if Int(@marks[mark + 1]) - @marks[mark] > max_entry_size or code_in(entry) == no_code {
    return @walk_to(index)
  }

  var offset: u16 = 0
  for k in 0..tokens_per_mark { offset += (group[k] >> 8) & lanes_before[place][k] }

  start = @start + @marks[mark] + offset
  (kind_by_code[code_in(entry)], start, start + size_in(entry))
}

fn Page.walk_to(self, index: Size) -> (Kind, Int, Int) {
  var start = @start + @marks[index / tokens_per_mark]
  for earlier in index.round_down(tokens_per_mark)..index {
    start = @kind_and_end(earlier, start).1
  }

  (kind, end) = @kind_and_end(index, start)
  (kind, start, end)
}

pub fn Page.kind_and_end(self, index: Size, start: Size) -> (Kind, Size) {
  entry = @entries[index]
  if code_in(entry) != no_code {
    return (kind_by_code[code_in(entry)], start + size_in(entry))
  }

  outlier = @outliers[@outliers.partition_point(other => other.index < index)]
  (kind_of(outlier.tag), outlier.end)
}

pub const tokens_per_page = 2048

// A draft that isn't yet full may get one more window's tokens.
pub const max_tokens = tokens_per_page + 64

// Vector code reads and writes up to four rows past the last token.
const draft_size = max_tokens + 256

// This leaves room in 16 bits for one more window, and for the longest entry after that.
const max_span = 65_000

// Each of `starts` counts from `base`.
pub data Draft {
  starts: [u16; draft_size] = [0; draft_size],
  codes: [Code; draft_size] = [0; draft_size],
  base: Size = 0,
  count: Size = 0,
}

pub inline fn Draft.begin(edit self, base: Size) { (@base, @count) = (base, 0) }

pub inline fn Draft.is_full(self) -> Bool { @count >= tokens_per_page }

// Tokens that begin here or later belong in another page.
pub inline fn Draft.reach(self) -> Int { @base + max_span }

pub inline fn Draft.push(edit self, code: Code, start: Size) {
  @starts[@count] = u16(start - @base)
  @codes[@count] = code
  @count += 1
}

// Turns the draft into a page whose last token ends at `end`. `tag_at` is given the start of each
// token that has no code. The draft has to begin again afterward.
pub inline fn Draft.pack(edit self, end: Size, tag_at: fn(Size) -> Tag) -> Page {
  require @count <= max_tokens

  // If the last token ends out of reach, it still looks too long for an entry.
  @starts[@count] = u16.of(end - @base) else u16.max_value()

  for k in 0..tokens_per_mark { @starts[@count + k] = @starts[@count] }
  var marks = List.filled(@count.ceil_div(tokens_per_mark) + 1, u16(0))
  for number, edit mark in marks { mark = @starts[number * tokens_per_mark] }

  var outliers = List<Outlier>()
  for first in 0..@count by 32 {
    var row = [u16(0); 32]
    for k in 0..32 {
      size = @starts[first + k + 1] -% @starts[first + k]  // Lanes past the last token may wrap.
      code = if size <= max_entry_size { u16(@codes[first + k]) } else { u16(no_code) }
      row[k] = (size <<% 8) | code
    }

    var unfit = u64(masks.bitmask_x32(k => (row[k] & 255) == no_code))
    while unfit != 0 {
      index = first + masks.first_set_bit(unfit)
      if index >= @count { break }

      code = @codes[index]
      outliers.push(Outlier {
        index: u16(index),
        tag: if code == no_code {
          tag_at(@base + @starts[index])
        } else {
          tag_of(kind_by_code[code])
        },
        end: if index + 1 == @count { end } else { @base + @starts[index + 1] },
      })

      unfit = masks.clear_first_set_bit(unfit)
    }

    // The entries take the place of the starts, which aren't needed again.
    for k in 0..32 { @starts[first + k] = row[k] }
  }

  for k in 0..tokens_per_mark { @starts[@count + k] = 0 }
  entries = copy @starts[..@count.round_up(tokens_per_mark)]
  Page { start: @base, end, count: @count, entries, outliers, marks }
}
