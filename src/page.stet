// A page keeps a few thousand tokens in about 2 bytes each. They're first listed in a draft, so
// that a page is allocated once, at its exact size.

import masks
import ./language { Language }
import ./rules { is_drafted }
import ./token { Code, Kind, Span, Tag, cover, kind_by_code, kind_of, no_code, tag_of }

// A token's size in the high byte, and its code in the low one.
pub type Entry = u16

const max_entry_size = 255

pub inline fn size_in(entry: Entry) -> u8 { u8(entry >> 8) }
pub inline fn code_in(entry: Entry) -> Code { u8.wrap(entry) }

// A token that doesn't fit in an entry, because it's long or its kind has no code. Its entry has
// `no_code`.
pub data Outlier { index: u16, tag: Tag, end: Size }

const tokens_per_checkpoint = 8

// Row n keeps the first n lanes.
const lanes_before = lane_masks()

fn lane_masks() -> [[u16; tokens_per_checkpoint]; tokens_per_checkpoint] {
  var rows = [[u16(0); tokens_per_checkpoint]; tokens_per_checkpoint]
  for count, edit row in rows { row[..count].fill(u16.max_value()) }
  rows
}

pub type Page {
  pub readonly start: Size,
  pub readonly end: Size,
  // How many tokens the earlier pages have.
  pub tokens_before: Size = 0,
  pub readonly count: Size,
  // These are padded with zeros up to the last checkpoint.
  pub readonly entries: List<Entry>,
  pub readonly outliers: List<Outlier>,
  // The offset in the page of every eighth token, and then of the page's end.
  checkpoints: List<u16>,
  // The tokens that the fields above stand for.
  pub readonly spans: ProofOnly<List<Span>>,
}
  claim @spans.size == @count and 0 < @count <= @end - @start and cover(@spans, @start, @end)
  claim @entries.size % tokens_per_checkpoint == 0
    and @count <= @entries.size < @count + tokens_per_checkpoint
  claim every i in 0..@count { is_entry_for(@entries[i], @spans[i]) }
  claim every i in @count..@entries.size { @entries[i] == 0 }
  claim are_outliers_for(@outliers, @entries, @spans, @count)
  claim are_checkpoints_for(@checkpoints, @spans, @start)

pub spec fn is_entry_for(entry: Entry, span: Span) -> Bool {
  size = span.end - span.start
  (code_in(entry) == no_code or kind_by_code[code_in(entry)] == span.kind)
    and if size <= max_entry_size { size_in(entry) == size } else { code_in(entry) == no_code }
}

// They're in order, and are for just those of the first `count` entries that have no code.
spec fn are_outliers_for(outliers: [Outlier], entries: [Entry], spans: [Span], count: Int) -> Bool {
  opaque
  count <= entries.size
    and count <= spans.size
    and (every j in 0..outliers.size {
      every i in 0..j { outliers[i].index < outliers[j].index }
    })
    and (every outlier in outliers {
      outlier.index < count
        and code_in(entries[outlier.index]) == no_code
        and kind_of(outlier.tag) == spans[outlier.index].kind
        and outlier.end == spans[outlier.index].end
    })
    and every i in 0..count {
      code_in(entries[i]) != no_code or any outlier in outliers { outlier.index == i }
    }
}

spec fn are_checkpoints_for(checkpoints: [u16], spans: [Span], start: Int) -> Bool {
  opaque
  checkpoints.size == (spans.size + tokens_per_checkpoint - 1) / tokens_per_checkpoint + 1
    and every i in 0..spans.size {
      offset = spans[i].start - start
      checkpoint = i / tokens_per_checkpoint
      checkpoints[checkpoint] <= offset <= checkpoints[checkpoint + 1]
        and (i % tokens_per_checkpoint > 0 or checkpoints[checkpoint] == offset)
    }
}

// Returns a token's kind, start and end.
pub inline fn Page.get(self, index: Size) -> (Kind, Int, Int) {
  require index < @count
  claim never panics
  claim Span { kind: result.0, start: result.1, end: result.2 } == @spans[index]

  checkpoint = index / tokens_per_checkpoint
  group = @entries.chunk(checkpoint, tokens_per_checkpoint)
  place = u16(index % tokens_per_checkpoint)
  entry = group[place]
  if Int(@checkpoints[checkpoint + 1]) - @checkpoints[checkpoint] > max_entry_size
      or code_in(entry) == no_code {
    return @walk_to(index)
  }

  var offset: u16 = 0
  for k in 0..tokens_per_checkpoint { offset += (group[k] >> 8) & lanes_before[place][k] }

  start = @start + @checkpoints[checkpoint] + offset
  (kind_by_code[code_in(entry)], start, start + size_in(entry))
}

fn Page.walk_to(self, index: Size) -> (Kind, Int, Int) {
  proved require index < @count
  claim never panics
  claim Span { kind: result.0, start: result.1, end: result.2 } == @spans[index]

  var start = @start + @checkpoints[index / tokens_per_checkpoint]
  for earlier in index.round_down(tokens_per_checkpoint)..index {
    invariant start == @spans[earlier].start

    start = @kind_and_end(earlier, start).1
  }

  (kind, end) = @kind_and_end(index, start)
  (kind, start, end)
}

fn Page.kind_and_end(self, index: Size, start: Size) -> (Kind, Size) {
  proved require index < @count and start == @spans[index].start
  claim never panics
  claim result.0 == @spans[index].kind and result.1 == @spans[index].end

  entry = @entries[index]
  if code_in(entry) != no_code {
    return (kind_by_code[code_in(entry)], start + size_in(entry))
  }

  outlier = @outliers[@outliers.partition_point(other => other.index < index)]
  (kind_of(outlier.tag), outlier.end)
}

// Says whether `rest` has just the outliers from token `index` on.
pub spec fn Page.has_outliers_from(self, index: Int, rest: [Outlier]) -> Bool {
  passed = @outliers.size - rest.size
  passed >= 0
    and rest == @outliers[passed..]
    and every j, outlier in @outliers { (j >= passed) == (outlier.index >= index) }
}

// A reader that keeps the rest of a page's outliers never has to search them.
pub proof fn next_outlier(current: Page, index: Int, rest: [Outlier]) {
  require 0 <= index <= current.count, current.has_outliers_from(index, rest)
  claim if index == current.count {
    rest.size == 0
  } else if code_in(current.entries[index]) != no_code {
    current.has_outliers_from(index + 1, rest)
  } else {
    rest.size > 0
      and kind_of(rest[0].tag) == current.spans[index].kind
      and rest[0].end == current.spans[index].end
      and current.has_outliers_from(index + 1, rest[1..])
  }
}

pub const tokens_per_page = 2048

// A draft that isn't yet full may get one more window's tokens.
pub const max_tokens = tokens_per_page + 64

// Vector code reads and writes up to four rows past the last token.
const draft_size = max_tokens + 256

// This leaves room in 16 bits for one more window, and for the longest entry after that.
const max_span = 65_000

// Each of `starts` counts from `base`.
pub data Draft {
  starts: [u16; draft_size] = [0; draft_size],
  codes: [Code; draft_size] = [0; draft_size],
  base: Size = 0,
  count: Size = 0,
}

pub inline fn Draft.begin(edit self, base: Size) { (@base, @count) = (base, 0) }

pub inline fn Draft.is_full(self) -> Bool { @count >= tokens_per_page }

// Tokens that begin here or later belong in another page.
pub inline fn Draft.reach(self) -> Int { @base + max_span }

pub spec fn Draft.start_of(self, index: Int) -> Int { @base + (@starts.get(index) else 0) }
pub spec fn Draft.code_at(self, index: Int) -> Code { @codes.get(index) else no_code }

// The draft doesn't keep the end of its last token, so that's given as `end`.
pub spec fn Draft.end_of(self, index: Int, end: Int) -> Int {
  if index + 1 < @count { @start_of(index + 1) } else { end }
}

// The tokens follow each other from `base` to `end`, and none is empty or begins out of reach.
pub spec fn Draft.covers(self, end: Int) -> Bool {
  @count <= max_tokens and @end_of(-1, end) == @base and every i in 0..@count {
    @starts[i] < max_span and @start_of(i) < @end_of(i, end) <= end
  }
}

pub spec fn Draft.extends(self, earlier: Draft) -> Bool {
  earlier.count <= @count and every i in 0..earlier.count {
    @start_of(i) == earlier.start_of(i) and @code_at(i) == earlier.code_at(i)
  }
}

// This is about the tokens from number `first` on.
pub spec fn Draft.follows_rules(
  self,
  language: Language,
  source: [u8],
  first: Int,
  end: Int,
) -> Bool {
  every i in first..@count {
    is_drafted(language, source, @code_at(i), @start_of(i), @end_of(i, end))
  }
}

pub inline fn Draft.push(edit self, code: Code, start: Size, end: ProofOnly<Size>) {
  proved require @covers(start) and @count < max_tokens and start < @reach() and start < end
  claim @base == old @base and @covers(end) and @code_at(@count - 1) == code
  claim @count == old @count + 1 and @start_of(old @count) == start
  claim every i in 0..old @count {
    @start_of(i) == (old self).start_of(i) and @code_at(i) == (old self).code_at(i)
  }

  @starts[@count] = u16(start - @base)
  @codes[@count] = code
  @count += 1
}

// Says whether `spans` are the draft's tokens, as far as their codes tell.
pub spec fn Draft.lists(self, spans: [Span], end: Int) -> Bool {
  spans.size == @count and every i in 0..@count {
    spans[i].start == @start_of(i)
      and spans[i].end == @end_of(i, end)
      and (@code_at(i) == no_code or kind_by_code[@code_at(i)] == spans[i].kind)
  }
}

// Turns the draft into a page whose last token ends at `end`. `tag_at` is given the index and the
// start of each token that has no code. The draft has to begin again afterward.
pub inline fn Draft.pack(
  edit self,
  end: Size,
  spans: ProofOnly<List<Span>>,
  tag_at: fn(Size, Size) -> Tag,
) -> Page {
  require @count <= max_tokens
  proved require @count > 0 and @covers(end) and @lists(spans, end)
  proved require every index, span in spans {
    if tag_at(Size(index), Size(span.start)) returns tag { kind_of(tag) == span.kind }
  }

  claim result.start == old @base and result.end == end and result.spans == spans

  prove every i in 0..@count { @starts[i] >= i }
  prove @count <= end - @base
  prove cover(spans, @base, end)

  // If the last token ends out of reach, it still looks too long for an entry.
  @starts[@count] = u16.of(end - @base) else u16.max_value()

  for k in 0..tokens_per_checkpoint { @starts[@count + k] = @starts[@count] }
  spec starts = @starts
  prove are_starts_of(starts, spans, @base)

  var checkpoints = List.filled(@count.ceil_div(tokens_per_checkpoint) + 1, u16(0))
  for number, edit checkpoint in checkpoints {
    checkpoint = @starts[number * tokens_per_checkpoint]
  }

  var outliers = List<Outlier>()
  for first in 0..@count by 32 {
    invariant every i in first..draft_size { @starts[i] == starts[i] }
    invariant every i in 0..min(first, @count) { is_entry_for(@starts[i], spans[i]) }
    invariant are_outliers_for(outliers, @starts, spans, min(first, @count))

    row = @entries_from(first)
    prove every i in first..min(first + 32, @count) { is_entry_for(row[i - first], spans[i]) }

    var unfit = u64(masks.bitmask_x32(k => (row[k] & 255) == no_code))
    spec var from = first
    spec entries = @starts[..first] + row
    prove every i in 0..min(first + 32, @count) { is_entry_for(entries[i], spans[i]) }
    proof no_more_outliers(outliers, @starts, spans, first, entries, first)
    while unfit != 0 {
      invariant first <= from <= min(first + 32, @count)
      invariant every k in 0..64 {
        has_bit(unfit, k)
          == (from <= first + k and k < 32 and code_in(entries[first + k]) == no_code)
      }

      invariant are_outliers_for(outliers, entries, spans, from)

      index = first + masks.first_set_bit(unfit)
      if index >= @count { break }

      code = @codes[index]
      outlier = Outlier {
        index: u16(index),
        tag: if code == no_code {
          tag_at(index, @base + @starts[index])
        } else {
          tag_of(kind_by_code[code])
        },
        end: if index + 1 == @count { end } else { @base + @starts[index + 1] },
      }

      prove every i in from..index {
        not has_bit(unfit, i - first) and code_in(entries[i]) != no_code
      }

      proof one_more_outlier(outliers, entries, spans, from, outlier)
      spec from = index + 1
      outliers.push(outlier)
      unfit = masks.clear_first_set_bit(unfit)
    }

    prove every i in from..min(first + 32, @count) {
      not has_bit(unfit, i - first) and code_in(entries[i]) != no_code
    }

    // The entries take the place of the starts, which aren't needed again.
    for k in 0..32 { @starts[first + k] = row[k] }
    proof no_more_outliers(outliers, entries, spans, from, @starts, min(first + 32, @count))
  }

  spec unpadded = @starts
  for k in 0..tokens_per_checkpoint { @starts[@count + k] = 0 }
  entries = copy @starts[..@count.round_up(tokens_per_checkpoint)]
  proof no_more_outliers(outliers, unpadded, spans, @count, entries, @count)
  proof checkpoints_are_right(checkpoints, starts, spans, @base)
  Page { start: @base, end, count: @count, entries, outliers, checkpoints, spans }
}

// Returns the entries of 32 tokens.
inline fn Draft.entries_from(self, first: Size) -> [Entry; 32] {
  require first <= max_tokens
  claim every k in 0..32 {
    size = @starts[first + k + 1] - @starts[first + k]
    if size > max_entry_size {
      code_in(result[k]) == no_code
    } else if size >= 0 {
      size_in(result[k]) == size and code_in(result[k]) == @codes[first + k]
    }
  }

  var row = [u16(0); 32]
  for k in 0..32 {
    size = @starts[first + k + 1] -% @starts[first + k]  // Lanes past the last token may wrap.
    row[k] = entry_of(size, @codes[first + k])
  }

  row
}

inline fn entry_of(size: u16, code: Code) -> Entry {
  claim code_in(result) == if size <= max_entry_size { code } else { no_code }
  claim if size <= max_entry_size { size_in(result) == size }

  (size <<% 8) | if size <= max_entry_size { u16(code) } else { u16(no_code) }
}

proof fn one_more_outlier(
  outliers: [Outlier],
  entries: [Entry],
  spans: [Span],
  count: Int,
  next: Outlier,
) {
  require 0 <= count <= next.index, next.index < spans.size, next.index < entries.size
  require are_outliers_for(outliers, entries, spans, count), next.end == spans[next.index].end
  require kind_of(next.tag) == spans[next.index].kind, code_in(entries[next.index]) == no_code
  require every i in count..Int(next.index) { code_in(entries[i]) != no_code }
  claim are_outliers_for(outliers + [next], entries, spans, next.index + 1)
}

proof fn no_more_outliers(
  outliers: [Outlier],
  entries: [Entry],
  spans: [Span],
  count: Int,
  more: [Entry],
  total: Int,
) {
  require 0 <= count <= total, count <= entries.size, total <= spans.size, total <= more.size
  require are_outliers_for(outliers, entries, spans, count)
  require every i in 0..count { more[i] == entries[i] }
  require every i in count..total { code_in(more[i]) != no_code }
  claim are_outliers_for(outliers, more, spans, total)
}

// `starts` has each span's offset from `base`, and then a checkpoint's worth of the last one's end.
spec fn are_starts_of(starts: [u16], spans: [Span], base: Int) -> Bool {
  spans.size + tokens_per_checkpoint <= starts.size
    and (every i in 0..spans.size {
      starts[i] == spans[i].start - base
        and starts[i] < max_span
        and starts[i] < starts[i + 1]
        and starts[i + 1] == min(spans[i].end - base, 65_535)
    })
    and every i in spans.size..spans.size + tokens_per_checkpoint {
      starts[i] == starts[spans.size]
    }
}

proof fn checkpoints_are_right(checkpoints: [u16], starts: [u16], spans: [Span], base: Int) {
  require are_starts_of(starts, spans, base)
  require checkpoints.size == (spans.size + tokens_per_checkpoint - 1) / tokens_per_checkpoint + 1
  require every number in 0..checkpoints.size {
    checkpoints[number] == starts[number * tokens_per_checkpoint]
  }

  claim are_checkpoints_for(checkpoints, spans, base)
}
