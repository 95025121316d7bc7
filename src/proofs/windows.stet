// Why the bytes from one start to the next are a token by the rules, if nothing was in doubt.

part of windows

// After the draft's own tokens and up to `count`, it lists the starts before `limit`, with no gaps.
spec fn Windows.has_listed(self, scan: Scan, draft: Draft, count: Int, limit: Int) -> Bool {
  every i in draft.count..count {
    next = if i + 1 < count { draft.start_of(i + 1) } else { limit }
    @is_only_start(scan, draft.start_of(i), next)
      and next <= limit
      and draft.code_at(i) == @code_at(scan, draft.start_of(i))
  }
}

spec fn Windows.is_only_start(self, scan: Scan, start: Int, end: Int) -> Bool {
  scan.from <= start < end
    and @is_start(scan, start)
    and every at in start + 1..end { not @is_start(scan, at) }
}

proof fn lists_window(
  windows: Windows,
  scan: Scan,
  at: Int,
  cuts: Cuts,
  before: Draft,
  after: Draft,
  count: Int,
  width: Int,
) {
  require 0 <= width <= row_size, scan.from <= at, before.count <= count
  require windows.has_listed(scan, before, count, at),
    has_written(before, after, count, cuts, at - before.base)
  require every k in 0..width { has_bit(cuts.starts, k) == windows.is_start(scan, at + k) }
  require every k in 0..width { cuts.codes[k] == windows.code_at(scan, at + k) }
  decreases width
  claim windows.has_listed(scan, after, count + count_ones(cuts.starts, width), at + width)

  if width > 0 {
    lists_window(windows, scan, at, cuts, before, after, count, width - 1)
  }
}

// That leaves out the last one, whose end isn't known.
proof fn listed_tokens_are_right(
  windows: Windows,
  scan: Scan,
  draft: Draft,
  count: Int,
  limit: Int,
) {
  require windows.is_usable,
    windows.is_for(scan.language),
    0 <= scan.from,
    limit <= scan.source.size
  require windows.has_listed(scan, draft, count, limit)
  require every at in scan.from..limit - 1 { windows.is_sure(scan, at) }
  claim every i in draft.count..count - 1 {
    is_drafted(
      scan.language,
      scan.source,
      draft.code_at(i),
      draft.start_of(i),
      draft.start_of(i + 1),
    )
  } by {
    token_is_right(windows, scan, draft.start_of(i), draft.start_of(i + 1))
  }
}

// The masks find a token from `start` to `end`, and had no doubt before its end.
spec fn Windows.finds(self, scan: Scan, start: Int, end: Int) -> Bool {
  @is_usable
    and @is_for(scan.language)
    and 0 <= scan.from <= start < end < scan.source.size
    and @is_start(scan, start)
    and @is_start(scan, end)
    and (every at in start + 1..end { not @is_start(scan, at) })
    and every at in scan.from..end { @is_sure(scan, at) }
}

spec fn Windows.is_right(self, scan: Scan, start: Int, end: Int) -> Bool {
  is_drafted(scan.language, scan.source, @code_at(scan, start), start, end)
}

spec fn Windows.first_kind(self, scan: Scan, start: Int) -> Kind {
  kind_by_code[@byte_table.code_for(scan.byte(start))]
}

proof fn token_is_right(windows: Windows, scan: Scan, start: Int, end: Int) {
  require windows.finds(scan, start, end)
  claim windows.is_right(scan, start, end)

  kind = windows.first_kind(scan, start)
  if windows.pairs.is_match(scan, start) {
    long_operator_is_right(windows, scan, start, end)
    return
  }

  if kind is :space {
    space_is_right(windows, scan, start, end)
    return
  }

  if kind is :name {
    name_is_right(windows, scan, start, end)
    return
  }

  if kind is :number {
    number_is_right(windows, scan, start, end)
    return
  }

  if kind is :operator(_) {
    short_operator_is_right(windows, scan, start, end)
    return
  }

  enclosed_is_right(windows, scan, start, end)
}

// What's known of every token that doesn't begin with a pair.
proof fn without_pair(windows: Windows, scan: Scan, start: Int, end: Int) {
  spec language = scan.language
  spec code = windows.byte_table.code_for(scan.byte(start))

  require windows.finds(scan, start, end), not windows.pairs.is_match(scan, start)

  claim language.is_valid() and windows.quoting.is_for(language)
  claim code == windows.code_at(scan, start) and code != no_code
  claim is_first_code(language, windows.quoting, scan.byte(start), code)
  claim has_no_long_symbol(scan, start)
  claim every at in start..end + 1 { windows.may_start(scan, at) == (at == start or at == end) }

  unfold windows.is_for(language)
}

spec fn has_no_long_symbol(scan: Scan, start: Int) -> Bool {
  if symbol_at(scan.language, scan.source, start) is some(number) {
    scan.language.symbol(number).size < 2
  }
}

// A byte that's no trigger leaves the next one outside all strings and comments.
proof fn plain_byte(windows: Windows, scan: Scan, at: Int) {
  require windows.quoting.is_for(scan.language), scan.language.is_valid(), scan.from <= at
  claim not scan.language.is_ambiguous_start(scan.byte(at))
  claim if not windows.quoting.is_body(scan, at) and windows.quoting.is_body(scan, at + 1) {
    windows.quoting.uses_byte(scan.byte(at)) and has_no_role(scan.language, scan.byte(at))
  }
}

proof fn space_is_right(windows: Windows, scan: Scan, start: Int, end: Int) {
  require windows.finds(scan, start, end), not windows.pairs.is_match(scan, start)
  require windows.first_kind(scan, start) is :space
  claim windows.is_right(scan, start, end)

  without_pair(windows, scan, start, end)
  rules.run_is_no_symbol(scan.language, scan.source, start)
  prove every at in start..end {
    if windows.is_space(scan, at) { not windows.is_taken(scan, at + 1) }
  } by {
    plain_byte(windows, scan, at)
  }

  prove every at in start..end { windows.is_space(scan, at) }
  prove windows.is_space(scan, end - 1) and windows.may_start(scan, end)
  prove run_end(scan.language.spaces, scan.source, start + 1) == end
}

proof fn name_is_right(windows: Windows, scan: Scan, start: Int, end: Int) {
  spec language = scan.language

  require windows.finds(scan, start, end), not windows.pairs.is_match(scan, start)
  require windows.first_kind(scan, start) is :name

  claim windows.is_right(scan, start, end)

  without_pair(windows, scan, start, end)
  rules.run_is_no_symbol(language, scan.source, start)
  prove every at in start + 1..end { language.name_rest.has(scan.byte(at)) } by {
    stays_in_name(windows, scan, start, at)
  }

  prove run_end(language.name_rest, scan.source, start + 1) == end
}

proof fn stays_in_name(windows: Windows, scan: Scan, start: Int, at: Int) {
  require windows.quoting.is_for(scan.language), scan.language.is_valid(), scan.from <= start <= at
  require scan.language.name_start.has(scan.byte(start)), windows.may_start(scan, start)
  require every later in start + 1..at + 1 { not windows.may_start(scan, later) }
  decreases at - start
  claim (at == start or is_in_name(scan, at))
    and not is_in_number(scan, at)
    and not windows.quoting.is_body(scan, at)

  if at > start { stays_in_name(windows, scan, start, at - 1) }
}

proof fn number_is_right(windows: Windows, scan: Scan, start: Int, end: Int) {
  require windows.finds(scan, start, end), not windows.pairs.is_match(scan, start)
  require windows.first_kind(scan, start) is :number
  claim windows.is_right(scan, start, end)

  without_pair(windows, scan, start, end)
  rules.run_is_no_symbol(scan.language, scan.source, start)
  prove every at in start + 1..end {
    windows.is_sure(scan, at) and not windows.may_start(scan, at)
  }

  stays_in_number(windows, scan, start, end - 1)
  plain_byte(windows, scan, start)
  prove windows.may_start(scan, end)
    and not words.continues_number(scan, end, words.is_hex(scan, end - 1))
  prove number_end(scan.language, scan.source, start, start + 1) == end
}

proof fn stays_in_number(windows: Windows, scan: Scan, start: Int, at: Int) {
  spec language = scan.language

  require windows.quoting.is_for(language), language.is_valid(), has_plain_digits(language)
  require 0 <= scan.from <= start <= at < scan.source.size
  require language.number_start.has(scan.byte(start)), windows.may_start(scan, start)
  require every later in start + 1..at + 1 {
    windows.is_sure(scan, later) and not windows.may_start(scan, later)
  }

  claim (at == start or is_in_number(scan, at)) and not windows.quoting.is_body(scan, at)
  claim words.is_hex(scan, at) == rules.has_x(scan.source, start, at + 1)
  claim number_end(language, scan.source, start, at + 1)
    == number_end(language, scan.source, start, start + 1)

  if at > start {
    stays_in_number(windows, scan, start, at - 1)
    plain_byte(windows, scan, at - 1)
  }
}

proof fn short_operator_is_right(windows: Windows, scan: Scan, start: Int, end: Int) {
  require windows.finds(scan, start, end), not windows.pairs.is_match(scan, start)
  require windows.first_kind(scan, start) is :operator(_)
  claim windows.is_right(scan, start, end)

  without_pair(windows, scan, start, end)
  if windows.first_kind(scan, start) is :operator(index) {
    rules.only_symbol_of_size(scan.language, scan.source, start, index)
    rules.run_is_no_symbol(scan.language, scan.source, start)
    after_operator_byte(windows, scan, start)
    prove end == start + 1
  }
}

proof fn after_operator_byte(windows: Windows, scan: Scan, at: Int) {
  require windows.quoting.is_for(scan.language), scan.from <= at, windows.may_start(scan, at)
  require not windows.quoting.uses_byte(scan.byte(at)), not begins_run(scan.language, scan.byte(at))
  claim windows.may_start(scan, at + 1)
}

// A pair that has a code is a declared operator, and no longer symbol begins there.
proof fn coded_pair(windows: Windows, scan: Scan, start: Int) {
  spec size = windows.pairs.size_at(scan, start)
  spec language = scan.language

  require windows.is_usable, windows.is_for(language), 0 <= start, start + size <= scan.source.size
  require windows.pairs.is_match(scan, start), windows.pairs.code_at(scan, start) != no_code

  claim language.is_valid() and windows.quoting.is_for(language)
  claim kind_by_code[windows.pairs.code_at(scan, start)] is :operator(index)
    and index < language.operators.size
    and language.symbol(index) == scan.source[start..start + size]
  claim every at in start..start + size {
    not windows.quoting.uses_byte(scan.byte(at)) and not begins_run(language, scan.byte(at))
  }

  claim if symbol_at(language, scan.source, start) is some(number) {
    language.symbol(number).size <= size
  }
}

proof fn long_operator_is_right(windows: Windows, scan: Scan, start: Int, end: Int) {
  require windows.finds(scan, start, end), windows.pairs.is_match(scan, start)
  claim windows.is_right(scan, start, end)

  size = windows.pairs.size_at(scan, start)
  prove windows.is_sure(scan, start) and windows.is_candidate(scan, start)
  prove windows.is_tail(scan, start + 1) and windows.is_tail(scan, start + 2) == (size == 3)
  prove not windows.is_tail(scan, start + size) and start + size <= end
  coded_pair(windows, scan, start)
  after_operator_byte(windows, scan, start)
  after_operator_byte(windows, scan, start + 1)
  if size == 3 { after_operator_byte(windows, scan, start + 2) }
  prove windows.is_start(scan, start + size) and end == start + size
  if kind_by_code[windows.pairs.code_at(scan, start)] is :operator(index) {
    rules.only_symbol_of_size(scan.language, scan.source, start, index)
  }
}

// An escape outside all strings and comments is always in doubt.
proof fn no_stray_escape(windows: Windows, scan: Scan, at: Int) {
  require windows.is_usable,
    windows.is_for(scan.language),
    0 <= scan.from <= at,
    at + 2 <= scan.source.size
  require every earlier in scan.from..at + 1 { windows.is_sure(scan, earlier) }
  claim windows.quoting.is_body(scan, at) or not windows.quoting.is_escaped(scan, at + 1)

  if windows.quoting.is_body(scan, at) or not windows.quoting.is_escaped(scan, at + 1) { return }
  byte = scan.byte(at)

  prove windows.quoting.uses_byte(byte) and has_no_role(scan.language, byte)
  prove windows.may_start(scan, at) and windows.byte_table.code_for(byte) == no_code
}

proof fn enclosed_is_right(windows: Windows, scan: Scan, start: Int, end: Int) {
  require windows.finds(scan, start, end), not windows.pairs.is_match(scan, start)
  require windows.first_kind(scan, start) is not :space | :name | :number | :operator(_)
  claim windows.is_right(scan, start, end)

  kind = windows.first_kind(scan, start)
  without_pair(windows, scan, start, end)
  if start > scan.from { no_stray_escape(windows, scan, start - 1) }
  prove every at in start + 1..end {
    if at == start + 1 or windows.quoting.is_body(scan, at - 1) {
      windows.quoting.is_body(scan, at)
    }
  } by {
    after_enclosed(windows, scan, at)
  }

  quoting.body_ends_token(windows.quoting, scan, kind, start, end)
}

// Something new may begin just after a string or a comment.
proof fn after_enclosed(windows: Windows, scan: Scan, at: Int) {
  require windows.quoting.is_for(scan.language), scan.from < at
  require windows.quoting.is_body(scan, at - 1) or windows.quoting.uses_byte(scan.byte(at - 1))
  claim windows.quoting.is_body(scan, at) or windows.may_start(scan, at)
}
