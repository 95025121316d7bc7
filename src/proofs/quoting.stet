// Why the strings and comments that the masks find are those of the rules.

part of quoting

pub proof fn only_markers_open(quoting: Quoting, scan: Scan, at: Int) {
  require scan.from <= at
  claim quoting.is_body(scan, at)
    or quoting.uses_byte(scan.byte(at))
    or not quoting.is_body(scan, at + 1)
}

pub proof fn only_markers_and_breaks_close(quoting: Quoting, scan: Scan, at: Int) {
  require quoting.is_for(scan.language), scan.from <= at
  claim if quoting.is_body(scan, at) and not quoting.is_body(scan, at + 1) {
    has_no_role(scan.language, scan.byte(at)) or ends_words(scan.language, scan.byte(at + 1))
  }

  prove if quoting.uses_byte(scan.byte(at)) { has_no_role(scan.language, scan.byte(at)) }
}

spec fn Quoting.is_unbroken(self, scan: Scan, from: Int, to: Int) -> Bool {
  every at in from..to { @is_body(scan, at) and not @is_broken(scan, at) }
}

proof fn unbroken_at(quoting: Quoting, scan: Scan, from: Int, to: Int, at: Int) {
  require quoting.is_unbroken(scan, from, to)
  claim if from <= at < to {
    quoting.is_body(scan, at) and not quoting.is_broken(scan, at)
  }
}

pub proof fn body_ends_token(quoting: Quoting, scan: Scan, kind: Kind, start: Int, end: Int) {
  spec language = scan.language

  require language.is_valid(),
    quoting.is_for(language),
    0 <= scan.from <= start < end < scan.source.size
  require quoting.opens(language, scan.byte(start), kind)
  require if symbol_at(language, scan.source, start) is some(number) {
    language.symbol(number).size < 2
  }

  require not quoting.is_body(scan, start),
    not quoting.is_body(scan, end),
    quoting.is_unbroken(scan, start + 1, end)
  require quoting.is_body(scan, start - 1) or not quoting.is_escaped(scan, start)

  claim kind_at(language, scan.source, start) == kind
    and end_at(language, scan.source, start) == end

  events_differ(quoting, scan, start)
  events_differ(quoting, scan, start - 1)
  prove quoting.state_at(scan, start) == :outside
  prove not quoting.is_escaped(scan, start) and not quoting.is_escaped(scan, start + 1)
  if kind is :string(index) {
    style = language.strings[index]
    place = if quoting.is_quote_of(0, scan.byte(start), style) { 0 } else { 1 }
    string_ends(quoting, scan, place, scan.byte(start), style, start + 1, end)
    rules.only_symbol_of_size(language, scan.source, start, language.operators.size + index)
  }

  if kind is :comment(index) {
    comment_ends(quoting, scan, start + 1, end)
    rules.only_symbol_of_size(
      language,
      scan.source,
      start,
      language.operators.size + language.strings.size + index,
    )
  }
}

proof fn string_ends(
  quoting: Quoting,
  scan: Scan,
  place: Int,
  quote: u8,
  style: StringStyle,
  at: Int,
  end: Int,
) {
  require quoting.is_for(scan.language), 0 <= place < 2, quoting.is_quote_of(place, quote, style)
  require 0 <= scan.from <= at <= end < scan.source.size
  require style.escape is :nothing or not quoting.is_escaped(scan, at)
  require quoting.state_at(scan, at)
    == if place == 0 { State.in_first_quotes } else { State.in_second_quotes }
  require quoting.is_unbroken(scan, at, end), not quoting.is_body(scan, end)
  decreases end - at
  claim enclosed_end([quote], style.escape, style.is_multiline, scan.source, at)
    == Ending { is_closed: true, end }

  events_differ(quoting, scan, at)
  no_break_in_string(quoting, scan, at, end)
  unfold enclosed_end([quote], style.escape, style.is_multiline, scan.source, at)
  prove is_spelled_at(scan.source, at, [quote]) == (scan.byte(at) == quote)
  if scan.byte(at) == quote {
    prove if place == 0 { quoting.is_quote(0, scan, at) } else { quoting.is_quote(1, scan, at) }
    prove quoting.state_at(scan, at + 1) == :outside
    prove not quoting.is_body(scan, at + 1)
    prove end == at + 1 by { unbroken_at(quoting, scan, at, end, at + 1) }
    return
  }

  prove quoting.state_at(scan, at + 1) == quoting.state_at(scan, at)
  if style.escape == :prefix(scan.byte(at)) {
    events_differ(quoting, scan, at + 1)
    no_break_in_string(quoting, scan, at + 1, end)
    prove quoting.is_escaped(scan, at + 1)
      and quoting.state_at(scan, at + 2) == quoting.state_at(scan, at)
    string_ends(quoting, scan, place, quote, style, at + 2, end)
  } else {
    string_ends(quoting, scan, place, quote, style, at + 1, end)
  }
}

proof fn no_break_in_string(quoting: Quoting, scan: Scan, at: Int, end: Int) {
  require quoting.is_for(scan.language), scan.from <= at <= end
  require quoting.state_at(scan, at) is :in_first_quotes | :in_second_quotes
  require quoting.is_unbroken(scan, at, end), not quoting.is_body(scan, end)
  claim at < end and not is_line_break(scan.source, at)

  events_differ(quoting, scan, at)
  events_differ(quoting, scan, at + 1)
  prove at < end and not quoting.is_broken(scan, at)
  if scan.byte(at) == '\r' {
    prove quoting.is_body(scan, at + 1) and not quoting.is_broken(scan, at + 1)
  }
}

proof fn comment_ends(quoting: Quoting, scan: Scan, at: Int, end: Int) {
  require quoting.is_for(scan.language), 0 <= scan.from <= at <= end < scan.source.size
  require quoting.state_at(scan, at) == :in_comment
  require quoting.is_unbroken(scan, at, end), not quoting.is_body(scan, end)
  decreases end - at
  claim enclosed_end([], :nothing, false, scan.source, at).end == end

  events_differ(quoting, scan, at)
  prove quoting.is_body(scan, at) == (at < end)
  if at < end { comment_ends(quoting, scan, at + 1, end) }
}
