// Why the strings and comments that the masks find are those of the rules.

part of quoting

pub proof fn only_triggers_open(quoting: Quoting, scan: Scan, at: Int) {
  require scan.from <= at
  claim quoting.is_body(scan, at)
    or quoting.uses_byte(scan.byte(at))
    or not quoting.is_body(scan, at + 1)
}

pub proof fn only_triggers_and_breaks_close(quoting: Quoting, scan: Scan, at: Int) {
  require quoting.is_for(scan.language), scan.from <= at
  claim if quoting.is_body(scan, at) and not quoting.is_body(scan, at + 1) {
    has_no_role(scan.language, scan.byte(at)) or ends_words(scan.language, scan.byte(at + 1))
  }
}

spec fn Quoting.is_unbroken(self, scan: Scan, from: Int, to: Int) -> Bool {
  every at in from..to { @is_body(scan, at) and not @is_broken(scan, at) }
}

pub proof fn body_ends_token(quoting: Quoting, scan: Scan, kind: Kind, start: Int, end: Int) {
  spec language = scan.language

  require language.is_valid(),
    quoting.is_for(language),
    0 <= scan.from <= start < end < scan.source.size
  require quoting.opens(language, scan.byte(start), kind), not rules.is_bom_at(scan.source, start)
  require if symbol_at(language, scan.source, start) is some(number) {
    language.symbol(number).size < 2
  }

  require not quoting.is_body(scan, start),
    not quoting.is_body(scan, end),
    quoting.is_unbroken(scan, start + 1, end)
  require quoting.is_body(scan, start - 1) or not quoting.is_escaped(scan, start)

  claim kind_at(language, scan.source, start) == kind
    and end_at(language, scan.source, start) == end

  events_differ(quoting, scan, start)
  events_differ(quoting, scan, start - 1)
  if kind is :string(index) {
    style = language.strings[index]
    place = if quoting.is_quote_of(0, scan.byte(start), style) { 0 } else { 1 }
    string_ends(quoting, scan, place, scan.byte(start), style, start + 1, end)
  }

  if kind is :comment(index) { comment_ends(quoting, scan, start + 1, end) }
}

proof fn string_ends(
  quoting: Quoting,
  scan: Scan,
  place: Int,
  quote: u8,
  style: StringStyle,
  at: Int,
  end: Int,
) {
  require quoting.is_for(scan.language), 0 <= place < 2, quoting.is_quote_of(place, quote, style)
  require 0 <= scan.from <= at <= end < scan.source.size
  require style.escape is :nothing or not quoting.is_escaped(scan, at)
  require quoting.state_at(scan, at)
    == if place == 0 { State.in_first_quotes } else { State.in_second_quotes }
  require quoting.is_unbroken(scan, at, end), not quoting.is_body(scan, end)
  decreases end - at
  claim enclosed_end([quote], style.escape, style.is_multiline, scan.source, at)
    == Ending { is_closed: true, end }

  events_differ(quoting, scan, at)
  no_break_in_string(quoting, scan, at, end)
  if scan.byte(at) == quote {
    prove quoting.state_at(scan, at + 1) == :outside
    return
  }

  if style.escape == :prefix(scan.byte(at)) {
    events_differ(quoting, scan, at + 1)
    string_ends(quoting, scan, place, quote, style, at + 2, end)
  } else {
    string_ends(quoting, scan, place, quote, style, at + 1, end)
  }
}

proof fn no_break_in_string(quoting: Quoting, scan: Scan, at: Int, end: Int) {
  require quoting.is_for(scan.language), scan.from <= at <= end
  require quoting.state_at(scan, at) is :in_first_quotes | :in_second_quotes
  require quoting.is_unbroken(scan, at, end), not quoting.is_body(scan, end)
  claim at < end and not is_line_break(scan.source, at)

  events_differ(quoting, scan, at + 1)
}

proof fn comment_ends(quoting: Quoting, scan: Scan, at: Int, end: Int) {
  require quoting.is_for(scan.language), 0 <= scan.from <= at <= end < scan.source.size
  require quoting.state_at(scan, at) == :in_comment
  require quoting.is_unbroken(scan, at, end), not quoting.is_body(scan, end)
  decreases end - at
  claim enclosed_end([], :nothing, false, scan.source, at).end == end

  if at < end { comment_ends(quoting, scan, at + 1, end) }
}
