// Picks out IPv4 and IPv6 addresses. One like ::ffff:192.0.2.1 is given as its IPv4 address.
import addr { Addr }
import ./matching { Match }
import ./traced { Span }

const digits = ascii_set("0123456789")
const v6_bytes = ascii_set("0123456789abcdefABCDEF:")

// Where a letter touches an IPv6 address, the group at that end may belong to a word, as in
// IPv6:2001:db8::7, or to the address, as in \n2001:db8::7. In a field it's taken for the word's,
// so that no address is made up. In text it's read both ways, so that none is missed.
pub type Context = field | text

pub fn matches(text: [u8], context: Context) -> List<Match<Addr>> {
  var found = List<Match<Addr>>()
  add_v4(text, edit found)
  add_v6(text, context, edit found)
  found
}

fn match_of(address: Addr, start: Int, end: Int) -> Match<Addr> {
  Match { span: Span { start, end }, value: address }
}

fn add_v4(text: [u8], edit found: List<Match<Addr>>) {
  var at = 0
  while text[at..].find('.') is some(distance) {
    dot = at + distance
    start = run_start(text, dot, digits)
    if v4_at(text, start) is some((address, end)) { found.push(match_of(address, start, end)) }
    at = dot + 1
  }
}

// Returns the address that begins at `start`, and where it ends.
fn v4_at(text: [u8], start: Int) -> (Addr, Int)? {
  var bits = 0, at = start, has_leading_zero = false
  for index in 0..4 {
    if index > 0 {
      if text.get(at) != '.' { return none }
      at += 1
    }

    number = text[at..text.skip(at, digits)]
    if number.size > 3 { return none }
    bits = bits * 256 + (try number.parse_digits_max(10, 255))
    has_leading_zero = has_leading_zero or (number.size > 1 and number[0] == '0')
    at += number.size
  }

  // Some logs pad all four numbers. Any other leading zero is a digit that touches the address.
  if has_leading_zero and at - start < "000.000.000.000".size { return none }
  (:v4(u32(bits)), at)
}

fn add_v6(text: [u8], context: Context, edit found: List<Match<Addr>>) {
  var at = 0
  while text[at..].find(':') is some(distance) {
    colon = at + distance
    start = run_start(text, colon, v6_bytes)
    at = text.skip(colon, v6_bytes)
    if not may_have_v6(text[start..at]) { continue }

    // This run begins inside an escape, and will be read again once that's decoded.
    if context is :field and text.get(start - 1) == '%' { continue }

    // The last two groups may be written as an IPv4 address.
    last_colon = start + (text[start..at].find_last(':') else panic("the run has a colon"))
    end = v4_at(text, last_colon + 1).map(v4 => v4.1) else at

    word_start = if is_letter_at(text, start - 1) { colon + 1 } else { start }
    word_end = if is_letter_at(text, end) and end == at { last_colon } else { end }
    var spans: List<(Int, Int)> = [(word_start, word_end)]
    if context is :text {
      for span in [(start, word_end), (word_start, end), (start, end)] { spans.push_unique(span) }
    }

    for (from, to) in spans { add_in_run(text[from..to], from, edit found) }
  }
}

// This rules out times of day, which a log has on every line.
fn may_have_v6(run: [u8]) -> Bool { run.contains("::") or run.count(byte => byte == ':') >= 6 }

// A number that's too long for a group, such as a port, splits a run of hex digits and colons.
// `offset` is where the run is in the text.
fn add_in_run(run: [u8], offset: Int, edit found: List<Match<Addr>>) {
  var start = 0, at = 0
  for group in run.split(':') {
    if group.size > 4 and not group.has('.') {
      if start < at {
        add_in_groups(run[start..at - 1], offset + start, edit found)
      }

      start = at + group.size + 1
    }

    at += group.size + 1
  }

  if start < run.size { add_in_groups(run[start..], offset + start, edit found) }
}

fn add_in_groups(run: [u8], run_offset: Int, edit found: List<Match<Addr>>) {
  (from, to) = inside_punctuation(run)
  groups = run[from..to]
  offset = run_offset + from
  if not may_have_v6(groups) { return }
  if addr.parse(groups) is some(address) {
    found.push(match_of(address.unmapped(), offset, offset + groups.size))
    return
  }

  // With too many groups, the address may be the first eight, or come after a line number or a
  // time. Then it's known by its first group, which has four digits in any public or private range.
  ends = groups.find_all_bytes(":") + [groups.size]
  for first in 0..ends.size - 7 {
    start = if first == 0 { 0 } else { ends[first - 1] + 1 }
    if first > 0 and ends[first] - start < 4 { continue }
    if addr.parse(groups[start..ends[first + 7]]) is some(address) {
      found.push(match_of(address.unmapped(), offset + start, offset + ends[first + 7]))
    }
  }
}

// Unless it's half of a "::", a colon at either end is punctuation. So are colons by themselves.
fn inside_punctuation(run: [u8]) -> (Int, Int) {
  leading = run.skip(0, ":")
  if leading == run.size { return (0, 0) }

  trailing = run.size - run_start(run, run.size, ":")
  (leading - kept_colons(leading), run.size - trailing + kept_colons(trailing))
}

fn kept_colons(count: Int) -> Int {
  if count >= 2 { 2 } else { 0 }
}

fn run_start(text: [u8], end: Int, set: AsciiSet) -> Int { text[..end].trim_end_chars(set).size }

fn is_letter_at(text: [u8], at: Int) -> Bool { text.get(at) is some(byte) and byte.is_letter() }

fn shown(text: Str, context: Context) -> Text {
  matches(text, context).map(ip => "{ip.value}").join(" ")
}

expect shown("v1.2.3.4.5, 010.000.000.001:80", :field) == "1.2.3.4 2.3.4.5 10.0.0.1"
expect shown("010.0.0.1 1.2.3.256 1.2.3.0004 1.2.3 1..2.3", :text) == ""

expect shown("IPv6:2001:db8::7:closed ipv6:::1 ::FFFF:cb00:7107", :field)
  == "2001:db8::7 ::1 203.0.113.7"

expect shown("\\n2001:db8::7", :text) == "db8::7 2001:db8::7"
expect shown("12:2001:db8:1:2:3:4:5:7", :field) == "12:2001:db8:1:2:3:4:5 2001:db8:1:2:3:4:5:7"
expect shown("MIME::Lite Email::Address a :: b 09:14:03 00:1a:2b:3c:4d:5e", :field) == ""
expect shown("?ip%3D2001:db8::7", :field) == "" and shown("12001::7 1::70000 :::", :text) == ""

test "each address comes with its position" {
  text = "a 1.2.3.4:80 IPv6:2001:db8::7: 50112:::1 12:2001:db8:1:2:3:4:5:7"
  expect matches(text, :field).map(ip => "{ip.span.within(text)}")
    == ["1.2.3.4", "2001:db8::7", "::1", "12:2001:db8:1:2:3:4:5", "2001:db8:1:2:3:4:5:7"]
}
