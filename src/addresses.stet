// Picks out whatever is shaped like an email address.
import unicode
import ./cover { Cover }
import ./matching { Match }
import ./overlaps { OverlapFinder }
import ./traced { Span }
import ./word_ends

const leading_marks = ascii_set(".'-_%+")
const trailing_marks = ascii_set(".-")
const literal_bytes = ascii_set("0123456789abcdefABCDEF.:IPipv")

// A header's address is taken whole, however odd it is.
pub fn in_field(value: Str) -> List<Text> {
  var found = List<Text>()
  each_shape(value, (local, domain) => found.push(value[local.start..domain.end]))
  found
}

// Finds the addresses in a text, without the words that are written up against them. `odd` finds
// the removed addresses that this would cut short, so that their pieces aren't taken for others.
pub type AddressFinder { odd: OverlapFinder }

pub fn AddressFinder.new(removed: [Text]) -> AddressFinder {
  odd = removed.filter(address => in_text(address, []) != [Span { start: 0, end: address.size }])
  AddressFinder { odd: OverlapFinder.new(matching.needles(odd), :anywhere) }
}

// `link_ends` are where the reading had an </a>, in order.
pub fn AddressFinder.matches(self, reading: Str, link_ends: [Int]) -> List<Match<Str>> {
  spans = in_text(reading, link_ends)
  if spans.is_empty() { return [] }

  odd = Cover.new(@odd.longest_matches(reading).map(found => found.span))
  spans
    .filter(span => odd.around(span) is none)
    .map(span => Match { span, value: span.within(reading) })
}

fn in_text(text: Str, link_ends: [Int]) -> List<Span> {
  var spans = List<Span>()
  each_shape(text, (local, domain) => {
    start = local.end - local_part(text[local.start..local.end]).size
    end = domain.start + domain_part(text, domain, link_ends).size
    if start < local.end and domain.start < end { spans.push(Span { start, end }) }
  })

  spans
}

// Returns what follows the last stop.
fn local_part(shape: Str) -> Str {
  var start = 0, last = '@'
  for (at, char) in unicode.char_indices(shape) {
    if is_stop(last, char) { start = at }
    last = char
  }

  shape[start..].trim_start_chars(leading_marks)
}

// Returns what comes before the first stop. Until it has a dot, a domain is unlikely to be over.
fn domain_part(text: Str, span: Span, link_ends: [Int]) -> Str {
  shape = text[span.start..span.end]
  if shape.starts_with("[") { return shape }

  dot = span.start + shape.find_or_end('.')
  link_end = link_ends.get(link_ends.partition_point(at => at <= dot)) else span.end
  var last = '@'
  for (at, char) in unicode.char_indices(shape) {
    // A label that's in Punycode may have more hyphens straight after its "xn--".
    is_dash = last != '-' and shape[at..].starts_with("--") and not shape[..at].ends_with(".xn")
    if is_stop(last, char) or span.start + at >= link_end or (is_dash and span.start + at > dot) {
      return shape[..at].trim_end_chars(trailing_marks)
    }

    last = char
  }

  shape
}

fn is_stop(a: Char, b: Char) -> Bool { (a == '.' and b == '.') or word_ends.ends_address(a, b) }

// Passes all that could be part of an address before each @, and after it.
fn each_shape(text: Str, visit: fn(Span, Span)) {
  if not text.has('@') { return }

  pieces = text.split('@').list()
  var at = pieces[0].size
  for index in 1..pieces.size {
    (_, before) = unicode.split_suffix_where(pieces[index - 1], char => is_local_char(char))
    local = before.trim_start_chars(leading_marks)
    domain = domain_at_start(pieces[index])
    if not local.is_empty() and not domain.is_empty() {
      visit(
        Span { start: at - local.size, end: at },
        Span { start: at + 1, end: at + 1 + domain.size },
      )
    }

    at += 1 + pieces[index].size
  }
}

// A domain is a name, or an IP address in brackets.
fn domain_at_start(text: Str) -> Str {
  if text.starts_with("[") {
    end = text.skip(1, literal_bytes)
    if end > 1 and text.get(end) == ']' { return text[..end + 1] }
  }

  unicode.split_prefix_where(text, char => is_domain_char(char)).0.trim_end_chars(trailing_marks)
}

fn is_domain_char(char: Char) -> Bool {
  unicode.is_letter(char) or char.is_digit() or char is '.' | '-'
}

// "=" is left out for the sake of fields that have smtp.mailfrom=jane@example.com in them.
fn is_local_char(char: Char) -> Bool { is_domain_char(char) or char is '_' | '%' | '+' | '\'' }

expect in_field("for <a.b+c@d.example>; mailfrom=o'e@pc, 'zoë@ü.example'.")
  == ["a.b+c@d.example", "o'e@pc", "zoë@ü.example"]

expect in_field("<a@[10.0.0.1]> b@[IPv6:2001:db8::1].") == ["a@[10.0.0.1]", "b@[IPv6:2001:db8::1]"]
expect in_field("@a b@ @@ c @ d e@[] f@[1 g@[at]").is_empty()

fn found(text: Str, link_ends: [Int] = []) -> List<Text> {
  AddressFinder.new([]).matches(text, link_ends).map(address => "{address.value}")
}

expect found("a..b@c..d so...@e f@..g h@[::1]") == ["b@c", "h@[::1]"]
expect found("a--b@c--d.e--f a@b.xn--c--d a@b.cxn--d") == ["a--b@c--d.e", "a@b.xn--c", "a@b.cxn"]
expect found("は1@例え.jpまで 田中@例え.日本") == ["1@例え.jp", "田中@例え.日本"]
expect found("ab@cd.efg", link_ends: [1, 4, 5, 8]) == ["ab@cd.ef"]
