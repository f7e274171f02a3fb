// Finds the terms that are phone numbers by their digits, however a text punctuates them.
import unicode
import ./matching { Match, Needle }
import ./overlaps { OverlapFinder }
import ./traced { Span }

const min_digits = 7
const digits = ascii_set("0123456789")
const phone_bytes = ascii_set("0123456789 +-.()/")

// Here and below, each text is folded by `spelling`.
pub fn is_phone(text: Str) -> Bool {
  text.skip(0, phone_bytes) == text.size and digits_of(text).size >= min_digits
}

fn digits_of(text: Str) -> Text { text.bytes.filter(byte => digits.has(byte)).utf8_lossy() }

pub fn are_same(a: Str, b: Str) -> Bool {
  is_phone(a) and is_phone(b) and digits_of(a) == digits_of(b)
}

pub fn is_in(phone: Str, text: Str) -> Bool {
  is_phone(phone)
    and unicode
      .split_where(text, char => not is_in_number(char))
      .any(run => digits_of(run).contains(digits_of(phone)))
}

// It has no finder if there's no number to look for.
pub type PhoneFinder { finder: OverlapFinder? }

// The needles that aren't phone numbers are left out.
pub fn PhoneFinder.new(needles: [Needle]) -> PhoneFinder {
  numbers = needles
    .filter(needle => is_phone(needle.text))
    .map(needle => Needle { text: digits_of(needle.text), key: needle.key })
  PhoneFinder {
    finder: if numbers.is_empty() { none } else { OverlapFinder.new(numbers, :anywhere) },
  }
}

// Each match goes from a number's first digit to its last.
pub fn PhoneFinder.matches(self, reading: Str) -> List<Match<Int>> {
  finder = @finder else return []
  var matches = List<Match<Int>>(), at = 0
  while reading[at..].find_in(digits) is some(distance) {
    start = at + distance
    (run, _) = unicode.split_prefix_where(reading[start..], char => is_in_number(char))
    at = start + run.size
    if run.size < min_digits { continue }

    var offsets = List<Int>()
    for offset in start..at {
      if digits.has(reading[offset]) { offsets.push(offset) }
    }

    finder.each_match(digits_of(run), found => {
      span = Span { start: offsets[found.span.start], end: offsets[found.span.end - 1] + 1 }
      matches.push(Match { ..found, span })
    })
  }

  matches
}

// Unicode counts the swung dash and the minus sign as dashes, though they're in other categories.
fn is_in_number(char: Char) -> Bool {
  if u8.of(Int(char)) is some(byte) { return phone_bytes.has(byte) }
  unicode.category(char) is :dash_punctuation or char is '\u{2053}' | '\u{2212}'
}

test is_phone {
  "010 7788"           => true
  "+1 (555)/010-7.78"  => true
  "10 7788"            => false
  "555, 010, 7788"     => false
  "555 010 7788 x2"    => false
  "555\u{2010}0107788" => false
}

test "a number is found inside a longer one" {
  text = "(1) 555-010-7788."
  finder = PhoneFinder.new(matching.needles(["15550107788", "010 7788", "555 010"]))
  expect finder.matches(text).map(found => "{found.span.within(text)}: {found.value}")
    == ["1) 555-010-7788: 0", "010-7788: 1"]
}
