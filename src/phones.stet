// Finds the terms that are phone numbers by their digits, however a text punctuates them.
import unicode
import ./overlaps { OverlapFinder }
import ./traced { Span }

const min_digits = 7
const digits = ascii_set("0123456789")
const phone_bytes = ascii_set("0123456789 +-.()/")

// Here and below, each text is folded by `spelling`.
pub fn is_phone(text: Str) -> Bool {
  text.skip(0, phone_bytes) == text.size and digits_of(text).size >= min_digits
}

fn digits_of(text: Str) -> Text { text.bytes.filter(byte => digits.has(byte)).utf8_lossy() }

pub fn are_same(a: Str, b: Str) -> Bool {
  is_phone(a) and is_phone(b) and digits_of(a) == digits_of(b)
}

pub fn is_in(phone: Str, text: Str) -> Bool {
  is_phone(phone)
    and unicode
      .split_where(text, char => not is_in_number(char))
      .any(run => digits_of(run).contains(digits_of(phone)))
}

pub type PhoneFinder { phones: List<Text>, finder: OverlapFinder }

pub fn PhoneFinder.new(terms: [Text]) -> PhoneFinder {
  phones = terms.filter(term => is_phone(term))
  finder = OverlapFinder.new(phones.map(phone => digits_of(phone)), :anywhere)
  PhoneFinder { phones, finder }
}

// Passes each number as it was given, and where the reading has its first digit to its last.
pub fn PhoneFinder.each_in(self, reading: Str, visit: fn(Str, Span)) {
  if @phones.is_empty() { return }

  var at = 0
  while reading[at..].find_in(digits) is some(distance) {
    start = at + distance
    (run, _) = unicode.split_prefix_where(reading[start..], char => is_in_number(char))
    at = start + run.size
    if run.size < min_digits { continue }

    var offsets = List<Int>()
    for offset in start..at {
      if digits.has(reading[offset]) { offsets.push(offset) }
    }

    @finder.each_match(digits_of(run), found => {
      visit(@phones[found.term], Span {
        start: offsets[found.start],
        end: offsets[found.end - 1] + 1,
      })
    })
  }
}

// Unicode counts the swung dash and the minus sign as dashes, though they're in other categories.
fn is_in_number(char: Char) -> Bool {
  if u8.of(Int(char)) is some(byte) { return phone_bytes.has(byte) }
  unicode.category(char) is :dash_punctuation or char is '\u{2053}' | '\u{2212}'
}

test is_phone {
  "010 7788"           => true
  "+1 (555)/010-7.78"  => true
  "10 7788"            => false
  "555, 010, 7788"     => false
  "555 010 7788 x2"    => false
  "555\u{2010}0107788" => false
}

test "a number is found inside a longer one" {
  text = "(1) 555-010-7788."
  var found = List<Text>()
  finder = PhoneFinder.new(["15550107788", "010 7788", "555 010"])
  finder.each_in(text, (phone, span) => found.push("{text[span.start..span.end]}: {phone}"))
  expect found == ["1) 555-010-7788: 15550107788", "010-7788: 010 7788"]
}
