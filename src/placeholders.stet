// What stands for a redacted detail. A number is given by order alone, so it says nothing about it.
import ./clean { Part }
import ./matching { Match }
import ./spelling { Markup }
import ./traced { Span }

const opening = "[redacted-"
const digits = ascii_set("0123456789")

pub fn text(number: Int) -> Text { "{opening}{number}]" }

pub proof fn texts_differ(a: Int, b: Int) {
  require a != b
  claim text(a) != text(b)
}

// `in_tip` has the numbers of the placeholders that the tip already has.
pub type Placeholders {
  pub readonly in_tip: Set<Int>,
  pub readonly numbers: Map<Text, Int> = Map(),
  last: Int = 0,
}
  // Two different details never share a number, and none gets one of the tip's own.
  claim every a, m in @numbers {
    every b, n in @numbers { a == b or m != n }
  }
  claim every _, number in @numbers { number <= @last and not @in_tip.has(number) }

pub fn Placeholders.new(take in_tip: Set<Int>) -> Placeholders { Placeholders { in_tip } }

pub fn Placeholders.number(edit self, detail: Str) -> Int {
  // A detail keeps the number that it was first given.
  claim @numbers.get(detail) == result
  claim every known, number in old @numbers { @numbers.get(known) == number }

  if @numbers.get(detail) is some(number) { return number }

  var next = @last + 1
  while @in_tip.has(next) { next += 1 }
  @last = next
  @numbers[detail] = next
  next
}

// Returns each placeholder in a text, in any case, with its number.
pub fn matches(source: [u8]) -> List<Match<Int>> {
  var found = List<Match<Int>>()
  for start in source.lower_ascii().find_all_bytes(opening) {
    end = source.skip(start + opening.size, digits)
    number = source[start + opening.size..end].to_int() else continue
    if source[start..].starts_with_no_case_ascii(text(number)) {
      found.push(Match { span: Span { start, end: end + 1 }, value: number })
    }
  }

  found
}

// Returns the numbers of the placeholders in a tip, or in any of the parts that were read from it.
pub fn numbers_in(tip: [u8], subject: Text?, body: Part, dropped: [Part]) -> Set<Int> {
  var numbers = Set<Int>()
  add_bytes(tip, edit numbers)
  add_text(subject else "", :plain, edit numbers)
  add_part(body, edit numbers)
  for part in dropped { add_part(part, edit numbers) }
  numbers
}

fn add_part(part: Part, edit numbers: Set<Int>) {
  match part.content {
    :text(body) => add_text(body.text, spelling.markup_of(body.format), edit numbers)
    :file(file) => add_bytes(file.contents.filter(byte => byte != 0), edit numbers)  // for UTF-16
    :multipart(group) => for inner in group.parts { add_part(inner, edit numbers) }
    :forwarded(message) => {
      add_text(message.subject else "", :plain, edit numbers)
      add_part(message.body, edit numbers)
    }
    :withheld(_) => {}
  }
}

fn add_text(source: Str, markup: Markup, edit numbers: Set<Int>) {
  for reading in spelling.readings(source) { add_bytes(reading, edit numbers) }
  if markup is not :plain {
    add_text(spelling.displayed(source, markup), :plain, edit numbers)
  }
}

fn add_bytes(source: [u8], edit numbers: Set<Int>) {
  for found in matches(source) { numbers.add(found.value) }
}
