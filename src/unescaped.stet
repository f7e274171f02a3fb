// A text with its HTML entities decoded, which knows where each of its bytes came from.
import html

pub type Unescaped { pub readonly text: Text, shifts: List<Shift> = [] }

// Where an entity ends.
data Shift { in_text: Int, in_source: Int }

pub fn Unescaped.of_plain_text(source: Str) -> Unescaped { Unescaped { text: source } }

pub fn Unescaped.of_html(source: Str) -> Unescaped {
  var text = "", shifts = List<Shift>(), at = 0
  while source[at..].find('&') is some(distance) {
    text.add(source[at..at + distance])
    at += distance + 1

    // An entity of two characters is kept, since there's no place in the source between them.
    if html.parse_reference(source[at..], in_attribute: true) is some((decoded, size))
        and decoded.char_count() == 1 {
      text.add(decoded)
      at += size
      shifts.push(Shift { in_text: text.size, in_source: at })
    } else {
      text.push('&')
    }
  }

  text.add(source[at..])
  Unescaped { text, shifts }
}

// `at` has to be between two characters of the text.
pub fn Unescaped.source_offset(self, at: Int) -> Int {
  count = @shifts.partition_point(shift => shift.in_text <= at)
  shift = @shifts[..count].last() else return at
  shift.in_source + at - shift.in_text
}

test "each character can be traced to its source" {
  unescaped = Unescaped.of_html("a&eacute;&#64;&b&fjlig;")
  expect unescaped.text == "aé@&b&fjlig;"
  expect [0, 1, 3, 4, 5, 13].map(at => unescaped.source_offset(at)) == [0, 1, 9, 14, 15, 23]
}
