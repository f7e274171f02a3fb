// Draws tips that have addresses in their headers, subjects and text, and checks that the review
// list says just where each one is.
import codec
import ../testing/drawn { Layers, Nested, Transfer }
import ../testing/samples { run }

// Some of these begin or end with another.
table Person | address: Str {
  al         | "al@acme.example"
  sal        | "sal@acme.example"
  al_at_home | "al@acme.example.org"
  zoe        | "zoë.o'e+tips@ü.example"
  pc         | "jd@[10.0.0.1]"
}

table Field | label: Str  | before: Str           | after: Str {
  from      | "From"      | "<"                   | ">"
  cc        | "Cc"        | "Team: "              | " (desk);"
  received  | "Received"  | "by mx\n\tfor <"      | ">; today"
  results   | "X-Auth"    | "pass smtp.mailfrom=" | ""
  list      | "List-Post" | "<mailto:"            | "?subject=a>"
}

type Spelling = plain | upper_case | invisible | wide | encoded_word

// Each program that quotes a text or wraps a link escapes it again.
type Escape = entity | percent
type Escapes = List<Escape> where it.size <= 8

// `in_link` and `split` are only that in HTML. Elsewhere they're plain.
type Word = filler | address(Person, Spelling, Escapes) | in_link(Person) | split(Person)

table Medium | media_type: Str {
  plain      | "text/plain"
  html       | "text/html"
  csv_file   | "text/csv"
  html_file  | "text/html; name=page"
  other_file | "text/x-diff"
}

type Line = List<Word> where it.size <= 6
type Lines = List<Line> where it.size <= 12
type Fields = List<(Field, Person)> where it.size <= 3
type Parts = List<Drawn> where it.size <= 5

// Each is a forwarded message, so that it can have a subject.
data Drawn {
  layers: Layers,
  fields: Fields,
  subject: Line,
  medium: Medium,
  lines: Lines,
  has_crlf: Bool,
  transfer: Transfer,
}

fn Drawn.is_html(self) -> Bool { @medium is :html | :html_file }
fn Drawn.is_file(self) -> Bool { @medium is :csv_file | :html_file | :other_file }

fn Drawn.source(self) -> Text {
  var text = "Content-Type: message/rfc822\n\nSubject: {written(@subject, is_html: false)}\n"
  for (field, person) in @fields {
    text.add("{field.label}: {field.before}{person.address}{field.after}\n")
  }

  body = @lines.map(line => written(line, @is_html())).join(if @has_crlf { "\r\n" } else { "\n" })
  text + "Content-Type: {@medium.media_type}; charset=utf-8\n{drawn.encoded(body, @transfer)}"
}

fn written(line: Line, is_html: Bool) -> Text {
  words: List<Text> = line.map(word => match word {
    :filler => "50% R&D"
    :address(person, spelling, escapes) => escaped(spelled(person.address, spelling), escapes)
    :in_link(person) if is_html => "<a href=\"mailto:{person.address}\">me</a>"
    :split(person) if is_html => "<b>{person.address.replace("@", "</b>@")}"
    :in_link(person) | :split(person) => "{person.address}"
  })

  words.map(word => "({word})").join(" ")
}

fn spelled(address: Str, spelling: Spelling) -> Text {
  match spelling {
    :plain => "{address}"
    :upper_case => address.upper_ascii().replace("ë", "Ë")
    :invisible => address.replace("@", "\u{200b}@\u{ad}")
    :wide => address.replace("@", "\u{ff20}")
    :encoded_word => "=?utf-8?B?{codec.base64(address)}?="
  }
}

fn escaped(original: Str, escapes: Escapes) -> Text {
  var text = "{original}"
  for escape in escapes {
    text = match escape {
      :entity => text.replace("&", "&amp;").replace("%", "&#37;").replace("@", "&#64;")
      :percent => text.replace("%", "%25").replace("&", "%26").replace("@", "%40")
    }
  }

  text
}

// Returns each position at which the list has to have the address.
fn positions(part: Drawn, counted: [Person], is_removed: Bool) -> List<Text> {
  var found = List<Text>(), numbers = List<Int>(), is_split = false
  if part.subject.any(word => is_among(word, counted)) { found.push("subject") }
  if part.is_file() and not is_removed { return found }

  for index, line in part.lines {
    for word in line.filter(word => is_among(word, counted)) {
      if word is :split(_) and part.is_html() {
        is_split = true
      } else {
        numbers.push_unique(index + 1)
      }
    }
  }

  if samples.position(numbers, is_split, part.is_file()) is some(position) { found.push(position) }
  found
}

fn is_among(word: Word, people: [Person]) -> Bool {
  match word {
    :filler => false
    :address(person, _, _) | :in_link(person) | :split(person) => people.has(person)
  }
}

// Returns the ways in which the list may say where the address was removed from.
fn origins(parts: Parts, person: Person) -> List<Text> {
  var found = List<Text>()
  for index, part in parts {
    for (field, named) in part.fields {
      if named == person {
        found.push("the {field.label} field of part {place(parts, index)}")
      }
    }
  }

  found
}

fn place(parts: Parts, index: Int) -> Text { "{drawn.place_in_row(index, parts[index].layers)}.1" }

// Returns the start of each item that the list has to have about this address.
fn expected_items(parts: Parts, person: Person, is_removed: Bool) -> List<Text> {
  // A removed address also counts inside a longer one, unless that was removed too.
  counted = Person.all.filter(other => {
    is_inside = other.address.contains(person.address) and origins(parts, other).is_empty()
    other == person or (is_removed and is_inside)
  })

  var items = List<Text>()
  for index, part in parts {
    for position in positions(part, counted, is_removed) {
      items.push("Part {place(parts, index)}, {position}: \"{person.address}\", an address")
    }
  }

  items
}

test "each address is listed with its part and its lines" (parts: Parts) {
  tip = drawn.row(parts.map(part => Nested { layers: part.layers, source: part.source() }))
  scrubbed = run(tip)
  removed = scrubbed.items("Removed details")
  others = scrubbed.items("Other details")
  for person in Person.all {
    sources = origins(parts, person)
    quoted = "\"{person.address}\""
    items = expected_items(parts, person, is_removed: not sources.is_empty())
    if sources.is_empty() {
      expect others.filter(item => item.contains(quoted)) == items.map(item => "{item}.")
      expect not removed.any(item => item.contains(quoted))
      continue
    }

    listed = removed.filter(item => item.contains(quoted))
    expect listed.map(item => "{item.cut_text(" from ").0}") == items
    expect listed.all(item => sources.any(source => item.ends_with(" from {source}.")))
    expect not others.any(item => item.contains(quoted))
  }
}
