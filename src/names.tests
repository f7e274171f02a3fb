// Draws address fields in the forms that mail programs write, and checks that a person who's named
// in one is listed where the text names them.
import codec
import ./testing/samples { listed }

table Person | given: Str  | family: Str {
  plain      | "Jane"      | "Doe"
  accented   | "Zoë"       | "Müller"
  hyphenated | "Ann-Marie" | "Lee"
  irish      | "Sean"      | "O'Brien"
  russian    | "Иван"      | "Петров"
}

table Display | pattern: Str {
  plain       | "GIVEN FAMILY"
  reversed    | "FAMILY, GIVEN"
  quoted      | "'GIVEN FAMILY'"
  with_note   | "FAMILY, GIVEN (IT)"
  with_tag    | "[External] GIVEN FAMILY"
  nickname    | "GIVEN (Jo) FAMILY"
  with_mail   | "GIVEN FAMILY (jd@acme.example)"
  with_firm   | "GIVEN FAMILY @ Acme"
  from_list   | "'GIVEN FAMILY' via Staff"
}

table Form | pattern: Str {
  usual    | "\"NAME\" <jd@acme.example>"
  encoded  | "WORD <jd@acme.example>"
  comment  | "jd@acme.example (NAME)"
  unclosed | "\"NAME\" <jd@acme.example"
  exchange | "\"NAME\" </O=ACME/CN=JD>"
  alone    | "\"NAME\""
}

table Field | label: Str {
  from      | "From"
  to        | "To"
  reply_to  | "Reply-To"
}

fn header(field: Field, form: Form, display: Display, person: Person, is_second: Bool) -> Text {
  name = display.pattern.replace("GIVEN", person.given).replace("FAMILY", person.family)
  value = form.pattern.replace("NAME", name).replace("WORD", "=?utf-8?B?{codec.base64(name)}?=")
  "{field.label}: {if is_second { "Al Roe <al@acme.example>, " } else { "" }}{value}\n"
}

// Returns the lines that are listed as having a name.
fn named_lines(tip: Str) -> Set<Int> {
  items = listed(tip, "Removed details").filter(item => item.contains(", a name from "))
  Set.of(items.flat_map(item => samples.line_numbers(item)))
}

test "a person's whole name is listed, and so is each of the sender's names" (
  field: Field,
  form: Form,
  display: Display,
  person: Person,
  is_second: Bool,
  has_curly_quotes: Bool,
) {
  text = "No one here.\nAsk {person.given} {person.family}.\n{person.given}\n{person.family}!"
  typed = if has_curly_quotes { text.replace("'", "’") } else { text }
  lines = named_lines("{header(field, form, display, person, is_second)}\n{typed}")
  expect lines == if field is :from { Set.of([2, 3, 4]) } else { Set.of([2]) }
}

// Some of these begin or end with another.
table Word | text: Str {
  ann      | "ann"
  anna     | "anna"
  joann    | "joann"
  lee      | "lee"
}

type Phrase = List<(Word, Bool)> where 1 <= it.size <= 3
type Phrases = List<Phrase> where it.size <= 4

fn joined(phrase: Phrase) -> Text {
  text = phrase.map(((word, has_dot)) => "{word.text}{if has_dot { "." } else { " " }}").join("")
  "{text[..text.size - 1]}"
}

test "a line is listed just if it has a whole name, whatever else it resembles" (
  people: Phrases,
  others: Phrases,
) {
  // Each name is also run on into a longer word, at either end.
  var lines = others.map(line => joined(line))
  for person in people { lines += ["{joined(person)}a", "jo{joined(person)}"] }

  to = people.map(person => "To: \"{joined(person)}\" <a@b>\n").join("")
  found = named_lines("Cc: a@b\n{to}\n{lines.join("!\n")}")
  for index, line in lines {
    padded = " {line} "
    has_name = people.any(person => {
      [" ", "."].any(
        start => [" ", "."].any(end => padded.contains("{start}{joined(person)}{end}"))
      )
    })

    expect found.has(index + 1) == has_name
  }
}
