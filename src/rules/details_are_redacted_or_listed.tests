// Draws tips that have details in each spelling, and checks what --redact makes of them.
import codec
import ../testing/drawn { Layers, Nested }
import ../testing/samples { run }

const header =
  "From: Jane Doe <jd@acme.example>\nTo: Zoë Roe <z@b>\nX-IP: 203.0.113.7 2001:db8::7\n"

const phone = "555 010 7788"

// An address can only be split at its @, since any other piece of it would be a detail too.
table Detail | quoted: Str       | head: Str        | tail: Str {
  address    | "jd@acme.example" | "JD"             | "@acme.example"
  other      | "al@mail.example" | "al"             | "@mail.example"
  first_name | "jane"            | "Ja"             | "ne"
  name       | "zoë roe"         | "ZOE\u{308}  R"  | "oe"
  v4         | "203.0.113.7"     | "203.000."       | "113.007"
  v6         | "2001:db8::7"     | "2001:DB8:0"     | "::7"
  term       | "555 010 7788"    | "555\u{a0}010 7" | "788"
}

// The last three are only that in HTML. Elsewhere they're plain.
type Spelling =
  | plain
  | invisible
  | entities
  | percent
  | twice
  | encoded_word
  | link
  | comment
  | split

type Word = filler | placeholder(Small) | detail(Detail, Spelling)
type Small = Int where 1 <= it <= 4
type Line = List<Word> where it.size <= 5
type Lines = List<Line> where it.size <= 5
type Parts = List<Drawn> where 1 <= it.size <= 3
type Kept = List<Detail> where it.size <= 2

data Drawn { layers: Layers, is_html: Bool, lines: Lines }

// Returns the word as the tip has it, or as it has to be once it has a placeholder.
fn written(detail: Detail, spelling: Spelling, is_html: Bool, placeholder: Text?) -> Text {
  whole = "{detail.head}{detail.tail}"
  match spelling {
    :link if is_html => "<a href=\"/{placeholder else whole}\">"
    :comment if is_html => "<!--{placeholder else whole}-->"
    :split if is_html => if placeholder is some(text) {
      "<b>{text}</b>"
    } else {
      "<b>{detail.head}</b>{detail.tail}"
    }
    :plain | :link | :comment | :split => placeholder else whole
    :invisible => placeholder else "{detail.head}\u{200b}{detail.tail}"
    :entities => placeholder else whole.char_list().map(char => "&#{Int(char)};").join("")
    :percent => placeholder else whole.bytes.map(byte => "%{byte.hex(2)}").join("")
    :twice => placeholder else whole.bytes.map(byte => "&#37;25{byte.hex(2)}").join("")
    :encoded_word => placeholder else "=?utf-8?B?{codec.base64("it's ({whole})")}?="
  }
}

fn Drawn.text(self, placeholders: Map<Detail, Text>) -> Text {
  @lines
    .map(
      line => line
        .map(word => match word {
          :filler => "(50% Janet &amp; 203.0.113.70)"
          :placeholder(number) => "[redacted-{number}]"
          :detail(detail, spelling) =>
            "({written(detail, spelling, @is_html, copy placeholders.get(detail))})"
        })
        .join(" ")
    )
    .join("\n")
}

fn tip_of(texts: [(Layers, Bool, Text)]) -> Text {
  header + drawn.row(texts.map(((layers, is_html, text)) => {
    Nested { layers, source: drawn.text_part(text, is_html) }
  }))
}

fn placeholders_for(words: [Word], kept: [Detail]) -> Map<Detail, Text> {
  var placeholders = Map<Detail, Text>(), number = 1
  for word in words {
    :detail(detail, _) = word else continue
    if kept.has(detail) or placeholders.has(detail) { continue }
    while words.has(:placeholder(Small.of(number) else 1)) and number <= 4 { number += 1 }
    placeholders[detail] = "[redacted-{number}]"
    number += 1
  }

  placeholders
}

test "each detail that isn't kept has its placeholder, and all else stays" (
  parts: Parts,
  kept: Kept,
) {
  words = parts.flat_map(part => part.lines.flat_map(line => copy line))
  placeholders = placeholders_for(words, kept)
  kept_texts = kept.map(detail => "{detail.quoted}")
  terms: List<Text> = if placeholders.has(:term) { [phone] } else { [] }

  tip = tip_of(parts.map(part => (part.layers, part.is_html, part.text(Map()))))
  scrubbed = run(tip, redacts: true, terms: terms, kept: kept_texts)
  expect scrubbed.texts() == parts.map(part => part.text(placeholders))
  expect not scrubbed.needs_action

  // The same places are listed as in a run without --redact.
  var expected = Set<Text>(), still_there = List<Text>()
  first = run(tip, terms: terms, kept: kept_texts)
  for item in first.items("Removed details") + first.items("Other details") {
    detail =
      Detail.all.first_where(detail => item.contains("\"{detail.quoted}\"")) else panic("not drawn")
    if placeholders.get(detail) is some(placeholder) {
      expected.add("{item.cut(':').0}: \"{detail.quoted}\" is now {placeholder}.")
    } else {
      still_there.push(item)
    }
  }

  expect Set.of(scrubbed.items("Redacted")) == expected
  expect scrubbed.items("Removed details") + scrubbed.items("Other details") == still_there
}

const details = "Jane|Doe|jd|@|acme|.example|203.0.|113.7|2001:db8|::7|555 010| 7788|li|Zoë| Roe"
const marks = " |\n|\u{200b}|%40|%|&#64;|&|<b>|</b>|<li>|<a x='|'>|<!--|-->|<|>|=?utf-8?Q?|?=|> "
const quoting = "\n> |<br>|&gt;|-|0107788|-\n|pc"

// This knows nothing of where the details are. It asks a fresh search of the new text.
test "in any jumble, a detail is gone or else the list has it" (picks: List<u8>, is_html: Bool) {
  text = drawn.jumble("{details}|{marks}|{quoting}", picks)
  terms: List<Text> = [phone, "li", "pc-pc"]
  scrubbed = run(tip_of([([], is_html, text)]), redacts: true, terms: terms)
  [left] = scrubbed.texts() else panic("not one text")
  expect left.count("\n") == text.count("\n")

  again = run(tip_of([([], is_html, left)]), terms: terms)
  for title in ["Removed details", "Other details"] {
    found = again.items(title).filter(item => item.contains(": \""))
    expect scrubbed.items(title).filter(item => item.contains(": \"")) == found
    expect found.is_empty() or scrubbed.needs_action
  }
}
