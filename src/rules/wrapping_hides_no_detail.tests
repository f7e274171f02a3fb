// Draws texts that are wrapped and quoted in each way. What the list has to say, and what --redact
// has to leave, are worked out from the drawing, without any search.
import ../testing/drawn
import ../testing/samples { run }

table Medium   | media_type: Str                        | line_break: Str {
  plain        | "text/plain"                           | "\n"
  flowed       | "text/plain; format=flowed"            | " \n"
  no_space     | "text/plain; format=flowed; delsp=yes" | "  \n"
  html_source  | "text/html"                            | "\n"
  html_comment | "text/html"                            | "\n"
  html_br      | "text/html"                            | "<br>"
  html_blocks  | "text/html"                            | "</div>\n<div><i>"
  text_file    | "text/plain; name=a.txt"               | "\r\n"
  card_file    | "text/vcard"                           | "\r\n"
  html_file    | "text/html; name=a.htm"                | "<br>"
}

fn Medium.is_file(self) -> Bool { self is :text_file | :card_file | :html_file }

// An entity is only that in HTML.
table Mark | plain: Str | html: Str {
  angle    | ">"        | ">"
  entity   | ">"        | "&gt;"
  number   | ">"        | "&#62;"
  space    | " "        | " "
  tab      | "\t"       | "\t"
  no_break | "\u{a0}"   | "&nbsp;"
}

type Marks = List<Mark> where it.size <= 4

// What's between two words, or after a hyphen. With `mid_line`, they're no longer the detail.
type Gap = space | wrap(Marks) | empty_line(Marks, Marks) | mid_line

// A gap is drawn at each space in `pieces`, and one after a hyphen isn't part of the detail. No
// piece of the address is shaped like one, or that would be a detail too.
table Detail      | pieces: Str                | field: Str? {
  name            | "Maria Santos"             | "Cc"
  term            | "night shift supervisor"   | none
  hyphenated_name | "Anne- Marie Santos- Cruz" | "Cc"
  hyphenated_term | "night- shift supervisor"  | none
  address         | "ms- @- acme"              | "X-To"
}

fn Detail.words(self) -> Text { @pieces.replace("- ", "-") }
fn Detail.is_term(self) -> Bool { @field is none }

type Mentions = List<[Gap; 3]> where it.size <= 4

// Returns a line break and the quote marks after it, if there's a ">" among them.
fn Medium.new_line(self, marks: [Mark]) -> Text {
  if not marks.any(mark => mark.plain == ">") { return @line_break }

  is_html = @media_type.starts_with("text/html")
  @line_break + marks.map(mark => if is_html { mark.html } else { mark.plain }).join("")
}

fn Medium.written(self, gap: Gap) -> Text {
  match gap {
    :space => " "
    :wrap(marks) => @new_line(marks)
    :empty_line(first, second) => @new_line(first) + @new_line(second)
    :mid_line => " > "
  }
}

// A soft break's space would be part of the text, so after a hyphen these have a hard one.
fn Medium.after_hyphen(self, gap: Gap) -> Text {
  if gap is :space { return "" }
  if self is :flowed | :no_space { Medium.plain.written(gap) } else { @written(gap) }
}

// A text, what it has to become, and where the detail has to be listed.
data Sample { text: Text, redacted: Text, lines: List<Int> = [], is_split: Bool = false }

fn Sample.new(medium: Medium, detail: Detail, mentions: Mentions) -> Sample {
  start = match medium {
    :html_comment => "<!--"
    :card_file => "BEGIN:VCARD\n"
    else => ""
  }

  words = detail.pieces.words().list()
  var sample = Sample { text: start, redacted: start }
  for drawn_gaps in mentions {
    gaps = drawn_gaps[..words.size - 1]
    var written = "{words[0]}", breaks = ""
    for index, gap in gaps {
      between = if words[index].ends_with("-") {
        medium.after_hyphen(gap)
      } else {
        medium.written(gap)
      }

      written.add(between + words[index + 1])
      if gap is not :space { breaks.add(between) }
    }

    is_detail = not gaps.has(:mid_line)
    if is_detail and breaks.is_empty() { sample.lines.push(sample.text.count("\n") + 1) }
    if is_detail and not breaks.is_empty() { sample.is_split = true }
    sample.text.add("> By {written}.\n")
    sample.redacted.add("> By {if is_detail { "[redacted-1]{breaks}" } else { written }}.\n")
  }

  sample
}

// Returns the start of the item that the list has to have, if any.
fn Sample.items(self, medium: Medium, detail: Detail) -> List<Text> {
  position = samples.position(@lines, @is_split, medium.is_file()) else return []
  ["Part 1, {position}: \"{detail.words().lower_ascii()}\""]
}

// Returns each item as far as the detail that it quotes.
fn item_starts(items: [Text]) -> List<Text> { items.map(item => "{item.cut_last('"').0}\"") }

fn check(medium: Medium, detail: Detail, mentions: Mentions) {
  sample = Sample.new(medium, detail, mentions)
  items = sample.items(medium, detail)
  terms: List<Text> = if detail.is_term() { [detail.words()] } else { [] }
  copied = if detail.field is some(field) {
    "{field}: \"{detail.words()}\" <ms@acme.example>\n"
  } else {
    ""
  }

  tip = "{copied}Content-Type: {medium.media_type}; charset=utf-8\n"
    + drawn.encoded(sample.text, :base64)
  expect item_starts(run(tip, terms: terms).items("Removed details")) == items

  second = run(tip, redacts: true, terms: terms)
  if medium.is_file() {
    expect second.parts()[0].what == :file(copy sample.text.bytes)
    expect item_starts(second.items("Removed details")) == items
  } else {
    expect second.texts() == [sample.redacted]
    expect item_starts(second.items("Redacted")) == items
    expect second.needs_action == (detail.is_term() and items.is_empty())
  }
}

test "however a text is wrapped and quoted, its details are listed and redacted" (
  detail: Detail,
  mentions: Mentions,
) {
  for medium in Medium.all { check(medium, detail, mentions) }
}

// Wraps a text at some of its spaces, and quotes it.
fn quoted(text: Str, wraps: [Marks?]) -> Text {
  var out = "By\n> "
  for index, word in text.words().list() {
    if index > 0 {
      out.add(if wraps[index] is some(marks) { Medium.plain.new_line(marks) } else { " " })
    }

    out.add(word)
  }

  out
}

// `text` is "By" and then the detail.
fn expect_found(detail: Str, text: Str, is_term: Bool) {
  terms: List<Text> = if is_term { [detail] } else { [] }
  copied = if is_term { "" } else { "Cc: \"{detail}\" <a@b>\n" }
  tip = "{copied}{drawn.encoded(text, :base64)}"
  expect not run(tip, terms: terms).items("Removed details").is_empty()

  [left] = run(tip, redacts: true, terms: terms).texts() else panic("not one text")
  expect left.replace(">", "").replace("\u{a0}", "").words().list() == ["By", "[redacted-1]"]
}

test "a detail is found whichever of its own words begin with a >" (
  starts: [Marks; 3],
  wraps: [Marks?; 6],
  is_term: Bool,
) {
  words: List<Text> = ["ops", "night", "desk"]
  var detail = ""
  for index, word in words {
    own = starts[index].first_items(2).map(mark => mark.plain).join("")
    detail.add("{own.replace("\u{a0}", " ")}{word} ")
  }

  expect_found(detail, quoted(detail, wraps), is_term)
}

test "a soft break may split a word anywhere, whatever the quote marks" (
  breaks: [Marks?; 15],
  is_address: Bool,
) {
  detail = if is_address { "ms@acme.example" } else { "Zoë-Ann_Santos" }
  var text = "", redacted = "[redacted-1]"
  for index, char in detail.char_list() {
    if index > 0 and breaks[index] is some(marks) {
      soft_break = " {Medium.plain.new_line(marks + [:angle])} "
      text.add(soft_break)
      redacted.add(soft_break)
    }

    text.push_char(char)
  }

  tip = "Cc: Zoë-Ann_Santos <ms@acme.example>\nContent-Type: {Medium.no_space.media_type}\n"
    + drawn.encoded(text, :base64)
  expect run(tip).quoted("Removed details").any(found => found.contains(detail.lower_ascii()))
  expect run(tip, redacts: true).texts() == [redacted]
}

// What a detail has between two words, and what's left on each side of a break there.
table Joint | text: Str | before_break: Str | after_break: Str {
  hyphen    | "-"       | "-"               | ""
  suspended | "- "      | "-"               | ""
  dash      | " - "     | " -"              | ""
  minus     | " -"      | " -"              | ""
  arrow     | "->"      | "-"               | ">"
  angle     | " > "     | ""                | "> "
  space     | " "       | ""                | ""
}

test "a detail is found whichever of its hyphens and spaces it's wrapped at" (
  joints: [Joint; 3],
  wraps: [Marks?; 3],
  is_term: Bool,
) {
  var detail = "ops", text = "By\n> ops"
  for index, word in ["night", "desk", "two"] {
    joint = joints[index]
    detail.add("{joint.text}{word}")
    text.add(
      if wraps[index] is some(marks) {
        "{joint.before_break}{Medium.plain.new_line(marks)}{joint.after_break}{word}"
      } else {
        "{joint.text}{word}"
      }
    )
  }

  expect_found(detail, text, is_term)
}
