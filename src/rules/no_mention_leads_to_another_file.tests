// Draws attachments whose names are inside one another, and mentions of them that are split or
// respelled. No mention may come to lead to another attachment than the one that it named.
import ../testing/drawn
import ../testing/samples { group, listed, run }

table Name   | text: Str {
  short      | "report.pdf"
  surname    | "Kowalski report.pdf"
  full_name  | "Mark Kowalski report.pdf"
  hyphenated | "mkowalski-report.pdf"
  underscore | "mk_report.pdf"
  accented   | "Émile report.pdf"
  second     | "report.pdf (1).pdf"
  around     | "my report.pdf - copy.pdf"
  no_type    | "report.pdf final"
}

table Medium | media_type: Str                        | splits: Str {
  plain      | "text/plain"                           | "\n|\n> |\n\n>> |\u{200b}"
  flowed     | "text/plain; format=flowed"            | " \n| \n> |\n"
  no_space   | "text/plain; format=flowed; delsp=yes" | " \n| \n> > |\n"
  html       | "text/html"                            | "\n|<wbr>|<b>|<br>|<br>&gt; |<!-- -->|&shy;"
}

// A split comes before the character at this position, counted round, and may replace a space.
type Change = split(u8, u8) | wide_spaces | no_break_spaces | other_case
type Changes = List<Change> where it.size <= 3

fn written(name: Name, changes: Changes, medium: Medium) -> Text {
  var pieces = name.text.char_list().map(char => "{char}")
  splits = medium.splits.split('|').list()
  no_break = if medium is :html { "&nbsp;" } else { "\u{a0}" }
  for change in changes {
    match change {
      :split(position, pick) => {
        edit piece = pieces[1 + position % (pieces.size - 1)]
        split = splits[pick % splits.size]
        piece = if piece == " " and split.has('\n') { "{split}" } else { "{split}{piece}" }
      }
      :wide_spaces => for edit piece in pieces {
        if piece == " " { piece = "  " }
      }
      :no_break_spaces => for edit piece in pieces {
        if piece == " " { piece = no_break }
      }
      :other_case => for edit piece in pieces {
        if piece == "É" { piece = "é" }
      }
    }
  }

  pieces.join("")
}

// The first name gets attachment-1.
fn tip_of(text: Str, medium: Medium, names: [Name]) -> Text {
  body = "Content-Type: {medium.media_type}\n{drawn.encoded(text, :base64)}"
  files = names.map(name => "Content-Type: application/pdf; name=\"{name.text}\"\n\nx")
  group("mixed", "b", [body] + files)
}

test "a mention is dealt with as if no other file were attached" (
  name: Name,
  changes: Changes,
  medium: Medium,
) {
  text = "See {written(name, changes, medium)}, too."
  names = [name] + Name.all.filter(other => other != name)
  (alone, together) = (tip_of(text, medium, [name]), tip_of(text, medium, names))
  expect run(together).texts() == run(alone).texts()

  items = listed(alone, "Removed details")
  expect Set.of(listed(together, "Removed details")).has_all(Set.of(items))
  if items.is_empty() { return }

  redacted = run(together, redacts: true)
  expect redacted.texts() == run(alone, redacts: true).texts() and not redacted.needs_action
}

test "the shorter name by itself is replaced, even beside a longer one that stays" (
  name: Name,
  medium: Medium,
  before: [Bool; 2],
) {
  if name is :short { return }

  longer = name.text.replace("report", "\nreport").replace(".pdf ", ".pdf\n").trim_prefix("\n")
  lead = if before[0] { "the\n" } else if before[1] { "mkowalski- " } else { "" }
  text = "{lead}report.pdf, {longer}, {lead}report.pdf"
  expect run(tip_of(text, medium, [:short, name])).texts()[0]
    == "{lead}attachment-1.pdf, {longer}, {lead}attachment-1.pdf"
}
