// Draws what's on each side of a name or a term, and pictures that happen to spell one. A piece has
// to stay and be listed just as without --redact, and anything else has to be redacted.
import codec
import ../testing/drawn
import ../testing/samples { Outcome, run }

// What a character runs on with.
type Sort = letter | digit | nothing

table Detail | text: Str      | first: Sort | last: Sort | is_term: Bool {
  latin      | "Ana"          | :letter     | :letter    | false
  cyrillic   | "Ян"           | :letter     | :letter    | false
  hindi      | "सीता"         | :letter     | :letter    | false
  chinese    | "王明"         | :nothing    | :nothing   | false
  number     | "4471"         | :digit      | :digit     | true
  mixed      | "Lab 3"        | :letter     | :digit     | true
  phone      | "555 010 7788" | :nothing    | :nothing   | true
}

table Neighbor | text: Str  | sort: Sort {
  space        | " "        | :nothing
  hyphen       | "-"        | :nothing
  acute        | " ´ ´"     | :nothing
  ascii        | "m"        | :letter
  accented     | "ñ"        | :letter
  combining    | "q\u{303}" | :letter
  cyrillic     | "в"        | :letter
  hindi        | "की"       | :letter
  digit        | "9"        | :digit
  arabic_digit | "٣"        | :digit
  chinese      | "年"       | :nothing
  japanese     | "さん"     | :nothing
  long_vowel   | "ー"       | :nothing
  korean       | "님"       | :nothing
  thai         | "ที่"        | :nothing
}

type Spelling = plain | entities | percent

table Medium | media_type: Str {
  plain      | "text/plain"
  no_space   | "text/plain; format=flowed; delsp=yes"
  html       | "text/html"
}

// What's between a detail and its neighbor. It's left out of any other medium than its own.
table Joint  | text: Str     | only_in: Medium? | is_seen: Bool {
  direct     | ""            | none             | false
  invisible  | "\u{ad}"      | none             | false
  line_break | "\n"          | :plain           | true
  soft_break | " \n"         | :no_space        | false
  tag        | "<b>"         | :html            | false
  comment    | "<!-- -->"    | :html            | false
  new_line   | "<br>"        | :html            | true
  picture    | "<IMG src=x>" | :html            | true
}

data Side { neighbor: Neighbor, spelling: Spelling, joint: Joint }

fn Side.joint_in(self, medium: Medium) -> Joint {
  if (@joint.only_in else medium) == medium { @joint } else { :direct }
}

fn Side.runs_on(self, edge: Sort, medium: Medium) -> Bool {
  edge is not :nothing and @neighbor.sort == edge and not @joint_in(medium).is_seen
}

fn Side.written(self) -> Text {
  match @spelling {
    :plain => "{@neighbor.text}"
    :entities => @neighbor.text.char_list().map(char => "&#{Int(char)};").join("")
    :percent => @neighbor.text.bytes.map(byte => "%{byte.hex(2)}").join("")
  }
}

// The detail is a term, or else the name in a header.
fn Detail.sought_in(self, text: Str, medium: Medium, redacts: Bool) -> Outcome {
  name = if @is_term { "" } else { @text }
  terms: List<Text> = if @is_term { [@text] } else { [] }
  tip = "To: {name} <a@b>\nContent-Type: {medium.media_type}\n{drawn.encoded(text, :base64)}"
  run(tip, redacts, terms)
}

test "a name or a term is redacted just if nothing runs on from it" (
  detail: Detail,
  before: Side,
  after: Side,
  medium: Medium,
) {
  start = "({before.written()}{before.joint_in(medium).text}"
  end = "{after.joint_in(medium).text}{after.written()})"

  // The second line has it by itself.
  text = "{start}{detail.text}{end}\n({detail.text})"
  scrubbed = detail.sought_in(text, medium, redacts: true)
  if before.runs_on(detail.first, medium) or after.runs_on(detail.last, medium) {
    expect scrubbed.texts() == ["{start}{detail.text}{end}\n([redacted-1])"]

    alone = detail.sought_in("{start}{detail.text}{end}", medium, redacts: false)
    expect scrubbed.items("Removed details") == alone.items("Removed details")
    expect scrubbed.needs_action == not alone.items("Removed details").is_empty()
  } else {
    expect scrubbed.texts() == ["{start}[redacted-1]{end}\n([redacted-1])"]
    expect not scrubbed.needs_action
  }
}

// Each has four characters or twelve, as base64 comes in fours.
table Group | text: Str {
  filler    | "AAAA"
  name      | "9Ed+"
  two_names | "/Ed/Smith/AA"
  number    | "4471"
  phone     | "A5550107788A"
}

table Link  | medium: Medium | before: Str           | after: Str {
  attribute | :html          | "<img src=\"data:"    | "\">"
  style     | :html          | "<p style='url(DATA:" | ")'>"
  unquoted  | :html          | "<img src=data:"      | ">"
  shown     | :html          | "<p>data:"            | "</p>"
  prose     | :plain         | "See data:"           | ""
}

type Wrapping = one_line | lines | quoted_lines

test "nothing in a data: link's base64 is redacted, and what's beside the link is" (
  groups: List<Group>,
  link: Link,
  wrapping: Wrapping,
  is_escaped: Bool,
) {
  // A last line that was only a detail couldn't be told from one that follows the link.
  base64 = "9Ed+{groups.map(group => group.text).join("")}AAA7"
  expect codec.from_base64(base64) is not none

  var lines = base64.bytes.chunks(if wrapping is :one_line { base64.size } else { 76 })
    .map(line => line.utf8_lossy())
  if is_escaped {
    lines = lines.map(line => line.replace("+", "%2B").replace("/", "&#47;"))
  }

  is_quoted = wrapping is :quoted_lines and link is :prose
  wrapped = lines.join(if link is :unquoted { "" } else if is_quoted { "\n> " } else { "\n" })
  picture = "{link.before}image/gif;base64,{wrapped}{link.after}"

  tip = "From: Ed Smith <a@b>\nContent-Type: {link.medium.media_type}\n\nEd {picture}\nEd 4471"
  scrubbed = run(tip, redacts: true, terms: ["4471", "555 010 7788"])
  expect scrubbed.texts() == ["[redacted-1] {picture}\n[redacted-1] [redacted-2]"]
  expect scrubbed.items("Removed details").any(item => item.contains("\"ed\""))
}
