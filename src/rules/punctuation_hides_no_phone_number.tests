// Draws a phone number in each punctuation and spelling. What the list has to say, and
// what --redact has to leave, are worked out from the drawing, without any search.
import ../testing/drawn
import ../testing/samples { run }

const digits = "5550107788"

// The first three end the number. The last two stay when it's redacted.
table Filler | plain: Str | html: Str {
  comma      | ","        | "&#44;"
  letter     | "x"        | "x"
  other      | "9"        | "9"
  space      | " "        | "&nbsp;"
  plus       | "+"        | "%2B"
  hyphen     | "-"        | "-"
  dot        | "."        | "&period;"
  opening    | "("        | "%2528"
  closing    | ")"        | "\u{ff09}"
  slash      | "/"        | "/"
  no_break   | "\u{2011}" | "&#8209;"
  dash       | "\u{2013}" | "%E2%80%94"
  minus      | "\u{2212}" | "&minus;"
  invisible  | "\u{200b}" | "&shy;"
  line_break | "\n"       | "<wbr>"
  quoted     | "\n>>"     | "<br>&gt;"
}

fn Filler.ends_number(self) -> Bool { self is :comma | :letter | :other }
fn Filler.stays(self) -> Bool { self is :line_break | :quoted }

type Position = Int where 1 <= it <= 9
type Gaps = List<(Position, Filler)> where it.size <= 5
type Mentions = List<Number> where it.size <= 3

table Prefix | text: Str {
  nothing    | "on "
  country    | "tel:+1"
  bracket    | "+44 (0) ("
  letter     | "ph"
  same_digit | "55"
}

// Each of `gaps` comes before the digit at its position, and `escaped` is one that's %-escaped.
data Number { prefix: Prefix, gaps: Gaps, escaped: Position?, has_extension: Bool }

// Returns the number as the text has it, and as it has to be left.
fn Number.forms(self, is_html: Bool) -> (Text, Text) {
  var written = "", left = "[redacted-1]"
  for at, digit in digits.char_list() {
    fillers = @gaps.filter_map(((position, filler)) => if position == at { filler } else { none })
    for filler in fillers {
      // These would be part of the break or its marks, which the tests of wrapping draw.
      if filler is :space and fillers.any(other => other.stays()) { continue }
      if filler is :invisible and fillers.has(:quoted) { continue }
      text = if is_html { filler.html } else { filler.plain }
      written.add(text)
      if filler.stays() { left.add(text) }
    }

    written.add(if @escaped == at { "%3{digit}" } else { "{digit}" })
  }

  end = if @has_extension { "12;" } else { ";" }
  ("{@prefix.text}{written}{end}", "{@prefix.text}{if @is_whole() { left } else { written }}{end}")
}

fn Number.is_whole(self) -> Bool { not @gaps.any(((_, filler)) => filler.ends_number()) }

table Given | text: Str {
  spaced    | "555 010 7788"
  bare      | "5550107788"
  mixed     | "555/010.77-88"
}

test "a phone number is listed and redacted in any punctuation, and nothing else is" (
  given: Given,
  mentions: Mentions,
  is_html: Bool,
) {
  forms = mentions.map(number => number.forms(is_html))
  text = forms.map(((written, _)) => copy written).join("\n")
  tip = drawn.text_part(text, is_html)

  quoted: List<Text> = if mentions.any(number => number.is_whole()) { [given.text] } else { [] }
  expect run(tip, terms: [given.text]).quoted("Removed details") == quoted

  second = run(tip, redacts: true, terms: [given.text])
  expect second.texts() == [forms.map(((_, left)) => copy left).join("\n")]
  expect second.quoted("Redacted") == quoted
  expect second.needs_action == quoted.is_empty()
}
