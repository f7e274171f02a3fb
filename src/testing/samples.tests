// Helpers for tests that scrub a whole tip.
import ../choices { Choices }
import ./outline { Item }
import ../scrub

// What a run made of a tip. `report` is the review list.
pub data Outcome { message: List<u8>, report: Text, needs_action: Bool }

// Scrubs a tip. Each option is given as it would be to the command.
pub fn run(
  tip: [u8],
  redacts: Bool = false,
  terms: [Text] = [],
  kept: [Text] = [],
  dropped: [Text] = [],
  names: [Text] = [],
) -> Outcome {
  var choices = Choices { redacts, dropped: Set.of(dropped) }
  for text in kept { choices.keep(text) }
  for text in terms { choices.add_term(text) }
  for text in names { choices.add_name(text) }

  made = scrub.scrub(tip, "t", choices)
  Outcome {
    message: made.message,
    report: made.review.report(),
    needs_action: made.review.needs_action(),
  }
}

pub fn Outcome.parts(self) -> List<Item> { outline.of(@message) }

// Returns the words of each part that's text.
pub fn Outcome.texts(self) -> List<Text> { outline.texts(@message) }

// Returns the items in the section of the review list whose title begins with `title`.
pub fn Outcome.items(self, title: Str) -> List<Text> { section(@report, title) }

// Returns just the detail that each of those items quotes.
pub fn Outcome.quoted(self, title: Str) -> List<Text> {
  @items(title).map(item => "{item.split('"').get(1) else panic("an item quotes nothing")}")
}

// Returns the new message of a run with no options, with LF line endings.
pub fn scrubbed(tip: Str) -> Text { run(tip).message.utf8_lossy().replace("\r\n", "\n") }

pub fn listed(tip: Str, title: Str) -> List<Text> { run(tip).items(title) }

pub fn section(report: Str, title: Str) -> List<Text> {
  found = report.split_text("\n\n").first_where(text => text.starts_with(title))
    else panic("no such section")
  found.lines().filter_map(line => line.strip_prefix("  - ").map(item => "{item}"))
}

// Returns where the list has to say that a detail is, as in "lines 1, 3", or none if it's nowhere.
pub fn position(lines: [Int], is_split: Bool, is_in_file: Bool) -> Text? {
  var pieces = List<Text>()
  if lines is [line] { pieces.push("line {line}") }
  if lines.size > 1 {
    pieces.push("lines {lines.map(line => "{line}").join(", ")}")
  }

  if is_split { pieces.push("across lines or tags") }
  if pieces.is_empty() { return none }

  pieces.join(" and ") + if is_in_file { " of the attachment" } else { "" }
}

// Returns the numbers in an item such as "Part 1.2, lines 3, 4: …".
pub fn line_numbers(item: Str) -> List<Int> {
  after_part = item.cut(':').0.cut(',').1 else ""
  after_part.words().filter_map(word => word.trim_suffix(",").to_int())
}

// Checks that the report lists just the withheld parts and attachments among `items`, by place.
pub fn expect_listed(report: Str, items: [Item]) {
  var withheld = List<Text>(), attachments = List<Text>()
  for item in items {
    match item.what {
      :notice(reason) => withheld.push("Part {item.place}: {reason}.")
      :file(contents) =>
        attachments.push("Part {item.place}: {contents.size.with_noun("byte", "bytes")}.")
      else => {}
    }
  }

  expect section(report, "Withheld").map(line => without_names(line)) == withheld
  expect section(report, "Attachments").map(line => without_names(line)) == attachments
}

fn without_names(line: Str) -> Text {
  "{line.cut(':').0.cut(',').0}:{line.cut_last(':').1 else ""}"
}

// Returns a multipart with its header.
pub fn group(kind: Str, boundary: Str, parts: [Text]) -> Text {
  var text = "Content-Type: multipart/{kind}; boundary=\"{boundary}\"\n"
  for part in parts { text.add("\n--{boundary}\n{part}") }
  text + "\n--{boundary}--\n"
}
