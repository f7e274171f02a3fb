// Helpers for tests that scrub a whole tip.
import ./outline { Item }
import ./scrub

// Returns the new message, with LF line endings.
pub fn scrubbed(tip: Str) -> Text {
  scrub.scrub(tip, "t").message.utf8_lossy().replace("\r\n", "\n")
}

// Returns the items in one section of the tip's review list.
pub fn listed(tip: Str, title: Str) -> List<Text> {
  section(scrub.scrub(tip, "t").review.report(), title)
}

pub fn section(report: Str, title: Str) -> List<Text> {
  found = report.split_text("\n\n").first_where(text => text.starts_with(title))
    else panic("no such section")
  found.lines().filter_map(line => line.strip_prefix("  - ").map(item => "{item}"))
}

// Returns the numbers in an item such as "Part 1.2, lines 3, 4: …".
pub fn line_numbers(item: Str) -> List<Int> {
  position = item.cut(':').0.cut(',').1 else ""
  position.words().filter_map(word => word.trim_suffix(",").to_int())
}

// Checks that the report lists just the withheld parts and attachments among `items`, by place.
pub fn expect_listed(report: Str, items: [Item]) {
  var withheld = List<Text>(), attachments = List<Text>()
  for item in items {
    match item.what {
      :notice(reason) => withheld.push("Part {item.place}: {reason}.")
      :file(contents) =>
        attachments.push("Part {item.place}: {contents.size.with_noun("byte", "bytes")}.")
      else => {}
    }
  }

  expect section(report, "Withheld").map(line => without_names(line)) == withheld
  expect section(report, "Attachments").map(line => without_names(line)) == attachments
}

fn without_names(line: Str) -> Text {
  "{line.cut(':').0.cut(',').0}:{line.cut_last(':').1 else ""}"
}

// Returns a multipart with its header.
pub fn group(kind: Str, boundary: Str, parts: [Text]) -> Text {
  var text = "Content-Type: multipart/{kind}; boundary=\"{boundary}\"\n"
  for part in parts { text.add("\n--{boundary}\n{part}") }
  text + "\n--{boundary}--\n"
}
