// Helpers for tests that scrub a whole tip.
import ./scrub

// Returns the new message, with LF line endings.
pub fn scrubbed(tip: Str) -> Text {
  scrub.scrub(tip, "t").message.utf8_lossy().replace("\r\n", "\n")
}

// Returns the items in one section of the tip's review list.
pub fn listed(tip: Str, title: Str) -> List<Text> {
  report = scrub.scrub(tip, "t").review.report()
  section = report.split_text("\n\n").first_where(text => text.starts_with(title))
    else panic("no such section")
  section.lines().filter_map(line => line.strip_prefix("  - ").map(item => "{item}"))
}

// Returns a multipart with its header.
pub fn group(kind: Str, boundary: Str, parts: [Text]) -> Text {
  var text = "Content-Type: multipart/{kind}; boundary=\"{boundary}\"\n"
  for part in parts { text.add("\n--{boundary}\n{part}") }
  text + "\n--{boundary}--\n"
}
