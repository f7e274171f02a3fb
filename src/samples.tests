// Helpers for tests that scrub a whole tip.
import ./scrub

// Returns the new message, with LF line endings.
pub fn scrubbed(tip: Str) -> Text { scrub.scrub(tip).message.utf8_lossy().replace("\r\n", "\n") }

// Returns the items in one section of the tip's review list.
pub fn listed(tip: Str, title: Str) -> List<Text> {
  report = scrub.scrub(tip).review.report()
  section = report.split_text("\n\n").first_where(text => text.starts_with(title))
    else panic("no such section")
  section.lines().filter_map(line => line.strip_prefix("  - ").map(item => "{item}"))
}
