// A mention that's in doubt stays in the text. This draws what's around one, and checks that the
// editor hears of it whenever it stays.
import ../testing/samples { group, run }

table Original    | field: Str                                   | text: Str {
  file_name       | "Content-Type: a/b; name=\"jdoe notes.pdf\"" | "jdoe notes.pdf"
  bare_file_name  | "Content-Type: a/b; name=jdoe"               | "jdoe"
  content_id      | "Content-ID: <a.png@jdoe-pc>"                | "a.png@jdoe-pc"
  outlook_id      | "Message-ID: <01d9$5f$@jdoe-pc>"             | "01d9$5f$@jdoe-pc"
  earlier_id      | "References: <a@b> <c=@jdoe-pc>"             | "c=@jdoe-pc"
  location        | "Content-Location: file:///jdoe/a b.png"     | "file:///jdoe/a b.png"
  folded_location | "Content-Location: file:///jdoe/\n a.png"    | "file:///jdoe/a.png"
}

type Mark = u8 where it is ' '..='~' and not it.is_letter()
type Marks = List<Mark> where it.size <= 3

fn written(marks: Marks) -> Text { marks.map(mark => "{Char(mark)}").join("") }

test "a name, an ID or a location is either replaced or listed" (
  original: Original,
  before: Marks,
  after: Marks,
  is_html: Bool,
) {
  line = "{written(before)}{original.text}{written(after)}"
  page = "Content-Type: text/{if is_html { "html" } else { "plain" }}\n\nfirst\n{line}"
  forwarded = "Content-Type: message/rfc822\n\n{original.field}\n\nx"
  scrubbed = run(group("mixed", "b", [page, forwarded]))

  :text(text) = scrubbed.parts()[1].what else panic("not text")
  items = scrubbed.items("Removed details")
  expect items.any(item => item.starts_with("Part 1.1, line 2")) == text.contains("jdoe")
}
