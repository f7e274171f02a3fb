// Names attachments, and compares the outcome with that of a run without the option.
import extra/mime
import ./testing/drawn { Node }
import ./testing/outline
import ./testing/samples { Outcome, group, run }

test "just the attachments that are kept can be named" (node: Node, pick: u8) {
  tip = drawn.source(node)
  items = drawn.expected(node)
  item = items[pick % items.size]
  expect run(tip, names: ["{item.place}.0=a"]) fails Mistake { problem: :no_part_to_name, .. }
  expect run(tip, dropped: ["1"], names: ["{item.place}=a"]) fails Mistake {
    problem: :not_attachment,
    ..,
  }

  if item.what is :file(_) {
    scrubbed = run(tip, names: ["{item.place}=a"])
    expect scrubbed.parts() == items
    expect scrubbed.report.contains("Part {item.place}, a (was \"secret.secret\")")
  } else {
    expect run(tip, names: ["{item.place}=a"]) fails Mistake { problem: :not_attachment, .. }
  }
}

test "numbers don't shift, and a file that had no name can be given one" {
  tip = "Subject: a.csv, b.pdf\n" + group("mixed", "b", [
    "Content-Type: text/csv; name=a.csv\n\nx",
    "Content-Type: application/pdf; name=b.pdf\n\nx",
    "Content-Type: image/png\n\nx",
  ])
  scrubbed = run(tip, names: ["1.3=7", "1.1=Readings"])
  expect scrubbed.message.contains("Subject: Readings, attachment-2.pdf\r\n")
  expect scrubbed.message.contains("inline; filename=\"7\"\r\nContent-Type: image/png\r\n")
  expect scrubbed.items("Attachments") == [
    "Part 1.1, Readings (was \"a.csv\"): 1 byte.",
    "Part 1.2, attachment-2.pdf (was \"b.pdf\"): 1 byte.",
    "Part 1.3, 7: 1 byte.",
  ]
}

test "a text attachment is searched whatever it's named" {
  tip = "From: jd@acme.example\nContent-Type: a/b; name=a.csv\n\njd@acme.example"
  expect run(tip, names: ["1=a.pdf"]).needs_action
}

// The fourth had the same name as the second, and the last is withheld.
const with_twins = group("mixed", "b", [
  "\na.pdf b.pdf c.msg",
  "Content-Type: a/b; name=a.pdf\n\nx",
  "Content-Type: a/b; name=b.pdf\n\nx",
  "Content-Type: a/b; name=a.pdf\n\nx",
  "Content-Type: image/png\n\nx",
  "Content-Type: a/b; name=c.msg\n\nx",
])

// Returns the text, and then the name in each header.
fn names_with(options: Str, dropped: [Text] = []) -> Text {
  chosen = options.words().map(word => "{word}")
  message = run(with_twins, dropped: dropped, names: chosen).message.utf8_lossy()
  names = message.split_text("filename=\"").list()[1..].map(rest => "{rest.cut('"').0}")
  "{outline.texts(message)[0]}: {names.join(" ")}".replace("attachment-", "#")
}

test "parts that had the same name still share one" {
  expect names_with(each("1.2=x", "1.4=x", "1.2=x 1.4=x")) == "x #2.pdf #4.bin: x #2.pdf x #3.png"
  expect names_with("1.2=x 1.4=y") fails Mistake { problem: :twin_named, value: "1.4=y" }
}

test "parts that had different names can't be given the same one" {
  options =
    each("1.2=x 1.3=x", "1.2=attachment-2.pdf", "1.2=attachment-3.png", "1.2=attachment-4.bin")
  expect names_with(options) fails Mistake { problem: :name_taken, .. }
}

test "a dropped part's mentions can't be made to lead to another part" {
  expect names_with("1.2=attachment-2.pdf", dropped: ["1.3"]) fails Mistake {
    problem: :name_taken,
    value: "1.2=attachment-2.pdf",
  }
}

test "a numbered name is free once its part has another" {
  expect names_with("1.2=attachment-1.pdf") == names_with("")
  expect names_with("1.2=attachment-2.pdf 1.3=attachment-1.pdf")
    == "#2.pdf #1.pdf #4.bin: #2.pdf #1.pdf #2.pdf #3.png"
}

expect names_with("1.2=x 1.3=X") == "x X #4.bin: x X x #3.png"

fn redacted(text: Str, name: Str) -> Outcome {
  tip = "From: Jane Doe <jd@acme.example>\nCc: Pat Boss <a@b>\n"
    + group("mixed", "b", ["\n{text}", "Content-Type: a/b; name=a.pdf\n\nx"])
  run(tip, redacts: true, names: ["1.2={name}"])
}

test "a name is never redacted, but a detail in it is listed" {
  scrubbed = redacted("Jane sent a.pdf", "jane-notes.pdf")
  expect scrubbed.texts() == ["[redacted-1] sent jane-notes.pdf"]
  expect scrubbed.needs_action
  expect scrubbed.items("Removed details")
    == ["Part 1.1, line 1: \"jane\", a name from the From field of part 1."]
}

test "a detail that a name makes with the word before it stays, and is listed" {
  scrubbed = redacted("Ask Pat a.pdf, Jane", "boss.pdf")
  expect scrubbed.texts() == ["Ask Pat boss.pdf, [redacted-1]"]
  expect scrubbed.needs_action
  expect scrubbed.items("Removed details")
    == ["Part 1.1, line 1: \"pat boss\", a name from the Cc field of part 1."]
}

const pieces = "a.pdf|A.PDF|b.pdf|a&#46;pdf| |\n|, |+|<b>|é|Jane|Pat|Boss|jd@acme.example|555 010"

table Chosen | text: Str {
  short      | "Q"
  long       | "Q-a-good-deal-longer-than-its-numbered-name.tar.gz"
  after      | "Boss.Q"
  before     | "Q-Pat"
  digits     | "7788.Q"
  original   | "Q.jane.b.pdf"
}

// Returns the subject, the fields of each part, and the text.
fn decoded(scrubbed: Outcome) -> Text {
  (root, _) = mime.parse(scrubbed.message, mime.Limits {})
  fields = root.parts
    .flat_map(part => part.headers.fields())
    .map(field => { "{field.name}: {field.unfolded_value().utf8_lossy()}" })

  "{root.headers.get_text("subject") else ""}\n{fields.join("\n")}\n{scrubbed.texts()[0]}"
}

test "naming changes nothing but the numbered name, whatever is around its mentions" (
  picks: List<u8>,
  chosen: Chosen,
  is_html: Bool,
  redacts: Bool,
) {
  words = pieces.split('|').list()
  text = picks.map(pick => "{words[pick % words.size]}{if pick < 192 { " " } else { "" }}").join("")
  tip = "From: Jane Doe <jd@acme.example>\nCc: Pat Boss <a@b>\nSubject: {text.replace("\n", " ")}\n"
    + group("mixed", "b", [
      "Content-Type: text/{if is_html { "html" } else { "plain" }}\n\n{text}",
      "Content-Type: a/b; name=a.pdf\n\na.pdf",
      "Content-Type: a/b; name=b.pdf\n\nb.pdf",
    ])
  terms: List<Text> = ["555 010 7788", "boss attachment", "pdf pat"]
  before = run(tip, redacts, terms)
  after = run(tip, redacts, terms, names: ["1.2={chosen.text}"])
  expect decoded(after) == decoded(before).replace("attachment-1.pdf", chosen.text)
  expect after.parts()[2..] == before.parts()[2..]
}
