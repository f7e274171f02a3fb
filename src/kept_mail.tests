// Draws attachments line by line, and checks that the list has just those that begin like mail.
import ./testing/drawn { Layers, Nested, Transfer }
import ./testing/samples { run }

table Line  | text: Str               | marks_mail: Bool {
  empty     | ""                      | false
  spaces    | " \t"                   | false
  from      | "From: Pat"             | true
  upper     | "FROM:"                 | true
  received  | "reCeived:by mx"        | true
  subject   | "Subject: From: Pat"    | false
  folded    | " From: Pat"            | false
  envelope  | "From Pat"              | false
  longer    | "Received-SPF: pass"    | false
  cut_short | "Received"              | false
  // In UTF-16, these letters have the bytes of line endings and of "From:" in them.
  foreign   | "\u{a0a}\u{10a}\u{a0d}" | false
  lookalike | "\u{146}rom: Pat"       | false
}

table Ending | text: Str {
  lf         | "\n"
  cr_lf      | "\r\n"
  cr         | "\r"
  two_crs    | "\r\r\n"
}

type Encoding = utf_8 | utf_16le | utf_16be

table Label  | field: Str {
  text       | "text/plain; name=headers.txt"
  page       | "application/x-mimearchive; name=page.mht"
  photo      | "image/jpeg"
  mislabeled | "text/csv; charset=utf-16"
}

type Lines = List<Line> where it.size <= 6
type Files = List<Drawn> where 1 <= it.size <= 4

data Drawn {
  layers: Layers,
  label: Label,
  transfer: Transfer,
  encoding: Encoding,
  has_mark: Bool,
  lines: Lines,
  ending: Ending,
  ends_last_line: Bool,
}

fn Drawn.contents(self) -> List<u8> {
  var text = if @has_mark { "\u{feff}" } else { "" }
  text.add(@lines.map(line => line.text).join(@ending.text))
  if @ends_last_line { text.add(@ending.text) }
  match @encoding {
    :utf_8 => copy text.bytes
    :utf_16le => text.to_utf16().flat_map(unit => copy unit.le_bytes()[..])
    :utf_16be => text.to_utf16().flat_map(unit => copy unit.be_bytes()[..])
  }
}

fn Drawn.source(self) -> Text {
  "Content-Type: {@label.field}\n{drawn.encoded(@contents(), @transfer)}"
}

fn Drawn.begins_like_mail(self) -> Bool {
  start = @lines.find_where(line => line is not :empty | :spaces) else return false
  rest = @lines[start..]
  rest[..rest.find(:empty) else rest.size].any(line => line.marks_mail)
}

test "each kept attachment that begins like mail is listed, and keeps its bytes" (files: Files) {
  tip = drawn.row(files.map(file => Nested { layers: file.layers, source: file.source() }))
  scrubbed = run(tip)
  parts = scrubbed.parts()
  var expected = List<Text>()
  for index, file in files {
    place = drawn.place_in_row(index, file.layers)
    part = parts.first_where(part => part.place == place) else panic("the part is missing")

    // What's plainly mail is rewritten or withheld instead.
    may_be_plainly_mail = file.encoding is :utf_8 and file.lines.has(:received)
    if may_be_plainly_mail and part.what is :message | :notice(_) { continue }

    expect part.what == :file(file.contents())
    if file.begins_like_mail() {
      expected.push(
        "Part {place}: the attachment begins with what looks like a mail header, which was kept."
      )
    }
  }

  items = scrubbed.items("Other details")
  expect items.filter(item => item.contains("mail header")) == expected
  expect expected.is_empty() or scrubbed.needs_action
}

test "any bytes are judged as the model judges them" (pieces: List<(List<u8>, Line, Ending)>) {
  contents = pieces.flat_map(((bytes, line, ending)) => concat([bytes, line.text, ending.text]))
  expect begins_like_mail(contents) == drawn.begins_like_mail(contents)
}
