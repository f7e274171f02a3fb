// Draws texts that have files encoded in them, and checks that the list gives just their lines.
import codec
import ./testing/samples { listed }

type Mode = Int where 0o100 <= it <= 0o777
type Line = prose | uuencoded(Mode) | data_link(DataType, List<u8>) | pgp(Armor)
type Lines = List<(Quote, Line)> where it.size <= 8

table DataType | text: Str {
  image        | "image/png;base64"
  with_name    | "application/pdf;name=a.pdf;BASE64"
  without_type | ";base64"
}

table Armor | text: Str {
  message   | "MESSAGE"
  signature | "SIGNATURE"
  key       | "PUBLIC KEY BLOCK"
}

table Quote | text: Str {
  no        | ""
  twice     | "> > "
  in_html   | "<div>"
}

fn written(line: Line) -> Text {
  match line {
    :prose => "begin 12 pages in, where the data: base64, PGP"
    :uuencoded(mode) => "begin {mode.to_radix(8, 3)} my notes.doc"
    :data_link(kind, contents) => "url(data:{kind.text},{codec.base64(contents)})"
    :pgp(armor) => "-----BEGIN PGP {armor.text}-----"
  }
}

test "each line where an encoded file or a PGP block begins is listed" (lines: Lines) {
  var text = "", expected = List<Int>()
  for index, (quote, line) in lines {
    text.add("{quote.text}{written(line)}\n")
    if line is not :prose { expected.push(index + 1) }
  }

  items = listed("To: a\n\n{text}", "Other details").filter(item => item.contains("unexamined"))
  expect items.flat_map(item => samples.line_numbers(item)) == expected
}
