// Draws text attachments as programs write them, and checks that a removed address in one is
// listed.
import ../testing/drawn { Transfer }
import ../testing/samples { listed }

table Kind | label: Str                    | first_line: Str {
  csv      | "text/csv"                    | "a,b"
  json     | "application/json"            | "["
  xml      | "application/xml"             | "<a>"
  svg      | "image/svg+xml"               | "<svg>"
  named    | "a/b; name=a.json"            | "["
  calendar | "text/calendar"               | "BEGIN:VCALENDAR"
  invite   | "application/ics; name=a.ics" | "BEGIN:VCALENDAR"
  card     | "text/x-vcard"                | "begin:vcard"
}

// How each character is written, with no charset or byte order mark to say so.
table Width | zeros_before: Int | zeros_after: Int {
  utf_8     | 0                 | 0
  utf_16le  | 0                 | 1
  utf_16be  | 1                 | 0
  utf_32le  | 0                 | 3
}

table Fold | text: Str {
  space    | "\r\n "
  tab      | "\r\n\t"
  lf       | "\n "
}

type LineWidth = Int where 1 <= it <= 75

test "a removed address is listed in any text attachment" (
  kind: Kind,
  width: Width,
  fold: Fold,
  line_width: LineWidth,
  transfer: Transfer,
) {
  line = "ORGANIZER;CN=Someone:mailto:jd@acme.example"
  pieces = line.bytes.chunks(line_width).map(piece => piece.utf8_lossy())
  is_folded = kind is :calendar | :invite | :card
  text = "{kind.first_line}\r\n{pieces.join(if is_folded { fold.text } else { "" })}\r\n"
  contents = text.bytes.flat_map(byte => {
    concat(["\0".repeat(width.zeros_before), [byte], "\0".repeat(width.zeros_after)])
  })

  tip = "From: jd@acme.example\nContent-Type: {kind.label}\n{drawn.encoded(contents, transfer)}"
  expect listed(tip, "Removed details") is [item] and item.contains("\"jd@acme.example\"")
}
