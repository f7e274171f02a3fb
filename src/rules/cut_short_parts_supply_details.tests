// Cuts a tip short at each place inside its last part, under any layers and encodings. Each header
// that's still whole has to supply its details, and the part has to be withheld all the same.
import ../choices { Mistake }
import ../testing/drawn { Layer, Layers, Wrapper }
import ../reasons { Reason }
import ../testing/samples { run }

const memo = """
  Received: from pc ([203.0.113.7]) by mx
  From: Pat Boss <pb@acme.example>
  Subject: =?x?Q?secret?=
  Content-Type: multipart/mixed; boundary=memo

  secret
  --memo
  Content-Type: message/rfc822

  From: Al Roe <a@b>

  secret
  --memo
  Content-Type: application/pdf; name=boss-notes.pdf

  secret
  --memo--
  """

// `header_end` is the end of the header that has the detail, with its blank line.
table Detail | text: Str        | header_end: Str {
  ip         | "203.0.113.7"    | "boundary=memo\n\n"
  name       | "Pat Boss"       | "boundary=memo\n\n"
  inner_name | "Al Roe"         | "<a@b>\n\n"
  file_name  | "boss-notes.pdf" | "notes.pdf\n\n"
}

type Length = Int where 0 <= it <= 300

// Returns a layer without its closing boundary, or one that ends part way through its encoding.
fn unfinished(layer: Layer, part: Str, depth: Int, wrapper: Wrapper) -> Text {
  :forward(transfer) = layer else return "{layer.around(part, depth).trim_end().cut_last('\n').0}"

  // A plain file is only known to be mail by its header.
  mail = "From: a@b\nReturn-Path: a@b\nContent-Type: message/rfc822\n\n{part}"
  whole = layer.around(mail, depth, wrapper)
  match transfer {
    :raw => whole
    :base64 => "{whole.trim_end().trim_end_chars("=")}"
    :quoted_printable => "{whole}="
  }
}

fn tip_with(last_part: Str) -> Text {
  text = Detail.all.map(detail => detail.text).join(", ")
  "Content-Type: multipart/mixed; boundary=top\n\n--top\n\n{text}\n--top\n{last_part}"
}

test "each header that's whole supplies its details, and no other does" (
  layers: Layers,
  wrappers: [Wrapper; 4],
  length: Length,
) {
  left = memo.first_bytes(length)
  var part = "Content-Type: message/rfc822\n\n{left}"
  for depth, layer in layers { part = unfinished(layer, part, depth, wrappers[depth]) }

  scrubbed = run(tip_with(part), redacts: true)
  [_, text, notice] = scrubbed.parts() else panic("not two parts")
  expect notice.what == :notice(Reason.cut_short.explanation) and scrubbed.needs_action
  expect not scrubbed.message.contains("secret")
  for detail in Detail.all {
    expect text.what is :text(words)
      and words.contains(detail.text) != left.contains(detail.header_end)
  }

  expect scrubbed.items("Withheld") is [item] and item.starts_with("Part 1.2")
  expect not scrubbed.items("Other changes").any(item => item.starts_with("Part"))
}

test "an attachment that's cut short is mentioned as a dropped one is" {
  file = "Content-Type: application/pdf; name=boss-notes.pdf\n\nsecret"
  dropped = run(tip_with("{file}\n--top--"), dropped: ["1.2"])
  scrubbed = run(tip_with(file))
  expect scrubbed.texts() == dropped.texts()
  expect scrubbed.items("Withheld")
    == ["Part 1.2, attachment-1.pdf (was \"boss-notes.pdf\"): {Reason.cut_short.explanation}."]
}

test "mail in a file supplies details, though the tip ends inside the closing boundary" {
  tip = tip_with("Content-Type: a/b; name=a.eml\n\n{memo}\n--top-")
  expect run(tip).items("Removed details").size == 3
}

test "dropping a part that's cut short changes nothing, and the parts in it have no numbers" {
  tip = tip_with("Content-Type: message/rfc822\n\n{memo}")
  expect run(tip, dropped: ["1.2"]).report == run(tip).report
  expect run(tip, dropped: ["1.2.1"]) fails Mistake { problem: :no_such_part, .. }
}
