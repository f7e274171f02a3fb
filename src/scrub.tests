// Builds tips of every shape, and reads what's made of them with the library's own MIME parser.
import codec
import tasks
import extra/mime
import ./samples { group }

type Transfer = raw | base64 | quoted_printable

type Node =
  | text(u16)
  | file(List<u8>, Transfer)
  | broken(Fault)
  | parts(Kind, Node, List<Node>)
  | forward(Node, Transfer)

type Kind = mixed | alternative | related | signed

table Fault | source: Str {
  header    | "secret\n\nsecret"
  encoding  | "Content-Transfer-Encoding: base64\n\nsecret!"
  charset   | "Content-Type: text/plain; charset=secret\n\nsecret"
  boundary  | "Content-Type: multipart/mixed; boundary=secret\n\nsecret"
}

type Leaf = text(Text) | file(List<u8>) | notice

// Everything that has to go has the word "secret" in it.
const private_fields = "Received: from secret\n\tby secret\nFrom: secret@secret\nX-Secret: a\n"
  + "Content-ID: <secret>\nMessage-ID: <secret@secret>\nContent-Description: secret\n"

const approved: List<Text> = [
  "MIME-Version", "From", "Date", "Subject", "Message-ID", "In-Reply-To", "References",
  "Content-Type", "Content-Transfer-Encoding", "Content-Disposition", "Content-ID",
  "Content-Location",
]

fn source(node: Node, depth: Int) -> Text {
  private_fields + match node {
    :text(number) => "\nevidence {number}"
    :file(contents, transfer) =>
      "Content-Type: secret/secret; name=secret.secret\n{encoded(contents, transfer)}"
    :broken(fault) => "{fault.source}"
    :parts(kind, first, rest) =>
      group(kind.name, "secret{depth}_", ([first] + rest).map(inner => source(inner, depth + 1)))
    :forward(inner, transfer) =>
      "Content-Type: message/rfc822\n{encoded(source(inner, depth + 1), transfer)}"
  }
}

fn encoded(contents: [u8], transfer: Transfer) -> Text {
  // A final CR would be taken for part of the next boundary's line ending.
  if transfer is :raw and contents.utf8() is some(text) and not text.ends_with("\r") {
    return "\n{text}"
  }

  if transfer is :base64 {
    return "Content-Transfer-Encoding: base64\n\n{codec.base64_wrapped(contents)}"
  }

  escapes = contents.map(byte => if byte.is_letter() { "{Char(byte)}" } else { "={byte.hex(2)}" })
  "Content-Transfer-Encoding: quoted-printable\n\n{escapes.join("")}"
}

fn expected_leaves(node: Node) -> List<Leaf> {
  match node {
    :text(number) => [:text("evidence {number}")]
    :file(contents, _) if is_mail(contents) => valid_leaves(scrub(contents, "t").message)
    // winmail.dat
    :file(contents, _) if contents.starts_with([0x78, 0x9f, 0x3e, 0x22]) => [:notice]
    :file(contents, _) => [:file(contents)]
    :broken(_) => [:notice]
    :parts(_, first, rest) => ([first] + rest).flat_map(inner => expected_leaves(inner))
    :forward(inner, _) => expected_leaves(inner)
  }
}

// A file that's itself mail is rewritten, just as it would be alone.
fn is_mail(contents: [u8]) -> Bool {
  headers = mime.Headers.parse(contents.strip_prefix("\u{feff}") else contents)
  names = headers.fields().map(field => field.name.lower_ascii())
  names.has("from") and names.any(name => name is "received" | "return-path" | "message-id")
}

// Also checks every header on the way.
fn actual_leaves(part: mime.Part) -> List<Leaf> {
  expect part.headers.fields().all(field => approved.any(name => name == field.name))

  if not part.parts.is_empty() { return part.parts.flat_map(inner => actual_leaves(inner)) }
  if part.headers.transfer_encoding() is :base64 { return [:file(part.decoded_body_strict())] }

  text = part.text_strict()
  if text.starts_with("[Part ") { [:notice] } else { [:text(text)] }
}

fn valid_leaves(message: [u8]) -> List<Leaf> {
  (root, problems) = mime.parse(message, mime.Limits {})
  expect problems.is_empty() and message.is_ascii() and message.ends_with("\r\n")
  expect message.split('\n')
    .all(line => line.is_empty() or (line.ends_with("\r") and line.size < 999))
  actual_leaves(root)
}

test "the evidence is kept, nothing else is, and each withheld part is listed" (node: Node) {
  tip = source(node, 0)
  message = scrub(tip, "t").message
  leaves = expected_leaves(node)
  expect valid_leaves(message) == leaves
  expect not message.lower_ascii().contains("secret")
  expect samples.listed(tip, "Withheld").size == leaves.count(leaf => leaf is :notice)
  expect samples.listed(tip, "Attachments").size == leaves.count(leaf => leaf is :file(_))
}

test "a file that has only a mail header is rewritten as a message" {
  expect valid_leaves(scrub(source(:file(copy "Received:\nFrom:".bytes, :raw), 0), "t").message)
    == [:text("")]
}

test "a new message can be scrubbed again, and its boundaries are replaced too" (node: Node) {
  first = scrub(source(:parts(:mixed, node, []), 0), "t").message
  second = scrub(first, "t").message
  expect valid_leaves(second) == valid_leaves(first)
  expect first.contains("=_t_1_") and not second.contains("=_t_1_")
}

test "a damaged tip still makes a valid message" (node: Node, damage: List<(u16, u8?)>) {
  var tip = source(node, 0).into_bytes()
  for (position, new_byte) in damage {
    if tip.is_empty() { break }
    at = Int(position) % tip.size
    if new_byte is some(byte) { tip[at] = byte } else { _ = tip.remove(at) }
  }

  message = tasks.isolated(limits: tasks.Limits { cpu: :total(10s) }, () => scrub(tip, "t").message)
  _ = valid_leaves(message)
}
