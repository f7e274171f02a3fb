// Builds tips of every shape, along with a model of what has to be made of them. The model works
// from the shape, and never calls the code that it checks.
import codec
import extra/mime
import ./outline { Item }
import ../reasons { Reason }
import ./samples { group }

pub type Transfer = raw | base64 | quoted_printable

pub type Node =
  | text(u16)
  | file(List<u8>, Transfer)
  | broken(Fault)
  | parts(Kind, Node, List<Node>)
  | cut_short(Kind, List<Node>, Node)
  | forward(Node, Wrapper, Transfer)

pub table Kind | becomes: Str {
  mixed        | "multipart/mixed"
  alternative  | "multipart/alternative"
  related      | "multipart/related"
  signed       | "multipart/mixed"
}

// The ways to attach a message. The last is known only by its contents.
pub table Wrapper | media_type: Str {
  message         | "message/rfc822"
  eml_file        | "secret/secret; name=secret.eml"
  plain_file      | "secret/secret; name=secret.secret"
}

pub table Fault | reason: Reason    | source: Str {
  header        | :bad_header       | "secret\n\nsecret"
  two_types     | :ambiguous        | "Content-Type: text/plain\nContent-Type: a/b\n\nsecret"
  media_type    | :bad_type         | "Content-Type: secret\n\nsecret"
  transfer      | :unknown_encoding | "Content-Transfer-Encoding: secret\n\nsecret"
  encoding      | :damaged_encoding | "Content-Transfer-Encoding: base64\n\nsecret!"
  charset       | :bad_text         | "Content-Type: text/plain; charset=secret\n\nsecret"
  boundary      | :no_parts         | "Content-Type: multipart/mixed; boundary=secret\n\nsecret"
  signature     | :signature        | "Content-Type: application/pgp-signature\n\nsecret"
}

// Everything that has to go has the word "secret" in it.
const private_fields = "Received: from secret\n\tby secret\nFrom: secret@secret\nX-Secret: a\n"
  + "Content-ID: <secret>\nMessage-ID: <secret@secret>\nContent-Description: secret\n"

pub fn source(node: Node, depth: Int = 0) -> Text {
  private_fields + match node {
    :text(number) => "\nevidence {number}"
    :file(contents, transfer) =>
      "Content-Type: secret/secret; name=secret.secret\n{encoded(not_mail(contents), transfer)}"
    :broken(fault) => "{fault.source}"
    :parts(kind, first, rest) => multipart(kind, [first] + rest, depth)
    :cut_short(kind, whole, last) =>
      "{multipart(kind, whole + [last], depth).trim_suffix("--secret{depth}_--\n")}"
    :forward(inner, wrapper, transfer) =>
      "Content-Type: {wrapper.media_type}\n{encoded(source(inner, depth + 1), transfer)}"
  }
}

fn multipart(kind: Kind, nodes: [Node], depth: Int) -> Text {
  group(kind.name, "secret{depth}_", nodes.map(inner => source(inner, depth + 1)))
}

// Returns the end of a header, and a body.
pub fn encoded(contents: [u8], transfer: Transfer) -> Text {
  // A final CR would be taken for part of the next boundary's line ending.
  if transfer is :raw and contents.utf8() is some(text) and not text.ends_with("\r") {
    return "\n{text}"
  }

  if transfer is :base64 {
    return "Content-Transfer-Encoding: base64\n\n{codec.base64_wrapped(contents)}"
  }

  escapes = contents.map(byte => if byte.is_letter() { "{Char(byte)}" } else { "={byte.hex(2)}" })
  "Content-Transfer-Encoding: quoted-printable\n\n{escapes.join("")}"
}

// A file that's mail is drawn as a `forward`, whose answer the model knows. If drawn bytes happen
// to begin with a mail header, a blank line before them makes them an ordinary file.
fn not_mail(contents: [u8]) -> List<u8> {
  headers = mime.Headers.parse(contents.strip_prefix("\u{feff}") else contents)
  names = headers.fields().map(field => field.name.lower_ascii())
  is_mail =
    names.has("from") and names.any(name => name is "received" | "return-path" | "message-id")
  concat([if is_mail { "\n" } else { "" }, contents])
}

pub fn begins_like_mail(contents: [u8]) -> Bool {
  bytes = contents.strip_prefix("\u{feff}")
    else contents.strip_prefix([0xff, 0xfe])
    else contents.strip_prefix([0xfe, 0xff])
    else contents
  readings: List<List<u16>> = [
    bytes.map(byte => u16(byte)),
    bytes.chunks(2).filter_map(pair => pair.le16(0)),
    bytes.chunks(2).filter_map(pair => pair.be16(0)),
  ]

  readings.any(units => {
    var text = units.map(unit => if unit < 128 { "{Char(u8(unit))}" } else { "?" }).join("")
    while text.contains("\r\n") or text.contains("\n\r") {
      text = text.replace("\r\n", "\n").replace("\n\r", "\n")
    }

    lines = text.replace("\r", "\n").lower_ascii().split('\n').list()
    start =
      lines.find_where(line => line.replace("\t", "").replace(" ", "") != "") else return false
    header = lines[start..start + (lines[start..].find("") else lines.size - start)]
    header.any(line => line.starts_with("from:") or line.starts_with("received:"))
  })
}

// Returns the parts that the new message has to have, in order.
pub fn expected(node: Node, place: Str = "1") -> List<Item> {
  if withheld_because(node) is some(reason) {
    return [Item { place, what: :notice(reason.explanation) }]
  }

  match node {
    :text(number) => [Item { place, what: :text("evidence {number}") }]
    :file(contents, _) => [Item { place, what: :file(not_mail(contents)) }]
    :broken(_) => panic("it's withheld")
    :parts(kind, first, rest) => expected_group(kind, [first] + rest, place, is_closed: true)
    :cut_short(kind, whole, _) => expected_group(kind, whole, place, is_closed: false)
    :forward(inner, _, _) => [Item { place, what: :message }] + expected(inner, "{place}.1")
  }
}

fn withheld_because(node: Node) -> Reason? {
  match node {
    :broken(fault) => fault.reason
    // winmail.dat
    :file(contents, _) if contents.starts_with([0x78, 0x9f, 0x3e, 0x22]) => :hidden_headers
    :file(contents, _)
      if contents.strip_prefix("-----BEGIN PGP ") is some(block) => if block.starts_with("MESSAGE")
          or block.starts_with("SIGNED") {
            :sealed
          } else {
            :signature
          }
    // A message whose own header can't be parsed is withheld whole.
    :forward(:broken(fault), _, _) if fault is :header | :two_types | :media_type => fault.reason
    else => none
  }
}

fn expected_group(kind: Kind, whole: [Node], place: Str, is_closed: Bool) -> List<Item> {
  var inside = List<Item>()
  for index, node in whole { inside += expected(node, "{place}.{index + 1}") }
  if not is_closed {
    last = "{place}.{whole.size + 1}"
    inside.push(Item { place: last, what: :notice(Reason.cut_short.explanation) })
  }

  // A reader who's shown one alternative mustn't get a notice where another has the words.
  has_notice = inside.any(item => item.what is :notice(_))
  media_type = if kind is :alternative and has_notice { "multipart/mixed" } else { kind.becomes }
  [Item { place, what: :group(media_type) }] + inside
}

// For tests about what's in the parts, a tip is a row of them, each inside a few layers.
pub type Layer = group | forward(Transfer)
pub type Layers = List<Layer> where it.size <= 4

pub data Nested { layers: Layers, source: Text }

pub fn row(parts: [Nested]) -> Text { group("mixed", "top", parts.map(part => wrapped(part))) }

pub fn place_in_row(index: Int, layers: Layers) -> Text {
  "1.{index + 1}{".1".repeat(layers.size)}"
}

fn wrapped(part: Nested) -> Text {
  var text = part.source
  for depth, layer in part.layers { text = layer.around(text, depth) }
  text
}

// Each depth has its own boundary. Only a forward has a wrapper.
pub fn Layer.around(self, part: Str, depth: Int, wrapper: Wrapper = :message) -> Text {
  match self {
    :group => group("related", "layer{depth}_", [part])
    :forward(transfer) => "Content-Type: {wrapper.media_type}\n{encoded(part, transfer)}"
  }
}

// Returns the end of a header, and a body that no character of `text` can spoil.
pub fn text_part(text: Str, is_html: Bool) -> Text {
  "Content-Type: text/{if is_html { "html" } else { "plain" }}\n{encoded(text, :base64)}"
}

// Joins a piece for each pick. `pieces` has a "|" between each two.
pub fn jumble(pieces: Str, picks: [u8]) -> Text {
  choices = pieces.split('|').list()
  picks.map(pick => "{choices[pick % choices.size]}").join("")
}
