// Reads a new message with the library's own MIME parser, and checks that it's valid.
import extra/mime

pub data Item { place: Text, what: What }

// A text's lines end in LF, and a notice has the reason that it gives.
pub type What = group(Text) | message | text(Text) | file(List<u8>) | notice(Text)

const approved: List<Text> = [
  "MIME-Version", "From", "Date", "Subject", "Message-ID", "In-Reply-To", "References",
  "Content-Type", "Content-Transfer-Encoding", "Content-Disposition", "Content-ID",
  "Content-Location",
]

// Returns each part, before the parts that are inside it.
pub fn of(message: [u8]) -> List<Item> {
  (root, problems) = mime.parse(message, mime.Limits {})
  expect problems.is_empty() and message.is_ascii() and message.ends_with("\r\n")
  expect message.split('\n')
    .all(line => line.is_empty() or (line.ends_with("\r") and line.size < 999))
  items(root, "1")
}

pub fn texts(message: [u8]) -> List<Text> {
  of(message).filter_map(item => if item.what is :text(text) { copy text } else { none })
}

fn items(part: mime.Part, place: Str) -> List<Item> {
  expect part.headers.fields().all(field => approved.any(name => name == field.name))

  var found: List<Item> = [Item { place, what: what(part, place) }]
  for index, inner in part.parts { found += items(inner, "{place}.{index + 1}") }
  found
}

fn what(part: mime.Part, place: Str) -> What {
  if part.is_multipart { return :group(part.headers.content_type()) }
  if not part.parts.is_empty() { return :message }
  if part.headers.transfer_encoding() is :base64 { return :file(part.decoded_body_strict()) }

  text = part.text_strict().replace("\r\n", "\n")
  reason = text.strip_prefix("[Part {place} was withheld because ") else return :text(text)
  :notice(reason.trim_suffix(".]\n"))
}
