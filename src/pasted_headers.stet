// Recognizes a line of a header that was pasted into the text, as in an inline forward.

const fields: List<Text> = [
  "from", "to", "cc", "bcc", "sender", "reply-to", "sent", "return-path", "received",
  "delivered-to", "message-id", "dkim-signature", "authentication-results", "received-spf",
  "user-agent", "organization",
]

const families: List<Text> = ["x-", "content-", "resent-"]

const decoration = ascii_set(" *")

// A ">" before the name ends a quote mark or an HTML tag.
pub fn is_field(folded_line: Str) -> Bool {
  folded_line.split('>').any(piece => {
    piece.cut(':') is (name, some(_)) and is_field_name(name.trim_chars(decoration))
  })
}

fn is_field_name(name: Str) -> Bool {
  fields.any(field => field == name)
    or (families.any(start => name.starts_with(start)) and not name.has(' '))
}
