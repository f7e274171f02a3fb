// Writes a clean message as 7-bit mail with CR LF line endings. It never sees the original.
import smtp
import time
import ./aliases
import ./base64_lines
import ./boundaries { Boundaries, Token }
import ./clean { Body, File, Message, Multipart, Part }
import ./header { Approved, Header }

const sender = "Withheld <withheld@scrubbed.invalid>"

type Writer { token: Token, boundaries: Boundaries, out: List<u8> = [] }

pub fn write(message: Message, token: Token, old_boundaries: Set<Text>) -> List<u8> {
  var writer = Writer { token, boundaries: Boundaries.new(token, old_boundaries) }
  writer.add_part(message.body, message_fields(message, token))
  take writer.out
}

fn message_fields(message: Message, token: Token) -> Header {
  var fields = Header.new()
  fields.add(:mime_version, "1.0")
  fields.add(:from, sender)
  fields.add(:date, date_value(message.day))
  if message.subject is some(subject) { fields.add_words(:subject, header.text_words(subject)) }
  if message.id is some(id) { add_ids(edit fields, :message_id, [id], token) }
  add_ids(edit fields, :in_reply_to, message.in_reply_to, token)
  add_ids(edit fields, :references, message.references, token)
  fields
}

// A message has to have a date, so an unknown one is the start of 1970. -0000 means "no zone".
fn date_value(day: time.Date?) -> Text {
  time.format_http(day?.start_of_day() else Moment.epoch()).replace("GMT", "-0000")
}

fn add_ids(edit fields: Header, name: Approved, ids: [Int], token: Token) {
  if ids.is_empty() { return }
  fields.add(name, ids.map(id => "<{aliases.id_text(id, token)}>").join(" "))
}

fn add_aliases(edit fields: Header, part: Part, token: Token) {
  if part.id is some(id) { add_ids(edit fields, :content_id, [id], token) }
  if part.location is some(number) { fields.add(:content_location, aliases.location_text(number)) }
  if part.name is some(name) and part.content is not :withheld(_) {
    disposition = if part.is_inline { "inline" } else { "attachment" }
    fields.add(:content_disposition, "{disposition}; filename=\"{name.text()}\"")
  }
}

// If the part is the body of a message, `fields` has that message's own.
fn Writer.add_part(edit self, part: Part, take fields: Header) {
  add_aliases(edit fields, part, @token)
  match part.content {
    :text(body) => @add_text(body, fields)
    :file(file) => @add_file(file, fields)
    :multipart(group) => @add_multipart(group, fields)
    :forwarded(message) => @add_forwarded(message, fields)
    :withheld(reason) => {
      notice = "[Part {part.place} was withheld because {reason.explanation}.]\n"
      @add_text(Body { format: :plain, text: notice }, fields)
    }
  }
}

fn Writer.add_header(edit self, fields: Header) {
  @out.extend(fields.bytes)
  @out.extend("\r\n")
}

fn Writer.add_text(edit self, body: Body, take fields: Header) {
  fields.add(:content_type, "{body.format.media_type}; {body.format.parameters}")
  fields.add(:content_transfer_encoding, "quoted-printable")
  @add_header(fields)
  @out.extend(smtp.quoted_printable(body.text))

  // A soft line break ends the last line without adding to the text.
  if not @out.ends_with("\r\n") { @out.extend("=\r\n") }
}

// Only base64 keeps every byte, whatever later happens to the message's line endings.
fn Writer.add_file(edit self, file: File, take fields: Header) {
  charset = if file.charset is some(name) { "; charset={name}" } else { "" }
  fields.add(:content_type, "{file.format.media_type}{charset}")
  fields.add(:content_transfer_encoding, "base64")
  @add_header(fields)
  @out.extend(base64_lines.encode(file.contents))
}

fn Writer.add_forwarded(edit self, message: Message, take fields: Header) {
  fields.add(:content_type, "message/rfc822")
  @add_header(fields)
  @add_part(message.body, message_fields(message, @token))
}

fn Writer.add_multipart(edit self, group: Multipart, take fields: Header) {
  boundary = @boundaries.fresh()
  parameters = if group.kind is :related { related_parameters(group, @token) } else { "" }
  fields.add(:content_type, "{group.kind.media_type}; boundary=\"{boundary}\"{parameters}")
  @add_header(fields)
  for part in group.parts {
    @out.extend("--{boundary}\r\n")
    @add_part(part, Header.new())
    @out.extend("\r\n")
  }

  @out.extend("--{boundary}--\r\n")
}

fn related_parameters(group: Multipart, token: Token) -> Text {
  if group.start is some(start)
      and group.parts.first_where(part => part.id == start) is some(root) {
    return "; type=\"{root.content.media_type()}\"; start=\"<{aliases.id_text(start, token)}>\""
  }

  "; type=\"{group.parts[0].content.media_type()}\""
}
