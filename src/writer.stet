// Writes a clean message as 7-bit mail with CR LF line endings. It never sees the original.
import smtp
import time
import ./aliases
import ./base64_lines
import ./boundaries { Boundaries, Token }
import ./clean { Body, File, Message, Multipart, Part }
import ./header { Approved, Header, values }
import ./layout { Layout, are_approved, bytes_of, renders }
import ./naming { Naming }

const sender = "Withheld <withheld@scrubbed.invalid>"

type Writer { token: Token, boundaries: Boundaries, naming: Naming, out: List<u8> = [] }

pub data Written { bytes: List<u8>, layout: ProofOnly<Layout> }

pub fn write(
  message: Message,
  token: Token,
  old_boundaries: Set<Text>,
  naming: Naming = Naming.new(),
) -> Written {
  // At every depth there are only approved fields, new boundaries and exact attachments.
  claim result.bytes == bytes_of(result.layout)
  claim renders(result.layout, message.body, old_boundaries)

  var writer = Writer { token, boundaries: Boundaries.new(token, old_boundaries), naming }
  written = writer.add_part(message.body, message_fields(message, token))
  Written { bytes: take writer.out, layout: written }
}

spec fn says_nothing_of_content(fields: Header) -> Bool {
  values(fields.fields, :content_type).is_empty()
    and values(fields.fields, :content_transfer_encoding).is_empty()
}

fn message_fields(message: Message, token: Token) -> Header {
  claim says_nothing_of_content(result)

  var fields = Header.new()
  fields.add(:mime_version, "1.0")
  fields.add(:from, sender)
  fields.add(:date, date_value(message.day))
  if message.subject is some(subject) { fields.add_words(:subject, header.text_words(subject)) }
  if message.id is some(id) { add_ids(edit fields, :message_id, [id], token) }
  add_ids(edit fields, :in_reply_to, message.in_reply_to, token)
  add_ids(edit fields, :references, message.references, token)
  fields
}

// A message has to have a date, so an unknown one is the start of 1970. -0000 means "no zone".
fn date_value(day: time.Date?) -> Text {
  time.format_http(day?.start_of_day() else Moment.epoch()).replace("GMT", "-0000")
}

fn add_ids(edit fields: Header, name: Approved, ids: [Int], token: Token) {
  if ids.is_empty() { return }
  fields.add(name, ids.map(id => "<{aliases.id_text(id, token)}>").join(" "))
}

fn add_aliases(edit fields: Header, part: Part, token: Token, naming: Naming) {
  if part.id is some(id) { add_ids(edit fields, :content_id, [id], token) }
  if part.location is some(number) { fields.add(:content_location, aliases.location_text(number)) }
  if part.name is some(name) and part.content is not :withheld(_) {
    disposition = if part.is_inline { "inline" } else { "attachment" }
    fields.add(:content_disposition, "{disposition}; filename=\"{naming.text(name)}\"")
  }
}

// If the part is the body of a message, `fields` has that message's own.
fn Writer.add_part(edit self, part: Part, take fields: Header) -> ProofOnly<Layout> {
  proved require says_nothing_of_content(fields)
  claim @out == old @out + bytes_of(result)
  claim renders(result, part, @boundaries.originals)
  claim identical(@boundaries.originals, old @boundaries.originals)

  add_aliases(edit fields, part, @token, @naming)
  match part.content {
    :text(body) => @add_text(body, fields)
    :file(file) => @add_file(file, fields)
    :multipart(group) => @add_multipart(group, fields)
    :forwarded(message) => @add_forwarded(message, fields)
    :withheld(reason) => {
      notice = "[Part {part.place} was withheld because {reason.explanation}.]\n"
      @add_text(Body { format: :plain, text: notice }, fields)
    }
  }
}

fn Writer.add_header(edit self, fields: Header) {
  claim @out == old @out + layout.header_bytes(fields.fields)

  @out.extend(fields.bytes)
  @out.extend("\r\n")
}

fn Writer.add_text(edit self, body: Body, take fields: Header) -> ProofOnly<Layout> {
  proved require says_nothing_of_content(fields)
  claim @out == old @out + bytes_of(result)
  claim are_approved(result.fields) and layout.is_text(result)
  claim identical(@boundaries.originals, old @boundaries.originals)

  fields.add(:content_type, "{body.format.media_type}; {body.format.parameters}")
  fields.add(:content_transfer_encoding, "quoted-printable")
  @add_header(fields)
  encoded = quoted_lines(body.text)
  @out.extend(encoded)
  proof_only(Layout { fields: fields.fields, inside: :encoded(encoded.bytes) })
}

fn quoted_lines(text: Str) -> Text {
  claim not result.contains("=_")

  var encoded = smtp.quoted_printable(text)

  // A soft line break ends the last line without adding to the text.
  if not encoded.is_empty() and not encoded.ends_with("\r\n") { encoded.add("=\r\n") }

  // The library escapes every "=", but has no claim that says so.
  if encoded.contains("=_") {
    panic("quoted-printable text has the start of a boundary in it")
  }

  encoded
}

// Only base64 keeps every byte, whatever later happens to the message's line endings.
fn Writer.add_file(edit self, file: File, take fields: Header) -> ProofOnly<Layout> {
  proved require says_nothing_of_content(fields)
  claim @out == old @out + bytes_of(result)
  claim are_approved(result.fields) and layout.is_file(result, file.contents)
  claim identical(@boundaries.originals, old @boundaries.originals)

  charset = if file.charset is some(name) { "; charset={name}" } else { "" }
  fields.add(:content_type, "{file.format.media_type}{charset}")
  fields.add(:content_transfer_encoding, "base64")
  @add_header(fields)
  encoded = base64_lines.encode(file.contents)
  @out.extend(encoded)
  proof_only(Layout { fields: fields.fields, inside: :encoded(encoded) })
}

fn Writer.add_forwarded(edit self, message: Message, take fields: Header) -> ProofOnly<Layout> {
  proved require says_nothing_of_content(fields)
  claim @out == old @out + bytes_of(result)
  claim are_approved(result.fields) and header.says(result.fields, :content_type, "message/rfc822")
  claim result.inside is :message(inner) and renders(inner, message.body, @boundaries.originals)
  claim identical(@boundaries.originals, old @boundaries.originals)

  fields.add(:content_type, "message/rfc822")
  @add_header(fields)
  inner = @add_part(message.body, message_fields(message, @token))
  proof_only(Layout { fields: fields.fields, inside: :message(inner) })
}

fn Writer.add_multipart(edit self, group: Multipart, take fields: Header) -> ProofOnly<Layout> {
  proved require says_nothing_of_content(fields)
  claim @out == old @out + bytes_of(result)
  claim are_approved(result.fields) and layout.is_multipart(result, group, @boundaries.originals)
  claim identical(@boundaries.originals, old @boundaries.originals)

  boundary = @boundaries.fresh()
  parameters = if group.kind is :related { related_parameters(group, @token) } else { "" }
  fields.add(:content_type, "{group.kind.media_type}; boundary=\"{boundary}\"{parameters}")
  @add_header(fields)
  spec var parts = List<Layout>()
  for at, part in group.parts {
    invariant parts.size == at and identical(@boundaries.originals, old @boundaries.originals)

    @out.extend("--{boundary}\r\n")
    inner = @add_part(part, Header.new())
    @out.extend("\r\n")
    spec parts = parts + [inner]
  }

  @out.extend("--{boundary}--\r\n")
  proof_only(Layout { fields: fields.fields, inside: :parts(boundary, parts) })
}

fn related_parameters(group: Multipart, token: Token) -> Text {
  if group.start is some(start)
      and group.parts.first_where(part => part.id == start) is some(root) {
    return "; type=\"{root.content.media_type()}\"; start=\"<{aliases.id_text(start, token)}>\""
  }

  "; type=\"{group.parts[0].content.media_type()}\""
}
