// Writes a clean message as 7-bit mail with CR LF line endings. It never sees the original.
import smtp
import time
import ./aliases
import ./base64_lines
import ./boundaries { Boundaries, Token }
import ./clean { Body, File, Message, Multipart, Part }
import ./header { Approved, Word }

const sender = "Withheld <withheld@scrubbed.invalid>"

type Writer { token: Token, boundaries: Boundaries, out: List<u8> = [] }

pub fn write(message: Message, token: Token, old_boundaries: Set<Text>) -> List<u8> {
  var writer = Writer { token, boundaries: Boundaries.new(token, old_boundaries) }
  writer.add_message(message)
  take writer.out
}

fn Writer.add_message(edit self, message: Message) {
  @add_field(:mime_version, "1.0")
  @add_field(:from, sender)
  @add_field(:date, date_value(message.day))
  if message.subject is some(subject) {
    @out.extend(header.field(:subject, header.text_words(subject)))
  }

  if message.id is some(id) { @add_ids(:message_id, [id]) }
  @add_ids(:in_reply_to, message.in_reply_to)
  @add_ids(:references, message.references)
  @add_part(message.body)
}

// A message has to have a date, so an unknown one is the start of 1970. -0000 means "no zone".
fn date_value(day: time.Date?) -> Text {
  time.format_http(day?.start_of_day() else Moment.epoch()).replace("GMT", "-0000")
}

fn Writer.add_part(edit self, part: Part) {
  if part.id is some(id) { @add_ids(:content_id, [id]) }
  if part.location is some(number) { @add_field(:content_location, aliases.location_text(number)) }
  if part.name is some(name) and part.content is not :withheld(_) {
    disposition = if part.is_inline { "inline" } else { "attachment" }
    @add_field(:content_disposition, "{disposition}; filename=\"{name.text()}\"")
  }

  match part.content {
    :text(body) => @add_text(body)
    :file(file) => @add_file(file)
    :multipart(group) => @add_multipart(group)
    :forwarded(message) => {
      @add_field(:content_type, "message/rfc822")
      @out.extend("\r\n")
      @add_message(message)
    }
    :withheld(reason) => {
      notice = "[Part {part.place} was withheld because {reason.explanation}.]\n"
      @add_text(Body { format: :plain, text: notice })
    }
  }
}

fn Writer.add_text(edit self, body: Body) {
  @add_field(:content_type, "{body.format.media_type}; {body.format.parameters}")
  @add_field(:content_transfer_encoding, "quoted-printable")
  @out.extend("\r\n")
  @out.extend(smtp.quoted_printable(body.text))

  // A soft line break ends the last line without adding to the text.
  if not @out.ends_with("\r\n") { @out.extend("=\r\n") }
}

// Only base64 keeps every byte, whatever later happens to the message's line endings.
fn Writer.add_file(edit self, file: File) {
  charset = if file.charset is some(name) { "; charset={name}" } else { "" }
  @add_field(:content_type, "{file.format.media_type}{charset}")
  @add_field(:content_transfer_encoding, "base64")
  @out.extend("\r\n")
  @out.extend(base64_lines.encode(file.contents))
}

fn Writer.add_multipart(edit self, group: Multipart) {
  boundary = @boundaries.fresh()
  var value = "{group.kind.media_type}; boundary=\"{boundary}\""
  if group.kind is :related { value.add(@related_parameters(group)) }

  @add_field(:content_type, value)
  for part in group.parts {
    @out.extend("\r\n--{boundary}\r\n")
    @add_part(part)
  }

  @out.extend("\r\n--{boundary}--\r\n")
}

fn Writer.related_parameters(self, group: Multipart) -> Text {
  if group.start is some(start)
      and group.parts.first_where(part => part.id == start) is some(root) {
    return "; type=\"{root.content.media_type()}\"; start=\"<{aliases.id_text(start, @token)}>\""
  }

  "; type=\"{group.parts[0].content.media_type()}\""
}

fn Writer.add_ids(edit self, name: Approved, ids: [Int]) {
  if ids.is_empty() { return }
  @add_field(name, ids.map(id => "<{aliases.id_text(id, @token)}>").join(" "))
}

fn Writer.add_field(edit self, name: Approved, value: Str) {
  words: List<Word> = value.words().map(word => Word(word))
  @out.extend(header.field(name, words))
}
