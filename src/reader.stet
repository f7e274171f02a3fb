// Reads a tip into a clean message. Nothing is copied by default: each part is either understood
// and built again, or withheld.
import time
import zone
import extra/mime
import ./clean { Body, BodyFormat, Content, File, Message, Part }
import ./entity { Entity }
import ./formats { Charset }
import ./reasons { Reason }
import ./removed { Removed }

type Reader { removed: Removed }

pub fn read(tip: [u8]) -> (Message, Removed) {
  var reader = Reader { removed: Removed {} }
  message = reader.read_message(tip, "1") catch reason {
    Message { body: Part { place: "1", content: :withheld(reason) } }
  }

  (message, take reader.removed)
}

// `place` is that of the message's body.
fn Reader.read_message(edit self, source: [u8], place: Str) -> Message {
  whole = entity.parse(without_envelope(source))
  if whole.headers.fields().is_empty() { fail Reason.no_header }

  Message {
    subject: @read_subject(whole.headers, place),
    day: read_day(whole.headers),
    body: @read_entity(whole, place),
  }
}

// A saved message may begin with a byte order mark, or with a mailbox's "From " line.
fn without_envelope(source: [u8]) -> [u8] {
  message = source.strip_prefix("\u{feff}") else source
  (line, next) = entity.line_at(message, 0)
  if not is_envelope(line) { return message }

  // Any messages after the first would otherwise pass as its text, with their headers.
  var at = next, follows_envelope = false
  while at < message.size {
    (later, after) = entity.line_at(message, at)
    if follows_envelope and entity.starts_field(later) { fail Reason.mailbox }
    follows_envelope = is_envelope(later)
    at = after
  }

  message[next..]
}

fn is_envelope(line: [u8]) -> Bool { line.starts_with("From ") and not entity.starts_field(line) }

fn Reader.read_subject(edit self, headers: mime.Headers, place: Str) -> Text? {
  subject = try headers.get_text("subject")
  if has_encoded_word(subject) {
    @removed.omissions.push(removed.Omission { place, what: :subject })
    return none
  }

  // Mail programs refuse a subject of several lines, even when it's encoded.
  subject.replace("\r", " ").replace("\n", " ")
}

// What's still encoded after decoding can't be searched, yet a mail program might show it.
fn has_encoded_word(text: Str) -> Bool {
  (_, some(rest)) = text.cut_text("=?") else return false
  lower = rest.lower_ascii()
  lower.contains("?q?") or lower.contains("?b?")
}

// The time and the zone would say when and where a message was written, so only its UTC day is
// kept.
fn read_day(headers: mime.Headers) -> time.Date? {
  parsed = try zone.parse_email_date(try headers.get_text("date"))
  day = if parsed.moment() is some(moment) { time.date(moment) } else { parsed.local_time().date }
  if day.year >= 1900 { day } else { none }  // RFC 5322 has no earlier years.
}

fn Reader.read_entity(edit self, source: Entity, place: Str) -> Part {
  names = source.file_names()
  content = read_content(source, names) catch reason { Content.withheld(reason) }

  var part = Part { place, is_inline: source.is_inline(), content }
  if part.content is :file(_) or not names.is_empty() {
    format = formats.for_media_type(source.headers.content_type())
    part.name = @removed.file_names.rename(names, format)
  }

  if names.first() is some(name) { @removed.name_by_place[place] = name }

  part
}

fn read_content(source: Entity, names: [Text]) -> Content {
  media_type = source.headers.content_type()
  extension = formats.extension_of(names.first() else "")
  if formats.refusal(media_type, extension) is some(reason) { fail reason }
  if media_type.starts_with("multipart/") or media_type.starts_with("message/") {
    fail Reason.hidden_headers
  }

  if names.is_empty() and source.is_inline() and body_format(source) is some(format) {
    return :text(Body { format, text: source.text() })
  }

  contents = source.decoded()
  if formats.is_winmail(contents) { fail Reason.hidden_headers }

  charset = if source.keyword("charset") is some(name) { Charset.of(name) } else { none }
  :file(File { format: formats.for_media_type(media_type), charset, contents })
}

fn body_format(source: Entity) -> BodyFormat? {
  match source.headers.content_type() {
    "text/html" => :html
    "text/plain" if source.keyword("format") != "flowed" => :plain
    "text/plain" => if source.keyword("delsp") == "yes" { :flowed_no_space } else { :flowed }
    else => none
  }
}
