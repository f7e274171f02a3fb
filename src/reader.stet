// Reads a tip into a clean message. Nothing is copied by default: each part is either understood
// and built again, or withheld.
import time
import zone
import extra/mime
import ./clean { Body, BodyFormat, Content, File, Message, Multipart, MultipartKind, Part }
import ./entity { Entity }
import ./formats { Charset }
import ./multipart
import ./reasons { Reason }
import ./removed { Omission, Removed }

// This is Postfix's limit. Without one, a hostile message could exhaust the stack.
const max_nesting = 100

// `open_boundaries` are those of the multiparts around the part that's being read.
type Reader { to_drop: Set<Text>, removed: Removed, open_boundaries: List<Text> = [] }
  // A boundary that has been read is never forgotten.
  claim every method {
    every boundary in old @removed.boundaries { @removed.boundaries.has(boundary) }
  }
  claim every method { identical(@to_drop, old @to_drop) }

// Whether each part at one of these places, however deep, is withheld. Such a part holds nothing
// but its reason.
spec fn withholds(part: Part, places: Set<Text>) -> Bool {
  match part.content {
    :withheld(_) => true
    :text(_) | :file(_) => not places.has(part.place)
    :forwarded(message) => not places.has(part.place) and withholds(message.body, places)
    :multipart(group) => not places.has(part.place)
      and every inner in group.parts { withholds(inner, places) }
  }
}

spec fn withholds_inside(content: Content, places: Set<Text>) -> Bool {
  match content {
    :withheld(_) | :text(_) | :file(_) => true
    :forwarded(message) => withholds(message.body, places)
    :multipart(group) => every inner in group.parts { withholds(inner, places) }
  }
}

pub fn read(tip: [u8], to_drop: Set<Text> = Set()) -> (Message, Removed) {
  claim withholds(result.0.body, to_drop)

  var reader = Reader { to_drop, removed: Removed {} }
  message = reader.read_message(tip, "1", is_cut_short: false) catch reason {
    Message { body: Part { place: "1", content: :withheld(reason) } }
  }

  (message, take reader.removed)
}

// `place` is that of the message's body.
fn Reader.read_message(edit self, source: [u8], place: Str, is_cut_short: Bool) -> Message {
  claim if succeeds { withholds(result.body, @to_drop) }

  bytes = without_envelope(source)
  whole = if is_cut_short { entity.parse_cut_short(bytes) } else { entity.parse(bytes) }
  if whole.headers.fields().is_empty() { fail Reason.no_header }

  Message {
    subject: @read_subject(whole.headers, place),
    day: read_day(whole.headers),
    id: @read_ids(whole.headers.get_text("message-id")).first(),
    in_reply_to: @read_ids(whole.headers.get_text("in-reply-to")),
    references: @read_ids(whole.headers.get_text("references")),
    body: @read_entity(whole, place),
  }
}

// A saved message may begin with a byte order mark, or with a mailbox's "From " line.
fn without_envelope(source: [u8]) -> [u8] {
  message = without_byte_order_mark(source)
  (line, next) = entity.line_at(message, 0)
  if not is_envelope(line) { return message }

  // Any messages after the first would otherwise pass as its text, with their headers.
  var at = next, follows_envelope = false
  while at < message.size {
    (later, after) = entity.line_at(message, at)
    if follows_envelope and entity.starts_field(later) { fail Reason.mailbox }
    follows_envelope = is_envelope(later)
    at = after
  }

  message[next..]
}

fn without_byte_order_mark(source: [u8]) -> [u8] { source.strip_prefix("\u{feff}") else source }

fn is_envelope(line: [u8]) -> Bool { line.starts_with("From ") and not entity.starts_field(line) }

fn Reader.read_subject(edit self, headers: mime.Headers, place: Str) -> Text? {
  subject = try headers.get_text("subject")
  if has_encoded_word(subject) {
    @removed.omissions.push(Omission { place, what: :subject })
    return none
  }

  // Mail programs refuse a subject of several lines, even when it's encoded.
  subject.replace("\r", " ").replace("\n", " ")
}

// What's still encoded after decoding can't be searched, yet a mail program might show it.
fn has_encoded_word(text: Str) -> Bool {
  (_, some(rest)) = text.cut_text("=?") else return false
  lower = rest.lower_ascii()
  lower.contains("?q?") or lower.contains("?b?")
}

// The time and the zone would say when and where a message was written, so only its UTC day is
// kept.
fn read_day(headers: mime.Headers) -> time.Date? {
  parsed = try zone.parse_email_date(try headers.get_text("date"))
  day = if parsed.moment() is some(moment) { time.date(moment) } else { parsed.local_time().date }
  if day.year >= 1900 { day } else { none }  // RFC 5322 has no earlier years.
}

fn Reader.read_ids(edit self, value: Text?) -> List<Int> {
  text = value else return []
  var ids = mime.parse_message_ids(text)

  // Some programs leave out the angle brackets.
  if text.words().count() == 1 and not text.has('<') { ids.push(text.trim()) }

  var numbers = List<Int>()
  for id in ids { numbers.push(@removed.ids.number(id)) }
  numbers
}

// A part's ID is often made from its file's name, and a link has it just as it's written. So unlike
// in a message's ID, spaces and words in brackets count.
fn Reader.read_content_id(edit self, values: [Text]) -> Int? {
  var ids = List<Text>()
  for value in values {
    id = (value.cut('<').1 else value).cut('>').0.trim_start_chars("<").trim()
    if not id.is_empty() { ids.push(id) }
  }

  @removed.ids.number_variants(ids)
}

fn Reader.read_part(edit self, source: [u8], place: Str, default_type: Str) -> Part {
  // A part whose header can't be parsed is withheld.
  claim if entity.parse(source, default_type) fails _ { result.content is :withheld(_) }
  claim withholds(result, @to_drop)

  parsed = entity.parse(source, default_type) catch reason {
    return Part { place, content: :withheld(reason) }
  }

  @read_entity(parsed, place)
}

// It's read as a dropped part is, so that its whole headers give their details and use up their new
// names. But the parts inside it have no numbers, and so can't be dropped.
fn Reader.read_cut_short(edit self, source: [u8], place: Str, default_type: Str) -> Part {
  claim result.content is :withheld(:cut_short)

  start = entity.parse_cut_short(source, default_type) catch _ {
    return Part { place, content: :withheld(:cut_short) }
  }

  earlier_omissions = @removed.omissions.size
  earlier_drops = @removed.dropped.size
  part = @read_entity(start, place)
  @removed.omissions.truncate(earlier_omissions)
  @removed.dropped.truncate(earlier_drops)
  Part { ..part, content: :withheld(:cut_short) }
}

fn Reader.read_entity(edit self, source: Entity, place: Str) -> Part {
  claim withholds(result, @to_drop)

  // An attachment is just what its body decodes to.
  claim if result.content is :file(file) {
    source.decoded() returns bytes and file.contents == bytes
  }

  names = source.file_names()
  @removed.details.add_header(source.headers, place)
  for name in names { @removed.details.add_file_name(name, place) }

  earlier_omissions = @removed.omissions.size
  content = @read_content(source, names, place) catch reason { Content.withheld(reason) }

  var part = Part { place, is_inline: source.is_inline(), content }
  if part.content is :file(_) or not names.is_empty() {
    format = formats.for_media_type(source.media_type)
    file_names = names.filter(name => not is_subject_of(part.content, name))
    part.name = @removed.file_names.rename(file_names, format)
  }

  if names.first() is some(name) { @removed.name_by_place[place] = name }

  part.id = @read_content_id(source.variants("content-id"))
  locations = source.variants("content-location")
  part.location = @removed.locations.number_variants(locations)
  for location in locations { @removed.details.add_location(location, place) }

  // It's dropped only now, so that it has given its details and used up its new names.
  if @to_drop.has(place) and part.content is not :withheld(_) {
    @removed.dropped.push(Part { place, content: replace(edit part.content, :withheld(:dropped)) })
    @removed.omissions.truncate(earlier_omissions)
  }

  part
}

// Some programs name a forwarded message after its subject, whose words mustn't be replaced.
fn is_subject_of(content: Content, name: Str) -> Bool {
  content is :forwarded(message) and message.subject is some(subject) and subject.contains(name)
}

fn Reader.read_content(edit self, source: Entity, names: [Text], place: Str) -> Content {
  claim if succeeds { withholds_inside(result, @to_drop) }
  claim if succeeds and result is :file(file) {
    source.decoded() returns bytes and file.contents == bytes
  }

  if place.count(".") > max_nesting { fail Reason.too_deep }

  media_type = source.media_type
  if media_type is "message/rfc822" | "message/global" { return @read_forwarded(source, place) }

  extensions = formats.saved_extensions(names)
  if formats.refusal(media_type, extensions) is some(reason) { fail reason }
  if media_type.starts_with("multipart/") { return :multipart(@read_multipart(source, place)) }
  if media_type.starts_with("message/") { fail Reason.hidden_headers }

  // A tip may be cut short inside a boundary line.
  if not source.is_cut_short
      and @open_boundaries.any(boundary => multipart.has_boundary_line(source.body, boundary)) {
    fail Reason.stray_boundary
  }

  if names.is_empty() and source.is_inline() and body_format(source) is some(format) {
    return :text(Body { format, text: source.text() })
  }

  contents = source.decoded()
  if formats.refusal_by_contents(contents) is some(reason) { fail reason }
  if extensions.has("eml") or is_saved_mail(contents) {
    return :forwarded(@read_message(contents, "{place}.1", source.is_cut_short))
  }

  charset = if source.keyword("charset") is some(name) { Charset.of(name) } else { none }
  is_text = media_type.starts_with("text/")
  :file(File { format: formats.for_media_type(media_type), charset, is_text, contents })
}

fn Reader.read_forwarded(edit self, source: Entity, place: Str) -> Content {
  claim if succeeds { withholds_inside(result, @to_drop) }

  // Decoding makes a copy, which a long chain of forwards would hold at every level.
  if source.headers.transfer_encoding() is :identity {
    return :forwarded(@read_message(source.body, "{place}.1", source.is_cut_short))
  }

  :forwarded(@read_message(source.decoded(), "{place}.1", source.is_cut_short))
}

// Mail is often attached as a plain file, whose header would then be kept with its other bytes.
fn is_saved_mail(contents: [u8]) -> Bool {
  headers = mime.Headers.parse(without_byte_order_mark(contents))
  headers.get("from") is not none
    and ["received", "return-path", "message-id"].any(name => headers.get(name) is not none)
}

fn Reader.read_multipart(edit self, source: Entity, place: Str) -> Multipart {
  claim if succeeds {
    every part in result.parts { withholds(part, @to_drop) }
  }

  claim if source.headers.param_lossy("content-type", "boundary") is some(boundary) {
    @removed.boundaries.has(boundary)
  }

  boundary = source.headers.param_lossy("content-type", "boundary") else fail Reason.no_parts
  @removed.boundaries.add(boundary)
  if source.headers.transfer_encoding() is not :identity { fail Reason.encoded_multipart }

  split = multipart.split(source.body, boundary)
  if not split.preamble.trim().is_empty() {
    @removed.omissions.push(Omission { place, what: :preamble })
  }

  if not split.epilogue.trim().is_empty() {
    @removed.omissions.push(Omission { place, what: :epilogue })
  }

  default_type = if source.media_type == "multipart/digest" {
    "message/rfc822"
  } else {
    "text/plain"
  }

  var parts = List<Part>()
  @open_boundaries.push(boundary)
  for index, piece in split.pieces {
    inner = "{place}.{index + 1}"
    is_whole = split.is_closed or index + 1 < split.pieces.size
    parts.push(
      if is_whole {
        @read_part(piece, inner, default_type)
      } else {
        @read_cut_short(piece, inner, default_type)
      }
    )
  }

  // These come last, so that the other parts keep the numbers that a mail program gives them.
  for outside in [split.preamble, split.epilogue] {
    if multipart.hides_part(outside, @open_boundaries) {
      parts.push(Part { place: "{place}.{parts.size + 1}", content: :withheld(:outside) })
    }
  }

  _ = @open_boundaries.pop()
  start = @read_content_id([source.headers.param_lossy("content-type", "start") else ""])
  Multipart { kind: multipart_kind(source.media_type, parts), start, parts }
}

// Only one alternative is shown, so a withheld one's notice could hide the text beside it.
fn multipart_kind(media_type: Str, parts: [Part]) -> MultipartKind {
  kind = MultipartKind.all.first_where(known => known.media_type == media_type) else :mixed
  if kind is :alternative and parts.any(part => has_notice(part)) { :mixed } else { kind }
}

fn has_notice(part: Part) -> Bool {
  match part.content {
    :withheld(_) => true
    :text(_) | :file(_) => false
    :multipart(group) => group.parts.any(inner => has_notice(inner))
    :forwarded(message) => has_notice(message.body)
  }
}

fn body_format(source: Entity) -> BodyFormat? {
  match source.media_type {
    "text/html" => :html
    "text/plain" if source.keyword("format") != "flowed" => :plain
    "text/plain" => if source.keyword("delsp") == "yes" { :flowed_no_space } else { :flowed }
    else => none
  }
}
