// Reads one header and its body. Mail programs repair malformed mail in different ways, and a wrong
// guess could pass a header off as text, so whatever is in doubt here fails with a `Reason`.
import extra/mime
import ./reasons { Reason }

// One that `is_cut_short` is only read for the headers in it.
pub type Entity {
  pub readonly headers: mime.Headers,
  pub readonly media_type: Text,
  pub readonly body: [u8],
  pub readonly is_cut_short: Bool = false,
}

const content_fields: List<Text> = [
  "content-type",
  "content-transfer-encoding",
  "content-disposition",
]

const name_bytes = ascii_set_where(byte => byte is '!'..='~' and byte != ':')
const blanks = ascii_set(" \t")

pub fn parse(source: [u8], default_type: Str = "text/plain") -> Entity {
  size = header_size(source)
  headers = mime.Headers.parse(source[..size])
  if headers.raw.size != size { fail Reason.bad_header }

  for name in content_fields {
    values = headers.get_all(name)
    if values.any(value => value != values[0]) { fail Reason.ambiguous }
  }

  if has_unreadable_type(headers) { fail Reason.bad_type }

  media_type: Text = if headers.get("content-type") is none {
    default_type
  } else {
    headers.content_type()
  }

  Entity { headers, media_type, body: source[size..] }
}

// Without its blank line, a header could end in the middle of a name or an address.
pub fn parse_cut_short(source: [u8], default_type: Str = "text/plain") -> Entity {
  start = parse(source, default_type)
  header = concat(["\n", start.headers.raw])
  if not header.ends_with("\n\n") and not header.ends_with("\n\r\n") { fail Reason.cut_short }
  Entity { ..start, is_cut_short: true }
}

// Returns the line that begins at `start`, without its LF or CR LF, and where the next one begins.
pub fn line_at(source: [u8], start: Size) -> ([u8], Size) {
  (line, rest) = source[start..].cut('\n')
  if rest is none { return (line, source.size) }
  (line.strip_suffix("\r") else line, start + line.size + 1)
}

pub fn starts_field(line: [u8]) -> Bool {
  name_end = line.skip(0, name_bytes)
  name_end > 0 and line.get(line.skip(name_end, blanks)) == ':'
}

// The size includes the blank line that ends the header. Without one, there's no body.
fn header_size(source: [u8]) -> Size {
  var at: Size = 0
  while at < source.size {
    (line, next) = line_at(source, at)
    if line.is_empty() { return next }

    is_continuation = at > 0 and blanks.has(line[0])
    if line.has('\r') or not (is_continuation or starts_field(line)) { fail Reason.bad_header }
    at = next
  }

  at
}

// The library calls a type that it can't read text/plain.
fn has_unreadable_type(headers: mime.Headers) -> Bool {
  declared = headers.get("content-type") else return false
  headers.content_type() == "text/plain" and not declared.lower_ascii().starts_with("text/plain")
}

// Returns the body without its transfer encoding.
pub fn Entity.decoded(self) -> List<u8> {
  encoding = @headers.transfer_encoding()
  if encoding is :unknown { fail Reason.unknown_encoding }

  var decoder = mime.Decoder.new(encoding), out = List<u8>()
  decoder.push(@body, edit out)
  if @is_cut_short {
    decoder.end_lossy(edit out)
    return out
  }

  if encoding is :base64 and continues_after_padding(@body) { fail Reason.damaged_encoding }
  decoder.end_strict(edit out) catch _ { fail Reason.damaged_encoding }
  out
}

// Some programs stop at the padding and others go on, so such a body has no one meaning.
fn continues_after_padding(base64: [u8]) -> Bool {
  base64[base64.find_or_end('=')..].any(byte => byte != '=' and not byte.is_space())
}

// Returns the body as text, with each line ending as one LF.
pub fn Entity.text(self) -> Text {
  _ = @decoded()  // This fails for a fault in the transfer encoding, with its own reason.
  text = @as_part().text_strict() catch _ { fail Reason.bad_text }

  // A NUL means binary data, or UTF-16 under another name, which no search would understand.
  if text.has('\0') { fail Reason.bad_text }

  text.replace("\r\n", "\n").replace("\r", "\n")
}

fn Entity.as_part(self) -> mime.Part {
  mime.Part {
    headers: @headers,
    body: @body,
    start: 0,
    body_start: @headers.raw.size,
    end: @headers.raw.size + @body.size,
    is_multipart: false,
    parts: [],
  }
}

// Returns every name that the header gives the part, starting with the one that a reader would see,
// and then what follows its last slash. A name that can't be decoded is given as it was written.
pub fn Entity.file_names(self) -> List<Text> {
  var names = List<Text>()
  if @headers.file_name() is some(ending) {
    given = @headers.param_lossy("content-disposition", "filename")
      else @headers.param_lossy("content-type", "name")
      else panic("a file name has no parameter")
    names.push(given.replace("\t", " "))  // The library does the same to the ending.
    if names[0] != ending and not ending.is_blank() { names.push(ending.trim()) }
  }

  for (key, value) in @headers.params("content-disposition") + @headers.params("content-type") {
    if key.cut('*').0 is "name" | "filename" and not value.is_blank() { names.push(value) }
  }

  names
}

// Returns the ways to read a field that holds an ID or a location, or none if it's blank. A long
// one may have been folded anywhere, so the first has no space where its lines meet.
pub fn Entity.variants(self, name: Str) -> List<Text> {
  fields = @headers.fields()
  field = fields.first_where(field => field.name.equals_no_case_ascii(name)) else return []
  unfolded = @headers.get_text(name) else return []
  joined = field.value.split('\n').map(line => copy line.trim()).join("")
  variants: List<Text> = [mime.decode_header_text(joined), unfolded]
  variants.filter(variant => not variant.is_blank())
}

pub fn Entity.is_inline(self) -> Bool {
  disposition = @headers.get("content-disposition") else return true
  disposition.lower_ascii().starts_with("inline")
}

// Returns a parameter of the content type, in lower case.
pub fn Entity.keyword(self, name: Str) -> Text? {
  @headers.param_lossy("content-type", name).map(value => value.lower_ascii())
}
