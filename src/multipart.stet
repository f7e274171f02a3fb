// Splits a multipart's body at its boundary lines (RFC 2046, section 5.1.1).
import ./entity
import ./reasons { Reason }

// If the closing boundary is missing, `is_closed` is false, and the last piece may be cut short.
pub data Split { preamble: [u8], pieces: List<[u8]>, epilogue: [u8], is_closed: Bool }

type Delimiter = next | closing

// Programs disagree about a boundary line that ends in any other white space.
const padding = ascii_set(" \t")

pub fn split(body: [u8], boundary: Str) -> Split {
  if boundary.is_empty() { fail Reason.no_parts }

  // The first section is the preamble.
  var sections = List<[u8]>(), start: Size = 0, at: Size = 0, is_closed = false
  while at < body.size and not is_closed {
    (line, next) = entity.line_at(body, at)
    if delimiter(line, boundary) is some(kind) {
      sections.push(without_line_ending(body[start..at]))
      start = next
      is_closed = kind is :closing
    }

    at = next
  }

  if not is_closed { sections.push(body[start..]) }
  if sections.size < 2 { fail Reason.no_parts }

  preamble = sections.remove(0)
  epilogue = if is_closed { body[start..] } else { body[body.size..] }
  Split { preamble, pieces: sections, epilogue, is_closed }
}

fn delimiter(line: [u8], boundary: Str) -> Delimiter? {
  rest = try (try line.strip_prefix("--")).strip_prefix(boundary)
  match rest.trim_end_chars(padding) {
    [] => :next
    ['-', '-'] => :closing
    else => none
  }
}

// The line ending before a boundary line belongs to the boundary.
fn without_line_ending(section: [u8]) -> [u8] {
  section.strip_suffix("\r\n") else section.strip_suffix("\n") else section
}

// Whether a line begins like a boundary line. Where `split` didn't take it for one, other programs
// might, and then what follows is another part's header.
pub fn has_boundary_line(body: [u8], boundary: Str) -> Bool {
  // This saves copying a huge boundary for each of many small parts.
  if body.size < boundary.size { return false }

  marker = "--{boundary}"
  body.starts_with(marker) or body.contains("\n{marker}") or body.contains("\r{marker}")
}

// Whether what comes before the first boundary or after the last looks like a part. No mail program
// shows it, but it's evidence. `boundaries` are the multipart's own and those around it.
pub fn hides_part(outside: [u8], boundaries: [Text]) -> Bool {
  outside.split('\n').any(line => {
    text = line.trim()
    is_content_field = text.lower_ascii().starts_with("content-") and entity.starts_field(text)
    is_content_field or boundaries.any(boundary => {
      has_boundary_line(text, boundary) and delimiter(text, boundary) != :closing
    })
  })
}

fn pieces(body: Str) -> List<Text> { split(body, "b").pieces.map(piece => piece.utf8_lossy()) }

expect pieces("--b\r\none\r\n\r\n--b \t\ntwo\n--b\n--b--") == ["one\r\n", "two", ""]
expect pieces("--b\n--bb\n --b\n--b--x\n--b--\n--b\nlate") == ["--bb\n --b\n--b--x"]
expect split("--b\none\n--b\ntw", "b") is Split { is_closed: false, pieces: [_, _], .. }
expect split("--b--\n", "b") fails :no_parts
expect split("--c\none\n--c--\n", "b") fails :no_parts
expect split("--\none\n----\n", "") fails :no_parts
