// Recognizes where a file or a PGP block is encoded in a text. No search can see into one, and nor
// can a person who reads the text.
import ./traced { Span }

const type_ends = ascii_set(" ,:")
const header_ends = ascii_set(",:")

const base64_bytes =
  ascii_set_where(byte => byte.is_letter() or byte.is_digit() or byte is '+' | '/')

const wrapped_bytes = ascii_set_where(byte => base64_bytes.has(byte) or byte is '=' | ' ')
const openers = ascii_set("\"'(<")
const closers = ascii_set("\"')>")

// Hardly a word is this long, and no program wraps base64 in shorter lines.
const min_line_size = 20

pub fn begins_in(folded_line: Str) -> Bool {
  folded_line.contains("-----begin pgp ")
    or folded_line.split_text("data:").list()[1..].any(rest => is_base64_type(rest))
    or folded_line.split('>').any(piece => is_uuencode_start(piece.trim()))
}

fn is_base64_type(after_scheme: Str) -> Bool {
  after_scheme[..after_scheme.find_in(type_ends) else after_scheme.size].ends_with(";base64")
}

// Returns where a reading has the base64 of each data: link.
pub fn base64_in(reading: Str) -> List<Span> {
  var spans = List<Span>()
  for link in reading.bytes.find_all_bytes("data:") {
    header = reading[link + "data:".size..]
    size = header.find_in_or_end(header_ends)
    if header.get(size) != ',' or not header[..size].replace(" ", "").ends_with(";base64") {
      continue
    }

    // In quotes or brackets it may be wrapped anywhere, and a reading has a space for each break.
    start = link + "data:".size + size + 1
    end = reading.skip(start, wrapped_bytes)
    is_enclosed = reading.bytes[..link].trim_end().last() is some(before)
      and openers.has(before)
      and reading.get(end) is some(after)
      and closers.has(after)
    spans.push(Span { start, end: if is_enclosed { end } else { base64_end(reading, start) } })
  }

  spans
}

// Otherwise it goes on through the words that are as long as a line. A shorter one is its last line
// if it makes up the last four characters, and is neither a plain word nor a number.
fn base64_end(reading: [u8], start: Int) -> Int {
  var end = reading.skip(start, base64_bytes), size = end - start
  while reading.get(end) == ' ' {
    word = reading[end + 1..reading.skip(reading.skip(end + 1, base64_bytes), "=")]
    size += word.size
    is_mixed = word.any(byte => byte.is_letter()) and not word.all(byte => byte.is_letter())
    if word.size >= min_line_size or (is_mixed and size % 4 == 0) { end += 1 + word.size }
    if word.size < min_line_size or word.ends_with("=") { break }
  }

  end
}

// The line has the file's permissions in octal, and then its name.
fn is_uuencode_start(text: Str) -> Bool {
  rest = text.strip_prefix("begin ") else text.strip_prefix("begin-base64 ") else return false
  (mode, some(_)) = rest.cut(' ') else return false
  mode.size >= 3 and mode.parse_digits(8) is some(bits) and bits <= 0o777
}
