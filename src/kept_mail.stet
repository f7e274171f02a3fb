// Recognizes an attachment that begins like a mail header. No rule can always tell mail from other
// files, so such a file is kept and listed.
import ./clean { Part }

const field_starts: List<Text> = ["from:", "received:"]
const blanks = ascii_set(" \t")
const line_ends = ascii_set("\r\n")
const blanks_and_line_ends = ascii_set(" \t\r\n")

// Whether there's such an attachment at any depth.
pub spec fn is_in(part: Part) -> Bool {
  match part.content {
    :file(file) => begins_like_mail(file.contents)
    :text(_) | :withheld(_) => false
    :forwarded(message) => is_in(message.body)
    :multipart(group) => any inner in group.parts { is_in(inner) }
  }
}

pub fn begins_like_mail(contents: [u8]) -> Bool {
  bytes = without_byte_order_mark(contents)
  has_mail_field(bytes)
    or has_mail_field(narrowed(bytes, low_byte: 0))
    or has_mail_field(narrowed(bytes, low_byte: 1))
}

fn without_byte_order_mark(contents: [u8]) -> [u8] {
  match contents {
    [0xef, 0xbb, 0xbf, ..] => contents[3..]
    [0xff, 0xfe, ..] | [0xfe, 0xff, ..] => contents[2..]
    else => contents
  }
}

// Returns UTF-16 with a byte for each unit, and "?" for those that don't fit in one.
fn narrowed(utf_16: [u8], low_byte: Int) -> List<u8> {
  List.filled_by(utf_16.size / 2, at => {
    if utf_16[2 * at + 1 - low_byte] == 0 { utf_16[2 * at + low_byte] } else { '?' }
  })
}

// A line of spaces is skipped at the start. Later it may be a fold, so it doesn't end the header.
fn has_mail_field(text: [u8]) -> Bool {
  var at = text[..text.skip(0, blanks_and_line_ends)].trim_end_chars(blanks).size
  while at < text.size {
    if field_starts.any(start => text[at..].starts_with_no_case_ascii(start)) { return true }

    end = at + text[at..].find_in_or_end(line_ends)
    at = text.skip(end, line_ends)
    if has_empty_line(text[end..at]) { return false }
  }

  false
}

// A file that was converted twice has CR CR LF, so a CR only ends a line where there's no LF.
fn has_empty_line(endings: [u8]) -> Bool {
  if endings.has('\n') { endings.count(byte => byte == '\n') > 1 } else { endings.size > 1 }
}
