// Recognizes where a file or a PGP block is encoded in a text. No search can see into one, and nor
// can a person who reads the text.

const type_ends = ascii_set(" ,:")

pub fn begins_in(folded_line: Str) -> Bool {
  folded_line.contains("-----begin pgp ")
    or folded_line.split_text("data:").list()[1..].any(rest => is_base64_type(rest))
    or folded_line.split('>').any(piece => is_uuencode_start(piece.trim()))
}

fn is_base64_type(after_scheme: Str) -> Bool {
  after_scheme[..after_scheme.find_in(type_ends) else after_scheme.size].ends_with(";base64")
}

// The line has the file's permissions in octal, and then its name.
fn is_uuencode_start(text: Str) -> Bool {
  rest = text.strip_prefix("begin ") else text.strip_prefix("begin-base64 ") else return false
  (mode, some(_)) = rest.cut(' ') else return false
  mode.size >= 3 and mode.parse_digits(8) is some(bits) and bits <= 0o777
}
