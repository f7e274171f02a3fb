// Picks out whatever is shaped like an email address.
import unicode

const leading_marks = ascii_set(".'-_%+")
const trailing_marks = ascii_set(".-")
const literal_bytes = ascii_set("0123456789abcdefABCDEF.:IPipv")

pub fn find_all(text: Str) -> List<Text> {
  var found = List<Text>()
  each_in(text, (start, end) => found.push(text[start..end]))
  found
}

// Passes where each address starts and ends.
pub fn each_in(text: Str, visit: fn(Int, Int)) {
  if not text.has('@') { return }

  pieces = text.split('@').list()
  var at = pieces[0].size
  for index in 1..pieces.size {
    (_, before) = unicode.split_suffix_where(pieces[index - 1], char => is_local_char(char))
    local = before.trim_start_chars(leading_marks)
    domain = domain_at_start(pieces[index])
    if not local.is_empty() and not domain.is_empty() {
      visit(at - local.size, at + 1 + domain.size)
    }

    at += 1 + pieces[index].size
  }
}

// A domain is a name, or an IP address in brackets.
fn domain_at_start(text: Str) -> Str {
  if text.starts_with("[") {
    end = text.skip(1, literal_bytes)
    if end > 1 and text.get(end) == ']' { return text[..end + 1] }
  }

  unicode.split_prefix_where(text, char => is_domain_char(char)).0.trim_end_chars(trailing_marks)
}

fn is_domain_char(char: Char) -> Bool {
  unicode.is_letter(char) or char.is_digit() or char is '.' | '-'
}

// "=" is left out for the sake of fields that have smtp.mailfrom=jane@example.com in them.
fn is_local_char(char: Char) -> Bool { is_domain_char(char) or char is '_' | '%' | '+' | '\'' }

expect find_all("for <a.b+c@d.example>; mailfrom=o'e@pc, 'zoë@ü.example'.")
  == ["a.b+c@d.example", "o'e@pc", "zoë@ü.example"]

expect find_all("<a@[10.0.0.1]> b@[IPv6:2001:db8::1].") == ["a@[10.0.0.1]", "b@[IPv6:2001:db8::1]"]
expect find_all("@a b@ @@ c @ d e@[] f@[1 g@[at]").is_empty()
