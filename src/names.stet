// Picks out the names of people from an address field, however a mail program has dressed them up.
import unicode
import extra/mime
import ./spelling

const separators = ascii_set(" ,()[]<>")
const marks = ascii_set("\"' ,")

// Returns the name that a mailbox is shown by, which may be all that it has. A lone word could be a
// local address, such as root, so it only counts for the sender.
pub fn shown(mailbox: mime.Mailbox, is_sender: Bool) -> Text {
  if not mailbox.name.is_empty() { return mailbox.name }

  text = mime.decode_header_text(mailbox.address)
  is_name = if text.has(' ') { not text.contains("\"@") } else { is_sender and not text.has('@') }
  if is_name { text } else { "" }
}

// Returns each comment that follows an address, as in jd@acme.example (Jane Doe). The library's
// parser drops them.
pub fn in_comments(value: Str) -> List<Text> {
  var found = List<Text>(), depth = 0, start = 0, follows_address = false
  for at, byte in value.bytes {
    match byte {
      '(' => {
        if depth == 0 { start = at + 1 }
        depth += 1
      }
      ')' if depth > 0 => {
        depth -= 1
        if depth == 0 and follows_address { found.push(value[start..at]) }
      }
      '@' if depth == 0 => follows_address = true
      ',' | ';' if depth == 0 => follows_address = false
      else => {}
    }
  }

  found
}

// Returns the ways in which a text may give the whole name.
pub fn whole(shown_name: Str) -> List<Text> {
  name = bare(spelling.folded(shown_name))
  var forms: List<Text> = [name]
  if name.cut(',') is (family, some(given)) { forms.push("{given} {family}") }
  if not shown_name.has('@') { forms.push(shown_name) }
  forms
}

// Returns the name without quotes, notes in brackets, or what an address or a mailing list adds.
fn bare(name: Str) -> Text {
  var outside = "", depth = 0
  for char in name.chars {
    if char is '(' | '[' | '<' { depth += 1 }
    outside.push_char(if depth == 0 { char } else { ' ' })
    if char is ')' | ']' | '>' and depth > 0 { depth -= 1 }
  }

  all_words = outside.words().list()
  end = all_words.find_where(word => word.has('@') or word == "via") else all_words.size
  "{all_words[..end].join(" ").trim_chars(marks)}"
}

// Returns each word of the name, apart from initials and addresses.
pub fn words(shown_name: Str) -> List<Text> {
  var found = List<Text>()
  for run in spelling.folded(shown_name).split_in(separators) {
    if run.has('@') { continue }
    for piece in unicode.split_where(run, char => ends_word(char)) {
      word = piece.trim_chars(marks)
      if word.char_count() > 1 { found.push(word) }
    }
  }

  found
}

fn ends_word(char: Char) -> Bool { char != '\'' and unicode.is_punctuation_or_symbol(char) }

expect in_comments("A (b) <c@d> (E (f)), (g) h@i (J) (k") == ["E (f)", "J"]
expect bare("\"'doe, (it) jane' via staff\"") == "doe, jane"
expect words("'Ann-Marie' J. O’Brien(a.b@c)") == ["ann", "marie", "o'brien"]
