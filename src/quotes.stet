// Recognizes the quote marks that begin the lines of a reply.
import unicode
import ./traced { Span }

const line_ends = ascii_set("\n\r")

fn is_mark(char: Char) -> Bool { char is '>' | '\u{ff1e}' }
fn is_blank(char: Char) -> Bool { char.is_space() or unicode.is_default_ignorable(char) }

// Returns each run of marks, with its blanks and any lines that have no more.
// The first line's are left out, since they can't be inside a detail.
pub fn marks_in(text: Str) -> List<Span> {
  var marks = List<Span>(), at = 0
  while text[at..].find_in(line_ends) is some(distance) {
    start = at + distance + 1
    (run, _) = unicode.split_prefix_where(text[start..], char => is_mark(char) or is_blank(char))
    at = start + run.size
    if run.chars.any(char => is_mark(char)) { marks.push(Span { start, end: at }) }
  }

  marks
}

// What a line of flowed text is taken to begin with: just the marks that RFC 3676 allows, as in
// ">> ", or any, as in "> > ".
pub type Flowed = strict | loose

pub fn Flowed.unquoted(self, line: Str) -> Str {
  rest = match self {
    :strict => line.trim_start_chars(">")
    :loose => {
      (run, _) = unicode.split_prefix_where(line, char => is_mark(char) or is_blank(char))
      line[unicode.split_suffix_where(run, char => is_blank(char)).0.size..]
    }
  }

  rest.trim_prefix(" ")
}

pub fn has_loose_marks(text: Str) -> Bool {
  text.split('\n').any(line => Flowed.loose.unquoted(line) != Flowed.strict.unquoted(line))
}

// Follows the text of an HTML page, to tell where a mark begins a line that a tag has begun.
pub data ShownLine { is_empty: Bool = true, text: Text = "" }

// Returns whether this text gives the line its first mark. Only then, or after a hyphen, may the
// tag be read as a line break: encoded words are joined across a space, but not across a break.
pub fn ShownLine.add(edit self, text: Str) -> Bool {
  @text.add(text)
  if not @is_empty { return false }

  (_, rest) = unicode.split_prefix_where(text, char => is_blank(char))
  (first, _) = rest.decode_char(0) else return false
  @is_empty = false
  is_mark(first) or rest.starts_with("&gt;")
}

test "marks are only found at the start of a line" {
  text = "> a > b\n \u{200b}>\t> c\n d\r>\n\n\u{ff1e}e"
  expect marks_in(text).map(span => "{span.within(text)}") == [" \u{200b}>\t> ", ">\n\n\u{ff1e}"]
}
