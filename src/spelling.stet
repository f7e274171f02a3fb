// The forms in which text is searched, so that an address is found however it's spelled.
import html
import unicode
import extra/mime
import html/appearance
import ./clean { BodyFormat }
import ./hyphens
import ./quotes { Flowed, ShownLine }

// A link is escaped again by each mail filter that wraps it. Without a limit, a hostile text could
// take a pass for every two of its bytes.
pub const max_layers = 8

// Returns the text without differences of case, width, spacing, apostrophes or invisible
// characters.
pub fn folded(text: Str) -> Text {
  if text.is_ascii() { return text.lower_ascii().words().list().join(" ") }

  var visible = ""
  for char in text.chars {
    if not unicode.is_default_ignorable(char) { visible.push_char(char) }
  }

  unicode.words(normalized(visible)).join(" ")
}

pub fn normalized(text: Str) -> Text {
  unicode.nfkc(unicode.fold_full(unicode.nfkc(text))).replace("’", "'")
}

// Returns the folded text, and also what it says as each layer of escapes is decoded. All are
// needed, since decoding spoils an address that only seems to follow an escape, as in
// 50%abe@example.com.
pub fn readings(text: Str) -> List<Text> {
  var forms = List<Text>()
  add_forms(text, edit forms)
  if not may_have_escapes(text) { return forms }

  var layer = "{text}"
  for _ in 0..max_layers {
    inner = percent_decoded(html.unescape(mime.decode_header_text(layer)))
    if inner == layer { break }
    add_forms(inner, edit forms)
    layer = inner
  }

  forms
}

// A layer is read with its quote marks too, since a ">" that begins a line may be a detail's own.
fn add_forms(layer: Str, edit forms: List<Text>) {
  forms.push_unique(reading_of(layer))

  var unquoted = "", copied = 0
  for marks in quotes.marks_in(layer) {
    unquoted.add(layer[copied..marks.start])
    copied = marks.end
  }

  if copied > 0 { forms.push_unique(reading_of(unquoted + layer[copied..])) }
}

// A line break after a hyphen is kept, since it may be inside a word.
fn reading_of(text: Str) -> Text {
  pieces = hyphens.split(text)
  if pieces.size == 1 {
    folded(text)
  } else {
    "{pieces.map(piece => folded(piece)).join("\n").trim_end()}"
  }
}

fn may_have_escapes(text: Str) -> Bool { text.has('%') or text.has('&') or text.contains("=?") }

// Unlike the prelude's, this keeps a % that doesn't begin an escape.
fn percent_decoded(text: [u8]) -> Text {
  var out = List<u8>(), at = 0
  while at < text.size {
    if text[at] == '%' and text.slice(at + 1, at + 3)?.parse_digits(16) is some(code) {
      out.push(u8(code))
      at += 3
    } else {
      out.push(text[at])
      at += 1
    }
  }

  out.utf8_lossy()
}

// What can split a word in a text's source. Calendars and contact cards have folded lines.
pub type Markup = plain | soft_breaks | folded_lines | html

pub table markup_of(format: BodyFormat) -> Markup {
  :plain or :flowed => :plain
  :flowed_no_space  => :soft_breaks
  :html             => :html
}

// Returns the text as a mail program shows it, where its markup doesn't split a word.
pub fn displayed(text: Str, markup: Markup) -> Text {
  match markup {
    :plain => text
    :soft_breaks => without_soft_breaks(text, :strict)
    :folded_lines => text.replace("\r\n", "\n").replace("\n ", "").replace("\n\t", "")
    :html => without_tags(text, _ => "")
  }
}

// Whether `displayed` may leave out a line break that splits a detail, as one in a comment could.
pub fn hides_line_break(text: Str, markup: Markup) -> Bool {
  if markup is not :html { return markup is not :plain }

  var tokens = html.tokenizer(text), start = 0
  while tokens.next() is some(token) {
    if token is not :text(_) and text[start..tokens.position].has('\n') { return true }
    start = tokens.position
  }

  false
}

pub fn without_soft_breaks(text: Str, flowed: Flowed) -> Text {
  var out = ""
  for line in text.lines() {
    unquoted = flowed.unquoted(line)
    out.add(unquoted.strip_suffix(" ") else "{unquoted}\n")
  }

  out
}

// Returns the text of an HTML page, with a mark wherever a tag or a comment splits it.
pub fn between_tags(source: Str) -> Text { without_tags(source, _ => "|") }

// A reading of what an HTML page shows, and the offsets in it at which links end.
pub data LinkedReading { text: Text, link_ends: List<Int> }

// Decoding and folding move the text, so each end is carried through them as a NUL, and is then
// taken out. No body has one of its own.
pub fn linked_readings(page: Str) -> List<LinkedReading> {
  marked_page = without_tags(page, token => if ends_link(token) { "\0" } else { "" })
  var linked = List<LinkedReading>()
  for marked in take readings(marked_page) {
    var text = "", link_ends = List<Int>()
    for piece in marked.split('\0') {
      text.add(piece)
      link_ends.push(text.size)
    }

    _ = link_ends.pop()  // No link ends after the last piece.
    linked.push(LinkedReading { text, link_ends })
  }

  linked
}

pub fn ends_link(token: html.Token) -> Bool { token is :end(name) and name == "a" }

fn without_tags(source: Str, in_place_of: fn(html.Token) -> Text) -> Text {
  var out = "", line = ShownLine {}
  for token in html.tokenizer(source) {
    if token is :text(text) {
      if line.add(text) { out.push('\n') }
      out.add(text)
    } else {
      out.add(in_place_of(token))
    }

    if ends_line(token) {
      out.push_char(gap_after(line))
      line = ShownLine {}
    }
  }

  out
}

// Returns what the tag that ends a line is read as. A reading only keeps a break after a hyphen.
pub fn gap_after(line: ShownLine) -> Char {
  last_word = line.text.cut_last(' ').1 else line.text[..]
  ends_in_hyphen = if may_have_escapes(last_word) or last_word.contains("?=") {
    readings("{line.text}\n.").any(reading => reading.ends_with("\n."))
  } else {
    hyphens.ends_in_hyphen(line.text)
  }

  if ends_in_hyphen { '\n' } else { ' ' }
}

// The edge of a table's cell counts too.
pub fn ends_line(token: html.Token) -> Bool {
  match token {
    :start(tag) => appearance.separates_words(tag.name)
    :end(name) => appearance.separates_words(name)
    :text(_) | :comment(_) => false
  }
}

expect folded(" Jane\tDOE ") == "jane doe"
expect folded("Ja\u{200b}ne\u{ff20}ACME\u{a0}E\u{301}") == "jane@acme é"
expect readings("a&#64;b 5% c%40d =?utf-8?B?ZUBm?=").last() == "a@b 5% c@d e@f"
expect readings("50%abe@x").first() == "50%abe@x"

expect readings("a\n> b > c%0A%3Ed")
  == ["a > b > c%0a%3ed", "a b > c%0a%3ed", "a > b > c >d", "a b > c d"]

expect readings("A-\r\n> b- \nc\u{2011}\u{200b}\n\n d-\n")
  == ["a-\n> b- c\u{2010}\nd-", "a-\nb- c\u{2010}\nd-"]

expect displayed("> ja \n> ne\nx", :soft_breaks) == "jane\nx\n"
expect folded(displayed("<p>ja<b title='>'>n</b><!-- -->e</p>x<br>y", :html)) == "jane x y"
expect between_tags("a&#64;b<i title=c>d<!-- e -->f") == "a@b|d|f"

expect linked_readings("<a>A</a>&eacute;<a>b</a>")
  == [LinkedReading { text: "aéb", link_ends: [1, 4] }]
