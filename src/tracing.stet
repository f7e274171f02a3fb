// Makes the readings that `spelling` makes, more slowly, so that what's found in one can be traced
// to the source. The search doesn't use this, so it can tell if the redaction has missed anything.
import html
import unicode
import extra/mime
import ./hyphens
import ./quotes
import ./spelling
import ./traced { Rewriter, Span, Traced }

const spaces = ascii_set(" \t\n\r\u{b}\u{c}")
const blanks = ascii_set(" \t\r\u{c}")

// Returns the folded text, and then what it says as each layer of escapes is decoded.
pub fn readings(source: Traced) -> List<Traced> {
  var forms = List<Traced>(), layer = copy source
  add_forms(source, edit forms)
  for _ in 0..spelling.max_layers {
    inner = percent_decoded(unescaped(words_decoded(layer), :for_details))
    if inner.text == layer.text { break }
    add_forms(inner, edit forms)
    layer = inner
  }

  forms
}

fn add_forms(layer: Traced, edit forms: List<Traced>) {
  forms.push(folded(layer))

  marks = quotes.marks_in(layer.text)
  if marks.is_empty() { return }

  var out = Rewriter(layer)
  for span in marks { out.replace(span.start, span.end, "") }
  forms.push(folded(out.finish()))
}

// Returns where the source has its quote marks, as they are or as entities.
pub fn quote_marks(source: Traced) -> List<Span> {
  decoded = unescaped(source, :for_details)
  quotes.marks_in(decoded.text).map(span => decoded.source_span(span))
}

fn folded(source: Traced) -> Traced {
  if source.text.is_ascii() { return single_spaced(source).lower_ascii() }
  single_spaced(normalized(visible(source))).lower_ascii()
}

fn visible(source: Traced) -> Traced {
  var out = Rewriter(source)
  for (at, char) in unicode.char_indices(source.text) {
    if unicode.is_default_ignorable(char) { out.replace(at, at + char.utf8_size(), "") }
  }

  out.finish()
}

// A letter is taken with its accents. Few are different, so each is worked out once.
fn normalized(source: Traced) -> Traced {
  var out = Rewriter(source), known = Map<Text, Text>(), at = 0
  for letter in unicode.graphemes(source.text) {
    if not letter.is_ascii() {
      normal = known.get_or_insert_by(letter, () => {
        if unicode.trim(letter).is_empty() { " " } else { spelling.normalized(letter) }
      })

      if normal != letter { out.replace(at, at + letter.size, normal) }
    }

    at += letter.size
  }

  out.finish()
}

fn single_spaced(source: Traced) -> Traced {
  text = source.text
  source.replace_runs(spaces, spaces, at => {
    if text[at] == ' ' and text.skip(at, spaces) == at + 1 { return none }
    if hyphens.is_break(text, at) { "\n" } else { " " }
  })
}

fn words_decoded(source: Traced) -> Traced {
  text = source.text
  var out = Rewriter(source), at = 0
  while text[at..].find_bytes("=?") is some(distance) {
    start = at + distance
    words = adjacent_words(text, start)
    end = words.last()?.end else {
      at = start + 1
      continue
    }

    // A character may be split between two words, and then they only mean something together.
    together = mime.decode_header_text(text[start..end])
    at = start
    if words.map(word => word.decoded).join("") == together {
      for word in words {
        out.replace(at, word.start, "")
        out.replace(word.start, word.end, word.decoded)
        at = word.end
      }
    } else {
      out.replace(start, end, together)
      at = end
    }
  }

  out.finish()
}

data EncodedWord { start: Int, end: Int, decoded: Text }

// Returns the encoded words from `start` on that have only blanks between them.
fn adjacent_words(text: Str, start: Int) -> List<EncodedWord> {
  var words = List<EncodedWord>(), at = start
  while encoded_word_at(text, at) is some(word) {
    at = text.skip(word.end, blanks)
    words.push(word)
  }

  words
}

// One is written =?charset?encoding?text?=
fn encoded_word_at(text: Str, start: Int) -> EncodedWord? {
  if not text[start..].starts_with("=?") { return none }

  var at = start + 2
  for _ in 0..3 { at += (try text[at..].find('?')) + 1 }
  if text.get(at) != '=' { return none }

  written = text[start..at + 1]
  decoded = mime.decode_header_text(written)
  if decoded == written { none } else { EncodedWord { start, end: at + 1, decoded } }
}

// Which HTML entities are decoded. A detail mustn't hide behind any that a page would show. A
// mention is replaced exactly, so there a link's "&copy=1" is no entity, as in an attribute. Nor is
// one of two characters, since the source has no place between them.
pub type Entities = for_details | for_mentions

pub fn unescaped(source: Traced, entities: Entities) -> Traced {
  var out = Rewriter(source)
  decode_entities(source.text, from: 0, entities, edit out)
  out.finish()
}

pub fn decode_entities(text: Str, from: Int, entities: Entities, edit out: Rewriter) {
  is_exact = entities is :for_mentions
  var at = from
  while text[at..].find('&') is some(distance) {
    start = at + distance
    at = start + 1
    (decoded, size) = html.parse_reference(text[at..], in_attribute: is_exact) else continue
    if is_exact and decoded.char_count() != 1 { continue }
    at += size
    out.replace(start, at, decoded)
  }
}

fn percent_decoded(source: Traced) -> Traced {
  text = source.text
  var out = Rewriter(source), at = 0
  while text[at..].find('%') is some(distance) {
    start = at + distance
    bytes = escaped_bytes(text, start)
    if bytes.is_empty() {
      at = start + 1
      continue
    }

    (char, size) = bytes.decode_char(0) else ('\u{fffd}', 1)
    at = start + 3 * size
    out.replace(start, at, "{char}")
  }

  out.finish()
}

// Returns what the percent escapes from `start` on stand for, as far as one character could reach.
fn escaped_bytes(text: [u8], start: Int) -> List<u8> {
  var bytes = List<u8>(), at = start
  while bytes.size < 4
      and text.get(at) == '%'
      and text.slice(at + 1, at + 3)?.parse_digits(16) is some(code) {
    bytes.push(u8(code))
    at += 3
  }

  bytes
}
