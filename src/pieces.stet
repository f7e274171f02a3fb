// Tells which details are only a piece of something longer, as a reader sees the text. Redacting
// one would spoil the evidence, and show what its placeholder hides.
import ./blocks
import ./cover { Cover }
import ./traced { Span, Traced }
import ./word_ends

// Each is a last reading, which has no escapes left. `decoded` is the source's own, and `shown` has
// those of its displays.
pub type Pieces { source: Str, decoded: Traced, shown: List<Traced>, base64: Cover }

pub fn Pieces.new(source: Str, take decoded: Traced, take shown: List<Traced>) -> Pieces {
  base64 = Cover.new(base64_in(decoded) + shown.flat_map(reading => base64_in(reading)))
  Pieces { source, decoded, shown, base64 }
}

fn base64_in(reading: Traced) -> List<Span> {
  blocks.base64_in(reading.text).map(span => reading.source_span(span))
}

// Any detail can be a piece of a picture, but only one that `is_word` can be a piece of a word.
pub fn Pieces.has(self, span: Span, is_word: Bool) -> Bool {
  first_byte = Span { start: span.start, end: span.start + 1 }
  @base64.around(first_byte) is not none or (is_word and @is_in_word(span))
}

// A reading may have a whole word where its escapes or its tags hide the rest, as in Ma&ntilde;ana.
fn Pieces.is_in_word(self, span: Span) -> Bool {
  is_in_escape = every at in span.start..span.end { @decoded.offset_of(at) is none }
  is_in_escape or @runs_on(@decoded, span) or @shown.any(reading => @runs_on(reading, span))
}

fn Pieces.runs_on(self, reading: Traced, span: Span) -> Bool {
  [span.start, span.end].any(edge => {
    reading.offset_of(edge) is some(at)
      and word_ends.crosses(reading.text, at)
      and not @has_picture_at(reading, at)
  })
}

// A picture has no text, but a reader sees it between the letters.
fn Pieces.has_picture_at(self, reading: Traced, at: Int) -> Bool {
  before = reading.source_span(Span { start: at - 1, end: at })
  hidden = @source.slice(before.end, reading.source_offset(at)) else return false
  hidden.lower_ascii().contains("<img")
}
