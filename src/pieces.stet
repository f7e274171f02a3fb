// Tells which details are only a piece of something longer, as a reader sees the text. Redacting
// one would spoil the evidence, and show what its placeholder hides.
import ./blocks
import ./cover { Cover }
import ./runs
import ./traced { Span, Traced }

// Each is a last reading, which has no escapes left. `decoded` is the source's own, and `shown` has
// those of its displays.
pub type Pieces { source: Str, decoded: Traced, shown: List<Traced> = [] }

pub fn Pieces.new(source: Str, take readings: List<Traced>) -> Pieces {
  Pieces { source, decoded: last_of(readings) }
}

pub fn Pieces.add_shown(edit self, take readings: List<Traced>) { @shown.push(last_of(readings)) }

fn last_of(take readings: List<Traced>) -> Traced {
  readings.pop() else panic("a text has at least one reading")
}

// Returns where the source has the base64 of its data: links.
pub fn Pieces.base64(self) -> Cover {
  var spans = base64_in(@decoded)
  for reading in @shown { spans += base64_in(reading) }
  Cover.new(spans)
}

fn base64_in(reading: Traced) -> List<Span> {
  blocks.base64_in(reading.text).map(span => reading.source_span(span))
}

// A reading may have a whole word where its escapes or its tags hide the rest, as in Ma&ntilde;ana.
pub fn Pieces.is_in_word(self, span: Span) -> Bool {
  is_in_escape = every at in span.start..span.end { @decoded.offset_of(at) is none }
  is_in_escape or @runs_on(@decoded, span) or @shown.any(reading => @runs_on(reading, span))
}

fn Pieces.runs_on(self, reading: Traced, span: Span) -> Bool {
  [span.start, span.end].any(edge => {
    reading.offset_of(edge) is some(at)
      and runs.crosses(reading.text, at)
      and not @has_picture_at(reading, at)
  })
}

// A picture has no text, but a reader sees it between the letters.
fn Pieces.has_picture_at(self, reading: Traced, at: Int) -> Bool {
  before = reading.source_span(Span { start: at - 1, end: at })
  hidden = @source.slice(before.end, reading.source_offset(at)) else return false
  hidden.lower_ascii().contains("<img")
}
