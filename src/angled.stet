// Finds the details that have a word that begins with ">". Once a reply has wrapped one there, that
// can't be told from a quote mark. So the other words may have any ">" between them, but not none.
import ./overlaps { Bounds, OverlapFinder }
import ./traced { Rewriter, Span, Traced }

pub type AngledFinder { details: List<Text>, finder: OverlapFinder }

const marks = ascii_set("> ")

// `details` are folded by `spelling`, and may be of any kind.
pub fn AngledFinder.new(details: [Text], bounds: Bounds) -> AngledFinder {
  angled =
    details.filter(detail => " {detail}".contains(" >") and detail.skip(0, marks) < detail.size)
  needles = angled.map(detail => "{without_marks(detail).text.trim()}")
  AngledFinder { details: angled, finder: OverlapFinder.new(needles, bounds) }
}

pub fn AngledFinder.each_in(self, reading: Str, visit: fn(Str, Span)) {
  if @details.is_empty() or not reading.has('>') { return }

  bare = without_marks(reading)
  for found in @finder.longest_matches(bare.text) {
    span = bare.source_span(Span { start: found.start, end: found.end })
    detail = @details[found.term]
    if has_mark(reading, span, detail) { visit(detail, span) }
  }
}

// A mark beside the words only counts where the detail has one as a word of its own.
fn has_mark(reading: Str, span: Span, detail: Str) -> Bool {
  reading[span.start..span.end].has('>')
    or (detail.trim_start_chars(">").starts_with(" ")
      and reading[..span.start].trim_end().ends_with(">"))
    or (detail.trim_end_chars(">").ends_with(" ") and reading[span.end..].starts_with(" >"))
}

fn without_marks(text: Str) -> Traced {
  source = Traced.of(text)
  var out = Rewriter(source), at = 0
  while text[at..].find('>') is some(distance) {
    start = at + distance
    at = start + 1
    if start == 0 or text[start - 1] == ' ' {
      at = text.skip(start, marks)
      out.replace(start, at, "")
    }
  }

  out.finish()
}

test "the words need a > between them" {
  text = "a b, a> b, a > >b, c > d, xa > b"
  var found = List<Text>()
  finder = AngledFinder.new(["a > b", "c d", "> >"], :ascii_words)
  finder.each_in(text, (detail, span) => found.push("{text[span.start..span.end]}: {detail}"))
  expect found == ["a > >b: a > b"]
}
