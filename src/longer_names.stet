// Finds the names and IDs that have another inside them, however a text splits or spells them. The
// inner one is no mention there. This sees more than the search does, since a hard break inside a
// word puts a mention in doubt too.
import ./cover { Cover }
import ./display
import ./finder { Match }
import ./overlaps { OverlapFinder }
import ./runs
import ./spelling { Markup }
import ./traced { Rewriter, Span, Traced }
import ./tracing

// `names` are folded by `spelling`. `inner` has those that are inside another, without their gaps.
pub type LongerNames { names: Set<Text>, inner: Set<Text>, finder: OverlapFinder }

const gaps = ascii_set(" \n>")
const splitters = ascii_set("\n<")

pub fn LongerNames.new(originals: [Text]) -> LongerNames {
  names = Set.of(originals.map(original => spelling.folded(original)))
  needles = Set.of(names.map(name => needle(name))).keys().filter(text => not text.is_empty())
  all = OverlapFinder.new(needles, :anywhere)
  var inner = Set<Text>(), longer = Set<Text>()
  for outer in needles {
    // Any shorter one that ends in the same place is found inside the longest.
    for found in all.longest_where(outer, each => each.end - each.start < outer.size) {
      inner.add(needles[found.term])
      longer.add(outer)
    }
  }

  LongerNames { names, inner, finder: OverlapFinder.new(longer.keys(), :anywhere) }
}

// Few names are, and `find_in` is slow.
pub fn LongerNames.is_inside_one(self, original: Str) -> Bool {
  not @inner.is_empty() and @inner.has(needle(spelling.folded(original)))
}

pub fn LongerNames.find_in(self, source: Str, markup: Markup) -> Cover {
  var spans = List<Span>()
  for view in [Traced.of(source)] + display.all_of(source, markup).map(page => page.shown) {
    for reading in tracing.readings(view) { spans += @in_reading(reading, source) }
  }

  Cover.new(spans)
}

fn LongerNames.in_reading(self, reading: Traced, source: Str) -> List<Span> {
  joined = without_gaps(reading.text)
  @finder
    .longest_where(joined.text, found => @is_name(reading, span_in(joined, found), source))
    .map(found => reading.source_span(span_in(joined, found)))
}

fn span_in(joined: Traced, found: Match) -> Span {
  joined.source_span(Span { start: found.start, end: found.end })
}

// Where nothing splits it, it has to have just a name's own spaces.
fn LongerNames.is_name(self, reading: Traced, span: Span, source: Str) -> Bool {
  if runs.crosses(reading.text, span.start) or runs.crosses(reading.text, span.end) { return false }

  written = reading.text[span.start..span.end]
  in_source = reading.source_span(span)
  @names.has(written)
    or written.has('\n')
    or source[in_source.start..in_source.end].find_in(splitters) is not none
}

fn needle(name: Str) -> Text { without_gaps(name).text }

fn without_gaps(text: Str) -> Traced {
  source = Traced.of(text)
  var out = Rewriter(source), at = 0
  while text[at..].find_in(gaps) is some(distance) {
    start = at + distance
    at = text.skip(start, gaps)
    out.replace(start, at, "")
  }

  out.finish()
}
