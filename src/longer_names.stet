// Finds the names and IDs that have another inside them, however a text splits or spells them. The
// inner one is no mention there. This sees more than the search does, since a hard break inside a
// word puts a mention in doubt too.
import ./cover { Cover }
import ./display
import ./matching
import ./overlaps { OverlapFinder }
import ./spelling { Markup }
import ./traced { Span, Traced }
import ./tracing
import ./word_ends

// `names` are folded by `spelling`. `inner` has those that are inside another, without their gaps.
pub type LongerNames { names: Set<Text>, inner: Set<Text>, finder: OverlapFinder }

const gaps = ascii_set(" \n>")
const splitters = ascii_set("\n<")

pub fn LongerNames.new(originals: [Text]) -> LongerNames {
  names = Set.of(originals.map(original => spelling.folded(original)))
  bare = Set.of(names.map(name => gapless(name))).keys().filter(text => not text.is_empty())
  all = OverlapFinder.new(matching.needles(bare), :anywhere)
  var inner = Set<Text>(), longer = Set<Text>()
  for outer in bare {
    // Any shorter one that ends in the same place is found inside the longest.
    for found in all.longest_where(outer, each => each.span.size() < outer.size) {
      inner.add(bare[found.value])
      longer.add(outer)
    }
  }

  finder = OverlapFinder.new(matching.needles(longer.keys()), :anywhere)
  LongerNames { names, inner, finder }
}

// Few names are, and `find_in` is slow.
pub fn LongerNames.is_inside_one(self, original: Str) -> Bool {
  not @inner.is_empty() and @inner.has(gapless(spelling.folded(original)))
}

pub fn LongerNames.find_in(self, source: Str, markup: Markup) -> Cover {
  var spans = List<Span>()
  for view in [Traced.of(source)] + display.all_of(source, markup).map(page => page.shown) {
    for reading in tracing.readings(view) { spans += @in_reading(reading, source) }
  }

  Cover.new(spans)
}

fn LongerNames.in_reading(self, reading: Traced, source: Str) -> List<Span> {
  joined = without_gaps(reading.text)
  @finder
    .longest_where(joined.text, found => @is_name(reading, joined.source_span(found.span), source))
    .map(found => reading.source_span(joined.source_span(found.span)))
}

// Where nothing splits it, it has to have just a name's own spaces.
fn LongerNames.is_name(self, reading: Traced, span: Span, source: Str) -> Bool {
  if word_ends.crosses(reading.text, span.start) or word_ends.crosses(reading.text, span.end) {
    return false
  }

  written = span.within(reading.text)
  @names.has(written)
    or written.has('\n')
    or reading.source_span(span).within(source).find_in(splitters) is not none
}

fn gapless(name: Str) -> Text { without_gaps(name).text }

fn without_gaps(text: Str) -> Traced { Traced.of(text).replace_runs(gaps, gaps, _ => "") }
