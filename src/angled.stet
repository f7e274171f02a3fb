// Finds the details that have a word that begins with ">". Once a reply has wrapped one there, that
// can't be told from a quote mark. So the other words may have any ">" between them, but not none.
import ./matching { Match, Needle }
import ./overlaps { OverlapFinder }
import ./traced { Span, Traced }
import ./word_ends { Bounds }

// `finder` has each of `needles` without its marks, by its position there.
pub type AngledFinder { needles: List<Needle>, finder: OverlapFinder }

const marks = ascii_set("> ")

// The needles are folded by `spelling`. Those that have no such word are left out.
pub fn AngledFinder.new(needles: [Needle], bounds: Bounds) -> AngledFinder {
  angled = needles.filter(needle => is_angled(needle.text))
  bare = angled.map(needle => "{without_marks(needle.text).text.trim()}")
  AngledFinder { needles: angled, finder: OverlapFinder.new(matching.needles(bare), bounds) }
}

fn is_angled(detail: Str) -> Bool {
  " {detail}".contains(" >") and detail.skip(0, marks) < detail.size
}

pub fn AngledFinder.matches(self, reading: Str) -> List<Match<Int>> {
  if @needles.is_empty() or not reading.has('>') { return [] }

  bare = without_marks(reading)
  @finder.longest_matches(bare.text).filter_map(found => {
    span = bare.source_span(found.span)
    needle = @needles[found.value]
    if has_mark(reading, span, needle.text) { Match { span, value: needle.key } } else { none }
  })
}

// A mark beside the words only counts where the detail has one as a word of its own.
fn has_mark(reading: Str, span: Span, detail: Str) -> Bool {
  span.within(reading).has('>')
    or (detail.trim_start_chars(">").starts_with(" ")
      and reading[..span.start].trim_end().ends_with(">"))
    or (detail.trim_end_chars(">").ends_with(" ") and reading[span.end..].starts_with(" >"))
}

// A ">" inside a word, or at its end, is no mark.
fn without_marks(text: Str) -> Traced {
  Traced.of(text)
    .replace_runs(">", marks, at => if at == 0 or text[at - 1] == ' ' { "" } else { none })
}

test "the words need a > between them" {
  text = "a b, a> b, a > >b, c > d, xa > b"
  finder = AngledFinder.new(matching.needles(["a > b", "c d", "> >"]), :ascii_words)
  expect finder.matches(text) is [found]
    and found.span.within(text) == "a > >b"
    and found.value == 0
}
