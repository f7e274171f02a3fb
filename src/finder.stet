// Finds many needles in one pass over a text, whatever the case of their ASCII letters.
import extra/multi_search { StreamSearch, StreamSearcher }
import ./matching { Match, Needle }
import ./traced { Span }

// The library's stream searcher is the one whose memory stays small for needles from untrusted
// input.
pub type Finder { searcher: StreamSearcher, search: StreamSearch, needles: List<Needle> }

pub fn Finder.new(take needles: List<Needle>) -> Finder {
  require needles.all(needle => not needle.text.is_empty())

  texts = needles.map(needle => needle.text.lower_ascii())
  searcher = multi_search.compile_stream(texts.map(text => text.bytes))
    else panic("the needles add up to more than 4 GB")
  search = searcher.start(List.filled(needles.size, true))
  Finder { searcher, search, needles }
}

// Returns matches that don't overlap, in order. The longest is taken where several begin together.
pub fn Finder.matches(edit self, text: Str) -> List<Match<Int>> {
  var found = List<Match<Int>>(), skipped = List<u8>(), end = 0
  @search.push(text.lower_ascii())
  @search.finish()
  while @search.next(@searcher, edit skipped) is some(index) {
    needle = @needles[index]
    start = end + skipped.size
    end = start + needle.text.size
    found.push(Match { span: Span { start, end }, value: needle.key })
    skipped.clear()
  }

  found
}

test "one finder serves many texts" {
  var finder = Finder.new(matching.needles(["ab", "aBc"]))
  expect finder.matches("é Abc ab") == [
    Match { span: Span { start: 3, end: 6 }, value: 1 },
    Match { span: Span { start: 7, end: 9 }, value: 0 },
  ]
  expect finder.matches("a").is_empty() and finder.matches("b").is_empty()

  var without_needles = Finder.new([])
  expect without_needles.matches("ab").is_empty()
}
