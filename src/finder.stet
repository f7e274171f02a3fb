// Finds many terms in one pass over a text, whatever the case of their ASCII letters.
import extra/multi_search { StreamSearch, StreamSearcher }

// The library's stream searcher is the one whose memory stays small for terms from untrusted input.
pub type Finder { searcher: StreamSearcher, search: StreamSearch, sizes: List<Size> }

// `term` is a position in the list of terms.
pub data Match { start: Int, end: Int, term: Int }

pub fn Finder.new(terms: [Text]) -> Finder {
  require terms.all(term => not term.is_empty())

  needles = terms.map(term => term.lower_ascii())
  searcher = multi_search.compile_stream(needles.map(needle => needle.bytes))
    else panic("the terms add up to more than 4 GB")
  search = searcher.start(List.filled(terms.size, true))
  Finder { searcher, search, sizes: terms.map(term => term.size) }
}

// Returns matches that don't overlap, in order. The longest is taken where several begin together.
pub fn Finder.matches(edit self, text: Str) -> List<Match> {
  var found = List<Match>(), skipped = List<u8>(), end = 0
  @search.push(text.lower_ascii())
  @search.finish()
  while @search.next(@searcher, edit skipped) is some(term) {
    start = end + skipped.size
    end = start + @sizes[term]
    found.push(Match { start, end, term })
    skipped.clear()
  }

  found
}

test "one finder serves many texts" {
  var finder = Finder.new(["ab", "aBc"])
  expect finder.matches("é Abc ab")
    == [Match { start: 3, end: 6, term: 1 }, Match { start: 7, end: 9, term: 0 }]
  expect finder.matches("a").is_empty() and finder.matches("b").is_empty()

  var without_terms = Finder.new([])
  expect without_terms.matches("ab").is_empty()
}
