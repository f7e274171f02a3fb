table Letter | text: Str {
  a          | "a"
  b          | "b"
  digit      | "1"
}

type Term = List<Letter> where 1 <= it.size <= 4
type Terms = List<Term> where it.size <= 6

fn joined(letters: [Letter]) -> Text { letters.map(letter => letter.text).join("") }

fn splits_word(text: Str, at: Int, bounds: Bounds) -> Bool {
  if bounds is :anywhere or not (0 < at < text.size) { return false }

  (text[at - 1].is_letter() and text[at].is_letter())
    or (bounds is :words and text[at - 1].is_digit() and text[at].is_digit())
}

test "the matches are those of a plain search" (
  drawn: Terms,
  letters: List<Letter>,
  bounds: Bounds,
) {
  terms = Set.of(drawn.map(term => joined(term))).keys()
  text = joined(letters)
  var all_matches = List<Match>(), longest = List<Match>()
  for end in 1..=text.size {
    for start in 0..end {
      term = terms.find_where(term => term == text[start..end]) else continue
      if splits_word(text, start, bounds) or splits_word(text, end, bounds) { continue }
      all_matches.push(Match { start, end, term })
      if longest.last()?.end != end { longest.push(Match { start, end, term }) }
    }
  }

  finder = OverlapFinder.new(terms, bounds)
  expect finder.longest_matches(text) == longest

  var odd = all_matches.filter(found => found.term % 2 == 1)
  odd.dedup_by(found => found.end)
  expect finder.longest_where(text, found => found.term % 2 == 1) == odd

  var passed = List<Match>()
  finder.each_match(text, found => passed.push(found))
  expect passed == all_matches
}
