table Letter | text: Str {
  a          | "a"
  b          | "b"
  digit      | "1"
}

type Term = List<Letter> where 1 <= it.size <= 4
type Terms = List<Term> where it.size <= 6

fn joined(letters: [Letter]) -> Text { letters.map(letter => letter.text).join("") }

fn splits_word(text: Str, at: Int) -> Bool {
  0 < at < text.size and text[at - 1].is_letter() and text[at].is_letter()
}

test "the matches are those of a plain search" (
  drawn: Terms,
  letters: List<Letter>,
  needs_whole_word: Bool,
) {
  terms = Set.of(drawn.map(term => joined(term))).keys()
  text = joined(letters)
  var all_matches = List<Match>(), longest = List<Match>()
  for end in 1..=text.size {
    for start in 0..end {
      term = terms.find_where(term => term == text[start..end]) else continue
      if needs_whole_word and (splits_word(text, start) or splits_word(text, end)) { continue }
      all_matches.push(Match { start, end, term })
      if longest.last()?.end != end { longest.push(Match { start, end, term }) }
    }
  }

  finder = OverlapFinder.new(terms, needs_whole_word)
  expect finder.longest_matches(text) == longest

  var passed = List<Match>()
  finder.each_match(text, found => passed.push(found))
  expect passed == all_matches
}
