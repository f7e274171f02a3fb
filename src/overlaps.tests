table Letter | text: Str {
  a          | "a"
  b          | "b"
  digit      | "1"
}

type Word = List<Letter> where 1 <= it.size <= 4
type Words = List<Word> where it.size <= 6

fn joined(letters: [Letter]) -> Text { letters.map(letter => letter.text).join("") }

fn splits_word(text: Str, at: Int, bounds: Bounds) -> Bool {
  if bounds is :anywhere or not (0 < at < text.size) { return false }

  (text[at - 1].is_letter() and text[at].is_letter())
    or (bounds is :words and text[at - 1].is_digit() and text[at].is_digit())
}

test "the matches are those of a plain search" (
  drawn: Words,
  letters: List<Letter>,
  bounds: Bounds,
) {
  texts = Set.of(drawn.map(word => joined(word))).keys()
  text = joined(letters)
  var all_matches = List<Match<Int>>(), longest = List<Match<Int>>()
  for end in 1..=text.size {
    for start in 0..end {
      value = texts.find_where(needle => needle == text[start..end]) else continue
      if splits_word(text, start, bounds) or splits_word(text, end, bounds) { continue }
      found = Match { span: Span { start, end }, value }
      all_matches.push(found)
      if longest.last()?.span.end != end { longest.push(found) }
    }
  }

  finder = OverlapFinder.new(matching.needles(texts), bounds)
  expect finder.longest_matches(text) == longest

  var odd = all_matches.filter(found => found.value % 2 == 1)
  odd.dedup_by(found => found.span.end)
  expect finder.longest_where(text, found => found.value % 2 == 1) == odd

  var passed = List<Match<Int>>()
  finder.each_match(text, found => passed.push(found))
  expect passed == all_matches
}
