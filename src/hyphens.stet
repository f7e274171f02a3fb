// Finds the names, terms and removed addresses that a line break splits straight after a hyphen.
// A reading has an LF for each such break, where it has a space for any other.
import unicode
import ./matching { Match, Needle }
import ./overlaps { Bounds, OverlapFinder }
import ./traced { Rewriter, Span, Traced }

const line_ends = ascii_set("\n\r")

// Folding makes each of these one of the first two.
fn is_hyphen(char: Char) -> Bool {
  char is '-' | '\u{2010}' | '\u{2011}' | '\u{fe63}' | '\u{ff0d}'
}

pub fn ends_in_hyphen(text: Str) -> Bool {
  (visible, _) = unicode.split_suffix_where(text, char => unicode.is_default_ignorable(char))
  not unicode.split_suffix_where(visible.last_bytes(4), char => is_hyphen(char)).1.is_empty()
}

pub fn is_break(text: Str, at: Int) -> Bool {
  line_ends.has(text[at]) and ends_in_hyphen(text[..at])
}

// Returns the pieces between the breaks that follow a hyphen.
pub fn split(text: Str) -> List<Str> {
  var pieces = List<Str>(), start = 0, at = 0
  while text[at..].find_in(line_ends) is some(distance) {
    at += distance + 1
    if is_break(text, at - 1) {
      pieces.push(text[start..at])
      start = at
    }
  }

  pieces.push(text[start..])
  pieces
}

// Returns a reading as the other finders need it. Nothing in it moves.
pub fn as_spaces(reading: Str) -> Text { reading.replace("\n", " ") }

// An address counts anywhere, and the others as whole words. No longer detail hides a term.
type Sought = address | name | term

pub type HyphenFinder { groups: List<Group> = [] }

type Group { sought: Sought, fit: Fit, finder: OverlapFinder }

// A break may stand for a detail's own space after a hyphen, and a quote mark for its own ">". So a
// detail that has either is compared loosely, without them.
type Fit = exact | loose

const breaks = ascii_set("\n")
const breaks_and_marks = ascii_set("\n >")

fn fit_of(detail: Str) -> Fit {
  if Joined.new(detail, :loose).traced.text == detail { :exact } else { :loose }
}

// `words` are the bounds of the names and the terms.
pub fn HyphenFinder.new(
  addresses: [Needle],
  names: [Needle],
  terms: [Needle],
  words: Bounds,
) -> HyphenFinder {
  var finder = HyphenFinder {}
  finder.add(:address, addresses, :anywhere)
  finder.add(:name, names, words)
  finder.add(:term, terms, words)
  finder
}

fn HyphenFinder.add(edit self, sought: Sought, needles: [Needle], bounds: Bounds) {
  hyphenated = needles.filter(needle => needle.text.chars.any(char => is_hyphen(char)))
  for fit in Fit.all {
    members = hyphenated.filter(needle => fit_of(needle.text) == fit)
    if members.is_empty() { continue }

    joined = members.map(needle => {
      Needle { text: Joined.new(needle.text, fit).traced.text.trim(), key: needle.key }
    })

    @groups.push(Group { sought, fit, finder: OverlapFinder.new(joined, bounds) })
  }
}

// Returns only the matches that have such a break inside them.
pub fn HyphenFinder.matches(self, reading: Str) -> List<Match<Int>> {
  var matches = List<Match<Int>>()
  if @groups.is_empty() or not reading.has('\n') { return matches }

  for group in @groups {
    joined = Joined.new(reading, group.fit)
    group.each_match(joined.traced.text, found => {
      if not joined.has_break_in(found.span) { return }
      matches.push(Match { ..found, span: joined.traced.source_span(found.span) })
    })
  }

  matches
}

fn Group.each_match(self, text: Str, visit: fn(Match<Int>)) {
  if @sought is :term { return @finder.each_match(text, visit) }

  var earliest = text.size
  for _, found in reverse @finder.longest_matches(text) {
    if found.span.start < earliest { visit(found) }  // Otherwise it's inside a longer one.
    earliest = min(earliest, found.span.start)
  }
}

// A reading without its breaks, and where in it they were.
data Joined { traced: Traced, offsets: List<Int> }

fn Joined.new(reading: Str, fit: Fit) -> Joined {
  source = Traced.of(reading)
  gap_bytes = if fit is :loose { breaks_and_marks } else { breaks }
  var out = Rewriter(source), offsets = List<Int>(), at = 0
  while reading[at..].find_in(gap_bytes) is some(distance) {
    start = at + distance
    at = reading.skip(start, gap_bytes)
    out.replace(start, at, if ends_in_hyphen(reading[..start]) { "" } else { " " })
    if reading[start] == '\n' { offsets.push(out.size()) }
  }

  Joined { traced: out.finish(), offsets }
}

fn Joined.has_break_in(self, span: Span) -> Bool {
  @offsets.get(@offsets.partition_point(at => at <= span.start)) is some(next) and next < span.end
}
