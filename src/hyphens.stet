// Finds the names, terms and removed addresses that a line break splits straight after a hyphen.
// A reading has an LF for each such break, where it has a space for any other.
import unicode
import ./details { Details }
import ./finder { Match }
import ./overlaps { Bounds, OverlapFinder }
import ./traced { Rewriter, Span, Traced }

const line_ends = ascii_set("\n\r")

// Folding makes each of these one of the first two.
fn is_hyphen(char: Char) -> Bool {
  char is '-' | '\u{2010}' | '\u{2011}' | '\u{fe63}' | '\u{ff0d}'
}

pub fn ends_in_hyphen(text: Str) -> Bool {
  (visible, _) = unicode.split_suffix_where(text, char => unicode.is_default_ignorable(char))
  not unicode.split_suffix_where(visible.last_bytes(4), char => is_hyphen(char)).1.is_empty()
}

pub fn is_break(text: Str, at: Int) -> Bool {
  line_ends.has(text[at]) and ends_in_hyphen(text[..at])
}

// Returns the pieces between the breaks that follow a hyphen.
pub fn split(text: Str) -> List<Str> {
  var pieces = List<Str>(), start = 0, at = 0
  while text[at..].find_in(line_ends) is some(distance) {
    at += distance + 1
    if is_break(text, at - 1) {
      pieces.push(text[start..at])
      start = at
    }
  }

  pieces.push(text[start..])
  pieces
}

// Returns a reading as the other finders need it. Nothing in it moves.
pub fn as_spaces(reading: Str) -> Text { reading.replace("\n", " ") }

// An address counts anywhere, and the others as whole words. No longer detail hides a term.
type Sought = address | name | term

// A match's `term` is a position in `details`.
pub type HyphenFinder { pub readonly details: List<Text> = [], groups: List<Group> = [] }

// `first` is the position of the group's first detail.
type Group { sought: Sought, fit: Fit, first: Int, finder: OverlapFinder }

// A break may stand for a detail's own space after a hyphen, and a quote mark for its own ">". So a
// detail that has either is compared loosely, without them.
type Fit = exact | loose

const breaks = ascii_set("\n")
const breaks_and_marks = ascii_set("\n >")

fn fit_of(detail: Str) -> Fit {
  if Joined.new(detail, :loose).traced.text == detail { :exact } else { :loose }
}

pub fn HyphenFinder.new(
  removed: Details,
  terms: [Text],
  words: Bounds,
  skips: fn(Str) -> Bool,
) -> HyphenFinder {
  var addresses = List<Text>(), names = List<Text>()
  for detail, origin in removed.origins {
    if skips(detail) { continue }
    match origin.kind {
      :address => addresses.push(detail)
      :name | :file_name => names.push(detail)
      :ip | :id | :location => {}
    }
  }

  var finder = HyphenFinder {}
  finder.add(:address, addresses, :anywhere)
  finder.add(:name, names, words)
  finder.add(:term, terms, words)
  finder
}

fn HyphenFinder.add(edit self, sought: Sought, details: [Text], bounds: Bounds) {
  hyphenated = details.filter(detail => detail.chars.any(char => is_hyphen(char)))
  for fit in Fit.all {
    members = hyphenated.filter(detail => fit_of(detail) == fit)
    if members.is_empty() { continue }

    needles = members.map(detail => "{Joined.new(detail, fit).traced.text.trim()}")
    finder = OverlapFinder.new(needles, bounds)
    @groups.push(Group { sought, fit, first: @details.size, finder })
    @details += members
  }
}

// Returns only the matches that have such a break inside them.
pub fn HyphenFinder.matches(self, reading: Str) -> List<Match> {
  var found = List<Match>()
  if @groups.is_empty() or not reading.has('\n') { return found }

  for group in @groups {
    joined = Joined.new(reading, group.fit)
    group.each_match(joined.traced.text, each => {
      if not joined.has_break_in(each) { return }
      span = joined.traced.source_span(Span { start: each.start, end: each.end })
      found.push(Match { start: span.start, end: span.end, term: group.first + each.term })
    })
  }

  found
}

// A term may be a name too, and isn't counted twice for that.
pub fn HyphenFinder.counts(self, reading: Str) -> Map<Text, Int> {
  var by_position = Map<Int, Int>(), counts = Map<Text, Int>()
  for found in @matches(reading) { by_position.increment(found.term) }
  for position, count in by_position { counts[@details[position]] = count }
  counts
}

fn Group.each_match(self, text: Str, visit: fn(Match)) {
  if @sought is :term { return @finder.each_match(text, visit) }

  var earliest = text.size
  for _, found in reverse @finder.longest_matches(text) {
    if found.start < earliest { visit(found) }  // Otherwise it's inside a longer one.
    earliest = min(earliest, found.start)
  }
}

// A reading without its breaks, and where in it they were.
data Joined { traced: Traced, offsets: List<Int> }

fn Joined.new(reading: Str, fit: Fit) -> Joined {
  source = Traced.of(reading)
  gap_bytes = if fit is :loose { breaks_and_marks } else { breaks }
  var out = Rewriter(source), offsets = List<Int>(), at = 0
  while reading[at..].find_in(gap_bytes) is some(distance) {
    start = at + distance
    at = reading.skip(start, gap_bytes)
    out.replace(start, at, if ends_in_hyphen(reading[..start]) { "" } else { " " })
    if reading[start] == '\n' { offsets.push(out.size()) }
  }

  Joined { traced: out.finish(), offsets }
}

fn Joined.has_break_in(self, found: Match) -> Bool {
  @offsets.get(@offsets.partition_point(at => at <= found.start)) is some(next) and next < found.end
}
