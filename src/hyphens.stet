// Finds the names, terms and removed addresses that a line break splits straight after a hyphen.
// A reading has an LF for each such break, where it has a space for any other.
import unicode
import ./matching { Match, Needle }
import ./overlaps { OverlapFinder }
import ./traced { Span, Traced }
import ./word_ends { Bounds }

const line_ends = ascii_set("\n\r")

// Folding makes each of these one of the first two.
fn is_hyphen(char: Char) -> Bool {
  char is '-' | '\u{2010}' | '\u{2011}' | '\u{fe63}' | '\u{ff0d}'
}

pub fn ends_in_hyphen(text: Str) -> Bool {
  (visible, _) = unicode.split_suffix_where(text, char => unicode.is_default_ignorable(char))
  not unicode.split_suffix_where(visible.last_bytes(4), char => is_hyphen(char)).1.is_empty()
}

pub fn is_break(text: Str, at: Int) -> Bool {
  line_ends.has(text[at]) and ends_in_hyphen(text[..at])
}

// Returns the pieces between the breaks that follow a hyphen.
pub fn split(text: Str) -> List<Str> {
  var pieces = List<Str>(), start = 0, at = 0
  while text[at..].find_in(line_ends) is some(distance) {
    at += distance + 1
    if is_break(text, at - 1) {
      pieces.push(text[start..at])
      start = at
    }
  }

  pieces.push(text[start..])
  pieces
}

// Returns a reading as the other finders need it. Nothing in it moves.
pub fn as_spaces(reading: Str) -> Text { reading.replace("\n", " ") }

// An address counts anywhere, and the others as whole words. No longer detail hides a term.
type Sought = address | name | term

pub type HyphenFinder { groups: List<Group> = [] }

type Group { sought: Sought, fit: Fit, finder: OverlapFinder }

// A break may stand for a detail's own space after a hyphen, and a quote mark for its own ">". So a
// detail that has either is compared loosely, without them.
type Fit = exact | loose

const breaks = ascii_set("\n")
const breaks_and_marks = ascii_set("\n >")

fn fit_of(detail: Str) -> Fit {
  if joined(detail, :loose).text == detail { :exact } else { :loose }
}

// `words` are the bounds of the names and the terms.
pub fn HyphenFinder.new(
  addresses: [Needle],
  names: [Needle],
  terms: [Needle],
  words: Bounds,
) -> HyphenFinder {
  var finder = HyphenFinder {}
  finder.add(:address, addresses, :anywhere)
  finder.add(:name, names, words)
  finder.add(:term, terms, words)
  finder
}

fn HyphenFinder.add(edit self, sought: Sought, needles: [Needle], bounds: Bounds) {
  hyphenated = needles.filter(needle => needle.text.chars.any(char => is_hyphen(char)))
  for fit in Fit.all {
    members = hyphenated.filter(needle => fit_of(needle.text) == fit)
    if members.is_empty() { continue }

    whole = members.map(needle => {
      Needle { text: joined(needle.text, fit).text.trim(), key: needle.key }
    })

    @groups.push(Group { sought, fit, finder: OverlapFinder.new(whole, bounds) })
  }
}

// Returns only the matches that have such a break inside them.
pub fn HyphenFinder.matches(self, reading: Str) -> List<Match<Int>> {
  var matches = List<Match<Int>>()
  if @groups.is_empty() or not reading.has('\n') { return matches }

  break_offsets = reading.bytes.find_all_bytes("\n")
  for group in @groups {
    unbroken = joined(reading, group.fit)
    group.each_match(unbroken.text, found => {
      span = unbroken.source_span(found.span)
      if has_any(span, break_offsets) { matches.push(Match { ..found, span }) }
    })
  }

  matches
}

fn Group.each_match(self, text: Str, visit: fn(Match<Int>)) {
  if @sought is :term { return @finder.each_match(text, visit) }

  var earliest = text.size
  for _, found in reverse @finder.longest_matches(text) {
    if found.span.start < earliest { visit(found) }  // Otherwise it's inside a longer one.
    earliest = min(earliest, found.span.start)
  }
}

// Returns the text without its breaks. A loose fit also has one space for any other gap, unless
// that follows a hyphen.
fn joined(text: Str, fit: Fit) -> Traced {
  gaps = if fit is :loose { breaks_and_marks } else { breaks }
  Traced.of(text).replace_runs(gaps, gaps, at => if ends_in_hyphen(text[..at]) { "" } else { " " })
}

// `offsets` are in order.
fn has_any(span: Span, offsets: [Int]) -> Bool {
  offsets.get(offsets.partition_point(at => at < span.start)) is some(next) and next < span.end
}
