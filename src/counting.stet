// Counts the details in a text, for the search. The redaction finds them by itself, in spots.stet,
// so that the search can tell if it has missed any.
import addr { Addr }
import ./addresses { AddressFinder }
import ./aliases
import ./angled { AngledFinder }
import ./details { Details, Origin }
import ./finder { Finder }
import ./findings { Clue, Source }
import ./hyphens { HyphenFinder }
import ./ips
import ./matching { Match, Needle }
import ./overlaps { OverlapFinder }
import ./phones { PhoneFinder }
import ./spelling { Markup }
import ./tally { Tally }
import ./word_ends

// A needle's key is its position in `details`, which has the removed details and then the terms.
// The terms have a finder of their own, so that a longer detail can't hide one.
pub type Counter {
  origins: Map<Text, Origin>,
  terms: Set<Text>,
  details: List<Text>,
  addresses: Finder,
  words: Finder,
  ips: Set<Addr>,
  any_address: AddressFinder,
  term_finder: OverlapFinder,
  angled: AngledFinder,
  phones: PhoneFinder,
  hyphenated: HyphenFinder,
}

pub fn Counter.new(removed: Details, terms: [Text]) -> Counter {
  details = removed.origins.keys() + terms
  needles = matching.needles(details)
  term_needles = needles[removed.origins.size..]

  // An address counts anywhere, since a miss costs far more than a false alarm. The others only
  // count as whole words.
  var addresses = List<Needle>(), words = List<Needle>(), names = List<Needle>()
  for key, kind in removed.origins.map((_, origin) => origin.kind) {
    needle = needles[key]
    if kind is :name | :file_name { names.push(needle) }
    match kind {
      :address => addresses.push(needle)
      :name | :file_name | :id | :location =>
        words.push(Needle { text: word_ends.with_ascii_edges(needle.text), key })
      :ip => {}  // One has many spellings, so it's found by its value.
    }
  }

  Counter {
    origins: removed.origins,
    terms: Set.of(terms),
    details,
    hyphenated: HyphenFinder.new(addresses, names, term_needles, :ascii_words),
    addresses: Finder.new(addresses),
    any_address: AddressFinder.new(removed.addresses()),
    words: Finder.new(words),
    ips: removed.ips,
    term_finder: OverlapFinder.new(term_needles, :ascii_words),
    angled: AngledFinder.new(needles, :ascii_words),
    phones: PhoneFinder.new(term_needles),
  }
}

pub fn Counter.is_term(self, detail: Str) -> Bool { @terms.has(detail) }

fn Counter.is_known(self, detail: Str) -> Bool { @origins.has(detail) or @is_term(detail) }

// Returns what the list says of a detail that was counted.
pub fn Counter.clue(self, detail: Str) -> Clue {
  if @origins.get(detail) is some(origin) { return :removed(detail, origin) }
  if @is_term(detail) { :given_term(detail) } else { :other_address(detail) }
}

pub fn Counter.in_text(edit self, text: Str, source: Source) -> Tally {
  @in_readings(spelling.readings(text), source)
}

// Counts in the text as a mail program shows it.
pub fn Counter.in_display(edit self, text: Str, markup: Markup, source: Source) -> Tally {
  var tally = @in_text(spelling.displayed(text, markup), source)
  if markup is not :html or tally.counts.all((detail, _) => @is_known(detail)) { return tally }

  // The end of a link splits no detail that's known, but it may end any other address.
  tally.retain(detail => @is_known(detail))
  for reading in spelling.linked_readings(text) {
    var others = Tally.new()
    @add_other_addresses(reading.text, reading.link_ends, edit others)
    tally.raise_to(others)
  }

  tally
}

// The readings are of one text, and a detail may be of several kinds, as a term that's also a name
// is. So the same occurrence can come in several tallies, and the highest count is the right one.
pub fn Counter.in_readings(edit self, readings: [Text], source: Source) -> Tally {
  var unbroken = Tally.new(), broken = Tally.new()
  for with_breaks in readings {
    reading = hyphens.as_spaces(with_breaks)
    unbroken.raise_to(@count_details(reading, source))
    unbroken.raise_to(@count_terms(reading))
    unbroken.raise_to(@count_loosely(reading))
    broken.raise_to(@count_hyphenated(with_breaks))
  }

  // The other finders see a space at a break after a hyphen, so these are further occurrences.
  unbroken.add_all(broken)
  unbroken
}

// Counts the removed details, and the other addresses.
fn Counter.count_details(edit self, reading: Str, source: Source) -> Tally {
  var tally = Tally.new()
  @add_matches(@addresses.matches(reading), edit tally)
  @add_matches(@words.matches(word_ends.with_ascii_edges(reading)), edit tally)
  for ip in ips.matches(reading, :text) {
    if @ips.has(ip.value) { tally.add("{ip.value}") }
  }

  // An attachment has to be read by a person anyway, and may list thousands of people.
  if source is not :attachment { @add_other_addresses(reading, link_ends: [], edit tally) }
  tally
}

fn Counter.count_terms(self, reading: Str) -> Tally {
  var tally = Tally.new()
  @term_finder.each_match(reading, found => tally.add(@details[found.value]))
  tally
}

// Counts the details whose own marks or punctuation may differ.
fn Counter.count_loosely(self, reading: Str) -> Tally {
  var tally = Tally.new()
  @add_matches(@angled.matches(reading), edit tally)
  @add_matches(@phones.matches(reading), edit tally)
  tally
}

// A term that's also a removed detail has two keys, and isn't counted twice for that.
fn Counter.count_hyphenated(self, reading: Str) -> Tally {
  var by_key = Map<Int, Int>(), tally = Tally.new()
  for found in @hyphenated.matches(reading) { by_key.increment(found.value) }
  for key, count in by_key { tally.set(@details[key], count) }
  tally
}

fn Counter.add_matches(self, matches: [Match<Int>], edit tally: Tally) {
  for found in matches { tally.add(@details[found.value]) }
}

// A source may have a second address, and those in a header that couldn't be parsed aren't known.
fn Counter.add_other_addresses(self, reading: Str, link_ends: [Int], edit tally: Tally) {
  for found in @any_address.matches(reading, link_ends) {
    if not @origins.has(found.value) and not aliases.is_scrubbed(found.value) {
      tally.add(found.value)
    }
  }
}
