// Finds just where a text has the details that are to be redacted.
import addr { Addr }
import ./addresses { AddressFinder }
import ./aliases
import ./angled { AngledFinder }
import ./choices { Choices }
import ./details { Details }
import ./hyphens { HyphenFinder }
import ./ips
import ./matching { Match, Needle }
import ./overlaps { OverlapFinder }
import ./phones { PhoneFinder }
import ./traced { Span, Traced }

// A piece of the source, and the keys of its details. It only has several if they can't be taken
// out one by one, as in an encoded word. `is_word` says that they're all words.
pub data Spot { span: Span, details: List<Int>, is_word: Bool, is_other_address: Bool }

// A `word` is a name, an ID, a location or a term that's no phone number. An `other_address` is one
// that no header had.
type Kind = address | word | phone | ip | other_address

// The details that are to be redacted. A detail's key is its position in `entries`.
type Targets { entries: List<Target> = [], keys: Map<Text, Int> = Map() }

data Target { text: Text, kind: Kind }

// A detail keeps the key and the kind that it was first given, unless that's `address`. A term that
// repeats a removed address is found as a word too, and so has an entry of its own.
fn Targets.key(edit self, text: Str, kind: Kind) -> Int {
  if @keys.get(text) is some(key)
      and (kind is :other_address or @entries[key].kind is not :address) {
    return key
  }

  @keys[text] = @entries.size
  @entries.push(Target { text, kind })
  @entries.size - 1
}

fn Targets.add_all(edit self, details: [Text], kind: Kind) -> List<Needle> {
  details.map(text => Needle { text, key: @key(text, kind) })
}

// Returns needles for details that have been added. A phone number that was given again has the
// first one's key.
fn Targets.needles(self, details: [Text], choices: Choices) -> List<Needle> {
  details.map(text => Needle { text, key: @keys[choices.respelled.get(text) else text] })
}

pub type Locator {
  targets: Targets,
  choices: Choices,
  addresses: OverlapFinder,
  ips: Map<Addr, Int>,
  phones: PhoneFinder,
  phones_as_given: OverlapFinder,
  words: OverlapFinder,
  angled: AngledFinder,
  hyphenated: HyphenFinder,
  any_address: AddressFinder,
}

pub fn Locator.new(removed: Details, choices: Choices) -> Locator {
  terms = choices.terms.keys()
  numbers = terms.filter(term => phones.is_phone(term))
  var addresses = List<Text>(), names = List<Text>(), words = copy terms
  for detail, origin in removed.origins {
    if choices.keeps(detail) or origin.kind is :ip { continue }
    if origin.kind is :address { addresses.push(detail) } else { words.push(detail) }
    if origin.kind is :name | :file_name { names.push(detail) }
  }

  words.retain(word => not numbers.has(word))

  var targets = Targets {}, ips = Map<Addr, Int>()
  address_needles = targets.add_all(addresses, :address)
  number_needles = targets.add_all(numbers, :phone)
  word_needles = targets.add_all(words, :word)
  for ip in removed.ips {
    if not choices.keeps("{ip}") { ips[ip] = targets.key("{ip}", :ip) }
  }

  respelled = targets.needles(choices.respelled.keys(), choices)
  Locator {
    choices,
    addresses: OverlapFinder.new(address_needles, :anywhere),
    ips,
    phones: PhoneFinder.new(number_needles),
    phones_as_given: OverlapFinder.new(number_needles + respelled, :anywhere),
    words: OverlapFinder.new(word_needles, :words),
    angled: AngledFinder.new(targets.needles(addresses, choices) + word_needles, :words),
    hyphenated: HyphenFinder.new(
      targets.needles(addresses, choices),
      targets.needles(names, choices),
      targets.needles(terms, choices) + respelled,
      :words,
    ),
    any_address: AddressFinder.new(removed.addresses()),
    targets,
  }
}

// Returns the detail that has this key, as the list quotes it.
pub fn Locator.detail(self, key: Int) -> Str { @targets.entries[key].text }

// Returns the spots of each reading. The most decoded comes first, since it names a detail best.
// `link_ends` are offsets in the source.
pub fn Locator.spots_in(edit self, readings: [Traced], link_ends: [Int] = []) -> List<Spot> {
  var spots = List<Spot>()
  for _, reading in reverse readings { spots += @spots_in_reading(reading, link_ends) }
  spots
}

fn Locator.spots_in_reading(edit self, reading: Traced, link_ends: [Int]) -> List<Spot> {
  var spots = List<Spot>(), reach = 0
  for found in @matches(reading.text, link_ends.filter_map(at => reading.offset_of(at))) {
    if found.span.end <= reach { continue }  // It's inside a longer one.
    reach = found.span.end

    // Here one can only seem to be inside another if both are in something that's decoded whole.
    span = reading.source_span(found.span)
    kind = @targets.entries[found.value].kind
    if edit spots.last() is some(last)
        and (span.start == last.span.start or span.end == last.span.end) {
      last.span.end = span.end
      last.details.push(found.value)
      last.is_word = last.is_word and kind is :word
    } else {
      spots.push(Spot {
        span,
        details: [found.value],
        is_word: kind is :word,
        is_other_address: kind is :other_address,
      })
    }
  }

  spots
}

// Returns the matches in order, with the longest first where several begin together.
fn Locator.matches(edit self, reading: Str, link_ends: [Int]) -> List<Match<Int>> {
  text = hyphens.as_spaces(reading)
  var found = @addresses.longest_matches(text)
  for ip in ips.matches(text, :text) {
    if @ips.get(ip.value) is some(key) { found.push(Match { span: ip.span, value: key }) }
  }

  // These come before the words, so that a name that's the same number shares its placeholder.
  found += @phones.matches(text)
  found += @phones_as_given.longest_matches(text)
  found += @words.longest_matches(text)
  found += @angled.matches(text)
  found += @hyphenated.matches(reading)
  for address in @any_address.matches(text, link_ends) {
    if aliases.is_scrubbed(address.value) or @choices.keeps(address.value) { continue }
    found.push(Match { span: address.span, value: @targets.key(address.value, :other_address) })
  }

  found.sort_by(each => (each.span.start, -each.span.end))
  found
}
