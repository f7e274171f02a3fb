// Finds just where a text has the details that are to be redacted.
import addr { Addr }
import ./addresses { AddressFinder }
import ./angled { AngledFinder }
import ./choices { Choices }
import ./details { Details }
import ./finder { Match }
import ./hyphens { HyphenFinder }
import ./ips
import ./overlaps { OverlapFinder }
import ./phones { PhoneFinder }
import ./search
import ./traced { Span, Traced }

// A piece of the source, and its details, as positions in the locator's list. It only has several
// if they can't be taken out one by one, as in an encoded word.
pub data Spot { span: Span, details: List<Int>, is_other_address: Bool }

// `details` has the removed addresses, then the names and terms, and then the IP addresses. Other
// addresses are added as they're met. `words` has the positions of those that only count as whole
// words, and `spelled_phones` finds the other terms as they were given.
pub type Locator {
  pub readonly details: List<Text>,
  known_count: Int,
  addresses: OverlapFinder,
  any_address: AddressFinder,
  names: OverlapFinder,
  name_positions: List<Int>,
  words: Set<Int>,
  spelled_phones: OverlapFinder,
  phone_positions: List<Int>,
  angled: AngledFinder,
  phones: PhoneFinder,
  hyphenated: HyphenFinder,
  hyphenated_positions: List<Int>,
  ips: Map<Addr, Int>,
  positions: Map<Text, Int>,
  choices: Choices,
}

pub fn Locator.new(removed: Details, choices: Choices) -> Locator {
  var addresses = List<Text>(), names = choices.terms.keys()
  for detail, origin in removed.origins {
    if choices.keeps(detail) or origin.kind is :ip { continue }
    if origin.kind is :address { addresses.push(detail) } else { names.push(detail) }
  }

  var details = addresses + names, ips = Map<Addr, Int>()
  for ip in removed.ips {
    if choices.keeps("{ip}") { continue }
    ips[ip] = details.size
    details.push("{ip}")
  }

  var positions = Map<Text, Int>()
  for position, detail in details { positions[detail] = position }

  numbers = choices.terms.keys().filter(term => phones.is_phone(term))
  words = names.filter(name => not numbers.has(name))
  name_positions = words.map(name => positions[name])
  terms = choices.terms.keys() + choices.respelled.keys()
  hyphenated = HyphenFinder.new(removed, terms, :words, skips: detail => choices.keeps(detail))
  Locator {
    known_count: details.size,
    addresses: OverlapFinder.new(addresses, :anywhere),
    any_address: AddressFinder.new(removed.addresses()),
    names: OverlapFinder.new(words, :words),
    words: Set.of(name_positions),
    name_positions,
    spelled_phones: OverlapFinder.new(numbers + choices.respelled.keys(), :anywhere),
    phone_positions: (numbers + choices.respelled.values()).map(number => positions[number]),
    angled: AngledFinder.new(details, :words),
    phones: PhoneFinder.new(choices.terms.keys()),
    hyphenated_positions: hyphenated.details.map(
      detail => positions[choices.respelled.get(detail) else detail]
    ),
    hyphenated,
    details,
    ips,
    positions,
    choices,
  }
}

// Returns the spots of each reading. The most decoded comes first, since it names a detail best.
// `link_ends` are offsets in the source.
pub fn Locator.spots_in(edit self, readings: [Traced], link_ends: [Int] = []) -> List<Spot> {
  var spots = List<Spot>()
  for _, reading in reverse readings { spots += @spots_in_reading(reading, link_ends) }
  spots
}

// Whether the spot has only names and terms, and no phone number.
pub fn Locator.is_word(self, spot: Spot) -> Bool { spot.details.all(detail => @words.has(detail)) }

fn Locator.spots_in_reading(edit self, reading: Traced, link_ends: [Int]) -> List<Spot> {
  var spots = List<Spot>(), reach = 0
  for found in @matches(reading.text, link_ends.filter_map(at => reading.offset_of(at))) {
    if found.end <= reach { continue }  // It's inside a longer one.
    reach = found.end

    // Here one can only seem to be inside another if both are in something that's decoded whole.
    span = reading.source_span(Span { start: found.start, end: found.end })
    if edit spots.last() is some(last)
        and (span.start == last.span.start or span.end == last.span.end) {
      last.span.end = span.end
      last.details.push(found.term)
    } else {
      spots.push(Spot { span, details: [found.term], is_other_address: found.term >= @known_count })
    }
  }

  spots
}

// Returns the matches in order, with the longest first where several begin together.
fn Locator.matches(edit self, reading: Str, link_ends: [Int]) -> List<Match> {
  text = hyphens.as_spaces(reading)
  var found = @addresses.longest_matches(text)
  ips.each_in(text, :text, (ip, start, end) => {
    if @ips.get(ip) is some(term) { found.push(Match { start, end, term }) }
  })

  // These come before the names, so that one that's the same number shares its placeholder.
  @phones.each_in(text, (phone, span) => found.push(@match_at(span, phone)))
  for phone in @spelled_phones.longest_matches(text) {
    found.push(Match { ..phone, term: @phone_positions[phone.term] })
  }

  for name in @names.longest_matches(text) {
    found.push(Match { ..name, term: @name_positions[name.term] })
  }

  @angled.each_in(text, (detail, span) => found.push(@match_at(span, detail)))
  for split in @hyphenated.matches(reading) {
    found.push(Match { ..split, term: @hyphenated_positions[split.term] })
  }

  for span in @any_address.find_all(text, link_ends) {
    address = text[span.start..span.end]
    if not search.is_scrubbed(address) and not @choices.keeps(address) {
      found.push(Match { start: span.start, end: span.end, term: @position_of(address) })
    }
  }

  found.sort_by(each => (each.start, -each.end))
  found
}

fn Locator.match_at(self, span: Span, detail: Str) -> Match {
  Match { start: span.start, end: span.end, term: @positions[detail] }
}

fn Locator.position_of(edit self, address: Str) -> Int {
  if @positions.get(address) is some(position) { return position }

  @positions[address] = @details.size
  @details.push(address)
  @details.size - 1
}
