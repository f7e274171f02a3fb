// Searches the subjects and the text of the new message for details that could expose a source.
import addr { Addr }
import extra/mime
import ./addresses { AddressFinder }
import ./aliases { FileName }
import ./angled { AngledFinder }
import ./blocks
import ./clean { File, Message, Part }
import ./details { Details, Origin }
import ./finder { Finder }
import ./hyphens { HyphenFinder }
import ./ips
import ./overlaps { OverlapFinder }
import ./phones { PhoneFinder }
import ./quotes
import ./spelling { Markup }

// What a search looked through. A subject is that of the message whose body is at `place`.
pub type Source = subject | body | attachment

pub type Clue =
  | removed(Text, Origin)
  | given_term(Text)
  | other_address(Text)
  | pasted_header
  | encoded_block
  | redacted(Text, Text)  // a detail that's gone, and its placeholder

// Returns what the list quotes, if anything.
pub fn Clue.detail(self) -> Str? {
  match self {
    :removed(detail, _) | :given_term(detail) | :other_address(detail) | :redacted(detail, _) =>
      detail
    :pasted_header | :encoded_block => none
  }
}

// `lines` count from 1. `is_split` says that it also occurs across lines or HTML tags.
pub data Sighting { lines: List<Int> = [], is_split: Bool = false }

pub data Finding { place: Text, source: Source, clue: Clue, sighting: Sighting }

// `terms` has those of the editor's own terms that were found.
pub data Found { findings: List<Finding> = [], terms: Set<Text> = Set() }

// The editor's terms have a finder of their own, so that a longer detail can't hide one.
pub type Search {
  origins: Map<Text, Origin>,
  addresses: Terms,
  any_address: AddressFinder,
  names: Terms,
  ips: Set<Addr>,
  given: List<Text>,
  given_finder: OverlapFinder,
  angled: AngledFinder,
  phones: PhoneFinder,
  hyphenated: HyphenFinder,
  pub readonly found_terms: Set<Text> = Set(),
}

// A name only counts as a whole word. An address counts anywhere, since a miss costs far more than
// a false alarm.
type Terms { list: List<Text>, finder: Finder, needs_whole_word: Bool }

const pasted_fields: List<Text> = [
  "from", "to", "cc", "bcc", "sender", "reply-to", "sent", "return-path", "received",
  "delivered-to", "message-id", "dkim-signature", "authentication-results", "received-spf",
  "user-agent", "organization",
]

const pasted_families: List<Text> = ["x-", "content-", "resent-"]

const decoration = ascii_set(" *")
const letters = ascii_set_where(byte => byte.is_letter())

pub fn find_all(message: Message, details: Details, terms: [Text]) -> Found {
  var search = Search.new(details, terms), findings = List<Finding>()
  search.search_message(message, edit findings)
  Found { findings, terms: take search.found_terms }
}

pub fn Search.new(details: Details, terms: [Text]) -> Search {
  Search {
    origins: details.origins,
    addresses: Terms.new(details, for_addresses: true),
    any_address: AddressFinder.new(details.addresses()),
    names: Terms.new(details, for_addresses: false),
    ips: details.ips,
    given: terms,
    given_finder: OverlapFinder.new(terms, :ascii_words),
    angled: AngledFinder.new(details.origins.keys() + terms, :ascii_words),
    phones: PhoneFinder.new(terms),
    hyphenated: HyphenFinder.new(details, terms, :ascii_words, skips: _ => false),
  }
}

fn Terms.new(details: Details, for_addresses: Bool) -> Terms {
  var list = List<Text>()
  for term, origin in details.origins {
    if origin.kind is :ip { continue }  // One has many spellings, so it's found by its value.
    if (origin.kind is :address) == for_addresses { list.push(term) }
  }

  needles = if for_addresses { list } else { list.map(term => with_word_edges(term)) }
  Terms { list, finder: Finder.new(needles), needs_whole_word: not for_addresses }
}

fn Terms.found_in(edit self, text: Str) -> List<Text> {
  matches = if @needs_whole_word {
    @finder.matches(with_word_edges(text))
  } else {
    @finder.matches(text)
  }

  matches.map(found => @list[found.term])
}

// Marks each end of each run of ASCII letters, so that a term can only match whole runs. Testing a
// match afterward would let a long one that isn't whole hide a shorter one that is.
fn with_word_edges(text: Str) -> Text {
  var out = "", at = 0
  while text[at..].find_in(letters) is some(distance) {
    start = at + distance
    end = text.skip(start, letters)
    out.add("{text[at..start]}\0{text[start..end]}\0")
    at = end
  }

  out + text[at..]
}

fn Search.search_message(edit self, message: Message, edit findings: List<Finding>) {
  if message.subject is some(subject) {
    findings += @in_text(subject, :plain, message.body.place, :subject)
  }

  @search_part(message.body, edit findings)
}

fn Search.search_part(edit self, part: Part, edit findings: List<Finding>) {
  match part.content {
    :text(body) =>
      findings += @in_text(body.text, spelling.markup_of(body.format), part.place, :body)
    :file(file) => findings += @in_file(file, part.name, part.place)
    :multipart(group) => for inner in group.parts { @search_part(inner, edit findings) }
    :forwarded(message) => @search_message(message, edit findings)
    :withheld(_) => {}
  }
}

// An attachment is only searched if its type or its name says that it's text.
pub fn Search.in_file(edit self, file: File, name: FileName?, place: Str) -> List<Finding> {
  formats = [file.format, name?.format else :unknown]
  if not file.is_text and not formats.any(format => format.is_text()) { return [] }

  text = decoded(file)
  markup: Markup = if formats.any(format => format.media_type == "text/html") {
    :html
  } else if text.first_bytes("begin:v".size).equals_no_case_ascii("begin:v") {
    :folded_lines
  } else {
    :plain
  }

  @in_text(text, markup, place, :attachment)
}

// Dropping the NULs brings out the ASCII in UTF-16 or UTF-32 that isn't marked as such.
fn decoded(file: File) -> Text {
  content_type = "text/plain; charset={file.charset else ""}"
  mime.decode_web_page_lossy(file.contents, content_type).replace("\0", "")
}

pub fn Search.in_text(
  edit self,
  text: Str,
  markup: Markup,
  place: Str,
  source: Source,
) -> List<Finding> {
  var sightings = Map<Text, Sighting>(), counts = Map<Text, Int>()
  var pasted = Sighting {}, encoded = Sighting {}
  for index, line in text.lines() {
    readings = spelling.readings(line)
    for term, count in @count_terms(readings, source) {
      sightings.get_or_insert(term, Sighting {}).lines.push(index + 1)
      counts.get_or_insert(term, 0) += count
    }

    if source is :attachment { continue }
    if is_pasted_field(readings[0]) { pasted.lines.push(index + 1) }
    if blocks.begins_in(readings[0]) { encoded.lines.push(index + 1) }
  }

  if spelling.hides_line_break(text, markup) {
    note_splits(@count_whole(text, source), counts, edit sightings)
  }

  if markup is :soft_breaks and quotes.has_loose_marks(text) {
    joined = spelling.without_soft_breaks(text, :loose)
    note_splits(@count_whole(joined, source), counts, edit sightings)
  }

  // What's in a link or a comment isn't displayed, so it mustn't be taken for one that is.
  if markup is :html and not counts.is_empty() {
    between_tags = @count_whole(spelling.between_tags(text), source)
    for term in counts.keys() {
      counts[term] = min(counts[term], between_tags.get(term) else 0)
    }
  }

  note_splits(@count_displayed(text, markup, source), counts, edit sightings)

  var findings = List<Finding>()
  for term, sighting in sightings {
    is_given = @given.has(term)
    if is_given { @found_terms.add(term) }

    clue: Clue = if @origins.get(term) is some(origin) {
      :removed(term, origin)
    } else if is_given {
      :given_term(term)
    } else {
      :other_address(term)
    }

    findings.push(Finding { place, source, clue, sighting })
  }

  if not pasted.lines.is_empty() {
    findings.push(Finding { place, source, clue: :pasted_header, sighting: pasted })
  }

  if not encoded.lines.is_empty() {
    findings.push(Finding { place, source, clue: :encoded_block, sighting: encoded })
  }

  findings
}

// Notes each detail that the whole text has more often than its pieces do.
fn note_splits(
  whole: Map<Text, Int>,
  in_pieces: Map<Text, Int>,
  edit sightings: Map<Text, Sighting>,
) {
  for term, count in whole {
    if count > (in_pieces.get(term) else 0) {
      sightings.get_or_insert(term, Sighting {}).is_split = true
    }
  }
}

fn Search.count_whole(edit self, text: Str, source: Source) -> Map<Text, Int> {
  @count_terms(spelling.readings(text), source)
}

// The end of a link splits no detail that's known, but it may end any other address.
fn Search.count_displayed(edit self, text: Str, markup: Markup, source: Source) -> Map<Text, Int> {
  var most = @count_whole(spelling.displayed(text, markup), source)
  if markup is not :html or most.all((term, _) => @is_known(term)) { return most }

  most.retain((term, _) => @is_known(term))
  for marked in spelling.readings(spelling.with_link_ends(text)) {
    var link_ends = marked.bytes.find_all_bytes("\0"), counts = Map<Text, Int>()
    for earlier in 0..link_ends.size { link_ends[earlier] -= earlier }
    for address in @other_addresses(marked.replace("\0", ""), link_ends) {
      counts.increment(address)
    }

    keep_most(edit most, counts)
  }

  most
}

fn Search.is_known(self, term: Str) -> Bool { @origins.has(term) or @given.has(term) }

// Counts each detail in the reading that has the most of it.
fn Search.count_terms(edit self, readings: [Text], source: Source) -> Map<Text, Int> {
  var most = Map<Text, Int>(), hyphenated = Map<Text, Int>()
  for with_breaks in readings {
    keep_most(edit hyphenated, @hyphenated.counts(with_breaks))

    reading = hyphens.as_spaces(with_breaks)
    var counts = Map<Text, Int>()
    for term in @addresses.found_in(reading) { counts.increment(term) }
    for term in @names.found_in(reading) { counts.increment(term) }
    for ip in ips.find_all(reading, :text) {
      if @ips.has(ip) { counts.increment("{ip}") }
    }

    // An attachment has to be read by a person anyway, and may list thousands of people.
    if source is not :attachment {
      for address in @other_addresses(reading, link_ends: []) { counts.increment(address) }
    }

    keep_most(edit most, counts)

    // These are counted apart, since one may also be a detail of another kind.
    var given_counts = Map<Text, Int>()
    @given_finder.each_match(reading, found => given_counts.increment(@given[found.term]))
    keep_most(edit most, given_counts)

    var loose_counts = Map<Text, Int>()
    @angled.each_in(reading, (detail, _) => loose_counts.increment(detail))
    @phones.each_in(reading, (phone, _) => loose_counts.increment(phone))
    keep_most(edit most, loose_counts)
  }

  for term, count in hyphenated { most.get_or_insert(term, 0) += count }
  most
}

fn keep_most(edit most: Map<Text, Int>, counts: Map<Text, Int>) {
  for term, count in counts { most[term] = max(most.get(term) else 0, count) }
}

// A source may have a second address, and those in a header that couldn't be parsed aren't known.
fn Search.other_addresses(self, reading: Str, link_ends: [Int]) -> List<Text> {
  @any_address.find_all(reading, link_ends)
    .map(span => "{reading[span.start..span.end]}")
    .filter(address => not @origins.has(address) and not is_scrubbed(address))
}

// The new IDs are shaped like addresses.
pub fn is_scrubbed(address: Str) -> Bool { address.ends_with("@scrubbed.invalid") }

// A ">" before the name ends a quote mark or an HTML tag.
fn is_pasted_field(folded_line: Str) -> Bool {
  folded_line.split('>').any(piece => {
    piece.cut(':') is (name, some(_)) and is_field_name(name.trim_chars(decoration))
  })
}

fn is_field_name(name: Str) -> Bool {
  pasted_fields.any(field => field == name)
    or (pasted_families.any(start => name.starts_with(start)) and not name.has(' '))
}
