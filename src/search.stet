// Searches the subjects and the text of the new message for details that could expose a source.
import addr { Addr }
import extra/mime
import ./addresses { AddressFinder }
import ./aliases { FileName }
import ./angled { AngledFinder }
import ./blocks
import ./clean { File, Message, Part }
import ./details { Details, Origin }
import ./finder { Finder }
import ./findings { Clue, Finding, Found, Sighting, Source }
import ./hyphens { HyphenFinder }
import ./ips
import ./matching { Needle }
import ./overlaps { OverlapFinder }
import ./pasted_headers
import ./phones { PhoneFinder }
import ./quotes
import ./spelling { Markup }
import ./word_ends

// A needle's key is its position in `details`, which has the removed details and then the terms.
// The terms have a finder of their own, so that a longer detail can't hide one.
pub type Search {
  origins: Map<Text, Origin>,
  terms: List<Text>,
  details: List<Text>,
  addresses: Finder,
  any_address: AddressFinder,
  names: Finder,
  ips: Set<Addr>,
  term_finder: OverlapFinder,
  angled: AngledFinder,
  phones: PhoneFinder,
  hyphenated: HyphenFinder,
  pub readonly found_terms: Set<Text> = Set(),
}

pub fn find_all(message: Message, details: Details, terms: [Text]) -> Found {
  var search = Search.new(details, terms), findings = List<Finding>()
  search.search_message(message, edit findings)
  Found { findings, terms: take search.found_terms }
}

pub fn Search.new(removed: Details, terms: [Text]) -> Search {
  details = removed.origins.keys() + terms
  needles = matching.needles(details)
  term_needles = needles[removed.origins.size..]

  // A name only counts as a whole word. An address counts anywhere, since a miss costs far more
  // than a false alarm.
  var addresses = List<Needle>(), words = List<Needle>(), names = List<Needle>()
  for needle in needles[..removed.origins.size] {
    kind = removed.origins[needle.text].kind
    if kind is :name | :file_name { names.push(needle) }
    match kind {
      :address => addresses.push(needle)
      :name | :file_name | :id | :location =>
        words.push(Needle { text: word_ends.with_ascii_edges(needle.text), key: needle.key })
      :ip => {}  // One has many spellings, so it's found by its value.
    }
  }

  Search {
    origins: removed.origins,
    terms,
    details,
    hyphenated: HyphenFinder.new(addresses, names, term_needles, :ascii_words),
    addresses: Finder.new(addresses),
    any_address: AddressFinder.new(removed.addresses()),
    names: Finder.new(words),
    ips: removed.ips,
    term_finder: OverlapFinder.new(term_needles, :ascii_words),
    angled: AngledFinder.new(needles, :ascii_words),
    phones: PhoneFinder.new(term_needles),
  }
}

fn Search.search_message(edit self, message: Message, edit findings: List<Finding>) {
  if message.subject is some(subject) {
    findings += @in_text(subject, :plain, message.body.place, :subject)
  }

  @search_part(message.body, edit findings)
}

fn Search.search_part(edit self, part: Part, edit findings: List<Finding>) {
  match part.content {
    :text(body) =>
      findings += @in_text(body.text, spelling.markup_of(body.format), part.place, :body)
    :file(file) => findings += @in_file(file, part.name, part.place)
    :multipart(group) => for inner in group.parts { @search_part(inner, edit findings) }
    :forwarded(message) => @search_message(message, edit findings)
    :withheld(_) => {}
  }
}

// An attachment is only searched if its type or its name says that it's text.
pub fn Search.in_file(edit self, file: File, name: FileName?, place: Str) -> List<Finding> {
  formats = [file.format, name?.format else :unknown]
  if not file.is_text and not formats.any(format => format.is_text()) { return [] }

  text = decoded(file)
  markup: Markup = if formats.any(format => format.media_type == "text/html") {
    :html
  } else if text.first_bytes("begin:v".size).equals_no_case_ascii("begin:v") {
    :folded_lines
  } else {
    :plain
  }

  @in_text(text, markup, place, :attachment)
}

// Dropping the NULs brings out the ASCII in UTF-16 or UTF-32 that isn't marked as such.
fn decoded(file: File) -> Text {
  content_type = "text/plain; charset={file.charset else ""}"
  mime.decode_web_page_lossy(file.contents, content_type).replace("\0", "")
}

pub fn Search.in_text(
  edit self,
  text: Str,
  markup: Markup,
  place: Str,
  source: Source,
) -> List<Finding> {
  var sightings = Map<Text, Sighting>(), counts = Map<Text, Int>()
  var pasted = Sighting {}, encoded = Sighting {}
  for index, line in text.lines() {
    readings = spelling.readings(line)
    for detail, count in @count_details(readings, source) {
      sightings.get_or_insert(detail, Sighting {}).lines.push(index + 1)
      counts.get_or_insert(detail, 0) += count
    }

    if source is :attachment { continue }
    if pasted_headers.is_field(readings[0]) { pasted.lines.push(index + 1) }
    if blocks.begins_in(readings[0]) { encoded.lines.push(index + 1) }
  }

  if spelling.hides_line_break(text, markup) {
    note_splits(@count_whole(text, source), counts, edit sightings)
  }

  if markup is :soft_breaks and quotes.has_loose_marks(text) {
    joined = spelling.without_soft_breaks(text, :loose)
    note_splits(@count_whole(joined, source), counts, edit sightings)
  }

  // What's in a link or a comment isn't displayed, so it mustn't be taken for one that is.
  if markup is :html and not counts.is_empty() {
    between_tags = @count_whole(spelling.between_tags(text), source)
    for detail in counts.keys() {
      counts[detail] = min(counts[detail], between_tags.get(detail) else 0)
    }
  }

  note_splits(@count_displayed(text, markup, source), counts, edit sightings)

  var findings = List<Finding>()
  for detail, sighting in sightings {
    is_term = @terms.has(detail)
    if is_term { @found_terms.add(detail) }

    clue: Clue = if @origins.get(detail) is some(origin) {
      :removed(detail, origin)
    } else if is_term {
      :given_term(detail)
    } else {
      :other_address(detail)
    }

    findings.push(Finding { place, source, clue, sighting })
  }

  if not pasted.lines.is_empty() {
    findings.push(Finding { place, source, clue: :pasted_header, sighting: pasted })
  }

  if not encoded.lines.is_empty() {
    findings.push(Finding { place, source, clue: :encoded_block, sighting: encoded })
  }

  findings
}

// Notes each detail that the whole text has more often than its pieces do.
fn note_splits(
  whole: Map<Text, Int>,
  in_pieces: Map<Text, Int>,
  edit sightings: Map<Text, Sighting>,
) {
  for detail, count in whole {
    if count > (in_pieces.get(detail) else 0) {
      sightings.get_or_insert(detail, Sighting {}).is_split = true
    }
  }
}

fn Search.count_whole(edit self, text: Str, source: Source) -> Map<Text, Int> {
  @count_details(spelling.readings(text), source)
}

// The end of a link splits no detail that's known, but it may end any other address.
fn Search.count_displayed(edit self, text: Str, markup: Markup, source: Source) -> Map<Text, Int> {
  var most = @count_whole(spelling.displayed(text, markup), source)
  if markup is not :html or most.all((detail, _) => @is_known(detail)) { return most }

  most.retain((detail, _) => @is_known(detail))
  for marked in spelling.readings(spelling.with_link_ends(text)) {
    var link_ends = marked.bytes.find_all_bytes("\0"), counts = Map<Text, Int>()
    for earlier in 0..link_ends.size { link_ends[earlier] -= earlier }
    for address in @other_addresses(marked.replace("\0", ""), link_ends) {
      counts.increment(address)
    }

    keep_most(edit most, counts)
  }

  most
}

fn Search.is_known(self, detail: Str) -> Bool { @origins.has(detail) or @terms.has(detail) }

// Counts each detail in the reading that has the most of it.
fn Search.count_details(edit self, readings: [Text], source: Source) -> Map<Text, Int> {
  var most = Map<Text, Int>(), hyphenated = Map<Text, Int>()
  for with_breaks in readings {
    keep_most(edit hyphenated, @count_hyphenated(with_breaks))

    reading = hyphens.as_spaces(with_breaks)
    var counts = Map<Text, Int>()
    for found in @addresses.matches(reading) { counts.increment(@details[found.value]) }
    for found in @names.matches(word_ends.with_ascii_edges(reading)) {
      counts.increment(@details[found.value])
    }

    for ip in ips.matches(reading, :text) {
      if @ips.has(ip.value) { counts.increment("{ip.value}") }
    }

    // An attachment has to be read by a person anyway, and may list thousands of people.
    if source is not :attachment {
      for address in @other_addresses(reading, link_ends: []) { counts.increment(address) }
    }

    keep_most(edit most, counts)

    // These are counted apart, since one may also be a detail of another kind.
    var term_counts = Map<Text, Int>()
    @term_finder.each_match(reading, found => term_counts.increment(@details[found.value]))
    keep_most(edit most, term_counts)

    var loose_counts = Map<Text, Int>()
    for found in @angled.matches(reading) { loose_counts.increment(@details[found.value]) }
    for found in @phones.matches(reading) { loose_counts.increment(@details[found.value]) }
    keep_most(edit most, loose_counts)
  }

  for detail, count in hyphenated { most.get_or_insert(detail, 0) += count }
  most
}

// A term may be a name too, and isn't counted twice for that.
fn Search.count_hyphenated(self, reading: Str) -> Map<Text, Int> {
  var by_key = Map<Int, Int>(), counts = Map<Text, Int>()
  for found in @hyphenated.matches(reading) { by_key.increment(found.value) }
  for key, count in by_key { counts[@details[key]] = count }
  counts
}

fn keep_most(edit most: Map<Text, Int>, counts: Map<Text, Int>) {
  for detail, count in counts { most[detail] = max(most.get(detail) else 0, count) }
}

// A source may have a second address, and those in a header that couldn't be parsed aren't known.
fn Search.other_addresses(self, reading: Str, link_ends: [Int]) -> List<Text> {
  @any_address.matches(reading, link_ends)
    .map(found => "{found.value}")
    .filter(address => not @origins.has(address) and not aliases.is_scrubbed(address))
}
