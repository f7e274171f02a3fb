// Searches the subjects and the text of the new message for details that could expose a source.
import extra/mime
import ./aliases { FileName }
import ./blocks
import ./clean { File, Message, Part }
import ./counting { Counter }
import ./details { Details }
import ./findings { Finding, Found, Sighting, Source }
import ./pasted_headers
import ./spelling { Markup }
import ./splits
import ./tally { Tally }

pub type Search { counter: Counter, pub readonly found_terms: Set<Text> = Set() }

// What a text has on its lines, each taken by itself.
data Lines {
  details: Map<Text, Sighting> = Map(),
  pasted_headers: List<Int> = [],
  encoded_blocks: List<Int> = [],
}

pub fn find_all(message: Message, details: Details, terms: [Text]) -> Found {
  var search = Search.new(details, terms), findings = List<Finding>()
  search.search_message(message, edit findings)
  Found { findings, terms: take search.found_terms }
}

pub fn Search.new(removed: Details, terms: [Text]) -> Search {
  Search { counter: Counter.new(removed, terms) }
}

fn Search.search_message(edit self, message: Message, edit findings: List<Finding>) {
  if message.subject is some(subject) {
    findings += @in_text(subject, :plain, message.body.place, :subject)
  }

  @search_part(message.body, edit findings)
}

fn Search.search_part(edit self, part: Part, edit findings: List<Finding>) {
  match part.content {
    :text(body) =>
      findings += @in_text(body.text, spelling.markup_of(body.format), part.place, :body)
    :file(file) => findings += @in_file(file, part.name, part.place)
    :multipart(group) => for inner in group.parts { @search_part(inner, edit findings) }
    :forwarded(message) => @search_message(message, edit findings)
    :withheld(_) => {}
  }
}

// An attachment is only searched if its type or its name says that it's text.
pub fn Search.in_file(edit self, file: File, name: FileName?, place: Str) -> List<Finding> {
  formats = [file.format, name?.format else :unknown]
  if not file.is_text and not formats.any(format => format.is_text()) { return [] }

  text = decoded(file)
  markup: Markup = if formats.any(format => format.media_type == "text/html") {
    :html
  } else if text.first_bytes("begin:v".size).equals_no_case_ascii("begin:v") {
    :folded_lines
  } else {
    :plain
  }

  @in_text(text, markup, place, :attachment)
}

// Dropping the NULs brings out the ASCII in UTF-16 or UTF-32 that isn't marked as such.
fn decoded(file: File) -> Text {
  content_type = "text/plain; charset={file.charset else ""}"
  mime.decode_web_page_lossy(file.contents, content_type).replace("\0", "")
}

pub fn Search.in_text(
  edit self,
  text: Str,
  markup: Markup,
  place: Str,
  source: Source,
) -> List<Finding> {
  var (lines, total) = @search_lines(text, source)
  for detail in splits.find(text, markup, source, total, edit @counter) {
    lines.details.get_or_insert(detail, Sighting {}).is_split = true
  }

  for detail, _ in lines.details {
    if @counter.is_term(detail) { @found_terms.add(detail) }
  }

  @findings(lines, place, source)
}

// Also returns how often all the lines have each detail.
fn Search.search_lines(edit self, text: Str, source: Source) -> (Lines, Tally) {
  var lines = Lines {}, total = Tally.new()
  for index, line in text.lines() {
    readings = spelling.readings(line)
    tally = @counter.in_readings(readings, source)
    for detail, _ in tally.counts {
      lines.details.get_or_insert(detail, Sighting {}).lines.push(index + 1)
    }

    total.add_all(tally)
    if source is :attachment { continue }
    if pasted_headers.is_field(readings[0]) { lines.pasted_headers.push(index + 1) }
    if blocks.begins_in(readings[0]) { lines.encoded_blocks.push(index + 1) }
  }

  (lines, total)
}

fn Search.findings(self, lines: Lines, place: Str, source: Source) -> List<Finding> {
  var findings = lines.details.map((detail, sighting) => {
    Finding { place, source, clue: @counter.clue(detail), sighting }
  })

  if not lines.pasted_headers.is_empty() {
    sighting = Sighting { lines: lines.pasted_headers }
    findings.push(Finding { place, source, clue: :pasted_header, sighting })
  }

  if not lines.encoded_blocks.is_empty() {
    sighting = Sighting { lines: lines.encoded_blocks }
    findings.push(Finding { place, source, clue: :encoded_block, sighting })
  }

  findings
}
