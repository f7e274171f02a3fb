// Damages tips, so that no model knows the answer, and takes the library's parser for a second
// opinion on what is header and what is body.
import tasks
import extra/mime
import ../testing/drawn { Layer, Layers, Nested, Node }
import ../testing/outline { Item }
import ../reasons { Reason }
import ../testing/samples { run }

type Damage = set_byte(u8) | drop_byte | line(LineDamage)

// Most changes to a single byte leave the structure alone, and these seldom do.
type LineDamage =
  | drop
  | repeat
  | join_to_next
  | end_in_cr
  | blank_before
  | spaces_before
  | junk_before
  | indent
  | unindent
  | junk_after
  | cut_here

fn damaged(tip: [u8], damage: Damage, at: Int) -> List<u8> {
  match damage {
    :set_byte(byte) => concat([tip[..at], [byte], tip[at + 1..]])
    :drop_byte => concat([tip[..at], tip[at + 1..]])
    :line(change) => {
      start = (tip[..at].find_last('\n') else -1) + 1
      (line, rest) = tip[start..].cut('\n')
      after = if change is :cut_here { none } else { rest }
      concat([tip[..start], damaged_line(line, change), after else []])
    }
  }
}

fn damaged_line(line: [u8], change: LineDamage) -> List<u8> {
  match change {
    :drop => []
    // Without a limit, repeating and joining would double a line until memory ran out.
    :repeat => concat([line, "\n", line.first_items(998), "\n"])
    :join_to_next | :cut_here => copy line
    :end_in_cr => concat([line, "\r"])
    :blank_before => concat(["\n", line, "\n"])
    :spaces_before => concat(["  \n", line, "\n"])
    :junk_before => concat(["junk\n", line, "\n"])
    :indent => concat([" ", line, "\n"])
    :unindent => concat([line.trim_start(), "\n"])
    :junk_after => concat([line, " junk\n"])
  }
}

fn check(tip: [u8]) {
  scrubbed = tasks.isolated(limits: tasks.Limits { cpu: :total(10s) }, () => run(tip))
  items = scrubbed.parts()
  report = scrubbed.report
  samples.expect_listed(report, items)
  expect compare(mime.parse(tip, mime.Limits {}).0, "1", items) == items.size
  for item in items {
    if item.what is :text(text) { expect_fields_listed(text, item.place, report) }
  }
}

// Checks that a part is either withheld, or has just the body that the library sees. So no field
// has become text, and no part has gone without a notice. Returns how many items that covers.
fn compare(original: mime.Part, place: Str, items: [Item]) -> Int {
  item = items.first_where(item => item.place == place) else panic("part {place} is missing")
  var count = 1
  match item.what {
    :notice(_) => {}
    :group(_) if reuses_boundary(original) =>
      count += items.count(inner => inner.place.starts_with("{place}."))
    :group(_) => {
      expect original.is_multipart
      for index, inner in original.parts { count += compare(inner, "{place}.{index + 1}", items) }

      // The library drops what's before and after the parts, where each may get a notice.
      for extra in 1..=2 {
        next = "{place}.{original.parts.size + extra}"
        if items.has(Item { place: next, what: :notice(Reason.outside.explanation) }) { count += 1 }
      }
    }
    :message => {
      contents = original.decoded_body_strict()
      count += compare(mime.parse(contents, mime.Limits {}).0, "{place}.1", items)
    }
    :file(contents) =>
      expect original.parts.is_empty() and contents == original.decoded_body_strict()
    :text(text) => {
      expect original.parts.is_empty()
      expect_same_text(text, original.text_strict().replace("\r\n", "\n").replace("\r", "\n"))
    }
  }

  count
}

// RFC 2046 forbids this. The library then takes a boundary line for the inner multipart's, where we
// take it for the outer one's, and neither is wrong.
fn reuses_boundary(group: mime.Part) -> Bool {
  boundary = group.headers.param_lossy("content-type", "boundary") else return false
  group.parts.any(part => has_boundary(part, boundary))
}

fn has_boundary(part: mime.Part, boundary: Str) -> Bool {
  part.headers.param_lossy("content-type", "boundary") == boundary
    or part.parts.any(inner => has_boundary(inner, boundary))
}

fn expect_same_text(text: Str, original: Str) {
  lines = original.lines()
  expect text.lines().size == lines.size
  for index, line in text.lines() {
    has_alias = line.contains("scrubbed.invalid") or line.contains("attachment-")
    expect line == lines[index] or has_alias
  }
}

// A stray blank line makes text of a header for every mail program, so it stays. It has to be
// listed, as a pasted header is.
fn expect_fields_listed(text: Str, place: Str, report: Str) {
  listed = samples.section(report, "Other details")
    .first_where(item => item.starts_with("Part {place}, ") and item.ends_with("pasted header."))
  numbers = samples.line_numbers(listed else "")
  for index, line in text.lines() {
    if line.cut(':') is (name, some(_)) and drawn_fields.any(field => field == name) {
      expect numbers.has(index + 1)
    }
  }
}

const drawn_fields: List<Text> = [
  "Received", "From", "X-Secret", "Content-ID", "Message-ID", "Content-Description", "Content-Type",
]

test "damage lets no field through, and loses no part unlisted" (
  node: Node,
  steps: List<(u16, Damage)>,
) {
  var tip = drawn.source(node).into_bytes()
  for (position, damage) in steps {
    if tip.is_empty() { break }

    // Drawn numbers lean toward small ones, which would all be in the first header.
    tip = damaged(tip, damage, Int(position) * 7919 % tip.size)
  }

  check(tip)
}

test "nor does any kind of damage to any one line" {
  file = Node.file(copy "a,b\n".bytes, :raw)
  inner = Node.parts(:related, :text(2), [:file([0, 1], :base64)])
  forwards: List<Node> = [:forward(inner, :message, :raw), :forward(:text(3), :plain_file, :raw)]
  tip = drawn.source(:parts(:mixed, :text(1), [file] + forwards))
  change = each(LineDamage.all)
  for at, byte in tip.bytes {
    if byte == '\n' { check(damaged(tip, :line(change), at)) }
  }
}

// Each part is inside this many multiparts of its own.
type Row = List<Depth> where 1 <= it.size <= 5
type Depth = Int where 0 <= it <= 3

// The library's parser loses some parts too, so this goes by what was put in the tip.
test "if a damaged boundary line loses any text, something is listed as withheld" (
  row: Row,
  position: u16,
  change: LineDamage,
) {
  var parts = List<Nested>(), starts = List<Int>()
  for index, depth in row {
    layers = Layers(List.filled(depth, Layer.group))
    parts.push(Nested { layers, source: "Content-Type: text/plain\n\nevidence {index}" })
  }

  tip = drawn.row(parts)
  for at in 0..tip.size {
    if tip.bytes[at..].starts_with("\n--") { starts.push(at + 1) }
  }

  scrubbed = run(damaged(tip, :line(change), starts[position % starts.size]))
  if scrubbed.items("Withheld").is_empty() {
    items = scrubbed.parts()
    for index in 0..row.size {
      expect items.any(item => item.what is :text(text) and text.contains("evidence {index}"))
    }
  }
}
