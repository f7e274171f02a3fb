// Draws IP addresses as headers and logs write them, and checks that the review list has just those
// that a header had.
import addr
import codec
import ./testing/drawn { Layers, Nested, Transfer }
import ./testing/samples { listed }

type Ip = v4([u8; 4]) | v6([u16; 8])

// `gap` chooses which zero groups become "::", if there are any.
data Spelling { is_upper: Bool, is_padded: Bool, gap: u8?, has_dotted_end: Bool }

fn spelled(ip: Ip, spelling: Spelling) -> Text {
  match ip {
    :v4(numbers) => dotted(numbers, spelling.is_padded)
    :v6(numbers) => {
      var groups = numbers.map(number => number.hex(if spelling.is_padded { 4 } else { 1 }))
      if spelling.has_dotted_end {
        groups.truncate(6)
        groups.push(dotted(concat([numbers[6].be_bytes(), numbers[7].be_bytes()]), false))
      }

      text = with_gap(groups, spelling.gap)
      if spelling.is_upper { text.upper_ascii() } else { text }
    }
  }
}

fn dotted(numbers: [u8], is_padded: Bool) -> Text {
  numbers.map(number => number.zero_pad(if is_padded { 3 } else { 1 })).join(".")
}

fn with_gap(groups: [Text], choice: u8?) -> Text {
  var gaps = List<Text>()
  for start in 0..groups.size {
    for end in start + 1..=groups.size {
      if groups[start..end].all(group => group is "0" | "0000") {
        gaps.push("{groups[..start].join(":")}::{groups[end..].join(":")}")
      }
    }
  }

  gaps.retain(text => text != "::")
  if choice is some(at) and not gaps.is_empty() { gaps[at % gaps.size] } else { groups.join(":") }
}

fn quoted(ip: Ip) -> Text {
  address = addr.parse(spelled(ip, Spelling {
    is_upper: false,
    is_padded: false,
    gap: none,
    has_dotted_end: false,
  })) else panic("not an address")

  "\"{address.unmapped()}\""
}

table Field | label: Str         | before: Str         | after: Str {
  received  | "Received"         | "from pc7\n\t(["    | "]) by mx"
  tagged    | "Received"         | "from pc7 ([IPv6:"  | "]:587)"
  bare      | "X-Originating-IP" | ""                  | ""
  spf       | "Received-SPF"     | "pass client-ip="   | "; helo=pc7"
  filter    | "X-Spam-Report"    | "src:"              | ":accepted"
  port      | "X-Forwarded-For"  | "unknown, "         | ":50112"
  link      | "List-Help"        | "<https://a/?ip%3D" | "%26b>"
}

table Setting | before: Str   | after: Str {
  alone       | ""            | ""
  sentence    | "It was "     | ".Each"
  colons      | "[ip]:"       | ": reset"
  labels      | "interface:"  | ":failed"
  tagged      | "IPv6:"       | "]"
  port        | "1736086440:" | ":50112: reset"
  dotted_port | "> "          | ".443"
  zone        | "("           | "%zone0)"
  network     | "ip:"         | "/64"
  json        | "\"x\\n"      | "\\n\""
  letters     | "from"        | "port"
  chinese     | "来自"        | "的"
}

// A missing group is a zero, so that there are long runs of them.
test "any address is found, however the header and the text each write it" (
  v4: [u8; 4]?,
  groups: [u16?; 8],
  field: Field,
  in_field: Spelling,
  setting: Setting,
  in_text: Spelling,
) {
  var v6 = [u16(0); 8]
  for at, group in groups { v6[at] = group else 0 }
  ip: Ip = if v4 is some(numbers) { :v4(numbers) } else { :v6(v6) }
  header = "{field.label}: {field.before}{spelled(ip, in_field)}{field.after}\n"
  expect listed("{header}\n{setting.before}{spelled(ip, in_text)}{setting.after}", "Removed")
    .has("Part 1, line 1: {quoted(ip)}, an IP address from the {field.label} field of part 1.")
}

// Some of these are written as a piece of another.
table Host    | ip: Ip {
  office      | :v4([203, 0, 113, 7])
  longer_end  | :v4([203, 0, 113, 70])
  short_start | :v4([3, 0, 113, 7])
  laptop      | :v6([0x2001, 0xdb8, 0, 0, 0, 0, 0, 7])
  more_digits | :v6([0x2001, 0xdb8, 0, 0, 0, 0, 0, 0x7a])
  more_after  | :v6([0x2001, 0xdb8, 0, 0, 0, 0, 7, 0x443])
  more_before | :v6([6, 0x2001, 0xdb8, 0, 0, 0, 0, 7])
  network     | :v6([0x2001, 0xdb8, 0, 0, 0, 0, 0, 0])
  only_end    | :v6([0, 0, 0, 0, 0, 0, 0, 7])
}

type Escape = plain | entities | percent_twice | encoded_word | wide | invisible

fn escaped(text: Str, escape: Escape) -> Text {
  match escape {
    :plain => "{text}"
    :entities => text.bytes.map(byte => "&#{byte};").join("")
    :percent_twice => text.bytes.map(byte => "%25{byte.hex(2)}").join("")
    :encoded_word => "=?utf-8?B?{codec.base64(text)}?="
    :wide => text.replace(".", "\u{ff0e}").replace(":", "\u{ff1a}")
    :invisible => text.replace("0", "0\u{200b}")
  }
}

data Word { host: Host, spelling: Spelling, escape: Escape }

table Medium | media_type: Str    | is_file: Bool {
  plain      | "text/plain"       | false
  html       | "text/html"        | false
  log        | "a/b; name=a.log"  | true
  json       | "application/json" | true
}

type Line = List<Word> where it.size <= 3
type Lines = List<Line> where it.size <= 5
type Fields = List<(Field, Host, Spelling)> where it.size <= 2
type Parts = List<Drawn> where it.size <= 4

// Each is a forwarded message, so that it can have a subject.
data Drawn {
  layers: Layers,
  fields: Fields,
  subject: Line,
  medium: Medium,
  lines: Lines,
  transfer: Transfer,
}

fn Drawn.source(self) -> Text {
  var text = "Content-Type: message/rfc822\n\nSubject: {written(@subject)}\n"
  for (field, host, spelling) in @fields {
    text.add("{field.label}: {field.before}{spelled(host.ip, spelling)}{field.after}\n")
  }

  body = @lines.map(line => written(line)).join("\n")
  text + "Content-Type: {@medium.media_type}; charset=utf-8\n{drawn.encoded(body, @transfer)}"
}

fn written(line: Line) -> Text {
  line.map(word => "({escaped(spelled(word.host.ip, word.spelling), word.escape)})").join(" ")
}

// The dotted end of an IPv6 address is an IPv4 address too, since no digit touches it.
fn written_ips(host: Host, spelling: Spelling) -> List<Ip> {
  if host.ip is :v6(numbers) and spelling.has_dotted_end {
    (high, low) = (numbers[6].be_bytes(), numbers[7].be_bytes())
    return [host.ip, :v4([high[0], high[1], low[0], low[1]])]
  }

  [host.ip]
}

fn has_ip(line: Line, ip: Ip) -> Bool {
  line.any(word => written_ips(word.host, word.spelling).has(ip))
}

// Returns each position at which the list has to have the address.
fn Drawn.positions(self, ip: Ip) -> List<Text> {
  var found = List<Text>(), numbers = List<Int>()
  if has_ip(@subject, ip) { found.push("subject") }
  for index, line in @lines {
    if has_ip(line, ip) { numbers.push(index + 1) }
  }

  if samples.position(numbers, is_split: false, is_in_file: @medium.is_file) is some(position) {
    found.push(position)
  }

  found
}

test "just the addresses that a field had are listed, with their parts and lines" (parts: Parts) {
  var origins = Map<Ip, Text>(), expected = List<Text>()
  for index, part in parts {
    for (field, host, spelling) in part.fields {
      origin = "the {field.label} field of part {place(parts, index)}"
      for ip in written_ips(host, spelling) { _ = origins.get_or_insert(ip, origin) }
    }
  }

  for index, part in parts {
    for ip, origin in origins {
      for position in part.positions(ip) {
        title = "Part {place(parts, index)}, {position}"
        expected.push("{title}: {quoted(ip)}, an IP address from {origin}.")
      }
    }
  }

  tip = drawn.row(parts.map(part => Nested { layers: part.layers, source: part.source() }))
  expect listed(tip, "Removed details").sorted() == expected.sorted()
}

fn place(parts: Parts, index: Int) -> Text { "{drawn.place_in_row(index, parts[index].layers)}.1" }
