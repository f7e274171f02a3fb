// Draws tips whose subjects and text mention their parts, and checks that each mention still points
// to the same part of the new message, and that a part which no link points to is listed.
import extra/mime
import ../testing/drawn { Layers, Nested, Transfer }
import ../testing/samples { run }

// Some of these differ only in case, or begin or end with another.
table Name | text: Str {
  lower    | "jane.pdf"
  upper    | "JANE.pdf"
  longer   | "my jane.pdf"
  logo     | "logo.png"
  accented | "résumé.docx"
  marked   | "Jane's R&D.pdf"
}

table Id  | text: Str {
  lower   | "a@pc"
  upper   | "A@pc"
  longer  | "a@pc.example"
  short   | "ii_1"
  tenth   | "ii_10"
  literal | "logo.png@[10.0.0.1]"
  image   | "image.png"
  second  | "image (1).png"
  spaced  | "ii_1 0"
  marked  | "a&b@pc"
}

table Location | text: Str {
  logo         | "logo.png"
  query        | "https://pc/?a&b"
  folder       | "https://pc/"
}

// A mention is of the part with this index, counted round. It's left out if that has no such thing.
type Mention =
  | name(u8)
  | link(u8, Scheme, Bool)
  | bare_id(u8)
  | location(u8, Link)
  | missing_link(Bool)
  | relative_link
  | words

table Scheme | text: Str {
  cid        | "cid:"
  upper_cid  | "CID:"
  mid        | "mid:"
}

table Link | before: Str | after: Str {
  quoted   | "src=\""    | "\""
  spaced   | "HREF = '"  | "'"
  unquoted | "<img src=" | ">"
  in_style | "url("      | ")"
}

// How a page writes the characters of an original.
type Escaping = as_they_are | only_ampersands | every_mark

fn escaped(original: Str, escaping: Escaping) -> Text {
  match escaping {
    :as_they_are => "{original}"
    :only_ampersands => original.replace("&", "&amp;")
    :every_mark => original.char_list()
      .map(char => if char is 'a'..='z' { "{char}" } else { "&#{Int(char)};" })
      .join("")
  }
}

type Mentions = List<Mention> where it.size <= 8
type Parts = List<Drawn> where 1 <= it.size <= 6

// Each is a forwarded message, which holds some text and an attachment.
data Drawn {
  layers: Layers,
  reply_to: Id?,
  subject: Mentions,
  text: Mentions,
  transfer: Transfer,
  name: Name?,
  second_name: Name?,
  id: Id?,
  location: Location?,
  escaping: Escaping,
  is_location_folded: Bool,
}

// In a message's ID, unlike a part's, spaces and words in brackets mean nothing.
fn Drawn.reply_id(self) -> Id? {
  if @reply_to?.text.has(' ') == true { none } else { @reply_to }
}

// What's written before and after an original, which is told from the others by `key`.
data Spelled { before: Text, original: Text, after: Text, key: Text? }

fn spelled(mention: Mention, parts: Parts) -> Spelled? {
  match mention {
    :name(at) => {
      name = (try parts[at % parts.size].name).text
      Spelled { before: "see (", original: name, after: ").", key: "name {name}" }
    }
    :link(at, scheme, is_escaped) => {
      id = (try parts[at % parts.size].id).text
      original = if is_escaped { id.percent_encode() } else { "{id}" }
      Spelled { before: "src=\"{scheme.text}", original, after: "\"", key: "id {id}" }
    }
    :bare_id(at) => {
      id = (try parts[at % parts.size].id).text
      Spelled {
        before: "<",
        original: id,
        after: ">",
        key: if id.has('@') { "id {id}" } else { none },
      }
    }
    :location(at, link) => {
      original = (try parts[at % parts.size].location).text
      Spelled { before: link.before, original, after: link.after, key: "location {original}" }
    }
    :missing_link(is_second) => {
      id = if is_second { "gone@pc.example" } else { "gone@pc" }
      Spelled { before: "cid:", original: id, after: ",", key: "id {id}" }
    }
    :relative_link => Spelled { before: "src=\"", original: "?a&b", after: "\"", key: none }
    :words => Spelled { before: "", original: "acid:ii_1 /home/jane.pdfs", after: "", key: none }
  }
}

fn written(mentions: Mentions, parts: Parts, escaping: Escaping) -> Text {
  mentions
    .filter_map(mention => spelled(mention, parts))
    .map(word => "{word.before}{escaped(word.original, escaping)}{word.after} |")
    .join("")
}

fn source(part: Drawn, parts: Parts) -> Text {
  var header = "Subject: {written(part.subject, parts, :as_they_are)}\n", file = "Content-Type: a/b"
  if part.reply_id() is some(id) { header.add("In-Reply-To: <{id.text}>\n") }
  if part.name is some(name) {
    if part.second_name is some(second) { file.add("; name=\"{second.text}\"") }
    file.add("\nContent-Disposition: attachment; filename*=utf-8''{name.text.percent_encode()}")
  }

  if part.id is some(id) { file.add("\nContent-ID: <{id.text}>") }
  if part.location is some(location) {
    fold = if part.is_location_folded { "\n " } else { "" }
    file.add("\nContent-Location: {location.text[..4]}{fold}{location.text[4..]}")
  }

  // The attachment has the same mentions as the text, and has to keep them.
  text = written(part.text, parts, part.escaping)
  page = "Content-Type: text/html\n{drawn.encoded(text, part.transfer)}"
  body = samples.group("related", "inner", [page, "{file}\n\n{text}"])
  "Content-Type: message/rfc822\n\n{header}{body}"
}

fn tip_of(parts: Parts) -> Text {
  drawn.row(parts.map(part => Nested { layers: part.layers, source: source(part, parts) }))
}

// The replacements that have been seen so far.
type Pairs { by_key: Map<Text, Text> = Map() }

fn Pairs.add(edit self, key: Str, alias: Str) {
  expect alias.starts_with("attachment-") or alias.contains("scrubbed.invalid")
  expect @by_key.all((known, given) => (known == key) == (given == alias))
  @by_key[key] = alias
}

fn Pairs.add_id(edit self, id: Id?, field: Text?) {
  expect (id is none) == (field is none)
  if id is some(original) and field is some(value) {
    @add("id {original.text}", value.trim_prefix("<").trim_suffix(">"))
  }
}

fn Pairs.add_text(edit self, text: Str, mentions: Mentions, parts: Parts, escaping: Escaping) {
  words = mentions.filter_map(mention => spelled(mention, parts))
  pieces = text.split_text(" |").list()
  expect pieces.size == words.size + 1 and pieces.last() == ""
  for index, word in words {
    // A scheme may come back in lower case.
    piece = pieces[index]
    expect piece.lower_ascii().starts_with(word.before.lower_ascii())
      and piece.ends_with(word.after)

    middle = piece[word.before.size..piece.size - word.after.size]
    if word.key is some(key) {
      @add(key, middle)
    } else {
      expect middle == escaped(word.original, escaping)
    }
  }
}

fn innermost(part: mime.Part, levels: Int) -> read mime.Part {
  if levels == 0 { part } else { innermost(part.parts[0], levels - 1) }
}

test "an original has one replacement everywhere, and shares it with no other" (parts: Parts) {
  new_message = run(tip_of(parts)).message
  root = mime.parse(new_message, mime.Limits {}).0
  var pairs = Pairs {}
  for index, part in parts {
    message = innermost(root.parts[index], part.layers.size + 1)
    [page, file] = message.parts else panic("the message has changed its shape")
    pairs.add_id(part.reply_id(), message.headers.get_text("in-reply-to"))
    pairs.add_id(part.id, file.headers.get_text("content-id"))
    pairs.add("name {part.name?.text else "of part {index}"}", file.headers.file_name() else "")
    if part.location is some(location) {
      pairs.add("location {location.text}", file.headers.get_text("content-location") else "")
    }

    pairs.add_text(message.headers.get_text("subject") else "", part.subject, parts, :as_they_are)
    pairs.add_text(page.text_strict(), part.text, parts, part.escaping)
    expect file.decoded_body_strict() == written(part.text, parts, part.escaping).bytes
  }
}

// A file's name or a bare ID is replaced too, but doesn't make a page show the part.
fn links_to(mention: Mention, target: Drawn, parts: Parts) -> Bool {
  match mention {
    :link(at, _, _) => target.id is not none and parts[at % parts.size].id == target.id
    :location(at, _) => parts[at % parts.size].location == target.location
    :name(_) | :bare_id(_) | :missing_link(_) | :relative_link | :words => false
  }
}

test "an attachment that had a location is listed just if nothing links to it" (parts: Parts) {
  mentions = parts.flat_map(part => part.subject + part.text)
  var expected = List<Text>()
  for index, part in parts {
    if part.location is none or mentions.any(mention => links_to(mention, part, parts)) { continue }

    place = "{drawn.place_in_row(index, part.layers)}.1.2"
    expected.push(
      "Part {place}: no link to this attachment was found, so it may no longer show in its page."
    )
  }

  changes = samples.listed(tip_of(parts), "Other changes")
  expect changes.filter(item => item.contains("no link")) == expected
}
