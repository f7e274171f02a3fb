// Replaces the names and IDs that subjects and text refer to, so that they match the new headers.
// The text is evidence, so a mention that's in doubt is left as it is.
import unicode
import ./aliases { Numbering }
import ./boundaries { Token }
import ./candidates { Candidates }
import ./clean { Message, Part }
import ./findings { Source }
import ./formats
import ./naming { Naming }
import ./removed { Removed }
import ./traced { Span }
import ./word_ends { is_alphanumeric, is_in_longer_name, may_end_mention, may_start_mention }

// How many mentions were replaced, and the numbers of the IDs and locations that links pointed to.
// `new_names` says where the replacements are, in the subject or the text at each place.
pub data Replaced {
  count: Int = 0,
  linked_ids: Set<Int> = Set(),
  linked_locations: Set<Int> = Set(),
  new_names: Map<(Text, Source), List<Span>> = Map(),
}

// Where an original counts as a mention, and what replaces it.
type Rule =
  | file(Text)       // a file name that stands alone, outside any web address
  | id(Text)         // an ID that stands alone
  | link(Text, Int)  // a cid: or mid: URL, written just as its ID was, and that ID's number
  | scheme           // the start of any other cid: or mid: URL

// Locations are kept apart, since an image's is often its file name too. One only counts as the
// whole of a link or an image's source. A name that's `ambiguous` only counts if it's one of
// `exact_originals`, in just that case.
type Replacer {
  rules: Map<Text, Rule>,
  locations: Map<Text, Int>,
  ambiguous: Set<Text>,
  exact_originals: Set<Text>,
  candidates: Map<(Text, Source), Candidates>,
  ids: Numbering,
  token: Token,
  done: Replaced = Replaced {},
}

const schemes: List<Text> = ["cid:", "mid:"]
const url_bytes = ascii_set_where(byte => byte is '!'..='~' and not "\"'<>()[]&:".has(byte))
const link_attributes: List<Text> = ["src", "srcset", "href", "background", "poster", "data"]
const punctuation = ascii_set(".,;")

pub fn replace_all(
  edit message: Message,
  removed: Removed,
  naming: Naming,
  token: Token,
) -> Replaced {
  // The attachments and the shape are left alone.
  claim clean.same_but_words(old message, message)

  var rules = rules_for(removed, naming, token), locations = removed.locations.by_original()
  exact_originals = Set.of(rules.keys())
  found = candidates.find_all(message, rules.keys() + locations.keys(), removed)
  add_lower_case(edit rules)
  add_lower_case(edit locations)
  var replacer = Replacer {
    rules,
    locations,
    ambiguous: removed.file_names.ambiguous(),
    exact_originals,
    candidates: found,
    ids: removed.ids,
    token,
  }

  replacer.edit_message(edit message)
  take replacer.done
}

// Adds the keys under which a mention is looked up if its case matches no original's.
fn add_lower_case<T: Copy>(edit by_original: Map<Text, T>) {
  for original in by_original.keys() {
    lower = original.lower_ascii()
    if not by_original.has(lower) { by_original[lower] = copy by_original[original] }
  }
}

fn rules_for(removed: Removed, naming: Naming, token: Token) -> Map<Text, Rule> {
  var rules = Map<Text, Rule>()
  for original, name in removed.file_names.by_original() {
    if is_plainly_a_file(original) { rules[original] = :file(naming.text(name)) }
  }

  for id, number in removed.ids.by_original() {
    alias = aliases.id_text(number, token)
    if id.has('@') { rules[id] = :id(alias) }
    for scheme in schemes {
      rules[scheme + id] = :link(scheme + alias, number)
      _ = rules.get_or_insert(scheme + id.replace(" ", "%20"), :link(scheme + alias, number))
    }
  }

  for scheme in schemes { rules[scheme] = :scheme }
  rules
}

// An attachment called "budget" or "3.5" mustn't take that word out of the text.
fn is_plainly_a_file(name: Str) -> Bool {
  extension = formats.extension_of(name)
  name.size > extension.size + 1
    and extension.bytes.any(byte => byte.is_letter())
    and extension.bytes.all(byte => is_alphanumeric(byte))
}

fn Replacer.edit_message(edit self, edit message: Message) {
  claim clean.same_but_words(old message, message)

  if edit message.subject is some(subject) {
    subject = @replaced(subject, (message.body.place, :subject))
  }

  @edit_part(edit message.body)
}

fn Replacer.edit_part(edit self, edit part: Part) {
  claim clean.same_part_but_words(old part, part)

  match edit part.content {
    :text(body) => body.text = @replaced(body.text, (part.place, :body))
    :multipart(group) => for edit inner in group.parts { @edit_part(edit inner) }
    :forwarded(message) => @edit_message(edit message)
    :file(_) | :withheld(_) => {}
  }
}

fn Replacer.replaced(edit self, source: Str, key: (Text, Source)) -> Text {
  found = @candidates.swap_remove(key) else return source
  unescaped = found.unescaped
  var out = "", copied = 0, scanned = 0, is_in_url = false, spans = List<Span>()
  for span in found.spans {
    is_in_url = ends_in_web_address(unescaped.text[scanned..span.start], is_in_url)
    scanned = span.start

    start = unescaped.source_offset(span.start)
    if start < copied { continue }
    (replacement, end) = @replacement(unescaped.text, span, is_in_url) else continue
    out.add(source[copied..start])
    spans.push(Span { start: out.size, end: out.size + replacement.size })
    out.add(replacement)
    copied = unescaped.source_offset(end)
    @done.count += 1
  }

  if not spans.is_empty() { @done.new_names[key] = spans }
  out.add(source[copied..])
  out
}

// Returns the new text for a match, and where the old text ends.
fn Replacer.replacement(edit self, text: Str, span: Span, is_in_url: Bool) -> (Text, Int)? {
  before = text[..span.start]
  after = text[span.end..]

  // Two originals may differ only in case, and then the exact one is meant.
  exact = with_lower_scheme(span.within(text))
  lower = exact.lower_ascii()
  if (@locations.get(exact) else @locations.get(lower)) is some(number) and is_link(before, after) {
    @done.linked_locations.add(number)
    return (aliases.location_text(number), span.end)
  }

  if @ambiguous.has(lower) and not @exact_originals.has(exact) { return none }

  rule = copy try (@rules.get(exact) else @rules.get(lower))
  match rule {
    :file(_) if is_in_url or is_in_longer_name(before, exact, after) => none
    :file(alias) | :id(alias) if may_start_mention(before) and may_end_mention(after) =>
      (alias, span.end)
    :link(url, number) if starts_url(before) and may_end_mention(after) => {
      @done.linked_ids.add(number)
      (url, span.end)
    }
    :link(_, _) | :scheme if starts_url(before) => @replacement_url(text, span.start)
    else => none
  }
}

// The case of a URL's scheme means nothing, though that of its ID does.
fn with_lower_scheme(mention: Str) -> Text {
  start = mention.first_bytes("cid:".size).lower_ascii()
  if schemes.has(start) { start + mention[start.size..] } else { "{mention}" }
}

// A URL may have escapes, or name a part that an earlier reply dropped. Its ID can still name a
// host.
fn Replacer.replacement_url(edit self, text: Str, start: Int) -> (Text, Int)? {
  id_start = start + "cid:".size
  rest = text[id_start..]
  written = rest[..rest.skip(0, url_bytes)].trim_end_chars(punctuation)
  id = written.percent_decode() else "{written}"

  // Otherwise it's prose, such as "CID:1234" for a customer.
  if not id.has('@') and not @ids.numbers.has(id) { return none }

  number = @ids.number(id)
  @done.linked_ids.add(number)
  ("{text[start..id_start]}{aliases.id_text(number, @token)}", id_start + written.size)
}

fn starts_url(before: [u8]) -> Bool { not (before.last() is some(byte) and is_alphanumeric(byte)) }

// A text is taken a piece at a time, so that a long word isn't read again for each match in it.
fn ends_in_web_address(piece: Str, began_in_one: Bool) -> Bool {
  (earlier, word) = unicode.split_suffix_where(piece, char => not ends_web_address(char))
  word.contains("://") or (began_in_one and earlier.is_empty())
}

fn ends_web_address(char: Char) -> Bool { char.is_space() or char is '"' | '\'' | '<' | '>' }

// Whether what's between `before` and `after` is the whole of a link in HTML or CSS.
fn is_link(before: [u8], after: [u8]) -> Bool {
  next = after.first() else return false
  is_quoted = next is '"' | '\'' and before.last() == next
  lead = (if is_quoted { before[..before.size - 1] } else { before }).trim_end()
  if ends_with_no_case(lead, "url(") { return is_quoted or after.trim_start().starts_with(")") }

  name = (lead.strip_suffix("=") else return false).trim_end()
  link_attributes.any(known => ends_with_no_case(name, known))
    and (is_quoted or next.is_space() or next == '>')
}

fn ends_with_no_case(text: [u8], end: Str) -> Bool {
  text.last_items(end.size).equals_no_case_ascii(end)
}
