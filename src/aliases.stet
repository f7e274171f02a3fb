// The replacements for names and IDs. They're numbered in order of appearance, so they say nothing
// about the originals.
import ./boundaries { Token }
import ./formats { Format }

// `others` has any further variants of the originals.
pub type Numbering { pub readonly numbers: Map<Text, Int> = Map(), others: Map<Text, Int> = Map() }
  // Two different originals never share a number.
  claim every a, m in @numbers {
    every b, n in @numbers { a == b or m != n }
  }
  claim every _, number in @numbers { number <= @numbers.size }

pub fn Numbering.new() -> Numbering { Numbering {} }

pub fn Numbering.number(edit self, original: Str) -> Int {
  // An original keeps the number that it was first given.
  claim @numbers.get(original) == result
  claim every known, number in old @numbers { @numbers.get(known) == number }

  if @numbers.get(original) is some(number) { return number }

  next = @numbers.size + 1
  @numbers[original] = next
  next
}

// Returns the number of an original that a header gives in several variants. The first decides.
pub fn Numbering.number_variants(edit self, variants: [Text]) -> Int? {
  claim if variants.first() is some(first) { @numbers.get(first) == result }
  claim every known, number in old @numbers { @numbers.get(known) == number }

  number = @number(try variants.first())
  for other in variants[1..] { _ = @others.get_or_insert(other, number) }
  number
}

pub fn Numbering.by_original(self) -> Map<Text, Int> {
  claim every original, number in @numbers { result.get(original) == number }

  var numbers = copy @numbers
  for other, number in @others { _ = numbers.get_or_insert(other, number) }
  numbers
}

// A Message-ID or a Content-ID, without its angle brackets.
pub fn id_text(number: Int, token: Token) -> Text { "id-{number}.{token}@scrubbed.invalid" }

// The new IDs are shaped like addresses.
pub fn is_scrubbed(address: Str) -> Bool { address.ends_with("@scrubbed.invalid") }

pub fn location_text(number: Int) -> Text { "https://scrubbed.invalid/location-{number}" }

pub data FileName { number: Int, format: Format }

pub fn FileName.text(self) -> Text { "attachment-{@number}.{@format.extension}" }

// Different numbers are written differently, so what's proved of them holds in the message too.
pub proof fn ids_differ(a: Int, b: Int, token: Token) {
  require a != b
  claim id_text(a, token) != id_text(b, token)
  claim location_text(a) != location_text(b)
}

pub proof fn names_differ(a: FileName, b: FileName) {
  require a.number != b.number
  claim a.text() != b.text()
}

// `shown` has the names that a reader of the tip would see, and `others` those that a part gave
// besides, such as a name's ending. `shared` has those of the others that different files gave.
// `given` has each replacement, even that of a part with no name.
pub type FileNames {
  pub readonly shown: Map<Text, FileName> = Map(),
  others: Map<Text, FileName> = Map(),
  shared: Set<Text> = Set(),
  pub readonly given: List<FileName> = [],
}
  // Attachments with different names get different numbers.
  claim every a, m in @shown {
    every b, n in @shown { a == b or m.number != n.number }
  }
  claim every _, name in @shown { name.number <= @given.size and @given.has(name) }

pub fn FileNames.new() -> FileNames { FileNames {} }

// Returns the replacement for a part's name. A part may give several names, or none, and the first
// decides. `format` is used if that has no listed extension.
pub fn FileNames.rename(edit self, originals: [Text], format: Format) -> FileName {
  // A name keeps the replacement that it was first given.
  claim if originals.first() is some(first) { @shown.get(first) == result }
  claim every known, earlier in old @shown { @shown.get(known) == earlier }

  // A new name, or a part with none, gets a number that no earlier part has.
  claim (originals.first() is some(first) and (old @shown).has(first))
    or result.number > (old @given).size
  claim result.number <= @given.size and (old @given).size <= @given.size
  claim @given.has(result) and (old @given).is_prefix_of(@given)

  first = originals.first() else return @next(format)
  if not @shown.has(first) {
    listed = formats.for_extension(formats.extension_of(first))
    @shown[first] = @next(listed else format)
  }

  name = copy @shown[first]
  for other in originals[1..] {
    if @others.get_or_insert(other, name) != name { @shared.add(other) }
  }

  name
}

fn FileNames.next(edit self, format: Format) -> FileName {
  name = FileName { number: @given.size + 1, format }
  @given.push(name)
  name
}

// Returns what replaces each name in the text. If a part is shown by a name, that's the one meant.
pub fn FileNames.by_original(self) -> Map<Text, FileName> {
  claim every original, name in @shown { result.get(original) == name }

  var names = copy @shown
  for original, name in @others {
    if not @shared.has(original) { _ = names.get_or_insert(original, name) }
  }

  names
}

// This has even those that nothing replaces.
pub fn FileNames.originals(self) -> List<Text> { @shown.keys() + @others.keys() }

// Returns, in lower case, each of the other names that could mean several files if case is ignored.
pub fn FileNames.ambiguous(self) -> Set<Text> {
  var first = Map<Text, FileName>(), found = Set<Text>()
  for original, name in @others {
    if @shown.has(original) { continue }
    lower = original.lower_ascii()
    if first.get_or_insert(lower, name) != name or @shared.has(original) { found.add(lower) }
  }

  for original, name in @shown {
    lower = original.lower_ascii()
    if (first.get(lower) else name) != name { found.add(lower) }
  }

  found
}

test "a name that comes again gets the same replacement, and others get their own" {
  var names = FileNames.new()
  expect names.rename(["a.PDF", "b.pdf"], :unknown).text() == "attachment-1.pdf"
  expect names.rename([], :png).text() == "attachment-2.png"
  expect names.rename(["c.jane"], :png).text() == "attachment-3.png"
  expect names.rename(["a.PDF"], :png).text() == "attachment-1.pdf"
}

test "a part's second name stands for it, until another part is shown by that name" {
  var names = FileNames.new()
  _ = names.rename(["a.pdf", "b.pdf"], :pdf)
  expect names.by_original()["b.pdf"].text() == "attachment-1.pdf"
  expect names.rename(["b.pdf"], :pdf).text() == "attachment-2.pdf"
  expect names.by_original()["b.pdf"].text() == "attachment-2.pdf"
}

test "a second name that different files gave stands for none of them" {
  var names = FileNames.new()
  for first in ["a.pdf", "a.pdf"] { _ = names.rename([first, "c.pdf"], :pdf) }
  expect names.by_original().has("c.pdf") and names.ambiguous().is_empty()
  _ = names.rename(["b.pdf", "c.pdf"], :pdf)
  expect not names.by_original().has("c.pdf") and names.ambiguous().keys() == ["c.pdf"]
}
