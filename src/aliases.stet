// The replacements for names and IDs. They're numbered in order of appearance, so they say nothing
// about the originals.
import ./boundaries { Token }
import ./formats { Format }

pub type Numbering { pub readonly numbers: Map<Text, Int> = Map() }
  // Two different originals never share a number.
  claim every a, m in @numbers {
    every b, n in @numbers { a == b or m != n }
  }
  claim every _, number in @numbers { number <= @numbers.size }

pub fn Numbering.new() -> Numbering { Numbering {} }

pub fn Numbering.number(edit self, original: Str) -> Int {
  // An original keeps the number that it was first given.
  claim @numbers.get(original) == result
  claim every known, number in old @numbers { @numbers.get(known) == number }

  if @numbers.get(original) is some(number) { return number }

  next = @numbers.size + 1
  @numbers[original] = next
  next
}

// A Message-ID or a Content-ID, without its angle brackets.
pub fn id_text(number: Int, token: Token) -> Text { "id-{number}.{token}@scrubbed.invalid" }

pub fn location_text(number: Int) -> Text { "https://scrubbed.invalid/location-{number}" }

pub data FileName { number: Int, format: Format }

pub fn FileName.text(self) -> Text { "attachment-{@number}.{@format.extension}" }

pub type FileNames { pub readonly by_original: Map<Text, FileName> = Map(), count: Int = 0 }

pub fn FileNames.new() -> FileNames { FileNames {} }

// Returns the replacement for a part's name. A part may give several names, or none, and the first
// decides. `format` is used if that has no listed extension.
pub fn FileNames.rename(edit self, originals: [Text], format: Format) -> FileName {
  // A name keeps the replacement that it was first given.
  claim if originals.first() is some(first) { @by_original.get(first) == result }
  claim every known, given in old @by_original { @by_original.get(known) == given }

  first = originals.first() else return @fresh(format)
  name = @by_original.get(first)
    else @fresh(formats.for_extension(formats.extension_of(first)) else format)
  _ = @by_original.get_or_insert(first, name)
  for other in originals[1..] { _ = @by_original.get_or_insert(other, name) }
  name
}

fn FileNames.fresh(edit self, format: Format) -> FileName {
  @count += 1
  FileName { number: @count, format }
}

test "a name that comes again gets the same replacement, and others get their own" {
  var names = FileNames.new()
  expect names.rename(["a.PDF", "b.pdf"], :unknown).text() == "attachment-1.pdf"
  expect names.rename([], :png).text() == "attachment-2.png"
  expect names.rename(["c.jane"], :png).text() == "attachment-3.png"
  expect names.rename([each("a.PDF", "b.pdf")], :png).text() == "attachment-1.pdf"
}
