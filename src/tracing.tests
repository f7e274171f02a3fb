import ./testing/drawn
import ./traced { Span }

// Returns where the last reading of the text has `wanted`, as the text spells it.
fn spelled(text: Str, wanted: Str) -> Text {
  reading = readings(Traced.of(text)).pop() else panic("no reading")
  start = reading.text.find_bytes(wanted) else panic("not found")
  span = reading.source_span(Span { start, end: start + wanted.size })
  "{text[span.start..span.end]}"
}

expect spelled("ß \u{200b}ZO\u{ad}E\u{301}\u{200b}!", "zoé") == "ZO\u{ad}E\u{301}"
expect spelled("a  Al \u{a0}\n Roe  b", "al roe") == "Al \u{a0}\n Roe"
expect spelled("%20%C3%89%2540&amp;#98;&amp;c", "é@b") == "%C3%89%2540&amp;#98;"
expect spelled("=?utf-8?Q?a_?= =?utf-8?Q?b_Al_c?= =?utf-8?Q?_d?=", "al") == "=?utf-8?Q?b_Al_c?="

expect spelled("a =?utf-8?Q?Zo=C3?= =?utf-8?Q?=AB?= b", "zoë")
  == "=?utf-8?Q?Zo=C3?= =?utf-8?Q?=AB?="

test "each character of a mention can be traced to its source" {
  decoded = unescaped(Traced.of("a&eacute;&#64;&b&fjlig;"), :for_mentions)
  expect decoded.text == "aé@&b&fjlig;"
  expect [0, 1, 3, 4, 5, 13].map(at => decoded.source_offset(at)) == [0, 1, 9, 14, 15, 23]
}

test "details are sought through more entities than mentions are" {
  source = Traced.of("?a&copy=1 &fjlig;")
  expect unescaped(source, :for_details).text == "?a©=1 fj"
  expect unescaped(source, :for_mentions).text == source.text
}

const characters =
  "a|E|40|>| |\n|\t|\u{a0}|\u{2028}|\u{200b}|\u{301}|ß|ﬁ|İ|’|＠|Ж|ᄀ|\u{1161}|ｶ|\u{ff9e}"

const hyphen_marks = "-|-\n|\r|\u{2010}|\u{2011}|\u{fe63}|\u{ff0d}|\u{2013}"
const escapes = "%|%25|%C3|%A9|&|&amp;|#64;|&eacute|&#x200b;"
const encoded_words = "=?|?=|=?utf-8?Q?|=?utf-8?B?YUBi?=|=?latin1?q?=E9_?="

test "the readings are those that the search uses, and each character has a source" (
  picks: List<u8>,
) {
  text = drawn.jumble("{characters}|{hyphen_marks}|{escapes}|{encoded_words}", picks)
  forms = readings(Traced.of(text))
  expect Set.of(forms.map(form => "{form.text.trim()}")) == Set.of(spelling.readings(text))
  for form in forms {
    var last = Span { start: 0, end: 0 }
    for (at, char) in unicode.char_indices(form.text) {
      span = form.source_span(Span { start: at, end: at + char.utf8_size() })
      expect last.start <= span.start and last.end <= span.end
      expect not text[span.start..span.end].is_empty()
      last = span
    }
  }
}
