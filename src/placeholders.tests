import codec
import ./reader
import ./testing/samples { group }

test "details are numbered in order, around the numbers that the tip has" {
  var placeholders = Placeholders.new(Set.of([1, 3, 4]))
  expect [placeholders.number("a"), placeholders.number("b"), placeholders.number("a")] == [2, 5, 2]
}

fn found_in(part: Str) -> List<Int> {
  tip = group("mixed", "b", ["{part}"])
  (message, removed) = reader.read(tip, to_drop: each(Set<Text>(), Set.of(["1.1"])))
  numbers_in(tip, message.subject, message.body, removed.dropped).keys()
}

test "a placeholder in the tip is noticed wherever it is" {
  encoded = codec.base64("[redacted-7]")
  part = each(
    "\n[REDACTED-7]",
    "X-Note: [redacted-7]\n\n",
    "\n%5Bredacted-7&#93;",
    "Content-Type: text/html\n\n[redacted-<b>7</b>]",
    "Content-Type: a/b\nContent-Transfer-Encoding: base64\n\n{encoded}",
    "Content-Type: message/rfc822\n\nSubject: =?utf-8?B?{encoded}?=\n\n",
  )
  expect found_in(part) == [7]
}

test "what only resembles a placeholder takes no number" {
  expect found_in("\n[redacted-07] [redacted-] [redacted-99999999999999999999] [redacted-7")
    .is_empty()
}
