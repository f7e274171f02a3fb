// Whether `left` runs on into `right`, for each job.
table Pair | left: Str | right: Str | search: Bool | redact: Bool | mention: Bool | address: Bool {
  ascii    | "m"       | "a"        | true         | true         | true          | true
  accent   | "ñ"       | "a"        | false        | true         | true          | true
  russian  | "в"       | "я"        | false        | true         | true          | true
  digits   | "1"       | "4"        | false        | true         | true          | true
  mixed    | "8"       | "a"        | false        | false        | true          | true
  han      | "年"      | "计"       | false        | false        | true          | true
  han_a    | "看"      | "a"        | false        | false        | false         | false
  thai     | "ก"       | "ข"        | false        | false        | true          | true
  thai_a   | "ก"       | "a"        | false        | false        | true          | false
}

fn runs_on(bounds: Bounds, text: Str, at: Int) -> Bool {
  var run = Run.nothing
  for earlier in 0..at { run = bounds.run_at(text, earlier, run) }
  run is not :nothing and bounds.run_at(text, at, run) == run
}

test "each job has its own ends of words" {
  pair = each(Pair.all)
  (before, word) = (pair.left, pair.right)
  text = "{before}{word}"
  expect runs_on(:ascii_words, text, before.size) == pair.search
  expect with_ascii_edges(text).contains(with_ascii_edges(word)) != pair.search
  expect runs_on(:words, text, before.size) == pair.redact
  expect crosses(text, before.size) == pair.redact
  expect (is_in_longer_name(before, word, "") or not may_start_mention(before)) == pair.mention
  expect ends_address(before.char_list()[0], word.char_list()[0]) != pair.address
}

expect crosses("ña", 2) and crosses("q\u{303}a", 3) and crosses("aq\u{303}", 2) and crosses("14", 1)
expect not (crosses("e8", 1) or crosses("eさ", 1) or crosses("ーe", 3) or crosses(" \u{301}e", 3))
expect not (crosses("a", 0) or crosses("a", 1))
