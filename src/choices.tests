import ./testing/samples { group, run }

const sender = "From: Jane Doe <jd@acme.example>\nX-IP: 2001:DB8:0::7\n"

test "the exit code is 0 just if every detail is kept, and the list only gains notes" (
  is_kept: [Bool; 4],
) {
  details: List<Text> = ["Jane Doe", "JD@acme.example", "2001:db8::7", "al@acme.example"]
  tip = "{sender}Subject: al@acme.example\n" + group("mixed", "b", [
    "\nJane Doe, at 2001:db8:0:0::7",
    "Content-Type: text/csv\n\njd@acme.example",
  ])

  var kept = List<Text>(), expected = ""
  for index, detail in details {
    if is_kept[index] { kept.push(detail) }
  }

  for line in run(tip).report.lines() {
    has_note = kept.any(detail => line.contains("\"{detail.lower_ascii()}\""))
    expected.add("{line}{if has_note { " Kept on request." } else { "" }}\n")
  }

  outcome = run(tip, kept: kept)
  expect outcome.report == expected
  expect outcome.needs_action == (kept.size < details.size)
}

test "a piece of a detail keeps nothing" {
  tip = "{sender}\njd@acme.example"
  outcome = run(tip, kept: ["acme.example", "jd@acme.example.org"])
  expect outcome.needs_action and outcome.report == run(tip).report
}

test "a pasted header is listed even if its details are kept" {
  outcome = run("{sender}\nFrom: jd@acme.example", kept: ["jd@acme.example", "from"])
  expect outcome.needs_action
  expect outcome.items("Other details") == ["Part 1, line 1: what looks like a pasted header."]
}

test "a detail with a control character is kept as the list quotes it" {
  tip = "To: \"Al\u{1}Roe\" <a@b>\n\nAl\u{1}Roe"
  [detail] = run(tip).quoted("Removed details") else panic("not one item")
  expect not run(tip, kept: [detail]).needs_action
}

test "a text of spaces and invisible characters is blank" {
  text = each("", " \t", "\u{a0}\u{200b}")
  expect run("", kept: [text]) fails Mistake { problem: :blank_keep, .. }
  expect run("", terms: [text]) fails Mistake { problem: :blank_term, .. }
}

fn listed_with(tip: Str, terms: [Text], title: Str) -> List<Text> {
  outcome = run(tip, terms: terms)
  expect outcome.needs_action
  outcome.items(title)
}

test "a term is listed just where a name would be" {
  rest = each(
    "Subject: AL ROE\n\nSal Roe, Al Roes\nal\u{a0}r\u{200b}oe2",
    "\nAl\nRoe",
    "Content-Type: text/html\n\n<a href='?Al%2520Roe'>Al</a> Roe",
    "Content-Type: text/csv\n\nAl Roe",
  )
  as_name = listed_with("To: Al Roe <a@b>\n{rest}", [], "Removed details")
  expect listed_with("To: a@b\n{rest}", ["Al  Roe"], "Removed details") == as_name.map(
    item => item.replace("a name from the To field of part 1", "a term that you gave")
  )
}

test "a term that's found nowhere is listed, even if a header had it" {
  term = each("jdo", "x-ip", "jd@acme.example")
  expect listed_with("{sender}\njdoe", [term, "jdoe"], "Other details")
    == ["The term \"{term}\" was found nowhere. It may be mistyped."]
}

test "a term isn't hidden by a longer detail, even one that's kept" {
  outcome =
    run("To: Pat Boss <a@b>\n\nPat Boss 7", terms: ["boss 7", "7", "pat"], kept: ["Pat Boss"])
  expect outcome.items("Other details").is_empty()
  expect outcome.items("Removed details") == [
    "Part 1, line 1: \"pat boss\", a name from the To field of part 1. Kept on request.",
    "Part 1, line 1: \"pat\", a term that you gave.",
    "Part 1, line 1: \"boss 7\", a term that you gave.",
    "Part 1, line 1: \"7\", a term that you gave.",
  ]
}

test "a phone number is listed in a subject and a text attachment" {
  tip =
    "Subject: 555.010.7788\nContent-Type: text/csv\n\n555,010,7788\n+15550107788\n555\n> 0107788"
  expect listed_with(tip, ["555 010 7788"], "Removed details") == [
    "Part 1, subject: \"555 010 7788\", a term that you gave.",
    "Part 1, line 2 and across lines or tags of the attachment: \"555 010 7788\", a term that you gave.",
  ]
}

test "a phone number can't be both a term and kept, however each is punctuated" {
  (kept, term) = each(("(555) 010-7788", "5550107788"), ("20301137", "203.0.113.7"))
  expect run("", terms: [term], kept: [kept]) fails Mistake { problem: :kept_term, .. }
}

test "a phone number is kept by its digits, but an IP address isn't" {
  expect not run("To: 555-010-7788 <a@b>\n\n555-010-7788", kept: ["555 010 7788"]).needs_action
  expect run("X-IP: 203.0.113.7\n\n203.0.113.7", kept: ["20.30.113.7"]).needs_action
}

test "a term that's a detail anyway is listed once" {
  tip = "{sender}\njd@acme.example al@acme.example"
  terms: List<Text> = ["jd@acme.example", "al@acme.example"]
  expect listed_with(tip, terms, "Other details").is_empty()
  expect listed_with(tip, terms, "Removed details") == [
    "Part 1, line 1: \"jd@acme.example\", an address from the From field of part 1.",
    "Part 1, line 1: \"al@acme.example\", a term that you gave.",
  ]
}

test "a name has just the allowed characters, and no mark at either end" {
  byte = u8(each(0..128))
  is_alphanumeric = byte is 'a'..='z' | 'A'..='Z' | '0'..='9'
  char = Char(byte)
  for text in ["{char}", "{char}a", "a{char}"] { expect is_name(text) == is_alphanumeric }
  expect is_name("a{char}a") == (is_alphanumeric or byte is '.' | '-' | '_')
}

expect is_name("a".repeat(60)) and not is_name("a".repeat(61))
expect not is_name("") and not is_name("résumé.pdf")
