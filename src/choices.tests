import ./review { Review }
import ./samples { group, section }
import ./scrub

const sender = "From: Jane Doe <jd@acme.example>\nX-IP: 2001:DB8:0::7\n"

fn reviewed(tip: Str, kept: [Text]) -> Review {
  var choices = Choices {}
  for text in kept { choices.keep(text) }
  scrub.scrub(tip, "t", choices).review
}

test "the exit code is 0 just if every detail is kept, and the list only gains notes" (
  is_kept: [Bool; 4],
) {
  details: List<Text> = ["Jane Doe", "JD@acme.example", "2001:db8::7", "al@acme.example"]
  tip = "{sender}Subject: al@acme.example\n" + group("mixed", "b", [
    "\nJane Doe, at 2001:db8:0:0::7",
    "Content-Type: text/csv\n\njd@acme.example",
  ])

  var kept = List<Text>(), expected = ""
  for index, detail in details {
    if is_kept[index] { kept.push(detail) }
  }

  for line in reviewed(tip, []).report().lines() {
    has_note = kept.any(detail => line.contains("\"{detail.lower_ascii()}\""))
    expected.add("{line}{if has_note { " Kept on request." } else { "" }}\n")
  }

  review = reviewed(tip, kept)
  expect review.report() == expected
  expect review.needs_action() == (kept.size < details.size)
}

test "a piece of a detail keeps nothing" {
  tip = "{sender}\njd@acme.example"
  review = reviewed(tip, ["acme.example", "jd@acme.example.org"])
  expect review.needs_action() and review.report() == reviewed(tip, []).report()
}

test "a pasted header is listed even if its details are kept" {
  review = reviewed("{sender}\nFrom: jd@acme.example", ["jd@acme.example", "from"])
  expect review.needs_action()
  expect section(review.report(), "Other details")
    == ["Part 1, line 1: what looks like a pasted header."]
}

test "a detail with a control character is kept as the list quotes it" {
  tip = "To: \"Al\u{1}Roe\" <a@b>\n\nAl\u{1}Roe"
  [item] = section(reviewed(tip, []).report(), "Removed details") else panic("not one item")
  expect not reviewed(tip, [item.split('"').list()[1]]).needs_action()
}

test "a text of spaces and invisible characters is blank" {
  text = each("", " \t", "\u{a0}\u{200b}")
  expect reviewed("", [text]) fails Mistake { problem: :blank_keep, .. }
}
