import ./choices { Choices }
import ./outline
import ./samples { section }
import ./scrub

const header = """
  Cc: Maria Santos-Cruz <m-s@acme-corp.example>, Santos-Cruz <a@b>, Li‐Na Wu <c@d>
  Content-Location: pc-7
  Content-Type: multipart/mixed; boundary=b

  --b
  Content-Type: a/b; name=site-plan.dwg

  --b

  """

fn tip_with(text: Str) -> Text { "{header}\n{text}\n--b--\n" }

fn choices_with(terms: [Text]) -> Choices {
  var choices = Choices {}
  for term in terms { choices.add_term(term) }
  choices
}

// Returns where each removed detail or term is listed, and what's quoted.
fn listed(text: Str, terms: [Text] = []) -> List<Text> {
  report = scrub.scrub(tip_with(text), "t", choices_with(terms)).review.report()
  section(report, "Removed details").map(item => {
    item.trim_prefix("Part 1.2, ")
      .cut_last('"').0
      .replace("\"", "")
      .replace("across lines or tags", "split")
  })
}

// Returns what's left of the text, with "#1" for "[redacted-1]".
fn redacted(text: Str, terms: [Text] = []) -> Text {
  scrubbed = scrub.scrub(tip_with(text), "t", Choices { ..choices_with(terms), redacts: true })
  expect not scrubbed.review.needs_action()
  outline.texts(scrubbed.message)[0].replace("[redacted-", "#").replace("]", "")
}

expect listed("Maria Santos-Cruz,\nMaria Santos-\nCruz") == ["line 1 and split: maria santos-cruz"]

expect listed("?body=Santos-%0D%0A%3E%20Cruz") == ["line 1: santos-cruz"]
expect listed("xm-\ns@acme-\n> corp.examples") == ["split: m-s@acme-corp.example"]
expect redacted("Maria\n> Santos&#45;\n>\n>  Cruz.") == "#1\n> \n>\n>  ."
expect redacted("m-\ns@acme-\n> corp.example.") == "#1\n\n> ."
expect redacted("Li\u{2011}\u{200b}\nNa Wu, site-\nplan.dwg") == "#1\n, #2\n"
expect redacted("(555) 010-\n7788", ["5550107788", "(555) 010-7788"]) == "#1\n"

test "a term is listed even inside a longer detail" {
  expect listed("Maria Santos-\nCruz", ["santos-cruz", "maria santos-cruz"]).sorted()
    == ["split: maria santos-cruz", "split: santos-cruz"]
}

test "any other break inside a word is still a space" {
  text = each(
    "San\ntos-Cruz",
    "Santos\n-Cruz",
    "San-\ntos-Cruz",
    "Santos- \nCruz",
    "Santos- Cruz x-\ny",
    "Santos\u{ad}\nCruz",
    "Santos-\nCruzan",
    "pc-\n7",
  )
  expect listed(text).is_empty() and redacted(text) == text
}

test "a hyphen that ends a line doesn't join what's no detail" {
  expect redacted("ex-\nSantos-Cruz, e-\nal@mail.example") == "ex-\n#1, e-\n#2"
}

test "a kept detail stays where it's wrapped, but one inside it goes" {
  choices = Choices { redacts: true, kept: Set.of(["maria santos-cruz"]) }
  scrubbed = scrub.scrub(tip_with("Maria Santos-\nCruz"), "t", choices)
  expect outline.texts(scrubbed.message) == ["Maria [redacted-1]\n"]
  expect not scrubbed.review.needs_action()
}

test "a tag that begins a line is such a break, but not after a space" {
  (text, left) = each(
    ("<td><b>Santos-</b></td><td>Cruz</td>", "<td><b>[redacted-1]</b></td><td></td>"),
    ("Santos&#45;<br>\n<br>Cruz", "[redacted-1]<br>\n<br>"),
    ("Santos%2D<br>Cruz", "[redacted-1]<br>"),
    ("=?utf-8?Q?Santos-?=<br>Cruz", "[redacted-1]<br>"),
    ("Santos%2D <br>Cruz", "Santos%2D <br>Cruz"),
    ("Santos- <br>Cruz", "Santos- <br>Cruz"),
  )
  tip = "Cc: Santos-Cruz <a@b>\nContent-Type: text/html\n\n{text}"
  expect scrub.scrub(tip, "t").review.needs_action() == (left != text)
  expect outline.texts(scrub.scrub(tip, "t", Choices { redacts: true }).message) == [left]
}

test "a detail's own space after a hyphen only stops counting where it's wrapped at a hyphen" {
  terms: List<Text> = ["pre- and post-war"]
  expect redacted("pre-\nand post-\nwar, pre-and post-war", terms) == "#1\n\n, pre-and post-war"
}
