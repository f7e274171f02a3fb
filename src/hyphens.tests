import ./testing/samples { run }

const header = """
  Cc: Maria Santos-Cruz <m-s@acme-corp.example>, Santos-Cruz <a@b>, Li‐Na Wu <c@d>
  Content-Location: pc-7
  Content-Type: multipart/mixed; boundary=b

  --b
  Content-Type: a/b; name=site-plan.dwg

  --b

  """

fn tip_with(text: Str) -> Text { "{header}\n{text}\n--b--\n" }

// Returns where each removed detail or term is listed, and what's quoted.
fn sightings(text: Str, terms: [Text] = []) -> List<Text> {
  run(tip_with(text), terms: terms).items("Removed details").map(item => {
    item.trim_prefix("Part 1.2, ")
      .cut_last('"').0
      .replace("\"", "")
      .replace("across lines or tags", "split")
  })
}

// Returns what's left of the text, with "#1" for "[redacted-1]".
fn redacted(text: Str, terms: [Text] = []) -> Text {
  scrubbed = run(tip_with(text), redacts: true, terms: terms)
  expect not scrubbed.needs_action
  scrubbed.texts()[0].replace("[redacted-", "#").replace("]", "")
}

expect sightings("Maria Santos-Cruz,\nMaria Santos-\nCruz")
  == ["line 1 and split: maria santos-cruz"]

expect sightings("?body=Santos-%0D%0A%3E%20Cruz") == ["line 1: santos-cruz"]
expect sightings("xm-\ns@acme-\n> corp.examples") == ["split: m-s@acme-corp.example"]
expect redacted("Maria\n> Santos&#45;\n>\n>  Cruz.") == "#1\n> \n>\n>  ."
expect redacted("m-\ns@acme-\n> corp.example.") == "#1\n\n> ."
expect redacted("Li\u{2011}\u{200b}\nNa Wu, site-\nplan.dwg") == "#1\n, #2\n"
expect redacted("(555) 010-\n7788", ["5550107788", "(555) 010-7788"]) == "#1\n"

test "a term is listed even inside a longer detail" {
  expect sightings("Maria Santos-\nCruz", ["santos-cruz", "maria santos-cruz"]).sorted()
    == ["split: maria santos-cruz", "split: santos-cruz"]
}

test "any other break inside a word is still a space" {
  text = each(
    "San\ntos-Cruz",
    "Santos\n-Cruz",
    "San-\ntos-Cruz",
    "Santos- \nCruz",
    "Santos- Cruz x-\ny",
    "Santos\u{ad}\nCruz",
    "Santos-\nCruzan",
    "pc-\n7",
  )
  expect sightings(text).is_empty() and redacted(text) == text
}

test "a hyphen that ends a line doesn't join what's no detail" {
  expect redacted("ex-\nSantos-Cruz, e-\nal@mail.example") == "ex-\n#1, e-\n#2"
}

test "a kept detail stays where it's wrapped, but one inside it goes" {
  scrubbed = run(tip_with("Maria Santos-\nCruz"), redacts: true, kept: ["maria santos-cruz"])
  expect scrubbed.texts() == ["Maria [redacted-1]\n"]
  expect not scrubbed.needs_action
}

test "a tag that begins a line is such a break, but not after a space" {
  (text, left) = each(
    ("<td><b>Santos-</b></td><td>Cruz</td>", "<td><b>[redacted-1]</b></td><td></td>"),
    ("Santos&#45;<br>\n<br>Cruz", "[redacted-1]<br>\n<br>"),
    ("Santos%2D<br>Cruz", "[redacted-1]<br>"),
    ("=?utf-8?Q?Santos-?=<br>Cruz", "[redacted-1]<br>"),
    ("Santos%2D <br>Cruz", "Santos%2D <br>Cruz"),
    ("Santos- <br>Cruz", "Santos- <br>Cruz"),
  )
  tip = "Cc: Santos-Cruz <a@b>\nContent-Type: text/html\n\n{text}"
  expect run(tip).needs_action == (left != text)
  expect run(tip, redacts: true).texts() == [left]
}

test "a detail's own space after a hyphen only stops counting where it's wrapped at a hyphen" {
  terms: List<Text> = ["pre- and post-war"]
  expect redacted("pre-\nand post-\nwar, pre-and post-war", terms) == "#1\n\n, pre-and post-war"
}
