// Draws the words that are written up against an address. The list has to quote just the address,
// and --redact has to take just that.
import ../testing/drawn
import ../testing/samples { run }

// An unusual one can only be told from the words beside it if a header had it.
table Address | text: Str                       | is_unusual: Bool {
  plain       | "jdoe@acme.example"             | false
  digits      | "84@acme.ex4"                   | false
  hyphens     | "j--d.o-e@my--pc.ac-me.example" | false
  punycode    | "jd@xn--a.xn----7sb.xn--p1ai"   | false
  accented    | "zoë@ü.example"                 | false
  two_dots    | "j..doe@acme.example"           | true
  mixed       | "j田中doe@acme日本.example"     | true
  dashes      | "jdoe@mail.ac--me.example"      | true
}

table Before | text: Str {
  space      | "Write to "
  dots       | "Or.."
  ellipsis   | "Or…"
  chinese    | "请联系"
  japanese   | "流していますので"
  long_vowel | "ユーザー"
  korean     | "연락처"
  thai       | "อีเมล"
}

table After | text: Str            | needs_html: Bool {
  space     | " today"             | false
  dots      | "...not at work"     | false
  dashes    | "--never call"       | false
  dot_dash  | ".--Never call"      | false
  chinese   | "谢谢"               | false
  japanese  | "までご連絡ください" | false
  korean    | "으로"               | false
  thai      | "ครับ"                | false
  link      | "</a>Do not call"    | true
  link_tags | "</b></A><i>.Do not" | true
}

// In HTML, a tag or the end of a link may come before the @ or after it.
type Spelling = plain | entity | tag | links

fn written(address: Address, spelling: Spelling, placeholder: Str?) -> Text {
  (at_sign, left) = match spelling {
    :plain => ("@", "")
    :entity => ("&#64;", "")
    :tag => ("<b>@", "<b>")
    :links => ("</a>@</a>", "</a></a>")
  }

  if placeholder is some(text) { "{text}{left}" } else { address.text.replace("@", at_sign) }
}

test "just the address is listed and redacted, with the placeholder that it has elsewhere" (
  address: Address,
  before: Before,
  after: After,
  drawn_spelling: Spelling,
  options: [Bool; 2],
) {
  (is_html, is_removed) = (options[0] or after.needs_html, options[1] or address.is_unusual)
  spelling: Spelling = if is_html { drawn_spelling } else { :plain }
  text = "{before.text}{written(address, spelling, none)}{after.text}\n{address.text}"
  field = if is_removed { "Received: for <{address.text}>\n" } else { "" }
  tip = "{field}{drawn.text_part(text, is_html)}"

  first = run(tip)
  expect first.quoted("Removed details") + first.quoted("Other details") == [address.text]

  second = run(tip, redacts: true)
  expect second.texts()
    == ["{before.text}{written(address, spelling, "[redacted-1]")}{after.text}\n[redacted-1]"]
  expect second.quoted("Redacted") == [address.text] and not second.needs_action

  kept = run(tip, redacts: true, kept: [address.text])
  expect kept.texts() == [text] and not kept.needs_action
}
