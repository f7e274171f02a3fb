import ./testing/samples { Outcome, group, run }

const sender = "From: Jane Doe <jd@acme.example>\nX-IP: 203.0.113.7 2001:db8::7\n"

// `rest` is what follows the sender's fields.
fn redacted(rest: Str, terms: [Text] = [], kept: [Text] = []) -> Outcome {
  run("{sender}{rest}", redacts: true, terms: terms, kept: kept)
}

// Returns the first text, with "#1" for "[redacted-1]".
fn short(outcome: Outcome) -> Text {
  var text = copy outcome.texts()[0]
  for number in 1..10 { text = text.replace("[redacted-{number}]", "#{number}") }
  text
}

// Returns what a plain text becomes, which has to leave nothing to act on.
fn plain(text: Str, terms: [Text] = [], kept: [Text] = []) -> Text {
  scrubbed = redacted("\n{text}", terms, kept)
  expect not scrubbed.needs_action
  short(scrubbed)
}

expect plain(
  "JD@acme.example j\u{200b}d\u{ff20}acme.example ?u=jd%2540acme.example&v j%64@acme.example"
) == "#1 #1 ?u=#1&v #1"

expect plain("203.0.113.7:443 203.000.113.007 [2001:DB8:0::7] 203.0.113.70")
  == "#1:443 #1 [#2] 203.0.113.70"

expect plain("Jane Doe, Jane, Doe and Janet does") == "#1, #2, #3 and Janet does"
expect plain("Ann Lee Roy Day.", terms: ["ann lee", "lee roy", "roy day"]) == "#1#2#3."
expect plain("Ring 555 \n  010\n7788.", terms: ["555 010 7788"]) == "Ring #1 \n  \n."
expect plain("=?utf-8?Q?Hi_?= =?utf-8?Q?I'm_Jane_at_a=40b?= ok") == "=?utf-8?Q?Hi_?= #1#2 ok"
expect plain("[redacted-1] Jane, [Redacted-3] Doe") == "#1 #2, [Redacted-3] #4"
expect plain("Jane redacted 1", terms: ["redacted", "1"]) == "#1 #2 #3"

expect plain("(555) 010-7788 (555)0107788", terms: ["(555) 010-7788"]) == "#1 (#1"
expect plain("555 010, 555-010", terms: ["555 010"]) == "#1, 555-010"

test "phone numbers with the same digits are one term, and each goes whole as it was given" {
  scrubbed = redacted("\n(555) 010-7788, 555.010.7788", terms: ["555 010 7788", "(555) 010-7788"])
  expect short(scrubbed) == "#1, #1" and not scrubbed.needs_action
  expect scrubbed.items("Redacted") == ["Part 1, line 1: \"555 010 7788\" is now [redacted-1]."]
}

test "a name that's the same number as a term shares its placeholder" {
  scrubbed = redacted("To: 555-010-7788 <a@b>\n\n555-010-7788, 5550107788", terms: ["555 010 7788"])
  expect short(scrubbed) == "#1, #1" and not scrubbed.needs_action
}

test "placeholders are numbered through subjects and parts, and listed with their lines" {
  inner = "Content-Type: message/rfc822\n\nSubject: al@b Doe\n\nJane\nDoe"
  scrubbed = redacted("Subject: Doe\n" + group("mixed", "b", ["\nJane Jane\nx\nJane", inner]))
  expect scrubbed.message.contains("Subject: [redacted-3] [redacted-1]\r\n")
  expect scrubbed.items("Redacted") == [
    "Part 1, subject: \"doe\" is now [redacted-1].",
    "Part 1.1, lines 1, 3: \"jane\" is now [redacted-2].",
    "Part 1.2.1, subject: \"al@b\" is now [redacted-3].",
    "Part 1.2.1, subject: \"doe\" is now [redacted-1].",
    "Part 1.2.1, across lines or tags: \"jane doe\" is now [redacted-4].",
  ]
}

test "only a run with --redact has a section for it" {
  expect redacted("\nx").report.contains("\nRedacted\n  None.\n")
  expect not run("{sender}\nx").report.contains("Redacted")
}

test "a kept address is listed as it was, though a name inside it goes" {
  (address, left) = each(("jane.home@mail.example", "#1.home@mail.example"), ("a@b.doe", "a@b.#1"))
  expect plain(address, kept: [address]) == left
  expect redacted("\n{address}", kept: [address]).items("Other details")
    == ["Part 1, line 1: \"{address}\", an address. Kept on request."]
}

test "a kept address with a name in it is still accepted beside a longer address" {
  text = "jane.home@b xjane.home@b"
  expect plain(text, kept: ["jane.home@b"]) == "#1.home@b #2"
  expect redacted("\n{text}", kept: ["jane.home@b"]).items("Other details")
    == ["Part 1, line 1: \"jane.home@b\", an address. Kept on request."]
}

test "so is one with a phone number in it, in another spelling than the term's" {
  (address, terms) = ("a.5550107788.b@c", ["555 010 7788"].map(term => "{term}"))
  expect plain("{address} x{address}", terms, kept: [address]) == "a.#1.b@c #2"
}

test "a kept name isn't listed where it went with a longer detail" {
  scrubbed = redacted("\njane@b\nJane", kept: ["jane"])
  expect short(scrubbed) == "#1\nJane"
  expect scrubbed.items("Removed details")
    == ["Part 1, line 2: \"jane\", a name from the From field of part 1. Kept on request."]
}

test "a term that only a longer detail had was found" {
  expect plain("jd@acme.example Jane Doe", terms: ["acme", "doe"]) == "#1 #2"
}

test "a name that redacting has brought out is listed" {
  scrubbed = redacted("X-IP: 2001:db8::cafe\n\n2001:db8::cafeJane")
  expect short(scrubbed) == "#1Jane" and scrubbed.needs_action
  expect scrubbed.items("Removed details")
    == ["Part 1, line 1: \"jane\", a name from the From field of part 1."]
}

test "pasted headers and encoded blocks are listed as before" {
  text = "\nFrom: Jane\nbegin 644 a.doc"
  scrubbed = redacted(text, terms: ["from", "644"])
  expect short(scrubbed) == "#1: #2\nbegin #3 a.doc" and scrubbed.needs_action
  expect scrubbed.items("Other details") == samples.listed("{sender}{text}", "Other details")
}

test "new names, IDs and notices aren't redacted" {
  file = "Content-Type: application/pdf; name=a.pdf\nContent-ID: <a@pc>\n\nx"
  parts: List<Text> = ["\nThe attachment is a.pdf, cid:a@pc, in /home/a.pdf", file, "broken"]
  scrubbed = redacted(group("mixed", "b", parts), terms: ["attachment", "scrubbed", "withheld"])
  expect short(scrubbed) == "The #1 is attachment-1.pdf, cid:id-1.t@scrubbed.invalid, in /home/#2"
  expect scrubbed.parts()[3].what == :notice("its header is malformed")
  expect scrubbed.items("Removed details") == [
    "Part 1.1, line 1: \"attachment\", a term that you gave.",
    "Part 1.1, line 1: \"scrubbed\", a term that you gave.",
  ]
}

fn page(html: Str, terms: [Text] = []) -> Text {
  scrubbed = redacted("Content-Type: text/html\n\n{html}", terms)
  expect not scrubbed.needs_action
  short(scrubbed)
}

expect page("<b>jd</b>@acme.example") == "<b>#1</b>"
expect page("j<b\n>d&#64;</b><!-- -->acme<wbr>.example!") == "#1<b\n></b><!-- --><wbr>!"
expect page("<td>Jane</td>\n <td>&nbsp;Doe</td>") == "<td>#1</td>\n <td></td>"
expect page("Jane <a href='mailto:a@b' title=Doe>Doe</a>") == "#1<a href='mailto:#2' title=#3></a>"

expect page("<!-- Jane\nDoe --><jd@acme.example><title>Jane</title>")
  == "<!-- #1\n --><#2><title>#3</title>"

expect page("<svg>j<![CDATA[d@acme.]]></>example") == "<svg>#1<![CDATA[]]></>"

test "a detail that a soft break splits is redacted, and the break stays" {
  (delsp, text, left) = each(
    ("yes", ">> jd@ac \n>> me.example, ok", ">> #1 \n>> , ok"),
    ("no", "Jane \nDoe, ok", "#1 \n, ok"),
  )
  scrubbed = redacted("Content-Type: text/plain; format=flowed; delsp={delsp}\n\n{text}")
  expect short(scrubbed) == left and not scrubbed.needs_action
}

expect page("Jane<br> <i>&gt;</i>&nbsp;<a title='Jane\nDoe'>&gt; Doe")
  == "#1<br><i>&gt;</i>&nbsp;<a title='#1\n'>&gt; "

expect page("Jane<br>&amp;gt; Doe <a title=Jane\n>Doe") == "#1<br>&amp;gt;  <a title=#1\n>"
expect page("Jane <b>&gt;</b> Doe") == "#1 <b>&gt;</b> #2"
expect page("=?utf-8?Q?Ja?=<br>=?utf-8?Q?ne?=") == "#1<br>"
expect plain("?body=Jane%0D%0A%3E%20Doe&x") == "?body=#1&x"
expect plain("Jane\n=?utf-8?Q?=3E_Doe?=.") == "#1\n."

test "a term's own > is still found at the start of a line" {
  expect plain("x\n>5 ppm", terms: [">5 ppm"]) == "x\n#1"
  expect plain("Ops\n> Night", terms: ["ops > night"]) == "#1\n> "
}

test "a detail with a > of its own is found where a reply wraps it there" {
  expect plain("> Ops\n> > Night\n> Desk.", terms: ["ops > night desk"]) == "> #1\n> > \n> ."
  expect plain("x\n> >5 ppm\n> over.", terms: [">5 ppm over"]) == "x\n> >#1\n> ."
  expect plain("x\n> >\n>Ops, Desk\n> >>", terms: ["> ops", "desk >>"]) == "x\n> >\n>#1, #2\n> >>"
}

test "a word that a soft break splits is found after any quote marks" {
  text = "> > jd@ac \n> > me.example, Ja \n>> > ne"
  scrubbed = redacted("Content-Type: text/plain; format=flowed; delsp=yes\n\n{text}")
  expect short(scrubbed) == "> > #1 \n> > , #2 \n>> > " and not scrubbed.needs_action
}

test "a detail is listed as split only where it was" {
  html = "<a href='mailto:jd@acme.example'>\n<b>jd</b>@acme.example\n<b>Jane</b>"
  expect redacted("Content-Type: text/html\n\n{html}").items("Redacted") == [
    "Part 1, line 1 and across lines or tags: \"jd@acme.example\" is now [redacted-1].",
    "Part 1, line 3: \"jane\" is now [redacted-2].",
  ]
}

// Returns what's left of a page that has a piece in it, and the details that are still listed.
fn with_pieces(html: Str, terms: [Text]) -> (Text, Text) {
  scrubbed = redacted("Content-Type: text/html\n\n{html}", terms)
  expect scrubbed.needs_action
  (short(scrubbed), scrubbed.quoted("Removed details").join(", "))
}

test "a whole name goes from a longer one that's only a piece" {
  start = each("Mañana", "Ma&ntilde;ana", "Mañ<b>ana")
  expect with_pieces("{start} Ruiz", ["ana ruiz", "ruiz", "ana"]) == ("{start} #1", "ana")
  expect with_pieces("{start} Li-\nWu", ["ana li-wu", "li-wu", "ana"]) == ("{start} #1\n", "ana")
}

expect with_pieces("<p title='Mañana'>Ana</p>", ["ana"]) == ("<p title='Mañana'>#1</p>", "ana")
expect with_pieces("&lt; %ED%95%9C Lt Ed", ["lt", "ed"]) == ("&lt; %ED%95%9C #1 #2", "lt, ed")
expect with_pieces("=?utf-8?Q?Ma=C3=B1ana?=", ["ana"]) == ("=?utf-8?Q?Ma=C3=B1ana?=", "ana")
expect with_pieces("ñOps > Desk", ["ops > desk"]) == ("ñOps > Desk", "ops > desk")

test "a data: link's base64 ends where the link does" {
  (picture, after, left) = each(
    ("data:;base64,AA/Jane/", " Jane Doe", " #1"),
    ("data:;base64,AA/Jane/", "\njane84", "\n#184"),
    ("data:;base64,AA/Jane=", "\nJane4471", "\n#14471"),
    ("data:a/b; base64,\nAA/Jane/", "\njd@acme.example", "\n#1"),
    ("<a href=' data:;base64,AA\n Jane\n AA'", " title=Jane>", " title=#1>"),
    ("data:;base64,AA<wbr>/Jane/", "<br>Jane", "<br>#1"),
  )
  expect with_pieces("{picture}{after}", []) == ("{picture}{left}", "jane")
}

expect plain("data:text/plain,Jane") == "data:text/plain,#1"
expect plain("jane84 Janeさん 50%Jane ?q=%204471", terms: ["4471"]) == "#184 #1さん 50%#1 ?q=%20#2"
expect plain("(555) 010-77889", terms: ["(555) 010-7788"]) == "#19"

test "a file's name that's a piece of a longer one stays too" {
  file = "Content-Type: a/b; name=\"отчет.pdf\"\n\nx"
  scrubbed = redacted(group("mixed", "b", ["\nгодовойотчет.pdf /отчет.pdf", file]))
  expect short(scrubbed) == "годовойотчет.pdf /#1" and scrubbed.needs_action
}

test "a name that's really a standard tag or attribute stays, and is listed" {
  html = "<LI title=Li>Li</li>\n<p x/lang=en lang data-lang><!-- <li> -->&lt;li&gt;\n<Li Wei>"
  scrubbed = redacted("Content-Type: text/html\n\n{html}", terms: ["li", "lang", "li wei"])
  expect short(scrubbed)
    == "<LI title=#1>#1</li>\n<p x/lang=en lang data-#2><!-- <#1> -->&lt;#1&gt;\n<#3>"
  expect scrubbed.needs_action
    and scrubbed.items("Removed details") == [
      "Part 1, line 1: \"li\", a term that you gave.",
      "Part 1, line 2: \"lang\", a term that you gave.",
    ]
}

expect page("<Jane><p jane=1 data-doe><textarea><li></textarea>", terms: ["li"])
  == "<#1><p #1=1 data-#2><textarea><#3></textarea>"

expect plain("<li>", terms: ["li"]) == "<#1>"
