import codec
import ./testing/samples { group, listed }

const sender = "From: Jane Doe <jd@acme.example>\n"
const address = "\"jd@acme.example\", an address from the From field of part 1."

fn found(tip: Str) -> List<Text> { listed(tip, "Removed details") }
fn suspected(tip: Str) -> List<Text> { listed(tip, "Other details") }

test "a removed address is listed with its lines, and left in the text" {
  tip =
    "{sender}Subject: Ask JD@acme.example\n\njd@acme.example jd@acme.example\n\n_jd@acme.example_"
  expect found(tip) == ["Part 1, subject: {address}", "Part 1, lines 1, 3: {address}"]
  expect suspected(tip).is_empty()
  expect samples.scrubbed(tip).contains("_jd@acme.example_")
}

test "an address is found however it's spelled" {
  text = each(
    "jd&#64;acme&period;example",
    "<a href=\"https://a.example/?u=jd%40acme.example\">",
    "j\u{200b}d\u{ff20}ACME.example",
    "请联系jd@acme.example谢谢",
    "=?utf-8?B?{codec.base64("jd@acme.example")}?=",
  )
  expect found("{sender}Content-Type: text/html\n\n{text}") == ["Part 1, line 1: {address}"]
}

test "an address is found in a link that was wrapped in another" {
  link = "https://safe.example/?url=https%3A%2F%2Fsafe.example%2F%3Fto%3Djd%2540acme.example"
  expect found("{sender}\n{link}") == ["Part 1, line 1: {address}"]
}

test "an address is found however it's encoded" {
  rest = each(
    "Content-Transfer-Encoding: base64\n\n{codec.base64("jd@acme.example")}",
    "Content-Transfer-Encoding: quoted-printable\n\njd=40ac=\nme.example",
    "Content-Type: text/plain; charset=utf-16be\n\n\0j\0d\0@\0a\0c\0m\0e\0.\0e\0x\0a\0m\0p\0l\0e",
  )
  expect found("{sender}{rest}") == ["Part 1, line 1: {address}"]
}

test "an address is found across tags and soft line breaks" {
  rest = each(
    "text/html\n\nj<b\n>d</b><!-- -->@acme.example",
    "text/plain; format=flowed; delsp=yes\n\n> jd@ac \n> me.example",
  )
  expect found("{sender}Content-Type: {rest}") == ["Part 1, across lines or tags: {address}"]
}

test "an address in a link doesn't hide one that's split by tags" {
  html = "{sender}Content-Type: text/html\n\n<a href=\"mailto:jd@acme.example\">"
  expect found("{html}\n<b>jd</b>@acme.example")
    == ["Part 1, line 1 and across lines or tags: {address}"]
  expect found("{html}\n<b>jd@acme.example</b>") == ["Part 1, lines 1, 2: {address}"]
}

test "an address from a header that can't be parsed is found across tags too" {
  parts: List<Text> = ["Content-Type: text/html\n\n<b>jd</b>@acme.example", "{sender}stray\n\nx"]
  expect suspected(group("mixed", "b", parts))
    == ["Part 1.1, across lines or tags: \"jd@acme.example\", an address."]
}

test "an address from any level is found at every other" {
  inner = "Content-Type: message/rfc822\n\nX-To: al@acme.example\nSubject: jd@acme.example\n\nx"
  expect found(sender + group("mixed", "b", ["\nal@acme.example", inner])) == [
    "Part 1.1, line 1: \"al@acme.example\", an address from the X-To field of part 1.2.1.",
    "Part 1.2.1, subject: {address}",
  ]
}

test "the sender's names are found as whole words" {
  expect found("{sender}\nIt does. Ask Jane\nDoe.") == [
    "Part 1, line 1: \"jane\", a name from the From field of part 1.",
    "Part 1, line 2: \"doe\", a name from the From field of part 1.",
    "Part 1, across lines or tags: \"jane doe\", a name from the From field of part 1.",
  ]
  expect found("{sender}\nJanet does.").is_empty()
}

test "one of the sender's names is found beside a word that only resembles the other" {
  (text, name) = each(("Jane does not agree.", "jane"), ("Ask Maryjane Doe.", "doe"))
  expect found("{sender}\n{text}")
    == ["Part 1, line 1: \"{name}\", a name from the From field of part 1."]
}

test "a name isn't hidden by a longer detail that the text only resembles" {
  tip =
    "{sender}{group("mixed", "b", ["\nSee jane.docx", "Content-Type: a/b; name=jane.doc\n\nx"])}"
  expect found(tip) == ["Part 1.1, line 1: \"jane\", a name from the From field of part 1."]
}

test "a name is found however the header dresses it up" {
  field = each("From", "To")
  value = each(
    "jd@acme.example (Jane Doe)",
    "\"'Jane Doe'\" <jd@acme.example>",
    "\"Jane Doe (jd@acme.example)\" <jd@acme.example>",
    "Jane Doe",
  )
  expect found("{field}: {value}\n\nRegards, Jane Doe")
    == ["Part 1, line 1: \"jane doe\", a name from the {field} field of part 1."]
}

test "a display name that's an address is listed as one" {
  expect found("From: \"jd@acme.example\" <list@lists.example>\n\n_jd@acme.examples")
    == ["Part 1, line 1: {address}"]
}

test "a file's name is listed where it wasn't replaced" {
  tip = group("mixed", "b", ["\nmine.pdf\n/home/mine.pdf", "Content-Type: a/b; name=mine.pdf\n\nx"])
  expect found(tip) is [item] and item.starts_with("Part 1.1, line 2: \"mine.pdf\", a file name")
}

test "a location is listed where it wasn't replaced" {
  path = "file:///c:/users/jdoe/logo.png"
  tip = group("related", "b", ["\n[{path}]", "Content-Type: a/b\nContent-Location: {path}\n\nx"])
  expect found(tip)
    == ["Part 1.1, line 1: \"{path}\", a location from the Content-Location field of part 1.2."]
}

test "a text attachment is searched for removed details alone" {
  media_type = each("text/csv", "text/x-diff", "application/octet-stream; name=a.csv")
  tip = "{sender}Content-Type: {media_type}\n\nal@acme.example\njd@acme.example"
  expect found(tip) == ["Part 1, line 2 of the attachment: {address}"]
  expect suspected(tip).is_empty()
}

test "an address is found across the folded lines of an invitation" {
  invitation = "BEGIN:VCALENDAR\r\nORGANIZER:mailto:jd@ac\r\n me.example\r\nEND:VCALENDAR\r\n"
  expect found("{sender}Content-Type: text/calendar\n\n{invitation}")
    == ["Part 1, across lines or tags of the attachment: {address}"]
}

test "a text attachment is searched, even if its type or its charset doesn't say so" {
  rest = each(
    "application/json\n\njd@acme.example",
    "a/b; name=a.xml\n\njd@acme.example",
    "text/csv; charset=unicode\n\nj\0d\0@\0a\0c\0m\0e\0.\0e\0x\0a\0m\0p\0l\0e\0",
  )
  expect found("{sender}Content-Type: {rest}") == ["Part 1, line 1 of the attachment: {address}"]
}

test "an HTML attachment is searched across its tags" {
  media_type = each("text/html; name=a", "application/octet-stream; name=a.htm")
  expect found("{sender}Content-Type: {media_type}\n\n<b>jd</b>@acme.example")
    == ["Part 1, across lines or tags of the attachment: {address}"]
}

test "an unusual address is found too" {
  quoted = "\"j d\"@acme.example"
  expect found("Return-Path: <{quoted}>\n\n{quoted}")
    == ["Part 1, line 1: \"{quoted}\", an address from the Return-Path field of part 1."]
  expect found("Received: <jd@[10.0.0.1]>\n\njd@[10.0.0.1]") == [
    "Part 1, line 1: \"jd@[10.0.0.1]\", an address from the Received field of part 1.",
    "Part 1, line 1: \"10.0.0.1\", an IP address from the Received field of part 1.",
  ]
}

test "an IP address is found across tags, soft line breaks and folded lines" {
  ip = each("203.0.113.7", "2001:db8::7")
  (rest, position) = each(
    ("text/html\n\n<b>{ip[..6]}</b>{ip[6..]}", ""),
    ("text/plain; format=flowed; delsp=yes\n\n{ip[..6]} \n{ip[6..]}", ""),
    ("text/calendar\n\nBEGIN:VCALENDAR\nURL:{ip[..6]}\n {ip[6..]}", " of the attachment"),
  )
  clue = "\"{ip}\", an IP address from the X-IP field of part 1."
  expect found("X-IP: {ip}\nContent-Type: {rest}")
    == ["Part 1, across lines or tags{position}: {clue}"]
}

test "an IP address counts if its field is encoded, folded or in pieces" {
  field = each(
    "X-IP: =?utf-8?B?{codec.base64("203.0.113.7")}?=",
    "X-IP: ::ffff:cb00:7107",
    "Content-Location: http://203.0.\n 113.7/a",
    "Content-Type: a/b; name*0=\"203.0.\"; name*1=\"113.7.log\"",
  )
  expect found(group("mixed", "b", ["\n203.0.113.7", "{field}\n\nx"])) is [item]
    and item.starts_with("Part 1.1, line 1: \"203.0.113.7\", an IP address")
}

test "other addresses and pasted headers are listed apart" {
  tip =
    "Message-ID: <1@pc>\n\n<1@pc>\n> *From:* al@acme.example\n<b>Sent:</b> today\nSee it from: here"
  expect suspected(tip) == [
    "Part 1, line 2: \"al@acme.example\", an address.",
    "Part 1, lines 2, 3: what looks like a pasted header.",
  ]
}

test "a pasted field of a known family is listed, and prose that starts like one isn't" {
  expect suspected("To: a\n\nX-Mailer: Acme\nX-ray results: none\nContent-Description: Jane's")
    == ["Part 1, lines 1, 3: what looks like a pasted header."]
}

test "a file or a PGP block that's encoded in the text is listed" {
  line = each(
    "begin 644 jane.doc",
    "> begin-base64 600 jane.doc",
    "<img src=\"DATA:image/jpeg;base64,/9j/4AAQ\">",
    "-----BEGIN PGP SIGNATURE-----",
    "<div>-----BEGIN PGP MESSAGE-----</div>",
  )
  expect suspected("To: a\n\nSee this.\n{line}\n")
    == ["Part 1, line 2: an encoded file or a PGP block, whose contents remain unexamined."]
}

test "prose isn't taken for an encoded file" {
  line =
    each("begin 100", "begin the audit", "begin 2027 with an audit", "The data: in base64, too")
  expect suspected("To: a\n\n{line}\n").is_empty()
}
