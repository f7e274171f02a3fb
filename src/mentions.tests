import ./reader
import ./testing/samples { group, listed, run }

fn tip_with(text: Str) -> Text {
  "Subject: Scan jane.pdf\nMessage-ID: <m1@jane>\n" + group("mixed", "b", [
    "Content-Type: text/html\n\n{text}",
    "Content-Type: application/pdf; name=jane.pdf\n\njane.pdf",
    "Content-Type: image/png; name=JANE.pdf\nContent-ID: <logo.png@[10.0.0.1]>\n\nx",
    "Content-Type: image/png; name=budget\nContent-ID: ii_1\nContent-Location: a?b&c\n\nx",
  ])
}

fn replaced(text: Str) -> Text {
  var (message, removed) = reader.read(tip_with(text))
  _ = replace_all(edit message, removed, Naming.new(), "t")
  expect message.subject == "Scan attachment-1.pdf"

  :multipart(parts) = message.body.content else panic("not a multipart")
  expect parts.parts[1].content is :file(file) and file.contents == "jane.pdf".bytes
  :text(body) = parts.parts[0].content else panic("not text")
  body.text.replace(".t@scrubbed.invalid", "")
}

expect replaced("See Jane.PDF, (JANE.pdf) and jane.pdf.")
  == "See attachment-1.pdf, (attachment-2.pdf) and attachment-1.pdf."

expect replaced("In <m1@jane> or mid:m1@jane") == "In <id-1> or mid:id-1"

expect replaced("<img src=\"cid:logo.png@[10.0.0.1]\"> [CID:ii_1]")
  == "<img src=\"cid:id-2\"> [cid:id-3]"

expect replaced("cid:ii%5F1 cid:logo.png%40%5B10.0.0.1%5D.") == "cid:id-3 cid:id-2."

expect replaced("<img src='a?b&amp;c'> url(a?b&c)")
  == "<img src='https://scrubbed.invalid/location-1'> url(https://scrubbed.invalid/location-1)"

test "IDs that differ only in case keep their own aliases, whatever the scheme's case" {
  tip = group("related", "b", ["\nCID:A@pc Cid:a@pc", "Content-ID: <a@pc>", "Content-ID: <A@pc>"])
  expect samples.scrubbed(tip).contains("\ncid:id-2.t@scrubbed.invalid cid:id-1.t@scrubbed.invalid")
}

test "an ID isn't replaced where it's the end of a longer one that's wrapped" {
  parts: List<Text> = ["\nx-\na@pc, a@pc", "Content-ID: <a@pc>", "Content-ID: <x-a@pc>"]
  expect samples.scrubbed(group("related", "b", parts)).contains("\nx-\na@pc, id-1.t@scrubbed")
}

test "an image is still found by a location that's also its name" {
  image = "Content-Type: image/png; name=logo.png\nContent-Location: logo.png\n\nx"
  expect samples.scrubbed(group("related", "b", ["\nurl(logo.png) is logo.png", image]))
    .contains("\nurl(https://scrubbed.invalid/location-1) is attachment-1.png")
}

test "a link to a missing part gets an alias of its own" {
  expect replaced("cid:jane.pdf@pc cid:ii_10@pc cid:jane.pdf@pc") == "cid:id-4 cid:id-5 cid:id-4"
}

test "other words are left as they are" {
  text = each(
    "the budget",
    "mary-jane.pdf jane.pdfs jane.pdf.zip https://a.example/jane.pdf",
    "acid:a@b CID:1234 cid: ii_1",
    "a?b&c and \"a?b&c\"",
  )
  expect replaced(text) == text
}

test "the review list says that the text was changed" {
  expect listed(tip_with("jane.pdf"), "Other changes") == [
    "Part 1.4: no link to this attachment was found, so it may no longer show in its page.",
    "Replaced 2 mentions of attachment names and IDs in the subjects and the text.",
  ]
}

test "a link in an attached page isn't replaced, so its image is listed" {
  page = "Content-Type: text/html; name=a\n\n<img src=\"https://pc/b\">"
  image = "Content-Type: image/png\nContent-Location: https://pc/b\n\nx"
  expect listed(group("related", "b", [page, image]), "Other changes")
    == ["Part 1.2: no link to this attachment was found, so it may no longer show in its page."]
}

test "only an attachment that's kept is listed for having no link" {
  rest = each("text/html\n\nx", "application/mbox\n\nx", "message/rfc822\n\nTo: a\n\nx")
  changes = listed("Content-Location: https://pc/a\nContent-Type: {rest}", "Other changes")
  expect not changes.any(item => item.contains("no link"))
}

fn page_with(html: Str, fields: [Text]) -> Text {
  images = fields.map(field => "Content-Type: image/png{field}\n\nx")
  tip = group("related", "b", ["Content-Type: text/html\n\n{html}"] + images)
  :text(page) = run(tip).parts()[1].what else panic("not text")
  page.replace(".t@scrubbed.invalid", "")
}

test "IDs that differ in spaces or brackets keep their own images" {
  ids: List<Text> = ["\nContent-ID: <image.png>", "\nContent-ID: <image (1).png>"]
  expect page_with("<img src=\"cid:image (1).png\"><img src=\"cid:image.png\">", ids)
    == "<img src=\"cid:id-2\"><img src=\"cid:id-1\">"
}

test "a mention is replaced however HTML spells it" {
  location = "https://scrubbed.invalid/location-1"
  (field, html, expected) = each(
    ("; name=\"Jane's R&D.png\"", "Jane&#39;s R&amp;D.png", "attachment-1.png"),
    ("\nContent-ID: <a@pc>", "<img src=\"cid:a&#64;pc\">", "<img src=\"cid:id-1\">"),
    ("\nContent-Location: file:///jane/a", "<img src=file:///jane/a>", "<img src={location}>"),
    ("\nContent-Location: file:///jane/\n a", "url(file:///jane/a)", "url({location})"),
  )
  expect page_with(html, ["{field}"]) == expected
}

test "words that only have an attachment's name in them are evidence" {
  (name, text) = each(
    ("отчет.pdf", "годовойотчет.pdf"),
    ("报告.pdf", "年度报告.pdf"),
    ("plan.pdf", "https://acme.example/get?plan.pdf https://acme.example/old+plan.pdf"),
  )
  expect page_with(text, ["; name=\"{name}\""]) == text
}

expect replaced("请看jane.pdf。") == "请看attachment-1.pdf。"

test "a forwarded message that's named after its subject keeps the subject" {
  subject = "Subject: Layoffs at acme.com\n"
  tip = "Content-Type: message/rfc822; name=\"Layoffs at acme.com\"\n\n{subject}\nx"
  expect samples.scrubbed(tip).contains(subject)
}
