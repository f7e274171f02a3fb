import codec
import ./testing/samples { group, listed, scrubbed }

test "only approved fields are written, and only the subject keeps its words" {
  tip = """
    Received: from laptop.acme.example ([10.1.2.3])
    \tby mx.paper.example; Tue, 5 Jan 2027 23:31:00 -0500
    From: Jane Doe <jane@acme.example>
    X-Mailer: AcmeMail
    Date: Tue, 5 Jan 2027 23:30:00 -0500
    Subject: =?iso-8859-1?Q?The?= audit
    Content-Type: text/plain (jane); charset=iso-8859-1; x-user=jane; format=Flowed; delsp=yes

    Look at page 3.

    """
  expected = """
    MIME-Version: 1.0
    From: Withheld <withheld@scrubbed.invalid>
    Date: Wed, 06 Jan 2027 00:00:00 -0000
    Subject: The audit
    Content-Type: text/plain; charset=utf-8; format=flowed; delsp=yes
    Content-Transfer-Encoding: quoted-printable

    Look at page 3.

    """
  expect scrubbed(tip) == expected
}

test "a date that can't be used is the start of 1970" {
  date = each("soon", "1 Jan 1800 10:00 +0000")
  expect scrubbed("Date: {date}\n\nx").contains("\nDate: Thu, 01 Jan 1970 00:00:00 -0000\n")
}

test "a date with no known zone keeps the day that it gives" {
  expect scrubbed("Date: 5 Jan 2027 23:30\n\nx")
    .contains("\nDate: Tue, 05 Jan 2027 00:00:00 -0000\n")
}

test "flowed text stays flowed" {
  expect scrubbed("Content-Type: text/plain; format=flowed\n\nx").contains("; format=flowed\n")
}

test "a subject that can't be decoded is left out and listed" {
  tip = "Subject: =?x-foo?{each("Q?jane", "B?amFuZQ==")}?=\n\nx"
  expect not scrubbed(tip).contains("Subject")
  expect listed(tip, "Other changes")
    == ["Part 1: its message's subject was left out, because it can't be decoded."]
}

test "a subject is one line" {
  expect scrubbed("Subject: =?utf-8?Q?a=0Ab?=\n\nx").contains("\nSubject: a b\n")
}

test "a byte order mark or a mailbox's first line is dropped" {
  start = each("\u{feff}", "From jane@acme.example Tue Jan  5 10:00:00 2027\n")
  expect scrubbed("{start}Subject: a\n\nFrom here on\n") == scrubbed("Subject: a\n\nFrom here on\n")
}

test "a message that resembles a mailbox gets through without its first line" {
  message = "Subject: a\n\nFrom here on\nNote: b\n"
  expect listed("From jane Tue Jan  5 10:00:00 2027\n{message}", "Withheld")
    == ["Part 1: it holds several messages."]
  expect scrubbed(message).ends_with("\n\nFrom here on\nNote: b\n")
}

test "what can't be parsed is withheld and listed" {
  (tip, reason) = each(
    ("", Reason.no_header),
    ("\nFrom: jane\n\nx", Reason.no_header),
    ("To: a\njane\n\nx", Reason.bad_header),
    ("From a\nTo: b\n\nx\n\nFrom jane\nTo: c\n\ny", Reason.mailbox),
    ("Content-Transfer-Encoding: rot13\n\njane", Reason.unknown_encoding),
  )
  expect not scrubbed(tip).contains("jane")
  expect listed(tip, "Withheld") == ["Part 1: {reason.explanation}."]
}

test "an attachment keeps its bytes, and loses its name and its other parameters" {
  tip = """
    Content-Type: text/csv; charset=Windows-1252; name="jane.csv"; x-owner=jane
    Content-Disposition: attachment; filename*=utf-8''Jan%C3%A9.CSV; creation-date="5 Jan 2027"
    Content-Description: from Jane
    Content-Transfer-Encoding: quoted-printable

    =E9=0D
    """
  expected = """
    Content-Disposition: attachment; filename="attachment-1.csv"
    Content-Type: text/csv; charset=windows-1252
    Content-Transfer-Encoding: base64

    6Q0=

    """
  expect scrubbed(tip).ends_with("-0000\n{expected}")
  expect listed(tip, "Attachments") == ["Part 1, attachment-1.csv (was \"Jané.CSV\"): 2 bytes."]
}

test "a type, an extension or a charset that isn't listed can't carry a name" {
  output = scrubbed("Content-Type: application/x-jane; charset=jane; name=a.jane\n\nx")
  expect output.contains("\"attachment-1.bin\"\nContent-Type: application/octet-stream\n")
  expect not output.contains("jane")
}

test "text with a name, or sent as an attachment, is an attachment" {
  header = each("Content-Disposition: attachment", "Content-Type: text/plain; name*=x-foo''a")
  expect scrubbed("{header}\n\na\n").ends_with("base64\n\nYQo=\n")
}

test "a name can't add a line to the review list" {
  expect listed("Content-Type: image/png; name*=utf-8''a%0A%1Bb\n\nx", "Attachments")
    == ["Part 1, attachment-1.png (was \"a\u{fffd}\u{fffd}b\"): 1 byte."]
}

test "formats that carry headers or name the sender are withheld" {
  (media_type, reason) = each(
    ("application/ms-tnef", Reason.hidden_headers),
    ("application/octet-stream; name=Re.MSG", Reason.hidden_headers),
    ("application/octet-stream; name=\"Re.msg \"", Reason.hidden_headers),
    ("a/b; name=Re.msg\nContent-Disposition: attachment; filename=Re", Reason.hidden_headers),
    ("application/octet-stream; name=Re.oft", Reason.hidden_headers),
    ("application/octet-stream; name=Inbox.pst", Reason.mailbox),
    ("text/rfc822-headers", Reason.hidden_headers),
    ("message/delivery-status", Reason.hidden_headers),
    ("message/partial; id=a; number=1", Reason.hidden_headers),
    ("application/mbox", Reason.mailbox),
    ("application/octet-stream; name=a.mbox", Reason.mailbox),
    ("application/pgp-signature", Reason.signature),
    ("application/pkcs7-signature", Reason.signature),
    ("application/octet-stream; name=smime.p7s", Reason.signature),
    ("application/octet-stream; name=smime.p7m", Reason.sealed),
    ("application/pkcs7-mime", Reason.sealed),
    ("multipart/encrypted; boundary=b", Reason.sealed),
    ("application/applefile", Reason.file_details),
  )
  tip = "Content-Type: {media_type}\n\njane"
  unwrapped = scrubbed(tip).replace("=\n", "")
  expect unwrapped.ends_with("\n\n[Part 1 was withheld because {reason.explanation}.]\n")
  expect listed(tip, "Withheld") is [item] and item.ends_with(": {reason.explanation}.")
}

test "winmail.dat is known by its contents" {
  tip = "Content-Type: application/octet-stream\nContent-Transfer-Encoding: base64\n\neJ8+IgAA"
  expect listed(tip, "Withheld") == ["Part 1: {Reason.hidden_headers.explanation}."]
}

test "an attached PGP block is known by its contents" {
  (block, reason) = each(
    ("SIGNATURE", Reason.signature),
    ("PUBLIC KEY BLOCK", Reason.signature),
    ("MESSAGE", Reason.sealed),
    ("SIGNED MESSAGE", Reason.sealed),
  )
  tip = "Content-Type: text/plain; name=a.asc\n\n-----BEGIN PGP {block}-----\n"
  expect listed(tip, "Withheld") is [item] and item.ends_with(": {reason.explanation}.")
}

test "nested parts get new boundaries, and lose their own fields" {
  inner = group("related", "jane-2", ["Content-Type: text/html\nX-User: jane\n\n<p>b</p>\n"])
  expected = """
    Content-Type: multipart/alternative; boundary="=_t_1_"

    --=_t_1_
    Content-Type: text/plain; charset=utf-8
    Content-Transfer-Encoding: quoted-printable

    a

    --=_t_1_
    Content-Type: multipart/related; boundary="=_t_2_"; type="text/html"

    --=_t_2_
    Content-Type: text/html; charset=utf-8
    Content-Transfer-Encoding: quoted-printable

    <p>b</p>

    --=_t_2_--

    --=_t_1_--

    """
  expect scrubbed(group("alternative", "jane-1", ["\na\n", inner])).ends_with("-0000\n{expected}")
}

test "a boundary from further down the tip isn't used again" {
  tip = group("mixed", "outer", [group("mixed", "=_t_1_", ["\na"])])
  expect not scrubbed(tip).contains("=_t_1_")
}

test "text outside the boundaries is left out and listed" {
  tip = "Content-Type: multipart/x-jane; boundary=b\n\njane\n--b\n\na\n--b--\n--b\nTo: jane\n\nb"
  expect not scrubbed(tip).contains("jane")
  expect listed(tip, "Other changes") == [
    "Part 1: text before its first boundary was left out.",
    "Part 1: text after its closing boundary was left out.",
  ]
}

test "a part that a damaged boundary line leaves outside the others is withheld and listed" {
  file = "Content-Type: application/pdf\n\njane"
  body = each(
    "--b junk\n\njane\n--b\n\nkept\n--b--\n",
    "{file}\n--b\n\nkept\n--b--\n",
    "--b\n\nkept\n--b--\n--b\n{file}\n--b--\n",
  )
  tip = "Content-Type: multipart/mixed; boundary=b\n\n{body}"
  expect scrubbed(tip).contains("kept") and not scrubbed(tip).contains("jane")
  expect listed(tip, "Withheld") is [item] and item.starts_with("Part 1.2: ")
}

test "the usual words outside the boundaries aren't taken for a part" {
  body = "This is a multi-part message in MIME format.\n--b\n\na\n--b--\n--b--\nList footer\n"
  expect listed("Content-Type: multipart/mixed; boundary=b\n\n{body}", "Withheld").is_empty()
}

test "a bad part is withheld, and the parts beside it are kept" {
  (bad, reason) = each(
    ("jane", Reason.bad_header),
    ("Content-Type: multipart/mixed\n\n--c\nTo: jane\n\n--c--", Reason.no_parts),
    (
      "Content-Transfer-Encoding: base64\n" + group("mixed", "c", ["\njane"]),
      Reason.encoded_multipart,
    ),
    ("\na\n--b junk\nTo: jane\n\nb", Reason.stray_boundary),
    ("\na\r--b\rTo: jane\r\rb", Reason.stray_boundary),
    ("Content-Type: a/b\n\na\n--b--\r\r\njane", Reason.stray_boundary),
    ("Content-Type: a/b\n\na\n--b\u{c}\n\njane", Reason.stray_boundary),
  )
  tip = group("alternative", "b", ["\nfirst", bad, "\nlast"])
  output = scrubbed(tip)
  expect output.contains("first") and output.contains("last") and not output.contains("jane")
  expect output.contains("multipart/mixed")
  expect listed(tip, "Withheld") == ["Part 1.2: {reason.explanation}."]
}

test "a notice in place of a page with images doesn't hide the plain text" {
  page = "Content-Type: text/html; charset=x-foo\n\n<p>a</p>"
  related = group("related", "c", [page, "Content-Type: image/png\n\nx"])
  expect not scrubbed(group("alternative", "b", ["\na", related])).contains("alternative")
}

test "a multipart that reuses the boundary around it lets no field through" {
  inner = each("", "stray line\n") + group("mixed", "b", ["To: jane\n\nfirst"])
  tip = group("mixed", "b", ["To: jane\n{inner}", "To: jane\n\nlast"])
  expect scrubbed(tip).contains("first") and not scrubbed(tip).contains("jane")
  expect listed(tip, "Withheld") is [inside, after]
    and inside.starts_with("Part 1.1: ")
    and after == "Part 1.3: {Reason.outside.explanation}."
  expect listed(tip, "Other changes") == ["Part 1: text after its closing boundary was left out."]
}

test "the last part of a message that's cut short is withheld" {
  tip = "Content-Type: multipart/mixed; boundary=b\n\n--b\n\nfirst\n--b\n\njane"
  expect scrubbed(tip).contains("first") and not scrubbed(tip).contains("jane")
  expect listed(tip, "Withheld") == ["Part 1.2: {Reason.cut_short.explanation}."]
}

test "parts are read down to 100 levels, and withheld below that" {
  depth = each(100, 101)
  var tip = "\ndeepest"
  for level in 0..depth { tip = group("mixed", "b{level}_", [tip]) }
  expect scrubbed(tip).contains("deepest") == (depth == 100)
  expect listed(tip, "Withheld").size == depth - 100
}

const memo = "Received: by jane\nFrom: jane@acme.example\nSubject: Memo\n\nShred it.\n"

const scrubbed_memo = """
  Content-Type: message/rfc822

  MIME-Version: 1.0
  From: Withheld <withheld@scrubbed.invalid>
  Date: Thu, 01 Jan 1970 00:00:00 -0000
  Subject: Memo
  Content-Type: text/plain; charset=utf-8
  Content-Transfer-Encoding: quoted-printable

  Shred it.

  """

test "a forwarded message is scrubbed, however it's attached" {
  media_type = each(
    "message/rfc822",
    "message/global; name=jane.msg",
    "application/octet-stream; name=jane.eml",
    "text/plain; name=jane.txt",
  )
  (encoding, body) = each(("7bit", "{memo}"), ("base64", codec.base64(memo)))
  tip = "Content-Type: {media_type}\nContent-Transfer-Encoding: {encoding}\n\n{body}"
  expect scrubbed(tip).ends_with(scrubbed_memo) and not scrubbed(tip).contains("jane")
  expect listed(tip, "Other changes") is [item] and item.ends_with("was rewritten too.")
}

test "mail that was saved from a mailbox is known by its contents" {
  start = each("\u{feff}", "From jane@acme.example Tue Jan  5 10:00:00 2027\n")
  expect scrubbed("Content-Type: application/octet-stream\n\n{start}{memo}")
    .ends_with(scrubbed_memo)
}

test "a digest's parts are messages" {
  expect scrubbed(group("digest", "b", ["\n{memo}"])).contains("--=_t_1_\n{scrubbed_memo}")
}

test "a forwarded message that can't be parsed is withheld" {
  (message, reason) = each(("\n{memo}", Reason.no_header), ("oops\n{memo}", Reason.bad_header))
  tip = group("mixed", "b", ["Content-Type: message/rfc822\n\n{message}"])
  expect not scrubbed(tip).contains("jane")
  expect listed(tip, "Withheld") == ["Part 1.1: {reason.explanation}."]
}

test "forwards count toward the limit on nesting" {
  tip = "Content-Type: message/rfc822\n\n".repeat(5000) + memo
  expect not scrubbed(tip).contains("Shred")
  expect listed(tip, "Withheld") == ["Part 1{".1".repeat(101)}: it's nested too deeply."]
}

test "a reply still refers to the message that's forwarded with it" {
  tip = """
    Message-ID: <3@jane>
    In-Reply-To: <2@jane> (Jane's memo)
    References: <1@jane>
     <2@jane>
    Content-Type: message/rfc822

    Message-ID: 2@jane

    x
    """
  output = scrubbed(tip)
  expect output.lines().filter(line => line.contains("<id-")) == [
    "Message-ID: <id-1.t@scrubbed.invalid>",
    "In-Reply-To: <id-2.t@scrubbed.invalid>",
    "References: <id-3.t@scrubbed.invalid> <id-2.t@scrubbed.invalid>",
    "Message-ID: <id-2.t@scrubbed.invalid>",
  ]
  expect not output.contains("jane")
}

test "a related group still starts at the same part" {
  image = "Content-Type: image/png\nContent-ID: <a@jane>\nContent-Location: file:///jane/a\n\nx"
  page = "Content-Type: text/html\nContent-ID: <b@jane>\n\nx"
  output = scrubbed(group("related; start=\"<b@jane>\"", "b", [image, page]))
  expect output.contains("type=\"text/html\";\n start=\"<id-2.t@scrubbed.invalid>\"\n")
  expect output.contains("Content-ID: <id-2.t@scrubbed.invalid>\nContent-Type: text/html")
  expect output.contains("Content-Location: https://scrubbed.invalid/location-1\n")
  expect not output.contains("jane")
}
