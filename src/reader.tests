import ./samples { listed, scrubbed }

test "only approved fields are written, and only the subject keeps its words" {
  tip = """
    Received: from laptop.acme.example ([10.1.2.3])
    \tby mx.paper.example; Tue, 5 Jan 2027 23:31:00 -0500
    From: Jane Doe <jane@acme.example>
    X-Mailer: AcmeMail
    Date: Tue, 5 Jan 2027 23:30:00 -0500
    Subject: =?iso-8859-1?Q?The?= audit
    Content-Type: text/plain (jane); charset=iso-8859-1; x-user=jane; format=Flowed; delsp=yes

    Look at page 3.

    """
  expected = """
    MIME-Version: 1.0
    From: Withheld <withheld@scrubbed.invalid>
    Date: Wed, 06 Jan 2027 00:00:00 -0000
    Subject: The audit
    Content-Type: text/plain; charset=utf-8; format=flowed; delsp=yes
    Content-Transfer-Encoding: quoted-printable

    Look at page 3.

    """
  expect scrubbed(tip) == expected
}

test "a date that can't be used is the start of 1970" {
  date = each("soon", "1 Jan 1800 10:00 +0000")
  expect scrubbed("Date: {date}\n\nx").contains("\nDate: Thu, 01 Jan 1970 00:00:00 -0000\n")
}

test "a subject that can't be decoded is left out and listed" {
  tip = "Subject: =?x-foo?Q?jane?=\n\nx"
  expect not scrubbed(tip).contains("Subject")
  expect listed(tip, "Other changes")
    == ["Part 1: its message's subject was left out, because it can't be decoded."]
}

test "a subject is one line" {
  expect scrubbed("Subject: =?utf-8?Q?a=0Ab?=\n\nx").contains("\nSubject: a b\n")
}

test "a byte order mark or a mailbox's first line is dropped" {
  start = each("\u{feff}", "From jane@acme.example Tue Jan  5 10:00:00 2027\n")
  expect scrubbed("{start}Subject: a\n\nFrom here on\n") == scrubbed("Subject: a\n\nFrom here on\n")
}

test "what can't be parsed is withheld and listed" {
  (tip, reason) = each(
    ("", Reason.no_header),
    ("\nFrom: jane\n\nx", Reason.no_header),
    ("To: a\njane\n\nx", Reason.bad_header),
    ("From a\nTo: b\n\nx\n\nFrom jane\nTo: c\n\ny", Reason.mailbox),
    ("Content-Transfer-Encoding: rot13\n\njane", Reason.unknown_encoding),
  )
  expect not scrubbed(tip).contains("jane")
  expect listed(tip, "Withheld") == ["Part 1: {reason.explanation}."]
}
