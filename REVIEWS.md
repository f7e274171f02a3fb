# Reviews

## 2027-01-07, of a108cb7

Tried with the built program:
- About 100 hand-made tips: the edges of `--name` and of breaks after a hyphen, file names that
  resemble each other, names and text in other scripts and charsets, and the options together.
- 4,000 random tips of details, markup and escapes, each with and without `--redact` and `--name`.
  None panicked, and naming changed nothing else in any text.
- 25 large or repetitive tips with `--redact`, up to 54 MB or 20,000 parts. The slowest took 5 s.
- Links, one path for both files, a missing folder, an empty tip, a pipe and the program's own
  output. Nothing was overwritten or left behind.

### Bugs, worst first

**1. A wrapped mention of one attachment is made to point at another, and a name gets through.**

    From: Jane Doe <jdoe@acme.example>
    Subject: tip
    Content-Type: multipart/mixed; boundary=BB

    --BB

    The true figures are in mkowalski-
    readings.csv.
    --BB
    Content-Type: text/csv; name="mkowalski-readings.csv"

    true
    --BB
    Content-Type: text/csv; name="readings.csv"

    fake
    --BB--

- Right: the mention is of part 1.2, and is listed with exit code 1, or redacted with `--redact`.
  That's what happens without part 1.3. NOTES.md says that a split mention "is only listed", and
  rules 9, 11 and 12 apply too.
- Seen, with or without `--redact`: the text says `mkowalski-` and then `attachment-2.csv`, which is
  the **other** file. "mkowalski" stays, the list has no finding, and the exit code is 0. With
  `--name 1.3=faked.csv`, the true figures are said to be in `faked.csv`.
- The same happens to `Mark Kowalski report.pdf` beside `report.pdf`, where its last space is a line
  break (plain, quoted or flowed), `&nbsp;` or two spaces, and to `mkowalski-<wbr>readings.csv`.

**2. Attachments with different names get the same new name, if the names end alike after a "/".**

    From: Jane Doe <jdoe@acme.example>
    Subject: tip
    Content-Type: multipart/mixed; boundary=BB

    --BB

    Compare Minutes 1/5/2027.pdf with Minutes 2/6/2027.pdf.
    --BB
    Content-Type: application/pdf; name="Minutes 1/5/2027.pdf"

    a
    --BB
    Content-Type: application/pdf; name="Minutes 2/6/2027.pdf"

    b
    --BB--

- Right: attachment-1.pdf and attachment-2.pdf, each with its own mention, by rule 5.
- Seen: both are attachment-1.pdf, and the text is "Compare attachment-1.pdf with attachment-1.pdf."
  The list says that each `(was "2027.pdf")`, and the exit code is 0.
- The editor can't mend it. `--name 1.2=january.pdf` names both, and adding `--name 1.3=february.pdf`
  is refused: "a part that had the same name is given another". `2025/report.pdf` and
  `2026/report.pdf` are merged too.

**3. `--redact` takes out a whole Japanese or Chinese sentence along with an address in it.**

    From: Jane Doe <jdoe@acme.example>
    Subject: tip

    工場は毎晩廃水を川に流していますのでjdoe@acme.exampleまでご連絡ください。

- Right: `…流していますので[redacted-1]までご連絡ください。` The sentence ("The plant dumps waste in the
  river every night, so contact me at …") is the evidence that SPEC.md says is preserved, and these
  languages put no spaces around an address.
- Seen: the whole text becomes `[redacted-1]。`, with exit code 0. The list calls the sentence "an
  address". Where jdoe@acme.example comes again by itself, it gets a different placeholder.

**4. `--redact` cuts a name out of the middle of other words, if the letter beside it isn't ASCII.**

    From: Ana Ruiz <ar@acme.example>
    Subject: tip

    Mañana llega Ana.

- Right: `Mañana llega [redacted-1].` A name counts as a whole word, so "semana" is left alone.
- Seen: `Mañ[redacted-1] llega [redacted-1].`, with exit code 0. This damages the evidence, and it
  **tells any reader what the placeholder stands for**, which is the source's name.
- From `Ян Ким`, "В январе крестьяне нашли яд." becomes
  `В [redacted-1]варе кресть[redacted-1]е нашли яд.` Without `--redact`, such words are false findings.

### For the owner to decide

Each of these is as NOTES.md says, or isn't ruled out by it. Each gave exit code 0, with no warning
of what was left. Those about details in the text were run with `--redact`.

- **Should dropping one alternative warn of the other?** With plain text at 1.1 and the same words in
  HTML at 1.2, `--drop 1.1` leaves all the words in the message.
- **Should "Santos- " with a trailing space, and then "> Cruz", be Maria Santos-Cruz?** It stays, even
  in `format=flowed` text, whose wrapped lines all end in a space. So does the name with a
  non-breaking hyphen (`&#8209;`) where the header has "-", even on one line.
- **Should a hyphen wrap an address that no header had?** `mark.kowalski-` and then
  `private@gmail.example` leaves `mark.kowalski-` before the placeholder.
- **Should other forms of a name be found?** These stay: "Pat Boss" for `To: "Boss, Pat J."`, "Al Roe"
  for `"Al Roe, PhD"`, "Sam Hill" for `"Sam Hill | Acme"`, `Pat+Boss` in a link, and a name that's
  only in X-Original-From. So do the sender's own "YILMAZ" for `Yılmaz`, and "王明" for `王 明`.
- **Should a header that isn't ASCII or UTF-8 be listed?** A sender's name in raw windows-1251 or
  KOI8-R is found in a tip of one part. Add an attachment, and it stays in the text.
- **Should a host name that spells a removed IP address be listed?** `203-0-113-7.isp.example` stays.
- **Should more PGP keys be withheld?** One sent as application/octet-stream is kept if it's binary,
  or if a blank line or a byte order mark comes first. A key names its owner.
- **Should `--name` tell apart two files that had the same name?** With a scan.pdf in the tip and a
  different one in a forwarded message, `--name 1.2=real.pdf` calls both real.pdf.
- **Should a style's value be redacted?** From Mark White, `color:white` becomes
  `color:[redacted-2]`, which gives the name away as bug 4 does. Only the "Redacted" section lists it.
