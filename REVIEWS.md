# Reviews

The nine bugs in these two reviews have since been fixed. The questions for the owner are still open.

## 2027-01-07, of a108cb7

Tried with the built program:
- About 100 hand-made tips: the edges of `--name` and of breaks after a hyphen, file names that
  resemble each other, names and text in other scripts and charsets, and the options together.
- 4,000 random tips of details, markup and escapes, each with and without `--redact` and `--name`.
  None panicked, and naming changed nothing else in any text.
- 25 large or repetitive tips with `--redact`, up to 54 MB or 20,000 parts. The slowest took 5 s.
- Links, one path for both files, a missing folder, an empty tip, a pipe and the program's own
  output. Nothing was overwritten or left behind.

### Bugs, worst first

**1. A wrapped mention of one attachment is made to point at another, and a name gets through.**

    From: Jane Doe <jdoe@acme.example>
    Subject: tip
    Content-Type: multipart/mixed; boundary=BB

    --BB

    The true figures are in mkowalski-
    readings.csv.
    --BB
    Content-Type: text/csv; name="mkowalski-readings.csv"

    true
    --BB
    Content-Type: text/csv; name="readings.csv"

    fake
    --BB--

- Right: the mention is of part 1.2, and is listed with exit code 1, or redacted with `--redact`.
  That's what happens without part 1.3. NOTES.md says that a split mention "is only listed", and
  rules 9, 11 and 12 apply too.
- Seen, with or without `--redact`: the text says `mkowalski-` and then `attachment-2.csv`, which is
  the **other** file. "mkowalski" stays, the list has no finding, and the exit code is 0. With
  `--name 1.3=faked.csv`, the true figures are said to be in `faked.csv`.
- The same happens to `Mark Kowalski report.pdf` beside `report.pdf`, where its last space is a line
  break (plain, quoted or flowed), `&nbsp;` or two spaces, and to `mkowalski-<wbr>readings.csv`.

**2. Attachments with different names get the same new name, if the names end alike after a "/".**

    From: Jane Doe <jdoe@acme.example>
    Subject: tip
    Content-Type: multipart/mixed; boundary=BB

    --BB

    Compare Minutes 1/5/2027.pdf with Minutes 2/6/2027.pdf.
    --BB
    Content-Type: application/pdf; name="Minutes 1/5/2027.pdf"

    a
    --BB
    Content-Type: application/pdf; name="Minutes 2/6/2027.pdf"

    b
    --BB--

- Right: attachment-1.pdf and attachment-2.pdf, each with its own mention, by rule 5.
- Seen: both are attachment-1.pdf, and the text is "Compare attachment-1.pdf with attachment-1.pdf."
  The list says that each `(was "2027.pdf")`, and the exit code is 0.
- The editor can't mend it. `--name 1.2=january.pdf` names both, and adding `--name 1.3=february.pdf`
  is refused: "a part that had the same name is given another". `2025/report.pdf` and
  `2026/report.pdf` are merged too.

**3. `--redact` takes out a whole Japanese or Chinese sentence along with an address in it.**

    From: Jane Doe <jdoe@acme.example>
    Subject: tip

    工場は毎晩廃水を川に流していますのでjdoe@acme.exampleまでご連絡ください。

- Right: `…流していますので[redacted-1]までご連絡ください。` The sentence ("The plant dumps waste in the
  river every night, so contact me at …") is the evidence that SPEC.md says is preserved, and these
  languages put no spaces around an address.
- Seen: the whole text becomes `[redacted-1]。`, with exit code 0. The list calls the sentence "an
  address". Where jdoe@acme.example comes again by itself, it gets a different placeholder.

**4. `--redact` cuts a name out of the middle of other words, if the letter beside it isn't ASCII.**

    From: Ana Ruiz <ar@acme.example>
    Subject: tip

    Mañana llega Ana.

- Right: `Mañana llega [redacted-1].` A name counts as a whole word, so "semana" is left alone.
- Seen: `Mañ[redacted-1] llega [redacted-1].`, with exit code 0. This damages the evidence, and it
  **tells any reader what the placeholder stands for**, which is the source's name.
- From `Ян Ким`, "В январе крестьяне нашли яд." becomes
  `В [redacted-1]варе кресть[redacted-1]е нашли яд.` Without `--redact`, such words are false findings.

### For the owner to decide

Each of these is as NOTES.md says, or isn't ruled out by it. Each gave exit code 0, with no warning
of what was left. Those about details in the text were run with `--redact`.

- **Should dropping one alternative warn of the other?** With plain text at 1.1 and the same words in
  HTML at 1.2, `--drop 1.1` leaves all the words in the message.
- **Should "Santos- " with a trailing space, and then "> Cruz", be Maria Santos-Cruz?** It stays, even
  in `format=flowed` text, whose wrapped lines all end in a space. So does the name with a
  non-breaking hyphen (`&#8209;`) where the header has "-", even on one line.
- **Should a hyphen wrap an address that no header had?** `mark.kowalski-` and then
  `private@gmail.example` leaves `mark.kowalski-` before the placeholder.
- **Should other forms of a name be found?** These stay: "Pat Boss" for `To: "Boss, Pat J."`, "Al Roe"
  for `"Al Roe, PhD"`, "Sam Hill" for `"Sam Hill | Acme"`, `Pat+Boss` in a link, and a name that's
  only in X-Original-From. So do the sender's own "YILMAZ" for `Yılmaz`, and "王明" for `王 明`.
- **Should a header that isn't ASCII or UTF-8 be listed?** A sender's name in raw windows-1251 or
  KOI8-R is found in a tip of one part. Add an attachment, and it stays in the text.
- **Should a host name that spells a removed IP address be listed?** `203-0-113-7.isp.example` stays.
- **Should more PGP keys be withheld?** One sent as application/octet-stream is kept if it's binary,
  or if a blank line or a byte order mark comes first. A key names its owner.
- **Should `--name` tell apart two files that had the same name?** With a scan.pdf in the tip and a
  different one in a forwarded message, `--name 1.2=real.pdf` calls both real.pdf.
- **Should a style's value be redacted?** From Mark White, `color:white` becomes
  `color:[redacted-2]`, which gives the name away as bug 4 does. Only the "Redacted" section lists it.

## 2027-01-07, second review, of b3a9eaa

The code is as it was for the review above, so its four bugs are still open. This one looked
elsewhere, with the built program:
- About 150 hand-made tips: address fields, dates, charsets, transfer encodings, text attachments,
  withheld and cut-short parts, and ordinary text that resembles a detail.
- 30,000 randomly damaged copies of a nested tip, half with `--redact`. None panicked, and Python's
  parser found no defect in any new message.
- 17 large tips, with up to 100,000 fields, parameters or IDs, 30,000 recipients, 3,000 terms or
  45 forwards. The slowest took 4 s.
- Odd arguments, and a write that fails part way. No file was left behind by an error.

### Bugs, worst first

**1. `--redact` destroys a picture that's in a `data:` link, if a word of the sender's name is short.**

    From: Ed Smith <es@acme.example>
    Content-Type: text/html

    <img src="data:image/gif;base64,R0lGODlhAQABAIAAAAAA9Ed+/yH5BAEAAAAALAAAAAABAAEAAAIBRAA7">

- Right: the link stays, and is listed as an encoded file. NOTES.md says that such files stay, and
  two letters of base64 aren't the sender's name.
- Seen: `…AAAAAA9[redacted-1]+/yH5…`, which no longer decodes. The list says `"ed" is now
  [redacted-1]`, and not that the picture is lost. `--keep ed` would leave the real name in too.
- It isn't rare. Of 20 pictures of 200 KB, all 20 were broken for each of Ed Smith, Li Wang and
  Dr. Jane Doe, and 5 for Jane Doe. A checksum goes the same way: `9f3[redacted-1]41c`.

**2. A removed IP address stays in the text unlisted, if the tip is cut short in a forwarded message.**

    From: Jane Doe <jdoe@acme.example>
    Content-Type: multipart/mixed; boundary=BB

    --BB

    Pat Boss wrote this from 203.0.113.7.
    --BB
    Content-Type: message/rfc822

    Received: from pc ([203.0.113.7]) by mx
    From: Pat Boss <pb@acme.example>

    Dump it to

- Right: the address and the name are listed, or redacted with `--redact`, by rules 6 and 9. NOTES.md
  only excuses a damaged header, and this one is whole. They're found if `--BB--` is added, even
  with `--drop 1.2`.
- Seen, with `--redact`: both stay, and under "STILL IN THE MESSAGE" the list says "None." The exit
  code is 1, but only for the withheld part. A cut-short attachment's file name is missed too.

**3. `--redact` cuts a number out of the middle of other numbers.** Run with `--term 4471`:

    From: Jane Doe <jdoe@acme.example>

    My badge is 4471. They paid $144710.

- Right: `My badge is [redacted-1]. They paid $144710.` A term is searched for as a name is, so as a
  whole word. Only a phone number is said to count where other digits touch it.
- Seen: `They paid $1[redacted-1]0.`, with exit code 0. The sum is lost, and anyone who knows it
  learns the badge number. `--term "Lab 3"` turns "Lab 31" into `[redacted-1]1`.
- It needs no term. From `Anon 20`, "In 2026 they paid $120,000." becomes
  `In [redacted-1]26 they paid $1[redacted-1],000.`, which gives the number away.

**4. `--redact` takes out English words that stand next to an address.** This is akin to bug 3 of the
review above, but mending that for Japanese and Chinese alone would leave it.

    From: Jane Doe <jdoe@acme.example>

    Write to jdoe@acme.example--never call the plant.

- Right: `Write to [redacted-1]--never call the plant.` All other text is to stay.
- Seen: `Write to [redacted-1] call the plant.`, which says the opposite, with exit code 0.
- `Or...jdoe@acme.example...not at work` loses "Or" and "not". In HTML,
  `<a href="mailto:jdoe@acme.example">jdoe@acme.example</a><span>Do not call the plant</span>` loses
  "Do", and the one address gets two placeholders.

**5. `--redact` takes an HTML entity for a name.**

    From: "Lt. Jane Doe" <jdoe@acme.example>
    Content-Type: text/html

    <p>Oxygen was &lt; 2 mg/l.</p>

- Right: the text stays. It says "<", and has no "Lt" for any reader.
- Seen: `Oxygen was &[redacted-1]; 2 mg/l.`, with exit code 0. The sign is lost, and a reader can
  guess the source's rank. From Ed Smith, a link's `%ED%95%9C` becomes `%[redacted-1]%95%9C`.

### For the owner to decide

Each of these is as NOTES.md says, or isn't ruled out by it. Each gave exit code 0, but for the second.

- **Should a file that only resembles mail lose its contents?** A receipt.txt with the lines
  `From: Acme Ltd`, `Received: 5 January 2027` and `Amount: $40,000` becomes an empty forwarded
  message. The list only says that it "was rewritten too".
- **Should the headers inside a withheld mailbox or text/rfc822-headers part supply details?** Their
  names and IP addresses stay in the text unlisted, as in bug 2, even with `--redact`.
- **Should a tip that isn't mail be withheld?** One line of JSON, such as
  `{"from":"a@b.example","body":"They dump at night"}`, gives an empty message and an empty list.
- **Should a forwarded message's subject be redacted because it's also its name?** With
  `name="Dump it tonight"`, `--redact` takes those words out of both subjects and the text.
- **Should `5000@41.20` be an address?** `--redact` makes it `He sold [redacted-1] the day before.`
- **Should parts of different types that had the same name share an extension?** After a PNG called
  "noname", a PDF called "noname" is attachment-1.png too, and `--name` can't separate them.
- **Should a name be found after a written `\n`?** An invitation's `DESCRIPTION:Thanks\nJane` isn't
  listed, though that's how a calendar or JSON breaks a line. Nor is JSON's `Jos\u00e9 Garc\u00eda`.
- **Should tags be seen through in Outlook's conditional comments?** With `--redact`,
  `<!--[if mso]><p>jdoe<wbr>@acme.example</p><![endif]-->` stays, unlisted.
- **Should a damaged multipart type be withheld?** With `mulipart/mixed`, the whole body is kept as
  attachment-1.bin, with a forwarded message's From and Received inside it.
- **Should broken `cid:` links in an HTML attachment be listed?** A page with `name=body.html` keeps
  `cid:ii_abc`, while its image gets a new ID.
