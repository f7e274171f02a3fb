# Notes

## Open questions about the spec
None.

## Rules that must always hold
1. No unapproved header survives, however deep it was.
2. None of the original boundaries is used again.
3. An attachment that's kept decodes to exactly the bytes that it had.
4. A part that can't be parsed is withheld and listed. None of it gets through.
5. A name or an ID gets the same replacement everywhere, and two different IDs never share one. Nor do attachments with different names.
6. If a removed address, email or IP, is still in the text, the review list tells me where.
7. I never get a message without its review list, and none of my files is overwritten.
8. An attachment that begins like a mail header is never kept with exit code 0.
9. With `--redact`, each detail or term that I didn't keep is gone from every subject and text, or else the list says where it is and the exit code is 1.
10. Nothing that a dropped part held gets through.
11. With `--redact`, wrapping and quoting a text never lets a detail through, and neither does punctuating a phone number differently.
12. An attachment that I name has just that name, and the text's mentions lead to it.
13. Naming changes nothing in the message but file names and their mentions.
14. A mention never leads to another attachment than the one that it named.
15. `--redact` never replaces what's only a piece of a longer word, number or `data:` picture.
16. Whatever it leaves for that reason is listed.

## Other rules that a user would notice

### Reading and withholding
- If the tip's own header can't be parsed, or the file is a mailbox, the new message is just a notice. A saved file that begins with a "From " line is a mailbox if a later one comes before a line like `Note:` or `https:`.
- A part is withheld if it's more than 100 levels down, or if its type, any of its names or its first bytes show it to be Outlook mail, a mailbox, a signature, a PGP key or an encrypted message. src/formats.stet lists those formats.
- Text that isn't valid in its charset is withheld. With no charset, it has to be UTF-8, whatever an HTML page says of itself. In a subject, invalid bytes become U+FFFD.
- A boundary line may end in spaces and tabs. If it ends in anything else, the text or attachment before it is withheld. If a multipart has no closing boundary, its last part is withheld, since it may be cut short.
- A subject that can't be decoded, and any text before or after a multipart's boundaries, is left out and listed as a change, which doesn't make the exit code 1. But if that text has a Content- field or a line that would begin a part, it's also a withheld part, whose notice comes after the multipart's other parts.
- A dropped or cut-short part is listed in place of all that it held. Each header in it that's whole, up to its blank line, still supplies details, and each attachment in it uses up a numbered name, which replaces its mentions.
- Dropping a part that's withheld anyway changes nothing, and the parts inside such a one have no numbers. A subject belongs to its message, so `--drop 1.2` takes a forwarded message with its subject, and `--drop 1.2.1` leaves the subject.

### The new files
- Both files can be read only by the user who ran the command.
- Senders get no pseudonyms, which would show that the source also wrote one of the forwarded messages.
- A missing or unreadable Date becomes 1 Jan 1970. One with no known zone keeps the day that it gives.
- Each run's IDs and boundaries have a new random part, so that mail programs don't mix up two tips.
- A multipart becomes multipart/mixed unless it's alternative or related. So does an alternative that has a withheld part at any depth, whose notice could otherwise hide the text.

### Attachments
- Text or HTML that has a file name, or whose disposition isn't inline, is an attachment. Text attachments include JSON, XML and SVG. One whose charset is unlisted or wrong may hide details from the search, as UTF-7 does.
- An attachment keeps its type, extension and charset only if src/formats.stet lists them. Otherwise the type is application/octet-stream, the extension comes from the type, and there's no charset.
- An attachment that's itself mail is rewritten as a forwarded message, so its bytes change. It's known by the extension .eml on any of its names, or by starting with a header that has From and one of Received, Return-Path and Message-ID.
- Any other attachment begins like a mail header if, after a byte order mark and any blank lines, a line before the next blank one begins with `From:` or `Received:`, in any case. It's read as ASCII and as UTF-16 in either byte order, whatever its type or name, and a line may end in LF, CR LF or CR. A line of spaces is blank only at the file's start, since later it may be a fold.

### File names, IDs and their mentions
- A file's name is all that its header gives, so `2025/report.pdf` and `2026/report.pdf` are different. If a part gives two, the one that a mail program shows decides. The other is a second name, and so is what follows a name's last "/" or "\". A second name is replaced if it can mean only one file, or is one's whole name, and is otherwise listed.
- A file's name is replaced in the text only if it has an extension and stands alone. In a path, a web address or a longer word, it's listed. Letters of any script make a longer word, except where a Chinese, Japanese or Korean one meets another kind.
- If a forwarded message's name is part of its subject, it's listed and not replaced, and each such message gets a new name of its own.
- A mention counts whatever the case of its ASCII letters, and in HTML through entities. If names or IDs differ only in case, the exact one is meant. Where one of those is a second name, a mention that isn't exact is listed.
- A mention that a tag or a line break splits is only listed. A name or an ID isn't replaced where it's part of a longer one of the tip's, however that's spelled or split, though it may be listed on its line as well.
- A part's ID is taken as it's written, so `<image.png>` and `<image (1).png>` are different. Where it or a location is folded, it counts with or without a space there. An ID with an @ is listed where it isn't replaced, and a `cid:` or `mid:` link with an @ is replaced even if it leads to nothing in the tip.
- A location is replaced only where it's a link or an image's source, even if it's also a file's name there. Elsewhere it's listed.
- A kept attachment that had a location is listed under "Other changes", unless a link to its location or its ID was replaced, anywhere in the tip. Its name or its bare ID isn't a link, and an inline HTML frame or a forwarded message isn't an attachment. This doesn't make the exit code 1.

### `--name`
- NAME is the whole name, with any extension or none, and doesn't decide how the attachment is typed or searched. It has 1 to 60 ASCII letters, digits, dots, hyphens and underscores, and begins and ends with a letter or a digit. NAMEs that differ only in case are different.
- NAME replaces the numbered name everywhere, so also on any other part that had the same name. That numbered name is then free to be another attachment's NAME, but a withheld or dropped part's isn't.
- It's an error to name a part that isn't a kept attachment, or to name one twice, even alike. So is breaking rule 5, by giving different NAMEs to attachments that had the same name, or a NAME that another part ends up with.
- A detail that's inside NAME, or that it makes with the words beside it, stays and is listed, with exit code 1. So where the text mentions jane-notes.pdf, "jane" is listed until it's kept.

### What counts as a detail
- A detail is what the list quotes, so "jane", "jane doe" and "doe, jane" are three. A piece of an address can be one too, such as "pboss@acme" in `pboss@acme<wbr>.example`. It goes with the whole address, but if that's kept, the piece has to be kept too.
- A person's name is the one that an address field shows, or a comment after the address. It's also searched for without quotes, notes in brackets, and anything from an address or "via" on. Each word of the tip's own sender's name is searched for, but other people's names only whole.
- An address in the text stops at "..", and where a Chinese, Japanese, Korean or Thai letter meets an ASCII letter or digit. After its domain's first dot it also stops at `</a>`, and at "--" unless that's in the "xn--" that begins a label or straight after it. So `--redact` takes "me" from "me--jdoe@acme.example". An @ that ".." touches is no address. One that a header had is always found whole.
- An IPv4 or IPv6 address in any field but Subject is a removed address, even if it's 127.0.0.1 or really a version number. An IPv4 address doesn't count if a digit touches either end. It does count with all four numbers padded, as in 203.000.113.007, or mapped into IPv6.
- An IPv6 address counts in any spelling, and is listed in the standard one. It doesn't count if a hex digit touches it, nor as 2001:db8::7 in 2001:db8::7:443. It does count beside a label, or a number that can't be part of it, as in 2001:db8::7:50112. A "::" by itself is punctuation.
- A header that's pasted into the text stays, as does one that a stray blank line or a damaged boundary has made text. A line is listed if src/pasted_headers.stet knows its field, as it does From, Received and any that begins with X-, Content- or Resent-. The line where a `data:` link, a uuencoded file or a PGP block begins is listed too. With `--redact` these are still listed, and the details in them go, except in a `data:` link's base64.
- The search sees through up to 8 layers of escapes, as in a link that mail filters have wrapped again and again.

### `--term` and `--keep`
- A term is searched for as a name is, and is listed even inside a longer detail. One that's also a detail from a header is listed as that. One that isn't in the new message's subjects, text or text attachments is listed as found nowhere, with exit code 1.
- A term is a phone number if it has seven or more of the digits 0 to 9, and nothing else but spaces and `+ - . ( ) /`, so a date or an IPv4 address can be one. It's found wherever its digits come in order with only those or Unicode dashes between them, even if other digits touch it. Numbers with the same digits are one detail, quoted as it was first given. Its placeholder replaces it from its first digit to its last, so `(555) 010-7788` becomes `([redacted-1]`, but where the text has it just as it was given, all of that goes.
- A kept detail is accepted in attachments too. It still goes with a longer detail that's redacted, and a detail inside it is still redacted. An IP address is only accepted as the list quotes it, since another may have the same digits.
- It's an error if a PART isn't in the tip, a TEXT has only spaces or invisible characters, or the same TEXT is both a term and kept. Two TEXTs are the same if the search can't tell them apart, so case, spacing and a phone number's punctuation don't count.

### Wrapped and quoted text
- The quote marks that begin a line count as spaces within a name or a term, in text attachments too. They're any run of ">", spaces and tabs, in any spelling that the search sees through. A ">" in the middle of a line is no quote mark. But a detail that has its own word beginning with ">", such as "Ops > Night Desk", is found wherever its words come with any ">" between them.
- A line break straight after a detail's own hyphen is wrapping, and quote marks, an indent and empty lines may follow it. That holds for a name, a file's name, a term or a removed address, but not for an ID or a location unless it's shaped like an address. The hyphen may be a Unicode one, but not a dash or a soft hyphen, and no space may come before the break. Where a detail is wrapped like that, its own ">" and the spaces after its hyphens are ignored.
- In HTML, a line begins after a line break in the source, even if tags come next, and wherever one is shown, as after `<br>` or at the edge of a paragraph or a table's cell.
- A detail that tags or line breaks split is listed as "across lines or tags". Its placeholder takes the first piece and the others go. The tags stay, and so do the breaks, with the spaces around them and the quote marks after them.

### `--redact`
- Placeholders are numbered by first appearance in the new message. A number is skipped if the tip has its placeholder anywhere, in any case, even in a header, an attachment or a dropped part. The tip's own placeholders aren't redacted. Only a run with `--redact` has a "Redacted" section.
- A detail is redacted in links and comments too, but a file's name, an ID or a location only where it didn't get its new one. An encoded word that holds details goes whole, and leaves a placeholder for each.
- A detail inside a longer one goes with it, and only the longer one is listed as redacted. Two that partly overlap get a placeholder each. One that redacting brings out, as in `Jane2001:db8::7`, stays and is listed.
- A name, a term that's no phone number, a file's name, an ID or a location is a piece where a letter runs on from its letter or a digit from its digit, as 4471 is in "$144710". Accents and vowel signs are part of a letter. Chinese, Japanese, Korean and Thai letters don't run on, so "Janeさん" is redacted, as "jane84" is. A word runs on through escapes, invisible characters, soft breaks and tags, but not past a picture or a tag that begins a line.
- Such a detail also stays and is listed where it's wholly inside one escape, as Lt is in `&lt;`, or is nothing but a standard HTML tag or attribute, or a piece of one. src/tags.stet lists those. A detail inside a new name or ID stays and is listed too, as the term "attachment" is in attachment-1.pdf. One inside a new placeholder isn't listed.
- Any detail that begins in a `data:` link's base64 is a piece. The base64 goes on to the quote or bracket that closes the link. Without those, it goes on through each word of 20 or more of its characters, and then one shorter word that completes it and has both letters and other characters.
