# Notes

## Open questions about the spec
None.

## Rules that must always hold
1. No unapproved header survives, however deep it was.
2. None of the original boundaries is used again.
3. An attachment that's kept decodes to exactly the bytes that it had.
4. A part that can't be parsed is withheld and listed. None of it gets through.
5. A name or an ID gets the same replacement everywhere, and two different IDs never share one. Nor do attachments with different names.
6. If a removed address, email or IP, is still in the text, the review list tells me where.
7. I never get a message without its review list, and none of my files is overwritten.
8. An attachment that begins like a mail header is never kept with exit code 0.
9. With `--redact`, each detail or term that I didn't keep is gone from every subject and text, or else the list says where it is and the exit code is 1.
10. Nothing that a dropped part held gets through.
11. With `--redact`, wrapping and quoting a text never lets a detail through, and neither does punctuating a phone number differently.
12. An attachment that I name has just that name, and the text's mentions lead to it.
13. Naming changes nothing in the message but file names and their mentions.
14. A mention never leads to another attachment than the one that it named.
15. `--redact` never replaces what's only a piece of a longer word, number or `data:` picture.
16. Whatever it leaves for that reason is listed.

## Other rules that a user would notice
- A detail that's found in the text is listed and stays, and the exit code is 1, unless it's redacted or kept on request.
- The approved fields are Subject and those that hold the message together, as README.md lists them. Senders get no pseudonyms, which would show that the source also wrote one of the forwarded messages.
- A header that was pasted into the text is text, as in an inline forward. So is one that a stray blank line or a damaged boundary has made text for every mail program. It stays. A line is listed if src/search.stet knows its field, as it does From, Received and any that begins with X-, Content- or Resent-.
- A `data:` link, a uuencoded file and a PGP block are text too. They stay, with any name that isn't redacted, and the line where each begins is listed.
- "--" and `</a>` don't stop an address before its @, so `--redact` takes "me" from "Write to me--jdoe@acme.example".
- In an address, "xn--" only counts at the start of a label, and takes in any further hyphens straight after it, as Punycode has them. An @ that has ".." straight before or after it is no address, unless a header had it.
- Host names aren't listed. Nor are disguised addresses, such as one that a link has in base64 or as `jd-40acme.example`, though the list always warns about links.
- A damaged header supplies no details. An email address that was only there is listed among the other details if it's in the text, but not if it's in an attachment. Its names and IP addresses aren't listed.
- A saved file that begins with a "From " line is a mailbox if a later one comes before a line like `Note:` or `https:`. All of it is withheld, even though that can be a single message's prose.
- A part more than 100 levels down is withheld and listed.
- An attachment that's itself mail is rewritten as a forwarded message, so its bytes change. It's known by the extension .eml on any of its names, or by starting with a header that has From and one of Received, Return-Path and Message-ID.
- Any other attachment that's kept is read as ASCII, and as UTF-16 in either byte order, whatever its type or name. It begins like a mail header if, after a byte order mark and any blank lines, a line before the next blank one begins with `From:` or `Received:`, in any case. A line may end in LF, CR LF or CR. A line of spaces is blank at the file's start, but not later, where it may be a fold.
- A file is withheld if its type, any of its names or its first bytes show it to be Outlook mail, a mailbox, a signature, a PGP key or an encrypted message. src/formats.stet lists them.
- Text or HTML that has a file name, or whose disposition isn't inline, is an attachment.
- Text attachments, which include JSON, XML and SVG, are searched for removed details, but never changed, and still count as unexamined. One whose charset is unlisted or wrong may hide them, as UTF-7 does.
- An attachment keeps its type, extension and charset only if src/formats.stet lists them. Otherwise the type is application/octet-stream, the extension comes from the type, and there's no charset.
- Attachments with the same name get the same new name. If a part gives two names, the one that a mail program shows decides. The other is replaced in the text too, and stands for that part unless another is shown by it. If different files give it, it's listed instead.
- A file's name is all that its header gives, with any "/" or "\" or drive letter. What follows the last of those is its ending, which counts as a second name. If endings or second names differ only in case, from each other or from a whole name, a mention has to be exact, or else it's listed.
- `--name` replaces a numbered name wherever that would have been, so also on any other part that had the same name. The numbered name is then free to be another attachment's NAME, but a withheld or dropped part's isn't. NAMEs that differ only in case are different.
- `--name` can't break rule 5. So it's an error to give different NAMEs to attachments that had the same name, or to give a NAME that another part ends up with.
- NAME is never redacted, but a detail inside it is listed, with exit code 1. So where the text mentions jane-notes.pdf, "jane" is listed, until it's kept.
- A part is named twice even if both NAMEs are the same. One inside a dropped part "isn't an attachment that's kept".
- NAME's extension decides nothing: an attachment is kept, typed and searched as it would have been. What's redacted is decided as if the mentions had their numbered names, so a detail that a NAME makes with the words beside it stays, and is listed.
- A mention counts whatever the case of its ASCII letters. If two names or IDs differ only in case, the exact one is meant.
- In HTML, a mention counts through entities. One that's split by a tag or a line break is only listed.
- A name or an ID isn't replaced where it's only part of a longer one of the tip's, however that's spelled or split, even by a hard break inside a word. The shorter one may be listed on its line as well, as "jane" is in a wrapped "Jane Doe".
- A part's ID is taken as it's written, so `<image.png>` and `<image (1).png>` are different. Where it or a location is folded, it counts with or without a space there.
- Where a link is both a part's location and a file's name, it gets the new location.
- A file's name is replaced in the text only if it has an extension and stands alone. Elsewhere, as in a path, a web address or a longer word, it's listed. In Chinese, Japanese or Korean, a name that runs on from other such letters is in a longer word.
- If a forwarded message's name is part of its subject, it's listed and not replaced, and each such message gets a new name of its own.
- A location is replaced in the text only where it's a link or an image's source. Elsewhere it's listed, as is an ID with an @ that wasn't replaced.
- Relative links aren't resolved. A kept attachment that had a Content-Location is listed as a change, unless a link to its location or its ID was replaced, anywhere in the tip. A mention of its name or its bare ID isn't a link. This doesn't make the exit code 1. An inline HTML frame or a forwarded message isn't an attachment, so it isn't listed.
- A `cid:` or `mid:` link to something that isn't in the tip gets a replacement too, if it has an @.
- Each run's IDs and boundaries have a new random part, so that mail programs don't mix up two tips.
- If a multipart has no closing boundary, its last part is withheld, since it may be cut short. Each header in it that's whole, up to its blank line, supplies details as a dropped part's does. So an attachment there has a numbered name, which replaces its mentions.
- A boundary line may end in spaces and tabs. If it ends in anything else, it's taken for part of what comes before it, and a text or an attachment that has one is withheld.
- Text that isn't valid in its charset is withheld. With no charset, it has to be UTF-8, whatever an HTML page says of itself. In a subject, invalid bytes become U+FFFD.
- If the tip's own header can't be parsed, or the file is a mailbox of several messages, the new message is just a notice.
- A subject that can't be decoded, and any text before or after a multipart's boundaries, is left out and listed as a change. That doesn't make the exit code 1. But if that text has a Content- field or a line that would begin a part, it's also a withheld part, whose notice comes after the multipart's other parts.
- A multipart becomes multipart/mixed unless it's alternative or related. So does an alternative that has a withheld part at any depth, whose notice could otherwise hide the text.
- A missing or unreadable Date becomes 1 Jan 1970. One with no known zone keeps the day that it gives.
- The search sees through up to 8 layers of escapes, as in a link that mail filters have wrapped again and again.
- An IPv4 or IPv6 address in any field but Subject, at any depth, is a removed address, even if it's 127.0.0.1 or really a version number. One that no header had isn't listed.
- An IPv4 address doesn't count if a digit touches either end. It does count with all four numbers padded, as in 203.000.113.007, or mapped into IPv6.
- An IPv6 address counts in any spelling, and is listed in the standard one. It doesn't count as a piece of a longer address, so not if a hex digit touches it, nor as 2001:db8::7 in 2001:db8::7:443. It does count beside a label, or a number that can't be part of it, as in 2001:db8::7:50112. A "::" by itself is punctuation.
- A person's name is the one that an address field shows, or a comment after the address. It's also searched for without quotes, notes in brackets, and anything from an address or "via" on.
- Each word of the name of the tip's own sender is searched for. Other people's names are only searched for whole.
- Both files can be read only by the user who ran the command.
- A detail is what the list quotes, so "jane", "jane doe" and "doe, jane" get three placeholders. The list may quote a piece of an address as a detail too, such as "pboss@acme" in `pboss@acme<wbr>.example`. It goes with the whole address, but if that's kept, the piece has to be kept too.
- A file's name, an ID or a location gets a placeholder only where it wasn't replaced by its new one.
- Placeholders are numbered by first appearance in the new message. A number is skipped if the tip has its placeholder anywhere, in any case, even in a header, an attachment or a dropped part. The tip's own placeholders aren't redacted.
- A detail that's only a piece of a new name or ID, as the term "attachment" is of attachment-1.pdf, stays and is listed, with exit code 1. One that's only a piece of a new placeholder isn't listed.
- A detail is redacted in links and comments, and through escapes and invisible characters. An encoded word that holds details goes whole, and leaves a placeholder for each.
- The quote marks that begin a line count as spaces within a name or a term, in any text or text attachment. They're any run of ">", spaces and tabs, in any spelling that the search sees through. A ">" in the middle of a line is no quote mark.
- A name or a term that has a word beginning with ">", such as "Ops > Night Desk", is also found wherever its words come with any ">" between them, even in the middle of a line. Where a reply wraps it, its own can't be told from a quote mark.
- A line break straight after a hyphen is wrapping, in a name, a file's name, a term or a removed address, but not in an ID or a location unless it's shaped like an address. Quote marks, an indent and empty lines may follow it. The hyphen has to be the detail's own, and may be a Unicode one, but not a dash or a soft hyphen. Any other hard break inside a word counts as a space, as does one that has a space before it.
- If a detail has a ">", or a space after a hyphen, and a break after a hyphen splits it, then any ">" and any spaces after its hyphens are ignored.
- In HTML, a line begins after a line break in the source, even if tags come next, and wherever one is shown, as after `<br>` or at the edge of a paragraph or a table's cell.
- If tags or line breaks split a detail, it's listed as "across lines or tags". The placeholder takes the first piece and the others go. The tags stay, and so do the breaks, with the spaces around them and the quote marks after them.
- A detail inside a longer one goes with it, and only the longer one is listed as redacted. Two that partly overlap get a placeholder each.
- Redacting a detail can bring out another that was run together with it, as in `Jane2001:db8::7`. That one stays and is listed.
- A file's name, an ID or a location can be a piece of a longer word or number, as a name can. A letter's accents and vowel signs are part of it. It runs on through escapes, invisible characters, soft breaks and tags, but not past a picture or a tag that begins a line.
- A name that's wholly inside one escape is a piece, as Lt is in `&lt;` and Ed in `%ED`.
- A `data:` link's base64 goes on to the quote or bracket that closes the link. Without those, it goes on through each word of 20 or more of its characters, and then one shorter word that completes it and has both letters and other characters. Any detail that begins in it is a piece, even a phone number.
- A name or a term stays, and is listed, where it's nothing but a standard HTML tag or attribute, or a piece of one. src/tags.stet lists them.
- With `--redact`, pasted headers and encoded blocks are listed as without it, and the details in them are redacted, except in a `data:` link's base64. The list has a "Redacted" section only with `--redact`.
- A term is searched for as a name is, and is listed even inside a longer detail. One that's also a detail from a header is listed as that. One that isn't in the new message's subjects, text or text attachments is listed as found nowhere, and the exit code is 1. So is one that's only in a dropped part.
- A term is a phone number if it has seven or more of the digits 0 to 9, and nothing else but spaces and `+ - . ( ) /`. So a date or an IPv4 address can be one. It's also found wherever its digits come in order with only those, Unicode dashes or nothing between them, even if other digits touch either end.
- A phone number's placeholder replaces it from its first digit to its last, so `(555) 010-7788` becomes `([redacted-1]`. Where the text has the term just as it was given, all of that goes. All its spellings are one detail.
- A kept detail is accepted in attachments too. It still goes with a longer detail that's redacted, and a detail inside it is still redacted.
- Two TEXTs are the same if the search can't tell them apart, so case and spacing don't count. So are phone numbers with the same digits, and the list quotes the first that was given. But `--keep` only accepts an IP address as the list quotes it, since another may have the same digits. A TEXT that has only spaces or invisible characters is blank.
- A dropped part is listed in place of all that it held, even a part that couldn't be parsed. Details from its headers are still searched for, and part numbers and new names stay as they were. Naming a part that's withheld anyway changes nothing, and the parts inside such a one have no numbers.
- A subject belongs to its message, and not to the body. So `--drop 1.2` takes a forwarded message with its subject, and `--drop 1.2.1` leaves the subject.
