# tipscrub

An emailed tip carries details that could expose its source, such as addresses, routing headers and
file names. tipscrub rewrites the tip without its routing and sender details, so that an editor can
share it with colleagues. It does the same to every message that's forwarded inside the tip.

It keeps the subjects, the text and the attachments, since those are the evidence. They can still
identify someone, so it also writes a review list of what a person has to check.

## How to run it

Build the program, and run it on the example tip. You name the new message and the review list, and
neither file may exist already.

    stet release -o out/tipscrub
    out/tipscrub examples/tip.eml --out clean.eml --review review.txt

**Read the review list before you share the message, and keep the list private,** since it quotes
the removed details. The example's list begins with this finding:

    - Part 1.1, line 2: "jdoe@acme.example", an address from the From field of part 1.

That first run only lists the details that are in the text, and **doesn't remove them.** Once you've
read the list, run the command on the same tip again, and say what should go:

    out/tipscrub examples/tip.eml --out clean2.eml --review review2.txt \
      --redact --term "they read it" --drop 1.2

The new list has a section called "Redacted", which says what was replaced:

    - Part 1.1, line 2: "jdoe@acme.example" is now [redacted-1].

Each option works alone, and all but `--redact` can be repeated.

| Option | What it does |
|-|-|
| `--redact` | It replaces each detail that the list would quote from a subject, plain text or HTML with a placeholder. It never changes an attachment. |
| `--term TEXT` | It adds a detail of your own to search for. A phone number is found however it's punctuated, but every digit that you give has to be there, so leave off its country code or leading 0. |
| `--keep TEXT` | It accepts a detail, which you give as the list quotes it. The detail stays and is still listed. |
| `--drop PART` | It withholds the part with that number, and all that's inside it. |
| `--name PART=NAME` | It gives that attachment a name, in its header and in the text, as in `--name 1.2=river-readings.csv`. The name is never redacted, so choose one that doesn't identify the source. |

The exit code is 0 when both files are written, and 2 for an error. It's 1 when both are written but
the list has a finding or a withheld part, as both of the example's do. What you redacted, kept or
dropped doesn't make it 1. **Even 0 doesn't mean that the message is safe to share.**

### What happens to a tip

- The Subject is kept. From becomes `Withheld <withheld@scrubbed.invalid>`, and Date keeps only its
  day, in UTC.
- Message-ID, In-Reply-To, References, Content-ID and Content-Location get new values, and so do the
  links to them in the text.
- MIME-Version, Content-Type, Content-Transfer-Encoding and Content-Disposition are written afresh,
  with new boundaries. Every other field is removed.
- Plain text and HTML are converted to UTF-8.
- Attachments keep their bytes. They're named `attachment-1.pdf` and so on, in the text too.
- A part that can't be parsed is withheld and listed, and a notice takes its place. So are attached
  signatures and keys, encrypted mail, and known formats that hide mail headers, such as
  winmail.dat.

The program then searches the subjects, the text and the text attachments for the email addresses,
IP addresses, names, file names, IDs and locations that it removed. It sees through HTML entities,
tags, percent escapes, invisible characters, line breaks and the quote marks of a reply. In subjects
and text, it also lists any other email address, and lines that look like a pasted header.

## What it can miss

Any of these can happen with exit code 0, and what the search doesn't find isn't redacted.

- **Attachment contents remain unexamined,** and may identify a source by themselves. An attachment
  that begins like a mail header is listed, but mail further down a file, or in a zip, isn't
  noticed.
- Another form of a name isn't found, such as "Pat Boss" for "Boss, Pat J.", or one with a
  non-breaking hyphen. A name in a raw header that isn't UTF-8 may be missed too.
- The search doesn't list a host name, an IP address that no header had, or a disguised address,
  such as "jane at acme dot example" or one that a link has in base64.
- A detail isn't found where a hard line break splits one of its words, unless the break comes
  straight after a hyphen.
- A line of a pasted header is only listed if the program knows its field.
- A misspelt multipart type keeps the whole body as one attachment, with any headers inside it.
- Dropping a part leaves any copy of it in another part, such as the HTML version of a plain text.

It can also spoil the evidence with exit code 0, so read what the list says was changed.

- `--redact` can take a name out of a style or a checksum, as in `color:white` from Mark White.
- `--redact` can take a word that's joined to an address, such as "Call" in
  "jdoe@acme.example.Call".
- A file that only resembles mail, such as a receipt with From: and Received: lines, can lose its
  contents.
- Relative links aren't resolved, so an image may no longer show in its page.

In these cases the list has an item, but you have to do the rest yourself.

- A withheld mailbox or text/rfc822-headers part supplies no details, and nor does a damaged header.
  So the names and IP addresses that only it had aren't searched for.
- `--redact` leaves a name that's only a piece of something longer, as Ana is in "Mañana", or that's
  really an HTML tag, as Li is in `<li>`.
- A file or a PGP block that's encoded in the text, as in a `data:` link, is kept unexamined.
- A sentence that begins with "From" can make a saved message look like a mailbox, and then the
  whole tip is withheld because "it holds several messages". Open a copy in a text editor. If it's
  really one message, delete its first line, such as `From jdoe Tue Jan 5 09:14:00 2027`, and run
  the command on the copy. If it's several, save each as a file of its own, or the later headers
  would stay as text.

[NOTES.md](NOTES.md) has the fine points of all these rules.

## What is proved, and what is only tested

The program first reads a tip into its parts, with their numbers, boundaries, names and IDs. The
proofs run from there to the files that are saved. **The reading is mostly only tested,** so a
program that missed a part, misread a name or withheld a good part would still pass them. That your
options reach the proved code is only tested too, and nothing proves that a run won't crash.

### Proved

- The new message has just the parts that were read, in the same order and nesting. Replacing
  mentions and redacting change nothing but the words of subjects and text. **That they change the
  right words, and no others, is only tested.**
- Each header, at every depth, has only fields with approved names, and no value can start another
  field. From, Date and the IDs are approved fields, and that their values are replaced is only
  tested. A header inside a kept attachment, or pasted into the text, isn't covered.
- Each multipart's header gives the boundary that its parts have, and that's none of the boundaries
  that were read. One inside a withheld part may not have been read, so only a new boundary's random
  characters keep the two apart.
- Each attachment is written in base64 that has no boundary in it, and that decodes to exactly the
  bytes that were read.
- A part of a multipart is withheld if its header is found to be malformed. Each part that's
  withheld, for any reason, is in the review list with its number and that reason.
- A part that you drop is withheld, at any depth, with all that's inside it.
- The exit code isn't 0 if a part is withheld that you didn't drop, or if a kept attachment, at any
  depth, is judged to begin like a mail header. The judging, and listing that attachment, are only
  tested.
- Nor is it 0 if the search reports a detail that's neither redacted nor kept, or a term that it
  didn't find. The search, passing on and listing what it reports, and matching a detail with
  `--keep` are only tested.
- A detail keeps the placeholder that it was first given. Different details get different ones, and
  none gets one that was noticed in the tip. Noticing those, and putting the placeholders in the
  text, are only tested.
- An ID or a file name keeps the replacement that it was first given, and those that were read as
  different get different ones.
- If your `--name` options are accepted, each of those attachments gets just its NAME. A file with
  any other number keeps its numbered name, and two that had different numbers never get the same
  name. Which options are refused, and finding the attachment at a PART, are only tested.
- Nothing is saved but the message and the review list that were made from the tip, and the message
  only after its list. No file is overwritten, and only one that the run made is ever removed. This
  relies on the library's `io.save_new`, which on a disk such as FAT could replace a file that
  another program creates at that moment.

The rules on new names and IDs, yours included, are about choosing them. Putting them in the right
headers, mentions and lines of the list is only tested.

### Checked on every run

The program checks that header values are printable ASCII, that no encoded text has a boundary in
it, and that it uses only the three files that you named. It searches each redacted text again, and
lists any detail that it still finds there, unless that's just what's left of one that you kept.

### Only tested

Most of these tests generate many tips, and compare the outcome with what's known to be in each.

- The reading is only tested. That includes finding each part and its boundary, telling a header
  from text, decoding, and deciding what to withhold. Damaged and cut-short tips are tried too.
- The words of the text and the notices, the values of the other fields, and that the new boundaries
  differ from each other are only tested. A script compares the built program with Python's mail
  parser, on messages of up to 50 MB.
- Replacing mentions is only tested. Each has to point to the same part as it did, or else be
  listed, and `--name` has to change nothing but the name.
- The search and the rest of the review list are only tested, with details that are escaped,
  wrapped, quoted and punctuated in many ways.
- Redacting is only tested. Each detail has to become just its placeholder or else be listed, and
  pieces of longer words have to stay. Scripts redact tips of 20 MB.
- The other causes of exit codes 1 and 2, crashes while saving, and two runs at once are only
  tested.
