# tipscrub

Rewrites an emailed tip without its routing and sender details, at every level of nesting, so that
an editor can share it with colleagues. It also writes a list of what a person still has to review.

    stet release -o out/tipscrub
    out/tipscrub examples/tip.eml --out clean.eml --review review.txt

**Read the review list before you share the message, and keep the list private.** It quotes removed
details. The example's begins with this finding:

    - Part 1.1, line 2: "jdoe@acme.example", an address from the From field of part 1.

That first run only lists the addresses and names in the text, and they're **not removed**, since
the text is evidence. Once you've read the list, run the command on the same tip again:

    out/tipscrub examples/tip.eml --out clean2.eml --review review2.txt \
      --redact --term "they read it" --drop 1.2

Its list says what was replaced, in a section called "Redacted":

    - Part 1.1, line 2: "jdoe@acme.example" is now [redacted-1].

| Option | What it does |
|-|-|
| `--redact` | Replaces each detail that the list would quote from a subject, plain text or HTML with a placeholder. A name that's really an HTML tag, as Li is in `<li>`, stays and is listed. **Attachments are never changed.** |
| `--term TEXT` | Adds a detail of your own, such as a phone number, which is searched for as a name is. One that's found nowhere is listed, since it may be mistyped. |
| `--keep TEXT` | Accepts a detail, given as the list quotes it. It stays and is listed, but another detail inside it is still redacted. |
| `--drop PART` | Withholds the part with that number, and all that's inside it. |
| `--name PART=NAME` | Calls that attachment NAME, in its header and in the text, as in `--name 1.2=river-readings.csv`. Its media type and the other attachments' numbers stay as they were. |

Each option works alone, and the last four can be repeated.

NAME is the whole name, with any extension or none. It has 1 to 60 ASCII letters, digits, dots,
hyphens and underscores, and begins and ends with a letter or a digit. **It's never redacted,** so
choose one that doesn't identify the source. Attachments that had the same name all get it.

`--redact` leaves a name or a term that's only a piece of something longer, where a letter runs on
from its own letter or a digit from its own digit, as Ana is in "Mañana" and 4471 in "$144710". So
is anything in a `data:` link's base64. **A piece stays,** and is listed just as without `--redact`.
Chinese, Japanese, Korean and Thai letters don't run on, so "Janeさん" is redacted, as "jane84" is.

A term with seven or more digits, and nothing else but spaces and `+ - . ( ) /`, is a phone number.
It's found however it's punctuated, so "555 010 7788" finds `(555) 010-7788` and `tel:+15550107788`.
**Give a number without its country code or leading 0,** since every digit that you give has to be
there.

Attachment contents remain unexamined, and may identify a source by themselves. One that begins like
a mail header is listed, but **mail further down a file, or in a zip, isn't noticed.**

The exit code is 0 when both files are written, 1 if the list also has a finding or a withheld part
(as both of the example's do), and 2 for an error. What you redacted, kept or dropped doesn't make
it 1. Even 0 doesn't mean that the message is safe to share. Neither file may exist already. It's an
error too if a PART isn't in the tip, a TEXT is blank, or the same TEXT is both a term and kept.
So is a `--name` for a part that isn't a kept attachment or is named twice, a NAME that isn't allowed
or that another part ends up with, and two NAMEs for attachments that had the same name.

If the whole tip is withheld because "it holds several messages", a sentence that begins with "From"
may have made it look like a mailbox. Open a copy in a text editor. If it's really one message,
delete its first line, such as `From jdoe Tue Jan 5 09:14:00 2027`, and run the command on the copy.
If it's several, save each as a file of its own, or the later headers would stay as text.

## What happens to a tip

| In the tip, or any message forwarded in it | In the new message |
|-|-|
| Subject | Kept, and searched |
| From | `Withheld <withheld@scrubbed.invalid>` |
| Date | Only its day, in UTC |
| Message-ID, In-Reply-To, References, Content-ID, Content-Location | Replaced consistently, in links and mentions too |
| MIME-Version, Content-Type, Content-Transfer-Encoding, Content-Disposition | Written afresh, with new boundaries |
| Every other field | Removed |
| Plain text and HTML | Converted to UTF-8, and searched |
| Attachments | The same bytes, named `attachment-1.pdf` and so on unless you name them, in the text too |
| Attachments that begin like a mail header but aren't plainly mail, such as a draft, mail in UTF-16 or an .mht page | Kept with that header, and listed |
| Files and PGP blocks that are encoded in the text, as in a `data:` link | Kept, and listed |
| Parts that can't be parsed, attached signatures and keys, encrypted mail, and known formats that hide mail headers, such as winmail.dat | Withheld and listed, with a notice in their place |

The search looks for the removed email addresses, IP addresses, display names, file names, IDs and
locations, through HTML entities, tags, percent escapes, invisible characters, line breaks and the
quote marks of a reply. It also lists any other email address, and lines that look like a pasted
header, if it knows the field. It won't list an IP address that no header had, a host name, "jane at
acme dot example", or an address that a link has in base64. A name, a term or a removed address
is found where a line break comes straight after one of its hyphens, but not where a hard break
splits a word anywhere else. **What it doesn't find isn't redacted.**

An address in the text stops at "..", and where a Chinese, Japanese, Korean or Thai letter meets an
ASCII letter or digit. Once its domain has a dot, it also stops at `</a>`, and at "--" except in
"xn--". One that a header had is still found whole. **A word that's joined on in any other way goes
with the address,** as "Call" does in "jdoe@acme.example.Call", so read what the list quotes.

Names that differ before a "/" or a "\" are different, as `2025/report.pdf` and `2026/report.pdf`
are. A mention of just the ending is replaced if it can mean only one file, or is one's whole name,
and is otherwise listed. A mention that a line break or a tag splits is never taken for another file
whose name is inside it.

A part that's cut short is withheld, but the details in its whole headers are still searched for.

Relative links aren't resolved, so an image may no longer show in its page. Each attachment that had
a Content-Location is listed under "Other changes", unless a link to it was replaced.

## How sure you can be

The program first reads a tip into its parts, with their numbers, boundaries, names and IDs. The
proofs run from there to the files that are saved. **The reading is mostly only tested,** so a
program that missed a part, misread a name or withheld a good part would still pass them. That your
options reach the proved code is only tested too, and nothing proves that a run won't crash.

**Proved**
- The new message has just the parts that were read, in the same order and nesting. Replacing
  mentions and redacting change nothing but the words of subjects and text. **That they change the
  right words, and no others, is only tested.**
- Each header, at every depth, has only fields with approved names, and no value can start another
  field. From, Date and the IDs are approved fields, and that their values are replaced is only
  tested. A header inside a kept attachment, or pasted into the text, isn't covered.
- Each multipart's header gives the boundary that its parts have, and that's none of the boundaries
  that were read. One inside a withheld part may not have been read, so only a new boundary's random
  characters keep the two apart.
- Each attachment is written in base64 that has no boundary in it, and that decodes to exactly the
  bytes that were read.
- A part of a multipart is withheld if its header is found to be malformed. Each part that's
  withheld, for any reason, is in the review list with its number and that reason.
- A part that you drop is withheld, at any depth, with all that's inside it. **A copy in another part
  stays,** such as the HTML version of a plain text.
- The exit code isn't 0 if a part is withheld that you didn't drop, or if a kept attachment, at any
  depth, is judged to begin like a mail header. The judging, and listing that attachment, are only
  tested.
- Nor is it 0 if the search reports a detail that's neither redacted nor kept, or a term that it
  didn't find. The search, passing on and listing what it reports, and matching a detail with
  `--keep` are only tested.
- A detail keeps the placeholder that it was first given. Different details get different ones, and
  none gets one that was noticed in the tip. Noticing those, and putting the placeholders in the
  text, are only tested.
- An ID or a file name keeps the replacement that it was first given, and those that were read as
  different get different ones.
- If your `--name` options are accepted, each of those attachments gets just its NAME. A file with
  any other number keeps its numbered name, and two that had different numbers never get the same
  name. Which options are refused, and finding the attachment at a PART, are only tested.
- Nothing is saved but the message and the review list that were made from the tip, and the message
  only after its list. No file is overwritten, and only one that the run made is ever removed. This
  relies on the library's `io.save_new`, which on a disk such as FAT could replace a file that
  another program creates at that moment.

The rules on new names and IDs, yours included, are about choosing them. Putting them in the right
headers, mentions and lines of the list is only tested.

**Checked at run time:** header values are printable ASCII, no encoded text has a boundary in it,
and only the three named files are used. Each text that's redacted is searched again, and any detail
that's still found there is listed, unless it's just what's left of one that you kept.

**Only tested**
- The reading: finding each part and its boundary, telling a header from text, decoding, and
  deciding what to withhold. Drawn tips are compared with a model of each part and its place. Ones
  that are cut short have to give the details of just their whole headers.
  Damaged ones are compared with the library's parser, so that no field that it sees becomes text.
- The words of the text and the notices, the values of the other fields, and that the new boundaries
  differ from each other. A script compares the built program with Python's mail parser, on messages
  of up to 50 MB.
- Replacing mentions. In drawn tips, each has to point to the same part as it did, one that stays
  has to be listed, and words that only resemble one have to be left alone. An attachment that had a
  location has to be listed just if nothing links to it. Names are drawn inside one another, with
  their mentions split anywhere, and with the same endings after a slash.
- That naming changes nothing else. With drawn text around the mentions, and with or without
  `--redact`, the subject, the text and the parts' fields have to be those of a run without `--name`,
  but for that name. A script names 2,000 attachments that 20 MB of text mentions.
- The search, and the rest of the review list. Each email address in a drawn tip, and each IP
  address that a header had, has to be listed with just its part and lines. Names, text attachments,
  encoded files and attachments that begin like mail are drawn too.
- Redacting. In drawn tips, each detail in each spelling has to become just its placeholder, and be
  listed as redacted where a first run lists it. In jumbles of details and markup, the list has to
  have whatever a fresh search finds. A script redacts 20 MB of text, and 20 MB of quoted replies.
- That pieces stay and are listed, and where an address stops. Letters and digits of several scripts
  are drawn on each side of names and terms, words on each side of addresses, and details inside
  `data:` links. A script redacts 20 MB of these.
- Wrapping, quoting and phone numbers. Names and terms are drawn with any breaks and quote marks
  between their words, in each kind of text, and phone numbers in any punctuation. Names, terms and
  an address are drawn with breaks after their hyphens too. Each has to be listed, and leave
  just its placeholder, with the breaks and the marks.
- The other causes of exit codes 1 and 2, crashes while saving, and two runs at once.
