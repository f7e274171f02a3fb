# tipscrub

Rewrites an emailed tip without its routing and sender details, at every level of nesting, so that
an editor can share it with colleagues. It also writes a list of what a person still has to review.

    stet release -o out/tipscrub
    out/tipscrub examples/tip.eml --out clean.eml --review review.txt

**Read the review list before you share the message, and keep the list private.** It quotes removed
details. The example's begins with this finding:

    - Part 1.1, line 2: "jdoe@acme.example", an address from the From field of part 1.

Addresses and names in the text are listed, **not removed**, since the text is evidence. Attachment
contents remain unexamined, and may identify a source by themselves.

The exit code is 0 when both files are written, 1 if the list also has a finding or a withheld part
(as the example's does), and 2 for an error. Even 0 doesn't mean that the message is safe to share.
Neither file may exist already.

## What happens to a tip

| In the tip, or any message forwarded in it | In the new message |
|-|-|
| Subject | Kept, and searched |
| From | `Withheld <withheld@scrubbed.invalid>` |
| Date | Only its day, in UTC |
| Message-ID, In-Reply-To, References, Content-ID, Content-Location | Replaced consistently, in the text too |
| MIME-Version, Content-Type, Content-Transfer-Encoding, Content-Disposition | Written afresh, with new boundaries |
| Every other field | Removed |
| Plain text and HTML | Converted to UTF-8, and searched |
| Attachments | The same bytes, named `attachment-1.pdf` and so on, in the text too |
| Parts that can't be parsed, signatures, encrypted parts, and formats that hide mail headers, such as winmail.dat | Withheld and listed, with a notice in their place |

The search looks for the removed addresses, display names and file names, through HTML entities,
tags, percent escapes, invisible characters and soft line breaks. It also lists any other address,
and lines that look like a pasted header. It won't find "jane at acme dot example".

## How sure you can be

**Proved**
- The function that writes a header field always writes one field, with an approved name. No value
  can start another.
- A new boundary is none of the original ones that were read.
- The base64 that's written for an attachment decodes to exactly the bytes that it was made from.
- An ID or a file name keeps the replacement that it was first given, and two different IDs never
  get the same number.
- The message is only saved after the review list has been.

**Checked at run time:** header values are printable ASCII, and only the three named files are used.

**Only tested:** all of the reading, which includes finding each part and its boundary, decoding
attachments and deciding what to withhold; putting the fields and parts together as a valid message;
replacing mentions in the text; the search; the review list; and that no file is overwritten. The
tests include generated and damaged tips, crashes while saving, and a comparison with Python's mail
parser on messages of up to 50 MB.
