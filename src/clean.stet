// A message as it will be written. Apart from the subject, nothing that goes in a header can hold
// text from the tip: there are only numbers, dates and cases of fixed tables.
import time
import ./aliases { FileName }
import ./formats { Charset, Format }
import ./reasons { Reason }

// IDs and locations are given by the numbers of their aliases.
pub data Message {
  subject: Text? = none,
  day: time.Date? = none,
  id: Int? = none,
  in_reply_to: List<Int> = [],
  references: List<Int> = [],
  body: Part,
}

// `place` is the part's number in the review list, such as 1.2 for the second part of the first.
pub data Part {
  place: Text,
  name: FileName? = none,
  is_inline: Bool = true,
  id: Int? = none,
  location: Int? = none,
  content: Content,
}

pub type Content =
  | text(Body)
  | file(File)
  | multipart(Multipart)
  | forwarded(Message)
  | withheld(Reason)

// `start` is the ID of the part that a related group is shown from, if that was given.
pub data Multipart { kind: MultipartKind, start: Int?, parts: List<Part> }

pub table MultipartKind | media_type: Str {
  mixed                 | "multipart/mixed"
  alternative           | "multipart/alternative"
  related               | "multipart/related"
}

// An attachment, whose contents are never changed. `is_text` says that it came with a text/ type,
// which may not be one of the listed formats.
pub data File { format: Format, charset: Charset?, is_text: Bool, contents: List<u8> }

// Text that a mail program shows as the message itself. Its lines end in LF.
pub data Body { format: BodyFormat, text: Text }

// Flowed text (RFC 3676) has soft line breaks, whose space may or may not be part of the text.
pub table BodyFormat | media_type: Str | parameters: Str {
  plain              | "text/plain"    | "charset=utf-8"
  flowed             | "text/plain"    | "charset=utf-8; format=flowed"
  flowed_no_space    | "text/plain"    | "charset=utf-8; format=flowed; delsp=yes"
  html               | "text/html"     | "charset=utf-8"
}

pub fn Content.media_type(self) -> Str {
  match self {
    :text(body) => body.format.media_type
    :file(file) => file.format.media_type
    :multipart(group) => group.kind.media_type
    :forwarded(_) => "message/rfc822"
    :withheld(_) => "text/plain"
  }
}

// Whether this part, or one inside it, is at `place`.
pub fn Part.has_place(self, place: Str) -> Bool {
  @place == place or match @content {
    :text(_) | :file(_) | :withheld(_) => false
    :multipart(group) => group.parts.any(inner => inner.has_place(place))
    :forwarded(message) => message.body.has_place(place)
  }
}

// Whether two messages are the same in all but the words of their subjects and text. So they have
// the same parts in the same places, with the same names, IDs and attachments.
pub spec fn same_but_words(a: Message, b: Message) -> Bool {
  same_fields(a, b) and same_part_but_words(a.body, b.body)
}

pub spec fn same_fields(a: Message, b: Message) -> Bool {
  (a.subject is none) == (b.subject is none)
    and a.day == b.day
    and a.id == b.id
    and a.in_reply_to == b.in_reply_to
    and a.references == b.references
}

pub spec fn same_part_but_words(a: Part, b: Part) -> Bool {
  a.place == b.place
    and a.name == b.name
    and a.is_inline == b.is_inline
    and a.id == b.id
    and a.location == b.location
    and match a.content {
      :text(body) => b.content is :text(other) and body.format == other.format
      :file(file) => b.content is :file(other) and file == other
      :withheld(reason) => b.content is :withheld(other) and reason == other
      :forwarded(message) => b.content is :forwarded(other)
        and same_fields(message, other)
        and same_part_but_words(message.body, other.body)
      :multipart(group) => b.content is :multipart(other)
        and group.kind == other.kind
        and group.start == other.start
        and group.parts.size == other.parts.size
        and every at in 0..group.parts.size {
          same_part_but_words(group.parts[at], other.parts[at])
        }
    }
}

pub proof fn still_same_but_words(a: Part, b: Part, c: Part) {
  require same_part_but_words(a, b), same_part_but_words(b, c)
  claim same_part_but_words(a, c)

  match (a.content, b.content, c.content) {
    (:forwarded(x), :forwarded(y), :forwarded(z)) => still_same_but_words(x.body, y.body, z.body)
    (:multipart(x), :multipart(y), :multipart(z)) => {
      prove every at in 0..x.parts.size { same_part_but_words(x.parts[at], z.parts[at]) } by {
        still_same_but_words(x.parts[at], y.parts[at], z.parts[at])
      }
    }
    else => {}
  }
}
