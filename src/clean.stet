// A message as it will be written. Apart from the subject, nothing that goes in a header can hold
// text from the tip: there are only numbers, dates and cases of fixed tables.
import time
import ./aliases { FileName }
import ./formats { Charset, Format }
import ./reasons { Reason }

pub data Message { subject: Text? = none, day: time.Date? = none, body: Part }

// `place` is the part's number in the review list, such as 1.2 for the second part of the first.
pub data Part { place: Text, name: FileName? = none, is_inline: Bool = true, content: Content }

pub type Content =
  | text(Body)
  | file(File)
  | multipart(Multipart)
  | forwarded(Message)
  | withheld(Reason)

pub data Multipart { kind: MultipartKind, parts: List<Part> }

pub table MultipartKind | media_type: Str {
  mixed                 | "multipart/mixed"
  alternative           | "multipart/alternative"
  related               | "multipart/related"
}

// An attachment, whose contents are never changed.
pub data File { format: Format, charset: Charset?, contents: List<u8> }

// Text that a mail program shows as the message itself. Its lines end in LF.
pub data Body { format: BodyFormat, text: Text }

// Flowed text (RFC 3676) has soft line breaks, whose space may or may not be part of the text.
pub table BodyFormat | media_type: Str | parameters: Str {
  plain              | "text/plain"    | "charset=utf-8"
  flowed             | "text/plain"    | "charset=utf-8; format=flowed"
  flowed_no_space    | "text/plain"    | "charset=utf-8; format=flowed; delsp=yes"
  html               | "text/html"     | "charset=utf-8"
}

pub fn Content.media_type(self) -> Str {
  match self {
    :text(body) => body.format.media_type
    :file(file) => file.format.media_type
    :multipart(group) => group.kind.media_type
    :forwarded(_) => "message/rfc822"
    :withheld(_) => "text/plain"
  }
}
