// Writes header fields. A field can only be named by a case of `Approved`, and its value can't
// start a line of its own, so no other field can be written.
import codec

pub table Approved          | label: Str {
  mime_version              | "MIME-Version"
  from                      | "From"
  date                      | "Date"
  subject                   | "Subject"
  message_id                | "Message-ID"
  in_reply_to               | "In-Reply-To"
  references                | "References"
  content_type              | "Content-Type"
  content_transfer_encoding | "Content-Transfer-Encoding"
  content_disposition       | "Content-Disposition"
  content_id                | "Content-ID"
  content_location          | "Content-Location"
}

// RFC 2047 allows 76 characters in a line that has an encoded word.
const line_width = 76

// These many bytes, as an encoded word, fit on a line after "Subject: ".
const encoded_word_bytes = 39

// A piece of a field's value. Lines are only folded between words.
pub type Word = Text where is_word(it)

fn is_word(text: Str) -> Bool {
  not text.is_empty() and text.bytes.all(byte => byte is '!'..='~')
}

spec fn breaks_only_to_fold(bytes: [u8], at: Int) -> Bool {
  (bytes.get(at) != '\r' or bytes.get(at + 1) == '\n')
    and (bytes.get(at) != '\n' or bytes.get(at + 1) == ' ')
}

// Returns the whole field, with its line ending.
pub fn field(name: Approved, words: [Word]) -> List<u8> {
  // It begins with the approved name, and every later line is a continuation.
  claim result.starts_with(name.label) and result.get(name.label.size) == ':'
  claim result.ends_with("\r\n")
  claim every at in 0..result.size - 1 { breaks_only_to_fold(result, at) }

  var out = concat([name.label, ":"]), line_start = 0
  for index, word in words {
    if index > 0 and out.size - line_start + 1 + word.size > line_width {
      out.extend("\r\n")
      line_start = out.size
    }

    out.push(' ')
    out.extend(word)
  }

  out.extend("\r\n")
  out
}

// Returns words that a mail program shows as exactly `text`.
pub fn text_words(text: Str) -> List<Word> {
  var words = List<Word>()
  if text.split(' ').all(word => is_plain_word(word)) {
    for word in text.split(' ') { words.push(word) }
    return words
  }

  var rest = text
  while not rest.is_empty() {
    piece = rest.first_bytes(encoded_word_bytes)
    words.push("=?utf-8?B?{codec.base64(piece)}?=")
    rest = rest[piece.size..]
  }

  words
}

fn is_plain_word(word: Str) -> Bool {
  is_word(word) and word.size <= line_width - "Subject: ".size and not word.contains("=?")
}
