// Writes header fields. A field can only be named by a case of `Approved`, and its value can't
// start a line of its own, so no other field can be written.
import codec

pub table Approved          | label: Str {
  mime_version              | "MIME-Version"
  from                      | "From"
  date                      | "Date"
  subject                   | "Subject"
  message_id                | "Message-ID"
  in_reply_to               | "In-Reply-To"
  references                | "References"
  content_type              | "Content-Type"
  content_transfer_encoding | "Content-Transfer-Encoding"
  content_disposition       | "Content-Disposition"
  content_id                | "Content-ID"
  content_location          | "Content-Location"
}

// RFC 2047 allows 76 characters in a line that has an encoded word.
const line_width = 76

// These many bytes, as an encoded word, fit on a line after "Subject: ".
const encoded_word_bytes = 39

// A piece of a field's value. Lines are only folded between words.
pub type Word = Text where is_word(it)

fn is_word(text: Str) -> Bool {
  not text.is_empty() and text.bytes.all(byte => byte is '!'..='~')
}

spec fn breaks_only_to_fold(bytes: [u8], at: Int) -> Bool {
  (bytes.get(at) != '\r' or bytes.get(at + 1) == '\n')
    and (bytes.get(at) != '\n' or bytes.get(at + 1) == ' ')
}

// A field as it's written, with what it says.
pub spec data Field { name: Approved, value: List<u8>, bytes: List<u8> }

// It begins with the approved name, every later line is a continuation, and it has just this value.
pub spec fn is_field(bytes: [u8], name: Approved, value: [u8]) -> Bool {
  opaque
  bytes.starts_with(name.label)
    and bytes.get(name.label.size) == ':'
    and bytes.ends_with("\r\n")
    and (every at in 0..bytes.size - 1 { breaks_only_to_fold(bytes, at) })
    and unfolded(bytes) == name.label.bytes + [':'] + value
}

spec fn unfolded(bytes: [u8]) -> [u8] { bytes.filter(byte => byte != '\r' and byte != '\n') }

spec fn spaced(words: [Word]) -> [u8] {
  if words.is_empty() { [] } else { [' '] + words.map(word => word.bytes).join(" ") }
}

// Whether `fields` has the name just once, and with this value.
pub spec fn says(fields: [Field], name: Approved, value: [u8]) -> Bool {
  values(fields, name) == [[' '] + value]
}

pub spec fn values(fields: [Field], name: Approved) -> [List<u8>] {
  fields.filter(field => field.name == name).map(field => field.value)
}

// The fields of one message or part, without the blank line that ends them.
pub type Header {
  pub readonly bytes: List<u8> = [],
  pub readonly fields: ProofOnly<List<Field>> = proof_only([]),
}
  // It holds nothing but whole, approved fields.
  claim @bytes == @fields.flat_map(field => field.bytes)
  claim every field in @fields { is_field(field.bytes, field.name, field.value) }

pub fn Header.new() -> Header { Header {} }

// The words of `value` have one space between them.
pub fn Header.add(edit self, name: Approved, value: Str) {
  claim values(@fields, name) == values(old @fields, name) + [[' '] + value.bytes]
  claim every other: Approved {
    other == name or values(@fields, other) == values(old @fields, other)
  }

  words: List<Word> = value.split(' ').map(word => Word(word))
  prove words.map(word => word.bytes) == value.bytes.parts(' ')
  @add_words(name, words)
}

pub fn Header.add_words(edit self, name: Approved, words: [Word]) {
  claim values(@fields, name) == values(old @fields, name) + [spaced(words)]
  claim every other: Approved {
    other == name or values(@fields, other) == values(old @fields, other)
  }

  bytes = field(name, words)
  @bytes.extend(bytes)
  @fields = proof_only(@fields + [Field { name, value: spaced(words), bytes }])
}

// Returns the whole field, with its line ending.
fn field(name: Approved, words: [Word]) -> List<u8> {
  claim is_field(result, name, spaced(words))

  var out = concat([name.label, ":"]), line_start = 0
  for index, word in words {
    invariant unfolded(out) == name.label.bytes + [':'] + spaced(words[..index])

    spec before = out
    proof unfolded_keeps(word)
    proof one_more_word(words, index)
    if index > 0 and out.size - line_start + 1 + word.size > line_width {
      out.extend("\r\n")
      line_start = out.size
    }

    out.push(' ')
    out.extend(word)
    prove unfolded(out) == unfolded(before) + [' '] + word.bytes
  }

  out.extend("\r\n")
  out
}

proof fn unfolded_keeps(bytes: [u8]) {
  require every byte in bytes { byte != '\r' and byte != '\n' }
  claim unfolded(bytes) == bytes
}

proof fn one_more_word(words: [Word], at: Int) {
  require 0 <= at < words.size
  claim spaced(words[..at + 1]) == spaced(words[..at]) + [' '] + words[at].bytes
}

// Returns words that a mail program shows as exactly `text`.
pub fn text_words(text: Str) -> List<Word> {
  var words = List<Word>()
  if text.split(' ').all(word => is_plain_word(word)) {
    for word in text.split(' ') { words.push(word) }
    return words
  }

  var rest = text
  while not rest.is_empty() {
    piece = rest.first_bytes(encoded_word_bytes)
    words.push("=?utf-8?B?{codec.base64(piece)}?=")
    rest = rest[piece.size..]
  }

  words
}

fn is_plain_word(word: Str) -> Bool {
  is_word(word) and word.size <= line_width - "Subject: ".size and not word.contains("=?")
}
