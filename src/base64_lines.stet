// Encodes an attachment for the new message.
import codec

const line_width = 76

// Returns `contents` in base64, in lines that each end in CR LF.
pub fn encode(contents: [u8]) -> List<u8> {
  claim codec.from_base64_wrapped(result) == some(contents)
  claim not result.has('_')

  encoded = codec.base64(contents)
  var out = List<u8>(), at = 0
  while at < encoded.size {
    invariant 0 <= at <= encoded.size and codec.without_whitespace(out) == encoded.bytes[..at]

    end = min(at + line_width, encoded.size)
    proof line_adds_its_text(out, encoded.bytes[at..end])
    out.extend(encoded.bytes[at..end])
    out.extend("\r\n")
    at = end
  }

  // Without its line endings, `out` is plain base64, which the library has proved to decode.
  proof codec.base64_round_trip(contents, codec.base64_standard)
  out
}

proof fn line_adds_its_text(before: [u8], line: [u8]) {
  require codec.is_alphanumeric_or(line, "+/=")
  claim codec.without_whitespace(before + line + ['\r', '\n'])
    == codec.without_whitespace(before) + line

  text_is_kept(before, line)
}

proof fn text_is_kept(before: [u8], text: [u8]) {
  require codec.is_alphanumeric_or(text, "+/=")
  claim codec.without_whitespace(before + text) == codec.without_whitespace(before) + text

  if text.size > 0 { text_is_kept(before, text[..text.size - 1]) }
}

expect encode([]).is_empty()
expect encode([0; 58]) == concat(["A".repeat(76), "\r\nAA==\r\n"])
