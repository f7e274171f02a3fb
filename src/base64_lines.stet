// Encodes an attachment for the new message.
import codec

const line_width = 76

// Returns `contents` in base64, in lines that each end in CR LF.
pub fn encode(contents: [u8]) -> List<u8> {
  encoded = codec.base64(contents)
  var out = List<u8>(), at = 0
  while at < encoded.size {
    end = min(at + line_width, encoded.size)
    out.extend(encoded.bytes[at..end])
    out.extend("\r\n")
    at = end
  }

  out
}

expect encode([]).is_empty()
expect encode([0; 58]) == concat(["A".repeat(76), "\r\nAA==\r\n"])
