// Why a part is withheld. These words go in the new message too, so they quote nothing.
pub table Reason   | explanation: Str {
  bad_header       | "its header is malformed"
  no_header        | "it should be a message, but has no header"
  mailbox          | "it holds several messages"
  ambiguous        | "its header gives conflicting descriptions of its content"
  bad_type         | "its content type can't be read"
  unknown_encoding | "its transfer encoding is unknown"
  damaged_encoding | "its transfer encoding is damaged"
  bad_text         | "its text isn't valid in a known character set"
}
