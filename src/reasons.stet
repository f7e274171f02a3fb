// Why a part is withheld. These words go in the new message too, so they quote nothing.
pub table Reason    | explanation: Str {
  bad_header        | "its header is malformed"
  no_header         | "it should be a message, but has no header"
  mailbox           | "it holds several messages"
  ambiguous         | "its header gives conflicting descriptions of its content"
  bad_type          | "its content type can't be read"
  unknown_encoding  | "its transfer encoding is unknown"
  damaged_encoding  | "its transfer encoding is damaged"
  bad_text          | "its text isn't valid in a known character set"
  no_parts          | "its boundary is missing, or marks no parts"
  cut_short         | "no closing boundary follows it, so it may be cut short"
  stray_boundary    | "it has a damaged boundary line, so another part may be inside it"
  outside           | "a damaged or missing boundary line leaves it outside the other parts"
  encoded_multipart | "it's a multipart with a transfer encoding, which isn't allowed"
  too_deep          | "it's nested too deeply"
  hidden_headers    | "its format holds mail headers that can't be rewritten"
  signature         | "it's a signature or a key, which names its owner"
  sealed            | "it's encrypted or signed as a whole, so it can't be checked"
  file_details      | "it holds a file's original name and other details"
  dropped           | "the editor left it out"
}
