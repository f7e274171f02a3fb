import codec
import ./testing/samples { listed, scrubbed }

table Telling | extension: Str {
  msg         | "msg"
  oft         | "oft"
  emlx        | "emlx"
  mbox        | "mbox"
  mbx         | "mbx"
  pst         | "pst"
  ost         | "ost"
  olm         | "olm"
  p7s         | "p7s"
  p7m         | "p7m"
  eml         | "eml"
}

table Label    | pattern: Str {
  type_name    | "Content-Type: a/b; name=\"NAME\""
  file_name    | "Content-Disposition: inline; filename=\"NAME\""
  in_a_folder  | "Content-Type: text/plain; name=\"mail/NAME\""
  encoded_word | "Content-Type: a/b; name=\"=?utf-8?B?BASE64?=\""
  in_sections  | "Content-Type: a/b; name*0=a; name*1=\"NAME\""
  second_name  | "Content-Type: a/b; name=\"NAME\"\nContent-Disposition: inline; filename=a.txt"
}

// Windows ignores these at the end of a file's name.
type Padding = List<Bool> where it.size <= 3

test "a file that any of its names calls mail or a signature never passes as it is" (
  telling: Telling,
  label: Label,
  is_upper_case: Bool,
  padding: Padding,
) {
  extension = if is_upper_case { telling.extension.upper_ascii() } else { "{telling.extension}" }
  name = "Re.{extension}{padding.map(is_dot => if is_dot { "." } else { " " }).join("")}"
  tip = "{label.pattern.replace("NAME", name).replace("BASE64", codec.base64(name))}\n\nTo: jane\n"
  expect listed(tip, "Attachments").is_empty() and not scrubbed(tip).contains("jane")
  expect listed(tip, "Withheld").size == if telling is :eml { 0 } else { 1 }
}
