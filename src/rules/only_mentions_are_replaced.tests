// Draws words that have an attachment's name in them without mentioning it, and checks that they
// come through unchanged.
import extra/mime
import ../testing/samples { group, run }

table Script | letter: Str | stem: Str {
  latin      | "é"         | "plan"
  combining  | "e\u{301}"  | "plan"
  greek      | "λ"         | "σχέδιο"
  cyrillic   | "я"         | "план"
  arabic     | "ب"         | "خطة"
  hindi      | "की"        | "योजना"
  chinese    | "年"        | "计划"
  korean     | "새"        | "계획"
}

type UrlByte = u8 where it is '!'..='~' and not "\"'<>".has(it)
type UrlBytes = List<UrlByte> where it.size <= 6
type Setting = longer_name | web_address(UrlBytes)

test "a name inside a longer one or a web address stays, and the mention beside it doesn't" (
  script: Script,
  setting: Setting,
  is_html: Bool,
) {
  name = "{script.stem}.pdf"
  word = match setting {
    :longer_name => "{script.letter}{name}"
    :web_address(bytes) => {
      path = bytes.map(byte => if is_html and byte == '&' { "&amp;" } else { "{Char(byte)}" })
      "https://acme.example/{path.join("")}{name}"
    }
  }

  subtype = if is_html { "html" } else { "plain" }
  text = "Content-Type: text/{subtype}\n\n{name} {word} {name}"
  tip = group("mixed", "top", [text, "Content-Type: a/b; name=\"{name}\"\n\nx"])
  expect run(tip).parts()[1].what == :text("attachment-1.pdf {word} attachment-1.pdf")
}

table Title | text: Str {
  words     | "Layoffs"
  domain    | "Layoffs at acme.com"
  file      | "plan.pdf"
  sentences | "Shred it.Now"
}

test "a forwarded message's name never replaces its subject" (title: Title, is_reply: Bool) {
  subject = "{if is_reply { "RE: " } else { "" }}{title.text}"
  forwarded = "Content-Type: message/rfc822; name=\"{title.text}\"\n\nSubject: {subject}\n\nx"
  tip = "Subject: FW: {subject}\n{forwarded}"
  root = mime.parse(run(tip).message, mime.Limits {}).0
  expect root.headers.get_text("subject") == "FW: {subject}"
  expect root.parts[0].headers.get_text("subject") == subject
  expect root.headers.file_name() == "attachment-1.eml"
}
