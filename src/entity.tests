fn decoded(encoding: Str, body: Str) -> List<u8> {
  parse("Content-Transfer-Encoding: {encoding}\n\n{body}").decoded()
}

fn text(charset: Str, quoted: Str) -> Text {
  header =
    "Content-Type: text/plain; charset={charset}\nContent-Transfer-Encoding: quoted-printable"
  parse("{header}\n\n{quoted}").text()
}

test "a header ends at the first blank line" {
  expect parse("A: b\r\n c\r\nD : e\n\r\nF: g\n").body == "F: g\n".bytes
  expect parse("\nF: g").body == "F: g".bytes
  expect parse(each("", "A: b", "A: b\n")).body.is_empty()
}

test "a header with a line that isn't a field is refused" {
  source = each("words\n\n", "A: b\nwords\nC: d\n\n", " A: b\n\n", ": b\n\n", "A: b\rC: d\n\n")
  expect parse(source) fails :bad_header
}

test "a header may repeat itself, but not contradict itself" {
  name = each("Content-Type", "Content-Transfer-Encoding", "Content-Disposition")
  expect parse("{name}: a/b\n{name}: a/b\n\nx").body == "x".bytes
  expect parse("{name}: a/b\n{name.lower_ascii()}: c/d\n\nx") fails :ambiguous
}

test "a type that can't be read isn't taken for text" {
  expect parse("Content-Type: {each("", "multipart mixed", "message/")}\n\nx") fails :bad_type
}

test "each transfer encoding is decoded" {
  expect decoded("8bit", "a\r\nb\n") == "a\r\nb\n".bytes
  expect decoded("BASE64", "Q2\r\nF0cw==\r\n") == "Cats".bytes
  expect decoded("quoted-printable", "a=3D=\nb") == "a=b".bytes
  expect decoded("x-uuencode", "begin 644 jane.txt\n#0V%T\n`\nend\n") == "Cat".bytes
}

test "a damaged or unknown encoding is refused" {
  expect decoded("base64", each("Q", "QUJD!", "QQ==\nfoot")) fails :damaged_encoding
  expect decoded("quoted-printable", "a=zz") fails :damaged_encoding
  expect decoded("rot13", "a") fails :unknown_encoding
}

test "text is decoded from its charset" {
  expect text("iso-8859-1", "caf=E9=0D=0Aa=0Db\n") == "café\na\nb\n"
  expect text("utf-16le", "a=00@=00") == "a@"
}

test "text that isn't what it says is refused" {
  expect text("utf-8", each("caf=E9", "a=00@=00")) fails :bad_text
  expect text(each("x-foo", "ibm037"), "a") fails :bad_text

  // This label says that the sender didn't know the charset, so the text has to be UTF-8.
  expect text("x-unknown", "a") == "a"
  expect text("x-unknown", "caf=E9") fails :bad_text
}
