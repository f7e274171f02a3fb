import extra/mime

fn subject(text: Str) -> Text { field(:subject, text_words(text)).utf8_lossy() }

expect subject("Re: the audit") == "Subject: Re: the audit\r\n"
expect subject("") == "Subject:\r\n"
expect subject("\u{feff}") == "Subject: =?utf-8?B?77u/?=\r\n"
expect subject("café") == "Subject: =?utf-8?B?Y2Fmw6k=?=\r\n"

test "a long value is folded between its words" {
  word = "w".repeat(30)
  expect subject("{word} {word} {word}") == "Subject: {word} {word}\r\n {word}\r\n"
}

test "a line ending in a value can't add a field" {
  expect subject("a\r\nTo: b") == "Subject: =?utf-8?B?YQ0KVG86IGI=?=\r\n"
}

test "text that looks like an encoded word isn't decoded by its reader" {
  expect mime.Headers.parse(subject("=?utf-8?Q?a?=")).get_text("subject") == "=?utf-8?Q?a?="
}

test "any text reads back the same, from one field of short lines" (piece: Text, copies: u8) {
  text = piece.repeat(copies)
  written = subject(text)
  headers = mime.Headers.parse(written)
  expect headers.fields().size == 1

  // The library's reader drops a byte order mark that begins an encoded word.
  expect headers.get_text("subject")?.replace("\u{feff}", "") == text.replace("\u{feff}", "")
  expect written.lines().all(line => line.is_ascii() and line.size <= 76)
}
