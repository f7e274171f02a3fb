import extra/mime

fn written(content: clean.Content) -> Text {
  write(Message { body: Part { place: "1", content } }, "t", Set()).bytes.utf8_lossy()
}

test "a message has the fields that make it valid" {
  body = Part { place: "1", content: :text(Body { format: :html, text: "<p>café</p>\n" }) }
  message = Message { subject: "Audit", day: time.Date.of(2027, 1, 5), body }
  expected = """
    MIME-Version: 1.0
    From: Withheld <withheld@scrubbed.invalid>
    Date: Tue, 05 Jan 2027 00:00:00 -0000
    Subject: Audit
    Content-Type: text/html; charset=utf-8
    Content-Transfer-Encoding: quoted-printable

    <p>caf=C3=A9</p>

    """
  expect write(message, "t", Set()).bytes.utf8_lossy() == expected.replace("\n", "\r\n")
}

test "a withheld part leaves a notice" {
  expect written(:withheld(:bad_header))
    .ends_with("\r\n\r\n[Part 1 was withheld because its header is malformed.]\r\n")
}

test "text of any length reads back the same, from short lines that all end" {
  text = "a".repeat(each(0..160)) + each("", " ", "é", "=", "\n")
  output = written(:text(Body { format: :plain, text }))
  expect output.ends_with("\r\n") and output.lines().all(line => line.size <= 76)

  (root, problems) = mime.parse(output, mime.Limits {})
  expect problems.is_empty() and root.text_strict() == text.replace("\n", "\r\n")
}
