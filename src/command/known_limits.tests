// What README.md says that the command can miss or spoil. If one of these gets better, say so
// there.
import server/scenarios
import ../main { with_tip }
import ../testing/samples { group }
import ../testing/tool { tip_header, tipscrub }

test "another form of a name isn't found" with scenarios {
  (name, text) =
    each(("Boss, Pat J.", "Pat Boss"), ("Maria Santos-Cruz", "Maria Santos\u{2011}Cruz"))
  with_tip("Cc: \"{name}\" <a@b>\n{tip_header}\n{text}", () => {
    expect tipscrub("--redact", exit_code: 0).texts() == [text]
  })
}

test "a name can be taken out of a style or a checksum" with scenarios {
  (sender, text, left) = each(
    ("Mark White", "<p style='color:white'>", "<p style='color:[redacted-1]'>"),
    ("Ed Smith", "9f3ed41c", "9f3[redacted-1]41c"),
  )
  with_tip("From: {sender} <a@b>\nContent-Type: text/html\n\n{text}", () => {
    expect tipscrub("--redact", exit_code: 0).texts() == [left]
  })
}

test "a file that only resembles mail can lose its contents" with scenarios {
  receipt = "From: Acme Ltd\nReceived: 5 January 2027\nAmount: $40,000\n"
  with_tip("{tip_header}Content-Type: text/plain; name=receipt.txt\n\n{receipt}", () => {
    expect tipscrub(exit_code: 0).parts().map(part => part.what) == [:message, :text("")]
  })
}

test "a misspelt multipart is kept as one attachment, with the headers in it" with scenarios {
  forward = "Content-Type: message/rfc822\n\nFrom: Pat Boss <a@b>\nReceived: by mx\n\nx"
  with_tip(tip_header + group("mixed", "BB", [forward]).replace("multipart", "mulipart"), () => {
    expect tipscrub(exit_code: 0).parts() is [part]
      and part.what is :file(contents)
      and contents.contains(forward)
  })
}

test "a withheld mailbox or part of headers supplies no details" with scenarios {
  text = "Pat Boss wrote from 203.0.113.9."
  media_type = each("application/mbox", "text/rfc822-headers")
  part = "Content-Type: {media_type}\n\nFrom: Pat Boss <a@b>\nReceived: from [203.0.113.9]\n\n"
  with_tip(tip_header + group("mixed", "BB", ["\n{text}", part]), () => {
    outcome = tipscrub("--redact", exit_code: 1)
    expect outcome.texts() == [text] and outcome.items("Removed details").is_empty()
  })
}
