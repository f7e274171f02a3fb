// The command withholds what's dropped, damaged or cut short.
import server/scenarios
import ../main { with_tip }
import ../testing/samples { group }
import ../testing/tool { attached, expect_review, tip_header, tipscrub, with_forward }

test "a dropped message is withheld, and its sender is still searched for" with scenarios {
  with_tip(with_forward, () => {
    outcome = tipscrub("--drop 1.2", exit_code: 1)
    expect outcome.items("Withheld") == ["Part 1.2: the editor left it out."]
    expect outcome.items("Removed details")
      == ["Part 1.1, line 1: \"pat boss\", a name from the From field of part 1.2.1."]
    expect outcome.message.contains("[Part 1.2 was withheld because the editor left it out.]")
      and not outcome.message.contains("samples")
      and not outcome.message.contains("Report")
  })
}

test "a detail in an attachment is still listed, until the attachment is dropped" with scenarios {
  file = "Content-Type: text/csv\nContent-Disposition: attachment; filename=\"readings.csv\"\n"
  parts: List<Text> = [
    "\nThe figures are in readings.csv.\nJane",
    "{file}\nsite,ppm,by\nnorth,410,jdoe@acme.example\n",
  ]
  with_tip(tip_header + group("mixed", "BB", parts), () => {
    first = tipscrub("--redact", exit_code: 1, out: "first")
    expect first.texts() == ["The figures are in attachment-1.csv.\n[redacted-1]"]
    expect first.items("Removed details") is [item]
      and item.starts_with("Part 1.2, line 2 of the attachment: \"jdoe@acme.example\"")
    expect tipscrub("--redact --drop 1.2", exit_code: 0, out: "second").texts() == first.texts()
  })
}

test "the whole header of a message that's cut short supplies details" with scenarios {
  tip = tip_header + """
    Content-Type: multipart/mixed; boundary="BB"

    --BB

    Pat Boss wrote this from 203.0.113.9.
    --BB
    Content-Type: message/rfc822

    Received: from pc9 ([203.0.113.9]) by mx.acme.example
    From: Pat Boss <pboss@acme.example>
    Subject: samples

    Dump it to
    """
  with_tip(tip, () => {
    expect tipscrub(exit_code: 1, out: "first").items("Removed details") == [
      "Part 1.1, line 1: \"pat boss\", a name from the From field of part 1.2.1.",
      "Part 1.1, line 1: \"203.0.113.9\", an IP address from the Received field of part 1.2.1.",
    ]

    second = tipscrub("--redact", exit_code: 1, out: "second")
    expect second.texts() == ["[redacted-1] wrote this from [redacted-2]."]
    expect second.items("Withheld")
      == ["Part 1.2: no closing boundary follows it, so it may be cut short."]
  })
}

test "an attachment whose base64 is damaged is withheld and listed" with scenarios {
  parts: List<Text> = [
    "\nThe memo is attached.",
    attached("application/pdf", "memo.pdf", "JVBE!!Ri0x*"),
  ]
  expect_review(tip_header + group("mixed", "BB", parts), 1, "Withheld", [
    "Part 1.2, attachment-1.pdf (was \"memo.pdf\"): its transfer encoding is damaged.",
  ])
}
