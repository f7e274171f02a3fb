// The command gives attachments new names and locations, and replaces their mentions.
import server/scenarios
import ../main { with_tip }
import ../testing/samples { group }
import ../testing/tool { attached, expect_review, tip_header, tipscrub }

test "an image that only a relative link showed is listed as a change" with scenarios {
  page = """
    Content-Type: text/html
    Content-Location: https://intra.example/memo/index.html

    <p>Results</p><img src="chart.png">
    """
  image = """
    Content-Type: image/png
    Content-Location: https://intra.example/memo/chart.png
    Content-Transfer-Encoding: base64

    iVBORw0KGgo=
    """
  expect_review(tip_header + group("related", "BB", [page, image]), 0, "Other changes", [
    "Part 1.2: no link to this attachment was found, so it may no longer show in its page.",
  ])
}

test "a wrapped mention isn't taken for the attachment whose name it ends with" with scenarios {
  text = "The true figures are in mkowalski-\nreadings.csv."
  parts: List<Text> = [
    "\n{text}",
    attached("text/csv", "mkowalski-readings.csv", "c2l0ZSxwcG0Kbm9ydGgsNDEwCg=="),
    attached("text/csv", "readings.csv", "c2l0ZSxwcG0Kbm9ydGgsNDEK"),
  ]
  with_tip(tip_header + group("mixed", "BB", parts), () => {
    first = tipscrub(exit_code: 1, out: "first")
    expect first.texts() == [text]
    expect first.report.contains(
      "Part 1.1, across lines or tags: \"mkowalski-readings.csv\", a file name"
    )
    expect tipscrub("--redact", exit_code: 0, out: "second").texts()
      == ["The true figures are in [redacted-1]\n."]
  })
}

test "attachments whose names differ before a slash get their own names" with scenarios {
  parts: List<Text> = [
    "\nCompare Minutes 1/5/2027.pdf with Minutes 2/6/2027.pdf.",
    attached("application/pdf", "Minutes 1/5/2027.pdf", "JVBERi0xLjQK"),
    attached("application/pdf", "Minutes 2/6/2027.pdf", "JVBERi0xLjUK"),
  ]
  with_tip(tip_header + group("mixed", "BB", parts), () => {
    first = tipscrub(exit_code: 0, out: "first")
    expect first.texts() == ["Compare attachment-1.pdf with attachment-2.pdf."]
    expect first.items("Attachments") == [
      "Part 1.2, attachment-1.pdf (was \"Minutes 1/5/2027.pdf\"): 9 bytes.",
      "Part 1.3, attachment-2.pdf (was \"Minutes 2/6/2027.pdf\"): 9 bytes.",
    ]
    expect tipscrub("--name 1.2=january.pdf --name 1.3=february.pdf", exit_code: 0, out: "second")
        .texts()
      == ["Compare january.pdf with february.pdf."]
  })
}

test "an ending that two files share is listed, and not replaced" with scenarios {
  parts: List<Text> = [
    "\nSee report.pdf.",
    attached("application/pdf", "2025/report.pdf", "JVBERi0xLjQK"),
    attached("application/pdf", "2026/report.pdf", "JVBERi0xLjUK"),
  ]
  with_tip(tip_header + group("mixed", "BB", parts), () => {
    outcome = tipscrub(exit_code: 1)
    expect outcome.texts() == ["See report.pdf."]
    expect outcome.quoted("Removed details") == ["report.pdf"]
  })
}

test "a mention is read through entities, but a link's &copy= isn't one" with scenarios {
  location = "https://intra.example/chart?id=7&copy=1"
  parts: List<Text> = [
    "Content-Type: text/html\n\n<p>See Tom&#39;s R&amp;D.png</p><img src=\"{location}\">",
    "Content-Type: image/png; name=\"Tom's R&D.png\"\nContent-Location: {location}\n"
      + "Content-Transfer-Encoding: base64\n\niVBORw0KGgo=",
  ]
  with_tip(tip_header + group("related", "BB", parts), () => {
    expect tipscrub(exit_code: 0).texts()
      == ["<p>See attachment-1.png</p><img src=\"https://scrubbed.invalid/location-1\">"]
  })
}

test "a name is replaced between Chinese words" with scenarios {
  parts: List<Text> = [
    "Content-Type: text/plain; charset=utf-8\n\n请看plan.pdf谢谢",
    attached("application/pdf", "plan.pdf", "JVBERi0xLjQK"),
  ]
  with_tip(tip_header + group("mixed", "BB", parts), () => {
    expect tipscrub(exit_code: 0).texts() == ["请看attachment-1.pdf谢谢"]
  })
}
