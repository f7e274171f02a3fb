// The command gives attachments new names and locations, and replaces their mentions.
import server/scenarios
import ../main { with_tip }
import ../testing/samples { group }
import ../testing/tool { attached, expect_review, tip_header, tipscrub }

test "an image that only a relative link showed is listed as a change" with scenarios {
  page = """
    Content-Type: text/html
    Content-Location: https://intra.example/memo/index.html

    <p>Results</p><img src="chart.png">
    """
  image = """
    Content-Type: image/png
    Content-Location: https://intra.example/memo/chart.png
    Content-Transfer-Encoding: base64

    iVBORw0KGgo=
    """
  expect_review(tip_header + group("related", "BB", [page, image]), 0, "Other changes", [
    "Part 1.2: no link to this attachment was found, so it may no longer show in its page.",
  ])
}

test "a wrapped mention isn't taken for the attachment whose name it ends with" with scenarios {
  text = "The true figures are in mkowalski-\nreadings.csv."
  parts: List<Text> = [
    "\n{text}",
    attached("text/csv", "mkowalski-readings.csv", "c2l0ZSxwcG0Kbm9ydGgsNDEwCg=="),
    attached("text/csv", "readings.csv", "c2l0ZSxwcG0Kbm9ydGgsNDEK"),
  ]
  with_tip(tip_header + group("mixed", "BB", parts), () => {
    first = tipscrub(exit_code: 1, out: "first")
    expect first.texts() == [text]
    expect first.report.contains(
      "Part 1.1, across lines or tags: \"mkowalski-readings.csv\", a file name"
    )
    expect tipscrub("--redact", exit_code: 0, out: "second").texts()
      == ["The true figures are in [redacted-1]\n."]
  })
}

test "attachments whose names differ before a slash get their own names" with scenarios {
  parts: List<Text> = [
    "\nCompare Minutes 1/5/2027.pdf with Minutes 2/6/2027.pdf.",
    attached("application/pdf", "Minutes 1/5/2027.pdf", "JVBERi0xLjQK"),
    attached("application/pdf", "Minutes 2/6/2027.pdf", "JVBERi0xLjUK"),
  ]
  with_tip(tip_header + group("mixed", "BB", parts), () => {
    first = tipscrub(exit_code: 0, out: "first")
    expect first.texts() == ["Compare attachment-1.pdf with attachment-2.pdf."]
    expect first.items("Attachments") == [
      "Part 1.2, attachment-1.pdf (was \"Minutes 1/5/2027.pdf\"): 9 bytes.",
      "Part 1.3, attachment-2.pdf (was \"Minutes 2/6/2027.pdf\"): 9 bytes.",
    ]
    expect tipscrub("--name 1.2=january.pdf --name 1.3=february.pdf", exit_code: 0, out: "second")
        .texts()
      == ["Compare january.pdf with february.pdf."]
  })
}
