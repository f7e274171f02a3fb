// What --name does.
import server/scenarios { read_file, run_command }
import ../main { with_tip }
import ../testing/samples { group }
import ../testing/tool { attached, expect_refused, tip_header, tipscrub }

const with_drawing = tip_header + group("mixed", "BB", [
  "\nThe numbers are in jdoe-readings.csv, and the pipe is in site plan.dwg.",
  attached("text/csv", "jdoe-readings.csv", "c2l0ZSxwcG0Kbm9ydGgsNDEwCg=="),
  attached("image/vnd.dwg", "site plan.dwg", "QUMxMDMy"),
])

test "attachments are named in their headers, the text and the list" with scenarios {
  with_tip(with_drawing, () => {
    outcome = tipscrub("--name 1.2=river-readings.csv --name 1.3=outfall.dwg", exit_code: 0)
    expect outcome.texts()
      == ["The numbers are in river-readings.csv, and the pipe is in outfall.dwg."]
    expect outcome.items("Attachments") == [
      "Part 1.2, river-readings.csv (was \"jdoe-readings.csv\"): 19 bytes.",
      "Part 1.3, outfall.dwg (was \"site plan.dwg\"): 6 bytes.",
    ]
    expect read_file("clean.eml") is some(message)
      and message.contains("filename=\"river-readings.csv\"\r\nContent-Type: text/csv\r\n")
      and message.contains("filename=\"outfall.dwg\"\r\nContent-Type: application/octet-stream\r\n")
  })
}

test "a forwarded message's attachment is named at each level, with --redact" with scenarios {
  inner = group("mixed", "CC", [
    "\nSee boss-memo.pdf today.",
    attached("application/pdf", "boss-memo.pdf", "JVBERi0xLjQK"),
  ])
  parts: List<Text> = [
    "\nRead the order in boss-memo.pdf. Jane",
    "Content-Type: message/rfc822\n\nFrom: Pat Boss <pboss@acme.example>\nSubject: samples\n{inner}",
  ]
  with_tip(tip_header + group("mixed", "BB", parts), () => {
    expect tipscrub("--redact --name 1.2.1.2=exhibit_a", exit_code: 0).texts()
      == ["Read the order in exhibit_a. [redacted-1]", "See exhibit_a today."]
    expect run_command("clean.eml -o out -r list --keep exhibit_a").exit_code == 0
  })
}

test "a --name that can't be carried out is an error, and nothing is written" with scenarios {
  (earlier, value, reason) = each(
    ("", "1.4=photo.jpg", "the tip has no such part"),
    ("", "1.1=note.txt", "it isn't an attachment that's kept"),
    ("--drop 1.2", "1.2=readings.csv", "it isn't an attachment that's kept"),
    ("", "1.2=../readings.csv", "that name isn't allowed"),
    ("", "1.2", "that name isn't allowed"),
    ("--name 1.2=north.csv", "1.2=south.csv", "that part is named twice"),
    ("--name 1.2=north.csv", "1.2=north.csv", "that part is named twice"),
  )
  shown = if value.has('=') { "\"{value}\"" } else { "{value}" }  // It's no plain word.
  expect_refused(with_drawing, "{earlier} --name {value}", "--name {shown}: {reason}")
}

test "attachments that had the same name can't be given different ones" with scenarios {
  tip = tip_header + group("mixed", "BB", [
    "\nBoth scans are attached.",
    attached("application/pdf", "scan.pdf", "JVBERi0xLjQK"),
    attached("application/pdf", "scan.pdf", "JVBERi0xLjUK"),
  ])
  complaint = "--name \"1.3=south.pdf\": a part that had the same name is given another"
  expect_refused(tip, "--name 1.2=north.pdf --name 1.3=south.pdf", complaint)
}
