// The command lists an attachment that begins like a mail header.
import server/scenarios
import ../testing/samples { group }
import ../testing/tool { expect_review, tip_header, with_text_file }

const kept_header =
  "Part 1.2: the attachment begins with what looks like a mail header, which was kept."

test "mail that's attached after a blank line is listed" with scenarios {
  mail = """

    Received: from pc9 by mx.acme.example
    From: Pat Boss <pboss@acme.example>
    Subject: samples

    Report 41.

    """
  expect_review(with_text_file("headers.txt", mail), 1, "Other details", [kept_header])
}

test "a draft in UTF-16 is listed, whatever its type and name" with scenarios {
  draft = """
    Content-Type: application/octet-stream
    Content-Disposition: attachment; filename="draft.dat"
    Content-Transfer-Encoding: base64

    //5TAHUAYgBqAGUAYwB0ADoAIABzAGEAbQBwAGwAZQBzAA0ACgBGAFIATwBNADoAIABQAGEAdAAg
    AEIAbwBzAHMAIAA8AHAAYgBvAHMAcwBAAGEAYwBtAGUALgBlAHgAYQBtAHAAbABlAD4ADQAKAA0A
    CgBSAGUAcABvAHIAdAAgADQAMQAuAA0ACgA=

    """
  tip = tip_header + group("mixed", "BB", ["\nThe draft is attached.", draft])
  expect_review(tip, 1, "Other details", [kept_header])
}

test "a saved web page is listed for its header" with scenarios {
  page = "From: <Saved by Blink>\nSubject: Memo\n{group("related", "page", ["\n<p>Memo</p>"])}"
  expect_review(with_text_file("memo.mht", page), 1, "Other details", [kept_header])
}

test "a file that has a From line further down isn't listed" with scenarios {
  timetable = "Night deliveries\n\nFrom: the north gate\nReceived: 41 drums\n"
  expect_review(with_text_file("trucks.txt", timetable), 0, "Other details", [])
}
