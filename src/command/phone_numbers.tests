// The command finds a phone number by its digits.
import server/scenarios { run_command }
import ../main { with_tip }
import ../testing/samples { group }
import ../testing/tool { tipscrub, with_copy }

const with_phone = "--redact --term '555 010 7788'"

test "a phone number goes from the link beneath it" with scenarios {
  link = "<a href=\"tel:+15550107788\">+1 555 010 7788</a>"
  with_tip("{with_copy}Content-Type: text/html\n\n{link}", () => {
    expect tipscrub(with_phone, exit_code: 0).texts()
      == ["<a href=\"tel:+1[redacted-1]\">+1 [redacted-1]</a>"]
  })
}

test "each spelling of a phone number is one detail" with scenarios {
  parts: List<Text> = [
    "\nRing me on (555) 010-7788 <tel:%2B15550107788>.",
    "Content-Type: text/html\n\n<p>Ring me on <a href=\"tel:+15550107788\">555&#8209;010&#8209;7788</a>.</p>",
  ]
  with_tip(with_copy + group("alternative", "BB", parts), () => {
    outcome = tipscrub(with_phone, exit_code: 0)
    expect outcome.texts() == [
      "Ring me on ([redacted-1] <tel:%2B1[redacted-1]>.",
      "<p>Ring me on <a href=\"tel:+1[redacted-1]\">[redacted-1]</a>.</p>",
    ]
    expect outcome.items("Redacted") == [
      "Part 1.1, line 1: \"555 010 7788\" is now [redacted-1].",
      "Part 1.2, line 1: \"555 010 7788\" is now [redacted-1].",
    ]
    expect run_command("clean.eml -o out -r list --redact --term 7788").exit_code == 1
  })
}

test "digits with commas between them, or one that differs, aren't the number" with scenarios {
  text = "The readings were 555, 010, 7788. The lab is on 555-010-7789.\n"
  with_tip("{with_copy}\n{text}", () => {
    expect tipscrub(with_phone, exit_code: 1).texts() == [text]
  })
}
