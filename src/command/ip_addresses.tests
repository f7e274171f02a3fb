// The command lists the IP addresses that a header had, and no others.
import server/scenarios
import ../testing/samples { group }
import ../testing/tool { expect_review, tip_header, with_text_file }

test "the source's IP address is listed where the text has it" with scenarios {
  tip = "{tip_header}\nThe export log says:\n203.0.113.7 downloaded the results\n"
  expect_review(tip, 1, "Removed details", [
    "Part 1, line 2: \"203.0.113.7\", an IP address from the Received field of part 1.",
  ])
}

test "IP addresses that no header had aren't listed" with scenarios {
  tip = "{tip_header}\nThe export log has 203.0.113.70, 1203.0.113.7 and 198.51.100.9.\n"
  expect_review(tip, 0, "Removed details", [])
}

test "a forwarded message's IPv6 address is listed in another spelling" with scenarios {
  forwarded = """
    Content-Type: message/rfc822

    Received: from pc9 ([IPv6:2001:db8::7]) by mx.acme.example
    From: Pat Boss <pboss@acme.example>
    Subject: samples

    Report 41.
    """
  text = "\nThe leak was traced to 2001:DB8:0:0:0:0:0:7, they say."
  expect_review(tip_header + group("mixed", "BB", [text, forwarded]), 1, "Removed details", [
    "Part 1.1, line 1: \"2001:db8::7\", an IP address from the Received field of part 1.2.1.",
  ])
}

test "an IP address is listed before a port in an attached log" with scenarios {
  log = with_text_file("export.log", "17:40 connect from 198.51.100.23:50112\n")
  expect_review("X-Originating-IP: [198.51.100.23]\n{log}", 1, "Removed details", [
    "Part 1.2, line 1 of the attachment: \"198.51.100.23\", "
      + "an IP address from the X-Originating-IP field of part 1.",
  ])
}
