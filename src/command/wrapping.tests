// The command finds a detail that a reply has wrapped and quoted.
import server/scenarios { run_command }
import ../main { with_tip }
import ../testing/samples { group }
import ../testing/tool { expect_review, tip_header, tipscrub, with_copy }

test "a name that's wrapped in a quoted reply is listed, and redacted" with scenarios {
  (fields, text) = each(
    ("", "See this.\n\n> The order came from Maria\n> Santos on Monday.\n"),
    (
      "Content-Type: text/html\n",
      "<p>See this.<br>&gt; The order came from Maria<br>&gt; Santos on Monday.</p>\n",
    ),
  )
  item = "Part 1, across lines or tags: \"maria santos\""
  with_tip("{with_copy}{fields}\n{text}", () => {
    expect tipscrub(exit_code: 1, out: "first").items("Removed details")
      == ["{item}, a name from the Cc field of part 1."]

    second = tipscrub("--redact", exit_code: 0, out: "second")
    expect second.texts() == [text.replace("Maria", "[redacted-1]").replace("Santos", "")]
    expect second.items("Redacted") == ["{item} is now [redacted-1]."]
  })
}

test "a term goes from a quoted reply as it does from its HTML twin" with scenarios {
  parts: List<Text> = [
    "\nSee this.\n\n> > I am the night\n>> shift\n> supervisor there.",
    "Content-Type: text/html\n\n<p>See this.</p><blockquote>I am the night shift supervisor there.</blockquote>",
  ]
  with_tip(with_copy + group("alternative", "BB", parts), () => {
    expect tipscrub("--redact --term 'night shift supervisor'", exit_code: 0).texts() == [
      "See this.\n\n> > I am the [redacted-1]\n>> \n>  there.",
      "<p>See this.</p><blockquote>I am the [redacted-1] there.</blockquote>",
    ]
    expect run_command("clean.eml -o out -r list --redact --term supervisor").exit_code == 1
  })
}

test "a > in the middle of a line is no quote mark" with scenarios {
  tip = "{with_copy}\nThe chain of command is Maria > Santos > the board.\n"
  expect_review(tip, 0, "Removed details", [])
}

test "a name that's wrapped after its hyphen is listed, and redacted" with scenarios {
  text = "See this.\n\n> The order came from Maria Santos-\n> Cruz on Monday.\n"
  item = "Part 1, across lines or tags: \"maria santos-cruz\""
  with_tip("Cc: Maria Santos-Cruz <ms@acme.example>\n{tip_header}\n{text}", () => {
    expect tipscrub(exit_code: 1, out: "first").items("Removed details")
      == ["{item}, a name from the Cc field of part 1."]

    second = tipscrub("--redact", exit_code: 0, out: "second")
    expect second.texts() == ["See this.\n\n> The order came from [redacted-1]\n>  on Monday.\n"]
    expect second.items("Redacted") == ["{item} is now [redacted-1]."]
  })
}
