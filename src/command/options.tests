// The command accepts what --keep names, and refuses a mistaken option.
import server/scenarios
import ../main { with_tip }
import ../testing/tool { expect_refused, tipscrub, with_forward }

test "a kept address is listed, and doesn't make the exit code 1" with scenarios {
  with_tip("From: jane@acme.example\n\nWrite to jane@acme.example.\n", () => {
    outcome = tipscrub("--keep Jane@ACME.example --keep nobody", exit_code: 0)
    expect outcome.items("Removed details") == [
      "Part 1, line 1: \"jane@acme.example\", an address from the From field of part 1. Kept on request.",
    ]
  })
}

test "a mistaken option is an error that gives its value, and nothing is written" with scenarios {
  (arguments, complaint) = each(
    ("--drop 1.2 --drop 1.9", "--drop 1.9: the tip has no such part"),
    ("--drop 1.2 --drop 1.2.2", "--drop 1.2.2: the tip has no such part"),
    ("--keep a --keep ' '", "--keep \" \": the text is blank"),
    ("--term=", "--term \"\": the text is blank"),
    ("--term 'Pat Boss' --keep 'pat  BOSS'", "--term \"Pat Boss\": it's also given to --keep"),
    ("--drop=", "--drop \"\": the tip has no such part"),
  )
  expect_refused(with_forward, arguments, complaint)
}
