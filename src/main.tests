import sim
import tasks
import server/scenarios { CommandResult, read_file, run_command, write_file }
import ./testing/outline
import ./testing/samples { group }

const command = "tip --out out --review list"

fn with_tool(scene: fn()) {
  files: List<(Str, [u8])> = [
    ("tip", "From: jane@acme.example\nSubject: Audit\n\nSee page 3.\n".bytes),
    ("broken", "not mail\n".bytes),
    ("signed", "From: jane@acme.example\n\nWrite to jane@acme.example.\n".bytes),
    ("pasted", "Subject: Fwd\n\nFrom: Jane\n".bytes),
    ("mine", "my edits".bytes),
  ]
  scenarios.run(main, autostart: false, files: files, scene)
}

test "a tip becomes a message and a review list" with scenarios {
  with_tool(() => {
    expect run_command(command)
      == CommandResult { stderr: "tipscrub: read the review list before you share the message\n" }
    expect read_file("out") is some(message) and message.ends_with("\r\n\r\nSee page 3.\r\n")
    expect read_file("list") is some(list) and list.starts_with("REVIEW LIST\n")
  })
}

test "the exit code is 1 when there's something to act on" with scenarios {
  (tip, item) = each(
    ("broken", "Part 1: its header is malformed."),
    ("signed", "Part 1, line 1: \"jane@acme.example\""),
    ("pasted", "Part 1, line 1: what looks like a pasted header."),
  )
  with_tool(() => {
    stderr = "tipscrub: the review list has items to act on before you share the message\n"
    expect run_command("{tip} -o out -r list") == CommandResult { exit_code: 1, stderr }
    expect read_file("out") is not none
    expect read_file("list") is some(list) and list.contains(item)
  })
}

test "an error overwrites nothing, and leaves nothing behind" with scenarios {
  (arguments, complaint) = each(
    ("missing -o out -r list", "no such file"),
    ("tip -o out", "--review"),
    ("tip -o mine -r list", "exists"),
    ("tip -o out -r mine", "exists"),
    ("mine -o mine -r list", "exists"),
    ("tip -o out -r ./out", "exists"),
    ("tip -o nowhere/out -r list", "no such file"),
  )
  with_tool(() => {
    outcome = run_command(arguments)
    expect outcome.exit_code == 2 and outcome.stderr.contains(complaint)
    expect read_file("mine") == "my edits"
      and read_file("out") is none
      and read_file("list") is none
  })
}

test "whatever fails, there's no message without its review list" with scenarios {
  with_tool(() => {
    simulate(() => { _ = run_command(command) })
    if read_file("out") is some(message) {
      expect message.ends_with("See page 3.\r\n")
      expect read_file("list") is some(list) and list.ends_with("it's unknown.\n")
    }
  })
}

test "of two runs with the same outputs, one writes both and the other neither" with scenarios {
  with_tool(() => {
    commands: List<Text> = [command, "broken -o out -r list"]
    var codes = List<Int>()
    simulate(only: [], () => {
      codes = tasks.map(commands, line => Int(run_command(line).exit_code))
    })

    expect codes == [0, 2] or codes == [2, 1]
    expect read_file("out") is some(message) and message.contains("malformed") == (codes[0] == 2)
    expect read_file("list") is some(list) and list.contains("malformed") == (codes[0] == 2)
  })
}

const tip_header = """
  Received: from pc7 ([203.0.113.7]) by mx.paper.example
  From: Jane Doe <jdoe@acme.example>
  To: tips@paper.example
  Date: Tue, 5 Jan 2027 09:14:00 -0500
  Subject: tip

  """

// Runs the command on a tip, and checks its exit code and one section of its review list.
fn expect_review(tip: Str, exit_code: u8, title: Str, items: List<Text>) {
  with_tool(() => {
    write_file("tip", tip)
    expect run_command(command).exit_code == exit_code
    expect read_file("list") is some(list) and samples.section(list, title) == items
  })
}

test "the source's IP address is listed where the text has it" with scenarios {
  tip = "{tip_header}\nThe export log says:\n203.0.113.7 downloaded the results\n"
  expect_review(tip, 1, "Removed details", [
    "Part 1, line 2: \"203.0.113.7\", an IP address from the Received field of part 1.",
  ])
}

test "IP addresses that no header had aren't listed" with scenarios {
  tip = "{tip_header}\nThe export log has 203.0.113.70, 1203.0.113.7 and 198.51.100.9.\n"
  expect_review(tip, 0, "Removed details", [])
}

test "a forwarded message's IPv6 address is listed in another spelling" with scenarios {
  forwarded = """
    Content-Type: message/rfc822

    Received: from pc9 ([IPv6:2001:db8::7]) by mx.acme.example
    From: Pat Boss <pboss@acme.example>
    Subject: samples

    Report 41.
    """
  text = "\nThe leak was traced to 2001:DB8:0:0:0:0:0:7, they say."
  expect_review(tip_header + group("mixed", "BB", [text, forwarded]), 1, "Removed details", [
    "Part 1.1, line 1: \"2001:db8::7\", an IP address from the Received field of part 1.2.1.",
  ])
}

fn with_text_file(name: Str, contents: Str) -> Text {
  file = "Content-Type: text/plain\nContent-Disposition: attachment; filename=\"{name}\"\n"
  tip_header + group("mixed", "BB", ["\nIt's attached.", "{file}\n{contents}"])
}

test "an IP address is listed before a port in an attached log" with scenarios {
  log = with_text_file("export.log", "17:40 connect from 198.51.100.23:50112\n")
  expect_review("X-Originating-IP: [198.51.100.23]\n{log}", 1, "Removed details", [
    "Part 1.2, line 1 of the attachment: \"198.51.100.23\", "
      + "an IP address from the X-Originating-IP field of part 1.",
  ])
}

const kept_header =
  "Part 1.2: the attachment begins with what looks like a mail header, which was kept."

test "mail that's attached after a blank line is listed" with scenarios {
  mail = """

    Received: from pc9 by mx.acme.example
    From: Pat Boss <pboss@acme.example>
    Subject: samples

    Report 41.

    """
  expect_review(with_text_file("headers.txt", mail), 1, "Other details", [kept_header])
}

test "a draft in UTF-16 is listed, whatever its type and name" with scenarios {
  draft = """
    Content-Type: application/octet-stream
    Content-Disposition: attachment; filename="draft.dat"
    Content-Transfer-Encoding: base64

    //5TAHUAYgBqAGUAYwB0ADoAIABzAGEAbQBwAGwAZQBzAA0ACgBGAFIATwBNADoAIABQAGEAdAAg
    AEIAbwBzAHMAIAA8AHAAYgBvAHMAcwBAAGEAYwBtAGUALgBlAHgAYQBtAHAAbABlAD4ADQAKAA0A
    CgBSAGUAcABvAHIAdAAgADQAMQAuAA0ACgA=

    """
  tip = tip_header + group("mixed", "BB", ["\nThe draft is attached.", draft])
  expect_review(tip, 1, "Other details", [kept_header])
}

test "a saved web page is listed for its header" with scenarios {
  page = "From: <Saved by Blink>\nSubject: Memo\n{group("related", "page", ["\n<p>Memo</p>"])}"
  expect_review(with_text_file("memo.mht", page), 1, "Other details", [kept_header])
}

test "a file that has a From line further down isn't listed" with scenarios {
  timetable = "Night deliveries\n\nFrom: the north gate\nReceived: 41 drums\n"
  expect_review(with_text_file("trucks.txt", timetable), 0, "Other details", [])
}

test "an image that only a relative link showed is listed as a change" with scenarios {
  page = """
    Content-Type: text/html
    Content-Location: https://intra.example/memo/index.html

    <p>Results</p><img src="chart.png">
    """
  image = """
    Content-Type: image/png
    Content-Location: https://intra.example/memo/chart.png
    Content-Transfer-Encoding: base64

    iVBORw0KGgo=
    """
  expect_review(tip_header + group("related", "BB", [page, image]), 0, "Other changes", [
    "Part 1.2: no link to this attachment was found, so it may no longer show in its page.",
  ])
}

const with_forward = tip_header + group("mixed", "BB", [
  "\nPat Boss gave the order.",
  "Content-Type: message/rfc822\n\nFrom: Pat Boss <pboss@acme.example>\nSubject: samples\n\nReport 41.",
])

test "a dropped message is withheld, and its sender is still searched for" with scenarios {
  with_tool(() => {
    write_file("tip", with_forward)
    expect run_command("{command} --drop 1.2").exit_code == 1
    list = read_file("list") else panic("no list")
    expect samples.section(list, "Withheld") == ["Part 1.2: the editor left it out."]
    expect samples.section(list, "Removed details")
      == ["Part 1.1, line 1: \"pat boss\", a name from the From field of part 1.2.1."]
    expect read_file("out") is some(message)
      and message.contains("[Part 1.2 was withheld because the editor left it out.]")
      and not message.contains("samples")
      and not message.contains("Report")
  })
}

test "a mistaken option is an error that gives its value, and nothing is written" with scenarios {
  (arguments, complaint) = each(
    ("--drop 1.2 --drop 1.9", "--drop 1.9: the tip has no such part"),
    ("--drop 1.2 --drop 1.2.2", "--drop 1.2.2: the tip has no such part"),
    ("--keep a --keep ' '", "--keep \" \": the text is blank"),
    ("--term=", "--term \"\": the text is blank"),
    ("--term 'Pat Boss' --keep 'pat  BOSS'", "--term \"Pat Boss\": it's also given to --keep"),
    ("--drop=", "--drop \"\": the tip has no such part"),
  )
  with_tool(() => {
    write_file("tip", with_forward)
    expect run_command("{command} {arguments}")
      == CommandResult { exit_code: 2, stderr: "tipscrub: {complaint}\n" }
    expect read_file("out") is none and read_file("list") is none
  })
}

test "a kept address is listed, and doesn't make the exit code 1" with scenarios {
  with_tool(() => {
    expect run_command("signed -o out -r list --keep Jane@ACME.example --keep nobody").exit_code
      == 0
    expect read_file("list") is some(list)
      and samples.section(list, "Removed details") == [
        "Part 1, line 1: \"jane@acme.example\", an address from the From field of part 1. Kept on request.",
      ]
  })
}

// Runs the command with more options, and returns the new message's texts and the review list.
fn second_run(name: Str, options: Str, exit_code: u8) -> (List<Text>, Text) {
  expect run_command("tip -o {name}.eml -r {name}.txt {options}").exit_code == exit_code
  (some(message), some(list)) =
    (read_file("{name}.eml"), read_file("{name}.txt")) else panic("no files")
  (outline.texts(message), list)
}

test "a text and its HTML twin are redacted alike, and then have nothing to list" with scenarios {
  text = "\nWrite to JDOE@acme.example, not to jane.home@mail.example.\nThe log shows 203.0.113.7:443.\nJane Doe"
  html = """
    Content-Type: text/html

    <p>Write to <b>jdoe</b>@acme.example, not to jane.home&#64;mail.example.</p>
    <a href="https://filter.example/?u=jdoe%2540acme.example&amp;v=2">The log</a> shows 203.0.113.7:443.
    <p>Jane&nbsp;Doe</p>
    """
  new_text =
    "Write to [redacted-2], not to [redacted-3].\nThe log shows [redacted-4]:443.\n[redacted-5]"
  new_html = """
    <p>Write to <b>[redacted-2]</b>, not to [redacted-3].</p>
    <a href="https://filter.example/?u=[redacted-2]&amp;v=2">The log</a> shows [redacted-4]:443.
    <p>[redacted-5]</p>
    """
  with_tool(() => {
    header = tip_header.replace("Subject: tip", "Subject: a tip from Jane")
    write_file("tip", header + group("alternative", "BB", [text, html]))
    (texts, list) = second_run("clean", "--redact", exit_code: 0)
    expect texts == [new_text, new_html]
    expect samples.section(list, "Redacted").first_items(2) == [
      "Part 1, subject: \"jane\" is now [redacted-1].",
      "Part 1.1, line 1: \"jdoe@acme.example\" is now [redacted-2].",
    ]
    expect run_command("clean.eml -o out -r list").exit_code == 0
  })
}

test "a detail in an attachment is still listed, until the attachment is dropped" with scenarios {
  file = "Content-Type: text/csv\nContent-Disposition: attachment; filename=\"readings.csv\"\n"
  parts: List<Text> = [
    "\nThe figures are in readings.csv.\nJane",
    "{file}\nsite,ppm,by\nnorth,410,jdoe@acme.example\n",
  ]
  with_tool(() => {
    write_file("tip", tip_header + group("mixed", "BB", parts))
    (texts, list) = second_run("first", "--redact", exit_code: 1)
    expect texts == ["The figures are in attachment-1.csv.\n[redacted-1]"]
    expect samples.section(list, "Removed details") is [item]
      and item.starts_with("Part 1.2, line 2 of the attachment: \"jdoe@acme.example\"")
    expect second_run("second", "--redact --drop 1.2", exit_code: 0).0 == texts
  })
}

test "a term is redacted and a kept address stays, but a mistyped term is listed" with scenarios {
  options = "--redact --keep PBoss@acme.example --term"
  with_tool(() => {
    write_file(
      "tip",
      "{tip_header}\nThe order came from pboss@acme.example.\nRing me on 555 010\n7788.\nJane\n",
    )
    (texts, list) = second_run("first", "{options} '555 010 7788'", exit_code: 0)
    expect texts
      == ["The order came from pboss@acme.example.\nRing me on [redacted-1]\n.\n[redacted-2]\n"]
    expect samples.section(list, "Other details")
      == ["Part 1, line 1: \"pboss@acme.example\", an address. Kept on request."]

    (_, mistyped) = second_run("second", "{options} '555 010 7789'", exit_code: 1)
    expect samples.section(mistyped, "Other details")
      .has("The term \"555 010 7789\" was found nowhere. It may be mistyped.")
  })
}

const with_copy = "Cc: Maria Santos <ms@acme.example>\n{tip_header}"

test "a name that's wrapped in a quoted reply is listed, and redacted" with scenarios {
  (fields, text) = each(
    ("", "See this.\n\n> The order came from Maria\n> Santos on Monday.\n"),
    (
      "Content-Type: text/html\n",
      "<p>See this.<br>&gt; The order came from Maria<br>&gt; Santos on Monday.</p>\n",
    ),
  )
  item = "Part 1, across lines or tags: \"maria santos\""
  with_tool(() => {
    write_file("tip", "{with_copy}{fields}\n{text}")
    expect samples.section(second_run("first", "", exit_code: 1).1, "Removed details")
      == ["{item}, a name from the Cc field of part 1."]

    (texts, list) = second_run("second", "--redact", exit_code: 0)
    expect texts == [text.replace("Maria", "[redacted-1]").replace("Santos", "")]
    expect samples.section(list, "Redacted") == ["{item} is now [redacted-1]."]
  })
}

test "a term goes from a quoted reply as it does from its HTML twin" with scenarios {
  parts: List<Text> = [
    "\nSee this.\n\n> > I am the night\n>> shift\n> supervisor there.",
    "Content-Type: text/html\n\n<p>See this.</p><blockquote>I am the night shift supervisor there.</blockquote>",
  ]
  with_tool(() => {
    write_file("tip", with_copy + group("alternative", "BB", parts))
    expect second_run("clean", "--redact --term 'night shift supervisor'", exit_code: 0).0 == [
      "See this.\n\n> > I am the [redacted-1]\n>> \n>  there.",
      "<p>See this.</p><blockquote>I am the [redacted-1] there.</blockquote>",
    ]
    expect run_command("clean.eml -o out -r list --redact --term supervisor").exit_code == 1
  })
}

test "a > in the middle of a line is no quote mark" with scenarios {
  tip = "{with_copy}\nThe chain of command is Maria > Santos > the board.\n"
  expect_review(tip, 0, "Removed details", [])
}

test "a name that's wrapped after its hyphen is listed, and redacted" with scenarios {
  text = "See this.\n\n> The order came from Maria Santos-\n> Cruz on Monday.\n"
  item = "Part 1, across lines or tags: \"maria santos-cruz\""
  with_tool(() => {
    write_file("tip", "Cc: Maria Santos-Cruz <ms@acme.example>\n{tip_header}\n{text}")
    expect samples.section(second_run("first", "", exit_code: 1).1, "Removed details")
      == ["{item}, a name from the Cc field of part 1."]

    (texts, list) = second_run("second", "--redact", exit_code: 0)
    expect texts == ["See this.\n\n> The order came from [redacted-1]\n>  on Monday.\n"]
    expect samples.section(list, "Redacted") == ["{item} is now [redacted-1]."]
  })
}

const with_phone = "--redact --term '555 010 7788'"

test "a phone number goes from the link beneath it" with scenarios {
  with_tool(() => {
    link = "<a href=\"tel:+15550107788\">+1 555 010 7788</a>"
    write_file("tip", "{with_copy}Content-Type: text/html\n\n{link}")
    expect second_run("clean", with_phone, exit_code: 0).0
      == ["<a href=\"tel:+1[redacted-1]\">+1 [redacted-1]</a>"]
  })
}

test "each spelling of a phone number is one detail" with scenarios {
  parts: List<Text> = [
    "\nRing me on (555) 010-7788 <tel:%2B15550107788>.",
    "Content-Type: text/html\n\n<p>Ring me on <a href=\"tel:+15550107788\">555&#8209;010&#8209;7788</a>.</p>",
  ]
  with_tool(() => {
    write_file("tip", with_copy + group("alternative", "BB", parts))
    (texts, list) = second_run("clean", with_phone, exit_code: 0)
    expect texts == [
      "Ring me on ([redacted-1] <tel:%2B1[redacted-1]>.",
      "<p>Ring me on <a href=\"tel:+1[redacted-1]\">[redacted-1]</a>.</p>",
    ]
    expect samples.section(list, "Redacted") == [
      "Part 1.1, line 1: \"555 010 7788\" is now [redacted-1].",
      "Part 1.2, line 1: \"555 010 7788\" is now [redacted-1].",
    ]
    expect run_command("clean.eml -o out -r list --redact --term 7788").exit_code == 1
  })
}

test "digits with commas between them, or one that differs, aren't the number" with scenarios {
  text = "The readings were 555, 010, 7788. The lab is on 555-010-7789.\n"
  with_tool(() => {
    write_file("tip", "{with_copy}\n{text}")
    expect second_run("clean", with_phone, exit_code: 1).0 == [text]
  })
}

fn attached(media_type: Str, name: Str, base64: Str) -> Text {
  "Content-Type: {media_type}\nContent-Disposition: attachment; filename=\"{name}\"\n"
    + "Content-Transfer-Encoding: base64\n\n{base64}\n"
}

const with_drawing = tip_header + group("mixed", "BB", [
  "\nThe numbers are in jdoe-readings.csv, and the pipe is in site plan.dwg.",
  attached("text/csv", "jdoe-readings.csv", "c2l0ZSxwcG0Kbm9ydGgsNDEwCg=="),
  attached("image/vnd.dwg", "site plan.dwg", "QUMxMDMy"),
])

test "attachments are named in their headers, the text and the list" with scenarios {
  with_tool(() => {
    write_file("tip", with_drawing)
    (texts, list) =
      second_run("clean", "--name 1.2=river-readings.csv --name 1.3=outfall.dwg", exit_code: 0)
    expect texts == ["The numbers are in river-readings.csv, and the pipe is in outfall.dwg."]
    expect samples.section(list, "Attachments") == [
      "Part 1.2, river-readings.csv (was \"jdoe-readings.csv\"): 19 bytes.",
      "Part 1.3, outfall.dwg (was \"site plan.dwg\"): 6 bytes.",
    ]
    expect read_file("clean.eml") is some(message)
      and message.contains("filename=\"river-readings.csv\"\r\nContent-Type: text/csv\r\n")
      and message.contains("filename=\"outfall.dwg\"\r\nContent-Type: application/octet-stream\r\n")
  })
}

test "a forwarded message's attachment is named at each level, with --redact" with scenarios {
  inner = group("mixed", "CC", [
    "\nSee boss-memo.pdf today.",
    attached("application/pdf", "boss-memo.pdf", "JVBERi0xLjQK"),
  ])
  parts: List<Text> = [
    "\nRead the order in boss-memo.pdf. Jane",
    "Content-Type: message/rfc822\n\nFrom: Pat Boss <pboss@acme.example>\nSubject: samples\n{inner}",
  ]
  with_tool(() => {
    write_file("tip", tip_header + group("mixed", "BB", parts))
    expect second_run("clean", "--redact --name 1.2.1.2=exhibit_a", exit_code: 0).0
      == ["Read the order in exhibit_a. [redacted-1]", "See exhibit_a today."]
    expect run_command("clean.eml -o out -r list --keep exhibit_a").exit_code == 0
  })
}

test "a --name that can't be carried out is an error, and nothing is written" with scenarios {
  (earlier, value, reason) = each(
    ("", "1.4=photo.jpg", "the tip has no such part"),
    ("", "1.1=note.txt", "it isn't an attachment that's kept"),
    ("--drop 1.2", "1.2=readings.csv", "it isn't an attachment that's kept"),
    ("", "1.2=../readings.csv", "that name isn't allowed"),
    ("", "1.2", "that name isn't allowed"),
    ("--name 1.2=north.csv", "1.2=south.csv", "that part is named twice"),
    ("--name 1.2=north.csv", "1.2=north.csv", "that part is named twice"),
  )
  shown = if value.has('=') { "\"{value}\"" } else { "{value}" }  // It's no plain word.
  with_tool(() => {
    write_file("tip", with_drawing)
    expect run_command("{command} {earlier} --name {value}")
      == CommandResult { exit_code: 2, stderr: "tipscrub: --name {shown}: {reason}\n" }
    expect read_file("out") is none and read_file("list") is none
  })
}

test "a wrapped mention isn't taken for the attachment whose name it ends with" with scenarios {
  text = "The true figures are in mkowalski-\nreadings.csv."
  parts: List<Text> = [
    "\n{text}",
    attached("text/csv", "mkowalski-readings.csv", "c2l0ZSxwcG0Kbm9ydGgsNDEwCg=="),
    attached("text/csv", "readings.csv", "c2l0ZSxwcG0Kbm9ydGgsNDEK"),
  ]
  with_tool(() => {
    write_file("tip", tip_header + group("mixed", "BB", parts))
    (texts, list) = second_run("first", "", exit_code: 1)
    expect texts == [text]
    expect list.contains("Part 1.1, across lines or tags: \"mkowalski-readings.csv\", a file name")
    expect second_run("second", "--redact", exit_code: 0).0
      == ["The true figures are in [redacted-1]\n."]
  })
}

test "a name or a term that's a piece of something longer stays, and is listed" with scenarios {
  picture =
    "<img src=\"data:image/gif;base64,R0lGODlhAQABAIAAAAAA9Ed+/yH5BAEAAAAALAAAAAABAAEAAAIBRAA7\">"
  (sender, option, text, left, piece) = each(
    ("Ana Ruiz", "", "Mañana llega Ana.", "Mañana llega [redacted-1].", "ana"),
    (
      "Jane Doe",
      "--term 4471",
      "My badge is 4471. They paid $144710.",
      "My badge is [redacted-1]. They paid $144710.",
      "4471",
    ),
    ("Ed Smith", "", "{picture} Ed", "{picture} [redacted-1]", "ed"),
  )
  with_tool(() => {
    write_file("tip", "{tip_header.replace("Jane Doe", sender)}\n{text}")
    (texts, list) = second_run("clean", "--redact {option}", exit_code: 1)
    expect texts == [left]
    expect samples.section(list, "Removed details") is [item]
      and item.starts_with("Part 1, line 1: \"{piece}\"")
  })
}

test "only an address goes, and not the words beside it" with scenarios {
  text = """
    Write to jdoe@acme.example--never call the plant.
    Or...home@mail.example...not at work.
    廃水を川に流していますのでjdoe@acme.exampleまでご連絡ください。
    I log in as jane84, and they call me Janeさん.
    """
  left = """
    Write to [redacted-1]--never call the plant.
    Or...[redacted-2]...not at work.
    廃水を川に流していますので[redacted-1]までご連絡ください。
    I log in as [redacted-3]84, and they call me [redacted-3]さん.
    """
  with_tool(() => {
    write_file("tip", "{tip_header}\n{text}")
    (texts, list) = second_run("clean", "--redact", exit_code: 0)
    expect texts == [left]
    expect samples.section(list, "Redacted") == [
      "Part 1, lines 1, 3: \"jdoe@acme.example\" is now [redacted-1].",
      "Part 1, line 2: \"home@mail.example\" is now [redacted-2].",
      "Part 1, line 4: \"jane\" is now [redacted-3].",
    ]
  })
}

test "the whole header of a message that's cut short supplies details" with scenarios {
  tip = tip_header + """
    Content-Type: multipart/mixed; boundary="BB"

    --BB

    Pat Boss wrote this from 203.0.113.9.
    --BB
    Content-Type: message/rfc822

    Received: from pc9 ([203.0.113.9]) by mx.acme.example
    From: Pat Boss <pboss@acme.example>
    Subject: samples

    Dump it to
    """
  with_tool(() => {
    write_file("tip", tip)
    expect samples.section(second_run("first", "", exit_code: 1).1, "Removed details") == [
      "Part 1.1, line 1: \"pat boss\", a name from the From field of part 1.2.1.",
      "Part 1.1, line 1: \"203.0.113.9\", an IP address from the Received field of part 1.2.1.",
    ]

    (texts, list) = second_run("second", "--redact", exit_code: 1)
    expect texts == ["[redacted-1] wrote this from [redacted-2]."]
    expect samples.section(list, "Withheld")
      == ["Part 1.2: no closing boundary follows it, so it may be cut short."]
  })
}

test "attachments whose names differ before a slash get their own names" with scenarios {
  parts: List<Text> = [
    "\nCompare Minutes 1/5/2027.pdf with Minutes 2/6/2027.pdf.",
    attached("application/pdf", "Minutes 1/5/2027.pdf", "JVBERi0xLjQK"),
    attached("application/pdf", "Minutes 2/6/2027.pdf", "JVBERi0xLjUK"),
  ]
  with_tool(() => {
    write_file("tip", tip_header + group("mixed", "BB", parts))
    (texts, list) = second_run("first", "", exit_code: 0)
    expect texts == ["Compare attachment-1.pdf with attachment-2.pdf."]
    expect samples.section(list, "Attachments") == [
      "Part 1.2, attachment-1.pdf (was \"Minutes 1/5/2027.pdf\"): 9 bytes.",
      "Part 1.3, attachment-2.pdf (was \"Minutes 2/6/2027.pdf\"): 9 bytes.",
    ]
    expect second_run("second", "--name 1.2=january.pdf --name 1.3=february.pdf", exit_code: 0).0
      == ["Compare january.pdf with february.pdf."]
  })
}
