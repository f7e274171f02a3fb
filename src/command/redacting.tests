// What --redact replaces, and what it leaves.
import server/scenarios { run_command }
import ../main { with_tip }
import ../testing/samples { group }
import ../testing/tool { tip_header, tipscrub }

test "a text and its HTML twin are redacted alike, and then have nothing to list" with scenarios {
  text = "\nWrite to JDOE@acme.example, not to jane.home@mail.example.\nThe log shows 203.0.113.7:443.\nJane Doe"
  html = """
    Content-Type: text/html

    <p>Write to <b>jdoe</b>@acme.example, not to jane.home&#64;mail.example.</p>
    <a href="https://filter.example/?u=jdoe%2540acme.example&amp;v=2">The log</a> shows 203.0.113.7:443.
    <p>Jane&nbsp;Doe</p>
    """
  new_text =
    "Write to [redacted-2], not to [redacted-3].\nThe log shows [redacted-4]:443.\n[redacted-5]"
  new_html = """
    <p>Write to <b>[redacted-2]</b>, not to [redacted-3].</p>
    <a href="https://filter.example/?u=[redacted-2]&amp;v=2">The log</a> shows [redacted-4]:443.
    <p>[redacted-5]</p>
    """
  header = tip_header.replace("Subject: tip", "Subject: a tip from Jane")
  with_tip(header + group("alternative", "BB", [text, html]), () => {
    outcome = tipscrub("--redact", exit_code: 0)
    expect outcome.texts() == [new_text, new_html]
    expect outcome.items("Redacted").first_items(2) == [
      "Part 1, subject: \"jane\" is now [redacted-1].",
      "Part 1.1, line 1: \"jdoe@acme.example\" is now [redacted-2].",
    ]
    expect run_command("clean.eml -o out -r list").exit_code == 0
  })
}

test "a term is redacted and a kept address stays, but a mistyped term is listed" with scenarios {
  options = "--redact --keep PBoss@acme.example --term"
  tip = "{tip_header}\nThe order came from pboss@acme.example.\nRing me on 555 010\n7788.\nJane\n"
  with_tip(tip, () => {
    first = tipscrub("{options} '555 010 7788'", exit_code: 0, out: "first")
    expect first.texts()
      == ["The order came from pboss@acme.example.\nRing me on [redacted-1]\n.\n[redacted-2]\n"]
    expect first.items("Other details")
      == ["Part 1, line 1: \"pboss@acme.example\", an address. Kept on request."]

    mistyped = tipscrub("{options} '555 010 7789'", exit_code: 1, out: "second")
    expect mistyped.items("Other details")
      .has("The term \"555 010 7789\" was found nowhere. It may be mistyped.")
  })
}

test "a name or a term that's a piece of something longer stays, and is listed" with scenarios {
  picture =
    "<img src=\"data:image/gif;base64,R0lGODlhAQABAIAAAAAA9Ed+/yH5BAEAAAAALAAAAAABAAEAAAIBRAA7\">"
  (sender, option, text, left, piece) = each(
    ("Ana Ruiz", "", "Mañana llega Ana.", "Mañana llega [redacted-1].", "ana"),
    (
      "Jane Doe",
      "--term 4471",
      "My badge is 4471. They paid $144710.",
      "My badge is [redacted-1]. They paid $144710.",
      "4471",
    ),
    ("Ed Smith", "", "{picture} Ed", "{picture} [redacted-1]", "ed"),
  )
  with_tip("{tip_header.replace("Jane Doe", sender)}\n{text}", () => {
    outcome = tipscrub("--redact {option}", exit_code: 1)
    expect outcome.texts() == [left]
    expect outcome.items("Removed details") is [item]
      and item.starts_with("Part 1, line 1: \"{piece}\"")
  })
}

test "only an address goes, and not the words beside it" with scenarios {
  text = """
    Write to jdoe@acme.example--never call the plant.
    Or...home@mail.example...not at work.
    廃水を川に流していますのでjdoe@acme.exampleまでご連絡ください。
    I log in as jane84, and they call me Janeさん.
    """
  left = """
    Write to [redacted-1]--never call the plant.
    Or...[redacted-2]...not at work.
    廃水を川に流していますので[redacted-1]までご連絡ください。
    I log in as [redacted-3]84, and they call me [redacted-3]さん.
    """
  with_tip("{tip_header}\n{text}", () => {
    outcome = tipscrub("--redact", exit_code: 0)
    expect outcome.texts() == [left]
    expect outcome.items("Redacted") == [
      "Part 1, lines 1, 3: \"jdoe@acme.example\" is now [redacted-1].",
      "Part 1, line 2: \"home@mail.example\" is now [redacted-2].",
      "Part 1, line 4: \"jane\" is now [redacted-3].",
    ]
  })
}

test "a name that's only a tag or an entity stays, and is listed" with scenarios {
  (sender, html, name) = each(
    ("Li Wang", "<ul><li>The drums leak.</li></ul>\n", "li"),
    ("\"Lt. Jane Doe\"", "<p>Oxygen was &lt; 2 mg/l.</p>\n", "lt"),
  )
  with_tip("{tip_header.replace("Jane Doe", sender)}Content-Type: text/html\n\n{html}", () => {
    outcome = tipscrub("--redact", exit_code: 1)
    expect outcome.texts() == [html] and outcome.quoted("Removed details") == [name]
  })
}
