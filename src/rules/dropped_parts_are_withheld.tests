// Drops parts from tips, and compares the outcome with that of a run without the option.
import ../choices { Mistake }
import ../testing/drawn { Node }
import ../testing/outline { Item }
import ../testing/samples { group, run }

const notice = outline.What.notice("the editor left it out")

fn is_inside(place: Str, outer: Str) -> Bool { place.starts_with("{outer}.") }

// Returns the parts that have to be left of `items`.
fn left_of(items: [Item], places: [Text]) -> List<Item> {
  var left = items.filter(item => not places.any(place => is_inside(item.place, place)))
  for edit item in left {
    if places.has(item.place) and item.what is not :notice(_) { item.what = notice }
    if item.what == :group("multipart/alternative")
        and places.any(place => is_inside(place, item.place)) {
      item.what = :group("multipart/mixed")
    }
  }

  left
}

test "a dropped part is a notice, and all the others are as they were" (
  node: Node,
  picks: [u8; 2],
) {
  items = drawn.expected(node)
  places = picks.map(pick => items[pick % items.size].place)
  left = left_of(items, places)
  scrubbed = run(drawn.source(node), dropped: places)
  expect scrubbed.parts() == left
  samples.expect_listed(scrubbed.report, left)
  expect scrubbed.needs_action == left.any(item => match item.what {
    :notice(_) => item.what != notice
    :file(contents) => drawn.begins_like_mail(contents)
    else => false
  })
}

test "a part that's not in the tip is refused" (node: Node, pick: u8) {
  items = drawn.expected(node)
  outer = items[pick % items.size].place
  children = items.count(item => item.place.cut_last('.').0 == outer and item.place != outer)
  place = "{outer}.{children + 1}"
  expect run(drawn.source(node), dropped: [outer, place]) fails Mistake {
    problem: :no_such_part,
    ..,
  }
}

test "new names stay as they were, in the text too" {
  files = ["a", "b"].map(name => "Content-Type: application/pdf; name={name}.pdf\n\nx")
  scrubbed = run(group("mixed", "b", ["\na.pdf b.pdf"] + files), dropped: ["1.2"])
  expect scrubbed.message.contains("attachment-1.pdf attachment-2.pdf")
  expect scrubbed.message.contains("filename=\"attachment-2.pdf\"")
  expect scrubbed.items("Withheld")
    == ["Part 1.2, attachment-1.pdf (was \"a.pdf\"): the editor left it out."]
}

test "the list says nothing of what a dropped part held" {
  inner = "Subject: =?x?Q?a?=\nFrom: jd@acme.example\n" + group("mixed", "c", [
    "\njd@acme.example sent a.pdf\nFrom: me",
    "Content-Type: a/b; name=a.pdf\nContent-Location: a\n\nFrom: me",
    "not a header",
  ])
  tip = group("mixed", "b", ["Content-Type: message/rfc822\n\n{inner}epilogue"])
  scrubbed = run(tip, dropped: ["1.1"])
  expect not scrubbed.needs_action
  expect scrubbed.report.lines()
      .filter(line => line.contains("- Part") or line.contains("- Replaced"))
    == ["  - Part 1.1: the editor left it out."]
}

test "dropping a message's body leaves its subject" {
  scrubbed = run("Subject: Audit\n\nSee page 3.", dropped: ["1"])
  expect scrubbed.message.contains("Subject: Audit") and not scrubbed.message.contains("page")
}
