// The list of what a person still has to look at.
import printf
import ./clean { Message, Part }
import ./removed { Removed }

pub type Review {
  withheld: List<Text> = [],
  attachments: List<Text> = [],
  changes: List<Text> = [],
}

const introduction = """
  REVIEW LIST
  Keep this list private. It quotes details that were removed from the message.
  Part 1 is the message's body, 1.2 is the second part inside that, and so on.

  """

const reminders: List<Text> = [
  "WARNING: attachment contents remain unexamined. They may hold names, locations or watermarks.",
  "Read the subjects and the text. Wording, signatures and facts can identify a source.",
  "Links and remote images were kept. They can identify a source, or report that they were opened.",
  "Each message still shows the day that it was sent, in UTC. 1 Jan 1970 means that it's unknown.",
]

pub fn Review.new(message: Message, removed: Removed) -> Review {
  var review = Review {}
  review.add_part(message.body, removed)
  for omission in removed.omissions {
    review.changes.push("Part {omission.place}: {omission.what.explanation}.")
  }

  if removed.mention_count > 0 {
    mentions = removed.mention_count.with_noun("mention", "mentions")
    review.changes.push(
      "Replaced {mentions} of attachment names and IDs in the subjects and the text."
    )
  }

  review
}

fn Review.add_part(edit self, part: Part, removed: Removed) {
  title = part_title(part, removed)
  match part.content {
    :text(_) => {}
    :file(file) => @attachments.push("{title}: {file.contents.size.with_noun("byte", "bytes")}.")
    :multipart(group) => for inner in group.parts { @add_part(inner, removed) }
    :forwarded(message) => {
      @changes.push("{title}: this forwarded message was rewritten too.")
      @add_part(message.body, removed)
    }
    :withheld(reason) => @withheld.push("{title}: {reason.explanation}.")
  }
}

fn part_title(part: Part, removed: Removed) -> Text {
  var title = "Part {part.place}"
  if part.name is some(name) { title.add(", {name.text()}") }
  if removed.name_by_place.get(part.place) is some(original) {
    title.add(" (was {quoted(original)})")
  }

  title
}

// The tip's own words could otherwise forge a line of the list, or control a terminal.
fn quoted(text: Str) -> Text { "\"{printf.replace_control_chars(text)}\"" }

// Whether the list has more than the warnings and changes that an ordinary tip gets.
pub fn Review.needs_action(self) -> Bool { not @withheld.is_empty() }

pub fn Review.report(self) -> Text {
  introduction
    + section("Withheld parts", @withheld)
    + section("Attachments, whose contents remain unexamined", @attachments)
    + section("Other changes", @changes)
    + section("Before you share it", reminders)
}

fn section(title: Str, items: [Text]) -> Text {
  var text = "\n{title}\n"
  if items.is_empty() { text.add("  None.\n") }
  for item in items { text.add("  - {item}\n") }
  text
}
