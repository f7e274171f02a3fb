// The list of what a person still has to look at.
import ./clean { Message, Part }
import ./removed { Removed }

pub type Review { withheld: List<Text> = [], changes: List<Text> = [] }

const introduction = """
  REVIEW LIST
  Keep this list private. It quotes details that were removed from the message.
  Part 1 is the message's body, 1.2 is the second part inside that, and so on.

  """

const reminders: List<Text> = [
  "Read the subjects and the text. Wording, signatures and facts can identify a source.",
  "Links and remote images were kept. They can identify a source, or report that they were opened.",
  "Each message still shows the day that it was sent, in UTC. 1 Jan 1970 means that it's unknown.",
]

pub fn Review.new(message: Message, removed: Removed) -> Review {
  var review = Review {}
  review.add_part(message.body)
  for omission in removed.omissions {
    review.changes.push("Part {omission.place}: {omission.what.explanation}.")
  }

  review
}

fn Review.add_part(edit self, part: Part) {
  match part.content {
    :text(_) => {}
    :withheld(reason) => @withheld.push("Part {part.place}: {reason.explanation}.")
  }
}

// Whether the list has more than the warnings and changes that an ordinary tip gets.
pub fn Review.needs_action(self) -> Bool { not @withheld.is_empty() }

pub fn Review.report(self) -> Text {
  introduction
    + section("Withheld parts", @withheld)
    + section("Other changes", @changes)
    + section("Before you share it", reminders)
}

fn section(title: Str, items: [Text]) -> Text {
  var text = "\n{title}\n"
  if items.is_empty() { text.add("  None.\n") }
  for item in items { text.add("  - {item}\n") }
  text
}
