// The list of what a person still has to look at.
import printf
import ./choices { Choices }
import ./clean { Message, Part }
import ./findings { Finding, Found }
import ./kept_mail
import ./mentions { Replaced }
import ./naming { Naming }
import ./reasons { Reason }
import ./removed { Removed }

pub type Review {
  removed_details: List<Text> = [],
  other_details: List<Text> = [],
  redacted: List<Text> = [],
  pub readonly withheld: List<Text> = [],
  attachments: List<Text> = [],
  changes: List<Text> = [],
  shows_redacted: Bool,
  has_open_item: Bool = false,
}

const introduction = """
  REVIEW LIST
  Keep this list private. It quotes details that were removed from the message.
  Part 1 is the message's body, 1.2 is the second part inside that, and so on.
  Lines are counted in a part's decoded text, and for HTML in its source.

  """

const reminders: List<Text> = [
  "WARNING: attachment contents remain unexamined. They may hold names, locations or watermarks.",
  "Read the subjects and the text. Wording, signatures and facts can identify a source.",
  "Links and remote images were kept. They can identify a source, or report that they were opened.",
  "Each message still shows the day that it was sent, in UTC. 1 Jan 1970 means that it's unknown.",
]

const mail_header_warning =
  "the attachment begins with what looks like a mail header, which was kept."

const link_warning = "no link to this attachment was found, so it may no longer show in its page."

// Whether each withheld part, however deep, has an item that gives its place and its reason.
pub spec fn lists_withheld(items: [Text], part: Part) -> Bool {
  match part.content {
    :text(_) | :file(_) => true
    :withheld(reason) => any item in items { is_about(item, part.place, reason) }
    :forwarded(message) => lists_withheld(items, message.body)
    :multipart(group) => every inner in group.parts { lists_withheld(items, inner) }
  }
}

spec fn is_about(item: Str, place: Str, reason: Reason) -> Bool {
  opaque
  item.starts_with("Part {place}")
    and item.get("Part {place}".size) is some(':' | ',' | ' ')
    and item.ends_with(": {reason.explanation}.")
}

// Whether a part, however deep, is withheld without the editor having asked for that.
pub spec fn has_refused_part(part: Part) -> Bool {
  match part.content {
    :text(_) | :file(_) => false
    :withheld(reason) => reason != :dropped
    :forwarded(message) => has_refused_part(message.body)
    :multipart(group) => any inner in group.parts { has_refused_part(inner) }
  }
}

proof fn stays_listed(items: [Text], longer: [Text], part: Part) {
  require items.is_prefix_of(longer), lists_withheld(items, part)
  claim lists_withheld(longer, part)

  match part.content {
    :forwarded(message) => stays_listed(items, longer, message.body)
    :multipart(group) => {
      prove every inner in group.parts { lists_withheld(longer, inner) } by {
        stays_listed(items, longer, inner)
      }
    }
    else => {}
  }
}

pub fn Review.new(
  message: Message,
  removed: Removed,
  naming: Naming,
  replaced: Replaced,
  found: Found,
  choices: Choices,
) -> Review {
  claim lists_withheld(result.withheld, message.body)
  claim if kept_mail.is_in(message.body) or has_refused_part(message.body) { result.needs_action() }
  claim if found.findings.any(finding => is_open(finding, choices)) { result.needs_action() }
  claim if choices.terms.keys().any(term => not found.terms.has(term)) { result.needs_action() }

  var review = Review { shows_redacted: choices.redacts }
  review.add_part(message.body, removed, naming, replaced)
  for finding in found.findings { review.add_finding(finding, choices) }
  for term in choices.terms.keys().filter(term => not found.terms.has(term)) {
    review.other_details.push("The term {quoted(term)} was found nowhere. It may be mistyped.")
    review.has_open_item = true
  }

  for omission in removed.omissions {
    review.changes.push("Part {omission.place}: {omission.what.explanation}.")
  }

  if replaced.count > 0 {
    amount = replaced.count.with_noun("mention", "mentions")
    review.changes.push(
      "Replaced {amount} of attachment names and IDs in the subjects and the text."
    )
  }

  review
}

fn Review.add_part(edit self, part: Part, removed: Removed, naming: Naming, replaced: Replaced) {
  claim lists_withheld(@withheld, part)
  claim (old @withheld).is_prefix_of(@withheld)
  claim if kept_mail.is_in(part) or has_refused_part(part) or old @has_open_item { @has_open_item }

  title = part_title(part, removed, naming)
  match part.content {
    :text(_) => {}
    :file(file) => {
      @attachments.push("{title}: {file.contents.size.with_noun("byte", "bytes")}.")
      if kept_mail.begins_like_mail(file.contents) {
        @other_details.push("Part {part.place}: {mail_header_warning}")
        @has_open_item = true
      }

      if is_unlinked(part, replaced) { @changes.push("Part {part.place}: {link_warning}") }
    }
    :multipart(group) => for at, inner in group.parts {
      invariant every done in 0..at {
        if kept_mail.is_in(group.parts[done]) or has_refused_part(group.parts[done]) {
          @has_open_item
        }
      }

      spec before = @withheld
      @add_part(inner, removed, naming, replaced)
      prove every done in 0..at { lists_withheld(@withheld, group.parts[done]) } by {
        stays_listed(before, @withheld, group.parts[done])
      }
    }
    :forwarded(message) => {
      @changes.push("{title}: this forwarded message was rewritten too.")
      @add_part(message.body, removed, naming, replaced)
    }
    :withheld(reason) => {
      @withheld.push("{title}: {reason.explanation}.")
      if reason is not :dropped { @has_open_item = true }
    }
  }
}

// A page may have found the part by a relative link, which doesn't lead to its new location.
fn is_unlinked(part: Part, replaced: Replaced) -> Bool {
  location = part.location else return false
  is_linked_by_id = part.id is some(id) and replaced.linked_ids.has(id)
  not is_linked_by_id and not replaced.linked_locations.has(location)
}

fn is_kept(finding: Finding, choices: Choices) -> Bool {
  finding.clue.detail() is some(detail) and choices.keeps(detail)
}

fn is_open(finding: Finding, choices: Choices) -> Bool {
  finding.clue is not :redacted(_, _) and not is_kept(finding, choices)
}

fn Review.add_finding(edit self, finding: Finding, choices: Choices) {
  if is_open(finding, choices) { @has_open_item = true }

  note = if is_kept(finding, choices) { " Kept on request." } else { "" }
  title = "Part {finding.place}, {position(finding)}"
  match finding.clue {
    :removed(detail, origin) => {
      source = "the {origin.field} field of part {origin.place}"
      @removed_details.push("{title}: {quoted(detail)}, {origin.kind.label} from {source}.{note}")
    }
    :given_term(term) => @removed_details.push("{title}: {quoted(term)}, a term that you gave.")
    :other_address(address) => @other_details.push("{title}: {quoted(address)}, an address.{note}")
    :redacted(detail, placeholder) =>
      @redacted.push("{title}: {quoted(detail)} is now {placeholder}.")
    :pasted_header => @other_details.push("{title}: what looks like a pasted header.")
    :encoded_block => @other_details.push(
      "{title}: an encoded file or a PGP block, whose contents remain unexamined."
    )
  }
}

fn position(finding: Finding) -> Text {
  if finding.source is :subject { return "subject" }

  lines = finding.sighting.lines
  var pieces = List<Text>()
  if not lines.is_empty() {
    noun = if lines.size == 1 { "line" } else { "lines" }
    pieces.push("{noun} {lines.map(line => "{line}").join(", ")}")
  }

  if finding.sighting.is_split { pieces.push("across lines or tags") }
  pieces.join(" and ") + if finding.source is :attachment { " of the attachment" } else { "" }
}

fn part_title(part: Part, removed: Removed, naming: Naming) -> Text {
  claim result.starts_with("Part {part.place}")
  claim result.get("Part {part.place}".size) is none | some(',' | ' ')

  var title = "Part {part.place}"
  if part.name is some(name) { title.add(", {naming.text(name)}") }
  if removed.name_by_place.get(part.place) is some(original) {
    title.add(" (was {quoted(original)})")
  }

  title
}

// The tip's own words could otherwise forge a line of the list, or control a terminal.
fn quoted(text: Str) -> Text { "\"{printf.replace_control_chars(text)}\"" }

// Whether the list has more than the warnings and changes that an ordinary tip gets, and what the
// editor asked for.
pub fn Review.needs_action(self) -> Bool { @has_open_item }

pub fn Review.report(self) -> Text {
  claim every item in @withheld { result.contains("  - {item}\n") }

  introduction
    + section("Removed details that are STILL IN THE MESSAGE", @removed_details)
    + section("Other details in the message that may identify someone", @other_details)
    + (if @shows_redacted { section("Redacted", @redacted) } else { "" })
    + section("Withheld parts", @withheld)
    + section("Attachments, whose contents remain unexamined", @attachments)
    + section("Other changes", @changes)
    + section("Before you share it", reminders)
}

fn section(title: Str, items: [Text]) -> Text {
  claim every item in items { result.contains("  - {item}\n") }

  var text = "\n{title}\n"
  if items.is_empty() { text.add("  None.\n") }
  for item in items { text.add("  - {item}\n") }
  text
}
