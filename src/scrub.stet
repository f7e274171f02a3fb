// The whole job, from the bytes of a tip to those of the new message.
import ./boundaries { Token }
import ./choices { Choices, Mistake }
import ./clean { Part }
import ./kept_mail
import ./layout { Layout, bytes_of, renders }
import ./mentions
import ./naming
import ./reader
import ./redaction
import ./review { Review, has_refused_part, lists_withheld }
import ./search
import ./writer

pub data Scrubbed { message: List<u8>, review: Review, layout: ProofOnly<Layout> }

pub fn scrub(tip: [u8], token: Token, choices: Choices = Choices {}) -> Scrubbed {
  // No tip is refused, unless the editor asks to drop or name a part.
  claim if choices.dropped.is_empty() and choices.names.is_empty() { succeeds }

  // The message has just the parts that were read, with only approved fields, none of the
  // boundaries that were read, and base64 that decodes to each attachment's bytes.
  claim if succeeds {
    result.message == bytes_of(result.layout)
      and renders(
        result.layout,
        reader.read(tip, choices.dropped).0.body,
        reader.read(tip, choices.dropped).1.boundaries,
      )
  }

  // Each part that the reader withheld is listed.
  claim if succeeds {
    lists_withheld(result.review.withheld, reader.read(tip, choices.dropped).0.body)
  }

  // There's a call to act if one was withheld unasked, or if an attachment that begins like a mail
  // header is kept.
  claim if succeeds and has_refused_part(reader.read(tip, choices.dropped).0.body) {
    result.review.needs_action()
  }

  claim if succeeds and kept_mail.is_in(reader.read(tip, choices.dropped).0.body) {
    result.review.needs_action()
  }

  var (message, removed) = reader.read(tip, choices.dropped)
  for place in choices.dropped {
    if not removed.had_place(message.body, place) {
      fail Mistake { problem: :no_such_part, value: place }
    }
  }

  names = naming.choose(choices.names, message.body, removed)

  spec as_read = message.body
  replaced = mentions.replace_all(edit message, removed, names, token)
  found = if choices.redacts {
    spec with_new_names = message.body
    outcome = redaction.redact_all(edit message, tip, removed, names, replaced, choices)
    proof clean.still_same_but_words(as_read, with_new_names, message.body)
    outcome
  } else {
    search.find_all(message, removed.details, choices.terms.keys())
  }

  written = writer.write(message, token, removed.boundaries, names)
  review = Review.new(message, removed, names, replaced, found, choices)
  proof still_renders(written.layout, as_read, message.body, removed.boundaries)
  proof still_lists(review.withheld, as_read, message.body)
  proof still_calls_for_action(as_read, message.body)
  Scrubbed { message: take written.bytes, review, layout: written.layout }
}

proof fn still_renders(shape: Layout, before: Part, after: Part, boundaries: Set<Text>) {
  require clean.same_part_but_words(before, after), renders(shape, after, boundaries)
  claim renders(shape, before, boundaries)

  match (before.content, after.content, shape.inside) {
    (:forwarded(a), :forwarded(b), :message(inner)) =>
      still_renders(inner, a.body, b.body, boundaries)
    (:multipart(a), :multipart(b), :parts(_, parts)) => {
      prove every at in 0..a.parts.size { renders(parts[at], a.parts[at], boundaries) } by {
        still_renders(parts[at], a.parts[at], b.parts[at], boundaries)
      }
    }
    else => {}
  }
}

proof fn still_lists(items: [Text], before: Part, after: Part) {
  require clean.same_part_but_words(before, after), lists_withheld(items, after)
  claim lists_withheld(items, before)

  match (before.content, after.content) {
    (:forwarded(a), :forwarded(b)) => still_lists(items, a.body, b.body)
    (:multipart(a), :multipart(b)) => {
      prove every at in 0..a.parts.size { lists_withheld(items, a.parts[at]) } by {
        still_lists(items, a.parts[at], b.parts[at])
      }
    }
    else => {}
  }
}

proof fn still_calls_for_action(before: Part, after: Part) {
  require clean.same_part_but_words(before, after)
  claim if kept_mail.is_in(before) { kept_mail.is_in(after) }
  claim if has_refused_part(before) { has_refused_part(after) }

  match (before.content, after.content) {
    (:forwarded(a), :forwarded(b)) => still_calls_for_action(a.body, b.body)
    (:multipart(a), :multipart(b)) => {
      prove every at in 0..a.parts.size {
        (if kept_mail.is_in(a.parts[at]) { kept_mail.is_in(b.parts[at]) })
          and (if has_refused_part(a.parts[at]) { has_refused_part(b.parts[at]) })
      } by {
        still_calls_for_action(a.parts[at], b.parts[at])
      }
    }
    else => {}
  }
}
