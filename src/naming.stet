// The names that the editor gives attachments, in place of their numbered ones.
import ./aliases { FileName }
import ./choices { Mistake, Name }
import ./clean { Part }
import ./removed { Removed }

// Parts that had the same name share a numbered one, and so they share what's chosen for it.
pub type Naming { chosen: Map<FileName, Name> = Map(), owners: Map<Text, Owner> = Map() }

// The attachment that was given a name.
data Owner { numbered: FileName, place: Text }

pub fn Naming.new() -> Naming { Naming {} }

// Returns what a file is called in the new message and the review list.
pub fn Naming.text(self, numbered: FileName) -> Text {
  if @chosen.get(numbered) is some(name) { name } else { numbered.text() }
}

// Returns the numbered name that `text` was chosen in place of, if any.
pub fn Naming.numbered(self, text: Str) -> FileName? { @owners.get(text)?.numbered }

// `names` has the name for the attachment at each place.
pub fn choose(names: Map<Text, Name>, body: Part, removed: Removed) -> Naming {
  claim if names.is_empty() { succeeds }

  // Each attachment that's named has just that name.
  claim if succeeds {
    every place, name in names {
      attachment_at(body, place) is some(numbered) and result.text(numbered) == name
    }
  }

  // Any other file keeps its number.
  claim if succeeds {
    every numbered: FileName {
      result.text(numbered) == numbered.text()
        or any place, _ in names { attachment_at(body, place) == numbered }
    }
  }

  // Two files that had different numbers are never called the same.
  claim if succeeds {
    every a in removed.file_names.given {
      every b in removed.file_names.given {
        a.number == b.number or result.text(a) != result.text(b)
      }
    }
  }

  var naming = Naming {}
  for place, name in names {
    invariant every numbered, chosen in naming.chosen { naming.numbered(chosen) == numbered }

    numbered = attachment_at(body, place) else {
      is_in_tip = removed.had_place(body, place)
      fail Mistake.of_name(if is_in_tip { :not_attachment } else { :no_part_to_name }, place, name)
    }

    if naming.chosen.get(numbered) is some(earlier) and earlier != name {
      fail Mistake.of_name(:twin_named, place, name)
    }

    if naming.owners.get(name) is some(owner) and owner.numbered != numbered {
      fail Mistake.of_name(:name_taken, place, name)
    }

    naming.chosen[numbered] = name
    naming.owners[name] = Owner { numbered, place }
  }

  // Only now is it known which parts keep their numbered names.
  for numbered in removed.file_names.given {
    if not naming.chosen.has(numbered) and naming.owners.get(numbered.text()) is some(owner) {
      fail Mistake.of_name(:name_taken, owner.place, numbered.text())
    }
  }

  prove every a in removed.file_names.given {
    every b in removed.file_names.given { a.number == b.number or naming.text(a) != naming.text(b) }
  } by {
    if a.number != b.number { aliases.names_differ(a, b) }
  }

  naming
}

// Returns the numbered name of the part at `place`, if that's an attachment that's kept.
fn attachment_at(part: Part, place: Str) -> FileName? {
  match part.content {
    :file(_) => if part.place == place { part.name } else { none }
    :text(_) | :withheld(_) => none
    :forwarded(message) => attachment_at(message.body, place)
    :multipart(group) => {
      for inner in group.parts {
        if attachment_at(inner, place) is some(numbered) { return numbered }
      }

      none
    }
  }
}
