// What the reader took out of a tip. It's for the review list, and only what replaces it goes in
// the new message.
import ./aliases { FileNames, Numbering }
import ./clean { Part }
import ./details { Details }

pub data Removed {
  details: Details = Details.new(),
  ids: Numbering = Numbering.new(),
  locations: Numbering = Numbering.new(),
  file_names: FileNames = FileNames.new(),
  name_by_place: Map<Text, Text> = Map(),
  boundaries: Set<Text> = Set(),
  omissions: List<Omission> = [],
  dropped: List<Part> = [],
}

// Whether the tip had a part at `place`, given the body that's left of it.
pub fn Removed.had_place(self, body: Part, place: Str) -> Bool {
  body.has_place(place) or @dropped.any(part => part.has_place(place))
}

// Something less than a whole part that was left out, at or just above the part at `place`.
pub data Omission { place: Text, what: Omitted }

pub table Omitted | explanation: Str {
  subject         | "its message's subject was left out, because it can't be decoded"
  preamble        | "text before its first boundary was left out"
  epilogue        | "text after its closing boundary was left out"
}
