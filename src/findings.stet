// What the search and the redaction report to the review list.
import ./details { Origin }

// What a search looked through. A subject is that of the message whose body is at `place`.
pub type Source = subject | body | attachment

pub type Clue =
  | removed(Text, Origin)
  | given_term(Text)
  | other_address(Text)
  | pasted_header
  | encoded_block
  | redacted(Text, Text)  // a detail that's gone, and its placeholder

// Returns what the list quotes, if anything.
pub fn Clue.detail(self) -> Str? {
  match self {
    :removed(detail, _) | :given_term(detail) | :other_address(detail) | :redacted(detail, _) =>
      detail
    :pasted_header | :encoded_block => none
  }
}

// `lines` count from 1. `is_split` says that it also occurs across lines or HTML tags.
pub data Sighting { lines: List<Int> = [], is_split: Bool = false }

pub data Finding { place: Text, source: Source, clue: Clue, sighting: Sighting }

// `terms` has those of the editor's own terms that were found.
pub data Found { findings: List<Finding> = [], terms: Set<Text> = Set() }
