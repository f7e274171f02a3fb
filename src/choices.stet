// What the editor asks for in a second run on a tip.
import addr
import printf
import ./phones
import ./spelling

// `terms` and `kept` are folded by `spelling`. `dropped` has the places of the parts to leave out.
// A phone number that's given again in another spelling is in `respelled`, with its term.
// `names` has the names for attachments, by place.
pub data Choices {
  redacts: Bool = false,
  terms: Set<Text> = Set(),
  respelled: Map<Text, Text> = Map(),
  kept: Set<Text> = Set(),
  dropped: Set<Text> = Set(),
  names: Map<Text, Name> = Map(),
}

const max_name_size = 60
const name_marks = ascii_set(".-_")

// It needs no escapes in a header, a text or HTML, and can't be a path.
pub type Name = Text where is_name(it)

fn is_name(text: [u8]) -> Bool {
  1 <= text.size <= max_name_size
    and text.all(byte => byte.is_letter() or byte.is_digit() or name_marks.has(byte))
    and not name_marks.has(text[0])
    and not name_marks.has(text[text.size - 1])
}

// An option that can't be carried out, so that nothing is written.
pub data Mistake { problem: Problem, value: Text }

pub table Problem | option: LogLine | explanation: LogLine {
  blank_term      | "--term"        | "the text is blank"
  kept_term       | "--term"        | "it's also given to --keep"
  blank_keep      | "--keep"        | "the text is blank"
  no_such_part    | "--drop"        | "the tip has no such part"
  no_part_to_name | "--name"        | "the tip has no such part"
  not_attachment  | "--name"        | "it isn't an attachment that's kept"
  bad_name        | "--name"        | "that name isn't allowed"
  named_twice     | "--name"        | "that part is named twice"
  twin_named      | "--name"        | "a part that had the same name is given another"
  name_taken      | "--name"        | "another part has that name"
}

pub fn Mistake.of_name(problem: Problem, place: Str, name: Str) -> Mistake {
  Mistake { problem, value: "{place}={name}" }
}

pub Mistake is Shown {
  fn text(self) -> LogLine { "{@problem.option} {@value}: {@problem.explanation}" }
}

pub fn Choices.keep(edit self, text: Str) {
  detail = spelling.folded(text)
  if detail.is_empty() { fail Mistake { problem: :blank_keep, value: text } }
  @kept.add(detail)
}

// The kept details have to be given first.
pub fn Choices.add_term(edit self, text: Str) {
  term = spelling.folded(text)
  if term.is_empty() { fail Mistake { problem: :blank_term, value: text } }
  if @keeps(term) or @keeps_phone(term) { fail Mistake { problem: :kept_term, value: text } }

  if @terms.keys().first_where(known => phones.are_same(known, term)) is some(first) {
    @respelled[term] = first
  } else {
    @terms.add(term)
  }
}

// `text` is PART=NAME.
pub fn Choices.add_name(edit self, text: Str) {
  (place, given) = text.cut('=')
  name = Name.of(given else "") else fail Mistake { problem: :bad_name, value: text }
  if @names.has(place) { fail Mistake { problem: :named_twice, value: text } }
  @names[place] = name
}

// The editor copies a detail from the list, which can't quote its control characters.
pub fn Choices.keeps(self, detail: Str) -> Bool {
  if @kept.is_empty() { return false }

  // Two IP addresses can have the same digits, and keeping one mustn't keep the other.
  @kept.has(detail)
    or @kept.has(spelling.folded(printf.replace_control_chars(detail)))
    or (@keeps_phone(detail) and addr.parse(detail) is none)
}

fn Choices.keeps_phone(self, text: Str) -> Bool { @kept.any(kept => phones.are_same(kept, text)) }
