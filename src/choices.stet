// What the editor asks for in a second run on a tip.

// `dropped` has the places of the parts to leave out.
pub data Choices { dropped: Set<Text> = Set() }

// An option that can't be carried out, so that nothing is written.
pub data Mistake { problem: Problem, value: Text }

pub table Problem | option: LogLine | explanation: LogLine {
  no_such_part    | "--drop"        | "the tip has no such part"
}

pub Mistake is Shown {
  fn text(self) -> LogLine { "{@problem.option} {@value}: {@problem.explanation}" }
}
