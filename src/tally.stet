// How often a text has each detail, in order of first appearance.

pub type Tally { pub readonly counts: Map<Text, Int> = Map() }

pub fn Tally.new() -> Tally { Tally {} }

pub fn Tally.add(edit self, detail: Str) { @counts.increment(detail) }

pub fn Tally.set(edit self, detail: Str, count: Int) { @counts[detail] = count }

// Takes in a tally of other occurrences, such as those on another line.
pub fn Tally.add_all(edit self, other: Tally) {
  for detail, count in other.counts { @counts.get_or_insert(detail, 0) += count }
}

// Takes in a tally that may have counted the same occurrences, so that none counts twice.
pub fn Tally.raise_to(edit self, other: Tally) {
  for detail, count in other.counts {
    edit most = @counts.get_or_insert(detail, 0)
    most = max(most, count)
  }
}

// Leaves out the occurrences that `other` doesn't have.
pub fn Tally.lower_to(edit self, other: Tally) {
  for detail in @counts.keys() { @counts[detail] = min(@counts[detail], other.count(detail)) }
}

pub fn Tally.retain(edit self, is_kept: fn(Str) -> Bool) {
  @counts.retain((detail, _) => is_kept(detail))
}

// Returns the details that this has more often than `other` does.
pub fn Tally.beyond(self, other: Tally) -> List<Text> {
  @counts.filter_map((detail, count) => if count > other.count(detail) {
    copy detail
  } else {
    none
  })
}

fn Tally.count(self, detail: Str) -> Int { @counts.get(detail) else 0 }

fn tally_of(details: Str) -> Tally {
  var tally = Tally.new()
  for detail in details.words() { tally.add(detail) }
  tally
}

test "tallies are merged by their sum, their most or their least" {
  other = tally_of("b c c")
  var sum = tally_of("a b c"), most = tally_of("a b c"), least = tally_of("a b b")
  sum.add_all(other)
  most.raise_to(other)
  least.lower_to(other)
  expect sum == tally_of("a b b c c c") and most == tally_of("a b c c")
  expect least.counts.values() == [0, 1] and most.beyond(tally_of("b c")) == ["a", "c"]
}
