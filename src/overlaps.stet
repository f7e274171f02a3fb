// Finds many needles in one pass over a text, even where they overlap. This is Aho and Corasick's
// automaton. The library's can take a kilobyte for each byte of the needles, which a tip supplies.
import ./matching { Match, Needle }
import ./traced { Span }
import ./word_ends { Bounds, Run }

// Inside it, a needle is known by its position in `needles`. `shorter` leads from each to the
// longest other one that it ends with.
pub type OverlapFinder {
  bounds: Bounds,
  needles: List<Needle>,
  states: List<State> = [State {}],
  steps: Map<Int, Int> = Map(),
  shorter: Map<Int, Int> = Map(),
}

// A state stands for the start of a needle. `fallback` is the state for the longest end of that
// which also starts one, and `needle` is the longest needle that it ends with.
data State { fallback: Int = 0, needle: Int? = none }

data Step { depth: Int, from: Int, symbol: Int, to: Int }

// The symbols are the bytes, and this one for each end of a run.
const word_edge = 256

pub fn OverlapFinder.new(needles: [Needle], bounds: Bounds) -> OverlapFinder {
  require needles.all(needle => not needle.text.is_empty())

  var finder = OverlapFinder { bounds, needles }
  var steps = List<Step>()
  for index, needle in needles {
    var state = 0, depth = 0
    each_symbol(needle.text, bounds, (symbol, _) => {
      next = copy finder.steps.get_or_insert(step_key(state, symbol), finder.states.size)
      if next == finder.states.size {
        finder.states.push(State {})
        steps.push(Step { depth, from: state, symbol, to: next })
      }

      state = next
      depth += 1
    })

    finder.states[state].needle = index
  }

  // A fallback is shallower than its state, so it's ready in time.
  steps.sort_by_int(step => step.depth)
  for step in steps {
    if step.from != 0 { finder.add_fallback(step) }
  }

  finder
}

fn OverlapFinder.add_fallback(edit self, step: Step) {
  fallback = @next(@states[step.from].fallback, step.symbol)
  @states[step.to].fallback = fallback
  ending = @states[fallback].needle else return
  if @states[step.to].needle is some(needle) {
    @shorter[needle] = ending
  } else {
    @states[step.to].needle = ending
  }
}

fn step_key(state: Int, symbol: Int) -> Int { state * (word_edge + 1) + symbol }

// Passes each symbol, and how many bytes have been read with it.
fn each_symbol(text: [u8], bounds: Bounds, visit: fn(Int, Int)) {
  var run = Run.nothing
  for at, byte in text {
    next = bounds.run_at(text, at, run)
    if next != run {
      if run is not :nothing { visit(word_edge, at) }
      if next is not :nothing { visit(word_edge, at) }
      run = next
    }

    visit(byte, at + 1)
  }

  if run is not :nothing { visit(word_edge, text.size) }
}

fn OverlapFinder.next(self, from: Int, symbol: Int) -> Int {
  var state = from
  loop {
    if @steps.get(step_key(state, symbol)) is some(next) { return next }
    if state == 0 { return 0 }
    state = @states[state].fallback
  }
}

// Returns the longest match that ends at each position, in order. Any other is inside one of them.
pub fn OverlapFinder.longest_matches(self, text: Str) -> List<Match<Int>> {
  @longest_where(text, _ => true)
}

// Returns the longest match that ends at each position and is wanted, in order.
pub fn OverlapFinder.longest_where(
  self,
  text: Str,
  is_wanted: fn(Match<Int>) -> Bool,
) -> List<Match<Int>> {
  var wanted = List<Match<Int>>()
  @each_ending(text, (longest, end) => {
    var next: Int? = longest
    while next is some(needle) and not is_wanted(@match_of(needle, end)) {
      next = @shorter.get(needle)
    }

    if next is some(needle) { wanted.push(@match_of(needle, end)) }
  })

  wanted
}

// Passes each match, however many end together. A list of them could be far larger than the text.
pub fn OverlapFinder.each_match(self, text: Str, visit: fn(Match<Int>)) {
  @each_ending(text, (longest, end) => {
    var next: Int? = longest
    while next is some(needle) {
      visit(@match_of(needle, end))
      next = @shorter.get(needle)
    }
  })
}

// Passes the longest needle that ends at each position, and that position.
fn OverlapFinder.each_ending(self, text: Str, visit: fn(Int, Int)) {
  if @needles.is_empty() { return }

  var state = 0
  each_symbol(text, @bounds, (symbol, end) => {
    state = @next(state, symbol)
    if @states[state].needle is some(needle) { visit(needle, end) }
  })
}

fn OverlapFinder.match_of(self, position: Int, end: Int) -> Match<Int> {
  needle = @needles[position]
  Match { span: Span { start: end - needle.text.size, end }, value: needle.key }
}
