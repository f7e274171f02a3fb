// Finds many terms in one pass over a text, even where they overlap. This is Aho and Corasick's
// automaton. The library's can take a kilobyte for each byte of the terms, which a tip supplies.
import ./finder { Match }
import ./runs { Run }

// What a term can't begin or end inside: nothing, a run of ASCII letters, or any word or number.
pub type Bounds = anywhere | ascii_words | words

pub type OverlapFinder {
  bounds: Bounds,
  sizes: List<Size>,
  states: List<State> = [State {}],
  steps: Map<Int, Int> = Map(),
  shorter: Map<Int, Int> = Map(),
}

// A state stands for the start of a term. `fallback` is the state for the longest end of that which
// also starts one, and `term` is the longest term that it ends with.
data State { fallback: Int = 0, term: Int? = none }

data Step { depth: Int, from: Int, symbol: Int, to: Int }

// The symbols are the bytes, and this one for each end of a run.
const word_edge = 256

pub fn OverlapFinder.new(terms: [Text], bounds: Bounds) -> OverlapFinder {
  require terms.all(term => not term.is_empty())

  var finder = OverlapFinder { bounds, sizes: terms.map(term => term.size) }
  var steps = List<Step>()
  for index, term in terms {
    var state = 0, depth = 0
    each_symbol(term, bounds, (symbol, _) => {
      next = copy finder.steps.get_or_insert(key(state, symbol), finder.states.size)
      if next == finder.states.size {
        finder.states.push(State {})
        steps.push(Step { depth, from: state, symbol, to: next })
      }

      state = next
      depth += 1
    })

    finder.states[state].term = index
  }

  // A fallback is shallower than its state, so it's ready in time.
  steps.sort_by_int(step => step.depth)
  for step in steps {
    if step.from != 0 { finder.add_fallback(step) }
  }

  finder
}

fn OverlapFinder.add_fallback(edit self, step: Step) {
  fallback = @next(@states[step.from].fallback, step.symbol)
  @states[step.to].fallback = fallback
  ending = @states[fallback].term else return
  if @states[step.to].term is some(term) {
    @shorter[term] = ending
  } else {
    @states[step.to].term = ending
  }
}

fn key(state: Int, symbol: Int) -> Int { state * (word_edge + 1) + symbol }

// Passes each symbol, and how many bytes have been read with it.
fn each_symbol(text: [u8], bounds: Bounds, visit: fn(Int, Int)) {
  var run = Run.nothing
  for at, byte in text {
    next: Run = match bounds {
      :anywhere => :nothing
      :ascii_words => if byte.is_letter() { :letters } else { :nothing }
      :words => if text.decode_char(at) is some((char, _)) { run.after(char) } else { run }
    }

    if next != run {
      if run is not :nothing { visit(word_edge, at) }
      if next is not :nothing { visit(word_edge, at) }
      run = next
    }

    visit(byte, at + 1)
  }

  if run is not :nothing { visit(word_edge, text.size) }
}

fn OverlapFinder.next(self, from: Int, symbol: Int) -> Int {
  var state = from
  loop {
    if @steps.get(key(state, symbol)) is some(next) { return next }
    if state == 0 { return 0 }
    state = @states[state].fallback
  }
}

// Returns the longest match that ends at each position, in order. Any other is inside one of them.
pub fn OverlapFinder.longest_matches(self, text: Str) -> List<Match> {
  var found = List<Match>(), state = 0
  if @sizes.is_empty() { return found }

  each_symbol(text, @bounds, (symbol, end) => {
    state = @next(state, symbol)
    if @states[state].term is some(term) {
      found.push(Match { start: end - @sizes[term], end, term })
    }
  })

  found
}

// Returns the longest match that ends at each position and is wanted, in order.
pub fn OverlapFinder.longest_where(self, text: Str, is_wanted: fn(Match) -> Bool) -> List<Match> {
  var wanted = List<Match>()
  for longest in @longest_matches(text) {
    var next: Match? = longest
    while next is some(found) and not is_wanted(found) { next = @next_shorter(found) }
    if next is some(found) { wanted.push(found) }
  }

  wanted
}

// Passes each match, however many end together.
pub fn OverlapFinder.each_match(self, text: Str, visit: fn(Match)) {
  for longest in @longest_matches(text) {
    var next: Match? = longest
    while next is some(found) {
      visit(found)
      next = @next_shorter(found)
    }
  }
}

fn OverlapFinder.next_shorter(self, found: Match) -> Match? {
  term = try @shorter.get(found.term)
  Match { start: found.end - @sizes[term], end: found.end, term }
}
