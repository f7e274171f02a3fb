// Finds many terms in one pass over a text, even where they overlap. This is Aho and Corasick's
// automaton. The library's can take a kilobyte for each byte of the terms, which a tip supplies.
import ./finder { Match }

// With `needs_whole_word`, a term can't begin or end inside a run of ASCII letters.
pub type OverlapFinder {
  needs_whole_word: Bool,
  sizes: List<Size>,
  states: List<State> = [State {}],
  steps: Map<Int, Int> = Map(),
  shorter: Map<Int, Int> = Map(),
}

// A state stands for the start of a term. `fallback` is the state for the longest end of that which
// also starts one, and `term` is the longest term that it ends with.
data State { fallback: Int = 0, term: Int? = none }

data Step { depth: Int, from: Int, symbol: Int, to: Int }

// The symbols are the bytes, and this one for each end of a run of letters.
const word_edge = 256

pub fn OverlapFinder.new(terms: [Text], needs_whole_word: Bool) -> OverlapFinder {
  require terms.all(term => not term.is_empty())

  var finder = OverlapFinder { needs_whole_word, sizes: terms.map(term => term.size) }
  var steps = List<Step>()
  for index, term in terms {
    var state = 0, depth = 0
    each_symbol(term, needs_whole_word, (symbol, _) => {
      next = copy finder.steps.get_or_insert(key(state, symbol), finder.states.size)
      if next == finder.states.size {
        finder.states.push(State {})
        steps.push(Step { depth, from: state, symbol, to: next })
      }

      state = next
      depth += 1
    })

    finder.states[state].term = index
  }

  // A fallback is shallower than its state, so it's ready in time.
  steps.sort_by_int(step => step.depth)
  for step in steps {
    if step.from != 0 { finder.add_fallback(step) }
  }

  finder
}

fn OverlapFinder.add_fallback(edit self, step: Step) {
  fallback = @next(@states[step.from].fallback, step.symbol)
  @states[step.to].fallback = fallback
  ending = @states[fallback].term else return
  if @states[step.to].term is some(term) {
    @shorter[term] = ending
  } else {
    @states[step.to].term = ending
  }
}

fn key(state: Int, symbol: Int) -> Int { state * (word_edge + 1) + symbol }

// Passes each symbol, and how many bytes have been read with it.
fn each_symbol(text: [u8], has_word_edges: Bool, visit: fn(Int, Int)) {
  var is_in_word = false
  for at, byte in text {
    if has_word_edges and byte.is_letter() != is_in_word {
      is_in_word = not is_in_word
      visit(word_edge, at)
    }

    visit(byte, at + 1)
  }

  if is_in_word { visit(word_edge, text.size) }
}

fn OverlapFinder.next(self, from: Int, symbol: Int) -> Int {
  var state = from
  loop {
    if @steps.get(key(state, symbol)) is some(next) { return next }
    if state == 0 { return 0 }
    state = @states[state].fallback
  }
}

// Returns the longest match that ends at each position, in order. Any other is inside one of them.
pub fn OverlapFinder.longest_matches(self, text: Str) -> List<Match> {
  var found = List<Match>(), state = 0
  if @sizes.is_empty() { return found }

  each_symbol(text, @needs_whole_word, (symbol, end) => {
    state = @next(state, symbol)
    if @states[state].term is some(term) {
      found.push(Match { start: end - @sizes[term], end, term })
    }
  })

  found
}

// Passes each match, however many end together.
pub fn OverlapFinder.each_match(self, text: Str, visit: fn(Match)) {
  for found in @longest_matches(text) {
    var next: Int? = found.term
    while next is some(term) {
      visit(Match { start: found.end - @sizes[term], end: found.end, term })
      next = @shorter.get(term)
    }
  }
}
