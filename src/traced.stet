// A text that was made from another in several steps, and knows where each piece came from.

pub data Span { start: Int, end: Int }

pub fn Span.size(self) -> Int { @end - @start }

// Returns this piece of `text`.
pub fn Span.within(self, text: Str) -> Str { text[@start..@end] }

pub type Traced { pub readonly text: Text, steps: List<Frozen<List<Change>>> = [] }

// What a step replaced, and with what. The bytes between its changes were copied.
data Change { before: Span, after: Span }

pub fn Traced.of(source: Str) -> Traced { Traced { text: source } }

pub fn Traced.lower_ascii(self) -> Traced { Traced { text: @text.lower_ascii(), steps: @steps } }

// Returns where a piece of the text was in the source. That includes all of anything that was
// replaced as a whole, such as an entity, but nothing that was removed from either side of it.
pub fn Traced.source_span(self, span: Span) -> Span {
  var start = span.start, end = span.end
  for _, changes in reverse @steps {
    start = start_before(changes, start)
    end = end_before(changes, end)
  }

  Span { start, end }
}

pub fn Traced.source_offset(self, at: Int) -> Int {
  var start = at
  for _, changes in reverse @steps { start = start_before(changes, start) }
  start
}

// Returns where a place in the source is in the text, unless it's inside something that was
// replaced as a whole.
pub fn Traced.offset_of(self, in_source: Int) -> Int? {
  var at = in_source
  for changes in @steps { at = try offset_after(changes, at) }
  if @text.is_boundary(at) { at } else { none }
}

fn offset_after(changes: [Change], at: Int) -> Int? {
  count = changes.partition_point(change => change.before.start < at)
  last = changes[..count].last() else return at
  if at < last.before.end { none } else { last.after.end + at - last.before.end }
}

fn start_before(changes: [Change], at: Int) -> Int {
  count = changes.partition_point(change => change.after.start <= at)
  last = changes[..count].last() else return at
  if at < last.after.end { last.before.start } else { last.before.end + at - last.after.end }
}

fn end_before(changes: [Change], at: Int) -> Int {
  count = changes.partition_point(change => change.after.start < at)
  last = changes[..count].last() else return at
  last.before.end + max(at - last.after.end, 0)
}

// Takes a step that replaces runs of bytes. One may begin at any byte of `first`, and goes on
// through those of `rest`. `replacement` is given where it would begin, and returns none to leave
// that byte.
pub fn Traced.replace_runs(
  self,
  first: AsciiSet,
  rest: AsciiSet,
  replacement: fn(Int) -> Str?,
) -> Traced {
  var out = Rewriter(self), at = 0
  while @text[at..].find_in(first) is some(distance) {
    start = at + distance
    at = start + 1
    text = replacement(start) else continue
    at = @text.skip(at, rest)
    out.replace(start, at, text)
  }

  out.finish()
}

// Takes one more step, from the start of a text to its end.
pub type Rewriter {
  source: read Traced,
  copied: Int = 0,
  text: Text = "",
  changes: List<Change> = [],
}

pub fn Rewriter.new(source: Traced) -> Rewriter { Rewriter { source } }

pub fn Rewriter.replace(edit self, start: Int, end: Int, replacement: Str) {
  @text.add(@source.text[@copied..start])
  after = Span { start: @text.size, end: @text.size + replacement.size }
  @text.add(replacement)
  @copied = end

  // One character in the same number of bytes moves nothing, and a text may have millions.
  if replacement.size != end - start or replacement.char_count() > 1 {
    @changes.push(Change { before: Span { start, end }, after })
  }
}

// How long the new text is, up to the end of the last replacement.
pub fn Rewriter.size(self) -> Size { @text.size }

pub fn Rewriter.finish(take self) -> Traced {
  @text.add(@source.text[@copied..])
  Traced { text: take @text, steps: @source.steps + [Frozen.of(take @changes)] }
}

test "a run that's replaced is traced as a whole, and one that's removed is left out" {
  source = "a, b,, c,d"
  traced = Traced.of(source).replace_runs(",", ascii_set(", "), at => match at {
    1 => ""
    4 => "+"
    else => none
  })

  expect traced.text == "ab+c,d"
  expect traced.source_span(Span { start: 1, end: 3 }).within(source) == "b,, "
}
