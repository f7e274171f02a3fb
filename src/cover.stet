// Tells whether a piece of a text is inside any of many others.
import ./traced { Span }

// The spans are in order, and none is inside another.
pub type Cover { spans: List<Span> }

pub fn Cover.new(take spans: List<Span>) -> Cover {
  spans.sort_by(span => (span.start, -span.end))
  var outer = List<Span>()
  for span in spans {
    if not (outer.last() is some(last) and span.end <= last.end) { outer.push(span) }
  }

  Cover { spans: outer }
}

// Returns a span that has all of `inner`. That's only `inner` itself if no longer one has it.
pub fn Cover.around(self, inner: Span) -> Span? {
  last = try @spans[..@spans.partition_point(span => span.start <= inner.start)].last()
  if inner.end <= last.end { last } else { none }
}

fn span_of(ends: (u8, u8)) -> Span { Span { start: ends.0 % 8, end: ends.0 % 8 + ends.1 % 8 } }

test "a span is found just if one has the piece" (drawn: List<(u8, u8)>, piece: (u8, u8)) {
  (spans, inner) = (drawn.map(ends => span_of(ends)), span_of(piece))
  around = spans.filter(span => span.start <= inner.start and inner.end <= span.end)
  if Cover.new(spans).around(inner) is some(found) {
    expect around.has(found) and (found != inner or around.all(span => span == inner))
  } else {
    expect around.is_empty()
  }
}
