// Finds where subjects and text have a name, an ID or a location. mentions.stet then judges which
// of those are mentions.
import ./clean { Message, Part }
import ./finder { Finder }
import ./findings { Source }
import ./longer_names { LongerNames }
import ./matching
import ./removed { Removed }
import ./spelling { Markup }
import ./traced { Span, Traced }
import ./tracing

// The `spans` are in `unescaped`, in order.
pub data Candidates { unescaped: Traced, spans: List<Span> }

// Returns the candidates of each subject or text that has any of `needles`, by its place.
pub fn find_all(
  message: Message,
  needles: [Text],
  removed: Removed,
) -> Map<(Text, Source), Candidates> {
  var finder = Finder.new(matching.needles(needles)), by_text = Map<(Text, Source), Candidates>()
  each_text(message, (text, markup, place, source) => {
    var unescaped = Traced.of(text)
    if markup is :html { unescaped = tracing.unescaped(unescaped, :for_mentions) }

    spans = finder.matches(unescaped.text).map(found => found.span)
    if not spans.is_empty() { by_text[(place, source)] = Candidates { unescaped, spans } }
  })

  // The longer names take long to prepare if there are thousands.
  if by_text.is_empty() { return by_text }

  ids = removed.ids.by_original().keys().filter(id => id.has('@'))
  longer_names = LongerNames.new(removed.file_names.originals() + ids)
  each_text(message, (text, markup, place, source) => {
    if edit by_text.get((place, source)) is some(found) {
      found.keep_whole(text, markup, longer_names)
    }
  })

  by_text
}

// Leaves out each name or ID that's only part of a longer one, as after a line break in that.
fn Candidates.keep_whole(edit self, text: Str, markup: Markup, longer_names: LongerNames) {
  if not @spans.any(span => longer_names.is_inside_one(span.within(@unescaped.text))) { return }

  longer = longer_names.find_in(text, markup)
  @spans.retain(span => {
    written = @unescaped.source_span(span)
    (longer.around(written) else written) == written
  })
}

fn each_text(message: Message, visit: fn(Str, Markup, Str, Source)) {
  if message.subject is some(subject) { visit(subject, :plain, message.body.place, :subject) }
  each_text_in(message.body, visit)
}

fn each_text_in(part: Part, visit: fn(Str, Markup, Str, Source)) {
  match part.content {
    :text(body) => visit(body.text, spelling.markup_of(body.format), part.place, :body)
    :multipart(group) => for inner in group.parts { each_text_in(inner, visit) }
    :forwarded(message) => each_text(message, visit)
    :file(_) | :withheld(_) => {}
  }
}
