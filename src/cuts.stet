// Decides which bytes of a text go with its details, and where the placeholders come.
import ./display { Display }
import ./naming { Naming }
import ./pieces { Pieces }
import ./roles { Roles, View }
import ./spelling { Markup }
import ./spots { Locator, Spot }
import ./traced { Rewriter, Span, Traced }
import ./tracing

// The placeholders of `details` come at the offset `at`. `is_split` says that tags or line breaks
// were between the pieces.
pub data Cut { at: Int, details: List<Int>, is_split: Bool }

// `gone` has the bytes that go, and each cut is at one of them. Both are in order.
pub type Plan { gone: List<Span>, pub readonly cuts: List<Cut> }

// A spot that's to be redacted. Its bytes before `from` go with another that overlaps it.
data Chosen { spot: Spot, view: View, from: Int }

// `new_names` are where the text has the names and IDs that replaced its mentions.
pub fn Plan.new(
  source: Str,
  markup: Markup,
  new_names: [Span],
  naming: Naming,
  edit locator: Locator,
) -> Plan {
  if new_names.all(span => naming.numbered(span.within(source)) is none) {
    return plan_as_written(source, markup, new_names, edit locator)
  }

  // A chosen name mustn't change what goes beside it, so the plan is made with the numbered ones.
  (numbered, numbered_names) = with_numbered_names(source, new_names, naming)
  plan_as_written(numbered.text, markup, numbered_names, edit locator).traced_back(numbered)
}

// Returns the text as it would be without --name, and where its new names are then.
fn with_numbered_names(source: Str, new_names: [Span], naming: Naming) -> (Traced, List<Span>) {
  named = Traced.of(source)
  var out = Rewriter(named), spans = List<Span>()
  for span in new_names {
    written = span.within(source)
    text = naming.numbered(written)?.text() else "{written}"
    out.replace(span.start, span.end, text)
    spans.push(Span { start: out.size() - text.size, end: out.size() })
  }

  (out.finish(), spans)
}

// Returns a plan that cuts the same bytes from the source of the text that this one is for.
fn Plan.traced_back(take self, text: Traced) -> Plan {
  for edit span in @gone { span = text.source_span(span) }
  for edit cut in @cuts { cut.at = text.source_offset(cut.at) }
  self
}

fn plan_as_written(source: Str, markup: Markup, new_names: [Span], edit locator: Locator) -> Plan {
  pages = display.all_of(source, markup)
  var roles = Roles.new(source, pages, new_names), cuts = List<Cut>()
  for chosen in take choose_spots(source, pages, edit locator) {
    span = Span { start: chosen.from, end: chosen.spot.span.end }
    (at, is_split) = roles.cut(span, chosen.view) else continue
    cuts.push(Cut { at, details: chosen.spot.details, is_split })
  }

  cuts.sort_by_int(cut => cut.at)
  Plan { gone: roles.cut_spans(), cuts }
}

// Returns the spots that are to be redacted, in order.
fn choose_spots(source: Str, pages: [Display], edit locator: Locator) -> List<Chosen> {
  readings = tracing.readings(Traced.of(source))
  in_source = locator.spots_in(readings)
  decoded = last_of(readings)

  var in_pages = List<Spot>(), shown = List<Traced>()
  for page in pages {
    of_page = tracing.readings(page.shown)
    in_pages += locator.spots_in(of_page, page.link_ends)
    shown.push(last_of(of_page))
  }

  // A detail that's shown leaves the tags between its pieces, which may have details of their own.
  // So a spot only stands for those inside it that are in the same view.
  pieces = Pieces.new(source, decoded, shown)
  var chosen = outermost(in_source, :source, pieces) + outermost(in_pages, :shown, pieces)
  chosen.sort_by(each => rank(each.spot))
  chosen
}

fn last_of(take readings: List<Traced>) -> Traced {
  readings.pop() else panic("a text has at least one reading")
}

// Leaves out the spots that are only pieces of something longer, and those inside one that's
// chosen.
fn outermost(take spots: List<Spot>, view: View, pieces: Pieces) -> List<Chosen> {
  spots.sort_by(spot => rank(spot))
  var chosen = List<Chosen>(), reach = 0
  for spot in take spots {
    span = spot.span
    if span.end <= reach or pieces.has(span, spot.is_word) { continue }
    chosen.push(Chosen { spot, view, from: max(span.start, reach) })
    reach = span.end
  }

  chosen
}

// A longer spot comes before those inside it. Of two in one place, a known detail comes first.
fn rank(spot: Spot) -> (Int, Int, Bool) { (spot.span.start, -spot.span.end, spot.is_other_address) }

// Returns the source without what's cut, and with `placeholder` of each detail in its place.
pub fn Plan.applied(self, source: Str, placeholder: fn(Int) -> Text) -> Text {
  var out = "", copied = 0, next = 0
  for span in @gone {
    out.add(source[copied..span.start])
    while @cuts.get(next) is some(cut) and cut.at < span.end {
      for detail in cut.details { out.add(placeholder(detail)) }
      next += 1
    }

    copied = span.end
  }

  out.add(source[copied..])
  out
}
