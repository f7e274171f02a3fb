// Decides which bytes of a text go with its details, and where the placeholders come.
import ./display
import ./naming { Naming }
import ./pieces { Pieces }
import ./placeholders
import ./spelling { Markup }
import ./spots { Locator, Spot }
import ./traced { Rewriter, Span, Traced }
import ./tracing

// What a byte of the source is. One that's `fixed` stays, whatever detail it's in. One of a
// `standard` tag or attribute only goes with a detail that's more than that.
type Role = text | markup | standard | fixed | cut

// Where a detail was found: in the source as it is, or in what a mail program shows of it.
type View = source | shown

// The placeholders of `details` come at the offset `at`. `is_split` says that tags or line breaks
// were between the pieces.
pub data Cut { at: Int, details: List<Int>, is_split: Bool }

// `cuts` are in order. A quote mark can have any role, since a tag's ">" may begin a line too.
pub type Plan { roles: List<Role>, is_quote_mark: List<Bool>, pub readonly cuts: List<Cut> = [] }

const blanks = ascii_set(" \t")

// `new_names` are where the text has the names and IDs that replaced its mentions.
pub fn Plan.new(
  source: Str,
  markup: Markup,
  new_names: [Span],
  naming: Naming,
  edit locator: Locator,
) -> Plan {
  if new_names.all(span => naming.numbered(source[span.start..span.end]) is none) {
    return Plan.of(source, markup, new_names, edit locator)
  }

  // A chosen name mustn't change what goes beside it, so the plan is made with the numbered ones.
  named = Traced.of(source)
  var out = Rewriter(named), spans = List<Span>()
  for span in new_names {
    written = source[span.start..span.end]
    text = naming.numbered(written)?.text() else "{written}"
    out.replace(span.start, span.end, text)
    spans.push(Span { start: out.size() - text.size, end: out.size() })
  }

  numbered = out.finish()
  Plan.of(numbered.text, markup, spans, edit locator).traced_back(numbered, source.size)
}

// Returns a plan that cuts the same bytes from the source of the text that this one is for.
fn Plan.traced_back(take self, text: Traced, source_size: Size) -> Plan {
  var roles = List.filled(source_size, Role.text)
  for at, role in @roles {
    if role is :cut { roles[text.source_offset(at)] = :cut }
  }

  for edit cut in @cuts { cut.at = text.source_offset(cut.at) }
  Plan { roles, is_quote_mark: [], cuts: take @cuts }
}

fn Plan.of(source: Str, markup: Markup, new_names: [Span], edit locator: Locator) -> Plan {
  var plan = Plan {
    roles: List.filled(source.size, Role.text),
    is_quote_mark: List.filled(source.size, false),
  }

  readings = tracing.readings(Traced.of(source))
  var spots = locator.spots_in(readings).map(spot => (spot, View.source))
  decoded = last_of(readings)
  var shown = List<Traced>()
  plan.mark_quotes(Traced.of(source))
  for page in display.all_of(source, markup) {
    for span in page.markup { plan.mark(span, :markup) }
    for span in page.standard { plan.mark(span, :standard) }
    of_page = tracing.readings(page.shown)
    for spot in locator.spots_in(of_page, page.link_ends) { spots.push((spot, :shown)) }
    shown.push(last_of(of_page))
    plan.mark_quotes(page.shown)
  }

  for span in new_names { plan.mark(span, :fixed) }
  for found in placeholders.matches(source) { plan.mark(found.span, :fixed) }
  for at in source.bytes.find_all_bytes("\n") { plan.mark(line_break(source, at), :fixed) }

  // A longer detail comes before those inside it, which then have nothing left to cut. But one
  // that's shown leaves the tags between its pieces, which may have details of their own.
  spots.sort_by(((spot, _)) => (spot.span.start, -spot.span.end, spot.is_other_address))
  pieces = Pieces.new(source, decoded, shown)
  var reach = [0; 2]
  for (spot, view) in spots {
    edit done = reach[Int(view)]
    if spot.span.end <= done or pieces.has(spot.span, spot.is_word) { continue }
    plan.add_cut(source, spot, view, from: max(spot.span.start, done))
    done = spot.span.end
  }

  plan.cuts.sort_by_int(cut => cut.at)
  plan
}

fn last_of(take readings: List<Traced>) -> Traced {
  readings.pop() else panic("a text has at least one reading")
}

// The spaces around a break are an indent, or are what makes the break a soft one.
fn line_break(source: [u8], at: Int) -> Span {
  Span { start: source[..at].trim_end_chars(blanks).size, end: source.skip(at + 1, blanks) }
}

fn Plan.mark(edit self, span: Span, role: Role) { @roles[span.start..span.end].fill(role) }

// The tags between the marks that are shown are left out, since they may have details of their own.
fn Plan.mark_quotes(edit self, view: Traced) {
  for span in tracing.quote_marks(view) {
    for at in span.start..span.end {
      if @roles[at] is :text { @is_quote_mark[at] = true }
    }
  }
}

// The bytes before `from` have been dealt with, as part of a spot that overlaps this one.
fn Plan.add_cut(edit self, source: [u8], spot: Spot, view: View, from: Int) {
  if is_untouchable(source[from..spot.span.end], @roles[from..spot.span.end]) { return }

  var first: Int? = none, is_split = false
  for at in from..spot.span.end {
    is_between_pieces = source[at] == '\n'
      or (is_split and @is_quote_mark[at])
      or (view is :shown and @roles[at] is :markup | :standard)
    if is_between_pieces { is_split = true }
    if is_between_pieces or @roles[at] is :fixed | :cut { continue }
    @roles[at] = :cut
    if first is none { first = at }
  }

  if first is some(at) { @cuts.push(Cut { at, details: spot.details, is_split }) }
}

fn is_untouchable(bytes: [u8], roles: [Role]) -> Bool {
  for at, role in roles {
    if role is :text | :markup and not blanks.has(bytes[at]) { return false }
  }

  true
}

// Returns the source without what's cut, and with `placeholder` of each detail in its place.
pub fn Plan.applied(self, source: Str, placeholder: fn(Int) -> Text) -> Text {
  var out = "", copied = 0
  for cut in @cuts {
    @add_uncut(source, Span { start: copied, end: cut.at }, edit out)
    for detail in cut.details { out.add(placeholder(detail)) }
    copied = cut.at
  }

  @add_uncut(source, Span { start: copied, end: source.size }, edit out)
  out
}

fn Plan.add_uncut(self, source: Str, span: Span, edit out: Text) {
  var at = span.start
  for run in @roles[span.start..span.end].chunks_by(role => role == :cut) {
    if run[0] != :cut { out.add(source[at..at + run.size]) }
    at += run.size
  }
}
