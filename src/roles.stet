// Tells which bytes of a text may go with a detail, and keeps track of those that have gone.
import ./display { Display }
import ./placeholders
import ./traced { Span, Traced }
import ./tracing

// What a byte of the source is. One that's `fixed` stays, whatever detail it's in. One of a
// `standard` tag or attribute only goes with a detail that's more than that.
type Role = text | markup | standard | fixed | cut

// Where a detail was found: in the source as it is, or in what a mail program shows of it.
pub type View = source | shown

// A quote mark can have any role, since a tag's ">" may begin a line too.
pub type Roles { source: Str, roles: List<Role>, is_quote_mark: List<Bool> }

const blanks = ascii_set(" \t")

// `pages` are the displays of the source, and `new_names` are where it has the names and IDs that
// replaced its mentions.
pub fn Roles.new(source: Str, pages: [Display], new_names: [Span]) -> Roles {
  var roles = Roles {
    source,
    roles: List.filled(source.size, Role.text),
    is_quote_mark: List.filled(source.size, false),
  }

  roles.mark_quotes(Traced.of(source))
  for page in pages {
    for span in page.markup { roles.mark(span, :markup) }
    for span in page.standard { roles.mark(span, :standard) }
    roles.mark_quotes(page.shown)
  }

  for span in new_names { roles.mark(span, :fixed) }
  for found in placeholders.matches(source) { roles.mark(found.span, :fixed) }
  for at in source.bytes.find_all_bytes("\n") { roles.mark(line_break(source, at), :fixed) }
  roles
}

// The spaces around a break are an indent, or are what makes the break a soft one.
fn line_break(source: [u8], at: Int) -> Span {
  Span { start: source[..at].trim_end_chars(blanks).size, end: source.skip(at + 1, blanks) }
}

fn Roles.mark(edit self, span: Span, role: Role) { @roles[span.start..span.end].fill(role) }

// The tags between the marks that are shown are left out, since they may have details of their own.
fn Roles.mark_quotes(edit self, view: Traced) {
  for span in tracing.quote_marks(view) {
    for at in span.start..span.end {
      if @roles[at] is :text { @is_quote_mark[at] = true }
    }
  }
}

// Cuts the bytes of `span` that may go. Returns where the first was, if any, and whether tags or
// line breaks were between them.
pub fn Roles.cut(edit self, span: Span, view: View) -> (Int, Bool)? {
  if @is_untouchable(span) { return none }

  var first: Int? = none, is_split = false
  for at in span.start..span.end {
    is_between_pieces = @source[at] == '\n'
      or (is_split and @is_quote_mark[at])
      or (view is :shown and @roles[at] is :markup | :standard)
    if is_between_pieces { is_split = true }
    if is_between_pieces or @roles[at] is :fixed | :cut { continue }
    @roles[at] = :cut
    if first is none { first = at }
  }

  (try first, is_split)
}

fn Roles.is_untouchable(self, span: Span) -> Bool {
  for at in span.start..span.end {
    if @roles[at] is :text | :markup and not blanks.has(@source[at]) { return false }
  }

  true
}

// Returns each run of bytes that have been cut, in order.
pub fn Roles.cut_spans(self) -> List<Span> {
  var spans = List<Span>(), at = 0
  while @roles[at..].find(:cut) is some(distance) {
    start = at + distance
    at = start + (@roles[start..].find_where(role => role is not :cut) else @roles.size - start)
    spans.push(Span { start, end: at })
  }

  spans
}
