// What `spelling.displayed` makes of a subject or a body, traced to its source.
import html
import ./quotes { Flowed, ShownLine }
import ./spelling { Markup }
import ./tags
import ./traced { Rewriter, Span, Traced }
import ./tracing

// `markup` has the pieces of the source that aren't shown, such as tags. `standard` has those
// pieces of the tags that HTML itself defines. `link_ends` has where each piece of markup with an
// </a> in it begins.
pub data Display {
  shown: Traced,
  markup: List<Span>,
  standard: List<Span> = [],
  link_ends: List<Int> = [],
}

// Returns each way in which a mail program may show the source, other than as it is.
pub fn all_of(source: Str, markup: Markup) -> List<Display> {
  match markup {
    :plain => []
    :soft_breaks if quotes.has_loose_marks(source) => [
      of_soft_breaks(source, :strict),
      of_soft_breaks(source, :loose),
    ]
    :soft_breaks => [of_soft_breaks(source, :strict)]
    :html => [of_html(source)]
    :folded_lines => panic("only an attachment has folded lines")
  }
}

pub fn of_soft_breaks(text: Str, flowed: Flowed) -> Display {
  source = Traced.of(text)
  var out = Rewriter(source), markup = List<Span>(), start = 0
  for line in text.split('\n') {
    end = start + line.size
    visible = if start == 0 { line.trim_prefix("\u{feff}") } else { line }
    unquoted = flowed.unquoted(visible)
    markup.push(Span { start, end: end - unquoted.size })
    if unquoted.ends_with(" ") {
      markup.push(Span { start: end - 1, end: min(end + 1, text.size) })
    }

    start = end + 1
  }

  for span in markup { out.replace(span.start, span.end, "") }
  Display { shown: out.finish(), markup }
}

pub fn of_html(text: Str) -> Display {
  // The tokenizer would change these, but the reader leaves none in a body.
  require not text.has('\0'), not text.has('\r')

  source = Traced.of(text)
  var out = Rewriter(source), markup = List<Span>(), tokens = html.tokenizer(text), hidden_from = 0
  var start = tokens.position, gap = "", standard = List<Span>(), line = ShownLine {}
  var link_ends = List<Int>()
  while tokens.next() is some(token) {
    if token is :text(shown) {
      span = shown_part(text, Span { start, end: tokens.position }, shown)
      markup.push(Span { start: hidden_from, end: span.start })
      if line.add(shown) { gap = "\n" }
      out.replace(hidden_from, span.start, gap)
      if text[span.start..span.end] != shown {
        tracing.decode_entities(text[..span.end], from: span.start, :for_details, edit out)
      }

      hidden_from = span.end
      gap = ""
    }

    if spelling.ends_line(token) {
      if gap.is_empty() { gap.push_char(spelling.gap_after(line)) }
      line = ShownLine {}
    }

    if spelling.ends_link(token) { link_ends.push(hidden_from) }
    if token is :start(_) | :end(_) {
      tags.add_standard(text, Span { start, end: tokens.position }, edit standard)
    }

    start = tokens.position
  }

  markup.push(Span { start: hidden_from, end: text.size })
  out.replace(hidden_from, text.size, "")
  Display { shown: out.finish(), markup, standard, link_ends }
}

// The tokenizer takes an empty end tag, or the marks around CDATA, along with the text.
fn shown_part(text: Str, token: Span, shown: Str) -> Span {
  written = text[token.start..token.end]
  if written == shown or html.unescape(written) == shown { return token }

  var start = token.start
  while text[start..token.end].starts_with("</>") { start += "</>".size }
  if not text[start..token.end].starts_with("<![CDATA[") { return Span { start, end: token.end } }

  start += "<![CDATA[".size
  Span { start, end: start + shown.size }
}
