// Tells which details a text has across lines or tags. The search's readings aren't traced to the
// source, so it goes by counting: a detail is split if the whole text has it more often than its
// pieces do.
import ./counting { Counter }
import ./findings { Source }
import ./quotes
import ./spelling { Markup }
import ./tally { Tally }

// `on_lines` is the total of the text's lines. A detail may be returned more than once.
pub fn find(
  text: Str,
  markup: Markup,
  source: Source,
  take on_lines: Tally,
  edit counter: Counter,
) -> List<Text> {
  var split = List<Text>()

  // The source has the line breaks that aren't shown, such as one in a comment.
  if spelling.hides_line_break(text, markup) {
    split += counter.in_text(text, source).beyond(on_lines)
  }

  // Some programs take "> > " for the quote marks of flowed text, though RFC 3676 doesn't.
  if markup is :soft_breaks and quotes.has_loose_marks(text) {
    split += counter.in_text(spelling.without_soft_breaks(text, :loose), source).beyond(on_lines)
  }

  // What's in a link or a comment isn't shown, so it mustn't be taken for one that is.
  if markup is :html and not on_lines.counts.is_empty() {
    on_lines.lower_to(counter.in_text(spelling.between_tags(text), source))
  }

  split + counter.in_display(text, markup, source).beyond(on_lines)
}
