// What the finders look for, and what they return.
import ./traced { Span }

// A text to look for. A match of it has `key` as its value, so that the caller can tell what it is.
pub data Needle { text: Text, key: Int }

// Where a text has something, and what that is: a needle's key, or the address or number that
// was read there.
pub data Match<T> { span: Span, value: T }

// Returns a needle for each text, whose key is its position in the list.
pub fn needles(texts: [Text]) -> List<Needle> {
  List.filled_by(texts.size, key => Needle { text: texts[key], key })
}
