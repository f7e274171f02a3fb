// Tells where a reader sees a letter run on from a letter, or a digit from a digit.
import unicode

pub type Run = nothing | letters | digits

// Returns what `char` is part of, where it follows this run. An accent goes with its letter.
pub fn Run.after(self, char: Char) -> Run {
  if is_accent(char) { return self }
  if unicode.is_digit(char) { return :digits }
  if unicode.is_letter(char) and not is_unspaced_letter(char) { :letters } else { :nothing }
}

// Whether one word or number is on both sides of `at`.
pub fn crosses(text: Str, at: Int) -> Bool {
  (next, _) = text.decode_char(at) else return false
  (bare, _) = unicode.split_suffix_where(text[..at], char => is_accent(char))
  last = bare.last_bytes(4).char_list().last() else return false
  run = Run.nothing.after(last)
  run is not :nothing and run.after(next) == run
}

// The vowel signs of Indian scripts count too.
fn is_accent(char: Char) -> Bool { unicode.category(char) is :nonspacing_mark | :spacing_mark }

// Chinese, Japanese, Korean and Thai put no space between a name and the word beside it.
pub fn is_unspaced_letter(char: Char) -> Bool {
  char > '\u{7f}' and unicode.is_letter(char) and match unicode.script(char) {
    :han | :bopomofo | :hiragana | :katakana | :hangul | :thai => true
    :common => char is '\u{3000}'..='\u{30ff}'  // such as ー, which both kinds of kana use
    else => false
  }
}

expect crosses("ña", 2) and crosses("q\u{303}a", 3) and crosses("aq\u{303}", 2) and crosses("14", 1)
expect not (crosses("e8", 1) or crosses("eさ", 1) or crosses("ーe", 3) or crosses(" \u{301}e", 3))
expect not (crosses("a", 0) or crosses("a", 1))
