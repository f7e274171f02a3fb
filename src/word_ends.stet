// Decides where a word ends. Four jobs ask, and each has its own rule, since a mistake costs each
// of them something different. word_ends.tests sets the rules side by side.
//
// - The search mustn't miss a detail, so only ASCII letters run on. It lists the Ana in "Mañana".
// - The redaction mustn't cut a word or a number, so digits run on too, and so do the letters of
//   any script that puts spaces between words. Thai doesn't, so a name goes from between Thai
//   letters.
// - A mention mustn't be taken for another file, so a letter of any script runs on, unless just one
//   of the two is wide, as in Chinese. Thai letters aren't wide, so there a name beside one stays.
// - An address may have letters of any script, and only ends where an unspaced one meets ASCII.
import unicode

// What a needle can't begin or end inside: nothing, the search's words, or the redaction's.
pub type Bounds = anywhere | ascii_words | words

// The kind of word that a byte is in, if any.
pub type Run = nothing | letters | digits

const ascii_letters = ascii_set_where(byte => byte.is_letter())
const joiners = ascii_set("-_@")
const path_marks = ascii_set("./\\=")

// Returns the run that the byte at `at` is in, given that of the byte before it.
pub fn Bounds.run_at(self, text: [u8], at: Int, before: Run) -> Run {
  match self {
    :anywhere => :nothing
    :ascii_words => if ascii_letters.has(text[at]) { :letters } else { :nothing }
    :words => if text.decode_char(at) is some((char, _)) { before.after(char) } else { before }
  }
}

// Puts a NUL at each end of each of the search's words, for a finder that knows nothing of
// `Bounds`. Testing a match afterward would let a long one that isn't whole hide a shorter one that
// is.
pub fn with_ascii_edges(text: Str) -> Text {
  var out = "", at = 0
  while text[at..].find_in(ascii_letters) is some(distance) {
    start = at + distance
    end = text.skip(start, ascii_letters)
    out.add(text[at..start])
    out.push('\0')
    out.add(text[start..end])
    out.push('\0')
    at = end
  }

  out.add(text[at..])
  out
}

// Whether one of the redaction's words or numbers is on both sides of `at`.
pub fn crosses(text: Str, at: Int) -> Bool {
  (next, _) = text.decode_char(at) else return false
  (bare, _) = unicode.split_suffix_where(text[..at], char => is_accent(char))
  last = last_char(bare) else return false
  run = Run.nothing.after(last)
  run is not :nothing and run.after(next) == run
}

// Returns what `char` is part of for the redaction, where it follows this run. An accent goes with
// its letter.
fn Run.after(self, char: Char) -> Run {
  if is_accent(char) { return self }
  if unicode.is_digit(char) { return :digits }
  if unicode.is_letter(char) and not is_unspaced_letter(char) { :letters } else { :nothing }
}

// A name or an ID at the end of a longer one, a path or a web address is another's.
pub fn may_start_mention(before: [u8]) -> Bool {
  byte = before.last() else return true
  not (is_alphanumeric(byte) or joiners.has(byte) or path_marks.has(byte))
}

pub fn may_end_mention(after: [u8]) -> Bool {
  match after {
    ['.', next, ..] => not is_alphanumeric(next)
    [next, ..] => not (is_alphanumeric(next) or joiners.has(next))
    [] => true
  }
}

// Those two only look at ASCII. A file's name, unlike an ID, can be in a word of any script.
pub fn is_in_longer_name(before: Str, name: Str, after: Str) -> Bool {
  continues_name(last_char(before), first_char(name))
    or continues_name(first_char(after), last_char(name))
}

fn continues_name(beside: Char?, edge: Char?) -> Bool {
  (some(outer), some(inner)) = (beside, edge) else return false
  is_accent(outer) or (unicode.is_letter(outer) and is_wide(outer) == is_wide(inner))
}

// Whether a change of script ends an address between these two.
pub fn ends_address(a: Char, b: Char) -> Bool {
  (is_ascii_word_char(a) and is_unspaced_letter(b))
    or (is_ascii_word_char(b) and is_unspaced_letter(a))
}

// Chinese, Japanese, Korean and Thai put no space between a name and the word beside it.
fn is_unspaced_letter(char: Char) -> Bool {
  char > '\u{7f}' and unicode.is_letter(char) and match unicode.script(char) {
    :han | :bopomofo | :hiragana | :katakana | :hangul | :thai => true
    :common => char is '\u{3000}'..='\u{30ff}'  // such as ー, which both kinds of kana use
    else => false
  }
}

fn is_wide(char: Char) -> Bool { unicode.char_width(char) == 2 }

// The vowel signs of Indian scripts count too.
fn is_accent(char: Char) -> Bool { unicode.category(char) is :nonspacing_mark | :spacing_mark }

pub fn is_alphanumeric(byte: u8) -> Bool { byte.is_letter() or byte.is_digit() }
fn is_ascii_word_char(char: Char) -> Bool { char is 'a'..='z' | 'A'..='Z' | '0'..='9' }

fn first_char(text: Str) -> Char? { text.first_bytes(4).char_list().first() }
fn last_char(text: Str) -> Char? { text.last_bytes(4).char_list().last() }
