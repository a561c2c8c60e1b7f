// Turns text into words. Keywords, exclusions and a page's terms all go through here, so that how
// a phrase is written doesn't change what it matches. Advertisers' names are compared here too.
import unicode

pub type Phrase = List<Text>

const zero_width_space = '\u{200b}'
const keycap = '\u{20e3}'
const arabic_stretch = "\u{640}"

// Case, punctuation, invisible characters and variants such as full-width letters make no
// difference. Accents do.
pub fn words_of(text: Str) -> Phrase {
  var words = List<Text>(), word = ""
  for c in fold(text).chars {
    if is_word_part(c) and not is_word_by_itself(c) {
      // A mark belongs to what's before it, so it can't begin a word.
      if not (word.is_empty() and is_mark(c)) { word.push_char(c) }
      continue
    }

    if not word.is_empty() { words.push(replace(edit word, "")) }
    if is_word_part(c) { words.push("{c}") }
  }

  if not word.is_empty() { words.push(word) }
  words
}

// Exclusions are compared by these. A letter that has parts is left in them, so that it comes out
// the same whichever accents it had.
pub fn without_accents(word: Str) -> Text {
  var bare = ""
  for c in unicode.nfd(word.replace(arabic_stretch, "")).chars {
    if c is not '\u{300}'..='\u{36f}' | '\u{64b}'..='\u{65f}' { bare.push_char(c) }
  }

  bare
}

fn fold(text: Str) -> Text {
  if text.is_ascii() { return text.lower_ascii() }

  // Symbols go first, because normalizing would turn "Acme™" into the one word "acmetm".
  var visible = ""
  for c in text.chars {
    if unicode.is_default_ignorable(c) and c != zero_width_space { continue }
    if c == keycap { part_last_digit(edit visible) }
    visible.push_char(if is_word_part(c) { c } else { ' ' })
  }

  unicode.nfkc(with_one_i(unicode.fold_full(unicode.nfkc(visible))))
}

// A keycap comes after its digit, which is then a word by itself.
fn part_last_digit(edit text: Text) {
  last = text.pop() else return
  if unicode.is_digit(last) or is_lowered_digit(last) { text.push(' ') }
  text.push_char(last)
}

// Two names are one advertiser's if this is the same. Case and white space make no difference, and
// nor does whether a letter comes whole or in parts. Punctuation and accents do.
pub fn name_key(name: Str) -> Text {
  var unspaced = ""
  for c in name.chars {
    if not c.is_space() { unspaced.push_char(c) }
  }

  if unspaced.is_ascii() { return unspaced.lower_ascii() }
  with_one_i(unicode.nfd(unicode.fold_full(unicode.nfd(unspaced))))
}

// I is the capital of i in English, and of ı in Turkish, where i has İ. A term doesn't say which
// language it's in, so all four are one letter. Folding has left İ as an i and a dot.
fn with_one_i(folded: Str) -> Text { folded.replace("ı", "i").replace("i\u{307}", "i") }

fn is_word_part(c: Char) -> Bool {
  if unicode.is_letter(c) { return not is_sign(c) }
  unicode.category(c) is :decimal_number | :letter_number or is_mark(c) or is_lowered_digit(c)
}

// Normalizing makes a lowered digit the ordinary one. A raised one is often a footnote.
fn is_lowered_digit(c: Char) -> Bool { c is '\u{2080}'..='\u{2089}' }

// Unicode calls these letters, but they're written between words: the emoji ℹ, and two forms each
// of the Korean dot, bar and dash. Normalizing would turn most of them into ordinary vowels.
fn is_sign(c: Char) -> Bool {
  c is '\u{2139}' | '\u{318d}' | '\u{119e}' | '\u{3163}' | '\u{ffdc}' | '\u{3161}' | '\u{ffda}'
}

fn is_mark(c: Char) -> Bool { unicode.category(c) is :nonspacing_mark | :spacing_mark }

// These scripts put no spaces between words. With each character as a word, an excluded phrase is
// still found inside a longer run.
fn is_word_by_itself(c: Char) -> Bool {
  if c <= '\u{7f}' { return false }

  // The range has the signs that Han and the kana share, such as ー, which are in no one script.
  c is '\u{3000}'..='\u{30ff}'
    or unicode.script(c) is :han | :hiragana | :katakana | :thai | :lao | :khmer | :myanmar
}
