// Phrases in their one standard spelling, which is their words with a space between each two. Many
// of them share one run of bytes, so that none needs memory of its own.
//
// Exclusions go by a looser, bare spelling, which has no accents and nothing between the words.
import ./entry { max_phrase_words }
import ./phrase

// Most phrases fit in a row of this many bytes, which is hashed and compared with no loop.
pub const row_size = 32

// Where a phrase is in some text. That text goes on for at least a row after it.
pub data Span { start: Size, end: Size }

// The span has these bytes. A dictionary ends each phrase with a 0, so none has one.
pub spec fn Span.spells(self, text: [u8], bytes: [u8]) -> Bool {
  @start <= @end <= text.size - row_size and text[@start..@end] == bytes and not bytes.has(0)
}

pub spec fn Span.is_phrase(self, text: [u8]) -> Bool {
  @start <= @end <= text.size and @spells(text, text[@start..@end])
}

pub fn Span.check_phrase(self, text: [u8]) -> Bool {
  claim result == @is_phrase(text)

  @start <= @end <= text.size - row_size and not text[@start..@end].has(0)
}

pub fn Span.is_same_phrase(self, other: Span, text: [u8]) -> Bool {
  text[@start..@end] == text[other.start..other.end]
}

pub fn Span.word_count(self, text: [u8]) -> Size {
  if @start == @end { 0 } else { 1 + text[@start..@end].count(byte => byte == ' ') }
}

// Text that spans can point into. It ends with a row of zeros, which the next addition replaces.
pub fn blank() -> List<u8> { List.filled(row_size, u8(0)) }

pub fn add_exactly(edit text: List<u8>, bytes: [u8]) -> Span {
  claim if not bytes.has(0) { result.spells(text, bytes) }
  claim keeps_phrases(old text, text)

  start = text.size - row_size
  text.truncate(start)
  text.extend(bytes)
  text.grow_by(row_size, 0)
  Span { start, end: start + bytes.size }
}

pub spec fn keeps_phrases(before: [u8], after: [u8]) -> Bool {
  row_size <= before.size <= after.size
    and after[..before.size - row_size] == before[..before.size - row_size]
}

// For ASCII, this is worked out a byte at a time. Tests show that it's the phrase's words then too.
pub spec fn standard(written: Str) -> [u8] {
  opaque
  if not written.is_ascii() { return joined_words(written).bytes }
  spaced = with_single_spaces(written.bytes)
  if spaced.last() == ' ' { spaced[..spaced.size - 1] } else { spaced }
}

spec fn with_single_spaces(written: [u8]) -> [u8] {
  claim result.size <= written.size and not result.has(0)

  last = written.last() else return []
  before = with_single_spaces(written[..written.size - 1])
  if last.is_letter() or last.is_digit() { return before + [last.lower_ascii()] }
  if before.is_empty() or before.last() == ' ' { before } else { before + [' '] }
}

fn joined_words(written: Str) -> Text { phrase.words_of(written).join(" ") }

// Adds the standard spelling of `written`.
pub fn add(edit text: List<u8>, written: Str) -> Span {
  claim result.spells(text, standard(written))
  claim keeps_phrases(old text, text)

  if not written.is_ascii() {
    words = joined_words(written)
    if words.has(0) { panic("a word has only letters, digits and marks") }
    return add_exactly(edit text, words)
  }

  start: Size = text.size - row_size
  text.grow_by(written.size, 0)
  var end = start, is_in_word = false
  for at, byte in written.bytes {
    invariant text[start..end] == with_single_spaces(written.bytes[..at])
    invariant is_in_word == (end > start and text[end - 1] != ' ')

    spelled = standard_ascii[byte]
    prove spelled == if byte.is_letter() or byte.is_digit() { byte.lower_ascii() } else { ' ' }
    text[end] = spelled
    end += Int((spelled != ' ') | is_in_word)
    is_in_word = spelled != ' '
  }

  if end > start and not is_in_word { end -= 1 }
  text[end..end + 2].fill(0)  // the spaces that were written after the last word
  text.truncate(end + row_size)
  Span { start, end }
}

const standard_ascii: List<u8> = List.filled_by(256, n => {
  if u8(n).is_letter() or u8(n).is_digit() { u8(n).lower_ascii() } else { ' ' }
})

pub spec fn bare(words: [List<u8>]) -> [u8] { words.flat_map(word => bare_word(word)) }

pub spec fn bare_word(word: [u8]) -> List<u8> {
  opaque
  if word.is_ascii() { word } else { without_accents(word).bytes }
}

fn without_accents(word: [u8]) -> Text { phrase.without_accents(word.utf8_lossy()) }

// `part` is the bare spelling of 1 to 32 whole words in a row, in this standard spelling.
pub spec fn has_bare_run(spelled: [u8], part: [u8]) -> Bool {
  opaque
  words = spelled.parts(' ')
  any end in 1..words.size + 1 {
    any start in max(end - max_phrase_words, 0)..end { bare(words[start..end]) == part }
  }
}

// The looser spelling lets no ad onto a page that has an excluded phrase word for word.
pub proof fn same_words_are_found(spelled: [u8], excluded: [List<u8>], start: Size) {
  spec words = spelled.parts(' ')

  require 1 <= excluded.size <= max_phrase_words, start + excluded.size <= words.size
  require words[start..start + excluded.size] == excluded

  claim has_bare_run(spelled, bare(excluded))
}

pub inline fn add_bare_word(edit bytes: List<u8>, word: [u8]) {
  claim bytes == old bytes + bare_word(word)

  if word.is_ascii() { bytes.extend(word) } else { bytes.extend(without_accents(word)) }
}

// Adds the bare spelling of a phrase that's already in the text.
pub fn add_bare(edit text: List<u8>, span: Span) -> Span {
  if not text[span.start..span.end].is_ascii() {
    var bytes = List<u8>()
    for word in text[span.start..span.end].split(' ') { add_bare_word(edit bytes, word) }
    return add_exactly(edit text, bytes)
  }

  start = text.size - row_size
  text.grow_by(span.end - span.start, 0)
  var end = start
  for at in span.start..span.end {
    byte = text[at]
    text[end] = byte
    end += Int(byte != ' ')
  }

  text.truncate(end + row_size)
  Span { start, end }
}
