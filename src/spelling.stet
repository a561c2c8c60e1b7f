// Phrases in their one standard spelling, which is their words with a space between each two. Many
// of them share one run of bytes, so that none needs memory of its own.
import ./phrase

// Most phrases fit in a row of this many bytes, which is hashed and compared with no loop.
pub const row_size = 32

type Row = [u64; 4]

// Where a phrase is in some text. That text goes on for at least a row after it.
pub data Span { start: Size, end: Size, hash: u64 }

// A mask for a word's first `count` bytes, which may be under 0 or over 8.
fn word_mask(count: Int) -> u64 {
  if count >= 8 { u64.max_value() } else { (u64(1) << (8 * max(count, 0))) - 1 }
}

const row_masks: List<Row> = List.filled_by(row_size + 1, size => {
  [word_mask(size), word_mask(size - 8), word_mask(size - 16), word_mask(size - 24)]
})

// The `size` bytes at `start`, and then zeros.
inline fn row_at(text: [u8], start: Size, size: Size) -> Row {
  bytes = text[start..start + row_size]
  mask = row_masks[size]
  [
    bytes.load_le64(0) & mask[0],
    bytes.load_le64(8) & mask[1],
    bytes.load_le64(16) & mask[2],
    bytes.load_le64(24) & mask[3],
  ]
}

inline fn mix(a: u64, b: u64) -> u64 { (a *% b) ^ a.mul_high(b) }

// Each constant has a byte that's never in UTF-8, so no text can make a factor 0.
inline fn hash_row(row: Row) -> u64 {
  mix(row[0] ^ 0xff35_8dcc_aa6c_78a5, row[1] ^ 0x8bff_4b93_962e_acc9)
    ^ mix(row[2] ^ 0x4b33_ff2e_d433_d4a3, row[3] ^ 0x4d5a_2dff_1de1_aa47)
}

fn hash_long(text: [u8], start: Size, end: Size) -> u64 {
  var hash: u64 = 0
  for at in start..end by row_size {
    hash = mix(hash, 0x9e37_79b9_7f4a_7c15) ^ hash_row(row_at(text, at, min(end - at, row_size)))
  }

  hash
}

pub inline fn span(text: [u8], start: Size, end: Size) -> Span {
  if end - start > row_size {
    return Span { start, end, hash: hash_long(text, start, end) }
  }

  Span { start, end, hash: hash_row(row_at(text, start, end - start)) }
}

pub fn Span.is_same_phrase(self, other: Span, text: [u8]) -> Bool {
  @hash == other.hash and text[@start..@end] == text[other.start..other.end]
}

pub fn Span.word_count(self, text: [u8]) -> Size {
  if @start == @end { 0 } else { 1 + text[@start..@end].count(byte => byte == ' ') }
}

// Text that spans can point into. It ends with a row of zeros, which the next addition replaces.
pub fn blank() -> List<u8> { List.filled(row_size, u8(0)) }

pub fn add_exactly(edit text: List<u8>, bytes: [u8]) -> Span {
  start = text.size - row_size
  text.truncate(start)
  text.extend(bytes)
  text.grow_by(row_size, 0)
  span(text, start, start + bytes.size)
}

// Adds the standard spelling of `written`.
pub fn add(edit text: List<u8>, written: Str) -> Span {
  if not written.is_ascii() {
    return add_exactly(edit text, phrase.words_of(written).join(" "))
  }

  start = text.size - row_size
  text.grow_by(written.size, 0)
  var end = start, is_in_word = false
  for byte in written.bytes {
    standard = standard_ascii[byte]
    text[end] = standard
    end += Int((standard != ' ') | is_in_word)
    is_in_word = standard != ' '
  }

  if end > start and not is_in_word { end -= 1 }
  text[end..end + 2].fill(0)  // the spaces that were written after the last word
  text.truncate(end + row_size)
  span(text, start, end)
}

const standard_ascii: List<u8> = List.filled_by(256, n => {
  if u8(n).is_letter() or u8(n).is_digit() { u8(n).lower_ascii() } else { ' ' }
})
