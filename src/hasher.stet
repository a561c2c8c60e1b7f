// Hashes phrases, a row at a time. Advertisers write them, so the hash has secret keys. Otherwise
// one could choose phrases that crowd together in a table, and make every lookup slow.
part proofs/hasher

import random
import ./spelling { Span, row_size }

type Row = [u64; 4]

pub type Hasher { keys: Row }

// Each key is drawn by itself. Anyone who knew how two differ could swap the bytes that they cover.
pub fn new(seed: u64) -> Hasher {
  var rng = random.new(seed)
  Hasher { keys: [rng.next(), rng.next(), rng.next(), rng.next()] }
}

// A phrase's hash depends on its own bytes alone, and not on where it is or what follows it.
pub spec fn Hasher.hash_of(self, bytes: [u8]) -> u64 {
  opaque
  if bytes.size <= row_size { @hash_row(row_of(bytes, 0)) } else { @hash_before(bytes, bytes.size) }
}

pub inline fn Hasher.hash(self, text: [u8], span: Span) -> u64 {
  claim if span.start <= span.end <= text.size { result == @hash_of(text[span.start..span.end]) }

  if span.end - span.start > row_size { return @hash_long(text, span.start, span.end) }
  @hash_row(row_at(text, span.start, span.end - span.start))
}

// A mask for a word's first `count` bytes, which may be under 0 or over 8.
fn word_mask(count: Int) -> u64 {
  if count >= 8 { u64.max_value() } else { (u64(1) << (8 * max(count, 0))) - 1 }
}

const row_masks: List<Row> = List.filled_by(row_size + 1, size => {
  [word_mask(size), word_mask(size - 8), word_mask(size - 16), word_mask(size - 24)]
})

// The `size` bytes at `start`, and then zeros.
inline fn row_at(text: [u8], start: Size, size: Size) -> Row {
  claim start + row_size <= text.size and size <= row_size
  claim result == row_of(text[start..start + size], 0)

  bytes = text[start..start + row_size]
  mask = row_masks[size]
  prove every k in 0..4 { mask[k] == word_mask((size - 8 * k).clamp(0, 8)) }
  proof { masked_word(text, start, start + size, 24) }

  [
    bytes.load_le64(0) & mask[0],
    bytes.load_le64(8) & mask[1],
    bytes.load_le64(16) & mask[2],
    bytes.load_le64(24) & mask[3],
  ]
}

inline fn mix(a: u64, b: u64) -> u64 { (a *% b) ^ a.mul_high(b) }

inline fn stirred(hash: u64) -> u64 { mix(hash, 0x9e37_79b9_7f4a_7c15) }

// Unless they were stirred, the hashes of phrases that are alike would bunch up with some keys.
inline fn Hasher.hash_row(self, row: Row) -> u64 {
  stirred(mix(row[0] ^ @keys[0], row[1] ^ @keys[1]) ^ mix(row[2] ^ @keys[2], row[3] ^ @keys[3]))
}

fn Hasher.hash_long(self, text: [u8], start: Size, end: Size) -> u64 {
  proved require start <= end
  claim if end <= text.size { result == @hash_before(text[start..end], end - start) }

  var hash: u64 = 0
  for row in 0..(end - start).ceil_div(row_size) {
    invariant if end <= text.size { hash == @hash_before(text[start..end], row * row_size) }

    at = start + row * row_size
    prove if end <= text.size {
      row_of(text[at..min(end, at + row_size)], 0) == row_of(text[start..end], row * row_size)
    }

    hash = stirred(hash) ^ @hash_row(row_at(text, at, min(end - at, row_size)))
  }

  hash
}
