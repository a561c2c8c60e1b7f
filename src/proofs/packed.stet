// Why a number reads back as it was written, and writing one leaves the earlier ones alone.
part of packed

// Past the end, the bytes count as zeros.
spec fn bit_in(bytes: [u8], k: Int) -> Bool { k >= 0 and has_bit(bytes.get(k / 8) else 0, k % 8) }

spec fn word_in(bytes: [u8], at: Int) -> u64 {
  opaque
  u64(bytes.get(at) else 0)
    | (u64(bytes.get(at + 1) else 0) << 8)
    | (u64(bytes.get(at + 2) else 0) << 16)
    | (u64(bytes.get(at + 3) else 0) << 24)
    | (u64(bytes.get(at + 4) else 0) << 32)
    | (u64(bytes.get(at + 5) else 0) << 40)
    | (u64(bytes.get(at + 6) else 0) << 48)
    | (u64(bytes.get(at + 7) else 0) << 56)
}

proof fn loaded_word(bytes: [u8], at: Int) {
  claim if 0 <= at <= bytes.size - 8 { bytes.load_le64(at) == word_in(bytes, at) }
}

proof fn bit_of_word(bytes: [u8], at: Int, k: Int) {
  require 0 <= at, 0 <= k < 64
  claim has_bit(word_in(bytes, at), k) == bit_in(bytes, 8 * at + k)
}

proof fn bit_of_number(bytes: [u8], bit: Int, width: Width, k: Int) {
  require 0 <= bit, 0 <= k < 64
  claim has_bit(u64(number_at_bit(bytes, bit, width)), k) == (k < width and bit_in(bytes, bit + k))

  skipped = bit % 8
  if k < width { bit_of_word(bytes, bit / 8, skipped + k) }
}

proof fn same_bits_same_number(a: [u8], b: [u8], bit: Int, width: Width) {
  require 0 <= bit, every k in bit..bit + width { bit_in(a, k) == bit_in(b, k) }
  claim number_at_bit(a, bit, width) == number_at_bit(b, bit, width)

  prove every k in 0..64 {
    has_bit(u64(number_at_bit(a, bit, width)), k) == has_bit(u64(number_at_bit(b, bit, width)), k)
  } by {
    bit_of_number(a, bit, width, k)
  }
}

spec fn has_number(bytes: [u8], bit: Int, width: Width, number: Size) -> Bool {
  u64(number) >> width == 0
    and every k in bit..bit + width { bit_in(bytes, k) == has_bit(u64(number), k - bit) }
}

proof fn reads_back(bytes: [u8], bit: Int, width: Width, number: Size) {
  require 0 <= bit, has_number(bytes, bit, width, number)
  claim number_at_bit(bytes, bit, width) == number

  prove every k in 0..64 {
    has_bit(u64(number_at_bit(bytes, bit, width)), k) == has_bit(u64(number), k)
  } by {
    bit_of_number(bytes, bit, width, k)
  }
}

// While numbers are being written, the bits from the byte `at` on are still in a word.
spec fn bit_with(bytes: [u8], at: Int, word: u64, k: Int) -> Bool {
  opaque
  if k < 8 * at { bit_in(bytes, k) } else { has_bit(word, k - 8 * at) }
}

spec fn has_number_with(
  bytes: [u8],
  at: Int,
  word: u64,
  bit: Int,
  width: Width,
  number: Size,
) -> Bool {
  u64(number) >> width == 0 and every k in bit..bit + width {
    bit_with(bytes, at, word, k) == has_bit(u64(number), k - bit)
  }
}

proof fn first_word(bytes: [u8], start: Int) {
  require 0 <= start < 8 * bytes.size

  spec word = u64(bytes[start / 8]) & ((u64(1) << (start % 8)) - 1)
  claim word >> (start % 8) == 0
  claim every k in 0..start { bit_with(bytes, start / 8, word, k) == bit_in(bytes, k) }
}

spec fn has_stored(before: [u8], after: [u8], at: Int, word: u64) -> Bool {
  0 <= at <= after.size - 8
    and after.size == before.size
    and after[..at] == before[..at]
    and after.load_le64(at) == word
}

proof fn stored_bits(before: [u8], after: [u8], at: Int, word: u64) {
  require has_stored(before, after, at, word)
  claim every k in 0..8 * at + 64 { bit_in(after, k) == bit_with(before, at, word, k) } by {
    loaded_word(after, at)
    if k >= 8 * at { bit_of_word(after, at, k - 8 * at) }
  }
}

proof fn one_more_number(
  bytes: [u8],
  at: Int,
  word: u64,
  used: Int,
  next_bytes: [u8],
  next_at: Int,
  next_word: u64,
  width: Width,
  number: u64,
) {
  require 0 <= at, 0 <= used < 64

  spec joined = word | (number <<% used)

  require if used + width < 64 {
    next_bytes == bytes and next_at == at and next_word == joined
  } else {
    has_stored(bytes, next_bytes, at, joined)
      and next_at == at + 8
      and next_word == number >> (64 - used)
  }

  claim every k in 0..8 * at + used {
    bit_with(next_bytes, next_at, next_word, k) == bit_with(bytes, at, word, k)
  } by {
    if used + width >= 64 { stored_bits(bytes, next_bytes, at, joined) }
  }

  claim if word >> used == 0 and number >> width == 0 {
    next_word >> ((used + width) % 64) == 0
  } by bits

  claim every k in 8 * at + used..8 * at + used + width {
    if word >> used == 0 {
      bit_with(next_bytes, next_at, next_word, k) == has_bit(number, k - 8 * at - used)
    }
  } by {
    if used + width >= 64 { stored_bits(bytes, next_bytes, at, joined) }
  }
}
