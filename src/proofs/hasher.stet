// Why a phrase's hash depends on its own bytes alone.
part of hasher

// The hash of the rows that begin before `end`.
spec fn Hasher.hash_before(self, bytes: [u8], end: Int) -> u64 {
  decreases end

  if end <= 0 { return 0 }
  last = (end - 1) / row_size * row_size
  stirred(@hash_before(bytes, last)) ^ @hash_row(row_of(bytes, last))
}

spec fn row_of(bytes: [u8], at: Int) -> Row {
  [word_of(bytes, at), word_of(bytes, at + 8), word_of(bytes, at + 16), word_of(bytes, at + 24)]
}

// The eight bytes from `at` on, with zeros for those past the end.
spec fn word_of(bytes: [u8], at: Int) -> u64 {
  opaque
  u64(bytes.get(at) else 0)
    | (u64(bytes.get(at + 1) else 0) << 8)
    | (u64(bytes.get(at + 2) else 0) << 16)
    | (u64(bytes.get(at + 3) else 0) << 24)
    | (u64(bytes.get(at + 4) else 0) << 32)
    | (u64(bytes.get(at + 5) else 0) << 40)
    | (u64(bytes.get(at + 6) else 0) << 48)
    | (u64(bytes.get(at + 7) else 0) << 56)
}

proof fn masked_word(text: [u8], start: Int, end: Int, at: Int) {
  require 0 <= start <= end <= text.size, 0 <= at, start + at + 8 <= text.size
  claim text.load_le64(start + at) & word_mask((end - start - at).clamp(0, 8))
    == word_of(text[start..end], at)
}
