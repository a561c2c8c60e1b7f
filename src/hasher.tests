fn Hasher.hash_alone(self, bytes: [u8]) -> u64 {
  var text = spelling.blank()
  span = spelling.add_exactly(edit text, bytes)
  @hash(text, span)
}

test "a hash doesn't depend on where a phrase is, or what follows it" (
  seed: u64,
  phrases: List<Text>,
) {
  hasher = new(seed)
  var text = spelling.blank()
  spans = phrases.map(written => spelling.add(edit text, written))
  for span in spans {
    expect hasher.hash(text, span) == hasher.hash_alone(text[span.start..span.end])
  }
}

// An advertiser can read this source, and try any seed but the one that the server drew.
test "phrases that crowd together with one seed are spread out with another" (
  guess: u64,
  seed: u64,
) {
  if guess == seed { return }
  (guessed, real) = (new(guess), new(seed))
  (before, after) = each((0, 0), (8, 0), (16, 0), (24, 0), (40, 0), (0, 40))
  phrases = List.filled_by(1000, n => "{"a".repeat(before)}{n}{"a".repeat(after)}")
  crowds = phrases.group_by(phrase => guessed.hash_alone(phrase) >> 60).values()
  crowd = crowds.max_by(it => it.size) else panic("there are phrases")
  expect Set.of(crowd.map(phrase => real.hash_alone(phrase) >> 60)).size > 4
}

// Eight bytes that equal a key make a factor 0, so that the eight beside them are ignored.
test "phrases that have one hash with one seed have their own with another" (
  guess: u64,
  seed: u64,
) {
  if guess == seed { return }
  (guessed, real) = (new(guess), new(seed))
  (rows, word) = (each(0, 1), each(0..4))
  phrases = List.filled_by(20, n => {
    var bytes = List.filled((rows + 1) * row_size, u8('a'))
    bytes.store_le64(rows * row_size + 8 * word, guessed.keys[word])
    bytes[rows * row_size + 8 * (word ^ 1)] += u8(n)
    bytes
  })

  expect Set.of(phrases.map(phrase => guessed.hash_alone(phrase))).size == 1
  expect Set.of(phrases.map(phrase => real.hash_alone(phrase))).size == phrases.size
}
