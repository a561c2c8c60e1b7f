fn Hasher.hash_alone(self, bytes: [u8]) -> u64 {
  var text = spelling.blank()
  span = spelling.add_exactly(edit text, bytes)
  @hash(text, span)
}

test "a hash doesn't depend on where a phrase is, or what follows it" (
  seed: u64,
  phrases: List<Text>,
) {
  hasher = new(seed)
  var text = spelling.blank()
  spans = phrases.map(written => spelling.add(edit text, written))
  for span in spans {
    expect hasher.hash(text, span) == hasher.hash_alone(text[span.start..span.end])
  }
}
