fn expect_standard(phrases: [Text]) {
  var text = blank()
  spans = phrases.map(written => add(edit text, written))
  for at, added in spans {
    words = phrase.words_of(phrases[at])
    expect text[added.start..added.end] == words.join(" ").bytes
    expect added.word_count(text) == words.size
    bare_span = add_bare(edit text, added)
    expect text[bare_span.start..bare_span.end]
      == words.map(word => phrase.without_accents(word)).join("").bytes
  }

  expect text.ends_with(blank())
}

test "a phrase's standard and bare spellings are its words" (phrases: List<Text>) {
  expect_standard(phrases)
}

test "every ASCII character is read as it is in other text" {
  c = Char(u8(each(0..128)))
  expect_standard(["{c}", "a{c}b", "{c}{c}A{c}{c}", "", "{c}Z 9{c}".repeat(20)])
}
