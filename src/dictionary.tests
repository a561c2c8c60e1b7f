// Looks up one phrase, as it's written. Other modules' tests use this.
pub fn number_in(numbers: Dictionary, phrase: Str) -> Id {
  var text = spelling.blank(), found = [absent]
  span = spelling.add_exactly(edit text, phrase)
  numbers.find_all(text, [span], edit found)
  found[0]
}

// Phrases of every length up to three rows, of which many begin with another.
fn numbered_phrase(n: Int) -> Text { "a".repeat(n % 100) + ["", "b", "é"][n / 100 % 3] }

test "phrases are numbered as a Map would number them" (seed: u64, batches: List<List<u16>>) {
  var dictionary = new(seed), model = Map<Text, Id>()
  for batch in batches {
    var text = spelling.blank(), found = List.filled(batch.size, Id(0))
    phrases = batch.map(n => numbered_phrase(n))
    spans = phrases.map(written => spelling.add_exactly(edit text, written))
    dictionary.find_all(text, spans, edit found)
    expect found == phrases.map(written => model.get(written) else absent)
    expect dictionary.add_all(text, spans)
      == phrases.map(written => model.get_or_insert(written, Id(model.size)))
    expect dictionary.size == model.size
  }
}

test "many phrases keep their numbers as the table grows" {
  var dictionary = new(0x1234_5678_9abc), text = spelling.blank(), found = List.filled(3000, Id(0))
  spans = List.filled_by(3000, n => spelling.add(edit text, "{n} {numbered_phrase(n)}"))
  _ = dictionary.add_all(text, spans[..2000])
  dictionary.find_all(text, spans, edit found)
  expect found == List.filled_by(3000, n => if n < 2000 { Id(n) } else { absent })
}

test "a lookup with another phrase's hash isn't taken for it" {
  var dictionary = new(1), text = spelling.blank(), found = List.filled(12, Id(0))
  spans = [0, 1, 30, 31, 32, 33, 130, 131, 132, 64, 65, 164].map(n => {
    spelling.add_exactly(edit text, numbered_phrase(n))
  })

  known = each(0..12)
  _ = dictionary.add_all(text, [spans[known]])
  hashes = List.filled(12, dictionary.hasher.hash(text, spans[known]))
  dictionary.find_by_hashes(text, spans, hashes, edit found)
  expect found == List.filled_by(12, n => if n == known { Id(0) } else { absent })
}

// The phrases of a group have the same home in a new table, and keep the same bits of their hashes.
test "phrases that look alike in their slots are told apart" {
  empty = new(1)
  var text = spelling.blank()
  all = List.filled_by(50_000, n => spelling.add(edit text, "{numbered_phrase(n)} {n}"))
  groups = all
    .group_by(span => {
      hash = empty.hasher.hash(text, span)
      (empty.home(hash), hash & ~offset_mask)
    })
    .values()
    .filter(group => group.size > 1)
  expect groups.size >= 6

  for spans in groups {
    var dictionary = copy empty, found = List.filled(spans.size, Id(0))
    expect dictionary.add_all(text, spans) == List.filled_by(spans.size, n => Id(n))
    dictionary.find_all(text, spans, edit found)
    expect found == List.filled_by(spans.size, n => Id(n))
  }
}
