test "every position is a candidate for its own hash" (hashes: List<u64>) {
  var chains = new(2 * hashes.size)
  for hash in hashes + hashes { chains.push(hash) }
  for at, hash in hashes {
    expect Set.of(chains.candidates(hash)).has_all(Set.of([at, hashes.size + at]))
  }
}

test "an empty table has no candidates" (hash: u64) { expect new(0).candidates(hash).is_empty() }
