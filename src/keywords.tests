test "each keyword keeps its number and weight, and is within its grade's ceiling" (
  ads: List<List<(Id, Weight)>>,
) {
  all = ads.flatten()
  keywords = new(
    packed.of(all.map(((id, weight)) => joined(id, u16(weight)))),
    ads.map(ad => u16(ad.size)),
    Set.of(all.map(((_, weight)) => weight)).keys(),
  )

  expect keywords.ad_count() == ads.size
  for at, ad in ads {
    expect keywords.starts.at(at + 1) - keywords.starts.at(at) == ad.size
  }

  for at, (id, weight) in all {
    expect keywords.at(at).id == id and keywords.weights[keywords.at(at).rank] == weight
    expect keywords.grade_ceiling(grade_of(keywords.sketches[at])) >= weight
  }
}

test "a catalog may use any number of weights" {
  count = each(1, 2, 16, 17, 32, 33, 513, 1000)
  weights = List<Weight>.filled_by(count, at => at + 1)
  keywords = new(packed.of(weights.map(weight => joined(0, u16(weight)))), [u16(count)], weights)
  expect List.filled_by(count, at => keywords.weights[keywords.at(at).rank]) == weights
}
