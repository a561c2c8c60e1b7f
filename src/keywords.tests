test "each keyword keeps its number and weight, and is within its grade's ceiling" (
  ads: List<List<(Id, Weight)>>,
) {
  all = ads.flatten()
  keywords = new(
    packed.of(all.map(((id, weight)) => joined(id, u16(weight)))),
    ads.map(ad => u16(ad.size)),
    Set.of(all.map(((_, weight)) => weight)).keys(),
  )

  expect keywords.ad_count() == ads.size
  for at, ad in ads { expect keywords.count(at) == ad.size }

  for at, (id, weight) in all {
    expect keywords.at(at).id == id and keywords.weights[keywords.at(at).rank] == weight
    expect keywords.grade_ceiling(grade_of(keywords.sketches[at])) >= weight
  }
}

test "a catalog may use any number of weights" {
  count = each(1, 2, 16, 17, 32, 33, 513, 1000)
  weights = List<Weight>.filled_by(count, at => at + 1)
  keywords = new(packed.of(weights.map(weight => joined(0, u16(weight)))), [u16(count)], weights)
  expect List.filled_by(count, at => keywords.weights[keywords.at(at).rank]) == weights
}

test "an ad's keywords are found after any number of the largest ads" {
  keywords = new(packed.filled_by(192_000, 1, _ => 1), List.filled(192, u16(1000)), [1])
  for ad in 0..192 {
    expect keywords.start(ad) == ad * 1000 and keywords.count(ad) == 1000
  }

  expect keywords.start(192) == 192_000
}

fn has_no_repeats(ads: [List<Id>]) -> Bool {
  all = packed.of(ads.flatten().map(id => joined(id, 1)))
  new(all, ads.map(ad => u16(ad.size)), [1]).check_no_repeats()
}

test has_no_repeats {
  [[1, 2], [2, 1], []]    => true
  [[1, 4097, 8193]]       => true
  [[1, 2], [3, 4, 3]]     => false
  [[1, 4097, 8193, 4097]] => false
}
