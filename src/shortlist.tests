import random

type Few = Int where 1 <= it <= 5

// Each pair is an ad's advertiser and score. Returns the ads that are left on the list.
fn winners(capacity: Size, ads: [(Size, Int)]) -> List<Size> {
  var list = new(capacity)
  for ad, (advertiser, score) in ads { list.offer(Hit { ad, advertiser, score }) }
  list.hits.map(hit => hit.ad)
}

test "the highest scores are kept, and the earlier ad wins a tie" {
  expect winners(2, [(0, 5), (1, 9), (2, 7)]) == [1, 2]
  expect winners(2, [(0, 5), (1, 5), (2, 5)]) == [0, 1]
}

test "an advertiser's better ad takes the place of its own, and of nobody else's" {
  expect winners(2, [(0, 5), (1, 3), (0, 9)]) == [2, 1]
  expect winners(3, [(0, 9), (0, 8), (0, 9)]) == [0]
}

test "an advertiser that was pushed out can come back" {
  expect winners(1, [(0, 1), (1, 2), (0, 3)]) == [2]
}

test "the order of the offers makes no difference" (
  capacity: Few,
  ads: List<(Few, Few)>,
  seed: u64,
) {
  var hits = List.filled_by(ads.size, ad => Hit { ad, advertiser: ads[ad].0, score: ads[ad].1 })
  var in_order = new(capacity), shuffled = new(capacity), rng = random.new(seed)
  for hit in hits { in_order.offer(hit) }
  rng.shuffle(edit hits)
  for hit in hits { shuffled.offer(hit) }
  expect shuffled.hits == in_order.hits
}
