// Why keeping three weights for each keyword, as its places go by, gives the weight in the rules.
part of places

spec fn places_before(words: [u8], phrase: [u8], end: Int) -> Int {
  range_list(0, end).count(start => is_place(words, phrase, start))
}

// How many of the runs are this phrase.
spec fn spelled_by(runs: [Span], text: [u8], phrase: [u8]) -> Int {
  runs.count(run => run.start <= run.end <= text.size and text[run.start..run.end] == phrase)
}

proof fn longer_has_as_many_spaces(words: [u8], phrase: [u8], start: Int, end: Int) {
  require 0 <= start <= end <= words.size
  claim if is_place(words, phrase, start) and start + phrase.size >= end {
    phrase.count(byte => byte == ' ') >= words[start..end].count(byte => byte == ' ')
  }
}

// Three weights in order are known by how many of them reach each number, and a new place only adds
// to those counts.
spec fn Heaviest.count_from(self, least: Int) -> Int {
  Int(@first >= least) + Int(@second >= least) + Int(@third >= least)
}

spec fn count_from(tallies: Map<Id, Tally>, keyword: Id, least: Int) -> Int {
  if tallies.get(keyword) is some(found) { found.heaviest.count_from(least) } else { 0 }
}

spec fn reaching(weights: [Int], least: Int) -> Int { weights.count(weight => weight >= least) }

spec fn has_heaviest(tallies: Map<Id, Tally>, keyword: Id, weights: [Int]) -> Bool {
  every least in 1..1001 {
    count_from(tallies, keyword, least) == min(reaching(weights, least), 3)
  }
}

// The keyword has had `count` more places of this weight.
spec fn has_gained(
  before: Map<Id, Tally>,
  after: Map<Id, Tally>,
  keyword: Id,
  weight: Int,
  count: Int,
) -> Bool {
  every least in 1..1001 {
    count_from(after, keyword, least)
      == min(count_from(before, keyword, least) + if weight >= least { count } else { 0 }, 3)
  }
}

proof fn one_more_passage(
  before: Map<Id, Tally>,
  after: Map<Id, Tally>,
  keyword: Id,
  passages: [Passage],
  phrase: [u8],
) {
  require passages.size > 0

  spec last = passages[passages.size - 1]

  require has_heaviest(before, keyword, weights_at_places(passages[..passages.size - 1], phrase))
  require has_gained(
    before,
    after,
    keyword,
    last.weight,
    places_in(standard(last.text), phrase).size,
  )

  claim has_heaviest(after, keyword, weights_at_places(passages, phrase))
}

proof fn gives_the_weight(tallies: Map<Id, Tally>, keyword: Id, passages: [Passage], phrase: [u8]) {
  require has_heaviest(tallies, keyword, weights_at_places(passages, phrase))
  claim weight_of(tallies, keyword) == weight_in_passages(passages, phrase)

  heaviest = tallies.get(keyword)?.heaviest else Heaviest {}
  counts_give_the_sum(
    weights_at_places(passages, phrase),
    3,
    heaviest.first,
    heaviest.second,
    heaviest.third,
  )
}

proof fn counts_give_the_sum(weights: [Int], count: Int, a: Int, b: Int, c: Int) {
  require count >= 0, 1000 >= a >= b >= c >= 0, every weight in weights { 0 <= weight <= 1000 }
  require every least in 1..1001 {
    Int(a >= least) + Int(b >= least) + Int(c >= least) == min(reaching(weights, least), count)
  }

  claim rules.sum_of_heaviest(weights, count) == a + b + c
  decreases count

  prove a == 0 or min(reaching(weights, a), count) >= 1

  if count > 0 and weights.size > 0 {
    at = rules.position_of_heaviest(weights)
    others = weights[..at] + weights[at + 1..]

    // Some weight reaches `a`, and `a` reaches the heaviest, so they're the same.
    prove reaching(weights, weights[at]) >= 1
    counts_give_the_sum(others, count - 1, b, c, 0)
  }
}
