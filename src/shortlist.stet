// The best ads that a search has found so far, with one at most for each advertiser.

// `ad` and `advertiser` are positions in the catalog.
pub data Hit { ad: Size, advertiser: Size, score: Int }

// The order of every list: the higher score wins, and then the ad that's earlier in the catalog.
pub spec fn outranks(a: Hit, b: Hit) -> Bool {
  if a.score == b.score { a.ad < b.ad } else { a.score > b.score }
}

fn beats(score: Int, ad: Size, other: Hit) -> Bool {
  score > other.score or (score == other.score and ad < other.ad)
}

pub type Shortlist { pub readonly capacity: Size, pub readonly hits: List<Hit> = [] }
  claim @capacity >= 1 and @hits.size <= @capacity
  claim is_ranked(@hits)
  claim has_no_advertiser_twice(@hits)

pub spec fn is_ranked(hits: [Hit]) -> Bool {
  every later in 0..hits.size {
    every earlier in 0..later { outranks(hits[earlier], hits[later]) }
  }
}

pub spec fn has_no_advertiser_twice(hits: [Hit]) -> Bool {
  every later in 0..hits.size {
    every earlier in 0..later { hits[earlier].advertiser != hits[later].advertiser }
  }
}

// The list has this hit or a better one from its advertiser, or else it's full of better ones.
pub spec fn accounts_for(hits: [Hit], capacity: Int, hit: Hit) -> Bool {
  (any held in hits {
    held == hit or (held.advertiser == hit.advertiser and outranks(held, hit))
  }) or (hits.size == capacity and every held in hits { outranks(held, hit) })
}

pub fn new(capacity: Size) -> Shortlist {
  require capacity >= 1

  Shortlist { capacity }
}

// Whether an ad with this score would make the list, if its advertiser had no better one.
pub fn Shortlist.is_within_reach(self, score: Int, ad: Size) -> Bool {
  claim if not result {
    @hits.size == @capacity and every held in @hits {
      held.score > score or (held.score == score and held.ad <= ad)
    }
  }

  @hits.size < @capacity or beats(score, ad, @hits[@capacity - 1])
}

// No ad that scores less than this can make the list.
pub fn Shortlist.lowest_score(self) -> Int {
  if @hits.size < @capacity { 0 } else { @hits[@capacity - 1].score }
}

pub fn Shortlist.would_take(self, hit: Hit) -> Bool {
  @is_within_reach(hit.score, hit.ad)
    and @hits.all(held => held.advertiser != hit.advertiser or beats(hit.score, hit.ad, held))
}

pub fn Shortlist.offer(edit self, hit: Hit) {
  proved require every held in @hits { held.ad != hit.ad }
  claim @capacity == old @capacity
  claim every held in @hits { held == hit or (old @hits).has(held) }
  claim accounts_for(@hits, @capacity, hit)
  claim every other: Hit {
    if accounts_for(old @hits, @capacity, other) { accounts_for(@hits, @capacity, other) }
  }

  if not @is_within_reach(hit.score, hit.ad) { return }
  if @hits.find_where(held => held.advertiser == hit.advertiser) is some(rival) {
    if not beats(hit.score, hit.ad, @hits[rival]) { return }
    _ = @hits.remove(rival)
  } else if @hits.size == @capacity {
    _ = @hits.pop()
  }

  at = @hits.find_where(held => beats(hit.score, hit.ad, held)) else @hits.size
  @hits.insert(at, hit)
}
