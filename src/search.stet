// Finds the best ads for a page, within an allowance of work.
import ./index { Index }
import ./page { Page }
import ./shortlist { Hit, Shortlist }
import ./walk as walks

pub data Outcome { hits: List<Hit>, is_complete: Bool, steps: Size }

// It takes a step to read an entry of the index, to look for one of an ad's keywords on the page,
// or to look for one of the page's topics among an advertiser's exclusions.
type Meter { allowance: Size, steps: Size = 0 }
  claim @steps <= @allowance

// Returns false, and spends nothing, if there aren't that many steps left.
fn Meter.spend(edit self, steps: Size) -> Bool {
  if steps > @allowance - @steps { return false }
  @steps += steps
  true
}

pub fn best_ads(index: Index, page: Page, count: Size, allowance: Size) -> Outcome {
  require count >= 1
  claim result.steps <= allowance

  var best = shortlist.new(count), meter = Meter { allowance }
  is_complete = fill(edit best, edit meter, index, page)
  Outcome { hits: best.hits, is_complete, steps: meter.steps }
}

// Returns false if the allowance ran out. An ad is offered only after all of its checks, so
// stopping early can leave out a good ad, but can't let in a bad one.
fn fill(edit best: Shortlist, edit meter: Meter, index: Index, page: Page) -> Bool {
  claim meter.allowance == old meter.allowance

  var walk = walks.new(index, page)
  while walk.next_ad() is some(at) and best.is_within_reach(walk.ceiling, at) {
    if not meter.spend(1) { return false }
    if not walk.advance() { continue }

    ad = index.catalog.ads[at]
    if not meter.spend(ad.keywords.size) { return false }
    score = page.score(ad)
    if score == 0 or not best.is_within_reach(score, at) { continue }

    if not meter.spend(page.topics.size) { return false }
    if page.is_excluded_by(index.catalog.advertisers[ad.advertiser]) { continue }
    best.offer(Hit { ad: at, advertiser: ad.advertiser, score })
  }

  true
}
