// Finds the best ads for a page, within an allowance of work.
import ./catalog { Catalog }
import ./index { Index }
import ./page { Page }
import ../shortlist { Hit, Shortlist, accounts_for, has_no_advertiser_twice, is_ranked }
import ./walk as walks

pub data Outcome { hits: List<Hit>, is_complete: Bool, steps: Size }

// It takes a step to read an entry of the index, to look for one of an ad's keywords on the page,
// or to look for one of the page's exclusions among an advertiser's.
type Meter { allowance: Size, steps: Size = 0 }
  claim @steps <= @allowance

// Returns false, and spends nothing, if there aren't that many steps left.
fn Meter.spend(edit self, steps: Size) -> Bool {
  if steps > @allowance - @steps { return false }
  @steps += steps
  true
}

// The hit is a real ad with its real score, which matches the page and isn't excluded from it.
pub spec fn is_eligible(catalog: Catalog, page: Page, hit: Hit) -> Bool {
  hit.ad < catalog.ads.size
    and hit.advertiser == catalog.ads[hit.ad].advertiser
    and hit.score == page.relevance(catalog.ads[hit.ad].keywords)
    and hit.score > 0
    and every exclusion in page.exclusions {
      not catalog.advertisers[hit.advertiser].excluded.has(exclusion)
    }
}

// What's true of every list, even a hurried one.
pub spec fn is_fit_to_show(catalog: Catalog, page: Page, count: Int, hits: [Hit]) -> Bool {
  hits.size <= count
    and is_ranked(hits)
    and has_no_advertiser_twice(hits)
    and every hit in hits { is_eligible(catalog, page, hit) }
}

// Any eligible ad that isn't listed has lost to its own advertiser's, or to a full list.
pub spec fn misses_nothing(catalog: Catalog, page: Page, count: Int, hits: [Hit]) -> Bool {
  every hit: Hit {
    if is_eligible(catalog, page, hit) { accounts_for(hits, count, hit) }
  }
}

// Those two rules leave only one list, so it's the one that scoring every ad would give.
pub proof fn only_one_list_is_right(catalog: Catalog, page: Page, count: Int, a: [Hit], b: [Hit]) {
  require is_fit_to_show(catalog, page, count, a), misses_nothing(catalog, page, count, a)
  require is_fit_to_show(catalog, page, count, b), misses_nothing(catalog, page, count, b)
  claim a == b

  prove every hit in a { accounts_for(b, count, hit) }
  prove every hit in b { accounts_for(a, count, hit) }
}

pub fn best_ads(index: Index, page: Page, count: Size, allowance: Size) -> Outcome {
  require count >= 1
  proved require every held in page.keywords { held.id < index.lists.size }
  claim is_fit_to_show(index.catalog, page, count, result.hits)
  claim if result.is_complete { misses_nothing(index.catalog, page, count, result.hits) }
  claim result.steps <= allowance

  var best = shortlist.new(count), meter = Meter { allowance }
  is_complete = fill(edit best, edit meter, index, page)
  Outcome { hits: best.hits, is_complete, steps: meter.steps }
}

// Returns false if the allowance ran out. An ad is offered only after all of its checks, so
// stopping early can leave out a good ad, but can't let in a bad one.
fn fill(edit best: Shortlist, edit meter: Meter, index: Index, page: Page) -> Bool {
  proved require best.hits.is_empty()
  proved require every held in page.keywords { held.id < index.lists.size }
  claim meter.allowance == old meter.allowance and best.capacity == old best.capacity
  claim every hit in best.hits { is_eligible(index.catalog, page, hit) }
  claim if result {
    misses_nothing(index.catalog, page, best.capacity, best.hits)
  }

  var walk = walks.new(index, page)
  while walk.next_ad() is some(at) and best.is_within_reach(walk.ceiling, at) {
    invariant identical(walk.index, index) and identical(walk.page, page)
    invariant every hit in best.hits {
      walk.seen.has(hit.ad) and is_eligible(index.catalog, page, hit)
    }

    invariant every hit: Hit {
      if walk.seen.has(hit.ad) and is_eligible(index.catalog, page, hit) {
        accounts_for(best.hits, best.capacity, hit)
      }
    }

    if not meter.spend(1) { return false }
    if not walk.advance() { continue }

    ad = index.catalog.ads[at]
    if not meter.spend(ad.keywords.size) { return false }
    score = page.score(ad)
    if score == 0 or not best.is_within_reach(score, at) { continue }

    if not meter.spend(page.exclusions.size) { return false }
    if page.is_excluded_by(index.catalog.advertisers[ad.advertiser]) { continue }
    best.offer(Hit { ad: at, advertiser: ad.advertiser, score })
  }

  true
}
