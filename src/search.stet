// Finds the best ads for a page.
import ./index { Index }
import ./page { Page }
import ./shortlist { Hit }
import ./walk as walks

pub fn best_ads(index: Index, page: Page, count: Size) -> List<Hit> {
  require count >= 1

  var best = shortlist.new(count), walk = walks.new(index, page)
  while walk.next_ad() is some(at) and best.is_within_reach(walk.ceiling, at) {
    if not walk.advance() { continue }
    ad = index.catalog.ads[at]
    score = page.score(ad)
    if score == 0 or not best.is_within_reach(score, at) { continue }
    if page.is_excluded_by(index.catalog.advertisers[ad.advertiser]) { continue }
    best.offer(Hit { ad: at, advertiser: ad.advertiser, score })
  }

  best.hits
}
