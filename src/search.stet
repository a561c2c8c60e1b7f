// Finds the best ads for a page.
import ./catalog { Catalog }
import ./page { Page }
import ./shortlist { Hit }

pub fn best_ads(catalog: Catalog, page: Page, count: Size) -> List<Hit> {
  require count >= 1

  var best = shortlist.new(count)
  for at, ad in catalog.ads {
    score = page.score(ad)
    if score == 0 or page.is_excluded_by(catalog.advertisers[ad.advertiser]) { continue }
    best.offer(Hit { ad: at, advertiser: ad.advertiser, score })
  }

  best.hits
}
