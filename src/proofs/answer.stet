// Why what a search finds for a page is what the rules ask for its request.
part of answer

proof fn has_the_same_score(catalog: Catalog, request: Request, page: Page, ad: Size) {
  require page.is_for(catalog.vocabulary, request)
  claim search.hit_for(catalog, page, ad) == rules.scored(catalog, request, ad)

  all = catalog.keywords
  prove every at in all.start_of(ad)..all.end_of(ad) {
    page.worth(all, at) == rules.points(catalog, request, at)
  }
}

proof fn page_stands_for_request(catalog: Catalog, request: Request, page: Page) {
  require page.is_for(catalog.vocabulary, request)
  claim every advertiser: Size {
    rules.may_appear(catalog, request, advertiser) != page.is_barred(catalog, advertiser)
  }

  claim every hit: Hit {
    rules.eligible_ads(catalog, request).has(hit) == search.is_eligible(catalog, page, hit)
  } by {
    has_the_same_score(catalog, request, page, hit.ad)
    is_eligible_if_listed(catalog, request, hit)
  }
}

proof fn is_eligible_if_listed(catalog: Catalog, request: Request, hit: Hit) {
  claim rules.eligible_ads(catalog, request).has(hit)
    == (hit.ad < catalog.keywords.ad_count()
      and hit == rules.scored(catalog, request, hit.ad)
      and hit.score > 0
      and rules.may_appear(catalog, request, hit.advertiser))

  unfold rules.eligible_ads(catalog, request)
  all = range_list(0, catalog.keywords.ad_count())
    .map(ad => rules.scored(catalog, request, Size(ad)))
  prove if hit.ad < all.size { all[hit.ad] == rules.scored(catalog, request, hit.ad) }
}

// A list that accounts for every hit is the one that picking the best, again and again, gives.
proof fn only_one_list_is_right(hits: [Hit], count: Int, list: [Hit]) {
  require list.size <= count, is_ranked(list), has_no_advertiser_twice(list)
  require every held in list { hits.has(held) }
  require every hit in hits { accounts_for(list, count, hit) }
  claim list == rules.winners(hits, count)
  decreases count

  if count > 0 and rules.best_of(hits) is some(top) {
    prove accounts_for(list, count, top) and list.size > 0

    // Nothing outranks the best, so the list can only account for it by starting with it.
    prove list[0] == top
    others = hits.filter(hit => hit.advertiser != top.advertiser)
    only_one_list_is_right(others, count - 1, list[1..])
  }
}
