// Why no unseen ad can score more than a walk's ceiling.
part of walk

// No two of an ad's keywords share a list, so if each is within its list's ceiling, their total is
// within the ceilings' total.
proof fn within_total(page: Page, keywords: [Keyword], ceilings: [Int]) {
  require ceilings.size == page.keywords.size, every ceiling in ceilings { ceiling >= 0 }
  require every later in 0..keywords.size {
    every earlier in 0..later { keywords[earlier].id != keywords[later].id }
  }

  require every keyword in keywords {
    if page.positions.get(keyword.id) is some(page_keyword) {
      page.worth(keyword) <= ceilings[page_keyword]
    }
  }

  claim page.relevance(keywords) <= ceilings.sum()
  decreases keywords.size

  if keywords.last() is some(last) {
    others = keywords[..keywords.size - 1]
    match page.positions.get(last.id) {
      some(page_keyword) => within_total(page, others, ceilings.with_item_at(page_keyword, 0))
      none => within_total(page, others, ceilings)
    }
  }
}

// An unseen ad's entries are all in the unread parts of their lists, so none is heavier than its
// list's next one.
proof fn unseen_is_under_ceiling(walk: Walk, at: Size) {
  require at < walk.index.catalog.ads.size, not walk.seen.has(at)
  claim walk.page.relevance(walk.index.catalog.ads[at].keywords) <= walk.ceiling

  keywords = walk.index.catalog.ads[at].keywords
  within_total(walk.page, keywords, walk.keyword_ceilings)
}

// An unseen ad that's earlier than some list's next one falls at least a point short on that
// keyword, since equal weights are listed in the catalog's order.
proof fn earlier_is_below_ceiling(walk: Walk, at: Size, short: Size) {
  require at < walk.index.catalog.ads.size, not walk.seen.has(at)
  require short < walk.depths.size, walk.depths[short] < list_of(walk.index, walk.page, short).size
  require at < list_of(walk.index, walk.page, short)[walk.depths[short]].ad
  claim walk.page.relevance(walk.index.catalog.ads[at].keywords) < walk.ceiling

  keywords = walk.index.catalog.ads[at].keywords
  lowered = walk.keyword_ceilings.with_item_at(short, walk.keyword_ceilings[short] - 1)
  within_total(walk.page, keywords, lowered)
}
