// Reads the index's lists for a page's keywords, each from its heaviest entry down, and keeps a
// ceiling on the score of any ad that hasn't come up yet. This is Fagin's threshold algorithm.
part proofs/walk

import bitset { BitSet }
import ./catalog { Keyword }
import ./index { Entry, Index }
import ./page { Page }

// A keyword whose list has entries left. Their order only decides how soon a search ends.
data Turn { page_keyword: Size, urgency: F64 }

fn is_sooner(a: Turn, b: Turn) -> Bool { a.urgency > b.urgency }

pub type Walk {
  pub readonly index: read Index,
  pub readonly page: read Page,
  pub readonly seen: BitSet = BitSet.new(),  // the ads that have come up
  pub readonly ceiling: Int,  // the total of `keyword_ceilings`
  keyword_ceilings: List<Int>,  // the most that each keyword can add to an unseen ad's score
  depths: List<Size>,  // how many entries of each keyword's list have been read
  turns: Heap<Turn>,
}
  claim @depths.size == @page.keywords.size and @keyword_ceilings.size == @page.keywords.size
  claim every held in @page.keywords { held.id < @index.lists.size }
  claim every page_keyword, depth in @depths {
    depth <= list_of(@index, @page, page_keyword).size
      and @keyword_ceilings[page_keyword] == keyword_ceiling(@index, @page, page_keyword, depth)
      and every at in 0..depth { @seen.has(list_of(@index, @page, page_keyword)[at].ad) }
  }

  claim @ceiling == @keyword_ceilings.sum()

fn list_of(index: Index, page: Page, page_keyword: Size) -> [Entry] {
  index.lists[page.keywords[page_keyword].id]
}

fn keyword_ceiling(index: Index, page: Page, page_keyword: Size, depth: Size) -> Int {
  list = list_of(index, page, page_keyword)
  if depth < list.size { page.keywords[page_keyword].weight * list[depth].weight } else { 0 }
}

// Each list is read in proportion to its ceiling. So a search that's cut short has looked where the
// most points are, and one long list can't hold up the short ones.
fn turn(page_keyword: Size, ceiling: Int, depth: Size) -> Turn {
  Turn { page_keyword, urgency: F64(ceiling) / F64(depth + 1) }
}

// A search spends most of its time waiting for memory. An ad's record points to its keywords, so
// it's asked for earlier than they are.
fn prefetch(index: Index, upcoming: [Entry]) {
  if upcoming.get(3) is some(entry) { index.catalog.ads.prefetch(entry.ad) }
  if upcoming.get(1) is some(entry) {
    for at in 0..12 by 4 { index.catalog.ads[entry.ad].keywords.prefetch(at) }
  }
}

pub fn new(index: Index, page: Page) -> Walk {
  proved require every held in page.keywords { held.id < index.lists.size }
  claim identical(result.index, index) and identical(result.page, page)
  claim every ad: Int { not result.seen.has(ad) }

  keyword_ceilings = List.filled_by(
    page.keywords.size,
    page_keyword => keyword_ceiling(index, page, page_keyword, 0),
  )
  var turns = Heap<Turn>()
  for page_keyword, ceiling in keyword_ceilings {
    if ceiling > 0 { turns.push(turn(page_keyword, ceiling, 0), is_sooner) }
  }

  depths = List<Size>.filled(page.keywords.size, 0)
  Walk { index, page, ceiling: keyword_ceilings.sum(), keyword_ceilings, depths, turns }
}

fn Walk.next_keyword(self) -> Size {
  @turns.peek()?.page_keyword else panic("a keyword with a ceiling always has a turn")
}

// The ad in the next entry, or none once every list has been read.
pub fn Walk.next_ad(self) -> Size? {
  // An unseen ad can at best tie with the ceiling, and then it isn't earlier than this one.
  claim every at, ad in @index.catalog.ads {
    if not @seen.has(at) {
      @page.relevance(ad.keywords) <= @ceiling
        and if result is some(next) and at < next { @page.relevance(ad.keywords) < @ceiling }
    }
  }

  claim (result is none) == (@ceiling == 0)

  prove every at, ad in @index.catalog.ads {
    if not @seen.has(at) { @page.relevance(ad.keywords) <= @ceiling }
  } by {
    unseen_is_under_ceiling(self, at)
  }

  if @ceiling == 0 { return none }
  page_keyword = @next_keyword()
  prove every at, ad in @index.catalog.ads {
    if not @seen.has(at)
        and page_keyword < @depths.size
        and @depths[page_keyword] < list_of(@index, @page, page_keyword).size
        and at < list_of(@index, @page, page_keyword)[@depths[page_keyword]].ad {
      @page.relevance(ad.keywords) < @ceiling
    }
  } by {
    earlier_is_below_ceiling(self, at, page_keyword)
  }

  list_of(@index, @page, page_keyword)[@depths[page_keyword]].ad
}

// Moves past the next entry, and returns false if its ad had come up before.
pub fn Walk.advance(edit self) -> Bool {
  proved require @ceiling != 0
  claim identical(@index, old @index) and identical(@page, old @page)
  claim (old self).next_ad() is some(next)
    and result == (not (old @seen).has(next))
    and every ad: Int { @seen.has(ad) == (ad == next or (old @seen).has(ad)) }

  page_keyword = @next_keyword()
  is_new = @seen.add(list_of(@index, @page, page_keyword)[@depths[page_keyword]].ad)
  @depths[page_keyword] += 1
  prefetch(@index, list_of(@index, @page, page_keyword)[@depths[page_keyword]..])
  lowered = keyword_ceiling(@index, @page, page_keyword, @depths[page_keyword])
  @ceiling += lowered - @keyword_ceilings[page_keyword]
  @keyword_ceilings[page_keyword] = lowered
  if lowered > 0 {
    @turns.replace_first(turn(page_keyword, lowered, @depths[page_keyword]), is_sooner)
  } else {
    @turns.pop(is_sooner)
  }

  is_new
}
