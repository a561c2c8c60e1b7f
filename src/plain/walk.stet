// Reads the index's lists for a page's terms, each from its heaviest entry down, and keeps a
// ceiling on the score of any ad that hasn't come up yet. This is Fagin's threshold algorithm.
part proofs/walk

import bitset { BitSet }
import ./catalog { Keyword }
import ./index { Entry, Index }
import ./page { Page }

// A term whose list has entries left. Their order only decides how soon a search ends.
data Turn { term: Size, urgency: F64 }

fn is_sooner(a: Turn, b: Turn) -> Bool { a.urgency > b.urgency }

pub type Walk {
  pub readonly index: read Index,
  pub readonly page: read Page,
  pub readonly seen: BitSet = BitSet.new(),  // the ads that have come up
  pub readonly ceiling: Int,  // the total of `term_ceilings`
  term_ceilings: List<Int>,  // the most that each term can add to an unseen ad's score
  depths: List<Size>,  // how many entries of each term's list have been read
  turns: Heap<Turn>,
}
  claim @depths.size == @page.keywords.size and @term_ceilings.size == @page.keywords.size
  claim every held in @page.keywords { held.id < @index.lists.size }
  claim every term, depth in @depths {
    depth <= list_of(@index, @page, term).size
      and @term_ceilings[term] == term_ceiling(@index, @page, term, depth)
      and every at in 0..depth { @seen.has(list_of(@index, @page, term)[at].ad) }
  }

  claim @ceiling == @term_ceilings.sum()

fn list_of(index: Index, page: Page, term: Size) -> [Entry] { index.lists[page.keywords[term].id] }

fn term_ceiling(index: Index, page: Page, term: Size, depth: Size) -> Int {
  list = list_of(index, page, term)
  if depth < list.size { page.keywords[term].weight * list[depth].weight } else { 0 }
}

// Each list is read in proportion to its ceiling. So a search that's cut short has looked where the
// most points are, and one long list can't hold up the short ones.
fn turn(term: Size, ceiling: Int, depth: Size) -> Turn {
  Turn { term, urgency: F64(ceiling) / F64(depth + 1) }
}

// A search spends most of its time waiting for memory. An ad's record points to its keywords, so
// it's asked for earlier than they are.
fn prefetch(index: Index, upcoming: [Entry]) {
  if upcoming.get(3) is some(entry) { index.catalog.ads.prefetch(entry.ad) }
  if upcoming.get(1) is some(entry) {
    for at in 0..12 by 4 { index.catalog.ads[entry.ad].keywords.prefetch(at) }
  }
}

pub fn new(index: Index, page: Page) -> Walk {
  proved require every held in page.keywords { held.id < index.lists.size }
  claim identical(result.index, index) and identical(result.page, page)
  claim every ad: Int { not result.seen.has(ad) }

  term_ceilings = List.filled_by(page.keywords.size, term => term_ceiling(index, page, term, 0))
  var turns = Heap<Turn>()
  for term, ceiling in term_ceilings {
    if ceiling > 0 { turns.push(turn(term, ceiling, 0), is_sooner) }
  }

  depths = List<Size>.filled(page.keywords.size, 0)
  Walk { index, page, ceiling: term_ceilings.sum(), term_ceilings, depths, turns }
}

fn Walk.next_term(self) -> Size {
  @turns.peek()?.term else panic("a term with a ceiling always has a turn")
}

// The ad in the next entry, or none once every list has been read.
pub fn Walk.next_ad(self) -> Size? {
  // An unseen ad can at best tie with the ceiling, and then it isn't earlier than this one.
  claim every at, ad in @index.catalog.ads {
    if not @seen.has(at) {
      @page.relevance(ad.keywords) <= @ceiling
        and if result is some(next) and at < next { @page.relevance(ad.keywords) < @ceiling }
    }
  }

  claim (result is none) == (@ceiling == 0)

  prove every at, ad in @index.catalog.ads {
    if not @seen.has(at) { @page.relevance(ad.keywords) <= @ceiling }
  } by {
    unseen_is_under_ceiling(self, at)
  }

  if @ceiling == 0 { return none }
  term = @next_term()
  prove every at, ad in @index.catalog.ads {
    if not @seen.has(at)
        and term < @depths.size
        and @depths[term] < list_of(@index, @page, term).size
        and at < list_of(@index, @page, term)[@depths[term]].ad {
      @page.relevance(ad.keywords) < @ceiling
    }
  } by {
    earlier_is_below_ceiling(self, at, term)
  }

  list_of(@index, @page, term)[@depths[term]].ad
}

// Moves past the next entry, and returns false if its ad had come up before.
pub fn Walk.advance(edit self) -> Bool {
  proved require @ceiling != 0
  claim identical(@index, old @index) and identical(@page, old @page)
  claim (old self).next_ad() is some(next)
    and result == (not (old @seen).has(next))
    and every ad: Int { @seen.has(ad) == (ad == next or (old @seen).has(ad)) }

  term = @next_term()
  is_new = @seen.add(list_of(@index, @page, term)[@depths[term]].ad)
  @depths[term] += 1
  prefetch(@index, list_of(@index, @page, term)[@depths[term]..])
  lowered = term_ceiling(@index, @page, term, @depths[term])
  @ceiling += lowered - @term_ceilings[term]
  @term_ceilings[term] = lowered
  if lowered > 0 {
    @turns.replace_first(turn(term, lowered, @depths[term]), is_sooner)
  } else {
    @turns.pop(is_sooner)
  }

  is_new
}
