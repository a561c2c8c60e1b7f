// Why a search that ends as complete has missed no ad. Each ad that has come up is settled, and
// none of the others can score more than the ceiling.
part of search

spec fn is_allowed(walk: Walk, best: Shortlist) -> Bool {
  every hit in best.hits { is_eligible(walk.index.catalog, walk.page, hit) }
}

// The ad can't be shown, or it's on the list, or it has lost.
spec fn is_settled(walk: Walk, best: Shortlist, ad: Size) -> Bool {
  opaque
  hit = hit_for(walk.index.catalog, walk.page, ad)
  not is_eligible(walk.index.catalog, walk.page, hit) or accounts_for(best.hits, best.capacity, hit)
}

spec fn settles_as_much(walk: Walk, before: Shortlist, after: Shortlist) -> Bool {
  every ad: Size {
    if is_settled(walk, before, ad) { is_settled(walk, after, ad) }
  }
}

spec fn are_real(walk: Walk, candidates: [Candidate]) -> Bool {
  every candidate in candidates { is_real(walk.index.catalog, walk.page, candidate.hit) }
}

spec fn is_among(candidates: [Candidate], ad: Size) -> Bool {
  any candidate in candidates { candidate.hit.ad == ad }
}

spec fn has_all(candidates: [Candidate], others: [Candidate]) -> Bool {
  every ad: Size {
    if is_among(others, ad) { is_among(candidates, ad) }
  }
}

// What holds at each point that the search reaches, leaving the sieve aside.
spec fn Search.is_settled_so_far(self) -> Bool {
  @walk.is_point(@marks)
    and @depth == depth_at(@marks)
    and @ceiling == ceiling_at(@marks)
    and (every ad: Size {
      if @walk.has_come_up(@marks, ad) { is_settled(@walk, @best, ad) }
    })
    and @sifted_depth == depth_at(@sifted_marks)
    and are_real(@walk, @candidates)
    and @depth + @walk.cost_by(@marks) <= @steps
    and @walk.cost_by(@sifted_marks) <= @allowance
    and every ad: Size {
      if @walk.has_come_up(@sifted_marks, ad) {
        is_settled(@walk, @best, ad) or is_among(@candidates, ad)
      }
    }
}

// The cost of scoring all the ads that the search has looked at, whether or not it has paid yet.
spec fn Search.cost_ahead(self) -> Int { max(@walk.cost_by(@marks), @walk.cost_by(@sifted_marks)) }

spec fn Search.is_sound(self) -> Bool { @is_settled_so_far() and @sieve.is_at(@walk, @marks) }

spec fn Search.is_before(self, stretch: Stretch) -> Bool {
  is_next(@walk, @marks, @sifted_marks, stretch)
}

// The sieve has gone ahead to the end of the stretch.
spec fn Search.has_read(self, stretch: Stretch) -> Bool {
  @is_settled_so_far()
    and @marks == stretch.starts
    and @walk.has(stretch)
    and @sieve.is_at(@walk, stretch.ends)
    and @sieve.new_ads().size <= stretch.size
    and @walk.index.catalog.keywords.cost_of_all(@sieve.new_ads())
      == cost_of_stretch(@walk, stretch)
    and every ad: Size {
      @sieve.new_ads().has(ad)
        == (@walk.has_come_up(stretch.ends, ad) and not @walk.has_come_up(stretch.starts, ad))
    }
}

spec fn cost_of_stretch(walk: Walk, stretch: Stretch) -> Int {
  walk.cost_by(stretch.ends) - walk.cost_by(stretch.starts)
}

spec fn Search.has_landed(self, stretch: Stretch) -> Bool { @is_sound() and @marks == stretch.ends }

spec fn Search.is_complete(self) -> Bool {
  misses_nothing(@walk.index.catalog, @walk.page, @best.capacity, @best.hits)
}

// The stretch starts here. If that's in the part that has been sifted, then all of it is.
spec fn is_next(walk: Walk, here: [Mark], sifted: [Mark], stretch: Stretch) -> Bool {
  stretch.starts == here
    and walk.has(stretch)
    and (is_no_later(sifted, here) or is_no_later(stretch.ends, sifted))
}

// The coming stretches follow one another from here, and then so does the rest.
spec fn lie_ahead(
  walk: Walk,
  here: [Mark],
  sifted: [Mark],
  coming: [Stretch],
  rest: Stretch,
) -> Bool {
  decreases coming.size

  if coming.last() is some(next) {
    is_next(walk, here, sifted, next)
      and lie_ahead(walk, next.ends, sifted, coming[..coming.size - 1], rest)
  } else {
    rest.starts == here and walk.has(rest) and is_no_later(sifted, here)
  }
}

proof fn still_lie_ahead(
  walk: Walk,
  here: [Mark],
  sifted: [Mark],
  now_sifted: [Mark],
  coming: [Stretch],
  rest: Stretch,
) {
  require lie_ahead(walk, here, sifted, coming, rest), is_no_later(now_sifted, here)
  claim lie_ahead(walk, here, now_sifted, coming, rest)
  decreases coming.size

  if coming.last() is some(next) {
    still_lie_ahead(walk, next.ends, sifted, now_sifted, coming[..coming.size - 1], rest)
  }
}

proof fn halves_lie_ahead(
  walk: Walk,
  sifted: [Mark],
  whole: Stretch,
  first: Stretch,
  second: Stretch,
  later: [Stretch],
  rest: Stretch,
) {
  require is_next(walk, whole.starts, sifted, whole),
    lie_ahead(walk, whole.ends, sifted, later, rest)
  require walk.has(first), walk.has(second)
  require first.starts == whole.starts, first.ends == second.starts, second.ends == whole.ends
  claim lie_ahead(walk, whole.starts, sifted, later + [second] + [first], rest)

  prove lie_ahead(walk, second.starts, sifted, later + [second], rest)
}

proof fn starts_out_sound(search: Search, whole: Stretch) {
  require search.walk.has(whole), every mark in whole.starts { mark.depth == 0 }
  require every mark in whole.ends { mark.ceiling == 0 }
  require search.marks == whole.starts,
    search.sifted_marks == whole.starts,
    search.ceiling == whole.drop
  require search.depth == 0, search.sifted_depth == 0, search.candidates.is_empty()
  require every ad: Size { not search.sieve.is_seen(ad) }
  claim search.is_sound() and search.cost_ahead() == 0

  prove every ad: Size { not search.walk.has_come_up(whole.starts, ad) }
}

spec fn lowest_score_of(best: Shortlist) -> Int { best.hits.get(best.capacity - 1)?.score else 0 }

proof fn low_score_is_settled(walk: Walk, best: Shortlist, ad: Size) {
  require walk.page.relevance(walk.index.catalog.keywords, ad) < max(lowest_score_of(best), 1)
  claim is_settled(walk, best, ad)
}

proof fn ends_under_the_list(search: Search) {
  require search.is_sound(), search.ceiling < max(lowest_score_of(search.best), 1)
  claim search.is_complete()

  prove every ad in 0..search.walk.index.catalog.keywords.ad_count() {
    is_settled(search.walk, search.best, ad)
  } by {
    if not search.walk.has_come_up(search.marks, ad) {
      walks.is_under_ceiling(search.walk, search.marks, ad)
    }
  }
}

// Even with the ceiling's score, the next ad on this keyword's list would lose to all that are
// held.
proof fn ends_in_a_tie(search: Search, page_keyword: Int, next: Size) {
  spec walk = search.walk

  require search.is_sound(), 0 <= page_keyword < search.marks.size
  require walk.list_of(page_keyword).get(search.marks[page_keyword].depth) is some(entry)
    and walk.index.ad_in(entry) == next
  require search.best.hits.size == search.best.capacity
  require every held in search.best.hits {
    held.score > search.ceiling or (held.score == search.ceiling and held.ad <= next)
  }

  claim search.is_complete()

  prove every ad in 0..search.walk.index.catalog.keywords.ad_count() {
    is_settled(search.walk, search.best, ad)
  } by {
    if not search.walk.has_come_up(search.marks, ad) {
      walks.is_under_ceiling(search.walk, search.marks, ad)
      if ad < next {
        walks.is_below_ceiling(search.walk, search.marks, ad, page_keyword)
      }

      unfold is_settled(search.walk, search.best, ad)
    }
  }
}

spec fn cost_of_hits(walk: Walk, hits: [Hit]) -> Int {
  hits.sum(hit => walk.index.catalog.keywords.cost_of(hit.ad))
}
