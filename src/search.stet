// Finds the best ads for a page, within an allowance of work.
//
// This is Fagin's threshold algorithm: it walks the index, and stops once no ad that it hasn't seen
// can make the list. plain/search.stet does that an entry at a time. This gets the same outcome,
// steps included, by leaping over whole stretches of the walk, and closing in on where it stops.
import ./catalog as catalogs { Catalog }
import ./index { Index }
import ./page { Page }
import ./shortlist { Hit, Shortlist, accounts_for, has_no_advertiser_twice, is_ranked }
import ./sieve as sieves { Sieve }
import ./ties as all_ties { Ties }
import ./walk as walks { Stretch, Urgency, Walk }

pub data Outcome { hits: List<Hit>, is_complete: Bool, steps: Size }

// An ad that may make the list, and when it first comes up.
data Candidate { hit: Hit, urgency: Urgency }

type Ending = complete | out_of_steps

// It takes a step to read an entry of the index, to look for one of an ad's keywords on the page,
// or to look for one of the page's topics among an advertiser's exclusions.
type Search {
  walk: read Walk,
  allowance: Size,
  steps: Size = 0,
  depth: Size = 0,  // how many entries have been read
  ceiling: Int,     // the most that an ad can score if it hasn't come up yet
  best: Shortlist,
  sieve: Sieve,
  ties: Ties = all_ties.new(),
  sifted_depth: Size = 0,            // how far the search has looked for candidates
  candidates: List<Candidate> = [],  // those from `depth` up to there, the soonest last
}
  claim @steps <= @allowance
  claim is_allowed(@walk, @best)
  claim every method {
    @best.capacity == old @best.capacity
      and @allowance == old @allowance
      and identical(@walk, old @walk)
  }

spec fn is_allowed(walk: Walk, best: Shortlist) -> Bool {
  every hit in best.hits { not walk.page.is_barred(walk.index.catalog, hit.advertiser) }
}

// The hit is a real ad with its real score, which matches the page and isn't excluded from it.
spec fn is_eligible(catalog: Catalog, page: Page, hit: Hit) -> Bool {
  hit.ad < catalog.ad_count()
    and hit == hit_for(catalog, page, hit.ad)
    and hit.score > 0
    and not page.is_barred(catalog, hit.advertiser)
}

spec fn hit_for(catalog: Catalog, page: Page, ad: Size) -> Hit {
  Hit { ad, advertiser: catalog.advertiser_of(ad), score: page.relevance(catalog.keywords, ad) }
}

// Any eligible ad that isn't listed has lost to its own advertiser's, or to a full list.
spec fn misses_nothing(catalog: Catalog, page: Page, count: Int, hits: [Hit]) -> Bool {
  every ad in 0..catalog.ad_count() {
    if is_eligible(catalog, page, hit_for(catalog, page, ad)) {
      accounts_for(hits, count, hit_for(catalog, page, ad))
    }
  }
}

// Each new stretch aims to make the part that has been walked this many times as long.
const growth = 4

pub fn best_ads(index: Index, page: Page, count: Size, allowance: Size) -> Outcome {
  require count >= 1
  claim result.steps <= allowance
  claim result.hits.size <= count
    and is_ranked(result.hits)
    and has_no_advertiser_twice(result.hits)
  claim every hit in result.hits { not page.is_barred(index.catalog, hit.advertiser) }
  tested claim every hit in result.hits { is_eligible(index.catalog, page, hit) }
  tested claim if result.is_complete { misses_nothing(index.catalog, page, count, result.hits) }

  walk = walks.new(index, page)
  var rest = walk.whole()
  var search = Search {
    walk,
    allowance,
    ceiling: rest.drop,
    best: shortlist.new(count),
    sieve: sieves.new(index.catalog.ad_count()),
  }

  // The stretches that come before `rest`, the soonest last.
  var coming = List<Stretch>(), ending = search.ending()
  while ending is none {
    invariant identical(search.walk, walk)
    invariant walk.has(rest) and every stretch in coming { walk.has(stretch) }

    var stretch = coming.pop() else search.next_stretch(edit rest)
    if search.leap_over(stretch) { continue }
    if walk.middle_of(stretch) is some(middle) {
      first = walk.split_off(edit stretch, middle)
      coming.push(stretch)
      coming.push(first)
    } else {
      ending = search.step_through(stretch) else search.ending()
    }
  }

  Outcome { hits: search.best.hits, is_complete: ending == :complete, steps: search.steps }
}

fn Search.ending(self) -> Ending? {
  if @ceiling < max(@best.lowest_score(), 1) { :complete } else { none }
}

// If no weight fell, the lists would be read to a total depth of `place`, less what's rounded off
// each. So this has at least one entry.
fn Search.next_stretch(self, edit rest: Stretch) -> Stretch {
  proved require @walk.has(rest)
  claim @walk.has(result) and @walk.has(rest)
  claim result.starts == old rest.starts and result.ends == rest.starts

  least = Urgency { points: @ceiling, place: growth * @depth + rest.runs.size }
  @walk.prefetch(rest, least)
  @walk.split_off(edit rest, least)
}

// Returns false, and spends nothing, if there aren't that many steps left.
fn Search.spend(edit self, steps: Size) -> Bool {
  if steps > @allowance - @steps { return false }
  @steps += steps
  true
}

// Reads the stretch list by list. Returns false, and stays where it is, if the search might stop
// on the way.
fn Search.leap_over(edit self, stretch: Stretch) -> Bool {
  proved require @walk.has(stretch)

  if @ceiling - stretch.drop <= @best.lowest_score() { return false }
  if not @seems_affordable(stretch.size) { return false }

  @sieve.read(@walk, stretch)
  has_landed = if @depth < @sifted_depth {
    @land_in_order(stretch, @sieve.keyword_count(@walk.index.catalog.keywords))
  } else {
    @sift(stretch)
  }

  if not has_landed { @sieve.forget() }
  has_landed
}

// Judges by what entries have cost so far, which saves reading a stretch only to undo it.
fn Search.seems_affordable(self, entry_count: Size) -> Bool {
  entry_count <= 1 or entry_count * ((@steps + 1) / (@depth + 1) + 1) <= @allowance - @steps
}

// Scores the new ads of a stretch that has just been read, and tries to land after it.
fn Search.sift(edit self, stretch: Stretch) -> Bool {
  all = @walk.index.catalog.keywords

  // Nothing is scored that the allowance doesn't cover.
  left = @allowance - @steps - stretch.size
  if stretch.size * all.most_per_ad > left and @sieve.keyword_count(all) > left { return false }

  sifted = @sieve.sift(all, @walk.page, @best.lowest_score())
  hits = @hits_among(sifted.promising)
  var best = copy @best
  if offer_in_any_order(edit best, @walk, hits)
      and @land(stretch, best, sifted.keyword_count, hits.size) {
    return true
  }

  @candidates = hits.map(hit => Candidate { hit, urgency: @walk.first_sight(stretch, hit.ad) })
  @candidates.sort_with((a, b) => b.urgency.is_above(a.urgency))
  @sifted_depth = @depth + stretch.size
  @land_in_order(stretch, sifted.keyword_count)
}

// Those that are within reach.
fn Search.hits_among(self, ads: [Size]) -> List<Hit> {
  catalog = @walk.index.catalog
  var hits = List<Hit>()
  for ad in ads { catalog.prefetch_advertiser(ad) }
  for ad in ads {
    score = @walk.page.score(catalog.keywords, ad)
    if not @best.is_within_reach(score, ad) { continue }
    hit = Hit { ad, advertiser: catalog.advertiser_of(ad), score }
    if not @walk.page.topics.is_empty() { catalog.prefetch_exclusions(hit.advertiser) }
    hits.push(hit)
  }

  hits
}

fn Search.land_in_order(edit self, stretch: Stretch, keyword_count: Size) -> Bool {
  var best = copy @best
  (checks, waiting) = @offer_candidates(edit best, stretch.least)
  if not @land(stretch, best, keyword_count, checks) { return false }
  @candidates.truncate(waiting)
  true
}

// Moves past the stretch with this list, unless the search might have stopped inside it.
fn Search.land(
  edit self,
  stretch: Stretch,
  take best: Shortlist,
  keyword_count: Size,
  checks: Size,
) -> Bool {
  proved require is_allowed(@walk, best) and best.capacity == @best.capacity

  ceiling = @ceiling - stretch.drop
  steps = stretch.size + keyword_count + checks * @walk.page.topics.size
  if ceiling <= best.lowest_score() or not @spend(steps) { return false }
  (@best, @ceiling, @depth) = (best, ceiling, @depth + stretch.size)
  true
}

// Offers, in order, those that are as urgent as `least`. Returns how many of them had their
// exclusions checked, and how many candidates are left.
fn Search.offer_candidates(edit self, edit best: Shortlist, least: Urgency) -> (Size, Size) {
  proved require is_allowed(@walk, best)
  claim is_allowed(@walk, best) and best.capacity == old best.capacity

  var checks: Size = 0, end = @candidates.size
  while end > 0 and not least.is_above(@candidates[end - 1].urgency) {
    urgency = @candidates[end - 1].urgency
    var start = end - 1
    while start > 0 and not urgency.is_above(@candidates[start - 1].urgency) { start -= 1 }
    if end - start > 1 and order_matters(best, @walk, @candidates[start..end]) {
      ads = @ties.entries_at(@walk, urgency).map(entry => @walk.ad_at(entry.term, entry.depth))
      @candidates[start..end].sort_by(it => ads.find(it.hit.ad) else panic("it has an entry"))
    }

    for candidate in @candidates[start..end] {
      if not best.is_within_reach(candidate.hit.score, candidate.hit.ad) { continue }
      checks += 1
      offer(edit best, @walk, candidate.hit)
    }

    end = start
  }

  (checks, end)
}

fn order_matters(best: Shortlist, walk: Walk, tied: [Candidate]) -> Bool {
  hits = tied.map(candidate => candidate.hit).filter(hit => best.is_within_reach(hit.score, hit.ad))
  var after = copy best
  hits.size > 1 and not offer_in_any_order(edit after, walk, hits)
}

// The order of offers can't change the list. But one may put another out of reach, and so save the
// steps of its check. Returns false if that could have happened.
fn offer_in_any_order(edit best: Shortlist, walk: Walk, hits: [Hit]) -> Bool {
  claim if is_allowed(walk, old best) { is_allowed(walk, best) }
  claim best.capacity == old best.capacity

  for hit in hits { offer(edit best, walk, hit) }
  walk.page.topics.is_empty()
    or hits.all(hit => best.is_within_reach(hit.score, hit.ad) or best.hits.has(hit))
}

fn offer(edit best: Shortlist, walk: Walk, hit: Hit) {
  claim if is_allowed(walk, old best) { is_allowed(walk, best) }
  claim best.capacity == old best.capacity

  if not best.would_take(hit) { return }
  if not walk.page.is_excluded_by(walk.index.catalog, hit.advertiser) { best.offer(hit) }
}

// Reads entries that all tie, one at a time. Returns none if the search goes on after them.
fn Search.step_through(edit self, stretch: Stretch) -> Ending? {
  var runs = copy stretch.runs
  if runs.size > 1 {
    entries = @ties.entries_at(@walk, runs[0].from.urgency())
    runs.sort_by(run => entries.find_where(it => it.term == run.term) else panic("it has an entry"))
  }

  catalog = @walk.index.catalog
  for run in runs {
    // An unseen ad can at best tie with the ceiling, and then it isn't earlier than this one.
    ad = @walk.ad_at(run.term, run.from.depth)
    if not @best.is_within_reach(@ceiling, ad) { return :complete }
    if not @spend(1) { return :out_of_steps }
    @depth += 1
    @ceiling -= run.from.ceiling - run.to.ceiling
    if not @sieve.see(ad) { continue }

    if not @spend(catalog.keywords.count(ad)) { return :out_of_steps }
    score = @walk.page.score(catalog.keywords, ad)
    if not @best.is_within_reach(score, ad) { continue }
    if not @spend(@walk.page.topics.size) { return :out_of_steps }
    offer(edit @best, @walk, Hit { ad, advertiser: catalog.advertiser_of(ad), score })
  }

  while @candidates.last() is some(next) and not stretch.least.is_above(next.urgency) {
    @candidates.pop()
  }

  none
}
