// Finds the best ads for a page, within an allowance of work.
//
// This is Fagin's threshold algorithm: it walks the index, and stops once no ad that it hasn't seen
// can make the list. plain/search.stet does that an entry at a time. This gets the same outcome,
// steps included, by leaping over whole stretches of the walk, and closing in on where it stops.
part proofs/search

import ./catalog as catalogs { Catalog }
import ./index { Index }
import ./owners { owner_of }
import ./page { Page }
import ./shortlist { Hit, Shortlist, accounts_for, has_no_advertiser_twice, is_ranked }
import ./sieve as sieves { Sieve }
import ./ties as all_ties { Ties }
import ./walk as walks { Mark, Run, Stretch, Urgency, Walk, ceiling_at, depth_at, is_no_later }

pub data Outcome { hits: List<Hit>, is_complete: Bool, steps: Size }

// An ad that may make the list, and when it first comes up.
data Candidate { hit: Hit, urgency: Urgency }

type Ending = complete | out_of_steps

// It takes a step to read an entry of the index, to look for one of an ad's keywords on the page,
// or to look for one of the page's exclusions among an advertiser's.
type Search {
  walk: read Walk,
  allowance: Size,
  steps: Size = 0,
  depth: Size = 0,  // how many entries have been read
  ceiling: Int,     // the most that an ad can score if it hasn't come up yet
  best: Shortlist,
  sieve: Sieve,
  ties: Ties = all_ties.new(),
  sifted_depth: Size = 0,               // how far the search has looked for candidates
  candidates: List<Candidate> = [],     // those from `depth` up to there, the soonest last
  marks: ProofOnly<List<Mark>>,         // the point in the walk that has been reached
  sifted_marks: ProofOnly<List<Mark>>,  // the point at `sifted_depth`
}
  claim @steps <= @allowance
  claim is_allowed(@walk, @best)
  claim every method {
    @best.capacity == old @best.capacity
      and @allowance == old @allowance
      and identical(@walk, old @walk)
  }

// How many keywords have been looked for on the page so far: exactly, and by their sketches alone.
spec fn keywords_scored() -> Int { Page.match_at.calls.size }

spec fn keywords_sifted() -> Int {
  Sieve.sift.calls.sum(call => call.result?.keyword_count else 0)
}

// What the checks of exclusions so far would cost, in steps.
spec fn cost_of_checks(page: Page) -> Int { Page.is_excluded_by.calls.size * page.exclusions.size }

// The hit is a real ad with its real score, which matches the page.
pub spec fn is_real(catalog: Catalog, page: Page, hit: Hit) -> Bool {
  hit.ad < catalog.keywords.ad_count() and hit == hit_for(catalog, page, hit.ad) and hit.score > 0
}

pub spec fn is_eligible(catalog: Catalog, page: Page, hit: Hit) -> Bool {
  is_real(catalog, page, hit) and not page.is_barred(catalog, hit.advertiser)
}

pub spec fn hit_for(catalog: Catalog, page: Page, ad: Size) -> Hit {
  opaque

  claim result.ad == ad

  Hit {
    ad,
    advertiser: owner_of(catalog.advertisers, ad),
    score: page.relevance(catalog.keywords, ad),
  }
}

// Any eligible ad that isn't listed has lost to its own advertiser's, or to a full list.
pub spec fn misses_nothing(catalog: Catalog, page: Page, count: Int, hits: [Hit]) -> Bool {
  every hit: Hit {
    if is_eligible(catalog, page, hit) { accounts_for(hits, count, hit) }
  }
}

// No move costs more: to read an entry, to score an ad, or to check an advertiser.
pub spec fn is_too_few(catalog: Catalog, page: Page, steps: Int) -> Bool {
  steps < 1 or steps < catalog.keywords.most_per_ad or steps < page.exclusions.size
}

// Each new stretch aims to make the part that has been walked this many times as long.
const growth = 4

pub fn best_ads(index: Index, page: Page, count: Size, allowance: Size) -> Outcome {
  require count >= 1
  claim result.steps <= allowance
  claim result.hits.size <= count
    and is_ranked(result.hits)
    and has_no_advertiser_twice(result.hits)
  claim every hit in result.hits { is_eligible(index.catalog, page, hit) }
  claim if result.is_complete { misses_nothing(index.catalog, page, count, result.hits) }

  // The work is tied to the allowance. An ad is sifted once. It may then be scored, looked for in
  // its stretch, and scored again as the search closes in.
  claim keywords_sifted() <= allowance and keywords_scored() <= 3 * allowance

  claim never uses Catalog.excludes except [Search.leap_over, Search.step_through]

  // It only gives up when it can't afford its next move.
  claim result.is_complete or is_too_few(index.catalog, page, allowance - result.steps)

  walk = walks.new(index, page)
  var rest = walk.whole()
  var search = Search {
    walk,
    allowance,
    ceiling: rest.drop,
    best: shortlist.new(count),
    sieve: sieves.new(index.catalog.ad_count()),
    marks: proof_only(rest.starts),
    sifted_marks: proof_only(rest.starts),
  }

  proof starts_out_sound(search, rest)

  // The stretches that come before `rest`, the soonest last.
  var coming = List<Stretch>(), ending = search.ending()
  while ending is none {
    invariant identical(search.walk, walk)
      and search.allowance == allowance
      and search.best.capacity == count
    invariant if ending == :complete { search.is_complete() }
    invariant if ending is none {
      search.is_sound() and lie_ahead(walk, search.marks, search.sifted_marks, coming, rest)
    }

    invariant if ending == :out_of_steps {
      is_too_few(index.catalog, page, allowance - search.steps)
    }

    spec ahead = if ending is none { search.cost_ahead() } else { allowance }

    invariant keywords_sifted() <= ahead and keywords_scored() <= 2 * ahead + search.steps

    var stretch = coming.pop() else search.next_stretch(edit rest)
    prove search.is_before(stretch)
      and lie_ahead(walk, stretch.ends, search.sifted_marks, coming, rest)
    proof still_lie_ahead(walk, stretch.ends, search.sifted_marks, stretch.ends, coming, rest)
    if search.leap_over(stretch) { continue }
    if walk.middle_of(stretch) is some(middle) {
      spec (whole, later) = (stretch, coming)
      first = walk.split_off(edit stretch, middle)
      proof halves_lie_ahead(walk, search.sifted_marks, whole, first, stretch, later, rest)
      coming.push(stretch)
      coming.push(first)
    } else {
      ending = search.step_through(stretch) else search.ending()
    }
  }

  Outcome { hits: search.best.hits, is_complete: ending == :complete, steps: search.steps }
}

fn Search.ending(self) -> Ending? {
  claim result != :out_of_steps and if result == :complete and @is_sound() { @is_complete() }

  proof if @is_sound() and @ceiling < max(lowest_score_of(@best), 1) { ends_under_the_list(self) }
  if @ceiling < max(@best.lowest_score(), 1) { :complete } else { none }
}

// If no weight fell, the lists would be read to a total depth of `ordinal`, less what's rounded off
// each. So this has at least one entry.
fn Search.next_stretch(self, edit rest: Stretch) -> Stretch {
  proved require @walk.has(rest)
  claim @walk.has(result) and @walk.has(rest)
  claim result.starts == old rest.starts and result.ends == rest.starts

  least = Urgency { points: @ceiling, ordinal: growth * @depth + rest.runs.size }
  @walk.prefetch(rest, least)
  @walk.split_off(edit rest, least)
}

// Returns false, and spends nothing, if there aren't that many steps left.
fn Search.spend(edit self, steps: Size) -> Bool {
  claim identical(self, Search { ..old self, steps: @steps })
  claim result == (steps <= @allowance - old @steps)
    and @steps == old @steps + if result { steps } else { 0 }

  if steps > @allowance - @steps { return false }
  @steps += steps
  true
}

// Reads the stretch list by list. Returns false, and stays where it is, if the search might stop
// on the way.
fn Search.leap_over(edit self, stretch: Stretch) -> Bool {
  proved require @is_sound() and @is_before(stretch)
  claim @is_sound() and @marks == if result { stretch.ends } else { stretch.starts }
  claim @sifted_marks == old @sifted_marks or @sifted_marks == stretch.ends

  claim @steps >= old @steps and keywords_sifted() <= @cost_ahead() - (old self).cost_ahead()
  claim keywords_scored() <= 2 * (@cost_ahead() - (old self).cost_ahead())

  // No ad is scored, and no more than one entry is read, unless the remaining steps cover it.
  claim before Sieve.read(_, _, read) { read.size <= max(old @allowance - old @steps, 1) }
  claim before Sieve.sift(sieve, all) {
    stretch.size + all.cost_of_all(sieve.new_ads()) <= old @allowance - old @steps
  }

  // It may try the checks in any order, then among those that tie, and then in their real order.
  claim cost_of_checks(old @walk.page) <= 3 * (old @allowance - old @steps)

  if @ceiling - stretch.drop <= @best.lowest_score() { return false }
  if not @seems_affordable(stretch.size) { return false }

  @sieve.read(@walk, stretch)
  proof walks.cost_rises_by(@walk, stretch.starts, stretch.ends, @sieve.new_ads())
  proof walks.later_is_deeper(@sifted_marks, stretch.starts)
  proof walks.later_is_deeper(stretch.starts, @sifted_marks)
  proof walks.cost_never_falls(@walk, @sifted_marks, stretch.starts)
  prove @has_read(stretch)
  has_landed = if @depth < @sifted_depth {
    @land_in_order(stretch, @sieve.keyword_count(@walk.index.catalog.keywords))
  } else {
    @sift(stretch)
  }

  proof walks.stays_come_up(@walk, stretch.starts, stretch.ends)
  if not has_landed { @sieve.forget() }
  has_landed
}

// Judges by what entries have cost so far, which saves reading a stretch only to undo it.
fn Search.seems_affordable(self, entry_count: Size) -> Bool {
  claim if result { entry_count <= max(@allowance - @steps, 1) }

  entry_count <= 1 or entry_count * ((@steps + 1) / (@depth + 1) + 1) <= @allowance - @steps
}

// Scores the new ads of a stretch that has just been read, and tries to land after it.
fn Search.sift(edit self, stretch: Stretch) -> Bool {
  proved require @has_read(stretch) and @walk.cost_by(@sifted_marks) <= @walk.cost_by(@marks)
  claim if result { @has_landed(stretch) } else { @has_read(stretch) }
  claim @sifted_marks == old @sifted_marks or @sifted_marks == stretch.ends
  claim cost_of_checks(old @walk.page) <= 3 * (old @allowance - old @steps)

  claim @steps >= old @steps and keywords_sifted() <= @cost_ahead() - (old self).cost_ahead()
  claim keywords_scored() <= 2 * (@cost_ahead() - (old self).cost_ahead())
  claim before Sieve.sift(sieve, all) {
    stretch.size + all.cost_of_all(sieve.new_ads()) <= old @allowance - old @steps
  }

  all = @walk.index.catalog.keywords

  // Nothing is scored that the allowance doesn't cover.
  left = @allowance - @steps - stretch.size
  if stretch.size * all.most_per_ad > left and @sieve.keyword_count(all) > left { return false }

  prove all.cost_of_all(@sieve.new_ads())
    <= @sieve.new_ads().size * all.most_per_ad
    <= stretch.size * all.most_per_ad
  sifted = @sieve.sift(all, @walk.page, @best.lowest_score())
  hits = @hits_among(sifted.promising)
  prove every ad: Size {
    if @walk.has_come_up(stretch.ends, ad) {
      is_settled(@walk, @best, ad) or any hit in hits { hit.ad == ad }
    }
  } by {
    if @sieve.new_ads().has(ad) and not sifted.promising.has(ad) {
      low_score_is_settled(@walk, @best, ad)
    }
  }

  var best = copy @best
  if hits.size * @walk.page.exclusions.size <= left - sifted.keyword_count
      and offer_in_any_order(edit best, @walk, hits)
      and @land(stretch, best, sifted.keyword_count, hits.size) {
    return true
  }

  @candidates = as_candidates(@walk, stretch, hits)
  @sifted_depth = @depth + stretch.size
  @sifted_marks = proof_only(stretch.ends)
  @land_in_order(stretch, sifted.keyword_count)
}

fn as_candidates(walk: Walk, stretch: Stretch, hits: [Hit]) -> List<Candidate> {
  claim every candidate in result { hits.has(candidate.hit) }
  claim every hit in hits { is_among(result, hit.ad) }
  claim keywords_scored() == cost_of_hits(walk, hits)

  var candidates = List<Candidate>()
  candidates.reserve_exact(hits.size)
  for at, hit in hits {
    invariant candidates.size == at
      and every earlier in 0..at { candidates[earlier].hit == hits[earlier] }
    invariant keywords_scored() == cost_of_hits(walk, hits[..at])

    candidates.push(Candidate { hit, urgency: walk.first_sight(stretch, hit.ad) })
  }

  candidates.sort_with((a, b) => b.urgency.is_above(a.urgency))
  candidates
}

// Those that are within reach.
fn Search.hits_among(self, ads: [Size]) -> List<Hit> {
  claim every hit in result { is_real(@walk.index.catalog, @walk.page, hit) }
  claim every ad in ads {
    is_settled(@walk, @best, ad) or any hit in result { hit.ad == ad }
  }

  claim cost_of_hits(@walk, result) <= keywords_scored()
    and keywords_scored() == @walk.index.catalog.keywords.cost_of_all(ads)

  catalog = @walk.index.catalog
  var hits = List<Hit>()
  for ad in ads { catalog.prefetch_advertiser(ad) }
  for at, ad in ads {
    invariant every hit in hits { is_real(catalog, @walk.page, hit) }
    invariant every earlier in ads[..at] {
      is_settled(@walk, @best, earlier) or any hit in hits { hit.ad == earlier }
    }

    invariant cost_of_hits(@walk, hits) <= catalog.keywords.cost_of_all(ads[..at])
    invariant keywords_scored() == catalog.keywords.cost_of_all(ads[..at])

    score = @score_within_reach(ad) else continue
    hit = Hit { ad, advertiser: catalog.advertiser_of(ad), score }
    if not @walk.page.exclusions.is_empty() { catalog.prefetch_exclusions(hit.advertiser) }
    hits.push(hit)
  }

  hits
}

// Returns none if the ad has no points, or too few to make the list.
inline fn Search.score_within_reach(self, ad: Size) -> Int? {
  claim if result is some(score) {
    is_real(@walk.index.catalog, @walk.page, Hit {
      ad,
      advertiser: owner_of(@walk.index.catalog.advertisers, ad),
      score,
    })
  } else {
    is_settled(@walk, @best, ad)
  }

  claim keywords_scored() == @walk.index.catalog.keywords.cost_of(ad)

  score = @walk.page.score(@walk.index.catalog.keywords, ad)
  if score > 0 and @best.is_within_reach(score, ad) { score } else { none }
}

fn Search.land_in_order(edit self, stretch: Stretch, keyword_count: Size) -> Bool {
  proved require @has_read(stretch) and is_no_later(stretch.ends, @sifted_marks)
  proved require keyword_count == cost_of_stretch(@walk, stretch)
  claim @steps >= old @steps
  claim if result { @has_landed(stretch) } else { @has_read(stretch) }
  claim @sifted_marks == old @sifted_marks
  claim cost_of_checks(old @walk.page) <= 2 * (old @allowance - old @steps)

  left = Size.of(@allowance - @steps - stretch.size - keyword_count) else return false
  var best = copy @best
  (checks, waiting) = @offer_candidates(edit best, stretch.least, left) else return false

  // Going by urgency leaves none behind that has come up. With this, a wrong urgency could only
  // make the search slow or change its count, so none has to be proved right.
  if @candidates[..waiting].any(candidate => @sieve.has_seen(candidate.hit.ad)) { return false }
  proof walks.stays_come_up(@walk, stretch.ends, @sifted_marks)
  if not @land(stretch, best, keyword_count, checks) { return false }
  @candidates.truncate(waiting)
  true
}

// Moves past the stretch with this list, unless the search might have stopped inside it.
fn Search.land(
  edit self,
  stretch: Stretch,
  take best: Shortlist,
  keyword_count: Size,
  checks: Size,
) -> Bool {
  proved require is_allowed(@walk, best) and best.capacity == @best.capacity
  proved require @has_read(stretch) and settles_as_much(@walk, @best, best)
  proved require keyword_count == cost_of_stretch(@walk, stretch)
  proved require every ad: Size {
    if @walk.has_come_up(stretch.ends, ad) { is_settled(@walk, best, ad) }
  }

  claim if result {
    @has_landed(stretch) and identical(@best, best)
  } else {
    identical(self, old self)
  }

  claim @steps >= old @steps
    and @candidates == old @candidates
    and @sifted_marks == old @sifted_marks

  ceiling = @ceiling - stretch.drop
  steps = stretch.size + keyword_count + checks * @walk.page.exclusions.size
  if ceiling <= best.lowest_score() or not @spend(steps) { return false }
  (@best, @ceiling, @depth) = (best, ceiling, @depth + stretch.size)
  @marks = proof_only(stretch.ends)
  true
}

// Offers, in order, those that are as urgent as `least`. Returns how many of them had their
// exclusions checked, and how many candidates are left, or none if that takes over `steps`.
fn Search.offer_candidates(
  edit self,
  edit best: Shortlist,
  least: Urgency,
  steps: Size,
) -> (Size, Size)? {
  proved require is_allowed(@walk, best) and are_real(@walk, @candidates)
  claim is_allowed(@walk, best)
    and best.capacity == old best.capacity
    and settles_as_much(@walk, old best, best)
  claim identical(self, Search { ..old self, ties: @ties, candidates: @candidates })
  claim are_real(@walk, @candidates) and has_all(@candidates, old @candidates)
  claim if result is some((_, left)) {
    left <= @candidates.size
      and every at in left..@candidates.size { is_settled(@walk, best, @candidates[at].hit.ad) }
  }

  claim cost_of_checks(old @walk.page) <= 2 * steps

  cost = @walk.page.exclusions.size
  var checks: Size = 0, end = @candidates.size, trial_steps = steps
  while end > 0 and not least.is_above(@candidates[end - 1].urgency) {
    invariant are_real(@walk, @candidates) and has_all(@candidates, old @candidates)
    invariant checks * cost <= steps
      and cost_of_checks(@walk.page) + trial_steps <= checks * cost + steps

    urgency = @candidates[end - 1].urgency
    var start = end - 1
    while start > 0 and not urgency.is_above(@candidates[start - 1].urgency) { start -= 1 }
    if end - start > 1
        and order_may_matter(best, @walk, @candidates[start..end], edit trial_steps) {
      ads = @ties.entries_at(@walk, urgency)
        .map(entry => @walk.ad_at(entry.page_keyword, entry.depth))
      put_in_order(edit @candidates, start, end, ads)
    }

    for at in start..end {
      invariant every earlier in start..at { is_settled(@walk, best, @candidates[earlier].hit.ad) }
      invariant checks * cost <= steps
        and cost_of_checks(@walk.page) + trial_steps <= checks * cost + steps

      hit = @candidates[at].hit
      checks += Int(best.is_within_reach(hit.score, hit.ad))
      if checks * cost > steps { return none }
      offer(edit best, @walk, hit)
    }

    end = start
  }

  (checks, end)
}

// Puts those from `start` to `end` in the order of `ads`.
fn put_in_order(edit candidates: [Candidate], start: Size, end: Size, ads: [Size]) {
  claim candidates[end..] == (old candidates)[end..]
  claim every candidate in candidates { (old candidates).has(candidate) }
  claim every candidate in old candidates { candidates.has(candidate) }

  positions = first_positions(ads)
  candidates[start..end].sort_by(it => positions.get(it.hit.ad) else panic("it has an entry"))
}

// Passages can make thousands of entries tie, which is too many to search for each.
fn first_positions(items: [Size]) -> Map<Size, Size> {
  var positions = Map<Size, Size>()
  positions.reserve(items.size)
  for at, item in items { _ = positions.get_or_insert(item, at) }
  positions
}

// Finding out takes some of `steps`. If there aren't enough, it's taken to matter.
fn order_may_matter(best: Shortlist, walk: Walk, tied: [Candidate], edit steps: Size) -> Bool {
  proved require is_allowed(walk, best) and are_real(walk, tied)
  claim cost_of_checks(walk.page) + steps <= old steps

  hits = tied.map(candidate => candidate.hit).filter(hit => best.is_within_reach(hit.score, hit.ad))
  if hits.size <= 1 { return false }
  steps = Size.of(steps - hits.size * walk.page.exclusions.size) else return true
  var after = copy best
  not offer_in_any_order(edit after, walk, hits)
}

// The order of offers can't change the list. But one may put another out of reach, and so save the
// steps of its check. Returns false if that could have happened.
fn offer_in_any_order(edit best: Shortlist, walk: Walk, hits: [Hit]) -> Bool {
  proved require is_allowed(walk, best)
    and every hit in hits { is_real(walk.index.catalog, walk.page, hit) }
  claim is_allowed(walk, best)
    and best.capacity == old best.capacity
    and settles_as_much(walk, old best, best)
  claim every hit in hits { is_settled(walk, best, hit.ad) }
  claim Page.is_excluded_by.calls.size <= hits.size

  for at, hit in hits {
    // An offer settles its own ad, and unsettles no other.
    invariant every earlier in hits[..at] { is_settled(walk, best, earlier.ad) }
    invariant Page.is_excluded_by.calls.size <= at

    offer(edit best, walk, hit)
  }

  walk.page.exclusions.is_empty()
    or hits.all(hit => best.is_within_reach(hit.score, hit.ad) or best.hits.has(hit))
}

fn offer(edit best: Shortlist, walk: Walk, hit: Hit) {
  proved require is_allowed(walk, best) and is_real(walk.index.catalog, walk.page, hit)
  claim is_allowed(walk, best)
    and best.capacity == old best.capacity
    and settles_as_much(walk, old best, best)
  claim is_settled(walk, best, hit.ad)
  claim Page.is_excluded_by.calls.size <= Int((old best).is_within_reach(hit.score, hit.ad))

  if not best.would_take(hit) { return }
  if not walk.page.is_excluded_by(walk.index.catalog, hit.advertiser) { best.offer(hit) }
}

// Reads entries that all tie, one at a time. Returns none if the search goes on after them.
fn Search.step_through(edit self, stretch: Stretch) -> Ending? {
  proved require @is_sound() and @is_before(stretch)
  proved require every run in stretch.runs { run.to.depth == run.from.depth + 1 }
  claim if result is none { @is_sound() and @marks == stretch.ends }
  claim if result == :complete { @is_complete() }
  claim @sifted_marks == old @sifted_marks
  claim cost_of_checks(old @walk.page) <= @steps - old @steps
  claim keywords_scored() <= @steps - old @steps
  claim if result is none { @cost_ahead() >= (old self).cost_ahead() }
  claim if result == :out_of_steps {
    is_too_few(@walk.index.catalog, @walk.page, @allowance - @steps)
  }

  proof walks.cost_never_falls(@walk, stretch.starts, stretch.ends)
  var runs = copy stretch.runs
  if runs.size > 1 {
    entries = @ties.entries_at(@walk, runs[0].from.urgency())
    positions = first_positions(entries.map(entry => entry.page_keyword))
    runs.sort_by(run => positions.get(run.page_keyword) else panic("it has an entry"))
  }

  for at, run in runs {
    invariant @is_sound() and @sifted_marks == old @sifted_marks
    invariant walks.are_runs_between(runs[at..], @marks, stretch.ends)
    invariant cost_of_checks(@walk.page) <= @steps - old @steps
    invariant keywords_scored() <= @steps - old @steps

    prove runs[at..] == [] + [run] + runs[at + 1..]
    proof walks.shortens_a_run([], run, runs[at + 1..], @marks, stretch.ends, run.to)
    if @step(run) is some(ending) { return ending }
  }

  while @candidates.last() is some(next) and @sieve.has_seen(next.hit.ad) {
    invariant @is_sound()

    @candidates.pop()
  }

  none
}

// Reads a run of one entry. Returns none if the search goes on after it.
fn Search.step(edit self, run: Run) -> Ending? {
  proved require @is_sound() and @marks.get(run.page_keyword) == run.from
  proved require @walk.is_mark(run.page_keyword, run.to) and run.to.depth == run.from.depth + 1
  claim if result is none {
    @is_sound() and @marks == (old @marks).with_item_at(run.page_keyword, run.to)
  }

  claim if result == :complete { @is_complete() }
  claim @sifted_marks == old @sifted_marks
  claim cost_of_checks(old @walk.page) <= @steps - old @steps
  claim keywords_scored() <= @steps - old @steps
  claim if result == :out_of_steps {
    is_too_few(@walk.index.catalog, @walk.page, @allowance - @steps)
  }

  // An unseen ad can at best tie with the ceiling, and then it isn't earlier than this one.
  ad = @walk.ad_at(run.page_keyword, run.from.depth)
  if not @best.is_within_reach(@ceiling, ad) {
    proof ends_in_a_tie(self, run.page_keyword, ad)
    return :complete
  }

  if not @spend(1) { return :out_of_steps }
  proof walks.passes_one_entry(@walk, @marks, run.page_keyword, run.to)
  proof walks.cost_rises_by(
    @walk,
    @marks,
    @marks.with_item_at(run.page_keyword, run.to),
    if @sieve.is_seen(ad) { [] } else { [ad] },
  )
  @depth += 1
  @ceiling -= run.from.ceiling - run.to.ceiling
  @marks = proof_only(@marks.with_item_at(run.page_keyword, run.to))
  if not @sieve.see(ad) { return none }

  catalog = @walk.index.catalog
  if not @spend(catalog.keywords.count(ad)) { return :out_of_steps }
  score = @score_within_reach(ad) else return none
  if not @spend(@walk.page.exclusions.size) { return :out_of_steps }
  offer(edit @best, @walk, Hit { ad, advertiser: catalog.advertiser_of(ad), score })
  none
}
