// Finds the best ads for a page, within an allowance of work.
//
// This is Fagin's threshold algorithm: it walks the index, and stops once no ad that it hasn't seen
// can make the list. plain/search.stet does that an entry at a time. This gets the same outcome,
// steps included, by leaping over whole stretches of the walk, and closing in on where it stops.
import ./index { Index }
import ./page { Page }
import ./shortlist { Hit, Shortlist }
import ./sieve as sieves { Sieve }
import ./ties as all_ties { Ties }
import ./walk as walks { Point, Urgency, Walk }

pub data Outcome { hits: List<Hit>, is_complete: Bool, steps: Size }

// An ad that may make the list, and when it first comes up.
data Candidate { ad: Size, score: Int, urgency: Urgency }

type Ending = complete | out_of_steps

// It takes a step to read an entry of the index, to look for one of an ad's keywords on the page,
// or to look for one of the page's topics among an advertiser's exclusions.
type Search {
  walk: read Walk,
  allowance: Size,
  steps: Size = 0,
  reached: Point,
  best: Shortlist,
  sieve: Sieve,
  ties: Ties = all_ties.new(),
  scored_depth: Size = 0,            // how far the search has looked for candidates
  candidates: List<Candidate> = [],  // those from `reached` up to there, the soonest last
}

// Each stretch aims to make the part that has been walked this many times as long.
const growth = 2

pub fn best_ads(index: Index, page: Page, count: Size, allowance: Size) -> Outcome {
  require count >= 1

  walk = walks.new(index, page)
  end = walk.end()
  var search = Search {
    walk,
    allowance,
    reached: walk.start(),
    best: shortlist.new(count),
    sieve: sieves.new(index.catalog.ad_count()),
  }

  // The points to reach, with the nearest last.
  var goals = List<Point>(), ending = search.ending()
  while ending is none {
    goal = goals.pop() else walk.point_within(
      growth * search.reached.depth + page.terms.size + 1,
      search.reached,
      end,
    )
    if search.leap_to(goal) { continue }
    if walk.point_between(search.reached, goal) is some(middle) {
      goals.push(goal)
      goals.push(middle)
    } else {
      ending = search.step_to(goal) else search.ending()
    }
  }

  Outcome { hits: search.best.hits, is_complete: ending == :complete, steps: search.steps }
}

fn Search.ending(self) -> Ending? {
  if @reached.ceiling < max(@best.lowest_score(), 1) { :complete } else { none }
}

// Returns false, and spends nothing, if there aren't that many steps left.
fn Search.spend(edit self, steps: Size) -> Bool {
  if steps > @allowance - @steps { return false }
  @steps += steps
  true
}

// Reads every entry up to `goal`, list by list. Returns false, and stays where it is, if the search
// might stop on the way.
fn Search.leap_to(edit self, goal: Point) -> Bool {
  entry_count = goal.depth - @reached.depth
  left = @allowance - @steps
  if goal.ceiling <= @best.lowest_score() or not @seems_affordable(entry_count) { return false }

  var steps = entry_count + @sieve.read(@walk, @reached, goal)
  if steps <= left {
    if goal.depth > @scored_depth { @find_candidates(goal) }
    var best = copy @best
    (checks, waiting) = @offer_candidates(edit best, goal)
    steps += checks * @walk.page.topics.size
    if steps <= left and goal.ceiling > best.lowest_score() {
      @candidates.truncate(waiting)
      (@best, @reached) = (best, goal)
      return @spend(steps)
    }
  }

  @sieve.forget()
  false
}

// Judges by what entries have cost so far, which saves reading a stretch only to undo it.
fn Search.seems_affordable(self, entry_count: Size) -> Bool {
  entry_count <= 1 or entry_count * ((@steps + 1) / (@reached.depth + 1) + 1) <= @allowance - @steps
}

fn Search.find_candidates(edit self, goal: Point) {
  all = @walk.index.catalog.keywords
  @candidates.clear()
  for ad in @sieve.promising(all, @walk.page, @best.lowest_score()) {
    score = @walk.page.score(all, ad)
    if @best.is_within_reach(score, ad) {
      @candidates.push(Candidate { ad, score, urgency: @walk.first_sight(ad, @reached, goal) })
    }
  }

  @candidates.sort_with((a, b) => b.urgency.is_above(a.urgency))
  @scored_depth = goal.depth
}

// Offers those that come up before `goal`, in order. Returns how many of them had their exclusions
// checked, and how many candidates are left.
fn Search.offer_candidates(edit self, edit best: Shortlist, goal: Point) -> (Size, Size) {
  var checks: Size = 0, end = @candidates.size
  if end == 0 { return (0, 0) }
  next = goal.next_urgency()
  while end > 0 and @candidates[end - 1].urgency.is_above(next) {
    urgency = @candidates[end - 1].urgency
    var start = end - 1
    while start > 0 and not urgency.is_above(@candidates[start - 1].urgency) { start -= 1 }

    // Their order can't change the list, but one may put another out of reach, and save its check.
    if end - start > 1
        and not @walk.page.topics.is_empty()
        and @candidates[start..end].count(it => best.is_within_reach(it.score, it.ad)) > 1 {
      ads = @ties.entries_at(@walk, urgency).map(entry => @walk.ad_at(entry.term, entry.depth))
      @candidates[start..end].sort_by(
        candidate => ads.find(candidate.ad) else panic("a candidate has an entry")
      )
    }

    for candidate in @candidates[start..end] {
      if not best.is_within_reach(candidate.score, candidate.ad) { continue }
      checks += 1
      offer(edit best, @walk, candidate.ad, candidate.score)
    }

    end = start
  }

  (checks, end)
}

fn offer(edit best: Shortlist, walk: Walk, ad: Size, score: Int) {
  advertiser = walk.index.catalog.advertiser_of(ad)
  if not walk.page.is_excluded_by(walk.index.catalog, advertiser) {
    best.offer(Hit { ad, advertiser, score })
  }
}

// Reads entries that all tie, one at a time. Returns none if the search goes on after them.
fn Search.step_to(edit self, goal: Point) -> Ending? {
  urgency = @reached.next_urgency()
  terms = if goal.depth == @reached.depth + 1 {
    [@reached.busiest_term(goal)].list()
  } else {
    @ties.entries_at(@walk, urgency).map(entry => entry.term)
  }

  all = @walk.index.catalog.keywords
  for term in terms {
    // An unseen ad can at best tie with the ceiling, and then it isn't earlier than this one.
    ad = @walk.ad_at(term, @reached.marks[term].depth)
    if not @best.is_within_reach(@reached.ceiling, ad) { return :complete }
    if not @spend(1) { return :out_of_steps }
    @reached.move_mark(term, goal.marks[term])
    if not @sieve.see(ad) { continue }

    if not @spend(all.starts.at(ad + 1) - all.starts.at(ad)) { return :out_of_steps }
    score = @walk.page.score(all, ad)
    if not @best.is_within_reach(score, ad) { continue }
    if not @spend(@walk.page.topics.size) { return :out_of_steps }
    offer(edit @best, @walk, ad, score)
  }

  @candidates.retain(candidate => urgency.is_above(candidate.urgency))
  none
}
