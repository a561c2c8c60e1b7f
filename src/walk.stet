// The order in which a search reads the index's lists for a page's terms. Each is read from its
// heaviest entry down, and in proportion to its ceiling. So a search that's cut short has looked
// where the most points are, and one long list can't hold up the short ones.
//
// The order needn't be followed to find out where it leads, except among entries that tie. Those
// are left to ties.stet.
import ./entry { Weight }
import ./index { Index, Postings }
import ./page { Page }

// An entry's points over its place in its list, counting from 1. The more urgent entry comes first.
pub data Urgency { points: Int, place: Int }

pub inline fn Urgency.is_above(self, other: Urgency) -> Bool {
  @points * other.place > other.points * @place
}

// A place in one term's list. `ceiling` is the points of the entry there, or 0 at the end.
pub data Mark { depth: Size, ceiling: Int }

pub inline fn Mark.urgency(self) -> Urgency { Urgency { points: @ceiling, place: @depth + 1 } }

// The entries of one term's list from one mark up to another.
pub data Run { term: Size, from: Mark, to: Mark }

pub inline fn Run.size(self) -> Size { @to.depth - @from.depth }

// A part of the walk: the entries after those of earlier stretches that are as urgent as `least`.
pub type Stretch {
  pub readonly least: Urgency,
  pub readonly runs: List<Run> = [],  // none of which is empty
  pub readonly size: Size = 0,        // in entries
  pub readonly drop: Int = 0,         // how much lower the ceiling is at its end
}

inline fn Stretch.add(edit self, run: Run) {
  if run.size() == 0 { return }
  @runs.push(run)
  @size += run.size()
  @drop += run.from.ceiling - run.to.ceiling
}

fn empty_stretch(least: Urgency, room: Size) -> Stretch {
  var stretch = Stretch { least }
  stretch.runs.reserve_exact(room)
  stretch
}

data TermList { entries: Postings, page_weight: Weight }

pub type Walk {
  pub readonly index: read Index,
  pub readonly page: read Page,
  lists: List<TermList>,
}

pub fn new(index: Index, page: Page) -> Walk {
  for term in page.terms { index.prefetch_postings(term.keyword) }
  lists = page.terms.map(term => TermList {
    entries: index.postings(term.keyword),
    page_weight: term.weight,
  })

  for list in lists { list.entries.prefetch(0, 1) }
  Walk { index, page, lists }
}

pub inline fn Walk.entries(self, term: Size) -> read Postings { @lists[term].entries }
pub fn Walk.ad_at(self, term: Size, depth: Size) -> Size { @index.ad_of(@entries(term).at(depth)) }

pub inline fn Walk.mark(self, term: Size, depth: Size) -> Mark {
  list = @lists[term]
  if depth == list.entries.size { return Mark { depth, ceiling: 0 } }
  Mark { depth, ceiling: list.page_weight * @index.weight_of(list.entries.at(depth)) }
}

// The whole walk, as one stretch.
pub fn Walk.whole(self) -> Stretch {
  var whole = empty_stretch(Urgency { points: 0, place: 1 }, @lists.size)
  for term, list in @lists {
    whole.add(Run { term, from: @mark(term, 0), to: Mark { depth: list.entries.size, ceiling: 0 } })
  }

  whole
}

// Removes and returns the entries that are as urgent as `least`.
pub fn Walk.split_off(self, edit stretch: Stretch, least: Urgency) -> Stretch {
  var first = empty_stretch(least, stretch.runs.size), kept: Size = 0
  for at in 0..stretch.runs.size {
    run = stretch.runs[at]
    middle = if least.is_above(run.from.urgency()) { run.from } else { @mark_after(least, run) }
    first.add(Run { ..run, to: middle })
    stretch.runs[kept] = Run { ..run, from: middle }
    kept += Int(middle.depth < run.to.depth)
  }

  stretch.runs.truncate(kept)
  stretch.size -= first.size
  stretch.drop -= first.drop
  first
}

// Asks for the memory that `split_off` will read, so that its waits overlap.
pub fn Walk.prefetch(self, stretch: Stretch, least: Urgency) {
  for run in stretch.runs {
    @entries(run.term).prefetch(run.from.depth, least.last_place(run.from.ceiling, run.to.depth))
  }
}

// How deep a list would be read if all of its entries had these points.
inline fn Urgency.last_place(self, points: Int, limit: Size) -> Size {
  min(points * @place / @points, limit)
}

// The run's first entry must be as urgent as `least`.
inline fn Walk.mark_after(self, least: Urgency, run: Run) -> Mark {
  var high = least.last_place(run.from.ceiling, run.to.depth)
  if run.to.ceiling == run.from.ceiling { return Mark { ..run.from, depth: high } }
  deepest = @mark(run.term, high)
  if deepest.ceiling == run.from.ceiling { return deepest }

  lightest = @mark(run.term, high - 1).ceiling
  if lightest < run.from.ceiling {
    var low = max(run.from.depth + 1, least.last_place(lightest, high))
    while low < high {
      middle = (low + high) / 2
      is_late = least.is_above(@mark(run.term, middle).urgency())
      (low, high) = (if is_late { low } else { middle + 1 }, if is_late { middle } else { high })
    }
  }

  @mark(run.term, high)
}

// An urgency that splits a stretch into two that aren't empty, or none if all of its entries tie.
pub fn Walk.middle_of(self, stretch: Stretch) -> Urgency? {
  longest = try stretch.runs.max_by(run => run.size())
  if longest.size() > 1 {
    return @mark(longest.term, longest.from.depth + (longest.size() - 1) / 2).urgency()
  }

  // Each run is one entry, so take the more urgent of two that differ.
  one = longest.from.urgency()
  for run in stretch.runs {
    if run.from.urgency().is_above(one) { return run.from.urgency() }
    if one.is_above(run.from.urgency()) { return one }
  }

  none
}

// The urgency of the first entry that has this ad, which must be in the stretch.
pub fn Walk.first_sight(self, stretch: Stretch, ad: Size) -> Urgency {
  var first = Urgency { points: 0, place: 1 }
  all = @index.catalog.keywords
  start = all.start(ad)
  for at in start..start + all.count(ad) {
    share = @page.match_at(all, at) else continue
    run = stretch.runs.get(stretch.runs.partition_point(run => run.term < share.term)) else continue
    if run.term != share.term or not run.to.ceiling <= share.points <= run.from.ceiling { continue }
    depth = @entries(run.term).depth_of(@index.entry(share.rank, ad), run.from.depth, run.to.depth)
    urgency = Urgency { points: share.points, place: depth + 1 }
    if depth < run.to.depth and urgency.is_above(first) { first = urgency }
  }

  first
}
