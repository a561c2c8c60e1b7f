// The order in which a search reads the index's lists for a page's keywords. Each is read from its
// heaviest entry down, and in proportion to its ceiling. So a search that's cut short has looked
// where the most points are, and one long list can't hold up the short ones.
//
// The order needn't be followed to find out where it leads, except among entries that tie. Those
// are left to ties.stet.
part proofs/walk

import sorted
import ./entry { Weight }
import ./index { Index, Postings }
import ./keywords { Keywords }
import ./page { Page }

// An entry's points over its ordinal, which is 1 for the first of its list. The more urgent entry
// comes first.
pub data Urgency { points: Int, ordinal: Int }

pub inline fn Urgency.is_above(self, other: Urgency) -> Bool {
  @points * other.ordinal > other.points * @ordinal
}

// A position in one keyword's list. `ceiling` is the points of the entry there, or 0 at the end.
pub data Mark { depth: Size, ceiling: Int }

pub inline fn Mark.urgency(self) -> Urgency { Urgency { points: @ceiling, ordinal: @depth + 1 } }

// A point in the walk has a mark for each keyword. This is how many entries come before it.
pub spec fn depth_at(marks: [Mark]) -> Int { marks.sum(mark => mark.depth) }

pub spec fn ceiling_at(marks: [Mark]) -> Int { marks.sum(mark => mark.ceiling) }

pub spec fn is_no_later(marks: [Mark], other: [Mark]) -> Bool {
  marks.size == other.size
    and every page_keyword, mark in marks { mark.depth <= other[page_keyword].depth }
}

// The entries of one keyword's list from one mark up to another.
pub data Run { page_keyword: Size, from: Mark, to: Mark }

pub inline fn Run.size(self) -> Size { @to.depth - @from.depth }

// A part of the walk: the entries after those of earlier stretches that are as urgent as `least`.
pub type Stretch {
  pub readonly least: Urgency,
  pub readonly runs: List<Run> = [],  // none of which is empty
  pub readonly size: Size = 0,        // in entries
  pub readonly drop: Int = 0,         // how much lower the ceiling is at its end
  pub readonly starts: ProofOnly<List<Mark>>,
  pub readonly ends: ProofOnly<List<Mark>>,
}
  claim is_no_later(@starts, @ends) and are_runs_between(@runs, @starts, @ends)
  claim @size == depth_at(@ends) - depth_at(@starts)
  claim @drop == ceiling_at(@starts) - ceiling_at(@ends)

// There's one run for each keyword whose marks differ.
pub spec fn are_runs_between(runs: [Run], starts: [Mark], ends: [Mark]) -> Bool {
  starts.size == ends.size
    and (every run in runs { is_run_between(run, starts, ends) })
    and (every page_keyword, start in starts {
      start == ends[page_keyword] or any run in runs { run.page_keyword == page_keyword }
    })
    and every later in 0..runs.size {
      every earlier in 0..later { runs[earlier].page_keyword != runs[later].page_keyword }
    }
}

spec fn is_run_between(run: Run, starts: [Mark], ends: [Mark]) -> Bool {
  starts.get(run.page_keyword) == run.from
    and ends.get(run.page_keyword) == run.to
    and run.from.depth < run.to.depth
}

inline fn Stretch.add(edit self, run: Run) {
  proved require @starts.get(run.page_keyword) == run.from and @ends[run.page_keyword] == run.from
  proved require if run.from.depth == run.to.depth { run.from == run.to }
  claim @starts == old @starts and @ends == (old @ends).with_item_at(run.page_keyword, run.to)

  if run.size() == 0 { return }
  @ends = proof_only(@ends.with_item_at(run.page_keyword, run.to))
  @runs.push(run)
  @size += run.size()
  @drop += run.from.ceiling - run.to.ceiling
}

fn empty_stretch(least: Urgency, room: Size, take at: ProofOnly<List<Mark>>) -> Stretch {
  claim result.starts == at and result.ends == at

  var stretch = Stretch { least, starts: at, ends: at }
  stretch.runs.reserve_exact(room)
  stretch
}

data KeywordList { entries: Postings, page_weight: Weight }

pub type Walk {
  pub readonly index: read Index,
  pub readonly page: read Page,
  lists: List<KeywordList>,
}
  claim @lists.size == @page.keywords.size and every page_keyword, list in @lists {
    list.entries.items() == @index.list_of(@page.keywords[page_keyword].id)
      and list.page_weight == @page.keywords[page_keyword].weight
  }

pub spec fn Walk.list_of(self, page_keyword: Int) -> [Size] {
  if @page.keywords.get(page_keyword) is some(found) { @index.list_of(found.id) } else { [] }
}

// What an entry adds to its ad's score, or 0 past the end of its list.
pub spec fn Walk.points_at(self, page_keyword: Int, depth: Int) -> Int {
  opaque

  claim 0 <= result <= 1_000_000

  entry = @list_of(page_keyword).get(depth) else return 0
  @page.keywords[page_keyword].weight * @index.weight_in(entry)
}

pub spec fn Walk.is_mark(self, page_keyword: Int, mark: Mark) -> Bool {
  mark.depth <= @list_of(page_keyword).size
    and mark.ceiling == @points_at(page_keyword, mark.depth)
    and (mark.ceiling == 0) == (mark.depth == @list_of(page_keyword).size)
}

pub spec fn Walk.is_point(self, marks: [Mark]) -> Bool {
  marks.size == @page.keywords.size
    and every page_keyword, mark in marks { @is_mark(page_keyword, mark) }
}

pub spec fn Walk.has(self, stretch: Stretch) -> Bool {
  @is_point(stretch.starts) and @is_point(stretch.ends)
}

// The ad has an entry from one depth up to another of a keyword's list.
pub spec fn Walk.is_between(self, page_keyword: Int, from: Int, to: Int, ad: Int) -> Bool {
  any depth in from..to {
    @list_of(page_keyword).get(depth) is some(entry) and @index.ad_in(entry) == ad
  }
}

// The ad has an entry before this point.
pub spec fn Walk.has_come_up(self, marks: [Mark], ad: Int) -> Bool {
  opaque
  any page_keyword, mark in marks { @is_between(page_keyword, 0, mark.depth, ad) }
}

// The steps that it takes to score every ad that has come up by this point.
pub spec fn Walk.cost_by(self, marks: [Mark]) -> Int {
  opaque

  claim result >= 0

  range_list(0, @index.catalog.keywords.ad_count())
    .sum(ad => if @has_come_up(marks, ad) { @index.catalog.keywords.cost_of(ad) } else { 0 })
}

pub spec fn has_no_ad_twice(ads: [Size]) -> Bool {
  every later in 0..ads.size {
    every earlier in 0..later { ads[earlier] != ads[later] }
  }
}

pub fn new(index: Index, page: Page) -> Walk {
  claim identical(result.index, index) and identical(result.page, page)

  for held in page.keywords { index.prefetch_postings(held.id) }
  lists = page.keywords.map(held => KeywordList {
    entries: index.postings(held.id),
    page_weight: held.weight,
  })

  for list in lists { list.entries.prefetch(0, 1) }
  Walk { index, page, lists }
}

pub inline fn Walk.entries(self, page_keyword: Size) -> read Postings {
  claim result.items() == @list_of(page_keyword)

  @lists[page_keyword].entries
}

pub fn Walk.ad_at(self, page_keyword: Size, depth: Size) -> Size {
  claim if @list_of(page_keyword).get(depth) is some(entry) { result == @index.ad_in(entry) }

  @index.ad_of(@entries(page_keyword).at(depth))
}

pub inline fn Walk.mark(self, page_keyword: Size, depth: Size) -> Mark {
  claim result.depth == depth
    and if depth <= @list_of(page_keyword).size { @is_mark(page_keyword, result) }

  list = @lists[page_keyword]
  if depth == list.entries.size { return Mark { depth, ceiling: 0 } }
  Mark { depth, ceiling: list.page_weight * @index.weight_of(list.entries.at(depth)) }
}

// The whole walk, as one stretch.
pub fn Walk.whole(self) -> Stretch {
  claim @has(result) and every mark in result.starts { mark.depth == 0 }
  claim every mark in result.ends { mark.ceiling == 0 }

  spec tops = range_list(0, @lists.size)
    .map(page_keyword => Mark { depth: 0, ceiling: @points_at(page_keyword, 0) })
  var whole = empty_stretch(Urgency { points: 0, ordinal: 1 }, @lists.size, proof_only(tops))
  for page_keyword, list in @lists {
    invariant every earlier in 0..page_keyword {
      whole.ends[earlier].ceiling == 0
        and @is_mark(earlier, tops[earlier])
        and @is_mark(earlier, whole.ends[earlier])
    }

    invariant every later in page_keyword..tops.size { whole.ends[later] == tops[later] }

    prove @points_at(page_keyword, list.entries.size) == 0
    whole.add(Run {
      page_keyword,
      from: @mark(page_keyword, 0),
      to: Mark { depth: list.entries.size, ceiling: 0 },
    })
  }

  whole
}

// Removes and returns the entries that are as urgent as `least`.
pub fn Walk.split_off(self, edit stretch: Stretch, least: Urgency) -> Stretch {
  proved require @has(stretch)
  claim @has(result) and @has(stretch)
  claim result.starts == old stretch.starts
    and result.ends == stretch.starts
    and stretch.ends == old stretch.ends

  spec (runs, starts, ends) = (stretch.runs, stretch.starts, stretch.ends)
  var first = empty_stretch(least, stretch.runs.size, proof_only(starts)), kept: Size = 0
  for at in 0..stretch.runs.size {
    invariant kept <= at and stretch.runs.size == runs.size
    invariant every later in at..runs.size { stretch.runs[later] == runs[later] }
    invariant first.starts == starts and @is_point(first.ends) and is_no_later(first.ends, ends)
    invariant are_runs_between(stretch.runs[..kept] + runs[at..], first.ends, ends)
    invariant every later in at..runs.size {
      first.ends[runs[later].page_keyword] == runs[later].from
    }

    run = stretch.runs[at]
    spec (earlier, middles) = (stretch.runs[..kept], first.ends)
    middle = if least.is_above(run.from.urgency()) { run.from } else { @mark_after(least, run) }
    first.add(Run { ..run, to: middle })
    stretch.runs[kept] = Run { ..run, from: middle }
    kept += Int(middle.depth < run.to.depth)
    prove earlier + runs[at..] == earlier + [run] + runs[at + 1..]
    proof shortens_a_run(earlier, run, runs[at + 1..], middles, ends, middle)
    prove stretch.runs[..kept]
      == if middle == run.to { earlier } else { earlier + [Run { ..run, from: middle }] }
  }

  stretch.starts = proof_only(first.ends)
  stretch.runs.truncate(kept)
  stretch.size -= first.size
  stretch.drop -= first.drop
  first
}

// Asks for the memory that `split_off` will read, so that its waits overlap.
pub fn Walk.prefetch(self, stretch: Stretch, least: Urgency) {
  for run in stretch.runs {
    @entries(run.page_keyword)
      .prefetch(run.from.depth, least.last_ordinal(run.from.ceiling, run.to.depth))
  }
}

// How deep a list would be read if all of its entries had these points.
inline fn Urgency.last_ordinal(self, points: Int, limit: Size) -> Size {
  min(points * @ordinal / @points, limit)
}

// The run's first entry must be as urgent as `least`.
inline fn Walk.mark_after(self, least: Urgency, run: Run) -> Mark {
  proved require @is_mark(run.page_keyword, run.from)
    and @is_mark(run.page_keyword, run.to)
    and run.from.depth < run.to.depth
  claim result.depth <= run.to.depth
    and if result.depth >= run.from.depth { @is_mark(run.page_keyword, result) }

  var high = least.last_ordinal(run.from.ceiling, run.to.depth)

  if run.to.ceiling == run.from.ceiling { return Mark { ..run.from, depth: high } }
  deepest = @mark(run.page_keyword, high)
  if deepest.ceiling == run.from.ceiling { return deepest }

  lightest = @mark(run.page_keyword, high - 1).ceiling
  if lightest < run.from.ceiling {
    var low = max(run.from.depth + 1, least.last_ordinal(lightest, high))
    while low < high {
      middle = (low + high) / 2
      is_late = least.is_above(@mark(run.page_keyword, middle).urgency())
      (low, high) = (if is_late { low } else { middle + 1 }, if is_late { middle } else { high })
    }
  }

  @mark(run.page_keyword, high)
}

// Going by one run is quick, but each split may then take off only a few entries, and copy all the
// other runs. That matters with more runs than this.
const many_runs = 1000

// An urgency that splits a stretch into two that aren't empty, or none if all of its entries tie.
pub fn Walk.middle_of(self, stretch: Stretch) -> Urgency? {
  claim if result is none {
    every run in stretch.runs { run.to.depth == run.from.depth + 1 }
  }

  if stretch.runs.size > many_runs and @median_of(stretch) is some(median) { return median }
  longest = try stretch.runs.max_by(run => run.size())
  if longest.size() > 1 { return @urgency_halfway(longest) }

  // Each run is one entry, so take the more urgent of two that differ.
  one = longest.from.urgency()
  for run in stretch.runs {
    if run.from.urgency().is_above(one) { return run.from.urgency() }
    if one.is_above(run.from.urgency()) { return one }
  }

  none
}

inline fn Walk.urgency_halfway(self, run: Run) -> Urgency {
  @mark(run.page_keyword, run.from.depth + (run.size() - 1) / 2).urgency()
}

// The median of the runs' middles, or if none is less urgent than that, the next one up. Returns
// none if they all tie.
fn Walk.median_of(self, stretch: Stretch) -> Urgency? {
  var middles = stretch.runs.map(run => @urgency_halfway(run))
  sorted.select_nth(edit middles, middles.size / 2, (a, b) => a.is_above(b))
  median = middles[middles.size / 2]
  if middles.any(middle => median.is_above(middle)) { return median }

  var next: Urgency? = none
  for middle in middles {
    if middle.is_above(median) and (next is none or (next is some(it) and it.is_above(middle))) {
      next = middle
    }
  }

  next
}

// The urgency of the first entry that has this ad, which must be in the stretch.
pub fn Walk.first_sight(self, stretch: Stretch, ad: Size) -> Urgency {
  claim Page.match_at.calls.size == @index.catalog.keywords.cost_of(ad)

  var first = Urgency { points: 0, ordinal: 1 }
  all = @index.catalog.keywords
  start = all.start(ad)
  for at in start..start + all.count(ad) {
    share = @page.match_at(all, at) else continue
    run = stretch.runs.get(
      stretch.runs.partition_point(run => run.page_keyword < share.page_keyword)
    ) else continue
    if run.page_keyword != share.page_keyword
        or not run.to.ceiling <= share.points <= run.from.ceiling {
      continue
    }

    depth = @entries(run.page_keyword)
      .depth_of(@index.entry(share.rank, ad), run.from.depth, run.to.depth)
    urgency = Urgency { points: share.points, ordinal: depth + 1 }
    if depth < run.to.depth and urgency.is_above(first) { first = urgency }
  }

  first
}
