// Why no ad that hasn't come up can score more than the ceiling.
part of walk

pub proof fn shortens_a_run(
  before: [Run],
  run: Run,
  after: [Run],
  starts: [Mark],
  ends: [Mark],
  middle: Mark,
) {
  require are_runs_between(before + [run] + after, starts, ends)
  require middle == run.to or middle.depth < run.to.depth

  spec left = if middle == run.to { before } else { before + [Run { ..run, from: middle }] }
  claim run.page_keyword < starts.size
    and are_runs_between(left + after, starts.with_item_at(run.page_keyword, middle), ends)
}

// The ads that have come up by the end of a stretch are the earlier ones and those in its runs.
pub proof fn passes_its_runs(walk: Walk, stretch: Stretch) {
  claim every ad: Size {
    walk.has_come_up(stretch.ends, ad)
      == (walk.has_come_up(stretch.starts, ad) or any run in stretch.runs {
        walk.is_between(run.page_keyword, run.from.depth, run.to.depth, ad)
      })
  }
}

pub proof fn passes_one_entry(walk: Walk, marks: [Mark], page_keyword: Int, next: Mark) {
  require 0 <= page_keyword < marks.size,
    next.depth == marks[page_keyword].depth + 1,
    next.depth <= walk.list_of(page_keyword).size
  claim every ad: Size {
    walk.has_come_up(marks.with_item_at(page_keyword, next), ad)
      == (walk.has_come_up(marks, ad)
        or ad == walk.index.ad_in(walk.list_of(page_keyword)[next.depth - 1]))
  }
}

pub proof fn stays_come_up(walk: Walk, earlier: [Mark], later: [Mark]) {
  require is_no_later(earlier, later)
  claim every ad: Size {
    if walk.has_come_up(earlier, ad) { walk.has_come_up(later, ad) }
  }
}

// No two of an ad's keywords share a list, so if each is within its list's ceiling, their total is
// within the ceilings' total.
proof fn within_total(page: Page, all: Keywords, start: Int, end: Int, marks: [Mark]) {
  require marks.size == page.keywords.size, every mark in marks { mark.ceiling >= 0 }
  require every later in start..end {
    every earlier in start..later { all.id_at(earlier) != all.id_at(later) }
  }

  require every at in start..end {
    if page.positions.get(all.id_at(at)) is some(page_keyword) {
      page.worth(all, at) <= marks[page_keyword].ceiling
    }
  }

  claim range_list(start, end).sum(at => page.worth(all, at)) <= ceiling_at(marks)
  decreases end - start

  if start < end {
    match page.positions.get(all.id_at(end - 1)) {
      some(page_keyword) => within_total(
        page,
        all,
        start,
        end - 1,
        marks.with_item_at(page_keyword, Mark { depth: 0, ceiling: 0 }),
      )
      none => within_total(page, all, start, end - 1, marks)
    }
  }
}

// An ad that hasn't come up has its entry in the unread part of the list, so it's no heavier than
// the next one. If it's earlier than that one's ad it's lighter, since equal weights are in order.
proof fn within_its_list(walk: Walk, marks: [Mark], ad: Int, at: Int, page_keyword: Int) {
  spec all = walk.index.catalog.keywords

  require walk.is_point(marks), 0 <= ad < all.ad_count(), not walk.has_come_up(marks, ad)
  require all.start_of(ad) <= at < all.end_of(ad),
    walk.page.positions.get(all.id_at(at)) == page_keyword

  spec worth = walk.page.worth(all, at)
  claim worth <= marks[page_keyword].ceiling
  claim if worth > 0
      and walk.list_of(page_keyword).get(marks[page_keyword].depth) is some(next)
      and ad < walk.index.ad_in(next) {
    worth < marks[page_keyword].ceiling
  }

  list = walk.list_of(page_keyword)
  weight = walk.index.catalog.keywords.weight_at(at)
  unfold walk.has_come_up(marks, ad)
  unfold walk.points_at(page_keyword, marks[page_keyword].depth)
  prove not walk.is_between(page_keyword, 0, marks[page_keyword].depth, ad)
  if weight > 0 {
    prove any depth in marks[page_keyword].depth..list.size {
      walk.index.ad_in(list[depth]) == ad and walk.index.weight_in(list[depth]) == weight
    }

    next = list[marks[page_keyword].depth]
    prove weight <= walk.index.weight_in(next) - Int(ad < walk.index.ad_in(next))
  }
}

pub proof fn is_under_ceiling(walk: Walk, marks: [Mark], ad: Int) {
  require walk.is_point(marks),
    0 <= ad < walk.index.catalog.keywords.ad_count(),
    not walk.has_come_up(marks, ad)
  claim walk.page.relevance(walk.index.catalog.keywords, ad) <= ceiling_at(marks)

  all = walk.index.catalog.keywords
  prove every at in all.start_of(ad)..all.end_of(ad) {
    if walk.page.positions.get(all.id_at(at)) is some(page_keyword) {
      walk.page.worth(all, at) <= marks[page_keyword].ceiling
    }
  } by {
    within_its_list(walk, marks, ad, at, walk.page.positions[all.id_at(at)])
  }

  within_total(walk.page, all, all.start_of(ad), all.end_of(ad), marks)
}

// One that's earlier than some list's next ad falls at least a point short on that keyword.
pub proof fn is_below_ceiling(walk: Walk, marks: [Mark], ad: Int, short: Int) {
  require walk.is_point(marks),
    0 <= ad < walk.index.catalog.keywords.ad_count(),
    not walk.has_come_up(marks, ad)
  require 0 <= short < marks.size, marks[short].ceiling > 0
  require walk.list_of(short).get(marks[short].depth) is some(next) and ad < walk.index.ad_in(next)
  claim walk.page.relevance(walk.index.catalog.keywords, ad) < ceiling_at(marks)

  all = walk.index.catalog.keywords
  lowered = marks.with_item_at(short, Mark { depth: 0, ceiling: marks[short].ceiling - 1 })
  prove every at in all.start_of(ad)..all.end_of(ad) {
    if walk.page.positions.get(all.id_at(at)) is some(page_keyword) {
      walk.page.worth(all, at) <= lowered[page_keyword].ceiling
    }
  } by {
    within_its_list(walk, marks, ad, at, walk.page.positions[all.id_at(at)])
  }

  within_total(walk.page, all, all.start_of(ad), all.end_of(ad), lowered)
}

// The rest is about what a part of the walk costs.

pub proof fn runs_add_up(runs: [Run], starts: [Mark], ends: [Mark]) {
  require are_runs_between(runs, starts, ends)
  claim runs.sum(run => run.to.depth - run.from.depth) == depth_at(ends) - depth_at(starts)
  decreases runs.size

  if runs.last() is some(last) {
    others = runs[..runs.size - 1]
    runs_add_up(others, starts.with_item_at(last.page_keyword, last.to), ends)
  }
}

proof fn cost_of_members(all: Keywords, ads: [Size]) {
  require has_no_ad_twice(ads)
  claim all.cost_of_all(ads)
    == range_list(0, all.ad_count()).sum(ad => if ads.has(ad) { all.cost_of(ad) } else { 0 })
  decreases ads.size

  if ads.last() is some(last) {
    others = ads[..ads.size - 1]
    cost_of_members(all, others)
    if last < all.ad_count() {
      sum_differs_at(
        range_list(0, all.ad_count()),
        last,
        ad => if ads.has(ad) { all.cost_of(ad) } else { 0 },
        ad => if others.has(ad) { all.cost_of(ad) } else { 0 },
      )
    }
  }
}

// From one point to another, the cost rises by that of the ads that first come up between them.
pub proof fn cost_rises_by(walk: Walk, earlier: [Mark], later: [Mark], ads: [Size]) {
  require is_no_later(earlier, later), has_no_ad_twice(ads)
  require every ad: Size {
    ads.has(ad) == (walk.has_come_up(later, ad) and not walk.has_come_up(earlier, ad))
  }

  claim walk.cost_by(later) == walk.cost_by(earlier) + walk.index.catalog.keywords.cost_of_all(ads)

  stays_come_up(walk, earlier, later)
  cost_of_members(walk.index.catalog.keywords, ads)
}

pub proof fn cost_never_falls(walk: Walk, earlier: [Mark], later: [Mark]) {
  claim if is_no_later(earlier, later) { walk.cost_by(earlier) <= walk.cost_by(later) }

  if is_no_later(earlier, later) { stays_come_up(walk, earlier, later) }
}

pub proof fn later_is_deeper(earlier: [Mark], later: [Mark]) {
  claim if is_no_later(earlier, later) {
    depth_at(earlier) <= depth_at(later)
      and (depth_at(earlier) < depth_at(later) or is_no_later(later, earlier))
  }

  decreases earlier.size

  if earlier.size > 0 and later.size > 0 {
    later_is_deeper(earlier[..earlier.size - 1], later[..later.size - 1])
  }
}
