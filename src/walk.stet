// The order in which a search reads the index's lists for a page's terms. Each is read from its
// heaviest entry down, and in proportion to its ceiling. So a search that's cut short has looked
// where the most points are, and one long list can't hold up the short ones.
//
// The order needn't be followed to find out where it leads, except among entries that tie. Those
// are left to ties.stet.
import ./index { Index, Postings }
import ./page { Page }

// An entry's points over its place in its list, counting from 1. The more urgent entry comes first.
pub data Urgency { points: Int, place: Int }

pub inline fn Urgency.is_above(self, other: Urgency) -> Bool {
  @points * other.place > other.points * @place
}

// A place in one term's list. `ceiling` is the points of the entry there, or 0 at the end.
pub data Mark { depth: Size, ceiling: Int }

pub inline fn Mark.urgency(self) -> Urgency { Urgency { points: @ceiling, place: @depth + 1 } }

// A point in the walk, with a mark for each term and their totals. `ceiling` is the most that an
// ad can score if it hasn't come up yet.
pub data Point { marks: List<Mark>, depth: Size, ceiling: Int }

fn point(take marks: List<Mark>) -> Point {
  Point {
    depth: marks.sum(mark => Int(mark.depth)),
    ceiling: marks.sum(mark => mark.ceiling),
    marks,
  }
}

// That of the first entry after this point. At the end, it's below any entry's.
pub fn Point.next_urgency(self) -> Urgency {
  var next = Urgency { points: 0, place: 1 }
  for mark in @marks {
    if mark.urgency().is_above(next) { next = mark.urgency() }
  }

  next
}

// The term that has the most entries between this point and a later one.
pub fn Point.busiest_term(self, later: Point) -> Size {
  var busiest: Size = 0, most = 0
  for term, mark in @marks {
    count = later.marks[term].depth - mark.depth
    if count > most { (busiest, most) = (term, count) }
  }

  busiest
}

pub fn Point.move_mark(edit self, term: Size, mark: Mark) {
  @depth += mark.depth - @marks[term].depth
  @ceiling += mark.ceiling - @marks[term].ceiling
  @marks[term] = mark
}

pub data Walk { index: read Index, page: read Page, lists: List<Postings> }

pub fn new(index: Index, page: Page) -> Walk {
  lists = page.terms.map(term => index.postings(term.keyword))
  for list in lists { list.entries.prefetch(list.start) }
  Walk { index, page, lists }
}

pub inline fn Walk.mark(self, term: Size, depth: Size) -> Mark {
  list = @lists[term]
  if depth == list.size { return Mark { depth, ceiling: 0 } }
  Mark { depth, ceiling: @page.terms[term].weight * @index.weight_of(list.at(depth)) }
}

pub fn Walk.start(self) -> Point { point(List.filled_by(@lists.size, term => @mark(term, 0))) }

pub fn Walk.end(self) -> Point {
  point(@lists.map(list => Mark { depth: list.size, ceiling: 0 }))
}

// The point just after every entry that's as urgent as `least`, which must be between these two.
fn Walk.point_after(self, least: Urgency, from: Point, to: Point) -> Point {
  var after = copy from
  for term, mark in from.marks {
    if mark.depth < to.marks[term].depth and not least.is_above(mark.urgency()) {
      after.move_mark(term, @mark_after(least, term, mark, to.marks[term].depth))
    }
  }

  after
}

fn Walk.mark_after(self, least: Urgency, term: Size, from: Mark, limit: Size) -> Mark {
  // If the list's weight stays as it is, then `high` is the answer.
  var high = min(from.ceiling * least.place / least.points, limit)
  var low =
    max(from.depth + 1, min(@mark(term, high - 1).ceiling * least.place / least.points, high))
  while low < high {
    middle = (low + high) / 2
    if least.is_above(@mark(term, middle).urgency()) { high = middle } else { low = middle + 1 }
  }

  @mark(term, low)
}

// A point that's later than `from`, and at most `count` entries later. `from` can't be the end.
pub fn Walk.point_within(self, count: Size, from: Point, end: Point) -> Point {
  require count > from.depth + from.marks.size

  @point_after(Urgency { points: from.ceiling, place: count }, from, end)
}

// A point between two others, or none if all of the entries between them tie.
pub fn Walk.point_between(self, from: Point, to: Point) -> Point? {
  widest = from.busiest_term(to)
  width = to.marks[widest].depth - from.marks[widest].depth
  if width > 1 {
    middle = @mark(widest, from.marks[widest].depth + (width - 1) / 2)
    return @point_after(middle.urgency(), from, to)
  }

  // No list has more than one entry here, so stop after the more urgent of two that differ.
  one = from.marks[widest].urgency()
  for term, mark in from.marks {
    if mark.depth == to.marks[term].depth { continue }
    if mark.urgency().is_above(one) { return @point_after(mark.urgency(), from, to) }
    if one.is_above(mark.urgency()) { return @point_after(one, from, to) }
  }

  none
}

pub fn Walk.ad_at(self, term: Size, depth: Size) -> Size { @index.ad_of(@lists[term].at(depth)) }

// The urgency of the first entry that has this ad, which must be between the points.
pub fn Walk.first_sight(self, ad: Size, from: Point, to: Point) -> Urgency {
  var first = Urgency { points: 0, place: 1 }
  @page.each_match(@index.catalog.keywords, ad, share => {
    list = @lists[share.term]
    end = list.start + to.marks[share.term].depth
    start = list.start + from.marks[share.term].depth
    at = list.entries.first_at_least(start, end, @index.entry(share.rank, ad))
    urgency = Urgency { points: share.points, place: at - list.start + 1 }
    if at < end and urgency.is_above(first) { first = urgency }
  })

  first
}
