// Puts equally urgent entries in order. That order is the one in which they leave a heap of the
// lists, so it depends on the whole walk before them, and is only worked out where it matters.
import ./walk { Urgency, Walk }

data Turn { term: Size, urgency: F64 }

fn is_sooner(a: Turn, b: Turn) -> Bool { a.urgency > b.urgency }

fn as_float(urgency: Urgency) -> F64 { F64(urgency.points) / F64(urgency.place) }

pub data Entry { term: Size, depth: Size }

pub type Ties { turns: Heap<Turn> = Heap(), depths: List<Size> = [], last_asked: F64 = 0.0 }

pub fn new() -> Ties { Ties {} }

fn Ties.restart(edit self, walk: Walk) {
  @depths = List<Size>.filled(walk.page.terms.size, 0)
  @turns.clear()
  for term in 0..walk.page.terms.size {
    @turns.push(Turn { term, urgency: as_float(walk.mark(term, 0).urgency()) }, is_sooner)
  }
}

// The entries that have this urgency, in the order in which they're read.
pub fn Ties.entries_at(edit self, walk: Walk, urgency: Urgency) -> List<Entry> {
  wanted = as_float(urgency)
  if wanted >= @last_asked { @restart(walk) }
  @last_asked = wanted

  var tied = List<Entry>()
  while @turns.peek() is some(first) and first.urgency >= wanted {
    term = first.term
    if first.urgency == wanted { tied.push(Entry { term, depth: @depths[term] }) }
    @depths[term] += 1
    mark = walk.mark(term, @depths[term])
    if mark.ceiling > 0 {
      @turns.replace_first(Turn { term, urgency: as_float(mark.urgency()) }, is_sooner)
    } else {
      @turns.pop(is_sooner)
    }
  }

  tied
}
