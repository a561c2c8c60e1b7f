// Puts equally urgent entries in order. That order is the one in which they leave a heap of the
// lists, so it depends on the whole walk before them, and is only worked out where it matters.
import ./walk { Urgency, Walk }

pub data Entry { term: Size, depth: Size }

// A binary heap of the terms whose lists have entries left. Its first node is 1, and the places
// past its end have no urgency. It moves its items just as the plain walk's Heap does.
type Turns { size: Size = 0, urgencies: List<F64>, terms: List<Size> }

// How far a term's list has been read, and the urgency of the entry after the next, which is worked
// out ahead so that the heap needn't wait for it.
data Cursor { depth: Size, following: F64 }

pub type Ties { turns: Turns = no_turns(0), cursors: List<Cursor> = [], last_asked: F64 = 0.0 }

pub fn new() -> Ties { Ties {} }

inline fn as_float(urgency: Urgency) -> F64 { F64(urgency.points) / F64(urgency.place) }

inline fn cursor_at(walk: Walk, term: Size, depth: Size) -> Cursor {
  Cursor { depth, following: as_float(walk.mark(term, depth + 1).urgency()) }
}

fn Ties.restart(edit self, walk: Walk) {
  term_count = walk.page.keywords.size
  @cursors = List.filled_by(term_count, term => cursor_at(walk, term, 0))
  @turns = no_turns(term_count)
  for term in 0..term_count {
    @turns.size += 1
    @turns.raise(@turns.size, term, as_float(walk.mark(term, 0).urgency()))
  }
}

// The entries that have this urgency, in the order in which they're read.
pub fn Ties.entries_at(edit self, walk: Walk, urgency: Urgency) -> List<Entry> {
  wanted = as_float(urgency)
  if wanted >= @last_asked { @restart(walk) }
  @last_asked = wanted

  var tied = List<Entry>()
  while @turns.urgencies[1] >= wanted {
    term = @turns.terms[1]
    Cursor { depth, following } = @cursors[term]
    if @turns.urgencies[1] == wanted { tied.push(Entry { term, depth }) }
    if following > 0.0 {
      @cursors[term] = cursor_at(walk, term, depth + 1)
      @turns.replace_first(term, following)
    } else {
      @turns.remove_first()
    }
  }

  tied
}

fn no_turns(room: Size) -> Turns {
  Turns { urgencies: List.filled(2 * room + 2, 0.0), terms: List<Size>.filled(2 * room + 2, 0) }
}

inline fn Turns.put(edit self, node: Size, term: Size, urgency: F64) {
  (@terms[node], @urgencies[node]) = (term, urgency)
}

// In a tie, it's the left one.
inline fn Turns.sooner_child(self, node: Size) -> Size {
  2 * node + Int(@urgencies[2 * node + 1] > @urgencies[2 * node])
}

inline fn Turns.replace_first(edit self, term: Size, urgency: F64) {
  var node: Size = 1
  loop {
    child = @sooner_child(node)
    if not @urgencies[child] > urgency { break }
    @put(node, @terms[child], @urgencies[child])
    node = child
  }

  @put(node, term, urgency)
}

// Puts an item in the gap at `from`, or above it.
fn Turns.raise(edit self, from: Size, term: Size, urgency: F64) {
  var node = from
  while node > 1 and urgency > @urgencies[node / 2] {
    @put(node, @terms[node / 2], @urgencies[node / 2])
    node /= 2
  }

  @put(node, term, urgency)
}

// The gap sinks to the bottom, and then the last item rises from there.
fn Turns.remove_first(edit self) {
  (term, urgency) = (@terms[@size], @urgencies[@size])
  @urgencies[@size] = 0.0
  @size -= 1
  if @size == 0 { return }

  var node: Size = 1
  while 2 * node <= @size {
    child = @sooner_child(node)
    @put(node, @terms[child], @urgencies[child])
    node = child
  }

  @raise(node, term, urgency)
}
