// Puts equally urgent entries in order. That order is the one in which they leave a heap of the
// lists, so it depends on the whole walk before them, and is only worked out where it matters.
import ./walk { Urgency, Walk }

pub data Entry { page_keyword: Size, depth: Size }

// A binary heap of the keywords whose lists have entries left. Its first node is 1, and the nodes
// past its end have no urgency. It moves its items just as the plain walk's Heap does.
type Turns { size: Size = 0, urgencies: List<F64>, page_keywords: List<Size> }

// How far a keyword's list has been read, and the urgency of the entry after the next, which is
// worked out ahead so that the heap needn't wait for it.
data Cursor { depth: Size, following: F64 }

pub type Ties { turns: Turns = no_turns(0), cursors: List<Cursor> = [], last_asked: F64 = 0.0 }

pub fn new() -> Ties { Ties {} }

inline fn as_float(urgency: Urgency) -> F64 { F64(urgency.points) / F64(urgency.ordinal) }

inline fn cursor_at(walk: Walk, page_keyword: Size, depth: Size) -> Cursor {
  Cursor { depth, following: as_float(walk.mark(page_keyword, depth + 1).urgency()) }
}

fn Ties.restart(edit self, walk: Walk) {
  keyword_count = walk.page.keywords.size
  @cursors = List.filled_by(keyword_count, page_keyword => cursor_at(walk, page_keyword, 0))
  @turns = no_turns(keyword_count)
  for page_keyword in 0..keyword_count {
    @turns.size += 1
    @turns.raise(@turns.size, page_keyword, as_float(walk.mark(page_keyword, 0).urgency()))
  }
}

// The entries that have this urgency, in the order in which they're read.
pub fn Ties.entries_at(edit self, walk: Walk, urgency: Urgency) -> List<Entry> {
  wanted = as_float(urgency)
  if wanted >= @last_asked { @restart(walk) }
  @last_asked = wanted

  var tied = List<Entry>()
  while @turns.urgencies[1] >= wanted {
    page_keyword = @turns.page_keywords[1]
    Cursor { depth, following } = @cursors[page_keyword]
    if @turns.urgencies[1] == wanted { tied.push(Entry { page_keyword, depth }) }
    if following > 0.0 {
      @cursors[page_keyword] = cursor_at(walk, page_keyword, depth + 1)
      @turns.replace_first(page_keyword, following)
    } else {
      @turns.remove_first()
    }
  }

  tied
}

fn no_turns(room: Size) -> Turns {
  Turns {
    urgencies: List.filled(2 * room + 2, 0.0),
    page_keywords: List<Size>.filled(2 * room + 2, 0),
  }
}

inline fn Turns.put(edit self, node: Size, page_keyword: Size, urgency: F64) {
  (@page_keywords[node], @urgencies[node]) = (page_keyword, urgency)
}

// In a tie, it's the left one.
inline fn Turns.sooner_child(self, node: Size) -> Size {
  2 * node + Int(@urgencies[2 * node + 1] > @urgencies[2 * node])
}

inline fn Turns.replace_first(edit self, page_keyword: Size, urgency: F64) {
  var node: Size = 1
  loop {
    child = @sooner_child(node)
    if not @urgencies[child] > urgency { break }
    @put(node, @page_keywords[child], @urgencies[child])
    node = child
  }

  @put(node, page_keyword, urgency)
}

// Puts an item in the gap at `from`, or above it.
fn Turns.raise(edit self, from: Size, page_keyword: Size, urgency: F64) {
  var node = from
  while node > 1 and urgency > @urgencies[node / 2] {
    @put(node, @page_keywords[node / 2], @urgencies[node / 2])
    node /= 2
  }

  @put(node, page_keyword, urgency)
}

// The gap sinks to the bottom, and then the last item rises from there.
fn Turns.remove_first(edit self) {
  (page_keyword, urgency) = (@page_keywords[@size], @urgencies[@size])
  @urgencies[@size] = 0.0
  @size -= 1
  if @size == 0 { return }

  var node: Size = 1
  while 2 * node <= @size {
    child = @sooner_child(node)
    @put(node, @page_keywords[child], @urgencies[child])
    node = child
  }

  @raise(node, page_keyword, urgency)
}
