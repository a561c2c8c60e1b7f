type Few = Int where 0 <= it <= 4

fn is_sooner(a: (Size, F64), b: (Size, F64)) -> Bool { a.1 > b.1 }

// An urgency of 0 stands for a removal.
test "turns that tie are kept in the same order as in a Heap" (first: List<Few>, later: List<Few>) {
  var turns = no_turns(first.size), heap = Heap<(Size, F64)>()
  for page_keyword, urgency in first {
    turns.size += 1
    turns.raise(turns.size, page_keyword, F64(urgency + 1))
    heap.push((page_keyword, F64(urgency + 1)), is_sooner)
  }

  for urgency in later {
    (page_keyword, _) = heap.peek() else break
    if urgency == 0 {
      turns.remove_first()
      heap.pop(is_sooner)
    } else {
      turns.replace_first(page_keyword, F64(urgency))
      heap.replace_first((page_keyword, F64(urgency)), is_sooner)
    }

    expect turns.page_keywords[1..turns.size + 1] == heap.unordered().map(turn => turn.0)
  }
}
