// A counting sort counts the items that have each key, turns the counts into positions, and then
// puts each item at its key's next position. This is why that loses none of them.

// Turns counts into the positions where their groups begin.
pub fn to_starts(edit counts: [Size]) {
  claim every key, start in counts { start == (old counts)[..key].sum() }

  var total: Size = 0
  for key in 0..counts.size { (counts[key], total) = (total, total + counts[key]) }
}

// How many of the first `done` items have this key.
pub spec fn occurrences(keys: [Int], done: Int, key: Int) -> Int {
  opaque

  require 0 <= done <= keys.size
  claim result >= 0 and if done == 0 { result == 0 }

  keys[..done].count(each => each == key)
}

// Where the group with this key begins.
pub spec fn group_start(keys: [Int], key: Int) -> Int {
  opaque

  claim 0 <= result <= keys.size

  keys.count(each => 0 <= each < key)
}

// Where an item ends up.
pub spec fn destination(keys: [Int], at: Int) -> Int {
  require 0 <= at < keys.size

  group_start(keys, keys[at]) + occurrences(keys, at, keys[at])
}

pub spec fn are_counts(counts: [Size], keys: [Int], done: Int) -> Bool {
  0 <= done <= keys.size and every key, count in counts { count == occurrences(keys, done, key) }
}

pub spec fn are_positions(positions: [Size], keys: [Int], done: Int) -> Bool {
  0 <= done <= keys.size and every key, position in positions {
    position == group_start(keys, key) + occurrences(keys, done, key)
  }
}

pub proof fn one_more_item(keys: [Int], at: Int) {
  require 0 <= at < keys.size
  claim every key: Int {
    occurrences(keys, at + 1, key) == occurrences(keys, at, key) + Int(key == keys[at])
  }
}

pub proof fn groups_adjoin(keys: [Int], key: Int) {
  require key >= 0
  claim group_start(keys, key + 1) == group_start(keys, key) + occurrences(keys, keys.size, key)
  claim group_start(keys, 0) == 0
}

pub proof fn groups_are_in_order(keys: [Int], low: Int, high: Int) {
  require 0 <= low <= high
  claim group_start(keys, low) <= group_start(keys, high)
  decreases high

  if low < high { groups_are_in_order(keys, low, high - 1) }
}

pub proof fn starts_are_positions(counts: [Size], starts: [Size], keys: [Int]) {
  require are_counts(counts, keys, keys.size), starts.size == counts.size
  require every key, start in starts { start == counts[..key].sum() }
  claim are_positions(starts, keys, 0)

  prove every key in 0..counts.size { counts[..key].sum() == group_start(keys, key) }
}

proof fn occurrences_rise(keys: [Int], at: Int, done: Int) {
  require 0 <= at < done <= keys.size
  claim occurrences(keys, at, keys[at]) < occurrences(keys, done, keys[at])
  decreases done

  if at < done - 1 { occurrences_rise(keys, at, done - 1) }
}

pub proof fn lands_in_its_group(keys: [Int], at: Int) {
  require 0 <= at < keys.size, keys[at] >= 0
  claim group_start(keys, keys[at]) <= destination(keys, at) < group_start(keys, keys[at] + 1)

  occurrences_rise(keys, at, keys.size)
}

// No item is put where an earlier one was.
pub proof fn takes_a_new_position(keys: [Int], at: Int) {
  require 0 <= at < keys.size, every key in keys { key >= 0 }
  claim every earlier in 0..at { destination(keys, earlier) != destination(keys, at) } by {
    lands_in_its_group(keys, earlier)
    lands_in_its_group(keys, at)
    occurrences_rise(keys, earlier, at)
    if keys[earlier] < keys[at] { groups_are_in_order(keys, keys[earlier] + 1, keys[at]) }
    if keys[at] < keys[earlier] { groups_are_in_order(keys, keys[at] + 1, keys[earlier]) }
  }
}

// The first `done` items are at their destinations.
pub spec fn is_placed<T: Exact>(sorted: [T], items: [T], keys: [Int], done: Int) -> Bool {
  0 <= done <= keys.size and items.size == keys.size and every at in 0..done {
    destination(keys, at) < sorted.size and identical(sorted[destination(keys, at)], items[at])
  }
}
