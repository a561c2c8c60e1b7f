// The requests that are waiting for a core. If they come faster than they can be answered, a plain
// queue makes every reply late. This one drops those whose callers have moved on.

// With this many waiting, the rest stay in the system's buffer until there's room.
const max_size = 4096

// This and `waiting` are public only so that trust.stet can claim who sent what's in a backlog.
// No code outside this file should need them.
pub data Waiting<T> { since: MonotonicTime, item: T }

pub type Backlog<T> { max_wait: Duration, pub readonly waiting: Deque<Waiting<T>> = Deque() }

pub fn new<T>(max_wait: Duration) -> Backlog<T> { Backlog { max_wait } }

pub fn Backlog.is_empty(self) -> Bool { @waiting.size == 0 }
pub fn Backlog.room(self) -> Int { max_size - @waiting.size }

pub fn Backlog.push(edit self, take item: T, now: MonotonicTime) {
  require @room() > 0

  @waiting.push_back(Waiting { since: now, item })
}

// Removes and returns the oldest item that hasn't waited too long, and drops any before it. The
// last one is never dropped, since it holds up no other.
pub fn Backlog.pop(edit self, now: MonotonicTime) -> T? {
  loop {
    oldest = try @waiting.pop_front()
    if now - oldest.since <= @max_wait or @is_empty() { return oldest.item }
  }
}
