// Numbers phrases from 0 up. It looks up many at a time, so that their waits for memory overlap.
import masks
import ./spelling { Span, row_size }

pub type Id = u32

// What a lookup gives for a phrase that has no number.
pub const absent: Id = 0xffff_ffff

pub type Dictionary {
  pub readonly size: Size = 0,
  seed: u64,  // It's odd. Nobody who doesn't know it can choose phrases that crowd together.
  slots: List<u64> = List.filled(32, u64(0)),  // 0, or some bits of a hash and a phrase's place
  records: List<u8> = spelling.blank(),  // For each phrase, its number, its bytes and a 0.
}

const id_size = 4
const place_mask: u64 = (1 << 44) - 1

pub fn new(seed: u64) -> Dictionary { Dictionary { seed: seed | 1 } }

inline fn Dictionary.home(self, hash: u64) -> Size {
  Int((hash *% @seed).mul_high(u64(@slots.size)))
}

inline fn Dictionary.after(self, slot: Size) -> Size {
  if slot + 1 == @slots.size { 0 } else { slot + 1 }
}

// The first slot from this one on that's empty or may have the phrase.
inline fn Dictionary.probe(self, from: Size, hash: u64) -> Size {
  var slot = from
  while (@slots[slot] ^ hash) > place_mask and @slots[slot] != 0 { slot = @after(slot) }
  slot
}

inline fn Dictionary.is_at(self, place: Size, text: [u8], span: Span) -> Bool {
  size = span.end - span.start
  if size >= row_size {
    return @records[place..].starts_with(text[span.start..span.end]) and @records[place + size] == 0
  }

  a = text[span.start..span.start + row_size]
  b = @records[place..place + row_size]
  masks.bitmask_x32(k => a[k] != b[k]).trailing_zeros() >= size and b[size] == 0
}

pub simd fn Dictionary.find(self, text: [u8], span: Span) -> Id {
  var slot = @home(span.hash)
  loop {
    slot = @probe(slot, span.hash)
    place = Int(@slots[slot] & place_mask)
    if place == 0 { return absent }
    if @is_at(place, text, span) { return @records.load_le32(place - id_size) }
    slot = @after(slot)
  }
}

const group_size = 64

pub simd fn Dictionary.find_all(self, text: [u8], spans: [Span], edit ids: [Id]) {
  require ids.size == spans.size

  var places: [Size; group_size] = [0; group_size]
  for span in spans.first_items(group_size) { @slots.prefetch(@home(span.hash)) }
  for first in 0..spans.size by group_size {
    group = spans[first..].first_items(group_size)
    for at, span in group {
      places[at] = Int(@slots[@probe(@home(span.hash), span.hash)] & place_mask)
      @records.prefetch(places[at] - id_size)
      @records.prefetch(places[at] + row_size - 1)
    }

    for at, span in group {
      if spans.get(first + group_size + at) is some(later) { @slots.prefetch(@home(later.hash)) }
      ids[first + at] = if places[at] == 0 {
        absent
      } else if @is_at(places[at], text, span) {
        @records.load_le32(places[at] - id_size)
      } else {
        @find(text, span)
      }
    }
  }
}

// Returns each phrase's number, which is the next one if the phrase is new.
pub fn Dictionary.add_all(edit self, text: [u8], spans: [Span]) -> List<Id> {
  List.filled_by(spans.size, at => {
    if spans.get(at + 8) is some(later) { @slots.prefetch(@home(later.hash)) }
    known = @find(text, spans[at])
    if known == absent { @add(text, spans[at]) } else { known }
  })
}

fn Dictionary.add(edit self, text: [u8], span: Span) -> Id {
  if @size == absent { panic("too many phrases to number") }
  if @size * 2 >= @slots.size { @grow() }

  // The new record begins in the row of zeros that follows the last.
  place = @records.size - row_size + id_size
  size = span.end - span.start
  @records.grow_by(id_size + size + 1, 0)
  @records.store_le32(place - id_size, Id(@size))
  @records[place..place + size].copy_from(text[span.start..span.end])
  @occupy(span.hash, place)
  @size += 1
  Id(@size - 1)
}

inline fn Dictionary.occupy(edit self, hash: u64, place: Size) {
  var slot = @home(hash)
  while @slots[slot] != 0 { slot = @after(slot) }
  @slots[slot] = (hash & ~place_mask) | u64(place)
}

// The earliest phrases tend to be the commonest, and going in order leaves them at their homes.
fn Dictionary.grow(edit self) {
  @slots = List.filled(@slots.size * 2, u64(0))
  var start = id_size, group = List<Span>()
  for first in 0..@size by group_size {
    group.clear()
    for _ in first..min(first + group_size, @size) {
      span = spelling.span(@records, start, start + @records[start..].find_or_end(0))
      @slots.prefetch(@home(span.hash))
      group.push(span)
      start = span.end + 1 + id_size
    }

    for span in group { @occupy(span.hash, span.start) }
  }
}
