// Numbers phrases from 0 up. It looks up many at a time, so that their waits for memory overlap.
part proofs/dictionary

import masks
import ./hasher as hashers { Hasher }
import ./spelling { Span, row_size }

pub type Id = u32

// What a lookup gives for a phrase that has no number.
pub const absent: Id = 0xffff_ffff

pub type Dictionary {
  pub readonly size: Size = 0,
  hasher: Hasher,
  slots: List<u64> = List.filled(32, u64(0)),  // 0, or some bits of a hash and a phrase's offset
  records: List<u8> = spelling.blank(),  // For each phrase, its number, its bytes and a 0.
  pub readonly phrases: ProofOnly<List<List<u8>>> = proof_only([]),  // by their numbers
  offsets: ProofOnly<List<Int>> = proof_only([]),  // where each one's bytes are in `records`
}
  claim @phrases.size == @size and @size <= absent
  claim has_no_phrase_twice(@phrases)
  claim has_records(@records, @phrases, @offsets)
  claim has_slots(@slots, @hasher, @phrases, @offsets, @size)

spec fn has_no_phrase_twice(phrases: [List<u8>]) -> Bool {
  every later in 0..phrases.size {
    every earlier in 0..later { phrases[earlier] != phrases[later] }
  }
}

// The phrase has this number, or it has none and this is `absent`.
pub spec fn Dictionary.gives(self, phrase: [u8], id: Id) -> Bool {
  if id == absent {
    every known in @phrases { known != phrase }
  } else {
    id < @phrases.size and @phrases[id] == phrase
  }
}

// The span is a phrase's, and this is its hash.
spec fn Dictionary.is_hash(self, text: [u8], span: Span, hash: u64) -> Bool {
  span.is_phrase(text) and hash == @hasher.hash_of(text[span.start..span.end])
}

// If the span is a phrase's, this is its number.
pub spec fn Dictionary.has_found(self, text: [u8], span: Span, id: Id) -> Bool {
  not span.is_phrase(text) or @gives(text[span.start..span.end], id)
}

const id_size = 4
const offset_bits = 44
const offset_mask: u64 = (1 << offset_bits) - 1

pub fn new(seed: u64) -> Dictionary {
  claim result.size == 0

  Dictionary { hasher: hashers.new(seed) }
}

// A slot keeps a hash's top bits to tell it from its neighbors, so the rest choose its home.
inline fn home_in(slots: [u64], hash: u64) -> Size {
  claim result == home_of(slots.size, hash)

  Int((hash <<% (64 - offset_bits)).mul_high(u64(slots.size)))
}

inline fn after(slots: [u64], slot: Size) -> Size {
  if slot + 1 == slots.size { 0 } else { slot + 1 }
}

inline fn Dictionary.home(self, hash: u64) -> Size { home_in(@slots, hash) }

// The first slot from this one on that's empty or may have the phrase.
inline fn Dictionary.probe(self, from: Size, hash: u64) -> Size {
  claim result < @slots.size
  claim every goal in 0..@slots.size {
    if leads_to(@slots, from, goal) and (@slots[goal] ^ hash) <= offset_mask {
      leads_to(@slots, result, goal)
    }
  }

  var slot = from
  while (@slots[slot] ^ hash) > offset_mask and @slots[slot] != 0 { slot = after(@slots, slot) }

  slot
}

inline fn Dictionary.is_at(self, offset: Size, text: [u8], span: Span) -> Bool {
  claim if span.is_phrase(text) {
    result == ends_in_zero(@records, offset, text[span.start..span.end])
  }

  size = span.end - span.start
  if size >= row_size {
    return @records[offset..].starts_with(text[span.start..span.end])
      and @records[offset + size] == 0
  }

  a = text[span.start..span.start + row_size]
  b = @records[offset..offset + row_size]
  masks.bitmask_x32(k => a[k] != b[k]).trailing_zeros() >= size and b[size] == 0
}

inline fn Dictionary.hashes_of(self, text: [u8], spans: [Span]) -> List<u64> {
  claim result.size == spans.size
  claim every at, span in spans {
    if span.is_phrase(text) { @is_hash(text, span, result[at]) }
  }

  spans.map(span => @hasher.hash(text, span))
}

simd fn Dictionary.find(self, text: [u8], span: Span, hash: u64) -> Id {
  claim if @is_hash(text, span, hash) { @has_found(text, span, result) }

  var slot = @home(hash)
  loop {
    invariant if @is_hash(text, span, hash) { @is_on_way(text[span.start..span.end], slot) }

    slot = @probe(slot, hash)
    proof if @is_hash(text, span, hash) { slot_decides(self, text[span.start..span.end], slot) }
    offset = Int(@slots[slot] & offset_mask)
    if offset == 0 { return absent }
    if @is_at(offset, text, span) { return @records.load_le32(offset - id_size) }
    slot = after(@slots, slot)
  }
}

pub fn Dictionary.find_all(self, text: [u8], spans: [Span], edit ids: [Id]) {
  require ids.size == spans.size
  claim every at, span in spans { @has_found(text, span, ids[at]) }

  @find_by_hashes(text, spans, @hashes_of(text, spans), edit ids)
}

const group_size = 64

simd fn Dictionary.find_by_hashes(self, text: [u8], spans: [Span], hashes: [u64], edit ids: [Id]) {
  require ids.size == spans.size, hashes.size == spans.size
  claim every at, span in spans {
    if @is_hash(text, span, hashes[at]) { @has_found(text, span, ids[at]) }
  }

  var offsets: [Size; group_size] = [0; group_size], first: Size = 0
  for hash in hashes.first_items(group_size) { @slots.prefetch(@home(hash)) }
  while first < spans.size {
    invariant every at in 0..min(first, spans.size) {
      if @is_hash(text, spans[at], hashes[at]) { @has_found(text, spans[at], ids[at]) }
    }

    group = spans[first..].first_items(group_size)
    for at, span in group {
      invariant every earlier in 0..at {
        @is_good_guess(text, group[earlier], hashes[first + earlier], offsets[earlier])
      }

      offsets[at] = @first_guess(text, span, hashes[first + at])
      @records.prefetch(offsets[at] - id_size)
      @records.prefetch(offsets[at] + row_size - 1)
    }

    for at, span in group {
      invariant every earlier in 0..first + at {
        if @is_hash(text, spans[earlier], hashes[earlier]) {
          @has_found(text, spans[earlier], ids[earlier])
        }
      }

      if hashes.get(first + group_size + at) is some(later) { @slots.prefetch(@home(later)) }
      ids[first + at] = if offsets[at] == 0 {
        absent
      } else if @is_at(offsets[at], text, span) {
        @records.load_le32(offsets[at] - id_size)
      } else {
        @find(text, span, hashes[first + at])
      }
    }

    first += group_size
  }
}

// The offset of the first record that may be the phrase's, or 0 if there's none.
inline fn Dictionary.first_guess(self, text: [u8], span: Span, hash: u64) -> Size {
  claim @is_good_guess(text, span, hash, result)

  slot = @probe(@home(hash), hash)
  proof if @is_hash(text, span, hash) {
    starts_at_home(self, text[span.start..span.end])
    slot_decides(self, text[span.start..span.end], slot)
  }

  Int(@slots[slot] & offset_mask)
}

// Returns each phrase's number, which is the next one if the phrase is new.
pub fn Dictionary.add_all(edit self, text: [u8], spans: [Span]) -> List<Id> {
  claim (old @phrases).is_prefix_of(@phrases)
  claim result.size == spans.size
  claim every at, span in spans {
    if span.is_phrase(text) {
      result[at] < @size and @phrases[result[at]] == text[span.start..span.end]
    }
  }

  claim every id in old @size..@size {
    any span in spans { span.spells(text, @phrases[id]) }
  }

  hashes = @hashes_of(text, spans)
  var ids = List<Id>()
  for at, span in spans {
    invariant (old @phrases).is_prefix_of(@phrases) and ids.size == at and @hasher == old @hasher

    if hashes.get(at + 8) is some(later) { @slots.prefetch(@home(later)) }
    known = @find(text, span, hashes[at])
    ids.push(if known == absent { @add(text, span) } else { known })
  }

  ids
}

fn Dictionary.add(edit self, text: [u8], span: Span) -> Id {
  proved require @has_found(text, span, absent)
  claim span.is_phrase(text) and @hasher == old @hasher
  claim result == old @size and @phrases == old @phrases + [text[span.start..span.end]]

  // The scanner that makes the spans isn't proved.
  if not span.check_phrase(text) { panic("a span isn't a phrase's") }
  if @size == absent or @records.size >= offset_mask { panic("too many phrases to number") }
  if @size * 2 >= @slots.size { @grow() }

  id = Id(@size)
  phrase = text[span.start..span.end]
  offset = add_record(edit @records, id, phrase)
  spec (slots, phrases, offsets) = (@slots, @phrases, @offsets)
  @phrases = proof_only(@phrases + [phrase])
  @offsets = proof_only(@offsets + [offset])
  prove has_records(@records, @phrases, @offsets)

  slot = occupy(edit @slots, @hasher.hash(text, span), offset)
  proof one_more_slot(slots, @hasher, @phrases, @offsets, id, slot)
  @size += 1
  id
}

// The new record begins in the row of zeros that follows the last. Returns its phrase's offset.
inline fn add_record(edit records: List<u8>, id: Id, phrase: [u8]) -> Size {
  claim spelling.keeps_phrases(old records, records)
  claim result == old records.size - row_size + id_size
  claim records.size == old records.size + id_size + phrase.size + 1
  claim records.load_le32(result - id_size) == id and ends_in_zero(records, result, phrase)

  offset = records.size - row_size + id_size
  records.grow_by(id_size + phrase.size + 1, 0)
  records[offset..offset + phrase.size].copy_from(phrase)
  records[offset + phrase.size] = 0
  records.store_le32(offset - id_size, id)
  offset
}

// Returns the slot that it filled.
inline fn occupy(edit slots: [u64], hash: u64, offset: Size) -> Size {
  claim is_first_gap(old slots, home_of(slots.size, hash), result)
  claim slots == (old slots).with_item_at(result, slot_for(hash, offset))

  home = home_in(slots, hash)
  var slot = home
  while slots[slot] != 0 {
    invariant if home < slots.size { is_full_between(slots, home, slot) } else { slot == home }

    slot = after(slots, slot)
  }

  slots[slot] = (hash & ~offset_mask) | u64(offset)
  slot
}

data Record { offset: Size, hash: u64 }

// The earliest phrases tend to be the commonest, and going in order leaves them at their homes.
fn Dictionary.grow(edit self) {
  claim @phrases == old @phrases and @records == old @records and @size == old @size
  claim @hasher == old @hasher

  var slots = List.filled(@slots.size * 2, u64(0))
  var start = id_size, group = List<Record>(), first: Size = 0
  while first < @size {
    // The new table has the phrases before `first`, and `start` is where the next one is.
    invariant first <= @size and start == offset_of(@records, @offsets, first)
    invariant has_slots(slots, @hasher, @phrases, @offsets, first)

    group.clear()
    end = min(first + group_size, @size)
    for id in first..end {
      invariant group.size == id - first and start == offset_of(@records, @offsets, id)
      invariant every at, each in group {
        each.offset == @offsets[first + at] and each.hash == @hasher.hash_of(@phrases[first + at])
      }

      proof record_of(@records, @phrases, @offsets, id)
      span = Span { start, end: start + @records[start..].find_or_end(0) }
      hash = @hasher.hash(@records, span)
      slots.prefetch(home_in(slots, hash))
      group.push(Record { offset: start, hash })
      start = span.end + 1 + id_size
    }

    for at, record in group {
      invariant has_slots(slots, @hasher, @phrases, @offsets, first + at)

      spec before = slots
      slot = occupy(edit slots, record.hash, record.offset)
      proof record_of(@records, @phrases, @offsets, first + at)
      proof one_more_slot(before, @hasher, @phrases, @offsets, first + at, slot)
    }

    first = end
  }

  @slots = slots
}
