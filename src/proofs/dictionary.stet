// Why a lookup finds each phrase that was added, and no other.
part of dictionary

spec fn ends_in_zero(records: [u8], offset: Int, phrase: [u8]) -> Bool {
  0 <= offset
    and offset + phrase.size < records.size
    and records[offset..offset + phrase.size] == phrase
    and records[offset + phrase.size] == 0
}

// One past the last phrase, it's where the next would go.
spec fn offset_of(records: [u8], offsets: [Int], id: Int) -> Int {
  offsets.get(id) else (records.size - row_size + id_size)
}

spec fn is_record(records: [u8], phrases: [List<u8>], offsets: [Int], id: Int) -> Bool {
  require 0 <= id < phrases.size, offsets.size == phrases.size

  id_size <= offsets[id] <= offset_mask
    and offsets[id] + phrases[id].size < records.size - row_size
    and records.load_le32(offsets[id] - id_size) == id
    and ends_in_zero(records, offsets[id], phrases[id])
    and not phrases[id].has(0)
    and offset_of(records, offsets, id + 1) == offsets[id] + phrases[id].size + 1 + id_size
}

spec fn has_records(records: [u8], phrases: [List<u8>], offsets: [Int]) -> Bool {
  opaque

  claim if result {
    offsets.size == phrases.size and offset_of(records, offsets, 0) == id_size
  }

  offsets.size == phrases.size
    and records.size >= row_size
    and offset_of(records, offsets, 0) == id_size
    and every id in 0..phrases.size { is_record(records, phrases, offsets, id) }
}

proof fn record_of(records: [u8], phrases: [List<u8>], offsets: [Int], id: Int) {
  require has_records(records, phrases, offsets), 0 <= id < phrases.size
  claim is_record(records, phrases, offsets, id)
}

spec fn home_of(slot_count: Int, hash: u64) -> Int {
  opaque
  Int((hash <<% (64 - offset_bits)).mul_high(u64.wrap(slot_count)))
}

spec fn slot_for(hash: u64, offset: Int) -> u64 {
  opaque

  claim if 0 < offset <= offset_mask {
    result != 0 and result & offset_mask == offset and (result ^ hash) <= offset_mask
  }

  (hash & ~offset_mask) | u64.wrap(offset)
}

// No slot is empty from one up to another, going round the end of the table if need be.
spec fn is_full_between(slots: [u64], from: Int, to: Int) -> Bool {
  0 <= from < slots.size and 0 <= to < slots.size and every at in 0..slots.size {
    slots[at] != 0 or not if from <= to { from <= at < to } else { at >= from or at < to }
  }
}

spec fn leads_to(slots: [u64], from: Int, goal: Int) -> Bool {
  is_full_between(slots, from, goal) and slots[goal] != 0
}

spec fn is_first_gap(slots: [u64], from: Int, gap: Int) -> Bool {
  is_full_between(slots, from, gap) and slots[gap] == 0
}

spec fn is_reached(slots: [u64], from: Int, value: u64) -> Bool {
  any goal in 0..slots.size { slots[goal] == value and leads_to(slots, from, goal) }
}

// The slots hold the first `count` phrases, each where a lookup will come to it.
spec fn has_slots(
  slots: [u64],
  hasher: Hasher,
  phrases: [List<u8>],
  offsets: [Int],
  count: Int,
) -> Bool {
  opaque
  0 <= count <= phrases.size
    and offsets.size == phrases.size
    and (every slot in slots {
      slot == 0 or any id in 0..count { slot == slot_for(hasher.hash_of(phrases[id]), offsets[id]) }
    })
    and every id in 0..count {
      is_reached(
        slots,
        home_of(slots.size, hasher.hash_of(phrases[id])),
        slot_for(hasher.hash_of(phrases[id]), offsets[id]),
      )
    }
}

proof fn one_more_slot(
  slots: [u64],
  hasher: Hasher,
  phrases: [List<u8>],
  offsets: [Int],
  id: Int,
  gap: Int,
) {
  require 0 <= id < phrases.size, offsets.size == phrases.size, 0 < offsets[id] <= offset_mask

  spec hash = hasher.hash_of(phrases[id])

  require has_slots(slots, hasher, phrases, offsets, id)
  require is_first_gap(slots, home_of(slots.size, hash), gap)

  claim has_slots(
    slots.with_item_at(gap, slot_for(hash, offsets[id])),
    hasher,
    phrases,
    offsets,
    id + 1,
  )

  after = slots.with_item_at(gap, slot_for(hash, offsets[id]))
  prove every earlier in 0..id {
    is_reached(
      after,
      home_of(slots.size, hasher.hash_of(phrases[earlier])),
      slot_for(hasher.hash_of(phrases[earlier]), offsets[earlier]),
    )
  } by {
    stays_reached(
      slots,
      gap,
      slot_for(hash, offsets[id]),
      home_of(slots.size, hasher.hash_of(phrases[earlier])),
      slot_for(hasher.hash_of(phrases[earlier]), offsets[earlier]),
    )
  }
}

proof fn stays_reached(slots: [u64], gap: Int, added: u64, from: Int, value: u64) {
  require 0 <= gap < slots.size, slots[gap] == 0, is_reached(slots, from, value)
  claim is_reached(slots.with_item_at(gap, added), from, value)
}

// If the dictionary has the phrase, a lookup that goes on from this slot will come to it.
spec fn Dictionary.is_on_way(self, phrase: [u8], slot: Int) -> Bool {
  every id, known in @phrases {
    if known == phrase {
      is_reached(@slots, slot, slot_for(@hasher.hash_of(phrase), @offsets[id]))
        and 0 < @offsets[id] <= offset_mask
    }
  }
}

proof fn starts_at_home(dictionary: Dictionary, phrase: [u8]) {
  claim dictionary.is_on_way(
    phrase,
    home_of(dictionary.slots.size, dictionary.hasher.hash_of(phrase)),
  )
}

// Offset 0 means that the phrase has no number. If its bytes are at another, so is its number.
spec fn Dictionary.is_decided_at(self, phrase: [u8], offset: Int) -> Bool {
  if offset == 0 {
    @gives(phrase, absent)
  } else {
    id_size <= offset <= @records.size
      and if ends_in_zero(@records, offset, phrase) {
        @gives(phrase, @records.load_le32(offset - id_size))
      }
  }
}

spec fn Dictionary.is_good_guess(self, text: [u8], span: Span, hash: u64, offset: Int) -> Bool {
  not @is_hash(text, span, hash) or @is_decided_at(text[span.start..span.end], offset)
}

proof fn slot_decides(dictionary: Dictionary, phrase: [u8], slot: Int) {
  spec slots = dictionary.slots

  require 0 <= slot < slots.size, dictionary.is_on_way(phrase, slot), not phrase.has(0)

  spec offset = Int(slots[slot] & offset_mask)
  claim dictionary.is_decided_at(phrase, offset)
  claim if offset != 0 and not ends_in_zero(dictionary.records, offset, phrase) {
    dictionary.is_on_way(phrase, if slot + 1 == slots.size { 0 } else { slot + 1 })
  }

  prove every id, known in dictionary.phrases {
    if slots[slot] == slot_for(dictionary.hasher.hash_of(known), dictionary.offsets[id]) {
      offset == dictionary.offsets[id]
        and id_size <= offset <= dictionary.records.size
        and dictionary.records.load_le32(offset - id_size) == id
        and ends_in_zero(dictionary.records, offset, phrase) == (known == phrase)
    }
  }
}
