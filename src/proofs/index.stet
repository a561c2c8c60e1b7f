// Why each of an ad's keywords ends up in its list. It's followed from the ad to a hand, from there
// to a bucket, and through the bucket's sorts.
part of index

spec fn items_of(numbers: Packed, start: Int, end: Int) -> [Size] {
  opaque

  claim result.size == max(end - start, 0)
  claim every at, item in result { item == numbers.item(start + at) }

  range_list(start, end).map(at => Size(numbers.item(at)))
}

spec fn list_in(buckets: [Bucket], keyword: Id) -> [Size] {
  opaque
  bucket = buckets.get(keyword % bucket_count) else return []
  bucket.list(keyword / bucket_count)
}

spec fn Bucket.list(self, slot: Int) -> [Size] {
  if not 0 <= slot < @starts.size - 1 { return [] }
  items_of(@entries, @starts.item(slot), @starts.item(slot + 1))
}

spec fn Bucket.is_in_order(self) -> Bool {
  every slot in 0..@starts.size - 1 {
    @entries.is_in_order(@starts.item(slot), @starts.item(slot + 1))
  }
}

// From the ads to a hand.

spec fn first_ad_of(all: Keywords, batch: Int) -> Int { min(batch * batch_size, all.ad_count()) }

spec fn batch_start(all: Keywords, batch: Int) -> Int { all.start_of(first_ad_of(all, batch)) }

// The bucket of each of a batch's keywords.
spec fn buckets_in(all: Keywords, batch: Int) -> [Int] {
  opaque

  claim result.size == max(batch_start(all, batch + 1) - batch_start(all, batch), 0)
  claim every at, key in result {
    key == all.id_at(batch_start(all, batch) + at) % bucket_count
  }

  range_list(batch_start(all, batch), batch_start(all, batch + 1))
    .map(at => Int(all.id_at(at) % bucket_count))
}

spec fn are_bucket_counts(all: Keywords, batch: Int, counts: [u32]) -> Bool {
  keys = buckets_in(all, batch)
  (every key in keys { key < counts.size })
    and every bucket, count in counts { count == counting.occurrences(keys, keys.size, bucket) }
}

spec fn are_batch_counts(all: Keywords, counts: [Counts], bucket_total: Int) -> Bool {
  counts.size == all.ad_count().ceil_div(batch_size) and every batch, each in counts {
    each.size == bucket_total and are_bucket_counts(all, batch, each)
  }
}

// How many of the ads from `from` up to `to` have their keywords begin before `at`.
spec fn begun_before(all: Keywords, from: Int, to: Int, at: Int) -> Int {
  decreases to - from
  claim 0 <= result <= max(to - from, 0)

  if to <= from {
    0
  } else {
    begun_before(all, from, to - 1, at) + Int(all.start_of(to - 1) < at)
  }
}

spec fn later_ads_before(all: Keywords, batch: Int, at: Int) -> Int {
  begun_before(all, batch * batch_size + 1, first_ad_of(all, batch + 1), at)
}

proof fn counts_to_the_ad(all: Keywords, from: Int, to: Int, ad: Int, at: Int) {
  require 0 <= ad < all.ad_count(),
    1 <= from <= ad + 1,
    to <= all.ad_count(),
    all.start_of(ad) <= at < all.end_of(ad)
  claim begun_before(all, from, to, at + 1) == max(min(to, ad + 1) - from, 0)
  decreases to - from

  if to > from {
    counts_to_the_ad(all, from, to - 1, ad, at)
    keywords.starts_are_in_order(all, min(to - 1, ad), max(to - 1, ad))
  }
}

spec fn dealt_entry(all: Keywords, at: Int, in_batch: Int, layout: Layout) -> Int {
  (((Int(all.id_at(at) / bucket_count) << layout.rank_bits) + all.rank_at(at)) << batch_bits)
    + in_batch
}

spec fn dealt_in(all: Keywords, batch: Int, layout: Layout) -> [Int] {
  opaque
  spec first = batch_start(all, batch)
  claim result.size == max(batch_start(all, batch + 1) - first, 0)
  claim every at, item in result {
    item == dealt_entry(all, first + at, later_ads_before(all, batch, first + at + 1), layout)
  }

  range_list(batch_start(all, batch), batch_start(all, batch + 1))
    .map(at => dealt_entry(all, at, later_ads_before(all, batch, at + 1), layout))
}

// The entry stands for a keyword that's in this bucket, and is an ad's in this batch.
spec fn belongs(all: Keywords, batch: Int, bucket: Int, layout: Layout, entry: Int) -> Bool {
  opaque
  any ad in batch * batch_size..first_ad_of(all, batch + 1) {
    any at in all.start_of(ad)..all.end_of(ad) {
      all.id_at(at) % bucket_count == bucket
        and entry == dealt_entry(all, at, ad % batch_size, layout)
    }
  }
}

spec data Dealt { entry: Int }

spec fn Hand.is_dealt(self, all: Keywords, batch: Int, counts: [u32], layout: Layout) -> Bool {
  opaque
  @ends.size == counts.size and every bucket in 0..counts.size {
    every dealt: Dealt {
      if belongs(all, batch, bucket, layout, dealt.entry) {
        any at in @ends[bucket] - counts[bucket]..@ends[bucket] { @entries.get(at) == dealt.entry }
      }
    }
  }
}

proof fn is_in_its_batch(all: Keywords, batch: Int, ad: Int) {
  require 0 <= batch, batch * batch_size <= ad < first_ad_of(all, batch + 1)
  claim batch_start(all, batch) <= all.start_of(ad)
    and all.end_of(ad) <= batch_start(all, batch + 1)

  keywords.starts_are_in_order(all, first_ad_of(all, batch), ad)
  keywords.starts_are_in_order(all, ad, first_ad_of(all, batch + 1))
}

proof fn hand_is_dealt(hand: Hand, all: Keywords, batch: Size, counts: [u32], layout: Layout) {
  spec keys = buckets_in(all, batch)

  require are_bucket_counts(all, batch, counts), hand.ends.size == counts.size
  require are_positions(hand.ends, keys, keys.size),
    is_placed(hand.entries, dealt_in(all, batch, layout), keys, keys.size)

  claim hand.is_dealt(all, batch, counts, layout)

  prove every ad in batch * batch_size..first_ad_of(all, batch + 1) {
    every at in all.start_of(ad)..all.end_of(ad) {
      all.id_at(at) % bucket_count < counts.size
        and any position in hand.ends[all.id_at(at) % bucket_count]
              - counts[all.id_at(at) % bucket_count]
            ..hand.ends[all.id_at(at) % bucket_count] {
              hand.entries.get(position) == dealt_entry(all, at, ad % batch_size, layout)
            }
    }
  } by {
    is_in_its_batch(all, batch, ad)
    counts_to_the_ad(all, batch * batch_size + 1, first_ad_of(all, batch + 1), ad, at)
    offset = at - batch_start(all, batch)
    counting.lands_in_its_group(keys, offset)
  }
}

// From the hands to a bucket.

// How many entries each batch has for one bucket.
spec fn column(counts: [Counts], bucket: Int) -> [u32] {
  opaque

  claim result.size == counts.size
    and every batch, count in result { count == (counts[batch].get(bucket) else 0) }

  counts.map(each => each.get(bucket) else 0)
}

spec fn has_batch(
  entries: Packed,
  all: Keywords,
  sizes: [u32],
  number: Int,
  layout: Layout,
  batch: Int,
) -> Bool {
  require 0 <= batch < sizes.size

  sizes[..batch + 1].sum() <= entries.size and every dealt: Dealt {
    if belongs(all, batch, number, layout, dealt.entry) {
      any at in sizes[..batch].sum()..sizes[..batch + 1].sum() { entries.item(at) == dealt.entry }
    }
  }
}

// The bucket has its entries from the first `done` batches, one batch after another.
spec fn has_batches(
  bucket: Bucket,
  all: Keywords,
  counts: [Counts],
  number: Int,
  layout: Layout,
  done: Int,
) -> Bool {
  opaque

  claim if done == 0 { result == (bucket.entries.size == 0) }

  0 <= done <= counts.size
    and bucket.entries.size == column(counts, number)[..done].sum()
    and every batch in 0..done {
      has_batch(bucket.entries, all, column(counts, number), number, layout, batch)
    }
}

proof fn one_more_batch(
  before: Bucket,
  after: Bucket,
  hand: Hand,
  all: Keywords,
  counts: [Counts],
  number: Int,
  layout: Layout,
  batch: Int,
) {
  require 0 <= batch < counts.size, 0 <= number < counts[batch].size, number < hand.ends.size
  require has_batches(before, all, counts, number, layout, batch),
    hand.is_dealt(all, batch, counts[batch], layout)

  spec size = before.entries.size
  spec first = hand.ends[number] - counts[batch][number]

  require after.entries.size == size + counts[batch][number]
  require every at in 0..size { after.entries.item(at) == before.entries.item(at) }
  require every at in size..after.entries.size {
    hand.entries.get(first + at - size) == after.entries.item(at)
  }

  claim has_batches(after, all, counts, number, layout, batch + 1)

  sizes = column(counts, number)

  prove has_batch(after.entries, all, sizes, number, layout, batch)
  prove every earlier in 0..batch {
    has_batch(after.entries, all, sizes, number, layout, earlier)
  }
}

// Through a bucket's sorts.

spec fn digits_of(entries: Packed, mask: Int) -> [Int] {
  opaque

  claim result.size == entries.size
    and every at, key in result { key == (entries.item(at) >> batch_bits) & mask }

  range_list(0, entries.size).map(at => (entries.item(at) >> batch_bits) & mask)
}

// A dealt entry with its ad's whole number.
spec fn widened(dealt: Int, batch: Int, layout: Layout) -> Int {
  opaque
  ((dealt >> batch_bits) << layout.ad_bits) + batch * batch_size + dealt % batch_size
}

spec fn fits(dealt: Int, batch: Int, layout: Layout) -> Bool {
  batch * batch_size + dealt % batch_size < 1 << layout.ad_bits
}

spec fn has_placed(
  sorted: [u64],
  entries: Packed,
  keys: [Int],
  batch: Int,
  from: Int,
  to: Int,
  layout: Layout,
) -> Bool {
  0 <= from and to <= keys.size and every at in from..to {
    destination(keys, at) < sorted.size
      and sorted[destination(keys, at)] == widened(entries.item(at), batch, layout)
  }
}

spec fn is_in_its_slot(sorted: [u64], ends: [Size], width: packed.Width, entry: Int) -> Bool {
  slot = entry >> width
  0 <= slot < ends.size
    and any at in (ends.get(slot - 1) else 0)..ends[slot] { sorted.get(at) == entry }
}

// The entry's slot has the rest of it.
spec fn Bucket.has(self, entry: Int, layout: Layout) -> Bool {
  width = layout.rank_bits + layout.ad_bits
  any item in @list(entry >> width) { item == entry % (1 << width) }
}

proof fn splits(high: Int, low: Int, bits: Int) {
  require 0 <= high, 0 <= bits <= 56, 0 <= low < 1 << bits
  claim ((high << bits) + low) >> bits == high and ((high << bits) + low) % (1 << bits) == low
}

proof fn shifts_twice(number: Int, first: Int, second: Int) {
  require 0 <= number, 0 <= first <= 46, 0 <= second <= 10
  claim number >> (second + first) == (number >> first) >> second
}

proof fn one_sort_groups_slots(
  sorted: [u64],
  ends: [Size],
  positions: [Size],
  keys: [Int],
  at: Int,
  dealt: Int,
  batch: Int,
  layout: Layout,
) {
  require 0 <= at < keys.size, 0 <= dealt, 0 <= batch, fits(dealt, batch, layout)
  require keys[at] == dealt >> batch_bits,
    keys[at] < positions.size,
    positions.size == ends.size << layout.rank_bits
  require are_positions(positions, keys, keys.size)
  require every slot, end in ends { positions.get(((slot + 1) << layout.rank_bits) - 1) == end }
  require sorted.get(destination(keys, at)) == widened(dealt, batch, layout)
  claim is_in_its_slot(
    sorted,
    ends,
    layout.rank_bits + layout.ad_bits,
    widened(dealt, batch, layout),
  )

  splits(keys[at], batch * batch_size + dealt % batch_size, layout.ad_bits)
  shifts_twice(widened(dealt, batch, layout), layout.ad_bits, layout.rank_bits)
  slot = keys[at] >> layout.rank_bits
  (low, high) = (slot << layout.rank_bits, (slot + 1) << layout.rank_bits)

  counting.lands_in_its_group(keys, at)
  counting.groups_are_in_order(keys, low, keys[at])
  counting.groups_adjoin(keys, high - 1)
  counting.groups_adjoin(keys, max(low - 1, 0))
}

proof fn packs_each_slot(bucket: Bucket, sorted: [u64], ends: [Size], layout: Layout) {
  spec width = layout.rank_bits + layout.ad_bits

  require bucket.starts.size == ends.size + 1, bucket.starts.item(0) == 0
  require every slot, end in ends { bucket.starts.item(slot + 1) == end }
  require every at, entry in sorted { bucket.entries.item(at) == entry & ((u64(1) << width) - 1) }

  claim every dealt: Dealt {
    if is_in_its_slot(sorted, ends, width, dealt.entry) { bucket.has(dealt.entry, layout) }
  } by {
    slot = dealt.entry >> width
    start = bucket.starts.item(slot)
    prove every at in start..ends[slot] { bucket.list(slot)[at - start] == bucket.entries.item(at) }
  }
}

// From the buckets to the index's claims.

spec fn has_room(all: Keywords, layout: Layout) -> Bool {
  all.ad_count() < 1 << layout.ad_bits and all.weights.size <= 1 << layout.rank_bits
}

spec fn Bucket.has_keyword(self, all: Keywords, ad: Int, at: Int, layout: Layout) -> Bool {
  all.weight_at(at) == 0 or any item in @list(all.id_at(at) / bucket_count) {
    item == (all.rank_at(at) << layout.ad_bits) + ad
  }
}

spec fn is_finished(bucket: Bucket, all: Keywords, number: Int, layout: Layout) -> Bool {
  opaque
  bucket.is_in_order()
    and if has_room(all, layout) {
      every ad in 0..all.ad_count() {
        every at in all.start_of(ad)..all.end_of(ad) {
          if all.id_at(at) % bucket_count == number { bucket.has_keyword(all, ad, at, layout) }
        }
      }
    }
}

proof fn widens(slot: Int, rank: Int, ad: Int, layout: Layout) {
  require 0 <= slot, 0 <= rank < 1 << layout.rank_bits, 0 <= ad < 1 << layout.ad_bits

  spec dealt = (((slot << layout.rank_bits) + rank) << batch_bits) + ad % batch_size
  spec width = layout.rank_bits + layout.ad_bits
  claim fits(dealt, ad / batch_size, layout)
  claim widened(dealt, ad / batch_size, layout) >> width == slot
  claim widened(dealt, ad / batch_size, layout) % (1 << width) == (rank << layout.ad_bits) + ad

  prove widened(dealt, ad / batch_size, layout)
    == (((slot << layout.rank_bits) + rank) << layout.ad_bits) + ad
  prove ((slot << layout.rank_bits) + rank) << layout.ad_bits
    == (slot << width) + (rank << layout.ad_bits)

  prove (rank << layout.ad_bits) + ad < 1 << width
}

proof fn bucket_is_finished(
  before: Bucket,
  after: Bucket,
  all: Keywords,
  counts: [Counts],
  number: Int,
  layout: Layout,
) {
  spec sizes = column(counts, number)

  require counts.size == all.ad_count().ceil_div(batch_size), after.is_in_order()
  require has_batches(before, all, counts, number, layout, counts.size)
  require every batch in 0..sizes.size {
    every at in sizes[..batch].sum()..sizes[..batch + 1].sum() {
      if fits(before.entries.item(at), batch, layout) {
        after.has(widened(before.entries.item(at), batch, layout), layout)
      }
    }
  }

  claim is_finished(after, all, number, layout)

  prove every ad in 0..all.ad_count() {
    every at in all.start_of(ad)..all.end_of(ad) {
      if has_room(all, layout)
          and all.id_at(at) % bucket_count == number
          and all.weight_at(at) > 0 {
        after.has_keyword(all, ad, at, layout)
      }
    }
  } by {
    dealt = Dealt { entry: dealt_entry(all, at, ad % batch_size, layout) }
    prove belongs(all, ad / batch_size, number, layout, dealt.entry)
    prove has_batch(before.entries, all, sizes, number, layout, ad / batch_size)
    widens(all.id_at(at) / bucket_count, all.rank_at(at), ad, layout)
  }
}

proof fn rising_is_heaviest_first(all: Keywords, ad_bits: AdBits, a: Size, b: Size) {
  require a <= b
  claim may_precede(all, ad_bits, a, b)
}

proof fn lists_are_right(all: Keywords, buckets: [Bucket], counts: [Counts], layout: Layout) {
  require has_room(all, layout), are_batch_counts(all, counts, buckets.size)
  require every number, bucket in buckets { is_finished(bucket, all, number, layout) }
  claim every keyword: Id {
    is_heaviest_first(all, layout.ad_bits, list_in(buckets, keyword))
  } by {
    unfold list_in(buckets, keyword)
    list = list_in(buckets, keyword)
    if keyword % bucket_count < buckets.size { prove buckets[keyword % bucket_count].is_in_order() }
    prove every later in 0..list.size {
      every earlier in 0..later { may_precede(all, layout.ad_bits, list[earlier], list[later]) }
    } by {
      rising_is_heaviest_first(all, layout.ad_bits, list[earlier], list[later])
    }
  }

  claim every ad in 0..all.ad_count() {
    every at in all.start_of(ad)..all.end_of(ad) {
      is_listed(all, layout.ad_bits, list_in(buckets, all.id_at(at)), ad, at)
    }
  } by {
    is_in_its_batch(all, ad / batch_size, ad)
    prove buckets_in(all, ad / batch_size)[at - batch_start(all, ad / batch_size)]
      < counts[ad / batch_size].size
    prove buckets[all.id_at(at) % bucket_count].has_keyword(all, ad, at, layout)
    splits(all.rank_at(at), ad, layout.ad_bits)
    unfold list_in(buckets, all.id_at(at))
  }
}
