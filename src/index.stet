// For each keyword, the ads that have it, heaviest first and then in the catalog's order. So one
// entry's weight is a ceiling for all the entries after it.
part proofs/index

import parallel
import ./catalog { Catalog }
import ./counting { are_counts, are_positions, destination, group_start, is_placed, to_starts }
import ./dictionary { Id }
import ./keywords { Keywords, bucket_bits, bucket_count, bucket_of }
import ./packed { Packed }

// The lists of one bucket's keywords, one after another. An entry is a weight's rank and then an
// ad, so each list is in rising order.
data Bucket { starts: Packed = packed.new(1), entries: Packed = packed.new(1) }

// With a rank, an ad has to fit in a packed number. No memory could hold more ads than that.
type AdBits = Int where 1 <= it <= 46

pub type Index { pub readonly catalog: Catalog, ad_bits: AdBits, buckets: List<Bucket> }
  claim every keyword: Id {
    is_heaviest_first(@catalog.keywords, @ad_bits, list_in(@buckets, keyword))
  }
  // No keyword of any ad is missing.
  claim every ad in 0..@catalog.keywords.ad_count() {
    every at in @catalog.keywords.start_of(ad)..@catalog.keywords.end_of(ad) {
      is_listed(@catalog.keywords, @ad_bits, list_in(@buckets, @catalog.keywords.id_at(at)), ad, at)
    }
  }

// A keyword's entries, for claims to use.
pub spec fn Index.list_of(self, keyword: Id) -> [Size] { list_in(@buckets, keyword) }

pub spec fn Index.ad_in(self, entry: Size) -> Size { ad_part(@ad_bits, entry) }

pub spec fn Index.weight_in(self, entry: Size) -> Int {
  weight_part(@catalog.keywords, @ad_bits, entry)
}

spec fn ad_part(ad_bits: AdBits, entry: Size) -> Size {
  opaque
  entry & ((1 << ad_bits) - 1)
}

spec fn weight_part(all: Keywords, ad_bits: AdBits, entry: Size) -> Int {
  opaque

  claim 0 <= result <= 1000

  all.weights.get(entry >> ad_bits) else 0
}

// Equal weights are in the catalog's order, which lets a search stop in the middle of a tie.
spec fn is_heaviest_first(all: Keywords, ad_bits: AdBits, list: [Size]) -> Bool {
  every later in 0..list.size {
    every earlier in 0..later { may_precede(all, ad_bits, list[earlier], list[later]) }
  }
}

spec fn may_precede(all: Keywords, ad_bits: AdBits, a: Size, b: Size) -> Bool {
  weight_part(all, ad_bits, a) > weight_part(all, ad_bits, b)
    or weight_part(all, ad_bits, b) == 0
    or (weight_part(all, ad_bits, a) == weight_part(all, ad_bits, b)
      and ad_part(ad_bits, a) <= ad_part(ad_bits, b))
}

spec fn is_listed(all: Keywords, ad_bits: AdBits, list: [Size], ad: Int, at: Int) -> Bool {
  all.weight_at(at) == 0 or any entry in list {
    ad_part(ad_bits, entry) == ad and weight_part(all, ad_bits, entry) == all.weight_at(at)
  }
}

// One keyword's list, which is `size` of the entries from `start` on.
pub type Postings { entries: read Packed, start: Size, pub readonly size: Size }

pub fn Index.prefetch_postings(self, keyword: Id) {
  @buckets[keyword % bucket_count].starts.prefetch(keyword / bucket_count)
}

pub fn Index.postings(self, keyword: Id) -> Postings {
  claim result.items() == @list_of(keyword)

  bucket = @buckets[keyword % bucket_count]
  start = bucket.starts.at(keyword / bucket_count)
  Postings {
    entries: bucket.entries,
    start,
    size: bucket.starts.at(keyword / bucket_count + 1) - start,
  }
}

pub spec fn Postings.items(self) -> [Size] {
  opaque

  claim result.size == @size

  items_of(@entries, @start, @start + @size)
}

pub inline fn Postings.at(self, depth: Size) -> Size {
  claim if depth < @size { result == @items()[depth] }

  @entries.at(@start + depth)
}

pub inline fn Postings.prefetch(self, from: Size, to: Size) {
  @entries.prefetch_range(@start + from, @start + to)
}

// Where an entry is, or `to` if it isn't before that. It can't be before `from`.
pub fn Postings.depth_of(self, entry: Size, from: Size, to: Size) -> Size {
  @entries.first_at_least(@start + from, @start + to, entry) - @start
}

pub inline fn Index.entry(self, rank: Size, ad: Size) -> Size { (rank << @ad_bits) | ad }

pub inline fn Index.ad_of(self, entry: Size) -> Size {
  claim result == @ad_in(entry)

  entry & ((1 << @ad_bits) - 1)
}

pub inline fn Index.weight_of(self, entry: Size) -> Int {
  claim result == @weight_in(entry) and result >= 1

  @catalog.keywords.weights[entry >> @ad_bits]
}

// The index is built by two sorts that each stay within a core's cache. First the keywords of a
// batch of ads are dealt to their buckets, and then each bucket is put in order.
const batch_bits = 13
const batch_size = 1 << batch_bits
const batches_at_once = 4

type RankBits = Int where 1 <= it <= 10

// Until its bucket is sorted, an entry is the rest of the keyword's number, which is called its
// slot, and then the rank, and then the ad's position in its batch.
data Layout { ad_bits: AdBits, rank_bits: RankBits, slot_count: Size }

fn Layout.dealt_width(self) -> packed.Width {
  packed.width_of(@slot_count) + @rank_bits + batch_bits
}

fn Layout.sorted_width(self) -> packed.Width { @rank_bits + @ad_bits }

// How many of a batch's keywords are in each bucket.
type Counts = List<u32>

pub fn new(take catalog: Catalog) -> Index {
  claim identical(result.catalog, catalog)

  all = catalog.keywords
  keyword_count = catalog.vocabulary.keywords.size
  layout = Layout {
    ad_bits: packed.width_of(all.ad_count()),
    rank_bits: packed.width_of(max(all.weights.size - 1, 0)),
    slot_count: keyword_count.ceil_div(bucket_count),
  }

  var buckets = List.filled(min(keyword_count, bucket_count), Bucket {})
  counts = parallel.filled_by(
    all.ad_count().ceil_div(batch_size),
    batch => count(all, batch, buckets.size),
  )
  fill(edit buckets, all, counts, layout)
  buckets.parallel_each((number, edit bucket) => {
    invariant every earlier in 0..number { is_finished(buckets[earlier], all, earlier, layout) }

    bucket.finish(all, counts, number, layout)
  })

  proof lists_are_right(all, buckets, counts, layout)
  Index { catalog, ad_bits: layout.ad_bits, buckets }
}

fn first_keyword_of(all: Keywords, batch: Size) -> Size {
  claim result == batch_start(all, batch)

  all.start(min(batch * batch_size, all.ad_count()))
}

fn count(all: Keywords, batch: Size, bucket_total: Size) -> Counts {
  claim result.size == bucket_total and are_bucket_counts(all, batch, result)

  spec keys = buckets_in(all, batch)
  var counts = List.filled(bucket_total, u32(0))
  for at, sketch in all.sketches[first_keyword_of(all, batch)..first_keyword_of(all, batch + 1)] {
    invariant counts.size == bucket_total
      and every bucket, count in counts { count == counting.occurrences(keys, at, bucket) }
    invariant every earlier in 0..at { keys[earlier] < bucket_total }

    proof counting.one_more_item(keys, at)
    counts[bucket_of(sketch)] += 1
  }

  counts
}

// A batch's entries, bucket by bucket.
type Hand { entries: List<Size>, ends: List<Size> = [] }

fn fill(edit buckets: [Bucket], all: Keywords, counts: [Counts], layout: Layout) {
  proved require are_batch_counts(all, counts, buckets.size)
  claim every number, bucket in buckets {
    has_batches(bucket, all, counts, number, layout, counts.size)
  }

  buckets.parallel_each((number, edit bucket) => {
    invariant every earlier in 0..number { buckets[earlier].entries.size == 0 }

    bucket.entries.reset(max(layout.dealt_width(), layout.sorted_width()))
    bucket.entries.reserve(counts.sum(it => Int(it[number])))
    bucket.entries.reset(layout.dealt_width())
  })

  largest = counts.map(it => it.sum(count => Int(count))).max() else 0
  var hands = List.filled_by(batches_at_once, _ => Hand { entries: List<Size>.filled(largest, 0) })
  var first: Size = 0
  while first < counts.size {
    invariant every number, bucket in buckets {
      has_batches(bucket, all, counts, number, layout, first)
    }

    hands.truncate(counts.size - first)
    hands.parallel_each((at, edit hand) => {
      hand.deal(all, first + at, counts[first + at], layout)
    })

    buckets.parallel_chunks(64, (first_bucket, edit some_buckets) => {
      invariant every number, bucket in buckets {
        has_batches(
          bucket,
          all,
          counts,
          number,
          layout,
          if number < first_bucket { first + hands.size } else { first },
        )
      }

      collect(edit some_buckets, first_bucket, hands, first, all, counts, layout)
    })

    first += hands.size
  }
}

// Some buckets, from number `first_bucket` on, take their entries from the batches that begin with
// `first`.
inline fn collect(
  edit buckets: [Bucket],
  first_bucket: Size,
  hands: [Hand],
  first: Size,
  _all: Keywords,
  counts: [Counts],
  _layout: Layout,
) {
  proved require first + hands.size <= counts.size
  proved require every at, hand in hands {
    hand.is_dealt(_all, first + at, counts[first + at], _layout)
  }

  proved require every offset, bucket in buckets {
    has_batches(bucket, _all, counts, first_bucket + offset, _layout, first)
  }

  claim every offset, bucket in buckets {
    has_batches(bucket, _all, counts, first_bucket + offset, _layout, first + hands.size)
  }

  for at, hand in hands {
    for offset in 0..buckets.size {
      invariant every each, bucket in buckets {
        has_batches(
          bucket,
          _all,
          counts,
          first_bucket + each,
          _layout,
          first + at + Int(each < offset),
        )
      }

      end = hand.ends[first_bucket + offset]
      dealt = hand.entries[end - counts[first + at][first_bucket + offset]..end]
      spec before = buckets[offset]
      buckets[offset].entries.extend_by(dealt.size, i => dealt[i])
      proof one_more_batch(
        before,
        buckets[offset],
        hand,
        _all,
        counts,
        first_bucket + offset,
        _layout,
        first + at,
      )
    }
  }
}

fn Hand.deal(edit self, all: Keywords, batch: Size, counts: [u32], layout: Layout) {
  proved require are_bucket_counts(all, batch, counts)
  claim @is_dealt(all, batch, counts, layout)

  first = first_keyword_of(all, batch)
  size: Size = first_keyword_of(all, batch + 1) - first
  spec keys = buckets_in(all, batch)
  @ends = counts.map(count => Size(count))
  spec sizes = @ends
  to_starts(edit @ends)
  proof counting.starts_are_positions(sizes, @ends, keys)

  ads_begun = ads_begun_in(all, batch, first, size)
  spec items = dealt_in(all, batch, layout)
  var in_batch: u16 = 0
  for at, begun in ads_begun[..size] {
    invariant in_batch == later_ads_before(all, batch, first + at)
    invariant @ends.size == counts.size
      and are_positions(@ends, keys, at)
      and is_placed(@entries, items, keys, at)

    in_batch += begun
    keyword = all.at(first + at)
    proof counting.one_more_item(keys, at)
    proof counting.takes_a_new_position(keys, at)
    edit end = @ends[keyword.id % bucket_count]
    slot = Int(keyword.id >> bucket_bits)
    prove end == destination(keys, at)
    @entries[end] = (((slot << layout.rank_bits) + keyword.rank) << batch_bits) + in_batch
    end += 1
  }

  proof hand_is_dealt(self, all, batch, counts, layout)
}

// Marking where ads begin saves a loop for each ad, whose end the processor couldn't predict.
inline fn ads_begun_in(all: Keywords, batch: Size, first: Size, size: Size) -> List<u16> {
  claim result.size == size + 1 and later_ads_before(all, batch, first) == 0
  claim every at, begun in result {
    later_ads_before(all, batch, first + at + 1) == later_ads_before(all, batch, first + at) + begun
  }

  var ads_begun = List.filled(size + 1, u16(0))
  for ad in batch * batch_size + 1..min((batch + 1) * batch_size, all.ad_count()) {
    invariant every at, begun in ads_begun {
      begun_before(all, batch * batch_size + 1, ad, first + at + 1)
        == begun_before(all, batch * batch_size + 1, ad, first + at) + begun
    }

    ads_begun[all.start(ad) - first] += 1
  }

  ads_begun
}

fn Bucket.finish(edit self, _all: Keywords, counts: [Counts], number: Size, layout: Layout) {
  proved require counts.size == _all.ad_count().ceil_div(batch_size)
  proved require has_batches(self, _all, counts, number, layout, counts.size)
  claim is_finished(self, _all, number, layout)

  batch_counts = counts.map(it => it[number])
  @sort(batch_counts, layout)
  if not @check_order() { panic("a keyword's list is out of order") }
  proof bucket_is_finished(old self, self, _all, counts, number, layout)
}

// That the sort loses nothing is proved. That it works is quicker to check.
fn Bucket.check_order(self) -> Bool {
  claim if result { @is_in_order() }

  for slot in 0..@starts.size - 1 {
    if not @entries.check_order(@starts.at(slot), @starts.at(slot + 1)) { return false }
  }

  true
}

// The entries come in the catalog's order, and `batch_counts` says how many are from each batch.
// They're sorted by slot and rank with counting sorts, which keep that order.
fn Bucket.sort(edit self, batch_counts: [u32], layout: Layout) {
  proved require @entries.size == batch_counts.sum()
  claim every batch in 0..batch_counts.size {
    every at in batch_counts[..batch].sum()..batch_counts[..batch + 1].sum() {
      if fits((old @entries).item(at), batch, layout) {
        @has(widened((old @entries).item(at), batch, layout), layout)
      }
    }
  }

  Layout { rank_bits, slot_count, .. } = layout
  size = @entries.size

  // One sort does it, unless that needs many more counts than there are entries. Otherwise the
  // first goes by rank, and a second by slot.
  is_one_sort = (slot_count << rank_bits) <= 4 * size
  digit_mask = if is_one_sort { -1 } else { (1 << rank_bits) - 1 }
  var positions =
    List<Size>.filled(if is_one_sort { slot_count << rank_bits } else { 1 << rank_bits }, 0)
  var sorted = sort_by_digit(@entries, batch_counts, digit_mask, edit positions, layout)
  spec (keys, by_digit) = (digits_of(@entries, digit_mask), sorted)

  width = layout.sorted_width()
  ends = if is_one_sort {
    List.filled_by(slot_count, slot => positions[((slot + 1) << rank_bits) - 1])
  } else {
    sort_by_slot(edit sorted, slot_count, width)
  }

  prove every batch in 0..batch_counts.size {
    every at in batch_counts[..batch].sum()..batch_counts[..batch + 1].sum() {
      if fits(@entries.item(at), batch, layout) {
        is_in_its_slot(sorted, ends, width, widened(@entries.item(at), batch, layout))
      }
    }
  } by {
    prove 0 <= at < size
    if is_one_sort {
      one_sort_groups_slots(sorted, ends, positions, keys, at, @entries.item(at), batch, layout)
    }
  }

  spec slot_ends = ends
  @starts = packed.of([Size(0)] + ends)
  @entries.reset(width)
  @entries.extend_by(size, at => Int(sorted[at] & ((u64(1) << width) - 1)))
  proof packs_each_slot(self, sorted, slot_ends, layout)
}

// Gives each entry its ad's whole number. Leaves in `positions` where each digit's entries end.
inline fn sort_by_digit(
  entries: Packed,
  batch_counts: [u32],
  digit_mask: Int,
  edit positions: [Size],
  layout: Layout,
) -> List<u64> {
  spec keys = digits_of(entries, digit_mask)
  proved require entries.size == batch_counts.sum()
    and every position in positions { position == 0 }
  claim result.size == entries.size and are_positions(positions, keys, entries.size)
  claim every key in keys { 0 <= key < positions.size }
  claim every batch in 0..batch_counts.size {
    has_placed(
      result,
      entries,
      keys,
      batch,
      batch_counts[..batch].sum(),
      batch_counts[..batch + 1].sum(),
      layout,
    )
  }

  for at in 0..entries.size {
    proof counting.one_more_item(keys, at)
    positions[(entries.at(at) >> batch_bits) & digit_mask] += 1
  }

  spec counts = positions
  to_starts(edit positions)
  proof counting.starts_are_positions(counts, positions, keys)

  var sorted = List.filled(entries.size, u64(0)), first: Size = 0
  for batch, batch_count in batch_counts {
    invariant sorted.size == entries.size
      and first == batch_counts[..batch].sum()
      and are_positions(positions, keys, first)
    invariant every earlier in 0..batch {
      batch_counts[..earlier + 1].sum() <= first
        and has_placed(
          sorted,
          entries,
          keys,
          earlier,
          batch_counts[..earlier].sum(),
          batch_counts[..earlier + 1].sum(),
          layout,
        )
    }

    for at in first..first + batch_count {
      invariant sorted.size == entries.size and are_positions(positions, keys, at)
      invariant has_placed(sorted, entries, keys, batch, first, at, layout)
      invariant every earlier in 0..batch {
        has_placed(
          sorted,
          entries,
          keys,
          earlier,
          batch_counts[..earlier].sum(),
          batch_counts[..earlier + 1].sum(),
          layout,
        )
      }

      dealt = entries.at(at)
      key = dealt >> batch_bits
      proof counting.one_more_item(keys, at)
      proof counting.takes_a_new_position(keys, at)
      edit position = positions[key & digit_mask]
      prove position == destination(keys, at)
      sorted[position] = (u64(key) << layout.ad_bits) + u64(batch * batch_size + dealt % batch_size)
      prove sorted[position] == widened(dealt, batch, layout)
      position += 1
    }

    first += batch_count
  }

  sorted
}

// An entry's slot is above its lowest `width` bits. Returns where each slot's entries end.
fn sort_by_slot(edit entries: List<u64>, slot_count: Size, width: packed.Width) -> List<Size> {
  claim entries.size == old entries.size
  claim every entry in old entries { is_in_its_slot(entries, result, width, entry) }

  spec keys = entries.map(entry => Int(entry >> width))
  var positions = List<Size>.filled(slot_count, 0), sorted = List.filled(entries.size, u64(0))
  for at, entry in entries {
    invariant are_counts(positions, keys, at)

    positions[Int(entry >> width)] += 1
  }

  spec counts = positions
  to_starts(edit positions)
  proof counting.starts_are_positions(counts, positions, keys)
  for at, entry in entries {
    invariant sorted.size == entries.size
      and are_positions(positions, keys, at)
      and is_placed(sorted, entries, keys, at)
    invariant every earlier in 0..at { keys[earlier] < positions.size }

    proof counting.one_more_item(keys, at)
    proof counting.takes_a_new_position(keys, at)
    edit position = positions[Int(entry >> width)]
    sorted[position] = entry
    position += 1
  }

  prove every at, entry in entries { is_in_its_slot(sorted, positions, width, entry) } by {
    counting.lands_in_its_group(keys, at)
    counting.groups_adjoin(keys, keys[at])
    counting.groups_adjoin(keys, max(keys[at] - 1, 0))
  }

  entries = sorted
  positions
}
