// For each keyword, the ads that have it, heaviest first and then in the catalog's order. So one
// entry's weight is a ceiling for all the entries after it.
import parallel
import ./catalog { Catalog }
import ./counting { to_starts }
import ./dictionary { Id }
import ./keywords { Keywords, bucket_bits, bucket_count, bucket_of }
import ./packed { Packed }

// The lists of one bucket's keywords, one after another. An entry is a weight's rank and then an
// ad, so each list is in rising order.
data Bucket { starts: Packed = packed.new(1), entries: Packed = packed.new(1) }

// With a rank, an ad has to fit in a packed number. No memory could hold more ads than that.
type AdBits = Int where 1 <= it <= 46

pub type Index { pub readonly catalog: Catalog, ad_bits: AdBits, buckets: List<Bucket> }

// One keyword's list, which is `size` of the entries from `start` on.
pub type Postings { entries: read Packed, start: Size, pub readonly size: Size }

pub fn Index.prefetch_postings(self, keyword: Id) {
  @buckets[keyword % bucket_count].starts.prefetch(keyword / bucket_count)
}

pub fn Index.postings(self, keyword: Id) -> Postings {
  bucket = @buckets[keyword % bucket_count]
  start = bucket.starts.at(keyword / bucket_count)
  Postings {
    entries: bucket.entries,
    start,
    size: bucket.starts.at(keyword / bucket_count + 1) - start,
  }
}

pub inline fn Postings.at(self, depth: Size) -> Size { @entries.at(@start + depth) }

pub inline fn Postings.prefetch(self, from: Size, to: Size) {
  @entries.prefetch_range(@start + from, @start + to)
}

// Where an entry is, or `to` if it isn't before that. It can't be before `from`.
pub fn Postings.depth_of(self, entry: Size, from: Size, to: Size) -> Size {
  @entries.first_at_least(@start + from, @start + to, entry) - @start
}

pub inline fn Index.entry(self, rank: Size, ad: Size) -> Size { (rank << @ad_bits) | ad }
pub inline fn Index.ad_of(self, entry: Size) -> Size { entry & ((1 << @ad_bits) - 1) }

pub inline fn Index.weight_of(self, entry: Size) -> Int {
  @catalog.keywords.weights[entry >> @ad_bits]
}

// The index is built by two sorts that each stay within a core's cache. First the keywords of a
// batch of ads are dealt to their buckets, and then each bucket is put in order.
const batch_bits = 13
const batch_size = 1 << batch_bits
const batches_at_once = 4

type RankBits = Int where 1 <= it <= 10

// Until its bucket is sorted, an entry is the rest of the keyword's number, which is called its
// slot, and then the rank, and then the ad's place in its batch.
data Layout { ad_bits: AdBits, rank_bits: RankBits, slot_count: Size }

fn Layout.dealt_width(self) -> packed.Width {
  packed.width_of(@slot_count) + @rank_bits + batch_bits
}

fn Layout.sorted_width(self) -> packed.Width { @rank_bits + @ad_bits }

// How many of a batch's keywords are in each bucket.
type Counts = List<u32>

pub fn new(take catalog: Catalog) -> Index {
  all = catalog.keywords
  keyword_count = catalog.vocabulary.keywords.size
  layout = Layout {
    ad_bits: packed.width_of(all.ad_count()),
    rank_bits: packed.width_of(max(all.weights.size - 1, 0)),
    slot_count: keyword_count.ceil_div(bucket_count),
  }

  var buckets = List.filled(min(keyword_count, bucket_count), Bucket {})
  counts = parallel.filled_by(
    all.ad_count().ceil_div(batch_size),
    batch => count(all, batch, buckets.size),
  )
  fill(edit buckets, all, counts, layout)
  buckets.parallel_each((number, edit bucket) => bucket.sort(counts.map(it => it[number]), layout))
  Index { catalog, ad_bits: layout.ad_bits, buckets }
}

fn first_keyword_of(all: Keywords, batch: Size) -> Size {
  all.start(min(batch * batch_size, all.ad_count()))
}

fn count(all: Keywords, batch: Size, bucket_total: Size) -> Counts {
  var counts = List.filled(bucket_total, u32(0))
  for sketch in all.sketches[first_keyword_of(all, batch)..first_keyword_of(all, batch + 1)] {
    counts[bucket_of(sketch)] += 1
  }

  counts
}

// A batch's entries, bucket by bucket.
type Hand { entries: List<Size>, ends: List<Size> = [] }

fn fill(edit buckets: [Bucket], all: Keywords, counts: [Counts], layout: Layout) {
  buckets.parallel_each((number, edit bucket) => {
    bucket.entries.reset(max(layout.dealt_width(), layout.sorted_width()))
    bucket.entries.reserve(counts.sum(it => Int(it[number])))
    bucket.entries.reset(layout.dealt_width())
  })

  largest = counts.map(it => it.sum(count => Int(count))).max() else 0
  var hands = List.filled_by(batches_at_once, _ => Hand { entries: List<Size>.filled(largest, 0) })
  for first in 0..counts.size by batches_at_once {
    hands.truncate(counts.size - first)
    hands.parallel_each((at, edit hand) => hand.deal(all, first + at, counts[first + at], layout))
    buckets.parallel_chunks(64, (first_bucket, edit some_buckets) => {
      for at, hand in hands {
        for offset in 0..some_buckets.size {
          end = hand.ends[first_bucket + offset]
          dealt = hand.entries[end - counts[first + at][first_bucket + offset]..end]
          some_buckets[offset].entries.extend_by(dealt.size, i => dealt[i])
        }
      }
    })
  }
}

fn Hand.deal(edit self, all: Keywords, batch: Size, counts: [u32], layout: Layout) {
  first = first_keyword_of(all, batch)
  size = first_keyword_of(all, batch + 1) - first
  @ends = counts.map(count => Size(count))
  to_starts(edit @ends)

  // Marking where ads begin saves a loop for each ad, whose end the processor couldn't predict.
  var ads_begun = List.filled(size + 1, u16(0))
  for ad in batch * batch_size + 1..min((batch + 1) * batch_size, all.ad_count()) {
    ads_begun[all.start(ad) - first] += 1
  }

  var place: u16 = 0
  for at, begun in ads_begun[..size] {
    place += begun
    keyword = all.at(first + at)
    edit end = @ends[keyword.id % bucket_count]
    slot = Int(keyword.id >> bucket_bits)
    @entries[end] = (((slot << layout.rank_bits) | keyword.rank) << batch_bits) | place
    end += 1
  }
}

// The entries come in the catalog's order, and `batch_counts` says how many are from each batch.
// They're sorted by slot and rank with counting sorts, which keep that order.
fn Bucket.sort(edit self, batch_counts: [u32], layout: Layout) {
  Layout { ad_bits, rank_bits, slot_count } = layout
  size = @entries.size

  // One sort does it, unless that needs many more counts than there are entries. Otherwise the
  // first goes by rank, and a second by slot.
  is_one_sort = (slot_count << rank_bits) <= 4 * size
  digit_mask = if is_one_sort { -1 } else { (1 << rank_bits) - 1 }
  var places =
    List<Size>.filled(if is_one_sort { slot_count << rank_bits } else { 1 << rank_bits }, 0)
  for at in 0..size { places[(@entries.at(at) >> batch_bits) & digit_mask] += 1 }
  to_starts(edit places)

  var sorted = List.filled(size, u64(0)), first: Size = 0
  for batch, batch_count in batch_counts {
    for at in first..first + batch_count {
      dealt = @entries.at(at)
      key = dealt >> batch_bits
      edit place = places[key & digit_mask]
      sorted[place] = (u64(key) << ad_bits) | u64(batch * batch_size + dealt % batch_size)
      place += 1
    }

    first += batch_count
  }

  width = layout.sorted_width()
  ends = if is_one_sort {
    List.filled_by(slot_count, slot => places[((slot + 1) << rank_bits) - 1])
  } else {
    sort_by_slot(edit sorted, slot_count, width)
  }

  @starts = packed.of([Size(0)] + ends)
  @entries.reset(width)
  @entries.extend_by(size, at => Int(sorted[at] & ((u64(1) << width) - 1)))
}

// An entry's slot is above its lowest `width` bits. Returns where each slot's entries end.
fn sort_by_slot(edit entries: List<u64>, slot_count: Size, width: packed.Width) -> List<Size> {
  var places = List<Size>.filled(slot_count, 0), sorted = List.filled(entries.size, u64(0))
  for entry in entries { places[Int(entry >> width)] += 1 }
  to_starts(edit places)
  for entry in entries {
    edit place = places[Int(entry >> width)]
    sorted[place] = entry
    place += 1
  }

  entries = sorted
  places
}
