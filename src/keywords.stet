// Every ad's keywords, in the catalog's order. Each is split in two. Its sketch is 16 bits, which
// are enough to put a ceiling on an ad's score. Its detail is the rest, which a search seldom
// needs.
import parallel
import ./dictionary { Id }
import ./entry { Weight, max_keywords_per_ad }
import ./packed { Packed }

// A keyword's bucket is the low bits of its number.
pub const bucket_bits = 12
pub const bucket_count = 1 << bucket_bits

// The catalog's weights are ranked, heaviest first, and the ranks are divided into this many
// grades.
pub const grade_bits = 4
pub const grade_count = 1 << grade_bits

// The sketches are followed by this many that are no ad's, so that a vector can load any of them.
pub const spare_sketches = 32

pub type Rank = Int where 0 <= it < 1024
type FineBits = Int where 0 <= it <= 6

pub data Keyword { id: Id, rank: Rank }

pub type Keywords {
  pub readonly weights: List<Weight>,  // for each rank
  pub readonly most_per_ad: Size,
  starts: Starts,
  pub readonly sketches: List<u16>,  // a bucket, and then a grade
  details: Packed,                   // the rest of the number, and then the rest of the rank
  fine_bits: FineBits,               // how many bits of a rank its grade leaves out
}
  claim every later in 0..@weights.size {
    every earlier in 0..later { @weights[earlier] > @weights[later] }
  }

  claim @most_per_ad <= max_keywords_per_ad
  claim @starts.are_adjoining(@most_per_ad)

// These say what the layout holds, for claims to use. An ad's keywords are at the positions from
// `start_of` up to `end_of`.
pub spec fn Keywords.start_of(self, ad: Int) -> Int { @starts.start_of(ad) }

pub spec fn Keywords.count_of(self, ad: Int) -> Int { @starts.count_of(ad) }

// The steps that it takes to score an ad.
pub spec fn Keywords.cost_of(self, ad: Int) -> Int {
  claim 0 <= result <= @most_per_ad

  if 0 <= ad < @ad_count() { @count_of(ad) } else { 0 }
}

pub spec fn Keywords.cost_of_all(self, ads: [Size]) -> Int {
  claim result >= 0

  ads.sum(ad => @cost_of(ad))
}

pub spec fn Keywords.end_of(self, ad: Int) -> Int { @start_of(ad) + @count_of(ad) }

pub spec fn Keywords.id_at(self, at: Int) -> Id {
  opaque

  claim result % bucket_count == (@sketches.get(at) else 0) / grade_count

  Id.wrap(
    (@details.item(at) >> @fine_bits) * bucket_count + (@sketches.get(at) else 0) / grade_count
  )
}

pub spec fn Keywords.rank_at(self, at: Int) -> Int {
  opaque

  claim result >= (Int(@sketches.get(at) else 0) % grade_count) << @fine_bits

  ((Int(@sketches.get(at) else 0) % grade_count) << @fine_bits)
    + @details.item(at) % (1 << @fine_bits)
}

pub spec fn Keywords.weight_at(self, at: Int) -> Int {
  claim 0 <= result <= 1000

  @weights.get(@rank_at(at)) else 0
}

pub spec fn Keywords.has_no_repeat(self, ad: Int) -> Bool {
  every later in @start_of(ad)..@end_of(ad) {
    every earlier in @start_of(ad)..later { @id_at(earlier) != @id_at(later) }
  }
}

// A group of ads has under 65,536 keywords, so the low bits of an ad's start, and the whole of its
// group's, say where it is.
data Starts { low_bits: List<u16>, of_groups: List<Size> }

spec fn Starts.start_of(self, ad: Int) -> Int {
  opaque

  claim result >= 0

  first = @of_groups.get(ad / 64) else 0
  first + ((@low_bits.get(ad) else 0) -% u16.wrap(first))
}

spec fn Starts.count_of(self, ad: Int) -> Int {
  opaque

  claim 0 <= result < 65_536

  (@low_bits.get(ad + 1) else 0) -% (@low_bits.get(ad) else 0)
}

// Each ad's keywords end where the next one's begin.
spec fn Starts.are_adjoining(self, most: Int) -> Bool {
  @low_bits.size >= 1 and every ad in 0..@low_bits.size - 1 {
    @count_of(ad) <= most and @start_of(ad + 1) == @start_of(ad) + @count_of(ad)
  }
}

const group_bits = 6
expect max_keywords_per_ad << group_bits <= u16.max_value()

fn starts_of(counts: [u16]) -> Starts {
  proved require every count in counts { count <= max_keywords_per_ad }
  claim result.low_bits.size == counts.size + 1
  claim every ad in 0..counts.size + 1 { result.start_of(ad) == counts[..ad].sum() }
  claim every ad, count in counts { result.count_of(ad) == count }

  var starts = Starts { low_bits: List.filled(counts.size + 1, u16(0)), of_groups: [] }
  var total: Size = 0
  for ad in 0..counts.size + 1 {
    invariant starts.low_bits.size == counts.size + 1 and starts.of_groups.size == (ad + 63) / 64
    invariant total == counts[..min(ad, counts.size)].sum()
    invariant every at in 0..ad { starts.low_bits[at] == u16.wrap(counts[..at].sum()) }
    invariant every group, first in starts.of_groups { first == counts[..64 * group].sum() }

    if ad % (1 << group_bits) == 0 { starts.of_groups.push(total) }
    starts.low_bits[ad] = u16.wrap(total)
    if ad < counts.size { total += counts[ad] }
  }

  prove every ad in 0..counts.size + 1 { starts.start_of(ad) == counts[..ad].sum() } by {
    prove 0 <= counts[ad - ad % 64..ad].sum() <= 63 * max_keywords_per_ad
  }

  starts
}

// While the catalog is being read, its weights can't be ranked, so a keyword is kept as one number.
pub const weight_bits = 10

pub inline fn joined(id: Id, weight: u16) -> Size { (Int(id) << weight_bits) | weight }

// `all` has each keyword as `joined` gives it, and `counts` says how many each ad has.
pub fn new(take all: Packed, counts: [u16], take weights: List<Weight>) -> Keywords {
  most_per_ad = counts.max() else 0
  if most_per_ad > max_keywords_per_ad { panic("an ad has too many keywords") }
  weights.sort()
  weights.dedup()
  weights.reverse()
  var ranks = [u16(0); 1 << weight_bits]
  for rank, weight in weights { ranks[weight] = u16(rank) }
  fine_bits: FineBits = max(packed.width_of(max(weights.size - 1, 0)) - grade_bits, 0)

  var sketches = List.filled(all.size + spare_sketches, u16(0))
  sketches[..all.size].parallel_chunks(1 << 16, (first, edit chunk) => {
    for at in 0..chunk.size {
      keyword = all.at(first + at)
      bucket = (keyword >> weight_bits) % bucket_count
      chunk[at] = u16(bucket << grade_bits) | (ranks[keyword % ranks.size] >> fine_bits)
    }
  })

  width = max(max(all.width - weight_bits - bucket_bits, 0) + fine_bits, 1)
  fine_mask = (1 << fine_bits) - 1
  details = packed.filled_by(all.size, width, at => {
    keyword = all.at(at)
    ((keyword >> (weight_bits + bucket_bits)) << fine_bits)
      | (ranks[keyword % ranks.size] & fine_mask)
  })

  Keywords { weights, most_per_ad, starts: starts_of(counts), sketches, details, fine_bits }
}

pub inline fn bucket_of(sketch: u16) -> Size { sketch >> grade_bits }
pub inline fn grade_of(sketch: u16) -> Size { sketch % grade_count }

pub inline fn Keywords.ad_count(self) -> Size { @starts.low_bits.size - 1 }

// Where an ad's keywords begin. One past the last ad, it's where they all end.
pub inline fn Keywords.start(self, ad: Size) -> Size {
  claim result == @start_of(ad)

  first = @starts.of_groups[ad >> group_bits]
  first + (@starts.low_bits[ad] -% u16.wrap(first))
}

pub inline fn Keywords.count(self, ad: Size) -> Size {
  claim result == @count_of(ad) and ad < @ad_count()

  @starts.low_bits[ad + 1] -% @starts.low_bits[ad]
}

pub inline fn Keywords.prefetch_start(self, ad: Size) {
  @starts.low_bits.prefetch(ad)
  @starts.of_groups.prefetch(ad >> group_bits)
}

pub inline fn Keywords.at(self, at: Size) -> Keyword {
  claim result.id == @id_at(at) and result.rank == @rank_at(at)

  sketch = @sketches[at]
  detail = Int(u32(@details.at(at)))
  Keyword {
    id: Id(((detail >> @fine_bits) << bucket_bits) | bucket_of(sketch)),
    rank: (grade_of(sketch) << @fine_bits) | (detail & ((1 << @fine_bits) - 1)),
  }
}

pub inline fn Keywords.prefetch_detail(self, at: Size) { @details.prefetch(at) }

// The heaviest weight in a grade, or 0 if it has none.
pub fn Keywords.grade_ceiling(self, grade: Size) -> Int {
  claim @is_ceiling_of(grade, result)

  @weights.get(grade << @fine_bits) else 0
}

pub spec fn Keywords.is_ceiling_of(self, grade: Int, weight: Int) -> Bool {
  0 <= weight <= 1000 and every at, sketch in @sketches {
    if sketch % grade_count == grade { @weight_at(at) <= weight }
  }
}

pub proof fn starts_are_in_order(all: Keywords, earlier: Int, later: Int) {
  require 0 <= earlier <= later <= all.ad_count()
  claim all.start_of(earlier) <= all.start_of(later)
  claim if earlier < later { all.end_of(earlier) <= all.start_of(later) }
  decreases later

  if earlier < later { starts_are_in_order(all, earlier, later - 1) }
}

// The ads that a core checks at a time.
const batch_size = 1 << 13

pub fn Keywords.check_no_repeats(self) -> Bool {
  claim if result {
    every ad in 0..@ad_count() { @has_no_repeat(ad) }
  }

  verdicts = parallel.filled_by(@ad_count().ceil_div(batch_size), batch => @check_batch(batch))
  prove every ad in 0..@ad_count() {
    if verdicts[ad / batch_size] { @has_no_repeat(ad) }
  }

  verdicts.all(is_good => is_good)
}

// Two keywords can only be the same if they're in one bucket, which is rare.
fn Keywords.check_batch(self, batch: Size) -> Bool {
  claim if result {
    every ad in batch * batch_size..min((batch + 1) * batch_size, @ad_count()) {
      @has_no_repeat(ad)
    }
  }

  var last_ads = [u16.max_value(); bucket_count]
  for ad in batch * batch_size..min((batch + 1) * batch_size, @ad_count()) {
    start = @start(ad)
    stamp = u16(ad % batch_size)
    for at in start..start + @count(ad) {
      invariant every later in start..at {
        last_ads[@id_at(later) % bucket_count] == stamp
          and every earlier in start..later { @id_at(earlier) != @id_at(later) }
      }

      bucket = bucket_of(@sketches[at])
      if last_ads[bucket] == stamp and @is_repeat(start, at) { return false }
      last_ads[bucket] = stamp
    }
  }

  true
}

fn Keywords.is_repeat(self, start: Size, at: Size) -> Bool {
  claim result == any earlier in start..at { @id_at(earlier) == @id_at(at) }

  id = @at(at).id
  for earlier in start..at {
    if @at(earlier).id == id { return true }
  }

  false
}
