// Takes the entries of a stretch of the walk, and finds the few new ads that could make the list.
// It goes over them in several short loops, so that many waits for memory overlap.
import cpu/simd
import ./keywords { Keywords, bucket_count, grade_bits, grade_count }
import ./page { Page }
import ./walk { Point, Walk }

// An ad, and where its keywords are.
data Sighting { ad: Size, start: Size, size: Size }

pub type Sieve {
  seen: List<u64>,  // a bit for each ad that has come up
  new: List<Sighting> = [],
  new_count: Size = 0,  // how many of `new` are from the last stretch
}

pub fn new(ad_count: Size) -> Sieve { Sieve { seen: List.filled(ad_count.ceil_div(64), u64(0)) } }

// Returns false if the ad had come up before.
pub inline fn Sieve.see(edit self, ad: Size) -> Bool { see(edit @seen, ad) }

inline fn see(edit seen: [u64], ad: Size) -> Bool {
  word = seen[ad >> 6]
  seen[ad >> 6] = word | (u64(1) << (ad & 63))
  ((word >> (ad & 63)) & 1) == 0
}

// Returns how many keywords the stretch's new ads have.
pub simd fn Sieve.read(edit self, walk: Walk, from: Point, to: Point) -> Size {
  @new.grow_to(to.depth - from.depth, Sighting { ad: 0, start: 0, size: 0 })
  starts = walk.index.catalog.keywords.starts
  var count: Size = 0
  for term, list in walk.lists {
    for depth in from.marks[term].depth..to.marks[term].depth {
      ad = walk.index.ad_of(list.at(depth))
      starts.prefetch(ad)
      @new[count].ad = ad
      count += Int(see(edit @seen, ad))
    }
  }

  @new_count = count
  var total: Size = 0
  for edit sighting in @new[..count] {
    sighting.start = starts.at(sighting.ad)
    sighting.size = starts.at(sighting.ad + 1) - sighting.start
    total += sighting.size
  }

  total
}

// Undoes the last `read`.
pub fn Sieve.forget(edit self) {
  for sighting in @new[..@new_count] { @seen[sighting.ad >> 6] &= ~(u64(1) << (sighting.ad & 63)) }
}

const lanes = 16
const look_ahead = 16

// The last stretch's new ads whose sketches say that they may score `least` or more.
pub simd fn Sieve.promising(self, all: Keywords, page: Page, least: Int) -> List<Size> {
  simd.enable_gathers()
  var grade_ceilings = [u32(0); grade_count], promising = List<Size>()
  for grade in 0..grade_count { grade_ceilings[grade] = u32(all.grade_ceiling(grade)) }
  bucket_weights = page.bucket_weights[..bucket_count]
  sketches = all.sketches[..]
  new = @new[..@new_count]
  for sighting in new.first_items(look_ahead) { prefetch(sketches, sighting) }
  for at, sighting in new {
    if new.get(at + look_ahead) is some(later) { prefetch(sketches, later) }
    var totals = [u32(0); lanes], done = 0
    loop {
      row = sketches[sighting.start + done..][..lanes]
      left = i32.wrap(sighting.size - done)
      for k in 0..lanes {
        sketch = u32(row[k])
        points =
          bucket_weights[Int(sketch >> grade_bits)] *% grade_ceilings[Int(sketch % grade_count)]
        totals[k] +%= if i32(k) < left { points } else { 0 }
      }

      done += lanes
      if done >= sighting.size { break }
    }

    var ceiling: u32 = 0
    for k in 0..lanes { ceiling +%= totals[k] }
    if ceiling >= least {
      all.prefetch_detail(sighting.start)
      promising.push(sighting.ad)
    }
  }

  promising
}

inline fn prefetch(sketches: [u16], sighting: Sighting) {
  sketches.prefetch(sighting.start)
  sketches.prefetch(sighting.start + lanes - 1)
}
