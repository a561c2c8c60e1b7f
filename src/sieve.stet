// Takes the entries of a stretch of the walk, and finds the few new ads that could make the list.
// It asks for each ad's memory well ahead, so that many waits overlap.
import cpu/simd
import ./keywords { Keywords, bucket_count, grade_bits, grade_count }
import ./page { Page }
import ./walk { Stretch, Walk }

pub type Sieve {
  seen: List<u64>,  // a bit for each ad that has come up
  new: List<Size> = [],
  new_count: Size = 0,  // how many of `new` are from the last stretch
}

pub fn new(ad_count: Size) -> Sieve { Sieve { seen: List.filled(ad_count.ceil_div(64), u64(0)) } }

// Returns false if the ad had come up before.
pub inline fn Sieve.see(edit self, ad: Size) -> Bool { see(edit @seen, ad) }

inline fn see(edit seen: [u64], ad: Size) -> Bool {
  word = seen[ad >> 6]
  seen[ad >> 6] = word | (u64(1) << (ad & 63))
  ((word >> (ad & 63)) & 1) == 0
}

// Notes which of the stretch's ads are new.
pub fn Sieve.read(edit self, walk: Walk, stretch: Stretch) {
  @new.grow_to(stretch.size, 0)
  var count: Size = 0
  for run in stretch.runs {
    entries = walk.entries(run.term)
    for depth in run.from.depth..run.to.depth {
      ad = walk.index.ad_of(entries.at(depth))
      @new[count] = ad
      count += Int(see(edit @seen, ad))
    }
  }

  @new_count = count
}

// Undoes the last `read`.
pub fn Sieve.forget(edit self) {
  for ad in @new[..@new_count] { @seen[ad >> 6] &= ~(u64(1) << (ad & 63)) }
}

// How many keywords the new ads have.
pub fn Sieve.keyword_count(self, all: Keywords) -> Size {
  @new[..@new_count].sum(ad => Int(all.count(ad)))
}

pub data Sifted { promising: List<Size>, keyword_count: Size }

const lanes = 16

// An ad's start is asked for twice this many ads ahead, and its sketches this many.
const look_ahead = 32

data Place { start: Size, count: u16 }

// Finds the new ads whose sketches say that they may score `least` or more.
pub simd fn Sieve.sift(self, all: Keywords, page: Page, least: Int) -> Sifted {
  simd.enable_gathers()
  var grade_ceilings = [u32(0); grade_count], promising = List<Size>(), keyword_count = 0
  for grade in 0..grade_count { grade_ceilings[grade] = u32(all.grade_ceiling(grade)) }
  bucket_weights = page.bucket_weights[..bucket_count]
  sketches = all.sketches[..]
  new = @new[..@new_count]

  var places = [Place { start: 0, count: 0 }; look_ahead]
  for ad in new.first_items(2 * look_ahead) { all.prefetch_start(ad) }
  for at, ad in new.first_items(look_ahead) { places[at] = locate(all, ad) }
  for at, ad in new {
    Place { start, count } = places[at % look_ahead]
    if new.get(at + look_ahead) is some(later) { places[at % look_ahead] = locate(all, later) }
    if new.get(at + 2 * look_ahead) is some(later) { all.prefetch_start(later) }

    // An ad's points can't pass 1,000 keywords times 1,000 times 1,000, which fits.
    var totals = [u32(0); lanes], done = 0
    loop {
      row = sketches[start + done..start + done + lanes]
      left = i32(count - done)
      for k in 0..lanes {
        sketch = u32(row[k])
        points =
          bucket_weights[Int(sketch >> grade_bits)] *% grade_ceilings[Int(sketch % grade_count)]
        totals[k] +%= if i32(k) < left { points } else { 0 }
      }

      done += lanes
      if done >= count { break }
    }

    var ceiling: u32 = 0
    for k in 0..lanes { ceiling +%= totals[k] }
    keyword_count += count
    if ceiling >= least {
      all.prefetch_detail(start)
      promising.push(ad)
    }
  }

  Sifted { promising, keyword_count }
}

inline fn locate(all: Keywords, ad: Size) -> Place {
  place = Place { start: all.start(ad), count: u16(all.count(ad)) }
  all.sketches.prefetch(place.start)
  all.sketches.prefetch(place.start + max(place.count, lanes) - 1)
  place
}
