// Takes the entries of a stretch of the walk, and finds the few new ads that could make the list.
// It asks for each ad's memory well ahead, so that many waits overlap.
import cpu/simd
import ./keywords { Keywords, bucket_count, grade_bits, grade_count }
import ./page { Page }
import ./walk as walks { Mark, Stretch, Walk }

pub type Sieve {
  seen: List<u64>,  // a bit for each ad that has come up
  new: List<Size> = [],
  new_count: Size = 0,  // how many of `new` are from the last stretch
}

pub fn new(ad_count: Size) -> Sieve {
  claim every ad: Size { not result.is_seen(ad) }

  Sieve { seen: List.filled(ad_count.ceil_div(64), u64(0)) }
}

pub spec fn Sieve.is_seen(self, ad: Size) -> Bool { is_marked(@seen, ad) }

spec fn is_marked(seen: [u64], ad: Size) -> Bool {
  opaque
  has_bit(seen.get(ad / 64) else 0, ad % 64)
}

// The ads that first came up in the last stretch.
pub spec fn Sieve.new_ads(self) -> [Size] { @new[..min(@new_count, @new.size)] }

pub inline fn Sieve.has_seen(self, ad: Size) -> Bool {
  claim result == @is_seen(ad)

  ((@seen[ad >> 6] >> (ad & 63)) & 1) == 1
}

// Returns false if the ad had come up before.
pub inline fn Sieve.see(edit self, ad: Size) -> Bool {
  claim result != (old self).is_seen(ad)
  claim every other: Size {
    @is_seen(other) == (other == ad or (old self).is_seen(other))
  }

  see(edit @seen, ad)
}

inline fn see(edit seen: [u64], ad: Size) -> Bool {
  claim result != is_marked(old seen, ad)
  claim every other: Size {
    is_marked(seen, other) == (other == ad or is_marked(old seen, other))
  }

  word = seen[ad >> 6]
  seen[ad >> 6] = word | (u64(1) << (ad & 63))
  ((word >> (ad & 63)) & 1) == 0
}

// Notes which of the stretch's ads are new.
pub fn Sieve.read(edit self, walk: Walk, stretch: Stretch) {
  proved require walk.has(stretch)
  claim if (old self).is_at(walk, stretch.starts) { @is_at(walk, stretch.ends) }
  claim every ad: Size {
    if (old self).is_seen(ad) { @is_seen(ad) }
  }

  claim every ad: Size {
    @new_ads().has(ad) == (@is_seen(ad) and not (old self).is_seen(ad))
  }

  claim @new_ads().size <= stretch.size and walks.has_no_ad_twice(@new_ads())

  @new.grow_to(stretch.size, 0)
  var count: Size = 0
  for at, run in stretch.runs {
    invariant count <= @new.size and are_new(@new[..count], old @seen, @seen)
    invariant every ad: Size {
      is_marked(@seen, ad)
        == (is_marked(old @seen, ad) or any earlier in stretch.runs[..at] {
          walk.is_between(earlier.page_keyword, earlier.from.depth, earlier.to.depth, ad)
        })
    }

    invariant count <= stretch.runs[..at].sum(earlier => earlier.to.depth - earlier.from.depth)

    entries = walk.entries(run.page_keyword)
    spec count_before = count
    spec before = @seen
    for depth in run.from.depth..run.to.depth {
      invariant every ad: Size {
        is_marked(@seen, ad)
          == (is_marked(before, ad) or walk.is_between(run.page_keyword, run.from.depth, depth, ad))
      }

      invariant count <= count_before + depth - run.from.depth

      ad = walk.index.ad_of(entries.at(depth))
      @new[count] = ad
      count += Int(see(edit @seen, ad))
    }
  }

  @new_count = count
  proof walks.passes_its_runs(walk, stretch)
  proof walks.runs_add_up(stretch.runs, stretch.starts, stretch.ends)
}

// It has seen just the ads that have come up by this point in the walk.
pub spec fn Sieve.is_at(self, walk: Walk, marks: [Mark]) -> Bool {
  every ad: Size { @is_seen(ad) == walk.has_come_up(marks, ad) }
}

spec fn are_new(ads: [Size], before: [u64], seen: [u64]) -> Bool {
  walks.has_no_ad_twice(ads) and every ad: Size {
    ads.has(ad) == (is_marked(seen, ad) and not is_marked(before, ad))
      and (is_marked(seen, ad) or not is_marked(before, ad))
  }
}

// Undoes the last `read`.
pub fn Sieve.forget(edit self) {
  claim every ad: Size {
    @is_seen(ad) == ((old self).is_seen(ad) and not (old self).new_ads().has(ad))
  }

  for at, ad in @new[..@new_count] {
    invariant every other: Size {
      is_marked(@seen, other) == (is_marked(old @seen, other) and not @new[..at].has(other))
    }

    unsee(edit @seen, ad)
  }
}

inline fn unsee(edit seen: [u64], ad: Size) {
  claim every other: Size {
    is_marked(seen, other) == (other != ad and is_marked(old seen, other))
  }

  seen[ad >> 6] &= ~(u64(1) << (ad & 63))
}

// How many keywords the new ads have.
pub fn Sieve.keyword_count(self, all: Keywords) -> Size {
  claim result == all.cost_of_all(@new_ads())

  var total: Size = 0
  for ad in @new[..@new_count] { total += all.count(ad) }

  total
}

pub data Sifted { promising: List<Size>, keyword_count: Size }

const lanes = 16

// An ad's start is asked for twice this many ads ahead, and its sketches this many.
const look_ahead = 32

// Which of all the keywords are one ad's.
data Extent { start: Size, count: u16 }

// Finds the new ads whose sketches say that they may score `least` or more.
pub simd fn Sieve.sift(self, all: Keywords, page: Page, least: Int) -> Sifted {
  claim result.keyword_count == all.cost_of_all(@new_ads())
  claim all.cost_of_all(result.promising) <= result.keyword_count
  claim every ad in @new_ads() { page.relevance(all, ad) < least or result.promising.has(ad) }

  simd.enable_gathers()
  var grade_ceilings = [u32(0); grade_count], promising = List<Size>(), keyword_count = 0
  for grade in 0..grade_count {
    invariant every earlier in 0..grade { all.is_ceiling_of(earlier, grade_ceilings[earlier]) }

    grade_ceilings[grade] = u32(all.grade_ceiling(grade))
  }

  bucket_weights = page.bucket_weights[..bucket_count]
  sketches = all.sketches[..]
  new = @new[..@new_count]

  var extents = [Extent { start: 0, count: 0 }; look_ahead]
  for ad in new.first_items(2 * look_ahead) { all.prefetch_start(ad) }
  for at, ad in new.first_items(look_ahead) {
    invariant every earlier in 0..at { is_extent_of(all, new[earlier], extents[earlier]) }

    extents[at] = locate(all, ad)
  }

  for at, ad in new {
    invariant every later in at..min(at + look_ahead, new.size) {
      is_extent_of(all, new[later], extents[later % look_ahead])
    }

    invariant keyword_count == all.cost_of_all(new[..at])
    invariant all.cost_of_all(promising) <= keyword_count
    invariant every earlier in 0..at {
      page.relevance(all, new[earlier]) < least or promising.has(new[earlier])
    }

    Extent { start, count } = extents[at % look_ahead]
    prove start == all.start_of(ad) and count == all.count_of(ad) and count <= 1000
    if new.get(at + look_ahead) is some(later) { extents[at % look_ahead] = locate(all, later) }
    if new.get(at + 2 * look_ahead) is some(later) { all.prefetch_start(later) }

    // An ad's points can't pass 1,000 keywords times 1,000 times 1,000, which fits.
    var totals = [u32(0); lanes], done = 0
    loop {
      invariant 0 <= done <= count and covers(all, page, start, done, totals.sum())

      row = sketches[start + done..start + done + lanes]
      left = i32(count - done)
      for k in 0..lanes {
        invariant covers(all, page, start, min(done + k, count), totals.sum())

        sketch = u32(row[k])
        points =
          bucket_weights[Int(sketch >> grade_bits)] *% grade_ceilings[Int(sketch % grade_count)]
        proof sketch_is_a_ceiling(
          all,
          page,
          start + done + k,
          grade_ceilings[Int(sketch % grade_count)],
        )
        prove page.worth(all, start + done + k) <= points <= 1_000_000 and totals[k] <= totals.sum()
        totals[k] +%= if i32(k) < left { points } else { 0 }
      }

      done += lanes
      if done >= count { break }
    }

    var ceiling: u32 = 0
    for k in 0..lanes {
      invariant ceiling == totals[..k].sum()

      prove totals[..k + 1].sum() <= totals.sum()
      ceiling +%= totals[k]
    }

    prove page.relevance(all, ad) <= ceiling
    keyword_count += count
    if ceiling >= least {
      all.prefetch_detail(start)
      promising.push(ad)
    }
  }

  Sifted { promising, keyword_count }
}

// The total is a ceiling on what `count` keywords from `start` on are worth, and it can't wrap.
spec fn covers(all: Keywords, page: Page, start: Int, count: Int, total: Int) -> Bool {
  range_list(start, start + count).sum(at => page.worth(all, at)) <= total <= 1_000_000 * count
}

proof fn sketch_is_a_ceiling(all: Keywords, page: Page, at: Int, grade_ceiling: Int) {
  require 0 <= at < all.sketches.size,
    all.is_ceiling_of(all.sketches[at] % grade_count, grade_ceiling)
  claim page.worth(all, at)
    <= page.bucket_weights[all.sketches[at] / grade_count] * grade_ceiling
    <= 1_000_000
}

spec fn is_extent_of(all: Keywords, ad: Size, extent: Extent) -> Bool {
  ad < all.ad_count() and extent.start == all.start_of(ad) and extent.count == all.count_of(ad)
}

inline fn locate(all: Keywords, ad: Size) -> Extent {
  claim is_extent_of(all, ad, result)

  extent = Extent { start: all.start(ad), count: u16(all.count(ad)) }
  all.sketches.prefetch(extent.start)
  all.sketches.prefetch(extent.start + max(extent.count, lanes) - 1)
  extent
}
