// Finds the advertiser that owns an ad.
import ./advertiser { Advertiser, is_in_catalog_order }

// The last advertiser whose ads begin at or before this one.
pub spec fn owner_of(advertisers: [Advertiser], ad: Int) -> Int {
  opaque

  claim 0 <= result < max(advertisers.size, 1)
  claim result == 0 or advertisers[result].first_ad <= ad
  claim every later in result + 1..advertisers.size { ad < advertisers[later].first_ad }

  advertisers.find_last_where(advertiser => advertiser.first_ad <= ad) else 0
}

// Follows the owner from an earlier ad to this one. That's quick if the ads are gone through in
// order.
pub inline fn follow(advertisers: [Advertiser], earlier_owner: Size, ad: Size) -> Size {
  proved require is_in_catalog_order(advertisers) and earlier_owner <= owner_of(advertisers, ad)
  claim result == owner_of(advertisers, ad)

  var owner = earlier_owner
  while advertisers.get(owner + 1) is some(next) and next.first_ad <= ad { owner += 1 }

  owner
}

const ads_per_mark = 64

// `marks` has the owner of one in every `ads_per_mark` ads. Any other's lies between two of those.
pub type Owners { marks: List<Size> }

pub spec fn Owners.are_for(self, advertisers: [Advertiser]) -> Bool {
  every mark, owner in @marks { owner == owner_of(advertisers, mark * ads_per_mark) }
}

pub fn new(advertisers: [Advertiser], ad_count: Size) -> Owners {
  proved require is_in_catalog_order(advertisers)
  claim result.are_for(advertisers)

  var marks = List<Size>(), owner: Size = 0
  for mark in 0..ad_count / ads_per_mark + 2 {
    owner = follow(advertisers, owner, mark * ads_per_mark)
    marks.push(owner)
  }

  Owners { marks }
}

pub inline fn Owners.find(self, advertisers: [Advertiser], ad: Size) -> Size {
  proved require is_in_catalog_order(advertisers) and @are_for(advertisers)
  claim result == owner_of(advertisers, ad)

  first = @marks[ad / ads_per_mark]
  last = @marks[ad / ads_per_mark + 1]
  first + advertisers[first + 1..last + 1].partition_point(it => it.first_ad <= ad)
}

pub inline fn Owners.prefetch(self, advertisers: [Advertiser], ad: Size) {
  first = @marks[ad / ads_per_mark]
  for at in first..first + 4 { advertisers.prefetch(at) }
}
