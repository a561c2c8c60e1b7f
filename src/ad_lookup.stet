// Finds an ad by its advertiser and its id, as a request names its house ad.
import ./ad_ids { AdIds }
import ./advertiser { Advertiser, is_in_catalog_order }
import ./chains { Chains }
import ./hasher as hashers { Hasher }
import ./owners { owner_of }
import ./spelling { Span }

pub type AdLookup { hasher: Hasher, ads: Chains }

// It has each of this many ads, under its hash.
pub spec fn AdLookup.is_for(self, advertisers: [Advertiser], ids: AdIds, ad_count: Int) -> Bool {
  @ads.hashes.size == ad_count and are_hashes_of(@ads.hashes, @hasher, advertisers, ids)
}

spec fn are_hashes_of(
  hashes: [u64],
  hasher: Hasher,
  advertisers: [Advertiser],
  ids: AdIds,
) -> Bool {
  every ad, hash in hashes {
    hash == hash_of_ad(hasher, owner_of(advertisers, ad), ids.id_of(ad))
  }
}

// Many advertisers may use one id, so an ad's hash takes in its advertiser too.
spec fn hash_of_ad(hasher: Hasher, advertiser: Int, id: [u8]) -> u64 {
  opaque
  hasher.hash_of(id) +% u64.wrap(advertiser)
}

inline fn hash_ad(hasher: Hasher, advertiser: Size, text: [u8], id: Span) -> u64 {
  require id.start <= id.end <= text.size
  claim result == hash_of_ad(hasher, advertiser, text[id.start..id.end])

  hasher.hash(text, id) +% u64(advertiser)
}

pub fn new(advertisers: [Advertiser], ids: AdIds, ad_count: Size, seed: u64) -> AdLookup {
  proved require is_in_catalog_order(advertisers)
  claim result.is_for(advertisers, ids, ad_count)

  hasher = hashers.new(seed)
  var ads = chains.new(ad_count), owner: Size = 0, start: Size = 0
  for ad in 0..ad_count {
    invariant ads.hashes.size == ad and are_hashes_of(ads.hashes, hasher, advertisers, ids)

    owner = owners.follow(advertisers, owner, ad)
    end = start + ids.sizes[ad]
    hash = hash_ad(hasher, owner, ids.text, Span { start, end })
    prove end == ids.sizes[..ad + 1].sum()
    prove ids.id_of(ad) == ids.text[start..end]
    ads.push(hash)
    start = end
  }

  AdLookup { hasher, ads }
}

// Returns any ad that has this advertiser and id, and a few that don't.
pub fn AdLookup.candidates(self, advertiser: Size, id: Str) -> List<Size> {
  claim every ad in result { ad < @ads.hashes.size }
  claim every ad, hash in @ads.hashes {
    if hash == hash_of_ad(@hasher, advertiser, id.bytes) { result.has(ad) }
  }

  var text = spelling.blank()
  span = spelling.add_exactly(edit text, id)
  @ads.candidates(hash_ad(@hasher, advertiser, text, span))
}
