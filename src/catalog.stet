// The advertisers and their ads, laid out for searching. loading.stet reads them from a file.
import ./ad_ids { AdIds }
import ./advertiser { Advertiser, are_keys_of, has_no_name_twice, is_in_catalog_order }
import ./chains { Chains }
import ./dictionary { Id }
import ./draft { Ads }
import ./exclusions { Exclusions, are_in_order }
import ./hasher as hashers { Hasher }
import ./keywords { Keywords }
import ./owners { Owners, owner_of }
import ./packed { Packed }
import ./phrase { name_key }
import ./spelling { Span }
import ./vocabulary { Vocabulary }

// An advertiser or an ad is named by its position in the file, which for ads breaks ties.
pub type Catalog {
  pub readonly vocabulary: Vocabulary,
  pub readonly advertisers: List<Advertiser>,
  name_keys: Set<Text>,  // in the advertisers' order
  owners: Owners,
  exclusions: Exclusions,
  pub readonly ad_ids: AdIds,
  hasher: Hasher,
  ads_by_id: Chains,
  pub readonly keywords: Keywords,
}
  claim has_no_name_twice(@advertisers)
  claim are_keys_of(@name_keys, @advertisers)
  claim is_in_catalog_order(@advertisers)
  claim @owners.are_for(@advertisers)
  claim @exclusions.are_for(@advertisers)
  claim every ad in 0..@keywords.ad_count() { @keywords.has_no_repeat(ad) }
  claim @ads_by_id.hashes.size == @keywords.ad_count()
  claim are_hashes_of(@ads_by_id.hashes, @hasher, @advertisers, @ad_ids)

spec fn are_hashes_of(
  hashes: [u64],
  hasher: Hasher,
  advertisers: [Advertiser],
  ids: AdIds,
) -> Bool {
  every ad, hash in hashes {
    hash == hash_of_ad(hasher, owner_of(advertisers, ad), ids.id_of(ad))
  }
}

// Reading a file isn't proved, so this checks what a search will rely on.
pub fn new(
  take vocabulary: Vocabulary,
  take advertisers: List<Advertiser>,
  take name_keys: Set<Text>,
  take exclusion_ids: Packed,
  take ads: Ads,
  take keywords: Keywords,
  seed: u64,
) -> Catalog {
  proved require has_no_name_twice(advertisers) and are_keys_of(name_keys, advertisers)

  for at, advertiser in advertisers {
    if at > 0 and advertiser.first_ad < advertisers[at - 1].first_ad {
      panic("the ads are out of order")
    }
  }

  if not keywords.check_no_repeats() { panic("an ad has a keyword twice") }

  ids = ad_ids.new(ads)
  hasher = hashers.new(seed)
  Catalog {
    vocabulary,
    name_keys,
    ads_by_id: chains_of(hasher, advertisers, ids, keywords.ad_count()),
    hasher,
    owners: owners.new(advertisers, keywords.ad_count()),
    exclusions: exclusions.new(advertisers, exclusion_ids),
    advertisers,
    ad_ids: ids,
    keywords,
  }
}

// Many advertisers may use one id, so an ad's hash takes in its advertiser too.
spec fn hash_of_ad(hasher: Hasher, advertiser: Int, id: [u8]) -> u64 {
  opaque
  hasher.hash_of(id) +% u64.wrap(advertiser)
}

inline fn hash_ad(hasher: Hasher, advertiser: Size, text: [u8], id: Span) -> u64 {
  require id.start <= id.end <= text.size
  claim result == hash_of_ad(hasher, advertiser, text[id.start..id.end])

  hasher.hash(text, id) +% u64(advertiser)
}

fn chains_of(hasher: Hasher, advertisers: [Advertiser], ids: AdIds, ad_count: Size) -> Chains {
  proved require is_in_catalog_order(advertisers)
  claim result.hashes.size == ad_count and are_hashes_of(result.hashes, hasher, advertisers, ids)

  var ads = chains.new(ad_count), owner: Size = 0, start: Size = 0
  for ad in 0..ad_count {
    invariant ads.hashes.size == ad and are_hashes_of(ads.hashes, hasher, advertisers, ids)

    owner = owners.follow(advertisers, owner, ad)
    end = start + ids.sizes[ad]
    hash = hash_ad(hasher, owner, ids.text, Span { start, end })
    prove end == ids.sizes[..ad + 1].sum()
    prove ids.id_of(ad) == ids.text[start..end]
    ads.push(hash)
    start = end
  }

  ads
}

// Case and white space make no difference.
pub spec fn Catalog.is_called(self, advertiser: Int, name: Str) -> Bool {
  @advertisers.get(advertiser) is some(found) and name_key(found.name) == name_key(name)
}

pub fn Catalog.find_advertiser(self, name: Str) -> Size? {
  claim every at: Size { (result == at) == @is_called(at, name) }

  try @name_keys.position(name_key(name))
}

pub spec fn Catalog.is_ad(self, ad: Int, advertiser: Int, id: Str) -> Bool {
  0 <= ad < @keywords.ad_count()
    and owner_of(@advertisers, ad) == advertiser
    and @ad_ids.id_of(ad) == id.bytes
}

pub fn Catalog.find_ad(self, advertiser: Size, id: Str) -> Size? {
  claim if result is some(ad) {
    @is_ad(ad, advertiser, id)
  } else {
    every ad: Size { not @is_ad(ad, advertiser, id) }
  }

  var text = spelling.blank()
  span = spelling.add_exactly(edit text, id)
  @ads_by_id.candidates(hash_ad(@hasher, advertiser, text, span))
    .first_where(ad => @advertiser_of(ad) == advertiser and @ad_ids.at(ad) == id)
}

pub fn Catalog.ad_count(self) -> Size { @keywords.ad_count() }

pub fn Catalog.advertiser_of(self, ad: Size) -> Size {
  claim result == owner_of(@advertisers, ad)

  @owners.find(@advertisers, ad)
}

pub inline fn Catalog.prefetch_advertiser(self, ad: Size) { @owners.prefetch(@advertisers, ad) }

pub spec fn Catalog.has_excluded(self, advertiser: Int, topic: Id) -> Bool {
  opaque
  @exclusions.has(@advertisers, advertiser, topic)
}

pub fn Catalog.excludes(self, advertiser: Size, topics: [Id]) -> Bool {
  proved require are_in_order(topics)
  claim result == any topic in topics { @has_excluded(advertiser, topic) }

  @exclusions.has_any(@advertisers, advertiser, topics)
}

pub fn Catalog.prefetch_exclusions(self, advertiser: Size) {
  @exclusions.prefetch(@advertisers, advertiser)
}
