// The advertisers and their ads, laid out for searching. loading.stet reads them from a file.
// Each part has a module of its own, and this one holds them together.
import ./ad_ids { AdIds }
import ./ad_lookup { AdLookup }
import ./advertiser { Advertiser, are_keys_of, has_no_name_twice, is_in_catalog_order }
import ./dictionary { Id }
import ./draft { Ads }
import ./exclusions { Exclusions, are_in_order }
import ./keywords { Keywords }
import ./owners { Owners, owner_of }
import ./packed { Packed }
import ./phrase { name_key }
import ./vocabulary { Vocabulary }

// An advertiser or an ad is named by its position in the file, which for ads breaks ties.
pub type Catalog {
  pub readonly vocabulary: Vocabulary,
  pub readonly advertisers: List<Advertiser>,
  name_keys: Set<Text>,  // in the advertisers' order
  owners: Owners,
  exclusions: Exclusions,
  pub readonly ad_ids: AdIds,
  ads_by_id: AdLookup,
  pub readonly keywords: Keywords,
}
  claim has_no_name_twice(@advertisers)
  claim are_keys_of(@name_keys, @advertisers)
  claim is_in_catalog_order(@advertisers)
  claim @owners.are_for(@advertisers)
  claim @exclusions.are_for(@advertisers)
  claim every ad in 0..@keywords.ad_count() { @keywords.has_no_repeat(ad) }
  claim @ads_by_id.is_for(@advertisers, @ad_ids, @keywords.ad_count())

// Reading a file isn't proved, so this checks what a search will rely on.
pub fn new(
  take vocabulary: Vocabulary,
  take advertisers: List<Advertiser>,
  take name_keys: Set<Text>,
  take exclusion_ids: Packed,
  take ads: Ads,
  take keywords: Keywords,
  seed: u64,
) -> Catalog {
  proved require has_no_name_twice(advertisers) and are_keys_of(name_keys, advertisers)

  for at, advertiser in advertisers {
    if at > 0 and advertiser.first_ad < advertisers[at - 1].first_ad {
      panic("the ads are out of order")
    }
  }

  if not keywords.check_no_repeats() { panic("an ad has a keyword twice") }

  ids = ad_ids.new(ads)
  Catalog {
    vocabulary,
    name_keys,
    ads_by_id: ad_lookup.new(advertisers, ids, keywords.ad_count(), seed),
    owners: owners.new(advertisers, keywords.ad_count()),
    exclusions: exclusions.new(advertisers, exclusion_ids),
    advertisers,
    ad_ids: ids,
    keywords,
  }
}

pub fn Catalog.ad_count(self) -> Size { @keywords.ad_count() }

// Case and white space make no difference.
pub spec fn Catalog.is_called(self, advertiser: Int, name: Str) -> Bool {
  @advertisers.get(advertiser) is some(found) and name_key(found.name) == name_key(name)
}

pub fn Catalog.find_advertiser(self, name: Str) -> Size? {
  claim every at: Size { (result == at) == @is_called(at, name) }

  try @name_keys.position(name_key(name))
}

pub spec fn Catalog.is_ad(self, ad: Int, advertiser: Int, id: Str) -> Bool {
  0 <= ad < @keywords.ad_count()
    and owner_of(@advertisers, ad) == advertiser
    and @ad_ids.id_of(ad) == id.bytes
}

pub fn Catalog.find_ad(self, advertiser: Size, id: Str) -> Size? {
  claim if result is some(ad) {
    @is_ad(ad, advertiser, id)
  } else {
    every ad: Size { not @is_ad(ad, advertiser, id) }
  }

  @ads_by_id.candidates(advertiser, id)
    .first_where(ad => @advertiser_of(ad) == advertiser and @ad_ids.at(ad) == id)
}

pub fn Catalog.advertiser_of(self, ad: Size) -> Size {
  claim result == owner_of(@advertisers, ad)

  @owners.find(@advertisers, ad)
}

pub inline fn Catalog.prefetch_advertiser(self, ad: Size) { @owners.prefetch(@advertisers, ad) }

pub spec fn Catalog.has_excluded(self, advertiser: Int, exclusion: Id) -> Bool {
  opaque
  @exclusions.has(@advertisers, advertiser, exclusion)
}

pub fn Catalog.excludes(self, advertiser: Size, on_page: [Id]) -> Bool {
  proved require are_in_order(on_page)
  claim result == any exclusion in on_page { @has_excluded(advertiser, exclusion) }

  @exclusions.has_any(@advertisers, advertiser, on_page)
}

pub fn Catalog.prefetch_exclusions(self, advertiser: Size) {
  @exclusions.prefetch(@advertisers, advertiser)
}
