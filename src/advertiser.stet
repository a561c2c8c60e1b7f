// An advertiser, and what's true of the catalog's list of them.
import ./entry { Name }
import ./phrase { name_key }

// Its ads and its exclusions run up to the next advertiser's first.
pub data Advertiser { name: Name, first_ad: Size, first_exclusion: Size }

pub spec fn is_in_catalog_order(advertisers: [Advertiser]) -> Bool {
  every later in 0..advertisers.size {
    every earlier in 0..later { advertisers[earlier].first_ad <= advertisers[later].first_ad }
  }
}

pub spec fn has_no_name_twice(advertisers: [Advertiser]) -> Bool {
  every later in 0..advertisers.size {
    every earlier in 0..later {
      name_key(advertisers[earlier].name) != name_key(advertisers[later].name)
    }
  }
}

pub spec fn are_keys_of(name_keys: Set<Text>, advertisers: [Advertiser]) -> Bool {
  name_keys.size == advertisers.size
    and every at, advertiser in advertisers { name_keys.position(name_key(advertiser.name)) == at }
}
