import json
import ./entry { AdEntry, AdvertiserEntry }
import ./loading

fn catalog_of(advertisers: [(Text, List<Text>)], seed: u64 = 1) -> Catalog {
  lines = advertisers.map(((advertiser, ids)) => {
    json.encode(AdvertiserEntry { advertiser, ads: ids.map(id => AdEntry { id, keywords: Map() }) })
  })

  loading.parse(lines.join("\n"), seed)
}

fn position_of(name: Str) -> Size? {
  catalog_of([("Daily Post", ["a"]), ("École", []), ("Straße", ["a"])]).find_advertiser(name)
}

test position_of {
  "Daily Post"         => 0
  " DAILY\u{a0}po\tst" => 0
  "e\u{301}cole"       => 1
  "STRASSE"            => 2
  "Daily-Post"         => none
  "Daily\u{200b}Post"  => none
  "Ecole"              => none
  ""                   => none
}

test "an ad is found by its own advertiser and its exact id, and by nothing else" (seed: u64) {
  long = "n".repeat(64)
  catalog = catalog_of([("w", []), ("x", ["a", "A", long]), ("y", []), ("z", ["b", "a"])], seed)
  ids: List<Text> = ["a", "A", long, "b", "", "a ", "a\u{0}", long + "n", long[..32]]
  expect ids.filter_map(id => catalog.find_ad(1, id)) == [0, 1, 2]
  expect ids.filter_map(id => catalog.find_ad(3, id)) == [4, 3]
  expect ids.all(id => catalog.find_ad(0, id) is none and catalog.find_ad(2, id) is none)
}

test "few ads are compared, even if one advertiser has them all or they all have one id" {
  numbers = List.filled_by(5000, n => "{n}")
  catalog = if each(false, true) {
    catalog_of([("x", numbers)])
  } else {
    catalog_of(numbers.map(name => (name, ["a"])))
  }

  for ad in 0..catalog.ad_count() {
    (advertiser, id) = (catalog.advertiser_of(ad), catalog.ad_ids.at(ad))
    expect catalog.ads_by_id.candidates(advertiser, id).size < 40
    expect catalog.find_ad(advertiser, id) == ad
  }
}
