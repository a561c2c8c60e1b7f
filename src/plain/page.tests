import ./catalog as catalogs

const tea_shop = `{"advertiser":"leaf","ads":[{"id":"a","keywords":{"tea":5,"green tea":9}}]}`

// The tea shop's score on a page with these terms, and the terms behind it.
fn worth(terms: [(Text, PageWeight)]) -> (Int, List<(Text, Int)>) {
  catalog = catalogs.parse(tea_shop)
  page = new(catalog, Map.of_pairs(terms))
  (page.score(catalog.ads[0]), page.explain(catalog.ads[0]).map(it => (it.term, it.points)))
}

test "each shared term adds the page's weight times the ad's" {
  expect worth([("tea", 2), ("Green Tea", 3), ("jam", 9)]) == (37, [("Green Tea", 27), ("tea", 10)])
}

test "a keyword has to be the whole term" {
  expect worth([("iced tea", 5), ("green", 5), ("tea green", 5), ("!", 5)]) == (0, [])
}

test "a term of no weight adds nothing" { expect worth([("tea", 0)]) == (0, []) }

test "a term that's spelled twice counts once, at the greater weight" {
  expect worth([("tea", 1), ("TEA", 4), ("Tea", 4), ("tea.", 2)]) == (20, [("TEA", 20)])
}

fn excludes(excluded: Str, terms: [Text]) -> Bool {
  var catalog = catalogs.empty()
  catalog.add(entry.AdvertiserEntry { advertiser: "x", excluded: [excluded], ads: [] })
  new(catalog, Map.of(terms, term => (term, 0))).is_excluded_by(catalog.advertisers[0])
}

test excludes {
  "plane crash", ["tea", "plane crash"]            => true
  "Plane Crash", ["a fatal PLANE-CRASH today"]     => true
  "事故", ["交通事故現場"]                         => true
  "plane crash", ["plane", "crash"]                => false
  "plane crash", ["crash plane", "plane to crash"] => false
  "war", ["software", "warm"]                      => false
  "war", []                                        => false
}

test "the longest excluded phrase is found at the end of a longer term" {
  longest = List.filled_by(32, i => "w{i}").join(" ")
  expect excludes(longest, ["and then {longest}"])
}
