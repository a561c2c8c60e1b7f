import ./catalog as catalogs

const tea_shop = `{"advertiser":"leaf","ads":[{"id":"a","keywords":{"tea":5,"green tea":9}}]}`

// The tea shop's score on a page with these terms, and the terms behind it.
fn worth(terms: [(Text, PageWeight)]) -> (Int, List<(Text, Int)>) {
  catalog = catalogs.parse(tea_shop)
  page = new(catalog, Map.of_pairs(terms))
  (page.score(catalog.ads[0]), page.explain(catalog.ads[0]).map(it => (it.term, it.points)))
}

test "each shared term adds the page's weight times the ad's" {
  expect worth([("tea", 2), ("Green Tea", 3), ("jam", 9)]) == (37, [("Green Tea", 27), ("tea", 10)])
}

test "a keyword has to be the whole term" {
  expect worth([("iced tea", 5), ("green", 5), ("tea green", 5), ("!", 5)]) == (0, [])
}

test "a term of no weight adds nothing" { expect worth([("tea", 0)]) == (0, []) }

test "a term that's spelled twice counts once, at the greater weight" {
  expect worth([("tea", 1), ("TEA", 4), ("Tea", 4), ("tea.", 2)]) == (20, [("TEA", 20)])
}
