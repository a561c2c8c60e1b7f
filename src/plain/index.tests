import ./catalog as catalogs

test "each keyword lists its ads by weight, and then in the catalog's order" {
  index = new(
    catalogs.parse(
      `{"advertiser":"x","ads":[{"id":"a","keywords":{"tea":5}},{"id":"b","keywords":{"tea":9}}]}`
        + "\n"
        + `{"advertiser":"y","ads":[{"id":"a","keywords":{"jam":1,"tea":5}}]}`
    )
  )
  expect index.lists.map(list => list.map(entry => (entry.ad, entry.weight)))
    == [[(1, 9), (0, 5), (2, 5)], [(2, 1)]]
}
