import ./dictionary { absent, number_in }
import ./plain/catalog as plain
import ./samples

fn expect_same_catalog(fast: Catalog, expected: plain.Catalog) {
  ids = expected.keyword_ids.map((words, _) => number_in(fast.vocabulary.keywords, words.join(" ")))
  expect fast.vocabulary.keywords.size == ids.size and not ids.has(absent)
  expect fast.ad_count() == expected.ads.size
  for at, ad in expected.ads {
    expect fast.ad_ids.at(at) == ad.id and fast.advertiser_of(at) == ad.advertiser
    expect fast.find_ad(ad.advertiser, ad.id) == at
    first = fast.keywords.start(at)
    expect fast.keywords.count(at) == ad.keywords.size
    for offset, keyword in ad.keywords {
      found = fast.keywords.at(first + offset)
      expect found.id == ids[keyword.id] and fast.keywords.weights[found.rank] == keyword.weight
    }
  }

  expect fast.vocabulary.exclusions.size == expected.all_excluded.size
  sizes = Set.of(expected.all_excluded.map(bare => bare.size))
  expect fast.vocabulary.has_exclusion_of_size
    == List.filled_by((sizes.keys().max() else -1) + 1, size => sizes.has(size))
  expect fast.advertisers.map(it => it.name) == expected.advertisers.map(it => it.name)
  for at, advertiser in expected.advertisers {
    expect fast.find_advertiser(advertiser.name) == at
    for bare in expected.all_excluded {
      exclusion = number_in(fast.vocabulary.exclusions, bare)
      expect fast.excludes(at, [exclusion]) == advertiser.excluded.has(bare)
    }
  }
}

fn expect_read_as_plain(contents: [u8], piece_size: Size) {
  expected = plain.parse(contents) catch refusal {
    _ = parse(contents, 1, piece_size) catch bad_line {
      expect "{bad_line}" == "{refusal}"
      return
    }

    panic("a bad catalog was accepted: {refusal}")
  }

  expect_same_catalog(parse(contents, 1, piece_size), expected)
}

fn expect_sample_read_as_plain(seed: u64) {
  var sampler = samples.sampler(seed)
  expect_read_as_plain(sampler.catalog(), [7, 50, 300, 100_000][sampler.rng.below(4)])
}

test "a catalog is read or refused just as the plain reader does it" {
  for seed in 0..1500 { expect_sample_read_as_plain(u64(seed)) }
}

test "a catalog from any seed is read or refused just as the plain reader does it" (seed: u64) {
  expect_sample_read_as_plain(seed)
}

test "a catalog is read the same wherever its pieces end" {
  contents = `{"advertiser":"a","ads":[]}`
    + "\n\n\r\n"
    + `{"advertiser":"b","ads":[]}`
    + each("", "\n", "\n[")
  expect_read_as_plain(contents, each(1..65))
}

test "a name that's listed again in another case is refused, whichever pieces the two are in" {
  contents = `{"advertiser":"a b","ads":[]}` + "\n" + `{"advertiser":"AB","ads":[]}`
  expect parse(contents, 1, each(1..65)) fails BadLine {
    number: 2,
    problem: :repeated_advertiser("AB"),
  }
}

fn one_ad(keywords: [Text]) -> Text {
  `{"advertiser":"x","ads":[{"id":"a","keywords":{`
    + keywords.map(it => "\"{it}\":1").join(",")
    + "}}]}"
}

test "keywords and their words may reach their limits, and go no further" {
  extra = each(0, 1)
  expect_read_as_plain(one_ad(List.filled_by(1000 + extra, n => "k{n}")), 5000)
  expect_read_as_plain(one_ad([List.filled(32 + extra, "a").join(" ")]), 5000)
}

test "an ad's id is found among many, and can't be used twice" {
  ids = List.filled_by(300, n => "{n}".repeat(1 + n % 5)) + [each("new", "0")]
  ads = ids.map(id => "\{\"id\":\"{id}\",\"keywords\":\{}}").join(",")
  expect_read_as_plain("\{\"advertiser\":\"x\",\"ads\":[{ads}]}", 5000)
}

test "cores that take their turns in any order read the same catalog" (seed: u64) {
  var sampler = samples.sampler(seed)
  contents = sampler.catalog()
  simulate(only: [], () => expect_read_as_plain(contents, 100))
}
