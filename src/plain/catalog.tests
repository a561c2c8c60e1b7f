const tea_shop = `{"advertiser":"leaf","ads":[{"id":"a","keywords":{"tea":5,"green tea":9}}]}`

fn problem_with(contents: Str) -> Text {
  _ = parse(contents) catch e { return "{e}" }
  "none"
}

fn with_keywords(keywords: Str) -> Text {
  concat([`{"advertiser":"x","ads":[{"id":"a","keywords":{`, keywords, "}}]}"]).utf8_lossy()
}

test "ads keep the file's order, and share a number for each phrase" {
  catalog = parse("{tea_shop}\r\n\n{with_keywords(`"Green-Tea":2`)}\n")
  expect catalog.advertisers.map(advertiser => advertiser.name) == ["leaf", "x"]
  expect catalog.ads.map(ad => ad.advertiser) == [0, 1]
  expect catalog.ads[0].keywords == [Keyword { id: 0, weight: 5 }, Keyword { id: 1, weight: 9 }]
  expect catalog.ads[1].keywords == [Keyword { id: 1, weight: 2 }]
}

test "two spellings of a keyword count once, at the greater weight" {
  catalog = parse(with_keywords(`"tea":2,"TEA":7,"tea!":3`))
  expect catalog.ads[0].keywords == [Keyword { id: 0, weight: 7 }]
}

test "a catalog may be empty" { expect parse("").ads.is_empty() }

test "a bad line is named, with its problem" {
  expect problem_with("{tea_shop}\n\n{tea_shop}")
    == `line 3 of the catalog: the advertiser leaf is listed twice`
  expect problem_with(`{"advertiser":"x","excluded":[""],"ads":[]}`)
    == `line 1 of the catalog: the phrase "" must have 1 to 32 words`
  expect problem_with(with_keywords(`"?!":1`))
    == `line 1 of the catalog: the phrase "?!" must have 1 to 32 words`
  expect problem_with(
    `{"advertiser":"x","ads":[{"id":"a","keywords":{}},{"id":"a","keywords":{}}]}`
  ) == `line 1 of the catalog: the ad a is listed twice`
}

test "a line that doesn't fit the format is refused" {
  line = each(
    with_keywords(`"tea":0`),
    with_keywords(`"tea":1001`),
    `{"advertiser":"","ads":[]}`,
    `{"advertiser":"a\nb","ads":[]}`,
    `{"advertiser":"x","exclude":["war"],"ads":[]}`,
    `{"advertiser":"x"`,
  )
  expect parse(line) fails BadLine { number: 1, problem: :bad_json(_) }
}

fn with_many_keywords(count: Size) -> Text {
  with_keywords(List.filled_by(count, i => "\"k{i}\":1").join(","))
}

test "keywords and their words may reach their limits, and go no further" {
  expect parse(with_many_keywords(1000)) succeeds
  expect parse(with_many_keywords(1001)) fails BadLine { problem: :too_many_keywords("a"), .. }
  expect parse(with_keywords("\"{"a ".repeat(32)}\":1")) succeeds
  expect parse(with_keywords("\"{"a ".repeat(33)}\":1")) fails BadLine {
    problem: :bad_phrase(_),
    ..,
  }
}
