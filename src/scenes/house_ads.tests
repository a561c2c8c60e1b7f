// When a house ad fills a slot, and when it's refused. exclusions.tests has the pages that bar one.
import server/scenarios
import ../main { with_server }
import ../protocol { House }
import ./catalogs { air_inn_and_post, skyway_with }
import ./client { Request, ask, reply_of, send }

with scenarios

const house_ads = """
  \{"advertiser":"stride","ads":[\{"id":"a","keywords":\{"shoes":10}}]}
  \{"advertiser":"skyway","ads":[\{"id":"c","keywords":\{"boston":40}}]}
  \{"advertiser":"Daily Post","ads":[\{"id":"subscribe","keywords":\{}},\{"id":"puzzles","keywords":\{"crossword":5}}]}
  """

const subscribe_ad = House { advertiser: "Daily Post", ad: "subscribe" }
const puzzles_ad = House { advertiser: "Daily Post", ad: "puzzles" }

const stride_on_shoes = `{"advertiser":"stride","ad":"a","score":20,"terms":{"shoes":20}}`
const subscribe = `{"advertiser":"Daily Post","ad":"subscribe","score":0,"terms":{},"house":true}`

test "a house ad ends a short list, takes no steps, and is spelled as in the catalog" {
  with_server(catalog: house_ads, () => {
    expect ask(Request { terms: [("shoes", 2)] }) == reply_of("complete", [stride_on_shoes], 2)
    for advertiser in ["Daily Post", "dailypost", "Daily".pad_end(200) + "POST"] {
      expect ask(Request { terms: [("shoes", 2)], house: House { advertiser, ad: "subscribe" } })
        == reply_of("complete", [stride_on_shoes, subscribe], 2)
    }
  })
}

test "a house ad never displaces an ad" {
  page = Request { terms: [("shoes", 2), ("boston", 1)], house: subscribe_ad }
  found: List<Text> = [skyway_with("boston", 40), stride_on_shoes]
  with_server(catalog: house_ads, () => {
    expect ask(Request { ..page, count: 2 }) == reply_of("complete", found, 4)
    expect ask(Request { ..page, count: 3 }) == reply_of("complete", found + [subscribe], 4)
  })
}

test "a house ad needs no points, and no allowance" {
  with_server(catalog: house_ads, () => {
    puzzles = `{"advertiser":"Daily Post","ad":"puzzles","score":0,"terms":{},"house":true}`
    expect ask(Request { passages: [("Rain all week", 1)], house: puzzles_ad })
      == reply_of("complete", [puzzles], 0)
    expect ask(Request { terms: [("shoes", 2)], allowance: 0, house: subscribe_ad })
      == reply_of("best_so_far", [subscribe], 0)
  })
}

test "a house ad that a hurried search missed has its real score" {
  puzzles =
    `{"advertiser":"Daily Post","ad":"puzzles","score":35,"terms":{"Crossword":35},"house":true}`
  with_server(catalog: house_ads, () => {
    expect ask(Request { terms: [("Crossword", 7)], allowance: 0, house: puzzles_ad })
      == reply_of("best_so_far", [puzzles], 0)
  })
}

test "a house ad is last in a hurried list, even if its score is the highest" {
  page = Request { terms: [("travel", 1), ("news", 1), ("sport", 1), ("rain", 1)], allowance: 2 }
  air = `{"advertiser":"air","ad":"a","score":80,"terms":{"travel":80}}`
  post = `{"advertiser":"post","ad":"c","score":150,`
    + `"terms":{"news":50,"sport":50,"rain":50},"house":true}`
  with_server(catalog: air_inn_and_post, () => {
    expect ask(Request { ..page, house: House { advertiser: "post", ad: "c" } })
      == reply_of("best_so_far", [air, post], 2)
  })
}

test "a house ad is left out if its advertiser is already listed" {
  puzzles = `{"advertiser":"Daily Post","ad":"puzzles","score":5,"terms":{"crossword":5}}`
  with_server(catalog: house_ads, () => {
    for ad in ["subscribe", "puzzles"] {
      house = House { advertiser: "DAILYPOST", ad }
      expect ask(Request { terms: [("crossword", 1)], house }) == reply_of("complete", [puzzles], 2)
    }
  })
}

test "a house ad that isn't in the catalog is refused, even if the list would be full" {
  page = Request { terms: [("shoes", 2), ("boston", 1)], count: 2 }
  misspelled = House { advertiser: "Daily-Post", ad: "subscribe" }
  with_server(catalog: house_ads, () => {
    expect ask(Request { ..page, house: subscribe_ad }).starts_with(`{"status":"complete"`)
    expect ask(Request { ..page, house: misspelled })
      == `{"status":"refused","reason":"\"house.advertiser\": is unknown"}`
    expect ask(Request { ..page, id: "p", house: misspelled })
      == `{"status":"refused","id":"p","reason":"\"house.advertiser\": is unknown"}`
    for ad in ["Subscribe", "a"] {
      expect ask(Request { ..page, id: "p", house: House { advertiser: "Daily Post", ad } })
        == `{"status":"refused","id":"p","reason":"\"house.ad\": is unknown"}`
    }
  })
}

test "a house ad that's malformed, or that comes with no page, is refused" {
  with_server(catalog: house_ads, () => {
    for request in [
      `{"id":"p","house":{"advertiser":"Daily Post","ad":"subscribe"}}`,
      `{"id":"p","terms":{"shoes":2},"house":null}`,
      `{"id":"p","terms":{"shoes":2},"house":{"advertiser":"Daily Post"}}`,
      `{"id":"p","terms":{"shoes":2},"house":{"advertiser":"Daily Post","ad":"subscribe","x":1}}`,
    ] {
      expect send(request).starts_with(`{"status":"refused","id":"p",`)
    }
  })
}

test "a request with another fault is refused for that, and not for an unknown house ad" {
  with_server(catalog: air_inn_and_post, () => {
    expect ask(Request { terms: [], count: 0, house: House { advertiser: "nobody", ad: "x" } })
      == `{"status":"refused","reason":"\"count\": must be 1 to 10"}`
  })
}
