// What a page's terms and passages earn, and how a reply shows it.
import json
import server/scenarios
import ../entry { AdEntry, AdvertiserEntry }
import ../main { with_server }
import ./catalogs {
  air_inn_and_post, article, article_ads, skyway_with, stride_on_article, travel_ads,
}
import ./client { Request, ads_in, ask, send }

with scenarios

test "a page gets each advertiser's best ad, with the terms behind its score" {
  with_server(() => {
    expect send(`{"terms":{"Marathon":10,"running shoes":5,"Boston":2},"count":2}`)
      == `{"status":"complete","ads":[`
        + `{"advertiser":"stride","ad":"racer","score":1050,`
        + `"terms":{"Marathon":600,"running shoes":450}},`
        + `{"advertiser":"quench","ad":"sport","score":500,"terms":{"Marathon":500}}],"steps":10}`
  })
}

test "a keyword still needs its accents, and the breaks between its words" {
  with_server(catalog: travel_ads, () => {
    expect ask(Request { terms: [("cafe", 2), ("bedandbreakfast", 5)] }).starts_with(
      `{"status":"complete","ads":[{"advertiser":"inn","ad":"c","score":60,"terms":{"cafe":60}}],`
    )
  })
}

test "keywords are found in a page's own text" {
  with_server(catalog: article_ads, () => {
    expect ads_in(ask(Request { passages: article }))
      == [stride_on_article, skyway_with("boston", 480)]
  })
}

test "a keyword weighs what its three heaviest places do, up to 1000, and they may overlap" {
  with_server(catalog: article_ads, () => {
    expect ads_in(ask(Request { passages: [("boston boston boston boston", 2), ("Boston", 5)] }))
      == [skyway_with("boston", 360)]
    expect ads_in(ask(Request { passages: [("Boston, Boston", 600)] }))
      == [skyway_with("boston", 40_000)]
    expect ads_in(ask(Request { passages: [("Bora Bora Bora", 3)] }))
      == [`{"advertiser":"inn","ad":"d","score":42,"terms":{"bora bora":42}}`]
  })
}

test "of a term and the passages, only the heavier counts, and in a tie it's the term" {
  with_server(catalog: article_ads, () => {
    for (weight, term, points) in [(11, "boston", 480), (12, "BOSTON", 480), (13, "BOSTON", 520)] {
      expect ads_in(ask(Request { passages: article, terms: [("BOSTON", weight)] }))
        == [stride_on_article, skyway_with(term, points)]
    }

    expect ads_in(ask(Request { passages: [], terms: [("best running shoes", 10)] })).is_empty()
  })
}

test "a keyword needs its whole words and their accents, in one passage" {
  with_server(catalog: article_ads, () => {
    page = Request { passages: [("running", 3), ("shoes, cafe, Bostonian", 3), ("東京タワー", 3)] }
    expect ads_in(ask(page)) == [
      `{"advertiser":"stride","ad":"a","score":30,"terms":{"shoes":30}}`,
      skyway_with("東 京", 15),
    ]
  })
}

test "terms with the same points are in the order of the ad's keywords" {
  with_server(catalog: air_inn_and_post, () => {
    expect ads_in(ask(Request { terms: [("jam", 1), ("c", 3), ("tea", 2)] }))
      == [`{"advertiser":"inn","ad":"b","score":18,"terms":{"tea":6,"jam":6,"c":6}}`]
  })
}

test "the points of the terms that don't fit are in other" {
  names = List.filled_by(1000, n => "k{n.zero_pad(3)}")
  var ad = AdEntry { id: "a", keywords: Map() }
  for n, name in names { ad.keywords[name] = n + 1 }
  shown = List.filled_by(372, n => "\"k{999 - n}\":{1000 - n}").join(",")
  with_server(catalog: json.encode(AdvertiserEntry { advertiser: "x", ads: [ad] }), () => {
    expect ads_in(ask(Request { passages: [(names.join(" "), 1)] }))
      == [`{"advertiser":"x","ad":"a","score":500500,"terms":{` + shown + `},"other":197506}`]
  })
}
