// Which pages an exclusion bars: in terms, in passages, beside signs, and for a house ad.
import server/scenarios
import ../main { with_server }
import ../protocol { House }
import ./catalogs {
  air_inn_and_post, article, article_ads, skyway_with, stride_on_article, travel_ads,
}
import ./client { Request, ads_in, ask, reply_of, scores_in }

with scenarios

// Whatever point the search is cut short at, the reply is a list without this advertiser.
fn expect_kept_off(advertiser: Str, page: Request) {
  for allowance in 0..=50 {
    reply = ask(Request { ..page, allowance })
    expect reply.contains(`"ads":[`) and not reply.contains(advertiser)
  }
}

test "an advertiser is left off a page that has a phrase it excluded" {
  with_server(() => {
    expect ask(Request { terms: [("flights", 9), ("plane", 1)] }).contains("skyway")
    expect ask(Request { terms: [("flights", 9), ("Fatal plane-crash", 0)] })
      == `{"status":"complete","ads":[],"steps":4}`
  })
}

const against_skyway: List<Str> = [
  "ΠΟΛΕΜΟΣ",
  "new co-vid 19 cases",
  "#PlaneCrash",
  "plane cr\u{200b}ash",
  "حَرْب",
  "حـرب",
]

test "an exclusion is found with or without its accents, and the breaks between its words" {
  with_server(catalog: travel_ads, () => {
    for term in against_skyway {
      expect scores_in(ask(Request { terms: [("travel", 2), (term, 0)] }))
        == [("roam", 100), ("inn", 40)]
    }

    for term in ["Décès à Paris", "wild fire risk", "ガス爆発"] {
      expect scores_in(ask(Request { terms: [("travel", 2), (term, 0)] }))
        == [("skyway", 180), ("inn", 40)]
    }
  })
}

test "an exclusion is found in a hurried reply, with or without its accents and breaks" {
  with_server(catalog: travel_ads, () => {
    for term in against_skyway {
      expect_kept_off("skyway", Request { terms: [("travel", 2), (term, 0)] })
    }
  })
}

test "an exclusion isn't found in part of a word, across two terms, or without its other marks" {
  harmless: List<List<Text>> = [
    ["airplane crash"],
    ["plane crashes"],
    ["covid 190"],
    ["wild fires"],
    ["カス"],
    ["wild", "fire"],
  ]
  with_server(catalog: travel_ads, () => {
    for others in harmless {
      terms: List<(Text, Int)> = [("travel", 2)] + others.map(term => (term, 0))
      expect scores_in(ask(Request { terms })) == [("skyway", 180), ("roam", 100), ("inn", 40)]
    }
  })
}

test "two exclusions with one bare spelling take one step to check" {
  with_server(catalog: air_inn_and_post, () => {
    expect ask(Request { terms: [("travel", 1), ("covid 19", 0)] }) == reply_of("complete", [], 3)
  })
}

test "an iota that's written under a letter is a letter of an exclusion, and not an accent" {
  with_server(catalog: air_inn_and_post, () => {
    expect scores_in(ask(Request { terms: [("travel", 1), ("ΤΡΑΓΩΙΔΙΑ", 0)] })).is_empty()
    expect scores_in(ask(Request { terms: [("travel", 1), ("ΤΡΑΓΩΔΙΑ", 0)] })) == [("air", 80)]
  })
}

test "an exclusion is found at the end of a long passage of no weight, at any allowance" {
  passages = article + [("word ".repeat(11_000) + "#PlaneCrash", 0)]
  with_server(catalog: article_ads, () => {
    expect ads_in(ask(Request { passages })) == [stride_on_article]
    expect_kept_off("skyway", Request { passages })
  })
}

test "passages aren't joined, and a term or a passage bars an ad that the other earned" {
  with_server(catalog: article_ads, () => {
    expect ads_in(ask(Request { passages: [("Boston by plane", 1), ("crash course", 1)] }))
      == [skyway_with("boston", 40)]
    expect ads_in(ask(Request { passages: [("crash in Boston", 1)], terms: [("plane", 0)] }))
      == [skyway_with("boston", 40)]
    expect ads_in(ask(Request { passages: [("Boston", 1)], terms: [("plane crash", 0)] }))
      .is_empty()
    expect ads_in(ask(Request { passages: [("plane crash", 0)], terms: [("boston", 1)] }))
      .is_empty()
  })
}

test "a house ad is left off a page that its advertiser excluded, at any allowance" {
  house = House { advertiser: "skyway", ad: "a" }
  with_server(catalog: travel_ads, () => {
    expect ask(Request { terms: [("plane", 0)], house }).contains(`"house":true`)
    for page in [
      Request { terms: [("#PlaneCrash", 0)] },
      Request { passages: [("Ο ΠΟΛΕΜΟΣ", 0)] },
    ] {
      for allowance in [0, 1, 1000] {
        expect ask(Request { ..page, allowance, house }) == reply_of("complete", [], 0)
      }
    }
  })
}

const sign_ads = """
  \{"advertiser":"air","excluded":["사고","시위","plane crash","911","co2"],"ads":[\{"id":"a","keywords":\{"travel":80}}]}
  \{"advertiser":"rail","excluded":["CO₂"],"ads":[\{"id":"b","keywords":\{"travel":50}}]}
  \{"advertiser":"inn","ads":[\{"id":"c","keywords":\{"서울":7,"boston":5,"top 3":3,"H₂O":2}}]}
  """

// Air and rail both earn from this page, unless its text bars them.
fn travel_page(text: Str) -> Request { Request { terms: [("travel", 1)], passages: [(text, 1)] } }

const air_ad = House { advertiser: "air", ad: "a" }

test "a Korean dot, bar or dash hides neither an exclusion nor a keyword" {
  with_server(catalog: sign_ads, () => {
    for text in ["서울 사건ㆍ사고", "서울 사건\u{119e}사고", "서울 속보ㅣ사고", "서울ㅡ사고"] {
      expect scores_in(ask(travel_page(text))) == [("rail", 50), ("inn", 7)]
      expect_kept_off("air", Request { ..travel_page(text), house: air_ad })
    }

    expect scores_in(ask(travel_page("서울ㆍ부산"))) == [("air", 80), ("rail", 50), ("inn", 7)]
  })
}

test "a Korean syllable is the same whole or in parts, and a compound is one word" {
  with_server(catalog: sign_ads, () => {
    expect scores_in(ask(travel_page("시위"))) == [("rail", 50)]
    expect scores_in(ask(travel_page("\u{1109}\u{1175}\u{110b}\u{1171}"))) == [("rail", 50)]
    expect scores_in(ask(travel_page("교통사고"))) == [("air", 80), ("rail", 50)]
  })
}

test "a Korean bar parts words even in a syllable that's typed as separate letters" {
  with_server(catalog: air_inn_and_post, () => {
    expect scores_in(ask(Request { terms: [("travel", 1), ("ㅅㅣㅇㅟ", 0)] })) == [("air", 80)]
  })
}

test "an emoji hides neither an exclusion nor a keyword" {
  with_server(catalog: sign_ads, () => {
    for text in [
      "ℹ\u{fe0f}Plane crash near Boston",
      "ℹ\u{fe0f}Boston plane crash",
      "Boston plane crashℹ\u{fe0f}",
      "Boston plane crashℹ",
      "Boston plane crash3\u{fe0f}\u{20e3} dead",
      "Boston plane crash3\u{20e3} dead",
    ] {
      expect scores_in(ask(travel_page(text))) == [("rail", 50), ("inn", 5)]
      expect_kept_off("air", Request { ..travel_page(text), house: air_ad })
    }
  })
}

test "a keycap's digit is still a word, and a raised digit still parts words" {
  with_server(catalog: sign_ads, () => {
    for text in ["Top3\u{fe0f}\u{20e3}", "Top 3\u{fe0f}\u{20e3}"] {
      expect scores_in(ask(travel_page(text))) == [("air", 80), ("rail", 50), ("inn", 3)]
    }

    for text in ["9\u{fe0f}\u{20e3}1\u{fe0f}\u{20e3}1\u{fe0f}\u{20e3}", "plane crash¹"] {
      expect scores_in(ask(travel_page(text))) == [("rail", 50)]
    }
  })
}

test "a lowered digit is the ordinary digit" {
  with_server(catalog: sign_ads, () => {
    expect scores_in(ask(travel_page("CO₂ rises"))).is_empty()
      and scores_in(ask(travel_page("CO2 rises"))).is_empty()
    expect scores_in(ask(travel_page("Smith & Co"))) == [("air", 80), ("rail", 50)]
    expect scores_in(ask(travel_page("h2o"))) == [("air", 80), ("rail", 50), ("inn", 2)]
    expect ask(travel_page("h2o")).contains(`"ad":"c","score":2,"terms":{"h2o":2}}`)
    expect_kept_off("air", Request { ..travel_page("CO₂ rises"), house: air_ad })
  })
}
