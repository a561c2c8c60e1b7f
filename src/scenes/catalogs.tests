// The catalogs and the page that more than one file of scenes uses.

pub const travel_ads = """
  \{"advertiser":"skyway","excluded":["plane crash","covid-19","COVID19","πόλεμος","حرب"],"ads":[\{"id":"a","keywords":\{"travel":90,"café":10}}]}
  \{"advertiser":"roam","excluded":["deces","wildfire","ガス"],"ads":[\{"id":"b","keywords":\{"travel":50}}]}
  \{"advertiser":"inn","ads":[\{"id":"c","keywords":\{"travel":20,"cafe":30,"bed and breakfast":40}}]}
  """

pub const article_ads = """
  \{"advertiser":"stride","ads":[\{"id":"a","keywords":\{"Running Shoes":50,"shoes":10}},\{"id":"b","keywords":\{"marathon":30}}]}
  \{"advertiser":"skyway","excluded":["plane crash"],"ads":[\{"id":"c","keywords":\{"Boston":40,"東京":5}}]}
  \{"advertiser":"inn","ads":[\{"id":"d","keywords":\{"café":20,"bora bora":7}}]}
  """

pub const article: List<(Text, Int)> = [
  ("Best Running-Shoes for Boston", 10),
  ("The Boston marathon is hard on shoes.", 2),
]

pub const stride_on_article =
  `{"advertiser":"stride","ad":"a","score":620,"terms":{"running shoes":500,"shoes":120}}`

pub fn skyway_with(term: Str, points: Int) -> Text {
  `{"advertiser":"skyway","ad":"c",` + "\"score\":{points},\"terms\":\{\"{term}\":{points}}}"
}

pub const air_inn_and_post = """
  \{"advertiser":"air","excluded":["covid-19","COVID19","τραγῳδία","시위"],"ads":[\{"id":"a","keywords":\{"travel":80}}]}
  \{"advertiser":"inn","ads":[\{"id":"b","keywords":\{"tea":3,"jam":6,"C++":2}}]}
  \{"advertiser":"post","ads":[\{"id":"c","keywords":\{"news":50,"sport":50,"rain":50}},\{"id":"d","keywords":\{}}]}
  """
