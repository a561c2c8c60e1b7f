// Compares replies with a model that scores every ad, and that shares no code with the server.
import random
import ./entry as entries { AdEntry, AdvertiserEntry }
import ./index as indexes
import ./loading

data Case { advertisers: List<AdvertiserEntry>, request: Request }

// With so few words and weights, most cases have ties, shared keywords and exclusions.
fn some_phrase(edit rng: random.Rng, max_words: Int) -> Text {
  List.filled_by(1 + rng.below(max_words), _ => ["a", "b", "c", "ab"][rng.below(4)]).join(" ")
}

fn some_case(seed: u64) -> Case {
  var rng = random.new(seed), advertisers = List<AdvertiserEntry>()
  heaviest = [1, 3, 1000][rng.below(3)]
  for number in 0..rng.below(15) {
    var ads = List<AdEntry>()
    for id in 0..rng.below(5) {
      var ad = AdEntry { id: "{id}", keywords: Map() }
      for _ in 0..rng.below(6) {
        ad.keywords.put(some_phrase(edit rng, 2), 1 + rng.below(heaviest))
      }

      ads.push(ad)
    }

    excluded = List.filled_by(rng.below(2), _ => some_phrase(edit rng, 3))
    advertisers.push(AdvertiserEntry { advertiser: "{number}", excluded, ads })
  }

  var request = Request { id: none, terms: Map(), count: 1 + rng.below(4), allowance: none }
  for _ in 0..rng.below(10) {
    request.terms.put(some_phrase(edit rng, 3), rng.below(heaviest + 1))
  }

  Case { advertisers, request }
}

fn index_of(advertisers: [AdvertiserEntry]) -> Index {
  indexes.new(loading.parse(advertisers.map(entry => json.encode(entry)).join("\n"), 1))
}

fn Case.index(self) -> Index { index_of(@advertisers) }

// Every ad that matches the page and may be shown on it, in the catalog's order.
fn Case.eligible_ads(self) -> List<ListedAd> {
  var eligible = List<ListedAd>()
  for entry in @advertisers {
    is_excluded =
      entry.excluded.any(words => @request.terms.any((term, _) => " {term} ".contains(" {words} ")))
    if is_excluded { continue }
    for ad in entry.ads {
      var terms = Map<Text, Int>()
      for term, weight in @request.terms {
        if weight > 0 and ad.keywords.has(term) { terms[term] = weight * ad.keywords[term] }
      }

      score = terms.values().sum()
      if score > 0 {
        eligible.push(ListedAd { advertiser: entry.advertiser, ad: ad.id, score, terms })
      }
    }
  }

  eligible
}

fn Case.best_ads(self) -> List<ListedAd> {
  var best = List<ListedAd>()
  for ad in @eligible_ads().sorted_by(ad => -ad.score) {
    is_new_advertiser = best.all(other => other.advertiser != ad.advertiser)
    if is_new_advertiser and best.size < @request.count { best.push(ad) }
  }

  best
}

fn ask(index: Index, request: Request) -> Reply {
  reply = reply_to(index, 1_000_000, json.encode(request)) else panic("a request gets a reply")
  json.decode<Reply>(reply)
}

fn ask_unhurried(index: Index, request: Request) -> Listing {
  :complete(listing) = ask(index, request) else panic("the search didn't finish")
  listing
}

test "a complete reply is what scoring every ad gives" {
  case = some_case(u64(each(0..1000)))
  expect ask_unhurried(case.index(), case.request).ads == case.best_ads()
}

test "wherever a search is cut short, it says so and lists only what may be shown" {
  case = some_case(u64(each(0..300)))
  index = case.index()
  eligible = case.eligible_ads()
  unhurried = ask_unhurried(index, case.request)
  expect ask(index, Request { ..case.request, allowance: unhurried.steps }) == :complete(unhurried)

  var earlier = List<ListedAd>()
  for allowance in 0..unhurried.steps {
    :best_so_far(listing) = ask(index, Request { ..case.request, allowance })
      else panic("the reply isn't marked as the best so far")
    expect listing.steps <= allowance and listing.ads.size <= case.request.count
    expect listing.ads.all(ad => eligible.has(ad))
    expect Set.of(listing.ads.map(ad => ad.advertiser)).size == listing.ads.size
    expect listing.ads.map(ad => -ad.score).is_sorted()

    // More work never makes the list worse.
    for place, ad in earlier { expect listing.ads[place].score >= ad.score }
    earlier = listing.ads
  }
}

// A thousand advertisers each have one ad for tea.
fn tea_shops(weight_of: fn(Int) -> Int) -> Index {
  var catalog = List<AdvertiserEntry>()
  for number in 0..1000 {
    ad = AdEntry { id: "tea", keywords: Map.of_pairs([("tea", weight_of(number))]) }
    catalog.push(AdvertiserEntry { advertiser: "{number}", ads: [ad] })
  }

  index_of(catalog)
}

test "ads that can't win are skipped, even if they tie with the winners" {
  request = protocol.read_request(`{"terms":{"tea":1}}`)
  rising = ask_unhurried(tea_shops(number => number + 1), request)
  expect rising.ads.map(ad => ad.advertiser) == ["999", "998", "997"] and rising.steps == 6

  level = ask_unhurried(tea_shops(_ => 7), request)
  expect level.ads.map(ad => ad.advertiser) == ["0", "1", "2"] and level.steps == 6
}

// Each of ten ads repeats all of a request's terms, and so its characters mustn't grow on the way.
test "the largest reply fits in a datagram" {
  filler = each("", "\u{7f}", "\u{2028}", "<", "/", "\"", "\u{1}")
  var request = Request { id: none, terms: Map(), count: 10, allowance: none }
  var keywords = Map<Text, entries.Weight>(), size = json.encode(request).size - 1
  for number in 0..1000 {
    term = number.to_radix(36, 1) + filler.repeat(30)
    size += json.quote(term).size + ":9,".size
    if size > 4096 { break }
    request.terms[term] = 9
    keywords[term] = 1000
  }

  var catalog = List<AdvertiserEntry>()
  for number in 0..10 {
    name = "{number}".pad_end(64, '"')
    catalog.push(AdvertiserEntry { advertiser: name, ads: [AdEntry { id: name, keywords }] })
  }

  listing = ask_unhurried(index_of(catalog), request)
  expect listing.ads.size == 10 and listing.ads[9].terms.size == keywords.size
  expect json.encode(Reply.complete(listing)).size <= 65_507
}

test "a term is never longer in a reply than a request could spell it" {
  c = each("\u{7f}", "\u{85}", "\u{2028}", "\u{feff}", "\u{1f600}", "<", "&", "/", "'")
  expect json.quote(c) == "\"{c}\""
  expect json.quote("\n\t\r\u{8}\u{c}") == `"\n\t\r\b\f"`
}

// Whether an ad that would win is left off a page that also has these terms.
fn is_left_off(excluded: Str, terms: [Text]) -> Bool {
  ad = AdEntry { id: "a", keywords: Map.of_pairs([("tea", 1)]) }
  index = index_of([AdvertiserEntry { advertiser: "x", excluded: [excluded], ads: [ad] }])
  var request = Request { id: none, terms: Map.of(terms, term => (term, 0)), allowance: none }
  request.terms["tea"] = 1
  ask_unhurried(index, request).ads.is_empty()
}

test is_left_off {
  "plane crash", ["plane crash"]                   => true
  "Plane Crash", ["a fatal PLANE-CRASH today"]     => true
  "plane crash", ["", "?", "plane plane  crash!"]  => true
  "plane crash", ["ｐｌａｎｅ cra\u{ad}sh"]        => true
  "ｐｌａｎｅ", ["plane"]                          => true
  "straße", ["STRASSE"]                            => true
  "事故", ["交通事故現場"]                         => true
  "タクシー", ["タクシー3台が衝突"]                => true
  "SNS", ["ユーザーSNS"]                           => true
  "yangın", ["İSTANBUL'DA YANGIN"]                 => true
  "intihar", ["İntihar"]                           => true
  "crash", ["delay=\u{338}crash"]                  => true
  "crash", ["☺\u{301}crash"]                       => true
  "tea", []                                        => true
  "plane crash", ["plane", "crash"]                => false
  "plane crash", ["crash plane", "plane to crash"] => false
  "war", ["software", "warm", ""]                  => false
}

test "the longest excluded phrase is found anywhere in a longer term" {
  longest = List.filled_by(32, i => "w{i}").join(" ")
  expect is_left_off(longest, [each("", "and then ") + longest + each("", " again")])
}
