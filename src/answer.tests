// Compares replies with a model that scores every ad, and that shares no code with the server.
import random
import ./catalog as catalogs { AdEntry, AdvertiserEntry }
import ./index as indexes

data Case { advertisers: List<AdvertiserEntry>, request: Request }

// With so few words and weights, most cases have ties, shared keywords and exclusions.
fn some_phrase(edit rng: random.Rng, max_words: Int) -> Text {
  List.filled_by(1 + rng.below(max_words), _ => ["a", "b", "c", "ab"][rng.below(4)]).join(" ")
}

fn some_case(seed: u64) -> Case {
  var rng = random.new(seed), advertisers = List<AdvertiserEntry>()
  heaviest = [1, 3, 1000][rng.below(3)]
  for number in 0..rng.below(15) {
    var ads = List<AdEntry>()
    for id in 0..rng.below(5) {
      var ad = AdEntry { id: "{id}", keywords: Map() }
      for _ in 0..rng.below(6) {
        ad.keywords.put(some_phrase(edit rng, 2), 1 + rng.below(heaviest))
      }

      ads.push(ad)
    }

    excluded = List.filled_by(rng.below(2), _ => some_phrase(edit rng, 3))
    advertisers.push(AdvertiserEntry { advertiser: "{number}", excluded, ads })
  }

  var request = Request { id: none, terms: Map(), count: 1 + rng.below(4) }
  for _ in 0..rng.below(10) {
    request.terms.put(some_phrase(edit rng, 3), rng.below(heaviest + 1))
  }

  Case { advertisers, request }
}

fn Case.index(self) -> Index {
  indexes.new(catalogs.parse(@advertisers.map(entry => json.encode(entry)).join("\n")))
}

// Every ad that matches the page and may be shown on it, in the catalog's order.
fn Case.eligible_ads(self) -> List<ListedAd> {
  var eligible = List<ListedAd>()
  for entry in @advertisers {
    is_excluded =
      entry.excluded.any(words => @request.terms.any((term, _) => " {term} ".contains(" {words} ")))
    if is_excluded { continue }
    for ad in entry.ads {
      var terms = Map<Text, Int>()
      for term, weight in @request.terms {
        if weight > 0 and ad.keywords.has(term) { terms[term] = weight * ad.keywords[term] }
      }

      score = terms.values().sum()
      if score > 0 {
        eligible.push(ListedAd { advertiser: entry.advertiser, ad: ad.id, score, terms })
      }
    }
  }

  eligible
}

fn Case.best_ads(self) -> List<ListedAd> {
  var best = List<ListedAd>()
  for ad in @eligible_ads().sorted_by(ad => -ad.score) {
    is_new_advertiser = best.all(other => other.advertiser != ad.advertiser)
    if is_new_advertiser and best.size < @request.count { best.push(ad) }
  }

  best
}

fn ask(index: Index, request: Request) -> Reply {
  json.decode<Reply>(reply_to(index, json.encode(request)) else panic("a request gets a reply"))
}

test "a complete reply is what scoring every ad gives" {
  case = some_case(u64(each(0..1000)))
  expect ask(case.index(), case.request) == :complete(Listing { id: none, ads: case.best_ads() })
}
