// Turns a datagram into its reply.
import json
import ./catalog { Catalog }
import ./index { Index }
import ./page as pages { Match, Page, stands_in }
import ../phrase { name_key }
import ../protocol { ListedAd, Listing, Refusal, Reply, Request }
import ./search
import ../shortlist { Hit }

// This sees no sender, clock or earlier request, so nothing about the reader can change a reply.
pub fn reply_to(index: Index, max_allowance: Size, datagram: [u8]) -> Text? uses nothing {
  if not protocol.deserves_reply(datagram) { return none }
  request = protocol.read_request(datagram) catch refusal {
    return json.encode(Reply.refused(refusal))
  }

  house_ad = find_house_ad(index.catalog, request) catch refusal {
    return json.encode(Reply.refused(refusal))
  }

  json.encode(answer(index, max_allowance, request, house_ad))
}

fn find_house_ad(catalog: Catalog, request: Request) -> Size? fails Refusal {
  house = try request.house
  advertiser = catalog.advertisers.find_where(it => name_key(it.name) == name_key(house.advertiser))
    else fail Refusal { id: request.id, reason: `"house.advertiser": is unknown` }
  catalog.ads.find_where(ad => ad.advertiser == advertiser and ad.id == house.ad)
    else fail Refusal { id: request.id, reason: `"house.ad": is unknown` }
}

spec fn has_different_advertisers(ads: [ListedAd]) -> Bool {
  every later in 0..ads.size {
    every earlier in 0..later {
      name_key(ads[earlier].advertiser) != name_key(ads[later].advertiser)
    }
  }
}

// None of the request's terms or passages has a phrase that the ad's advertiser excluded.
spec fn respects_exclusions(catalog: Catalog, request: Request, ad: ListedAd) -> Bool {
  every advertiser in catalog.advertisers {
    if name_key(advertiser.name) == name_key(ad.advertiser) {
      every excluded in advertiser.excluded {
        not stands_in(request.terms, request.all_passages(), excluded)
      }
    }
  }
}

fn answer(index: Index, max_allowance: Size, request: Request, house_ad: Size?) -> Reply {
  claim result is :complete(listing) | :best_so_far(listing)
    and listing.steps <= max_allowance
    and (if request.allowance is some(asked) { listing.steps <= asked })
    and has_different_advertisers(listing.ads)
    and every ad in listing.ads { respects_exclusions(index.catalog, request, ad) }

  page = pages.new(index.catalog, request.terms, request.all_passages())
  allowance = min(request.allowance else max_allowance, max_allowance)
  outcome = search.best_ads(index, page, request.count, allowance)
  var ads = outcome.hits.map(hit => listed(index.catalog, request, page, hit))
  prove every ad in ads { respects_exclusions(index.catalog, request, ad) }

  if house_ad is some(at) and ads.size < request.count {
    ad = index.catalog.ads[at]
    owner = index.catalog.advertisers[ad.advertiser]
    if not page.is_excluded_by(owner)
        and ads.all(other => name_key(other.advertiser) != name_key(owner.name)) {
      hit = Hit { ad: at, advertiser: ad.advertiser, score: page.score(ad) }
      ads.push(ListedAd { ..listed(index.catalog, request, page, hit), house: true })
    }
  }

  listing = Listing { id: request.id, ads, steps: outcome.steps }
  if outcome.is_complete { :complete(listing) } else { :best_so_far(listing) }
}

fn listed(catalog: Catalog, request: Request, page: Page, hit: Hit) -> ListedAd {
  claim catalog.advertisers.get(hit.advertiser)?.name == result.advertiser

  ad = catalog.ads[hit.ad]
  var terms = Map<Text, Int>(), other = 0
  for share in page.explain(ad) {
    if request.passages is none or (other == 0 and has_room(terms, share)) {
      terms[share.term] = share.points
    } else {
      other += share.points
    }
  }

  ListedAd {
    advertiser: catalog.advertisers[hit.advertiser].name,
    ad: ad.id,
    score: hit.score,
    terms,
    other: if other > 0 { other } else { none },
  }
}

fn has_room(terms: Map<Text, Int>, share: Match) -> Bool {
  var more = copy terms
  more[share.term] = share.points
  not terms.has(share.term) and json.encode(more).size <= 4096
}
