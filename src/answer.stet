// Turns a datagram into its reply.
import json
import ./catalog as catalogs { Catalog }
import ./dictionary { Id }
import ./index { Index }
import ./page as pages { Page }
import ./protocol { ListedAd, Listing, Reply, Request }
import ./search
import ./shortlist { Hit }
import ./spelling

// This sees no sender, clock or earlier request, so nothing about the reader can change a reply.
pub fn reply_to(index: Index, max_allowance: Size, datagram: [u8]) -> Text? uses nothing {
  if not protocol.deserves_reply(datagram) { return none }
  request = protocol.read_request(datagram) catch refusal {
    return json.encode(Reply.refused(refusal))
  }

  json.encode(answer(index, max_allowance, request))
}

spec fn has_different_advertisers(ads: [ListedAd]) -> Bool {
  every later in 0..ads.size {
    every earlier in 0..later { ads[earlier].advertiser != ads[later].advertiser }
  }
}

// None of the request's terms has a phrase that the ad's advertiser excluded.
spec fn respects_exclusions(catalog: Catalog, request: Request, ad: ListedAd) -> Bool {
  every at, advertiser in catalog.advertisers {
    if advertiser.name == ad.advertiser { may_appear(catalog, request, at) }
  }
}

spec fn may_appear(catalog: Catalog, request: Request, advertiser: Int) -> Bool {
  opaque
  every topic: Id {
    if catalog.has_excluded(advertiser, topic) {
      every term in request.terms.entry_list() {
        not pages.mentions(catalog.vocabulary, spelling.standard(term.key), topic)
      }
    }
  }
}

fn answer(index: Index, max_allowance: Size, request: Request) -> Reply {
  claim result is :complete(listing) | :best_so_far(listing)
    and listing.steps <= max_allowance
    and (if request.allowance is some(asked) { listing.steps <= asked })
  claim result is :complete(listing) | :best_so_far(listing)
    and has_different_advertisers(listing.ads)
    and every ad in listing.ads { respects_exclusions(index.catalog, request, ad) }

  page = pages.new(index.catalog.vocabulary, request.terms)
  allowance = min(request.allowance else max_allowance, max_allowance)
  outcome = search.best_ads(index, page, request.count, allowance)
  prove every hit in outcome.hits { may_appear(index.catalog, request, hit.advertiser) }
  ads = outcome.hits.map(hit => listed(index.catalog, request, page, hit))
  listing = Listing { id: request.id, ads, steps: outcome.steps }
  if outcome.is_complete { :complete(listing) } else { :best_so_far(listing) }
}

fn listed(catalog: Catalog, request: Request, page: Page, hit: Hit) -> ListedAd {
  claim hit.advertiser < catalog.advertisers.size
    and result.advertiser == catalog.advertisers[hit.advertiser].name

  ListedAd {
    advertiser: catalog.advertisers[hit.advertiser].name,
    ad: catalog.ad_ids.at(hit.ad),
    score: hit.score,
    terms: Map.of(page.explain(catalog.keywords, hit.ad), share => {
      (request.terms.key_at(page.terms[share.term].position), share.points)
    }),
  }
}
