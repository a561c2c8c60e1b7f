// Turns a datagram into its reply.
part proofs/answer

import json
import ./catalog as catalogs { Catalog }
import ./index { Index }
import ./owners { owner_of }
import ./page as pages { Page }
import ./protocol { ListedAd, Listing, Refusal, Reply, Request }
import ./rules
import ./search
import ./shortlist { Hit, accounts_for, has_no_advertiser_twice, is_ranked }
import ./spelling

// This sees no sender, clock or earlier request, so nothing about the reader can change a reply.
pub fn reply_to(index: Index, max_allowance: Size, datagram: [u8]) -> Text? uses nothing {
  claim if protocol.deserves_reply(datagram) and protocol.read_request(datagram) returns request {
    result == json.encode(answer(index, max_allowance, request))
  }

  if not protocol.deserves_reply(datagram) { return none }
  request = protocol.read_request(datagram) catch refusal {
    return json.encode(Reply.refused(refusal))
  }

  json.encode(answer(index, max_allowance, request))
}

fn answer(index: Index, max_allowance: Size, request: Request) -> Reply {
  claim if result is :complete(listing) {
    rules.is_the_best(index.catalog, request, rules.without_house_ad(listing.ads))
  }

  claim if result is :complete(listing) | :best_so_far(listing) {
    rules.has_different_advertisers(listing.ads)
      and rules.is_truthful(index.catalog, request, rules.without_house_ad(listing.ads))
      and rules.is_filled(index.catalog, request, listing.ads)
      and listing.ads.size <= request.count
      and every ad in listing.ads { rules.respects_exclusions(index.catalog, request, ad) }
  }

  claim if result is :complete(listing) | :best_so_far(listing) {
    listing.id == request.id
      and listing.steps <= max_allowance
      and (if request.allowance is some(asked) { listing.steps <= asked })
  }

  claim if result is :refused(refusal) {
    refusal.id == request.id
      and request.house is some(house)
      and rules.is_refusal_for(index.catalog, house, refusal.reason)
  }

  // The one search gets the whole allowance, and a reply is only hurried if that ran out.
  spec allowed = min(request.allowance else max_allowance, max_allowance)
  claim search.best_ads.calls.size <= 1
  claim before search.best_ads(_, _, _, given) { given == allowed }
  claim if result is :best_so_far(listing) {
    search.is_too_few(
      index.catalog,
      pages.new(index.catalog.vocabulary, request),
      allowed - listing.steps,
    )
  }

  // A house ad displaces nothing: the other ads, the status and the steps are the search's.
  claim if result is :complete(listing) | :best_so_far(listing) {
    found =
      search.best_ads(index, pages.new(index.catalog.vocabulary, request), request.count, allowed)
    (result is :complete(_)) == found.is_complete
      and listing.steps == found.steps
      and rules.shows_all(index.catalog, request, rules.without_house_ad(listing.ads), found.hits)
  }

  house_ad = find_house_ad(index.catalog, request) catch refusal { return :refused(refusal) }
  page = pages.new(index.catalog.vocabulary, request)
  allowance = min(request.allowance else max_allowance, max_allowance)
  outcome = search.best_ads(index, page, request.count, allowance)
  proof page_stands_for_request(index.catalog, request, page)
  proof if outcome.is_complete {
    only_one_list_is_right(rules.eligible_ads(index.catalog, request), request.count, outcome.hits)
  }

  var ads = List<ListedAd>()
  for at, hit in outcome.hits {
    invariant rules.shows_all(index.catalog, request, ads, outcome.hits[..at])

    ads.push(listed(index.catalog, request, page, hit))
  }

  if house_ad is some(ad) and fill(index.catalog, request, page, outcome.hits, ad) is some(last) {
    ads.push(last)
  }

  listing = Listing { id: request.id, ads, steps: outcome.steps }
  if outcome.is_complete { :complete(listing) } else { :best_so_far(listing) }
}

// `house` makes no difference to the page either, so the search is the same with it and without.
pub proof fn page_ignores_house(catalog: Catalog, request: Request) {
  claim identical(
    pages.new(catalog.vocabulary, request),
    pages.new(catalog.vocabulary, Request { ..request, house: none }),
  )
}

// Returns none if the request doesn't name one.
fn find_house_ad(catalog: Catalog, request: Request) -> Size? fails Refusal {
  claim if request.house is some(house) {
    if fails Refusal { id, reason } {
      id == request.id and rules.is_refusal_for(catalog, house, reason)
    } else {
      succeeds and result is some(ad) and rules.is_named(catalog, house, ad)
    }
  } else {
    succeeds and result is none
  }

  house = try request.house
  advertiser = catalog.find_advertiser(house.advertiser)
    else fail Refusal { id: request.id, reason: `"house.advertiser": is unknown` }
  catalog.find_ad(advertiser, house.ad)
    else fail Refusal { id: request.id, reason: `"house.ad": is unknown` }
}

// Returns the house ad as it's shown after these hits, or none if it may not follow them. Like any
// other ad, it's kept off a page that its advertiser excluded, and a list that already has them.
fn fill(catalog: Catalog, request: Request, page: Page, hits: [Hit], ad: Size) -> ListedAd? {
  proved require page.is_for(catalog.vocabulary, request) and ad < catalog.keywords.ad_count()
  spec owner = owner_of(catalog.advertisers, ad)
  claim (result is not none)
    == (hits.size < request.count
      and rules.may_appear(catalog, request, owner)
      and every hit in hits { hit.advertiser != owner })
  claim if result is some(last) {
    last.house == true and rules.shows(catalog, request, last, rules.scored(catalog, request, ad))
  }

  proof has_the_same_score(catalog, request, page, ad)
  advertiser = catalog.advertiser_of(ad)
  if hits.size >= request.count
      or hits.any(hit => hit.advertiser == advertiser)
      or page.is_excluded_by(catalog, advertiser) {
    return none
  }

  hit = Hit { ad, advertiser, score: page.score(catalog.keywords, ad) }
  ListedAd { ..listed(catalog, request, page, hit), house: true }
}

fn listed(catalog: Catalog, request: Request, page: Page, hit: Hit) -> ListedAd {
  proved require page.is_for(catalog.vocabulary, request)
  proved require hit.ad < catalog.keywords.ad_count()
    and hit == search.hit_for(catalog, page, hit.ad)
  claim rules.shows(catalog, request, result, hit) and result.house is none

  shares = page.explain(catalog.keywords, hit.ad)
  var terms = Map<Text, Int>(), size = "\{".size
  for at, share in shares {
    invariant terms.size == at and terms.values().sum() == shares[..at].sum(each => each.points)
    invariant every term, points in terms { rules.is_share(catalog, request, hit.ad, term, points) }
    invariant if request.passages is none {
      every term, _ in terms {
        any earlier in shares[..at] {
          spelling.standard(term)
            == catalog.vocabulary.keywords.phrases[page.keywords[earlier.page_keyword].id]
        }
      }
    }

    term = page.spelling_of(request, share.page_keyword)
    if request.passages is not none {
      size += size_as_sent(term, share.points)

      // In odd text, a keyword's standard spelling can be a term for another, as NOTES.md says.
      if size > protocol.max_terms_size or terms.has(term) { break }
    }

    prove not terms.has(term)
    prove rules.is_share(catalog, request, hit.ad, term, share.points)
    terms[term] = share.points
  }

  left_out = shares[terms.size..]
  ListedAd {
    advertiser: catalog.advertisers[hit.advertiser].name,
    ad: catalog.ad_ids.at(hit.ad),
    score: hit.score,
    terms,
    other: if left_out.is_empty() { none } else { left_out.sum(share => share.points) },
  }
}

// The last byte is a comma, or the object's closing brace.
fn size_as_sent(term: Str, points: Int) -> Size { "{json.quote(term)}:{points},".size }
