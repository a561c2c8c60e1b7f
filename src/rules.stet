// What a reply must be, in terms of the request and the catalog alone. Nothing here runs, and
// nothing here knows of a page, an index or a search. answer.stet claims it of every reply.
import ./catalog { Catalog }
import ./dictionary { Id }
import ./owners { owner_of }
import ./phrase { name_key }
import ./protocol { House, ListedAd, PageWeight, Passage, Request }
import ./shortlist { Hit, is_ranked, outranks }
import ./spelling { has_bare_run, standard }

// The weight of the heaviest term that spells this phrase, or 0.
pub spec fn weight_in_terms(terms: [MapEntry<Text, PageWeight>], phrase: [u8]) -> Int {
  claim 0 <= result <= 1000
  claim every term in terms {
    if standard(term.key) == phrase { term.value <= result }
  }

  claim result == 0 or any term in terms { standard(term.key) == phrase and term.value == result }

  last = terms.last() else return 0
  others = weight_in_terms(terms[..terms.size - 1], phrase)
  if standard(last.key) == phrase { max(last.value, others) } else { others }
}

// The phrase's words stand whole and in a row, from this byte on, in this standard spelling.
pub spec fn is_place(words: [u8], phrase: [u8], start: Int) -> Bool {
  end = start + phrase.size
  0 <= start <= end <= words.size
    and words[start..end] == phrase
    and (start == 0 or words[start - 1] == ' ')
    and (end == words.size or words[end] == ' ')
}

pub spec fn places_in(words: [u8], phrase: [u8]) -> [Int] {
  range_list(0, words.size).filter(start => is_place(words, phrase, start))
}

// The passage's weight at each of the phrase's places on the page.
pub spec fn weights_at_places(passages: [Passage], phrase: [u8]) -> [Int] {
  claim every weight in result { 0 <= weight <= 1000 }

  last = passages.last() else return []
  weights_at_places(passages[..passages.size - 1], phrase)
    + places_in(standard(last.text), phrase).map(_ => last.weight)
}

// Takes the heaviest, and goes on with the others until it has `count`.
pub spec fn sum_of_heaviest(weights: [Int], count: Int) -> Int {
  decreases count

  if count <= 0 or weights.is_empty() { return 0 }
  at = position_of_heaviest(weights)
  weights[at] + sum_of_heaviest(weights[..at] + weights[at + 1..], count - 1)
}

pub spec fn position_of_heaviest(weights: [Int]) -> Int {
  require weights.size > 0
  claim 0 <= result < weights.size and every weight in weights { weight <= weights[result] }

  last = weights.size - 1
  if last == 0 { return 0 }
  earlier = position_of_heaviest(weights[..last])
  if weights[last] > weights[earlier] { last } else { earlier }
}

pub spec fn weight_in_passages(passages: [Passage], phrase: [u8]) -> Int {
  opaque

  claim result <= 1000 and if passages.is_empty() { result == 0 }

  min(sum_of_heaviest(weights_at_places(passages, phrase), 3), 1000)
}

pub spec fn weight_on_page(request: Request, phrase: [u8]) -> Int {
  claim 0 <= result <= 1000

  max(
    weight_in_terms(request.terms.entry_list(), phrase),
    weight_in_passages(request.all_passages(), phrase),
  )
}

// What the keyword at this position adds to its ad's score.
pub spec fn points(catalog: Catalog, request: Request, at: Int) -> Int {
  claim 0 <= result <= 1_000_000

  phrase = catalog.vocabulary.keywords.phrases.get(catalog.keywords.id_at(at)) else return 0
  weight_on_page(request, phrase) * catalog.keywords.weight_at(at)
}

pub spec fn score(catalog: Catalog, request: Request, ad: Size) -> Int {
  claim 0 <= result <= 1_000_000 * catalog.keywords.count_of(ad)

  range_list(catalog.keywords.start_of(ad), catalog.keywords.end_of(ad))
    .sum(at => points(catalog, request, at))
}

pub spec fn scored(catalog: Catalog, request: Request, ad: Size) -> Hit {
  Hit { ad, advertiser: owner_of(catalog.advertisers, ad), score: score(catalog, request, ad) }
}

// No phrase that the advertiser excluded stands in any of the request's terms or passages, with or
// without its accents or the breaks between its words. The catalog has each one's bare spelling.
pub spec fn may_appear(catalog: Catalog, request: Request, advertiser: Int) -> Bool {
  opaque
  every exclusion: Id {
    if catalog.has_excluded(advertiser, exclusion)
        and catalog.vocabulary.exclusions.phrases.get(exclusion) is some(excluded) {
      not stands_in(request, excluded)
    }
  }
}

pub spec fn stands_in(request: Request, excluded: [u8]) -> Bool {
  (any term in request.terms.entry_list() { has_bare_run(standard(term.key), excluded) })
    or any passage in request.all_passages() { has_bare_run(standard(passage.text), excluded) }
}

// Every ad that matches the page and may be shown on it.
pub spec fn eligible_ads(catalog: Catalog, request: Request) -> [Hit] {
  opaque
  range_list(0, catalog.keywords.ad_count())
    .map(ad => scored(catalog, request, Size(ad)))
    .filter(hit => hit.score > 0 and may_appear(catalog, request, hit.advertiser))
}

// Takes the best, drops its advertiser's others, and goes on until there are `count`.
pub spec fn winners(hits: [Hit], count: Int) -> [Hit] {
  decreases count

  if count <= 0 { return [] }
  top = best_of(hits) else return []
  [top] + winners(hits.filter(hit => hit.advertiser != top.advertiser), count - 1)
}

pub spec fn best_of(hits: [Hit]) -> Hit? {
  claim if result is some(top) {
    hits.has(top) and every hit in hits { not outranks(hit, top) }
  } else {
    hits.is_empty()
  }

  last = hits.last() else return none
  if best_of(hits[..hits.size - 1]) is some(top) and not outranks(last, top) { top } else { last }
}

// The reply shows the hit's own advertiser, ad and score, and terms that add up to that score. Only
// a request with passages can have some of them left out, and then `other` has the rest.
pub spec fn shows(catalog: Catalog, request: Request, ad: ListedAd, hit: Hit) -> Bool {
  catalog.advertisers.get(hit.advertiser)?.name == ad.advertiser
    and ad.ad.bytes == catalog.ad_ids.id_of(hit.ad)
    and ad.score == hit.score
    and ad.terms.values().sum() + (ad.other else 0) == ad.score
    and (if ad.other is some(rest) { rest > 0 and request.passages is not none })
    and every term, share in ad.terms { is_share(catalog, request, hit.ad, term, share) }
}

// The term is one of the ad's keywords, and these are its points.
pub spec fn is_share(catalog: Catalog, request: Request, ad: Size, term: Str, share: Int) -> Bool {
  opaque
  share > 0 and any at in catalog.keywords.start_of(ad)..catalog.keywords.end_of(ad) {
    catalog.vocabulary.keywords.phrases.get(catalog.keywords.id_at(at)) is some(phrase)
      and is_shown_as(request, phrase, term)
      and share == points(catalog, request, at)
  }
}

// A keyword is shown as the request's heaviest term for it, unless the passages make it heavier.
// Then it's shown in its standard spelling.
pub spec fn is_shown_as(request: Request, phrase: [u8], term: Str) -> Bool {
  weight = weight_in_terms(request.terms.entry_list(), phrase)
  if weight_in_passages(request.all_passages(), phrase) > weight {
    term.bytes == phrase
  } else {
    standard(term) == phrase and request.terms.get(term) is some(sent) and sent == weight
  }
}

pub spec fn shows_all(catalog: Catalog, request: Request, ads: [ListedAd], hits: [Hit]) -> Bool {
  ads.size == hits.size
    and every at, ad in ads { ad.house is none and shows(catalog, request, ad, hits[at]) }
}

// Rule 1. The list is the one that scoring every ad gives.
pub spec fn is_the_best(catalog: Catalog, request: Request, ads: [ListedAd]) -> Bool {
  shows_all(catalog, request, ads, winners(eligible_ads(catalog, request), request.count))
}

// Rule 2. None of the request's terms or passages has a phrase that the ad's advertiser excluded,
// under any spelling of its name.
pub spec fn respects_exclusions(catalog: Catalog, request: Request, ad: ListedAd) -> Bool {
  every at, advertiser in catalog.advertisers {
    if name_key(advertiser.name) == name_key(ad.advertiser) { may_appear(catalog, request, at) }
  }
}

// Rule 3. No two of the names differ only in case or white space.
pub spec fn has_different_advertisers(ads: [ListedAd]) -> Bool {
  every later in 0..ads.size {
    every earlier in 0..later {
      name_key(ads[earlier].advertiser) != name_key(ads[later].advertiser)
    }
  }
}

// Rule 4. Even a hurried list has only eligible ads, in order and with their real scores.
pub spec fn is_truthful(catalog: Catalog, request: Request, ads: [ListedAd]) -> Bool {
  ads.size <= request.count and any hits: List<Hit> {
    shows_all(catalog, request, ads, hits)
      and is_ranked(hits)
      and every hit in hits { eligible_ads(catalog, request).has(hit) }
  }
}

// The ads that the search found. Only the last of a list can be a house ad.
pub spec fn without_house_ad(ads: [ListedAd]) -> [ListedAd] {
  if ads.last() is some(last) and last.house == true { ads[..ads.size - 1] } else { ads }
}

pub spec fn is_named(catalog: Catalog, house: House, ad: Size) -> Bool {
  owner = owner_of(catalog.advertisers, ad)
  catalog.is_called(owner, house.advertiser) and catalog.is_ad(ad, owner, house.ad)
}

// There's a slot left, and rules 2 and 3 let this advertiser have it.
pub spec fn has_slot_for(
  catalog: Catalog,
  request: Request,
  ads: [ListedAd],
  advertiser: Int,
) -> Bool {
  ads.size < request.count
    and may_appear(catalog, request, advertiser)
    and every ad in ads { not catalog.is_called(advertiser, ad.advertiser) }
}

// The list ends with the house ad that the request named if there's a slot for it, and otherwise
// has none. Its score and its terms are real.
pub spec fn is_filled(catalog: Catalog, request: Request, ads: [ListedAd]) -> Bool {
  found = without_house_ad(ads)
  house = request.house else return ads.size == found.size
  any ad: Size {
    is_named(catalog, house, ad)
      and if has_slot_for(catalog, request, found, owner_of(catalog.advertisers, ad)) {
        ads.size == found.size + 1
          and shows(catalog, request, ads[found.size], scored(catalog, request, ad))
      } else {
        ads.size == found.size
      }
  }
}

// The catalog has no such ad, and the reason says which part of its name is unknown.
pub spec fn is_refusal_for(catalog: Catalog, house: House, reason: Str) -> Bool {
  (every ad: Size { not is_named(catalog, house, ad) })
    and reason
      == if (any at: Size { catalog.is_called(at, house.advertiser) }) {
        `"house.ad": is unknown`
      } else {
        `"house.advertiser": is unknown`
      }
}
