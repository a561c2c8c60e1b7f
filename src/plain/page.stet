// A request's phrases in the catalog's numbering, and what they make each ad worth.
import ./catalog { Ad, Advertiser, Catalog, Keyword, KeywordId, bare_spelling }
import ../entry { Weight, max_phrase_words }
import ../phrase { Phrase }
import ../protocol { PageWeight, Passage }

// `text` is a term as the request spelled it, or the words that were found in a passage.
pub data PageKeyword { text: Text, id: KeywordId, weight: Weight }

// One keyword's share of a score. `term` is its name in a reply's `terms`.
pub data Match { term: Text, points: Int }

pub type Page {
  pub readonly keywords: List<PageKeyword> = [],  // only those that can add to a score
  pub readonly positions: Map<KeywordId, Size> = Map(),  // where each is in `keywords`
  pub readonly exclusions: Set<Text> = Set(),  // the phrases on the page that someone has excluded
}
  claim every keyword, at in @positions { at < @keywords.size and @keywords[at].id == keyword }
  claim every at, held in @keywords { @positions.get(held.id) == at }

// `part` is the bare spelling of 1 to 32 of the words in a row.
pub spec fn has_bare_run(words: [Text], part: Str) -> Bool {
  opaque
  any end in 1..words.size + 1 {
    any start in max(end - max_phrase_words, 0)..end { bare_spelling(words[start..end]) == part }
  }
}

pub spec fn stands_in(terms: Map<Text, PageWeight>, passages: [Passage], part: Str) -> Bool {
  (any text, _ in terms { has_bare_run(phrase.words_of(text), part) })
    or any passage in passages { has_bare_run(phrase.words_of(passage.text), part) }
}

pub fn new(catalog: Catalog, terms: Map<Text, PageWeight>, passages: [Passage] = []) -> Page {
  claim every held in result.keywords { held.id < catalog.keyword_ids.size }
  claim every advertiser in catalog.advertisers {
    every excluded in advertiser.excluded {
      result.exclusions.has(excluded) == stands_in(terms, passages, excluded)
    }
  }

  var page = Page {}
  for text, page_weight in terms {
    invariant every exclusion in page.exclusions {
      any term, _ in terms { has_bare_run(phrase.words_of(term), exclusion) }
    }

    invariant every term, _ in terms {
      _rest.has(term) or has_exclusions_of(page.exclusions, catalog, phrase.words_of(term))
    }

    words = phrase.words_of(text)
    add_exclusions(edit page.exclusions, catalog, words)
    if catalog.keyword_ids.get(words) is some(keyword) and Weight.of(page_weight) is some(weight) {
      page.add_keyword(PageKeyword { text, id: keyword, weight })
    }
  }

  spec in_terms = page.exclusions
  for at, passage in passages {
    invariant every exclusion in in_terms { page.exclusions.has(exclusion) }
    invariant every exclusion in page.exclusions { stands_in(terms, passages, exclusion) }
    invariant every earlier in passages[..at] {
      has_exclusions_of(page.exclusions, catalog, phrase.words_of(earlier.text))
    }

    add_exclusions(edit page.exclusions, catalog, phrase.words_of(passage.text))
  }

  for words, weights in weights_at_places(catalog, passages) {
    total = min(weights.sorted().last_items(3).sum(), 1000)
    if catalog.keyword_ids.get(words) is some(keyword) and Weight.of(total) is some(weight) {
      page.add_keyword(PageKeyword { text: words.join(" "), id: keyword, weight })
    }
  }

  page
}

// For each keyword in the passages, the passage's weight at each of its places.
fn weights_at_places(catalog: Catalog, passages: [Passage]) -> Map<Phrase, List<Int>> {
  var found = Map<Phrase, List<Int>>()
  for passage in passages {
    words = phrase.words_of(passage.text)
    for start in 0..words.size {
      for end in start + 1..=min(start + max_phrase_words, words.size) {
        run = words[start..end]
        if catalog.keyword_ids.has(run) { found.get_or_insert(run, []).push(passage.weight) }
      }
    }
  }

  found
}

spec fn has_exclusions_of(exclusions: Set<Text>, catalog: Catalog, words: [Text]) -> Bool {
  every exclusion in catalog.all_excluded {
    if has_bare_run(words, exclusion) { exclusions.has(exclusion) }
  }
}

spec fn has_if_excluded(exclusions: Set<Text>, catalog: Catalog, run: [Text]) -> Bool {
  exclusions.has(bare_spelling(run)) or not catalog.all_excluded.has(bare_spelling(run))
}

// An excluded phrase counts wherever it stands, so this tries each run of the words.
fn add_exclusions(edit exclusions: Set<Text>, catalog: Catalog, words: [Text]) {
  claim every exclusion in old exclusions { exclusions.has(exclusion) }
  claim every exclusion in exclusions {
    (old exclusions).has(exclusion) or has_bare_run(words, exclusion)
  }

  claim has_exclusions_of(exclusions, catalog, words)

  for end in 1..words.size + 1 {
    invariant every earlier in 1..end {
      every start in max(earlier - max_phrase_words, 0)..earlier {
        has_if_excluded(exclusions, catalog, words[start..earlier])
      }
    }

    spec before = exclusions
    for start in max(end - max_phrase_words, 0)..end {
      invariant every exclusion in before { exclusions.has(exclusion) }
      invariant every at in max(end - max_phrase_words, 0)..start {
        has_if_excluded(exclusions, catalog, words[at..end])
      }

      run = bare_spelling(words[start..end])
      if catalog.all_excluded.has(run) { exclusions.add(run) }
    }
  }
}

// Of two spellings of one phrase, only the heavier counts, or else the first.
fn Page.add_keyword(edit self, take added: PageKeyword) {
  match @positions.get(added.id) {
    some(at) => if added.weight > @keywords[at].weight { @keywords[at] = added }
    none => {
      @positions[added.id] = @keywords.size
      @keywords.push(added)
    }
  }
}

pub fn Page.is_excluded_by(self, advertiser: Advertiser) -> Bool {
  @exclusions.any(exclusion => advertiser.excluded.has(exclusion))
}

pub spec fn Page.worth(self, keyword: Keyword) -> Int {
  if @positions.get(keyword.id) is some(at) { keyword.weight * @keywords[at].weight } else { 0 }
}

// What a score means: the total, over an ad's keywords, of its weight times the page's.
pub spec fn Page.relevance(self, keywords: [Keyword]) -> Int {
  claim result >= 0

  keywords.sum(keyword => @worth(keyword))
}

fn Page.points(self, keyword: Keyword) -> Int {
  claim result == @worth(keyword)

  at = @positions.get(keyword.id) else return 0
  @keywords[at].weight * keyword.weight
}

pub fn Page.score(self, ad: Ad) -> Int {
  claim result == @relevance(ad.keywords)

  ad.keywords.sum(keyword => @points(keyword))
}

// The keywords behind an ad's score, with the largest share first.
pub fn Page.explain(self, ad: Ad) -> List<Match> {
  claim result.sum(share => share.points) == @relevance(ad.keywords)

  var matches = List<Match>()
  for keyword in ad.keywords {
    at = @positions.get(keyword.id) else continue
    matches.push(Match { term: @keywords[at].text, points: @points(keyword) })
  }

  matches.sort_by(share => -share.points)
  matches
}
