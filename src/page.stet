// A request's phrases in the catalog's numbering, and what they make each ad worth.
part proofs/page

import ./catalog { Catalog }
import ./dictionary { Dictionary, Id, absent }
import ./entry { Weight, max_phrase_words }
import ./exclusions { are_in_order }
import ./keywords { Keywords, bucket_count, bucket_of }
import ./places { Tally }
import ./protocol { PageWeight, Passage, Request }
import ./rules
import ./spelling { Span, has_bare_run, standard }
import ./vocabulary { Vocabulary }

// What gave a keyword its weight: the request's term at this position, or the passages, which spell
// it here in the page's text.
pub type Source = term(position: Size) | passages(spelling: Span)

// A keyword that the page has, from a term or from its passages.
pub data PageKeyword { source: Source, id: Id, weight: Weight }

// One keyword's share of a score. Here and in a search, a `page_keyword` is a position in the
// page's `keywords`.
pub data Match { page_keyword: Size, rank: Size, points: Int }

pub type Page {
  pub readonly text: List<u8>,  // the standard spellings of the request's terms and passages
  pub readonly keywords: List<PageKeyword> = [],  // only those that can add to a score
  pub readonly exclusions: List<Id> = [],  // the phrases on the page that someone has excluded
  // The weight of the heaviest keyword in each bucket, or 0.
  pub readonly bucket_weights: List<u32> = List.filled(bucket_count, u32(0)),
  pub readonly positions: Map<Id, Size> = Map(),  // where each is in `keywords`
}
  claim are_in_order(@exclusions)
  claim every keyword, at in @positions { at < @keywords.size and @keywords[at].id == keyword }
  claim every at, held in @keywords { @positions.get(held.id) == at }
  claim @bucket_weights.size == bucket_count and every weight in @bucket_weights { weight <= 1000 }
  claim every held in @keywords { @bucket_weights[held.id % bucket_count] >= held.weight }

// The page has the request's keywords with their weights, and the excluded phrases that stand in
// it.
pub spec fn Page.is_for(self, vocabulary: Vocabulary, request: Request) -> Bool {
  @has_keywords(vocabulary.keywords, request) and every exclusion: Id {
    @exclusions.has(exclusion)
      == (vocabulary.exclusions.phrases.get(exclusion) is some(excluded)
        and rules.stands_in(request, excluded))
  }
}

pub spec fn Page.has_keywords(self, keywords: Dictionary, request: Request) -> Bool {
  (every held in @keywords {
    held.id < keywords.size and @is_source(held.source, request, keywords.phrases[held.id])
  })
    and every keyword: Id {
      if keyword < keywords.size {
        @weight_of(keyword) == rules.weight_on_page(request, keywords.phrases[keyword])
      }
    }
}

pub spec fn Page.is_source(self, source: Source, request: Request, phrase: [u8]) -> Bool {
  terms = request.terms.entry_list()
  in_terms = rules.weight_in_terms(terms, phrase)
  in_passages = rules.weight_in_passages(request.all_passages(), phrase)
  match source {
    :term(at) => in_terms >= in_passages
      and at < terms.size
      and standard(terms[at].key) == phrase
      and terms[at].value == in_terms
    :passages(span) => in_passages > in_terms and span.spells(@text, phrase)
  }
}

// It has the first `count` of the request's terms, and nothing else. Of two spellings of one
// keyword, it has the heavier.
spec fn Page.has_terms(
  self,
  keywords: Dictionary,
  terms: [MapEntry<Text, PageWeight>],
  count: Int,
) -> Bool {
  require count <= terms.size

  (every held in @keywords {
    held.source is :term(position)
      and position < count
      and held.id < keywords.size
      and keywords.phrases[held.id] == standard(terms[position].key)
      and held.weight == terms[position].value
  })
    and every at in 0..count {
      every keyword: Id {
        if keyword < keywords.size and keywords.phrases[keyword] == standard(terms[at].key) {
          @weight_of(keyword) >= terms[at].value
        }
      }
    }
}

spec fn mentions(vocabulary: Vocabulary, words: [u8], exclusion: Id) -> Bool {
  vocabulary.exclusions.phrases.get(exclusion) is some(excluded) and has_bare_run(words, excluded)
}

pub fn new(vocabulary: Vocabulary, request: Request) -> Page {
  claim result.is_for(vocabulary, request)

  terms = request.terms
  var text = spelling.blank(), ids = List.filled(terms.size, absent)
  spans = spell(edit text, terms, request.all_passages())
  vocabulary.keywords.find_all(text, spans[..terms.size], edit ids)

  tallies = places.tally(vocabulary, request.all_passages(), text, spans[terms.size..])
  var page = Page { exclusions: exclusions_in(vocabulary, text, spans), text }
  spec (exclusions, spelled) = (page.exclusions, page.text)
  page.positions.reserve(terms.size + tallies.size)
  for position, keyword in ids {
    invariant page.exclusions == exclusions
      and page.text == spelled
      and page.has_terms(vocabulary.keywords, terms.entry_list(), position)

    if keyword != absent and Weight.of(terms.value_at(position)) is some(weight) {
      page.add_keyword(PageKeyword { source: :term(position), id: keyword, weight })
    }
  }

  spec before = page
  page.add_tallies(tallies)
  proof has_every_keyword(before, page, vocabulary.keywords, request, tallies)
  page
}

// Returns the terms' spans, and then the passages'.
fn spell(edit text: List<u8>, terms: Map<Text, PageWeight>, passages: [Passage]) -> List<Span> {
  claim result.size == terms.size + passages.size
  claim every at, term in terms.entry_list() { result[at].spells(text, standard(term.key)) }
  claim every at, passage in passages {
    result[terms.size + at].spells(text, standard(passage.text))
  }

  var spans = List<Span>()
  spans.reserve_exact(terms.size + passages.size)
  for position in 0..terms.size {
    invariant spans.size == position

    spans.push(spelling.add(edit text, terms.key_at(position)))
  }

  for passage in passages { spans.push(spelling.add(edit text, passage.text)) }
  spans
}

// An excluded phrase counts wherever it stands in a term or a passage, so this tries the bare
// spelling of each run of their words. `spans` has the standard spellings of both.
fn exclusions_in(vocabulary: Vocabulary, text: [u8], spans: [Span]) -> List<Id> {
  proved require every span in spans { span.is_phrase(text) }
  claim are_in_order(result)
  claim every exclusion: Id {
    result.has(exclusion)
      == any span in spans { mentions(vocabulary, text[span.start..span.end], exclusion) }
  }

  var bare = List<u8>(), runs = List<Span>(), bounds = List<Size>()
  for at, span in spans {
    invariant every run in runs {
      any each in spans { is_run_of(text[each.start..each.end], bare, run) }
    }

    invariant every earlier in spans[..at] {
      has_runs_of(runs, bare, text[earlier.start..earlier.end], vocabulary.has_exclusion_of_size)
    }

    words = text[span.start..span.end]
    add_bare_words(edit bare, edit bounds, words)
    add_runs(edit runs, bounds, vocabulary.has_exclusion_of_size)
    proof has_every_run(runs, bounds, bare, words, vocabulary.has_exclusion_of_size)
  }

  if bare.has(0) { panic("a word has only letters, digits and marks") }
  spec unpadded = bare
  bare.grow_by(spelling.row_size, 0)
  var exclusions = List.filled(runs.size, absent)
  vocabulary.exclusions.find_all(bare, runs, edit exclusions)
  prove every at, run in runs {
    run.is_phrase(bare)
      and vocabulary.exclusions.gives(unpadded[run.start..run.end], exclusions[at])
  }

  prove every exclusion: Id {
    (exclusion != absent and exclusions.has(exclusion))
      == any span in spans { mentions(vocabulary, text[span.start..span.end], exclusion) }
  }

  exclusions.retain(exclusion => exclusion != absent)
  exclusions.sort()
  exclusions.dedup()
  exclusions
}

// Sets `bounds` to where each of the words begins in `bare`, and then where the last ends.
fn add_bare_words(edit bare: List<u8>, edit bounds: List<Size>, spelled: [u8]) {
  claim (old bare).is_prefix_of(bare) and are_bounds(bounds, bare, spelled.parts(' '))

  spec words = spelled.parts(' ')
  bounds.clear()
  bounds.push(bare.size)
  for word in spelled.split(' ') {
    invariant (old bare).is_prefix_of(bare) and bounds.last() == bare.size
    invariant 1 <= bounds.size <= words.size + 1 and _rest.remaining() == words[bounds.size - 1..]
    invariant are_bounds(bounds, bare, words[..bounds.size - 1])

    spelling.add_bare_word(edit bare, word)
    bounds.push(bare.size)
  }
}

// Only a run that's the size of some exclusion is worth looking up.
fn add_runs(edit runs: List<Span>, bounds: [Size], has_exclusion_of_size: [Bool]) {
  proved require is_ascending(bounds)
  claim (old runs).is_prefix_of(runs)
  claim every at in old runs.size..runs.size { is_between(bounds, runs[at]) }
  claim every first in 0..bounds.size { has_runs_from(runs, bounds, first, has_exclusion_of_size) }

  for first, start in bounds {
    for last in first + 1..min(first + max_phrase_words + 1, bounds.size) {
      end = bounds[last]
      is_wanted = has_exclusion_of_size.get(end - start) else break
      if is_wanted { runs.push(Span { start, end }) }
    }
  }
}

// Of two spellings of one phrase, only the heavier counts, or else the first.
fn Page.add_keyword(edit self, added: PageKeyword) {
  claim @exclusions == old @exclusions and @text == old @text
  claim every held in @keywords {
    (old @keywords).has(held) or (held == added and added.weight > (old self).weight_of(added.id))
  }

  claim every keyword: Id {
    @weight_of(keyword)
      == max((old self).weight_of(keyword), if keyword == added.id { added.weight } else { 0 })
  }

  edit heaviest = @bucket_weights[added.id % bucket_count]
  heaviest = max(heaviest, u32(added.weight))
  at = @positions.get_or_insert(added.id, @keywords.size)
  if at == @keywords.size {
    @keywords.push(added)
  } else if added.weight > @keywords[at].weight {
    @keywords[at] = added
  }
}

// These come after the request's terms, so that a term wins a tie.
fn Page.add_tallies(edit self, tallies: Map<Id, Tally>) {
  claim @exclusions == old @exclusions and @text == old @text
  claim every held in @keywords {
    (old @keywords).has(held) or is_tallied(held, old self, tallies)
  }

  claim every keyword: Id {
    @weight_of(keyword) == max((old self).weight_of(keyword), places.weight_of(tallies, keyword))
  }

  for keyword, tally in tallies {
    invariant @exclusions == old @exclusions and @text == old @text
    invariant every held in @keywords {
      (old @keywords).has(held) or is_tallied(held, old self, tallies)
    }

    invariant every other: Id {
      @weight_of(other) == max(
        (old self).weight_of(other),
        if _rest.has(other) { 0 } else { places.weight_of(tallies, other) },
      )
    }

    if Weight.of(tally.heaviest.weight()) is some(weight) {
      @add_keyword(PageKeyword { source: :passages(tally.spelling), id: keyword, weight })
    }
  }
}

// How a reply shows one of the page's keywords.
pub fn Page.spelling_of(self, request: Request, page_keyword: Size) -> Text {
  claim page_keyword < @keywords.size
  claim every phrase: List<u8> {
    if @is_source(@keywords[page_keyword].source, request, phrase) {
      rules.is_shown_as(request, phrase, result)
    }
  }

  match @keywords[page_keyword].source {
    :term(position) => request.terms.key_at(position)
    :passages(span) => @text[span.start..span.end].utf8() else panic("words are whole characters")
  }
}

pub spec fn Page.is_barred(self, catalog: Catalog, advertiser: Int) -> Bool {
  any exclusion in @exclusions { catalog.has_excluded(advertiser, exclusion) }
}

pub fn Page.is_excluded_by(self, catalog: Catalog, advertiser: Size) -> Bool {
  claim result == @is_barred(catalog, advertiser)

  catalog.excludes(advertiser, @exclusions)
}

// What a score means: the total, over an ad's keywords, of its weight times the page's.
pub spec fn Page.relevance(self, all: Keywords, ad: Size) -> Int {
  claim 0 <= result <= 1_000_000 * all.count_of(ad)

  range_list(all.start_of(ad), all.end_of(ad)).sum(at => @worth(all, at))
}

pub spec fn Page.worth(self, all: Keywords, at: Int) -> Int {
  claim 0 <= result <= 1_000_000

  @weight_of(all.id_at(at)) * all.weight_at(at)
}

pub spec fn Page.weight_of(self, keyword: Id) -> Int {
  claim 0 <= result <= 1000

  if @positions.get(keyword) is some(page_keyword) { @keywords[page_keyword].weight } else { 0 }
}

// What the keyword at this position adds to its ad's score, or none if the page doesn't have it.
pub inline fn Page.match_at(self, all: Keywords, at: Size) -> Match? {
  claim if result is some(share) { @is_match(all, at, share) } else { @worth(all, at) == 0 }

  if @bucket_weights[bucket_of(all.sketches[at])] == 0 { return none }
  keyword = all.at(at)
  page_keyword = try @positions.get(keyword.id)
  Match {
    page_keyword,
    rank: keyword.rank,
    points: @keywords[page_keyword].weight * all.weights[keyword.rank],
  }
}

pub spec fn Page.is_match(self, all: Keywords, at: Int, share: Match) -> Bool {
  share.page_keyword < @keywords.size
    and @keywords[share.page_keyword].id == all.id_at(at)
    and share.points == @worth(all, at)
    and share.points > 0
}

pub fn Page.score(self, all: Keywords, ad: Size) -> Int {
  claim result == @relevance(all, ad) and ad < all.ad_count()
  claim Page.match_at.calls.size == all.cost_of(ad)

  start = all.start(ad)
  var score = 0
  for at in start..start + all.count(ad) {
    if @match_at(all, at) is some(share) { score += share.points }
  }

  score
}

// The keywords behind an ad's score, with the largest share first.
pub fn Page.explain(self, all: Keywords, ad: Size) -> List<Match> {
  claim result.sum(share => share.points) == @relevance(all, ad)
  claim every share in result {
    any at in all.start_of(ad)..all.end_of(ad) { @is_match(all, at, share) }
  }

  claim if all.has_no_repeat(ad) { has_no_keyword_twice(result) }

  start = all.start(ad)
  var matches = List<Match>()
  for at in start..start + all.count(ad) {
    invariant matches.sum(share => share.points)
      == range_list(start, at).sum(earlier => @worth(all, earlier))
    invariant every share in matches {
      any earlier in start..at { @is_match(all, earlier, share) }
    }

    invariant if all.has_no_repeat(ad) { has_no_keyword_twice(matches) }

    if @match_at(all, at) is some(share) { matches.push(share) }
  }

  matches.sort_by(share => -share.points)
  matches
}

pub spec fn has_no_keyword_twice(matches: [Match]) -> Bool {
  every later in 0..matches.size {
    every earlier in 0..later { matches[earlier].page_keyword != matches[later].page_keyword }
  }
}
