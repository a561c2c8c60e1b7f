// A request's terms in the catalog's numbering, and what they make each ad worth.
import ./catalog { Catalog }
import ./dictionary { Id, absent }
import ./entry { Weight }
import ./keywords { Keywords, bucket_count, bucket_of }
import ./protocol { PageWeight }
import ./spelling { Span }
import ./vocabulary { Vocabulary }

// `position` says which of the request's terms this is.
pub data Term { position: Size, keyword: Id, weight: Weight }

// One term's share of a score. `term` is a position in the page's terms.
pub data Match { term: Size, rank: Size, points: Int }

pub type Page {
  pub readonly terms: List<Term> = [],  // only those that can add to a score
  pub readonly topics: List<Id> = [],   // the phrases on the page that someone has excluded
  // The weight of the heaviest term in each bucket, or 0.
  pub readonly bucket_weights: List<u32> = List.filled(bucket_count, u32(0)),
  positions: Map<Id, Size> = Map(),  // where each keyword is in `terms`
}
  claim every keyword, at in @positions { at < @terms.size and @terms[at].keyword == keyword }
  claim every at, term in @terms { @positions.get(term.keyword) == at }
  claim @bucket_weights.size == bucket_count and every weight in @bucket_weights { weight <= 1000 }
  claim every term in @terms { @bucket_weights[term.keyword % bucket_count] >= term.weight }

pub fn new(vocabulary: Vocabulary, terms: Map<Text, PageWeight>) -> Page {
  var text = spelling.blank(), ids = List.filled(terms.size, absent)
  spans = terms.map((written, _) => spelling.add(edit text, written))
  vocabulary.keywords.find_all(text, spans, edit ids)

  var page = Page { topics: topics_in(vocabulary, text, spans) }
  page.positions.reserve(terms.size)
  for position, keyword in ids {
    if keyword != absent and Weight.of(terms.value_at(position)) is some(weight) {
      page.add_term(Term { position, keyword, weight })
    }
  }

  page
}

// An excluded phrase counts wherever it stands in a term, so this tries each run of its words.
fn topics_in(vocabulary: Vocabulary, text: [u8], terms: [Span]) -> List<Id> {
  var runs = List<Span>(), word_starts = List<Size>()
  for term in terms {
    word_starts.clear()
    var start = term.start
    while start < term.end {
      end = start + text[start..term.end].find_or_end(' ')
      word_starts.push(start)
      for first in word_starts.last_items(vocabulary.longest_topic) {
        runs.push(spelling.span(text, first, end))
      }

      start = end + 1
    }
  }

  var topics = List.filled(runs.size, absent)
  vocabulary.topics.find_all(text, runs, edit topics)
  topics.retain(topic => topic != absent)
  topics.sort()
  topics.dedup()
  topics
}

// Of two spellings of one phrase, only the heavier counts, or else the first.
fn Page.add_term(edit self, term: Term) {
  edit heaviest = @bucket_weights[term.keyword % bucket_count]
  heaviest = max(heaviest, u32(term.weight))
  at = @positions.get_or_insert(term.keyword, @terms.size)
  if at == @terms.size {
    @terms.push(term)
  } else if term.weight > @terms[at].weight {
    @terms[at] = term
  }
}

pub fn Page.is_excluded_by(self, catalog: Catalog, advertiser: Size) -> Bool {
  claim result == any topic in @topics { catalog.has_excluded(advertiser, topic) }

  @topics.any(topic => catalog.excludes(advertiser, topic))
}

// What a score means: the total, over an ad's keywords, of its weight times the page's.
pub spec fn Page.relevance(self, all: Keywords, ad: Size) -> Int {
  claim 0 <= result <= 1_000_000 * all.count_of(ad)

  range_list(all.start_of(ad), all.end_of(ad)).sum(at => @worth(all, at))
}

pub spec fn Page.worth(self, all: Keywords, at: Int) -> Int {
  claim 0 <= result <= 1_000_000

  @weight_of(all.id_at(at)) * all.weight_at(at)
}

pub spec fn Page.weight_of(self, keyword: Id) -> Int {
  claim 0 <= result <= 1000

  if @positions.get(keyword) is some(term) { @terms[term].weight } else { 0 }
}

// What the keyword at this position adds to its ad's score, or none if the page doesn't have it.
pub inline fn Page.match_at(self, all: Keywords, at: Size) -> Match? {
  claim if result is some(share) { @is_match(all, at, share) } else { @worth(all, at) == 0 }

  if @bucket_weights[bucket_of(all.sketches[at])] == 0 { return none }
  keyword = all.at(at)
  term = try @positions.get(keyword.id)
  Match { term, rank: keyword.rank, points: @terms[term].weight * all.weights[keyword.rank] }
}

pub spec fn Page.is_match(self, all: Keywords, at: Int, share: Match) -> Bool {
  share.term < @terms.size
    and @terms[share.term].keyword == all.id_at(at)
    and share.points == @worth(all, at)
    and share.points > 0
}

pub fn Page.score(self, all: Keywords, ad: Size) -> Int {
  claim result == @relevance(all, ad) and ad < all.ad_count()

  start = all.start(ad)
  var score = 0
  for at in start..start + all.count(ad) {
    invariant score == range_list(start, at).sum(earlier => @worth(all, earlier))

    if @match_at(all, at) is some(share) { score += share.points }
  }

  score
}

// The terms behind an ad's score, with the largest share first.
pub fn Page.explain(self, all: Keywords, ad: Size) -> List<Match> {
  claim result.sum(share => share.points) == @relevance(all, ad)
  claim every share in result {
    any at in all.start_of(ad)..all.end_of(ad) { @is_match(all, at, share) }
  }

  claim if all.has_no_repeat(ad) { has_no_term_twice(result) }

  start = all.start(ad)
  var matches = List<Match>()
  for at in start..start + all.count(ad) {
    invariant matches.sum(share => share.points)
      == range_list(start, at).sum(earlier => @worth(all, earlier))
    invariant every share in matches {
      any earlier in start..at { @is_match(all, earlier, share) }
    }

    invariant if all.has_no_repeat(ad) { has_no_term_twice(matches) }

    if @match_at(all, at) is some(share) { matches.push(share) }
  }

  matches.sort_by(share => -share.points)
  matches
}

pub spec fn has_no_term_twice(matches: [Match]) -> Bool {
  every later in 0..matches.size {
    every earlier in 0..later { matches[earlier].term != matches[later].term }
  }
}
