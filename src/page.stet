// A request's terms in the catalog's numbering, and what they make each ad worth.
import ./catalog { Catalog }
import ./dictionary { Id, absent }
import ./entry { Weight }
import ./keywords { Keyword, Keywords, bucket_count, bucket_of }
import ./protocol { PageWeight }
import ./spelling { Span }
import ./vocabulary { Vocabulary }

// `position` says which of the request's terms this is.
pub data Term { position: Size, keyword: Id, weight: Weight }

// One term's share of a score. `term` is a position in the page's terms.
pub data Match { term: Size, rank: Size, points: Int }

pub type Page {
  pub readonly terms: List<Term> = [],  // only those that can add to a score
  pub readonly topics: List<Id> = [],   // the phrases on the page that someone has excluded
  // The weight of the heaviest term in each bucket, or 0.
  pub readonly bucket_weights: List<u32> = List.filled(bucket_count, u32(0)),
  positions: Map<Id, Size> = Map(),  // where each keyword is in `terms`
}
  claim every keyword, at in @positions { at < @terms.size and @terms[at].keyword == keyword }
  claim @bucket_weights.size == bucket_count
  claim every term in @terms { @bucket_weights[term.keyword % bucket_count] >= term.weight }

pub fn new(vocabulary: Vocabulary, terms: Map<Text, PageWeight>) -> Page {
  var text = spelling.blank(), ids = List.filled(terms.size, absent)
  spans = terms.map((written, _) => spelling.add(edit text, written))
  vocabulary.keywords.find_all(text, spans, edit ids)

  var page = Page { topics: topics_in(vocabulary, text, spans) }
  page.positions.reserve(terms.size)
  for position, keyword in ids {
    if keyword != absent and Weight.of(terms.value_at(position)) is some(weight) {
      page.add_term(Term { position, keyword, weight })
    }
  }

  page
}

// An excluded phrase counts wherever it stands in a term, so this tries each run of its words.
fn topics_in(vocabulary: Vocabulary, text: [u8], terms: [Span]) -> List<Id> {
  var runs = List<Span>(), word_starts = List<Size>()
  for term in terms {
    word_starts.clear()
    var start = term.start
    while start < term.end {
      end = start + text[start..term.end].find_or_end(' ')
      word_starts.push(start)
      for first in word_starts.last_items(vocabulary.longest_topic) {
        runs.push(spelling.span(text, first, end))
      }

      start = end + 1
    }
  }

  var topics = List.filled(runs.size, absent)
  vocabulary.topics.find_all(text, runs, edit topics)
  topics.retain(topic => topic != absent)
  topics.sort()
  topics.dedup()
  topics
}

// Of two spellings of one phrase, only the heavier counts, or else the first.
fn Page.add_term(edit self, term: Term) {
  edit heaviest = @bucket_weights[term.keyword % bucket_count]
  heaviest = max(heaviest, u32(term.weight))
  at = @positions.get_or_insert(term.keyword, @terms.size)
  if at == @terms.size {
    @terms.push(term)
  } else if term.weight > @terms[at].weight {
    @terms[at] = term
  }
}

pub fn Page.is_excluded_by(self, catalog: Catalog, advertiser: Size) -> Bool {
  @topics.any(topic => catalog.excludes(advertiser, topic))
}

// What a score means: the total, over an ad's keywords, of its weight times the page's.
pub spec fn Page.relevance(self, all: Keywords, ad: Size) -> Int {
  range_list(all.start(ad), all.start(ad) + all.count(ad)).sum(at => @worth(all, all.at(at)))
}

spec fn Page.worth(self, all: Keywords, keyword: Keyword) -> Int {
  if @positions.get(keyword.id) is some(at) {
    @terms[at].weight * all.weights[keyword.rank]
  } else {
    0
  }
}

// Calls `found` for each of an ad's keywords that the page has, in the ad's order.
pub inline fn Page.each_match(self, all: Keywords, ad: Size, found: fn(Match)) {
  start = all.start(ad)
  for at in start..start + all.count(ad) {
    if @bucket_weights[bucket_of(all.sketches[at])] == 0 { continue }
    keyword = all.at(at)
    term = @positions.get(keyword.id) else continue
    points = @terms[term].weight * all.weights[keyword.rank]
    found(Match { term, rank: keyword.rank, points })
  }
}

pub fn Page.score(self, all: Keywords, ad: Size) -> Int {
  tested claim result == @relevance(all, ad)

  var score = 0
  @each_match(all, ad, share => { score += share.points })
  score
}

// The terms behind an ad's score, with the largest share first.
pub fn Page.explain(self, all: Keywords, ad: Size) -> List<Match> {
  tested claim result.sum(share => share.points) == @relevance(all, ad)

  var matches = List<Match>()
  @each_match(all, ad, share => matches.push(share))
  matches.sort_by(share => -share.points)
  matches
}
