// A request's terms in the catalog's numbering, and what they make each ad worth.
import ./catalog { Ad, Catalog, Keyword, KeywordId, Weight }
import ./phrase

// A term of weight 0 adds to no score.
pub type PageWeight = Int where 0 <= it <= 1000

// `text` is spelled as it was in the request.
pub data Term { text: Text, keyword: KeywordId, weight: Weight }

// One term's share of a score.
pub data Match { term: Text, points: Int }

pub type Page {
  pub readonly terms: List<Term> = [],                   // only those that can add to a score
  pub readonly positions: Map<KeywordId, Size> = Map(),  // where each keyword is in `terms`
}
  claim every keyword, at in @positions { at < @terms.size and @terms[at].keyword == keyword }
  claim every at, term in @terms { @positions.get(term.keyword) == at }

pub fn new(catalog: Catalog, terms: Map<Text, PageWeight>) -> Page {
  var page = Page {}
  for text, page_weight in terms {
    words = phrase.words_of(text)
    if catalog.keyword_ids.get(words) is some(keyword) and Weight.of(page_weight) is some(weight) {
      page.add_term(Term { text, keyword, weight })
    }
  }

  page
}

// Of two spellings of one phrase, only the heavier counts, or else the first.
fn Page.add_term(edit self, take term: Term) {
  match @positions.get(term.keyword) {
    some(at) => if term.weight > @terms[at].weight { @terms[at] = term }
    none => {
      @positions[term.keyword] = @terms.size
      @terms.push(term)
    }
  }
}

pub fn Page.points(self, keyword: Keyword) -> Int {
  at = @positions.get(keyword.id) else return 0
  @terms[at].weight * keyword.weight
}

pub fn Page.score(self, ad: Ad) -> Int { ad.keywords.sum(keyword => @points(keyword)) }

// The terms behind an ad's score, with the largest share first.
pub fn Page.explain(self, ad: Ad) -> List<Match> {
  claim result.sum(share => share.points) == @score(ad)

  var matches = List<Match>()
  for keyword in ad.keywords {
    at = @positions.get(keyword.id) else continue
    matches.push(Match { term: @terms[at].text, points: @points(keyword) })
  }

  matches.sort_by(share => -share.points)
  matches
}
