// The advertisers and their ads, as read from the operator's file.
import json
import ../entry {
  AdEntry, AdvertiserEntry, BadLine, Name, Problem, Weight, max_keywords_per_ad, max_phrase_words,
}
import ../phrase { Phrase, name_key }

// Each different phrase has a number, so that a search compares no text.
pub type KeywordId = u32

pub data Keyword { id: KeywordId, weight: Weight }
pub data Advertiser { name: Name, excluded: Set<Text> }  // by their bare spellings

// `advertiser` is a position in the catalog's list of them.
pub data Ad { id: Name, advertiser: Size, keywords: List<Keyword> }

pub type Catalog {
  pub readonly advertisers: List<Advertiser> = [],
  pub readonly ads: List<Ad> = [],  // in the file's order, which breaks ties
  pub readonly keyword_ids: Map<Phrase, KeywordId> = Map(),
  pub readonly all_excluded: Set<Text> = Set(),  // what any advertiser has excluded
  name_keys: Set<Text> = Set(),
}
  claim every advertiser in @advertisers {
    every bare in advertiser.excluded { @all_excluded.has(bare) }
  }

  claim every later, advertiser in @advertisers {
    @name_keys.has(name_key(advertiser.name)) and every earlier in 0..later {
      name_key(@advertisers[earlier].name) != name_key(advertiser.name)
    }
  }

  claim every _, id in @keyword_ids { id < @keyword_ids.size }
  claim every ad in @ads { ad.advertiser < @advertisers.size }
  claim every ad in @ads { is_keyword_list(ad.keywords, @keyword_ids.size) }

// Each keyword has a number that's in use, and none appears twice.
pub spec fn is_keyword_list(keywords: [Keyword], id_count: Int) -> Bool {
  keywords.size <= max_keywords_per_ad and every later in 0..keywords.size {
    keywords[later].id < id_count
      and every earlier in 0..later { keywords[earlier].id != keywords[later].id }
  }
}

pub fn empty() -> Catalog { Catalog {} }

// One bad line fails the whole file. An unknown field is bad too, since it may be a misspelled
// `excluded`.
pub fn parse(contents: [u8]) -> Catalog fails BadLine {
  var catalog = empty(), number = 0
  for line in contents.split('\n') {
    number += 1
    if line.trim().is_empty() { continue }
    entry = json.decode_strict<AdvertiserEntry>(line) catch e {
      fail BadLine { number, problem: :bad_json(e) }
    }

    catalog.add(entry) catch problem { fail BadLine { number, problem } }
  }

  catalog
}

pub fn Catalog.add(edit self, entry: AdvertiserEntry) fails Problem {
  key = name_key(entry.advertiser)
  if @name_keys.has(key) { fail :repeated_advertiser(entry.advertiser) }

  var excluded = Set<Text>()
  for text in entry.excluded {
    bare = bare_spelling(checked_phrase(text))
    if bare.is_empty() { fail :bad_phrase(text) }
    excluded.add(bare)
  }

  var ads = List<Ad>(), ad_ids = Set<Text>()
  for ad in entry.ads {
    if not ad_ids.add(ad.id) { fail :repeated_ad(ad.id) }
    keywords = number_keywords(edit @keyword_ids, ad)
    ads.push(Ad { id: ad.id, advertiser: @advertisers.size, keywords })
  }

  @all_excluded.add_all(excluded)
  @name_keys.add(key)
  @advertisers.push(Advertiser { name: entry.advertiser, excluded })
  @ads.append(ads)
}

// Two spellings of one phrase become one keyword, with the greater weight.
fn number_keywords(edit ids: Map<Phrase, KeywordId>, ad: AdEntry) -> List<Keyword> fails Problem {
  if ad.keywords.size > max_keywords_per_ad { fail :too_many_keywords(ad.id) }

  var keywords = List<Keyword>()
  for text, weight in ad.keywords {
    next_id = KeywordId(ids.size)
    id = ids.get_or_insert(checked_phrase(text), next_id)
    match keywords.find_where(keyword => keyword.id == id) {
      some(at) => keywords[at].weight = max(keywords[at].weight, weight)
      none => keywords.push(Keyword { id, weight })
    }
  }

  keywords
}

// The words with their accents dropped, and nothing between them.
pub fn bare_spelling(words: [Text]) -> Text {
  words.map(word => phrase.without_accents(word)).join("")
}

fn checked_phrase(text: Str) -> Phrase fails Problem {
  claim if succeeds { 1 <= result.size <= max_phrase_words }

  words = phrase.words_of(text)
  if not 1 <= words.size <= max_phrase_words { fail :bad_phrase(text) }
  words
}
