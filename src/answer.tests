// Compares replies with a model that scores every ad, and that shares no code with the server.
import random
import unicode
import ./characters { having }
import ./entry as entries { AdEntry, AdvertiserEntry }
import ./index as indexes
import ./loading
import ./phrase
import ./protocol { House, Passage }

data Case { advertisers: List<AdvertiserEntry>, request: Request }

// With so few words and weights, most cases have ties, shared keywords and exclusions.
fn some_phrase(edit rng: random.Rng, max_words: Int) -> Text {
  List.filled_by(1 + rng.below(max_words), _ => ["a", "b", "c", "ab", "á"][rng.below(5)]).join(" ")
}

// These two are only for what `some_phrase` makes.
fn bare(words: Str) -> Text { words.replace("á", "a").replace(" ", "") }

fn bare_runs(term: Str) -> List<Text> {
  words = term.split(' ').list()
  var runs = List<Text>()
  for start in 0..words.size {
    for end in start + 1..=words.size { runs.push(bare(words[start..end].join(" "))) }
  }

  runs
}

fn some_case(seed: u64) -> Case {
  var rng = random.new(seed), advertisers = List<AdvertiserEntry>()
  heaviest = [1, 3, 1000][rng.below(3)]
  for number in 0..rng.below(15) {
    var ads = List<AdEntry>()
    for id in 0..rng.below(5) {
      var ad = AdEntry { id: "{id}", keywords: Map() }
      for _ in 0..rng.below(6) {
        ad.keywords.put(some_phrase(edit rng, 2), 1 + rng.below(heaviest))
      }

      ads.push(ad)
    }

    excluded = List.filled_by(rng.below(2), _ => some_phrase(edit rng, 3))
    advertisers.push(AdvertiserEntry { advertiser: "{number}", excluded, ads })
  }

  var request = Request { id: none, terms: Map(), count: 1 + rng.below(4), allowance: none }
  for _ in 0..rng.below(10) {
    request.terms.put(some_phrase(edit rng, 3), rng.below(heaviest + 1))
  }

  Case { advertisers, request }
}

// Every other one has no terms.
fn some_case_with_passages(seed: u64) -> Case {
  var case = some_case(seed), rng = random.new(~seed)
  heaviest = [2, 9, 1000][rng.below(3)]
  if rng.below(2) == 0 { case.request.terms.clear() }
  case.request.passages = List.filled_by(rng.below(7), _ => {
    Passage { text: some_phrase(edit rng, 8), weight: rng.below(heaviest + 1) }
  })

  case
}

fn index_of(advertisers: [AdvertiserEntry]) -> Index {
  indexes.new(loading.parse(advertisers.map(entry => json.encode(entry)).join("\n"), 1))
}

// A catalog of one ad, whose keywords all have this weight.
fn index_of_one_ad(keywords: [Text], weight: entries.Weight = 1, excluded: [Text] = []) -> Index {
  ad = AdEntry { id: "a", keywords: Map.of(keywords, keyword => (keyword, weight)) }
  index_of([AdvertiserEntry { advertiser: "x", excluded, ads: [ad] }])
}

fn Case.index(self) -> Index { index_of(@advertisers) }

// This too is only for what `some_phrase` makes.
fn Case.weight_of(self, keyword: Str) -> Int {
  var weights = List<Int>()
  for passage in @request.passages else [] {
    padded = " {passage.text} ".bytes
    for at in 0..padded.size {
      if padded[at..].starts_with(" {keyword} ") { weights.push(passage.weight) }
    }
  }

  in_passages = min(weights.sorted_by(weight => -weight).first_items(3).sum(), 1000)
  max(in_passages, @request.terms.get(keyword) else 0)
}

// Every ad that may be shown on the page, in the catalog's order.
fn Case.allowed_ads(self) -> List<ListedAd> {
  var allowed = List<ListedAd>()
  texts = @request.terms.keys() + (@request.passages else []).map(passage => passage.text)
  runs = texts.flat_map(text => bare_runs(text))
  for entry in @advertisers {
    if entry.excluded.any(words => runs.has(bare(words))) { continue }
    for ad in entry.ads {
      var terms = Map<Text, Int>()
      for keyword, weight in ad.keywords {
        if @weight_of(keyword) > 0 { terms[keyword] = weight * @weight_of(keyword) }
      }

      score = terms.values().sum()
      allowed.push(ListedAd { advertiser: entry.advertiser, ad: ad.id, score, terms })
    }
  }

  allowed
}

fn Case.eligible_ads(self) -> List<ListedAd> { @allowed_ads().filter(ad => ad.score > 0) }

fn Case.best_ads(self) -> List<ListedAd> {
  var best = List<ListedAd>()
  for ad in @eligible_ads().sorted_by(ad => -ad.score) {
    is_new_advertiser = best.all(other => other.advertiser != ad.advertiser)
    if is_new_advertiser and best.size < @request.count { best.push(ad) }
  }

  best
}

fn ask(index: Index, request: Request) -> Reply {
  reply = reply_to(index, 1_000_000, json.encode(request)) else panic("a request gets a reply")
  json.decode<Reply>(reply)
}

fn ask_unhurried(index: Index, request: Request) -> Listing {
  :complete(listing) = ask(index, request) else panic("the search didn't finish")
  listing
}

test "a complete reply is what scoring every ad gives" {
  case = some_case(u64(each(0..1000)))
  expect ask_unhurried(case.index(), case.request).ads == case.best_ads()
}

test "a complete reply to a request with passages is what scoring every ad gives" {
  case = some_case_with_passages(u64(each(0..1000)))
  expect ask_unhurried(case.index(), case.request).ads == case.best_ads()
}

test "wherever a search is cut short, it says so and lists only what may be shown" {
  seed = u64(each(0..300))
  case = if each(false, true) { some_case_with_passages(seed) } else { some_case(seed) }
  index = case.index()
  eligible = case.eligible_ads()
  unhurried = ask_unhurried(index, case.request)
  expect ask(index, Request { ..case.request, allowance: unhurried.steps }) == :complete(unhurried)

  var earlier = List<ListedAd>()
  for allowance in 0..unhurried.steps {
    :best_so_far(listing) = ask(index, Request { ..case.request, allowance })
      else panic("the reply isn't marked as the best so far")
    expect listing.steps <= allowance and listing.ads.size <= case.request.count
    expect listing.ads.all(ad => eligible.has(ad))
    expect Set.of(listing.ads.map(ad => ad.advertiser)).size == listing.ads.size
    expect listing.ads.map(ad => -ad.score).is_sorted()

    // More work never makes the list worse.
    for at, ad in earlier { expect listing.ads[at].score >= ad.score }
    earlier = listing.ads
  }
}

// What a listing becomes if its request names this house ad.
fn Case.filled(self, take listing: Listing, house: House) -> Listing {
  if listing.ads.size < @request.count
      and listing.ads.all(ad => ad.advertiser != house.advertiser) {
    for ad in @allowed_ads() {
      if ad.advertiser == house.advertiser and ad.ad == house.ad {
        listing.ads.push(ListedAd { ..ad, house: true })
      }
    }
  }

  listing
}

test "any ad can be the house ad, at any allowance, and it changes nothing else" {
  seed = u64(each(0..150))
  case = if each(false, true) { some_case_with_passages(seed) } else { some_case(seed) }
  index = case.index()
  steps = ask_unhurried(index, case.request).steps
  houses = case.advertisers.flat_map(entry => {
    entry.ads.map(ad => House { advertiser: entry.advertiser, ad: ad.id })
  })

  for allowance in [0, steps / 4, steps / 2, steps] {
    request = Request { ..case.request, allowance }
    without = ask(index, request)
    for house in houses {
      expect ask(index, Request { ..request, house }) == match without {
        :complete(listing) => Reply.complete(case.filled(listing, house))
        :best_so_far(listing) => :best_so_far(case.filled(listing, house))
        :refused(_) => panic("the request was refused")
      }
    }
  }
}

// Each of these parts words as a space does.
const signs: List<Str> = [
  " ",
  "·",
  "⚠️",
  "ℹ",
  "ℹ\u{fe0f}",
  "ㆍ",
  "\u{119e}",
  "ㅣ",
  "\u{ffdc}",
  "ㅡ",
  "\u{ffda}",
]

// Writes what `some_phrase` made in another way. Each b becomes a 2, which may be lowered. Each c
// becomes a 3, which as a keycap needs nothing to part it from its neighbors.
fn with_signs(edit rng: random.Rng, plain: Str) -> Text {
  keycap = ["3\u{20e3}", "3\u{fe0f}\u{20e3}", " 3 "][rng.below(3)]
  var text = ""
  for c in " {plain} ".replace(" c ", keycap).replace("c", "3").chars {
    match c {
      ' ' => text.add(signs[rng.below(signs.size)])
      'b' => text.add(["2", "₂"][rng.below(2)])
      else => text.push_char(c)
    }
  }

  text
}

// Each keyword, exclusion, term and passage is written in a way of its own.
fn Case.with_signs(take self, seed: u64) -> Case {
  var rng = random.new(seed)
  for edit entry in @advertisers {
    for edit excluded in entry.excluded { excluded = with_signs(edit rng, excluded) }
    for edit ad in entry.ads {
      ad.keywords = Map.of(ad.keywords.entry_list(), it => (with_signs(edit rng, it.key), it.value))
    }
  }

  @request.terms =
    Map.of(@request.terms.entry_list(), it => (with_signs(edit rng, it.key), it.value))
  if edit @request.passages is some(passages) {
    for edit passage in passages { passage.text = with_signs(edit rng, passage.text) }
  }

  self
}

// A reply spells its terms as the request did, so this leaves them out.
fn without_terms(take reply: Reply) -> Reply {
  if edit reply is :complete(listing) | :best_so_far(listing) {
    for edit ad in listing.ads { ad.terms.clear() }
  }

  reply
}

test "the signs that a phrase is written with change no list, even if hurried or with a house ad" {
  seed = u64(each(0..200))
  plain = some_case_with_passages(seed)
  signed = plain.with_signs(seed)
  (plain_index, signed_index) = (plain.index(), signed.index())
  listing = ask_unhurried(signed_index, signed.request)
  expect listing.ads.map(ad => (ad.advertiser, ad.ad, ad.score))
    == plain.best_ads().map(ad => (ad.advertiser, ad.ad, ad.score))

  for entry in plain.advertisers {
    house = entry.ads.first().map(ad => House { advertiser: entry.advertiser, ad: ad.id })
    for allowance in [0, listing.steps / 2, listing.steps] {
      expect without_terms(ask(signed_index, Request { ..signed.request, allowance, house }))
        == without_terms(ask(plain_index, Request { ..plain.request, allowance, house }))
    }
  }
}

// A thousand advertisers each have one ad for tea.
fn tea_shops(weight_of: fn(Int) -> Int) -> Index {
  var catalog = List<AdvertiserEntry>()
  for number in 0..1000 {
    ad = AdEntry { id: "tea", keywords: Map.of_pairs([("tea", weight_of(number))]) }
    catalog.push(AdvertiserEntry { advertiser: "{number}", ads: [ad] })
  }

  index_of(catalog)
}

test "ads that can't win are skipped, even if they tie with the winners" {
  request = protocol.read_request(`{"terms":{"tea":1}}`)
  rising = ask_unhurried(tea_shops(number => number + 1), request)
  expect rising.ads.map(ad => ad.advertiser) == ["999", "998", "997"] and rising.steps == 6

  level = ask_unhurried(tea_shops(_ => 7), request)
  expect level.ads.map(ad => ad.advertiser) == ["0", "1", "2"] and level.steps == 6
}

// Each of ten ads repeats all of a request's terms, and so its characters mustn't grow on the way.
test "the largest reply fits in a datagram" {
  filler = each("", "\u{7f}", "\u{2028}", "<", "/", "\"", "\u{1}")
  var request = Request { id: none, terms: Map(), count: 10, allowance: none }
  var keywords = Map<Text, entries.Weight>(), size = json.encode(request).size - 1
  for number in 0..1000 {
    term = number.to_radix(36, 1) + filler.repeat(30)
    size += json.quote(term).size + ":9,".size
    if size > 4096 { break }
    request.terms[term] = 9
    keywords[term] = 1000
  }

  var catalog = List<AdvertiserEntry>()
  for number in 0..10 {
    name = "{number}".pad_end(64, '"')
    catalog.push(AdvertiserEntry { advertiser: name, ads: [AdEntry { id: name, keywords }] })
  }

  listing = ask_unhurried(index_of(catalog), request)
  expect listing.ads.size == 10 and listing.ads[9].terms.size == keywords.size
  expect json.encode(Reply.complete(listing)).size <= 65_507
}

test "a term is never longer in a reply than a request could spell it" {
  c = each("\u{7f}", "\u{85}", "\u{2028}", "\u{feff}", "\u{1f600}", "<", "&", "/", "'")
  expect json.quote(c) == "\"{c}\""
  expect json.quote("\n\t\r\u{8}\u{c}") == `"\n\t\r\b\f"`
}

// How an ad is listed if its keywords are the request's terms, and each has a weight of 1.
fn shown_for(terms: [(Text, protocol.PageWeight)], passages: List<Passage>?) -> ListedAd {
  index = index_of_one_ad(terms.map(term => term.0))
  request = Request { id: none, terms: Map.of_pairs(terms), passages, allowance: none }
  ask_unhurried(index, request).ads[0]
}

test "with passages, an ad's terms have up to 4,096 bytes as they're sent" {
  filler = each("", "é", "\"", "\n", "\u{1}")
  start = "b" + filler.repeat(100)
  fitting = start + "b".repeat(4096 - `{"a":1000,:70}`.size - json.quote(start).size)
  full = shown_for([(fitting, 70), ("a", 1000)], some([]))
  expect json.encode(full.terms).size == 4096 and full.other is none

  over = shown_for([(fitting + "b", 70), ("a", 1000)], some([]))
  expect over.terms == Map.of_pairs([("a", 1000)]) and over.other == 70
}

test "terms stop at the first that doesn't fit, even if a later one would" {
  long = "b".repeat(5000)
  second = shown_for([("c", 1), (long, 20), ("a", 300)], some([]))
  expect second.terms == Map.of_pairs([("a", 300)]) and second.other == 21

  first = shown_for([("c", 1), (long, 20)], some([]))
  expect first.terms.is_empty() and first.other == 21
}

test "without passages, no term is left out" {
  keywords = List.filled_by(400, n => "k{n}")
  index = index_of_one_ad(keywords, weight: 1000)
  request = Request { id: none, terms: Map.of(keywords, it => (it, 9)), allowance: none }
  ad = ask_unhurried(index, request).ads[0]
  expect ad.terms.size == 400 and json.encode(ad.terms).size > 4096 and ad.other is none
}

test "the largest reply to a request with passages fits in a datagram" {
  ending = each("", "é", "ﷺ")
  words = List.filled_by(1000, n => "{n}{ending}")
  keywords: Map<Text, entries.Weight> = Map.of(words, word => (word, 1000))
  catalog = List.filled_by(10, number => {
    name = "{number}".pad_end(64, '"')
    AdvertiserEntry { advertiser: name, ads: [AdEntry { id: name, keywords }] }
  })

  passages: List<Passage> = [Passage { text: words.join(" "), weight: 1000 }]
  request = Request { id: "\u{1}".repeat(64), passages, count: 10, allowance: none }
  listing = ask_unhurried(index_of(catalog), request)
  expect listing.ads.size == 10 and json.encode(Reply.complete(listing)).size <= 65_507
  for ad in listing.ads {
    expect 4000 < json.encode(ad.terms).size <= 4096
    expect ad.score == 1_000_000_000 and ad.other == ad.score - ad.terms.values().sum()
  }

  // A house ad's terms have the same limit.
  house = House { advertiser: catalog[0].advertiser, ad: catalog[0].ads[0].id }
  expect ask(index_of(catalog), Request { ..request, house, allowance: 0 })
    == :best_so_far(Listing {
      id: request.id,
      ads: [ListedAd { ..listing.ads[0], house: true }],
      steps: 0,
    })
}

// How an ad with these keywords, each of weight 1, is listed on a page with one passage.
fn shown_on(
  text: Str,
  keywords: [Text],
  terms: Map<Text, protocol.PageWeight> = Map(),
) -> ListedAd {
  index = index_of_one_ad(keywords)
  passages: List<Passage> = [Passage { text, weight: 1 }]
  ask_unhurried(index, Request { id: none, terms, passages, allowance: none }).ads[0]
}

test "the longest keyword counts once, wherever it stands in a long passage" {
  longest = List.filled_by(32, i => "w{i}").join(" ")
  text = "{"x".repeat(each(0, 1) * 850 + each(0..200))} {longest}{each("", " again")}"
  expect shown_on(text, [longest]).terms == Map.of_pairs([(longest, 1)])
}

test "a keyword earns inside a longer word in a script without spaces" {
  expect shown_on("東京都", ["京都"]).score == 1
}

test "an ad's terms never have one name twice, and still add up" {
  (one_dot, two_dots) = ("i\u{307}", "i\u{307}\u{307}")
  ad = shown_on(two_dots, ["i", two_dots], Map.of_pairs([(one_dot, 5)]))
  expect ad.score == 6 and ad.terms == Map.of_pairs([(one_dot, 5)]) and ad.other == 1
}

// Whether an ad that would win is left off a page that also has these texts. It has to make no
// difference whether they're terms or passages.
fn is_left_off(excluded: Str, texts: [Text]) -> Bool {
  index = index_of_one_ad(["tea"], excluded: [excluded])
  var request = Request { id: none, terms: Map.of(texts, term => (term, 0)), allowance: none }
  request.terms["tea"] = 1
  is_barred = ask_unhurried(index, request).ads.is_empty()

  request.terms = Map.of_pairs([("tea", 1)])
  request.passages = texts.map(text => Passage { text, weight: 0 })
  expect ask_unhurried(index, request).ads.is_empty() == is_barred
  is_barred
}

test is_left_off {
  "plane crash", ["plane crash"]                   => true
  "Plane Crash", ["a fatal PLANE-CRASH today"]     => true
  "plane crash", ["", "?", "plane plane  crash!"]  => true
  "plane crash", ["ｐｌａｎｅ cra\u{ad}sh"]        => true
  "ｐｌａｎｅ", ["plane"]                          => true
  "straße", ["STRASSE"]                            => true
  "事故", ["交通事故現場"]                         => true
  "タクシー", ["タクシー3台が衝突"]                => true
  "SNS", ["ユーザーSNS"]                           => true
  "yangın", ["İSTANBUL'DA YANGIN"]                 => true
  "intihar", ["İntihar"]                           => true
  "crash", ["delay=\u{338}crash"]                  => true
  "crash", ["☺\u{301}crash"]                       => true
  "tea", []                                        => true
  "plane crash", ["plane", "crash"]                => false
  "plane crash", ["crash plane", "plane to crash"] => false
  "war", ["software", "warm", ""]                  => false
  "sex", ["the mayor's ex-wife"]                   => true
  "حرب", ["الحرب"]                                 => false
  "covid-19", ["covid-١٩"]                         => false
}

test "the longest excluded phrase is found anywhere in a longer term" {
  longest = List.filled_by(32, i => "w{i}").join(" ")
  expect is_left_off(longest, [each("", "and then ") + longest + each("", " again")])
}

// Each bit of `breaks` puts a break after one of the letters.
fn broken_up(letters: Str, breaks: u8, gap: Str) -> Text {
  var text = ""
  for at, letter in letters.char_list() {
    text.push_char(letter)
    if (breaks >> at) & 1 == 1 { text.add(gap) }
  }

  text
}

test "it doesn't matter where an exclusion or a page breaks its words" (ours: u8, theirs: u8) {
  letters = each("covid19", "décès", "πόλεμος", "교통사고", "sns事故")
  excluded = broken_up(letters, ours, " ")
  written = broken_up(letters, theirs, each(" ", "-", "\u{200b}"))
  expect is_left_off(excluded, ["the {written} news"])
  expect not is_left_off(excluded, ["x{written}"]) and not is_left_off("{excluded}x", [written])
}

fn is_accent(c: Char) -> Bool {
  c is '\u{300}'..='\u{36f}' | '\u{64b}'..='\u{65f}' | '\u{640}'
}

// The words have always had a Greek letter in place of this mark.
const iota_below = '\u{345}'

test "an accent makes no difference to an exclusion, and any other mark does" {
  for mark in having("Mn").keys() + having("Mc").keys() + ['\u{640}'] {
    if mark == iota_below or unicode.is_default_ignorable(mark) { continue }
    marked = "x{mark}x"
    expect (mark, is_left_off("xx", [marked])) == (mark, is_accent(mark))
    expect (mark, is_left_off(marked, ["xx"])) == (mark, is_accent(mark))
  }
}

test "an accent that's part of a letter makes no difference to an exclusion" {
  for letter in having("L") {
    parts = unicode.nfd("{letter}").char_list()
    if not parts.any(c => is_accent(c)) or parts.has(iota_below) { continue }
    plain = parts.filter(c => not is_accent(c)).map(c => "{c}").join("")
    expect is_left_off("x{letter}", ["x{plain}"]) and is_left_off("x{plain}", ["x{letter}"])
  }
}

test "an exclusion is found in up to 32 words, even if some are only stretches" {
  count = each(1, 31, 32, 33)
  expect is_left_off("a".repeat(count), ["b {"a ".repeat(count)}b"]) == (count <= 32)
  expect is_left_off("a b", ["a {"\u{640} ".repeat(count - 1)}b"]) == (count < 32)
}

test "an exclusion that stands in a term word for word always bars the page" (
  before: Text,
  excluded: Text,
  after: Text,
) {
  words = phrase.words_of(excluded)
  term = "{before.last_bytes(100)} {excluded} {after.first_bytes(100)}"

  // A catalog or a request would be refused for these.
  if words.size > 32 or words.all(word => word.chars.all(c => is_accent(c))) { return }
  if json.quote(term).size > 4000 { return }
  expect is_left_off(excluded, [term])
}
