// Compares whole replies, steps included, with those of the plain search.
import json
import random
import ./answer
import ./entry { AdEntry, AdvertiserEntry }
import ./index as indexes
import ./loading
import ./plain/answer as plain_answer
import ./plain/catalog as plain_catalog
import ./plain/index as plain_index
import ./protocol { House, Passage, Reply, Request }
import ./samples

// One catalog, as the server has it and as the plain version does.
data Pair { fast: Index, plain: plain_index.Index }

// Fails only if the plain reader refuses the catalog.
fn pair_of(contents: [u8], seed: u64 = 1) -> Pair {
  plain = plain_index.new(plain_catalog.parse(contents))
  catalog = loading.parse(contents, seed) catch e { panic("a good catalog was refused: {e}") }
  Pair { fast: indexes.new(catalog), plain }
}

// Returns the reply.
fn Pair.expect_same_reply(self, allowance: Size, request: Str) -> Text? {
  expected = plain_answer.reply_to(@plain, allowance, request)
  expect answer.reply_to(@fast, allowance, request) == expected
  expected
}

// Few different weights make ties common, among both scores and urgencies.
data Shape { word_count: Int, weight_count: Int, weight_step: Int }

fn some_shape(edit rng: random.Rng) -> Shape {
  (weight_count, weight_step) = [(1, 1), (2, 500), (4, 1), (10, 100), (1000, 1)][rng.below(5)]
  Shape { word_count: [3, 12, 60, 200][rng.below(4)], weight_count, weight_step }
}

fn Shape.word(self, edit rng: random.Rng) -> Text { "w{rng.below(1 + rng.below(@word_count))}" }

fn Shape.weighted_words(self, edit rng: random.Rng, most: Int) -> Map<Text, Int> {
  var words = Map<Text, Int>()
  for _ in 0..rng.below(most + 1) {
    words.put(@word(edit rng), @weight_step * (1 + rng.below(@weight_count)))
  }

  words
}

fn Shape.catalog(self, edit rng: random.Rng) -> Text {
  most_ads = [1, 5, 40][rng.below(3)]
  most_keywords = [2, 6, 40][rng.below(3)]
  lines = List.filled_by(1 + rng.below(400 / most_ads), number => {
    ads = List.filled_by(rng.below(most_ads + 1), id => {
      var ad = AdEntry { id: "{id}", keywords: Map() }
      for word, weight in @weighted_words(edit rng, most_keywords) { ad.keywords[word] = weight }
      ad
    })

    excluded = List.filled_by(rng.below(3), _ => "topic {rng.below(8)}")
    json.encode(AdvertiserEntry { advertiser: "{number}", excluded, ads })
  })

  lines.join("\n")
}

fn Shape.request(self, edit rng: random.Rng) -> Request {
  var request = Request { id: none, terms: Map(), count: 1 + rng.below(10), allowance: none }
  for word, weight in @weighted_words(edit rng, [3, 10, 150][rng.below(3)]) {
    request.terms[word] = weight
  }

  for _ in 0..rng.below(3) { request.terms["the topic {rng.below(8)}"] = 0 }
  request
}

// A passage gives many keywords one weight, so there are more ties still.
fn Shape.passages(self, edit rng: random.Rng) -> List<Passage> {
  List.filled_by(rng.below(5), _ => {
    words = List.filled_by(rng.below([5, 20, 150][rng.below(3)]), _ => {
      if rng.below(80) == 0 { "topic {rng.below(8)}" } else { @word(edit rng) }
    })

    Passage { text: words.join(" "), weight: @weight_step * rng.below(@weight_count + 1) }
  })
}

fn expect_same_replies(seed: u64, has_passages: Bool = false, has_house: Bool = false) {
  var rng = random.new(seed)
  shape = some_shape(edit rng)
  pair = pair_of(shape.catalog(edit rng), seed)
  for _ in 0..4 {
    var sent = shape.request(edit rng)
    if has_passages { sent.passages = shape.passages(edit rng) }
    if has_house and rng.choice(pair.plain.catalog.ads) is some(ad) {
      owner = pair.plain.catalog.advertisers[ad.advertiser]
      sent.house = House { advertiser: owner.name, ad: ad.id }
    }

    request = json.encode(sent)
    unhurried = pair.expect_same_reply(1 << 56, request) else panic("no reply")
    :complete(listing) = json.decode<Reply>(unhurried) else panic("the search didn't finish")
    steps = listing.steps
    for allowance in [steps, max(steps - 1, 0), rng.below(steps + 1), rng.below(steps / 8 + 1)] {
      _ = pair.expect_same_reply(allowance, request)
    }
  }
}

test "a reply is the plain search's, byte for byte, at any allowance" {
  set_time_limit(120s)
  for seed in 0..300 { expect_same_replies(u64(seed)) }
}

test "a reply is the plain search's in a catalog from any seed" (seed: u64) {
  expect_same_replies(seed)
}

test "a reply to a request with passages is the plain search's" {
  set_time_limit(120s)
  for seed in 0..200 { expect_same_replies(u64(seed), has_passages: true) }
}

test "a reply to passages from any seed is the plain search's" (seed: u64) {
  expect_same_replies(seed, has_passages: true)
}

test "a reply to a request with a house ad is the plain search's" (seed: u64, has_passages: Bool) {
  expect_same_replies(seed, has_passages, has_house: true)
}

test "a reply is the plain search's on a page with thousands of keywords" {
  var rng = random.new(u64(each(0..3)))
  weight_count = each(1, 2, 1000)
  most_ads = each(1, 3)
  words = List.filled_by(4000, n => "w{n}")
  var lines = List<Text>()
  for word in words {
    ads = List.filled_by(1 + rng.below(most_ads), id => {
      AdEntry { id: "{id}", keywords: Map.of_pairs([(word, 1 + rng.below(weight_count))]) }
    })

    excluded: List<Text> = if rng.below(2) == 0 { ["w0"] } else { [] }
    lines.push(json.encode(AdvertiserEntry { advertiser: word, excluded, ads }))
  }

  pair = pair_of(lines.join("\n"))
  passages = words.chunks(4).map(some_words => Passage { text: some_words.join(" "), weight: 1 })
  request = json.encode(Request { id: none, passages, count: 10, allowance: none })
  for allowance in [rng.below(2000), rng.below(10_000), 1 << 56] {
    _ = pair.expect_same_reply(allowance, request)
  }
}

// The early entries are cheap, so a long stretch seems affordable. But each later ad is within
// reach, and has to be checked against all of the page's exclusions.
test "a reply is the plain search's when the checks of exclusions use up the allowance" {
  phrases = List.filled_by(30, n => "t{n}")
  var entries: List<AdvertiserEntry> = [
    AdvertiserEntry { advertiser: "picky", excluded: phrases, ads: [] },
  ]
  for number in 0..300 {
    keywords: List<(Text, entry.Weight)> = if number < 200 {
      [(["a", "b"][number % 2], 1000)]
    } else {
      [("a", 900), ("b", 900 - number % 7)]
    }

    entries.push(AdvertiserEntry {
      advertiser: "{number}",
      excluded: if number >= 200 and number % 9 != 0 { ["t29"] } else { [] },
      ads: [AdEntry { id: "x", keywords: Map.of_pairs(keywords) }],
    })
  }

  pair = pair_of(entries.map(it => json.encode(it)).join("\n"))
  request = `{"terms":{"a":1,"b":1,"` + phrases.join(" ") + `":0}}`
  for allowance in 0..4500 by 37 { _ = pair.expect_same_reply(allowance, request) }
}

// The catalog's scanner and the request's reader each spell a phrase in their own way.
fn expect_same_replies_to_odd_text(seed: u64) {
  var sampler = samples.sampler(seed)
  pair = pair_of(sampler.catalog(), seed) catch _ { return }
  for _ in 0..8 {
    terms = List.filled_by(sampler.rng.below(12), _ => (sampler.phrase(), sampler.number(0, 1000)))
    request = `{"terms":` + sampler.object(terms + [(`"?"`, "1")]) + "}"
    _ = pair.expect_same_reply(1000, request)
  }

  for _ in 0..8 {
    terms = List.filled_by(sampler.rng.below(4), _ => (sampler.phrase(), sampler.number(0, 1000)))
    passages = List.filled_by(sampler.rng.below(6), _ => sampler.passage())
    request =
      sampler.object([(`"terms"`, sampler.object(terms)), (`"passages"`, sampler.list(passages))])
    _ = pair.expect_same_reply(1000, request)
  }

  for number in 0..8 {
    house =
      sampler.object([(`"advertiser"`, sampler.name(number)), (`"ad"`, sampler.name(number % 3))])
    request =
      sampler.object([(`"passages"`, sampler.list([sampler.passage()])), (`"house"`, house)])
    _ = pair.expect_same_reply(1000, request)
  }
}

test "a reply is the plain search's however the phrases are written" {
  for seed in 0..300 { expect_same_replies_to_odd_text(u64(seed)) }
}

test "a reply is the plain search's for spellings from any seed" (seed: u64) {
  expect_same_replies_to_odd_text(seed)
}
