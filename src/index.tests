import random
import ./dictionary { number_in }
import ./loading
import ./plain/catalog as plain_catalog
import ./plain/index as plain_index
import ./samples

fn expect_same_lists(contents: [u8]) {
  expected = plain_index.new(plain_catalog.parse(contents) catch _ { return })
  index = new(loading.parse(contents, 1))
  for words, id in expected.catalog.keyword_ids {
    list = index.postings(number_in(index.catalog.vocabulary.keywords, words.join(" ")))
    expect List.filled_by(list.size, at => (index.ad_of(list.at(at)), index.weight_of(list.at(at))))
      == expected.lists[id].map(entry => (entry.ad, Int(entry.weight)))
  }
}

test "each keyword has the list that the plain index gives it" {
  var sampler = samples.sampler(u64(each(0..200)))
  expect_same_lists(sampler.catalog())
}

// There are more batches than are dealt at once.
test "the lists are the plain index's with more keywords than buckets, and many batches" {
  set_time_limit(120s)
  var rng = random.new(1)
  ads = List.filled_by(batches_at_once * batch_size + 99, id => {
    phrases = Set.of(List.filled_by(rng.below(3), _ => rng.below(1 + rng.below(4 * bucket_count))))
    members = phrases.map(n => "\"{n}\":{1 + 25 * rng.below(40)}").join(",")
    "\{\"id\":\"{id}\",\"keywords\":\{{members}}}"
  })

  contents = "\{\"advertiser\":\"x\",\"ads\":[{ads.join(",")}]}"
  expect plain_catalog.parse(contents).keyword_ids.size > 2 * bucket_count
  expect_same_lists(contents)
}
