fn reason_for(datagram: Str) -> Text {
  _ = read_request(datagram) catch refusal { return refusal.reason }
  "accepted"
}

test "a request needs only its terms" {
  expect read_request(`{"terms":{"tea":5}}`)
    == Request { id: none, terms: Map.of_pairs([("tea", 5)]), count: 3, allowance: none }
}

test reason_for {
  `{"id":"a","terms":{"a":0,"b":1000},"count":10}` => "accepted"
  `{"terms":{"tea":1001}}`      => `"terms.tea": must be 0 to 1000`
  `{"terms":{"tea":-1}}`        => `"terms.tea": must be 0 to 1000`
  `{"terms":{"tea":0.5}}`       => `"terms.tea": must be a whole number`
  `{"terms":{"tea":1,"tea":2}}` => `"terms.tea": appears twice`
  `{"terms":{},"count":0}`      => `"count": must be 1 to 10`
  `{"terms":{},"count":11}`     => `"count": must be 1 to 10`
  `{"terms":{},"reader":"ann"}` => `"reader": line 1: the name at column 13 isn't allowed here`
  `{"terms":{},"zebra":0}`      => `"zebra": line 1: the name at column 13 isn't allowed here`
  `{"terms":{},"hous":{}}`      => `"hous": line 1: hous isn't allowed here. Did you mean house?`
  `{"terms":{},"mouse":1}`      => `"mouse": line 1: mouse isn't allowed here. Did you mean house?`
  `{"terms":{},"messages":0}`   => `"messages": line 1: messages isn't allowed here. Did you mean passages?`
  `{"terms":{},"allowance":-1}` => `"allowance": must be at least 0, and not too large`
  `{}`                          => `"terms": is needed`
  `{"count":3}`                 => `"terms": is needed`
  `{"terms":null}`              => `"terms": is null`
  `{"terms":`                   => `must be JSON, but ends too soon`
}

const good_fields: List<(Str, Str)> = [
  ("id", `"a"`),
  ("terms", `{}`),
  ("passages", `[]`),
  ("count", "1"),
  ("allowance", "1"),
  ("house", `{"advertiser":"x","ad":"a"}`),
]

// Each bit of `others` puts one of the good fields in the request.
test "a misspelled field is offered the right one, whichever others the request has" {
  (meant, value) = each(good_fields)
  name = each(meant.upper_ascii(), "{meant}{meant.last_bytes(1)}")
  others = each(0..64)
  var members = List<Text>()
  for at, (field, its_value) in good_fields {
    if (others >> at) & 1 == 1 { members.push("\"{field}\":{its_value}") }
  }

  members.insert(each(0, members.size), "\"{name}\":{value}")
  expect reason_for("\{{members.join(",")}}")
    == "\"{name}\": line 1: {name} isn't allowed here. Did you mean {meant}?"
}

test "a request may be as long as the limit, and no longer" {
  request = `{"id":"a","terms":{}}`
  expect read_request(request.pad_end(4096)) succeeds
  expect read_request(request.pad_end(4097)) fails Refusal { id: some("a"), .. }
}

fn reason_for_passages(passages: Str) -> Text { reason_for(`{"passages":` + passages + "}") }

test reason_for_passages {
  `[]`                                 => "accepted"
  `[{"text":"","weight":0},{"weight":1000,"text":"a"}]` => "accepted"
  `[{"text":"a","weight":1001}]`       => `"passages[0].weight": must be 0 to 1000`
  `[{"text":"a","weight":-1}]`         => `"passages[0].weight": must be 0 to 1000`
  `[{"text":"a","weight":0.5}]`        => `"passages[0].weight": must be a whole number`
  `[{"text":"a"}]`                     => `"passages[0].weight": is needed`
  `[{"weight":1}]`                     => `"passages[0].text": is needed`
  `[{"text":"a","weight":1,"url":""}]` => `"passages[0].url": line 1: the name at column 37 isn't allowed here`
  `[["a",1]]`                          => `"passages[0]": must be an object`
  `null`                               => `"passages": is null`
  `null,"terms":{}`                    => `"passages": is null`
  `[],"terms":null`                    => `"terms": is null`
  `[],"passages":[]`                   => `"passages": appears twice`
}

fn reason_for_house(house: Str) -> Text { reason_for(`{"terms":{},"house":` + house + "}") }

test reason_for_house {
  `{"ad":"a","advertiser":"x"}`          => "accepted"
  `null`                                 => `"house": is null`
  `"x"`                                  => `"house": must be an object`
  `["x","a"]`                            => `"house": must be an object`
  `{"advertiser":"x"}`                   => `"house.ad": is needed`
  `{"ad":"a"}`                           => `"house.advertiser": is needed`
  `{"advertiser":"x","ad":null}`         => `"house.ad": is null`
  `{"advertiser":"x","ad":7}`            => `"house.ad": must be a string`
  `{"advertiser":"x","ad":"a","ad":"a"}` => `"house.ad": appears twice`
  `{"advertiser":"x","ad":"a","url":""}` => `"house.url": line 1: the name at column 48 isn't allowed here`
  `null,"house":null`                    => `"house": appears twice`
}

test "a house ad doesn't stand in for terms, or change the limit on a request's size" {
  house = `"house":{"advertiser":"x","ad":"a"}}`
  expect reason_for("\{" + house) == `"terms": is needed`
  (start, limit) = each((`{"terms":{},`, 4096), (`{"passages":[],`, 60_000))
  expect reason_for((start + house).pad_end(limit)) == "accepted"
  expect reason_for((start + house).pad_end(limit + 1))
    == "a request can have at most {limit} bytes"
}

test "a request with passages has a higher limit, however it spells their name" {
  request = each(`{"id":"a","passages":[]}`, `{"id":"a","terms":{},"p\u0061ssages":[]}`)
  expect read_request(request.pad_end(60_000)) succeeds
  expect read_request(request.pad_end(60_001)) fails Refusal {
    id: some("a"),
    reason: "a request can have at most 60000 bytes",
  }
}

test "a term or an id that's called passages doesn't raise the limit" {
  request = each(`{"terms":{"passages":1}}`, `{"id":"passages","terms":{}}`)
  expect reason_for(request.pad_end(4097)) == "a request can have at most 4096 bytes"
}

test "a long request that isn't JSON is told so, if it seems to have passages" {
  text = "word ".repeat(1000)
  expect reason_for(`{"passages":[{"text":"` + text) == "must be JSON, but ends too soon"
  expect reason_for(`{"terms":{"` + text) == "a request can have at most 4096 bytes"
}

test "a request with several faults is refused for its size, its JSON, a null, and then its page" {
  expect reason_for(`{"count":0,"house":null}`.pad_end(4097))
    == "a request can have at most 4096 bytes"
  expect reason_for(`{"passages":null,"house":null,"count":0}`) == `"count": must be 1 to 10`
  expect reason_for(`{"house":null,"passages": null }`) == `"passages": is null`
  expect reason_for(`{"house": null }`) == `"house": is null`
}

test "a refusal has the request's id even if another field is repeated" {
  expect read_request(`{"id":"a","terms":{},"terms":{}}`) fails Refusal {
    id: some("a"),
    reason: `"terms": appears twice`,
  }
}

test "an id that can't be read is left out of a refusal, and doesn't change the limit on size" {
  id = each(`"id":7`, `"id":"a","id":"b"`)
  expect read_request(("\{" + id + `,"terms":{"passages":1}}`).pad_end(4097)) fails Refusal {
    id: none,
    reason: "a request can have at most 4096 bytes",
  }
}

test "a refusal fits in a datagram, however long the name that it quotes" {
  name = json.quote(each("\\", "\u{7f}", "é").repeat(29_000))
  member = each("{name}:1", "\"terms\":\{{name}:1001}")
  expect read_request(`{"passages":[],` + member + "}") fails Refusal { .. }
  expect json.quote(reason_for(`{"passages":[],` + member + "}")).size < 4096
}

test "no reply is ever answered" (reply: Reply) { expect not deserves_reply(json.encode(reply)) }
