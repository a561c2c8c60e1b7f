fn reason_for(datagram: Str) -> Text {
  _ = read_request(datagram) catch refusal { return refusal.reason }
  "accepted"
}

test "a request needs only its terms" {
  expect read_request(`{"terms":{"tea":5}}`)
    == Request { id: none, terms: Map.of_pairs([("tea", 5)]), count: 3, allowance: none }
}

test reason_for {
  `{"id":"a","terms":{"a":0,"b":1000},"count":10}` => "accepted"
  `{"terms":{"tea":1001}}`      => `"terms.tea": must be 0 to 1000`
  `{"terms":{"tea":-1}}`        => `"terms.tea": must be 0 to 1000`
  `{"terms":{"tea":0.5}}`       => `"terms.tea": must be a whole number`
  `{"terms":{"tea":1,"tea":2}}` => `"terms.tea": appears twice`
  `{"terms":{},"count":0}`      => `"count": must be 1 to 10`
  `{"terms":{},"count":11}`     => `"count": must be 1 to 10`
  `{"terms":{},"reader":"ann"}` => `"reader": line 1: the name at column 13 isn't allowed here`
  `{"terms":{},"allowance":-1}` => `"allowance": must be at least 0, and not too large`
  `{}`                          => `"terms": is needed`
  `{"terms":`                   => `must be JSON, but ends too soon`
}

test "a request may be as long as the limit, and no longer" {
  request = `{"id":"a","terms":{}}`
  expect read_request(request.pad_end(4096)) succeeds
  expect read_request(request.pad_end(4097)) fails Refusal { id: some("a"), .. }
}

test "no reply is ever answered" (reply: Reply) { expect not deserves_reply(json.encode(reply)) }
