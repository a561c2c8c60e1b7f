// How a scene asks the server, and reads its reply. Use `ask`, unless the test is about the very
// bytes that are sent.
import json
import server/scenarios { udp_connect_to, write_bytes }
import ../protocol { House, Passage, Reply }

// Sends one datagram, and returns the reply, which is empty if there's none.
pub fn send(datagram: Str, client: Str = "client") -> Text {
  udp_connect_to(client, 8090)
  write_bytes(client, datagram, 1s).bytes().utf8_lossy()
}

// Unlike the server's own type, this has no defaults: a field that's left out isn't sent.
pub data Request {
  id: Text? = none,
  terms: List<(Text, Int)>? = none,
  passages: List<(Text, Int)>? = none,
  count: Int? = none,
  allowance: Int? = none,
  house: House? = none,
}

pub fn Request.datagram(self) -> Text {
  var fields = json.object()
  if @id is some(id) { fields = fields.put("id", id) }
  if @terms is some(terms) { fields = fields.put("terms", Map.of_pairs(terms)) }
  if @passages is some(passages) {
    fields = fields.put("passages", passages.map(((text, weight)) => Passage { text, weight }))
  }

  if @count is some(count) { fields = fields.put("count", count) }
  if @allowance is some(allowance) { fields = fields.put("allowance", allowance) }
  if @house is some(house) { fields = fields.put("house", house) }
  fields.finish()
}

pub fn ask(request: Request) -> Text { send(request.datagram()) }

// The advertisers and scores in a complete reply.
pub fn scores_in(reply: Str) -> List<(Text, Int)> {
  :complete(listing) = json.decode<Reply>(reply) else panic("the reply isn't complete")
  listing.ads.map(ad => (ad.advertiser, ad.score))
}

// The JSON of each ad in a complete reply.
pub fn ads_in(reply: Str) -> List<Text> {
  parsed = json.parse(reply)
  expect parsed.at("status").text() == "complete"
  parsed.at("ads").items().map(ad => ad.json())
}

pub fn reply_of(status: Str, ads: [Text], steps: Int) -> Text {
  "\{\"status\":\"{status}\",\"ads\":[{ads.join(",")}],\"steps\":{steps}}"
}
