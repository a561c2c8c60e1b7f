// What goes over the wire. A request is one datagram of JSON, and so is its reply.
import json { Json, RawJson }

const max_size_of_terms_alone = 4096
const max_size_with_passages = 60_000

pub type RequestId = Text where it.size <= 64
pub type Count = Int where 1 <= it <= 10

// A term or a passage of weight 0 adds to no score, but exclusions still see it.
pub type PageWeight = Int where 0 <= it <= 1000

// Some of the page's own text, such as its headline.
pub data Passage is Json { text: Text, weight: PageWeight }

// The ad that fills a slot if the list is short. White space can make `advertiser` any length.
pub data House is Json { advertiser: Text, ad: Text }

pub data Request is Json {
  id: RequestId?,  // comes back in the reply, since datagrams can be lost or reordered
  terms: Map<Text, PageWeight> = Map(),
  passages: List<Passage>? = none,  // An empty list has the limits of a request with passages.
  count: Count = 3,
  allowance: Size?,  // in steps, for a caller that's in more of a hurry than the server
  house: House? = none,
}

pub fn Request.all_passages(self) -> [Passage] {
  if @passages is some(passages) { passages } else { [] }
}

pub data ListedAd {
  advertiser: Text,
  ad: Text,
  score: Int,
  terms: Map<Text, Int>,  // each one's share of the score
  other: Int? = none,     // the points of those that didn't fit
  house: Bool? = none,    // true for a house ad, and left out for any other
}

// In a reply to a request with passages, an ad's `terms` object has at most this many bytes, so
// that ten fit in a datagram. Without passages, the request's own size sees to that.
pub const max_terms_size = 4096

pub data Listing { id: RequestId?, ads: List<ListedAd>, steps: Size }
pub data Refusal { id: RequestId?, reason: Text }

pub type Reply = complete(Listing) | best_so_far(Listing) | refused(Refusal)
pub Reply is Json { tag = :member("status") }

// Returns false for another protocol's datagram, and for a reply. Two servers that refused each
// other's refusals would never stop.
pub fn deserves_reply(datagram: [u8]) -> Bool {
  datagram.trim_start().starts_with("\{") and not datagram.starts_with(`{"status":`)
}

// A request with several faults is refused for the first in this order: its size, what's wrong with
// its JSON, a null `passages`, a null `house`, and having no page. Only then does answer.stet look
// for its house ad in the catalog.
pub fn read_request(datagram: [u8]) -> Request fails Refusal {
  fields = fields_of(datagram)
  max_size = max_size_of(datagram, fields)
  if datagram.size > max_size {
    fail refusal(datagram, "a request can have at most {max_size} bytes")
  }

  // An unknown field is refused, so a caller can't come to send facts about the reader.
  request = json.decode_strict<Request>(datagram) catch e {
    fail refusal(datagram, e.public_message())
  }

  if fields is some(sent) and sent.fault() is some(reason) { fail refusal(datagram, reason) }
  request
}

// These fields as they were sent, right or wrong. Each is none only if it was left out, which a
// Request can't tell from a null or an empty `terms`.
data Fields is Json { terms: RawJson?, passages: RawJson?, house: RawJson? }

// Returns none if the datagram isn't JSON, or repeats one of the fields. A strict reading refuses
// both of those.
fn fields_of(datagram: [u8]) -> Fields? {
  json.decode<Fields>(datagram) catch _ { none }
}

// The faults that a strict reading lets through.
fn Fields.fault(self) -> Text? {
  if is_null(@passages) { return `"passages": is null` }
  if is_null(@house) { return `"house": is null` }
  if @terms is none and @passages is none { return `"terms": is needed` }
  none
}

fn is_null(field: RawJson?) -> Bool { field?.text() == "null" }

fn max_size_of(datagram: [u8], fields: Fields?) -> Size {
  has_passages = match fields {
    some(sent) => sent.passages is not none
    // This is a guess, so that an article with a stray quote is refused for that, and not its size.
    none => datagram.contains(`"passages"`)
  }

  if has_passages { max_size_with_passages } else { max_size_of_terms_alone }
}

// The id is read apart from `Fields`, so that a fault in either doesn't hide the other.
data IdOnly is Json { id: RequestId? }

// A refusal has the request's id, if that much of it can be read.
fn refusal(datagram: [u8], reason: Str) -> Refusal {
  sent = json.decode<IdOnly>(datagram) catch _ { return Refusal { id: none, reason } }
  Refusal { id: sent.id, reason }
}
