// What goes over the wire. A request is one datagram of JSON, and so is its reply.
import json { Json, RawJson }

const max_size_of_terms_alone = 4096
const max_size_with_passages = 60_000

pub type RequestId = Text where it.size <= 64
pub type Count = Int where 1 <= it <= 10

// A term or a passage of weight 0 adds to no score, but exclusions still see it.
pub type PageWeight = Int where 0 <= it <= 1000

// Some of the page's own text, such as its headline.
pub data Passage is Json { text: Text, weight: PageWeight }

// The ad that fills a slot if the list is short. White space can make `advertiser` any length.
pub data House is Json { advertiser: Text, ad: Text }

pub data Request is Json {
  id: RequestId?,  // comes back in the reply, since datagrams can be lost or reordered
  terms: Map<Text, PageWeight> = Map(),
  passages: List<Passage>? = none,  // An empty list has the limits of a request with passages.
  count: Count = 3,
  allowance: Size?,  // in steps, for a caller that's in more of a hurry than the server
  house: House? = none,
}

pub fn Request.all_passages(self) -> [Passage] {
  if @passages is some(passages) { passages } else { [] }
}

pub data ListedAd {
  advertiser: Text,
  ad: Text,
  score: Int,
  terms: Map<Text, Int>,  // each one's share of the score
  other: Int? = none,     // the points of those that didn't fit
  house: Bool? = none,    // true for a house ad, and left out for any other
}

// In a reply to a request with passages, an ad's `terms` object has at most this many bytes, so
// that ten fit in a datagram. Without passages, the request's own size sees to that.
pub const max_terms_size = 4096

pub data Listing { id: RequestId?, ads: List<ListedAd>, steps: Size }
pub data Refusal { id: RequestId?, reason: Text }

pub type Reply = complete(Listing) | best_so_far(Listing) | refused(Refusal)
pub Reply is Json { tag = :member("status") }

// Returns false for another protocol's datagram, and for a reply. Two servers that refused each
// other's refusals would never stop.
pub fn deserves_reply(datagram: [u8]) -> Bool {
  datagram.trim_start().starts_with("\{") and not datagram.starts_with(`{"status":`)
}

// An unknown field is refused, so a caller can't come to send facts about the reader.
pub fn read_request(datagram: [u8]) -> Request fails Refusal {
  fields = fields_of(datagram)
  max_size = if fields.has_passages { max_size_with_passages } else { max_size_of_terms_alone }
  if datagram.size > max_size {
    fail refusal(datagram, "a request can have at most {max_size} bytes")
  }

  request = json.decode_strict<Request>(datagram) catch e {
    fail refusal(datagram, e.public_message())
  }

  if fields.has_passages and request.passages is none {
    fail refusal(datagram, `"passages": is null`)
  }

  if fields.has_house and request.house is none { fail refusal(datagram, `"house": is null`) }

  if not fields.has_terms and not fields.has_passages {
    fail refusal(datagram, `"terms": is needed`)
  }

  request
}

data Fields { has_terms: Bool, has_passages: Bool, has_house: Bool }
data RawFields is Json { terms: RawJson?, passages: RawJson?, house: RawJson? }

// Which of these a datagram has, whatever their values. If it isn't JSON, this guesses, so that
// an article with a stray quote in it is refused for that and not for its size.
fn fields_of(datagram: [u8]) -> Fields {
  raw = json.decode<RawFields>(datagram) catch _ {
    return Fields {
      has_terms: true,
      has_passages: datagram.contains(`"passages"`),
      has_house: false,
    }
  }

  Fields {
    has_terms: raw.terms is not none,
    has_passages: raw.passages is not none,
    has_house: raw.house is not none,
  }
}

data IdOnly is Json { id: RequestId? }

// A refusal has the request's id, if that much of it can be read.
fn refusal(datagram: [u8], reason: Str) -> Refusal {
  sent = json.decode<IdOnly>(datagram) catch _ { return Refusal { id: none, reason } }
  Refusal { id: sent.id, reason }
}
