// What goes over the wire. A request is one datagram of JSON, and so is its reply.
import json { Json }

pub const max_request_size = 4096

pub type RequestId = Text where it.size <= 64
pub type Count = Int where 1 <= it <= 10

// A term of weight 0 adds to no score, but exclusions still see it.
pub type PageWeight = Int where 0 <= it <= 1000

pub data Request is Json {
  id: RequestId?,  // comes back in the reply, since datagrams can be lost or reordered
  terms: Map<Text, PageWeight>,
  count: Count = 3,
  allowance: Size?,  // in steps, for a caller that's in more of a hurry than the server
}

// `terms` has each term's share of the score.
pub data ListedAd { advertiser: Text, ad: Text, score: Int, terms: Map<Text, Int> }

pub data Listing { id: RequestId?, ads: List<ListedAd>, steps: Size }
pub data Refusal { id: RequestId?, reason: Text }

pub type Reply = complete(Listing) | best_so_far(Listing) | refused(Refusal)
pub Reply is Json { tag = :member("status") }

// Returns false for another protocol's datagram, and for a reply. Two servers that refused each
// other's refusals would never stop.
pub fn deserves_reply(datagram: [u8]) -> Bool {
  datagram.trim_start().starts_with("\{") and not datagram.starts_with(`{"status":`)
}

// An unknown field is refused, so a caller can't come to send facts about the reader.
pub fn read_request(datagram: [u8]) -> Request fails Refusal {
  if datagram.size > max_request_size {
    fail refusal(datagram, "a request can have at most {max_request_size} bytes")
  }

  json.decode_strict<Request>(datagram) catch e { fail refusal(datagram, e.public_message()) }
}

data IdOnly is Json { id: RequestId? }

// A refusal has the request's id, if that much of it can be read.
fn refusal(datagram: [u8], reason: Str) -> Refusal {
  sent = json.decode<IdOnly>(datagram) catch _ { return Refusal { id: none, reason } }
  Refusal { id: sent.id, reason }
}
