// Turns a datagram into its reply.
import json
import ./protocol { Listing, Reply }

// This sees no sender, clock or earlier request, so nothing about the reader can change a reply.
pub fn reply_to(datagram: [u8]) -> Text? uses nothing {
  if not protocol.deserves_reply(datagram) { return none }
  request = protocol.read_request(datagram) catch refusal {
    return json.encode(Reply.refused(refusal))
  }

  json.encode(Reply.complete(Listing { id: request.id, ads: [] }))
}
