// Who may be answered: only a sender that's on loopback, or in a network named by --trust. That's
// rule 10 of NOTES.md.
//
// A reply can be many times the size of its request, and a sender's address can be forged. If
// anyone were answered, the server could be used to flood a stranger.
//
// The proof has three links. `admit`, here, lets only such senders into a backlog. In main.stet,
// `Server.serve` takes its work from there, and so meets what `Server.handle` requires. And `main`
// claims that nothing else replies, and that the networks are those of --trust.
import addr
import net
import ./backlog { Backlog }

pub data Datagram { sender: net.Peer, bytes: List<u8> }

pub spec fn may_answer(sender: net.Peer, trusted: [addr.Net]) -> Bool {
  sender.endpoint() is some(from)
    and (is_on_loopback(from.address) or any network in trusted { network.contains(from.address) })
}

// 127.0.0.0/8, its ::ffff: form, and ::1. No other IPv6 address stands for an IPv4 one.
spec fn is_on_loopback(sender: addr.Addr) -> Bool {
  match sender {
    :v4(number) => 0x7f00_0000 <= number <= 0x7fff_ffff
    :v6(high, low) => high == 0 and (low == 1 or 0xffff_7f00_0000 <= low <= 0xffff_7fff_ffff)
  }
}

pub spec fn may_answer_all(backlog: Backlog<Datagram>, trusted: [addr.Net]) -> Bool {
  every waiting in backlog.waiting { may_answer(waiting.item.sender, trusted) }
}

// Adds the datagram to the backlog, or drops it if it's a stranger's.
pub fn admit(
  edit backlog: Backlog<Datagram>,
  take datagram: Datagram,
  trusted: [addr.Net],
  now: MonotonicTime,
) {
  claim if may_answer_all(old backlog, trusted) { may_answer_all(backlog, trusted) }

  if datagram.sender.endpoint() is some(sender) and is_trusted(sender.address, trusted) {
    backlog.push(datagram, now)
  }
}

fn is_trusted(sender: addr.Addr, trusted: [addr.Net]) -> Bool {
  claim result == (is_on_loopback(sender) or any network in trusted { network.contains(sender) })

  // `scope` won't do here, since it takes 2002:7f00:1::1 for the 127.0.0.1 inside it.
  is_local = match sender.unmapped() {
    :v4(number) => number >> 24 == 127
    :v6(high, low) => high == 0 and low == 1
  }

  is_local or trusted.any(network => network.contains(sender))
}
