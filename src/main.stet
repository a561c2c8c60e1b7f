// best-ads --listen HOST:PORT --catalog FILE [OPTIONS]
//
// A UDP server that picks the most relevant ads for a page's words. README.md has the protocol.

import addr
import cli
import cores
import net
import semaphore
import serving
import tasks
import server/config
import ./answer
import ./backlog as backlogs { Backlog }
import ./index as indexes { Index }
import ./loading

// No datagram is larger, so a request that's too long gets a refusal and not silence.
const max_datagram_size = 65_535

data Options is cli.Cli {
  listen: net.Address,        // where requests arrive
  catalog: cli.File,          // the ads, with one line of JSON for each advertiser
  allowance: Size = 500_000,  // the most steps of work that a request gets
  max_wait: Duration = 50ms,  // a request that has waited longer for its turn is dropped
  // a network to answer, such as 10.1.0.0/16, besides loopback (::1 and 127.0.0.0/8). A caller that
  // uses this machine's network address still needs --trust
  trust: List<addr.Net>,
}

data Server { index: Index, allowance: Size, max_wait: Duration, trusted: List<addr.Net> }
data Datagram { sender: net.Peer, bytes: List<u8> }
data SocketFailed {}

// 127.0.0.0/8, its ::ffff: form, and ::1. No other IPv6 address stands for an IPv4 one.
spec fn is_on_loopback(sender: addr.Addr) -> Bool {
  match sender {
    :v4(number) => 0x7f00_0000 <= number <= 0x7fff_ffff
    :v6(high, low) => high == 0 and (low == 1 or 0xffff_7f00_0000 <= low <= 0xffff_7fff_ffff)
  }
}

spec fn Server.may_answer(self, sender: net.Peer) -> Bool {
  sender.endpoint() is some(from)
    and (is_on_loopback(from.address) or any network in @trusted { network.contains(from.address) })
}

spec fn Server.may_answer_all(self, backlog: Backlog<Datagram>) -> Bool {
  every waiting in backlog.waiting { @may_answer(waiting.item.sender) }
}

// A reply can be many times the size of its request, and a sender's address can be forged. If
// anyone were answered, the server could be used to flood a stranger.
fn is_trusted(sender: addr.Addr, trusted: [addr.Net]) -> Bool {
  claim result == (is_on_loopback(sender) or any network in trusted { network.contains(sender) })

  // `scope` won't do here, since it takes 2002:7f00:1::1 for the 127.0.0.1 inside it.
  is_local = match sender.unmapped() {
    :v4(number) => number >> 24 == 127
    :v6(high, low) => high == 0 and low == 1
  }

  is_local or trusted.any(network => network.contains(sender))
}

fn Server.admit(self, edit backlog: Backlog<Datagram>, take datagram: Datagram) {
  claim if @may_answer_all(old backlog) { @may_answer_all(backlog) }

  if datagram.sender.endpoint() is some(sender) and is_trusted(sender.address, @trusted) {
    backlog.push(datagram, Clock.monotonic())
  }
}

// Moves what has arrived into the backlog, which starts its clock. Waits only if there's no work.
fn Server.receive(self, socket: net.Socket, edit backlog: Backlog<Datagram>) {
  claim if @may_answer_all(old backlog) { @may_answer_all(backlog) }

  if backlog.is_empty() {
    var bytes = List<u8>()
    match Udp.receive(socket, edit bytes, max_datagram_size) {
      :ok(_, sender) => @admit(edit backlog, Datagram { sender, bytes })
      :refused | :timed_out | :canceled => return
      :closed | :malformed => fail SocketFailed {}
    }
  }

  for _ in 0..backlog.room() {
    var bytes = List<u8>()
    :ok(_, sender) = Udp.receive_now(socket, edit bytes, max_datagram_size) else return
    @admit(edit backlog, Datagram { sender, bytes })
  }
}

// A panic ends only this request.
fn Server.handle(self, socket: net.Socket, datagram: Datagram) {
  // No stranger gets the server's work, or a reply. Nothing else replies, as main claims.
  proved require @may_answer(datagram.sender)

  // What goes out is the reply to this datagram at the server's allowance, and it goes to the
  // sender.
  claim before Udp.reply(_, receiver, sent) {
    receiver == datagram.sender and any answer.reply_to(_, allowance, asked) returned some(text) {
      allowance == @allowance and asked == datagram.bytes and text.bytes == sent
    }
  }

  reply = tasks.isolated(limits: tasks.request_limits, () => {
    answer.reply_to(@index, @allowance, datagram.bytes)
  }) catch stop {
    return Log.line("a request was stopped: {stop}")
  }

  // To the caller, a reply that can't be sent is one more lost datagram.
  if reply is some(text) { _ = Udp.reply(socket, datagram.sender, text) }
}

fn Server.serve(self, socket: net.Socket) {
  var backlog = backlogs.new<Datagram>(@max_wait)
  while not tasks.is_canceled() {
    invariant @may_answer_all(backlog)

    @receive(socket, edit backlog)
    semaphore.with_permit(Searching, () => {
      if backlog.pop(Clock.monotonic()) is some(datagram) { @handle(socket, datagram) }
    }) catch _ {
      return  // The server is stopping.
    }

    _ = tasks.yield_now()  // so that a flood can't put off a shutdown
  }
}

// Each thread has a socket, and the system gives a caller to the same one every time, however busy
// that is. With a thread for each core, a few callers would often share one and leave others idle.
// With many more, most callers have a thread to themselves, which runs on any core that's free.
const threads_per_core = 16

// Only a few threads search at once. Otherwise a flood would have them all share the cores, which
// makes every reply late and starves the machine's other programs.
const searches_per_core = 4

locked port Searching = semaphore.Semaphore

fn thread_count(core_count: Int) -> Int {
  if core_count == 1 { 1 } else { min(threads_per_core * core_count, 256) }
}

// The exit code is 2 for a bad option, and 1 for any other failure.
fn main() {
  claim never uses Udp.reply except [Server.handle]
  claim before Server.handle(running, _, _) {
    any cli.read<Options>(_, _, _, _, _) returned options { running.trusted == options.trust }
  }

  Options { listen: address, catalog: file, allowance, max_wait, trust } =
    cli.read<Options>("best-ads")
  index = indexes.new(loading.load(file.path(), u64(Random.below(Int.max_value()))))
  server = Server { index, allowance, max_wait, trusted: trust }
  _serving = serving.begin()

  // The threads only read the index, so they share it with no lock.
  core_count = config.core_count(address.port, at_most: 256)
  with Searching = semaphore.Semaphore.new(searches_per_core * core_count) {
    cores.each(thread_count(core_count), thread => {
      socket = net.listen_udp(address.host, address.port)
      if thread == 0 {
        Console.line("listening on {address} with {server.index.catalog.ad_count()} ads")
      }

      tasks.cancel_when(() => server.serve(socket), () => { _ = Signal.wait_for_term() })
    })
  }
}
