// best-ads --listen HOST:PORT --catalog FILE [OPTIONS]
//
// A UDP server that picks the most relevant ads for a page's words. README.md has the protocol.
// This file has the options, the threads and their sockets, and trust.stet says who is answered.

import addr
import cli
import cores
import net
import semaphore
import serving
import tasks
import server/config
import ./answer
import ./backlog as backlogs { Backlog }
import ./index as indexes { Index }
import ./loading
import ./trust { Datagram, admit, may_answer, may_answer_all }

// No datagram is larger, so a request that's too long gets a refusal and not silence.
const max_datagram_size = 65_535

data Options is cli.Cli {
  listen: net.Address,        // where requests arrive
  catalog: cli.File,          // the ads, with one line of JSON for each advertiser
  allowance: Size = 500_000,  // the most steps of work that a request gets
  max_wait: Duration = 50ms,  // a request that has waited longer for its turn is dropped
  // a network to answer, such as 10.1.0.0/16, besides loopback (::1 and 127.0.0.0/8). A caller that
  // uses this machine's network address still needs --trust
  trust: List<addr.Net>,
}

data Server { index: Index, allowance: Size, max_wait: Duration, trusted: List<addr.Net> }
data SocketFailed {}

// Moves what has arrived into the backlog, which starts its clock. Waits only if there's no work.
fn Server.receive(self, socket: net.Socket, edit backlog: Backlog<Datagram>) {
  claim if may_answer_all(old backlog, @trusted) { may_answer_all(backlog, @trusted) }

  if backlog.is_empty() {
    var bytes = List<u8>()
    match Udp.receive(socket, edit bytes, max_datagram_size) {
      :ok(_, sender) => admit(edit backlog, Datagram { sender, bytes }, @trusted, Clock.monotonic())
      :refused | :timed_out | :canceled => return
      :closed | :malformed => fail SocketFailed {}
    }
  }

  for _ in 0..backlog.room() {
    var bytes = List<u8>()
    :ok(_, sender) = Udp.receive_now(socket, edit bytes, max_datagram_size) else return
    admit(edit backlog, Datagram { sender, bytes }, @trusted, Clock.monotonic())
  }
}

// A panic ends only this request.
fn Server.handle(self, socket: net.Socket, datagram: Datagram) {
  // No stranger gets the server's work, or a reply. Nothing else replies, as main claims.
  proved require may_answer(datagram.sender, @trusted)

  // What goes out is the reply to this datagram at the server's allowance, and it goes to the
  // sender.
  claim before Udp.reply(_, receiver, sent) {
    receiver == datagram.sender and any answer.reply_to(_, allowance, asked) returned some(text) {
      allowance == @allowance and asked == datagram.bytes and text.bytes == sent
    }
  }

  reply = tasks.isolated(limits: tasks.request_limits, () => {
    answer.reply_to(@index, @allowance, datagram.bytes)
  }) catch stop {
    return Log.line("a request was stopped: {stop}")
  }

  // To the caller, a reply that can't be sent is one more lost datagram.
  if reply is some(text) { _ = Udp.reply(socket, datagram.sender, text) }
}

fn Server.serve(self, socket: net.Socket) {
  var backlog = backlogs.new<Datagram>(@max_wait)
  while not tasks.is_canceled() {
    invariant may_answer_all(backlog, @trusted)

    @receive(socket, edit backlog)
    semaphore.with_permit(Searching, () => {
      if backlog.pop(Clock.monotonic()) is some(datagram) { @handle(socket, datagram) }
    }) catch _ {
      return  // The server is stopping.
    }

    _ = tasks.yield_now()  // so that a flood can't put off a shutdown
  }
}

// Each thread has a socket, and the system gives a caller to the same one every time, however busy
// that is. With a thread for each core, a few callers would often share one and leave others idle.
// With many more, most callers have a thread to themselves, which runs on any core that's free.
const threads_per_core = 16

// Only a few threads search at once. Otherwise a flood would have them all share the cores, which
// makes every reply late and starves the machine's other programs.
const searches_per_core = 4

locked port Searching = semaphore.Semaphore

fn thread_count(core_count: Int) -> Int {
  if core_count == 1 { 1 } else { min(threads_per_core * core_count, 256) }
}

// The exit code is 2 for a bad option, and 1 for any other failure.
fn main() {
  claim never uses Udp.reply except [Server.handle]
  claim before Server.handle(running, _, _) {
    any cli.read<Options>(_, _, _, _, _) returned options { running.trusted == options.trust }
  }

  Options { listen: address, catalog: file, allowance, max_wait, trust: trusted } =
    cli.read<Options>("best-ads")
  index = indexes.new(loading.load(file.path(), u64(Random.below(Int.max_value()))))
  server = Server { index, allowance, max_wait, trusted }
  _serving = serving.begin()

  // The threads only read the index, so they share it with no lock.
  core_count = config.core_count(address.port, at_most: 256)
  with Searching = semaphore.Semaphore.new(searches_per_core * core_count) {
    cores.each(thread_count(core_count), thread => {
      socket = net.listen_udp(address.host, address.port)
      if thread == 0 {
        Console.line("listening on {address} with {server.index.catalog.ad_count()} ads")
      }

      tasks.cancel_when(() => server.serve(socket), () => { _ = Signal.wait_for_term() })
    })
  }
}
