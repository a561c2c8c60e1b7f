// best-ads --listen HOST:PORT --catalog FILE [--allowance STEPS] [--trust NETWORK]...
//
// A UDP server that picks the most relevant ads for a page's words. README.md has the protocol.

import addr
import cli
import cores
import io
import net
import serving
import tasks
import server/config
import ./answer
import ./catalog
import ./index as indexes { Index }

// No datagram is larger, so a request that's too long gets a refusal and not silence.
const max_datagram_size = 65_535

data Options is cli.Cli {
  listen: net.Address,        // where requests arrive
  catalog: cli.File,          // the ads, with one line of JSON for each advertiser
  allowance: Size = 100_000,  // the most steps of work that a request gets
  trust: List<addr.Net>,      // a network to answer besides this machine, such as 10.1.0.0/16
}

data Server { index: Index, allowance: Size, trusted: List<addr.Net> }
data Datagram { sender: net.Peer, bytes: List<u8> }
data SocketFailed {}

fn next_datagram(socket: net.Socket) -> tasks.Next<Datagram> {
  var bytes = List<u8>()
  match Udp.receive(socket, edit bytes, max_datagram_size) {
    :ok(_, sender) => :ok(Datagram { sender, bytes })
    :refused | :timed_out => :not_yet
    :closed | :canceled | :malformed => :done
  }
}

// A reply can be many times the size of its request, and a sender's address can be forged. If
// anyone were answered, the server could be used to flood a stranger.
fn is_trusted(sender: addr.Addr, trusted: [addr.Net]) -> Bool {
  sender.unmapped().scope() is :loopback or trusted.any(network => network.contains(sender))
}

fn handle_datagram(socket: net.Socket, server: Server, datagram: Datagram) {
  sender = datagram.sender.endpoint() else return
  if not is_trusted(sender.address, server.trusted) { return }
  reply = answer.reply_to(server.index, server.allowance, datagram.bytes) else return

  // To the caller, a reply that can't be sent is one more lost datagram.
  _ = Udp.reply(socket, datagram.sender, reply)
}

// Each datagram has a task of its own, so that a panic ends only that request.
fn serve(socket: net.Socket, server: Server) {
  tasks.workers<Datagram>(
    limits: tasks.request_limits,
    () => next_datagram(socket),
    datagram => handle_datagram(socket, server, datagram),
  )
  if not tasks.is_canceled() { fail SocketFailed {} }
}

// The exit code is 2 for a bad option, and 1 for any other failure.
fn main() {
  Options { listen: address, catalog: file, allowance, trust } = cli.read<Options>("best-ads")
  index = indexes.new(catalog.parse(io.read(file.path())))
  server = Server { index, allowance, trusted: trust }
  _serving = serving.begin()

  // The cores only read the index, so they share it with no lock.
  cores.each(config.core_count(address.port, at_most: 256), core => {
    socket = net.listen_udp(address.host, address.port)
    if core == 0 {
      Console.line("listening on {address} with {server.index.catalog.ads.size} ads")
    }

    tasks.cancel_when(() => serve(socket, server), () => { _ = Signal.wait_for_term() })
  })
}
