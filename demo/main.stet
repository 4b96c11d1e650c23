// Boots over real UDP, from a server that it runs itself on the loopback address. The server can't
// hear broadcasts, so the client retries and then falls back to it. It then works for long enough
// to renew its lease once, and gives the lease back.

import json
import net
import netboot { Address, Image, Offer, Query, QueryKind, Reply, Transport }
import sockets { Datagrams }
import tasks

const loopback: Host = "127.0.0.1"
const max_datagram_size = 65_507
const lease_seconds = 4
const work_time = 3s

// Sends each message as one datagram of JSON.
type UdpTransport { socket: read net.Socket }

UdpTransport is Transport {
  fn send(self, to: Address, query: Query) -> Transport.send {
    // The client stops at `:closed`, and would go on retrying after anything else.
    claim (result == :closed) == (Udp.send returned :closed)

    Console.print("transaction {query.transaction.number}, to {to.host}: {describe(query.kind)}")

    match Udp.send(@socket, to.host, to.port, json.encode(query)) {
      :sent => :sent
      :timed_out | :canceled => :canceled
      :refused | :malformed => :failed
      :closed => :closed
    }
  }

  fn receive(self) -> Transport.receive {
    claim (result == :closed) == (Udp.receive returned :closed)

    var bytes = List<u8>()
    match Udp.receive(@socket, edit bytes, max_datagram_size) {
      :ok(_, _) => :received(json.decode<Reply>(bytes) catch _ { return :unreadable })
      :refused | :malformed => :unreadable
      :timed_out | :canceled => :canceled
      :closed => :closed
    }
  }
}

fn describe(kind: QueryKind) -> Text {
  match kind {
    :discover => "discover"
    :request(offer) => "request {offer.image.path}"
    :renew(offer) => "renew {offer.address}"
    :release(offer) => "release {offer.address}"
  }
}

fn run_machine(socket: net.Socket, port: net.Port) {
  config = netboot.Config {
    client: "02:00:00:00:00:07",
    broadcast: Address { host: "127.255.255.255", port },
    fallback_servers: [Address { host: loopback, port }],
    timing: netboot.Timing { tries: 2, first_delay: 100ms },
  }

  preferences = netboot.Preferences { versions: ["2.1", "2.0"] }
  with Transport = UdpTransport { socket } {
    var lease = netboot.boot(config, offer => preferences.rank(offer))
    offer = copy lease.offer

    // The end of the work cancels the keeping, and the end of the keeping cancels the work.
    stopped = tasks.cancel_when(() => lease.keep() catch why { why }, () => work(offer))

    // The work may have outlasted the lease. Keeping it then fails at once, and says why.
    if not lease.is_held() { lease.keep() }
    if stopped != :canceled { fail stopped }

    // This task may have been canceled long ago, and the package can't send after that by itself.
    tasks.uncanceled(5s, () => lease.give_back())
  }
}

fn work(offer: Offer) {
  Console.print("booting {offer.image.path} from {offer.server}, as {offer.address}")
  _ = tasks.sleep(work_time)
}

// Answers queries until its task is canceled. It has one address to give, and two images.
fn serve(socket: net.Socket) {
  offers = ["2.0", "2.1"].map(version => Offer {
    server: "rack-1",
    address: :v4(0x0a00_0032),
    image: Image { path: "lab-{version}.img", version },
  })

  loop {
    var bytes = List<u8>()
    :ok(_, sender) = Udp.receive(socket, edit bytes, max_datagram_size) else return
    query = json.decode<Query>(bytes) catch _ { continue }
    for offer in offers {
      kind: netboot.ReplyKind = match query.kind {
        :discover => :offer
        :request(wanted) | :renew(wanted) if wanted == offer => :confirm
        :request(_) | :renew(_) | :release(_) => continue
      }

      // If this is lost, the client tries again.
      _ = Udp.reply(socket, sender, json.encode(Reply {
        transaction: query.transaction,
        kind,
        offer,
        lease_seconds: if kind == :confirm { lease_seconds } else { none },
      }))
    }
  }
}

fn port_of(socket: net.Socket) -> net.Port? { net.Port.of(try net.LocalPort.of_socket(socket)) }

fn main() -> u8 {
  server_socket = net.listen_udp(loopback, 0)
  port = port_of(server_socket) else panic("a socket that was just opened has a port")
  client_socket = net.listen_udp(loopback, 0)
  if Datagrams.set_option(client_socket, :broadcast, :on) is :failed(_) {
    Log.line("this machine doesn't allow broadcasts")
    return 1
  }

  (code, _) = tasks.race(
    () => {
      run_machine(client_socket, port) catch e {
        Log.line("{e}")
        return u8(1)
      }

      0
    },
    () => serve(server_socket),
  )

  code
}
