// Boot servers on a simulated network, for the tests of programs that use this package.

import tasks

pub data ScriptedServer { at: Address, offers: List<Offer> }

pub data SentQuery { time: MonotonicTime, to: Address, query: Query }

data ReplyInFlight { arrives: MonotonicTime, reply: Reply }

// A Transport. A query to `broadcast` reaches every server, and any other reaches the one that's at
// its address.
pub type FakeNetwork {
  broadcast: Address,
  servers: List<ScriptedServer>,
  in_flight: List<ReplyInFlight> = [],  // in the order that they'll arrive
  pub readonly sent: List<SentQuery> = [],
}

pub fn FakeNetwork.new(broadcast: Address, take servers: List<ScriptedServer>) -> FakeNetwork {
  FakeNetwork { broadcast, servers }
}

// Delivers any reply to the client after a delay, such as a forged one or another machine's.
pub fn FakeNetwork.inject(edit self, take reply: Reply, delay: Duration = 0s) {
  arrives = Clock.monotonic() + delay
  at = @in_flight.partition_point(other => other.arrives <= arrives)
  @in_flight.insert(at, ReplyInFlight { arrives, reply })
}

pub FakeNetwork is Transport {
  fn send(edit self, to: Address, query: Query) -> Transport.send {
    @sent.push(SentQuery { time: Clock.monotonic(), to, query })
    reached = @servers.filter(server => to == @broadcast or to == server.at)
    for reply in reached.flat_map(server => server.replies_to(query)) { @inject(reply) }
    :sent
  }

  fn receive(edit self) -> Transport.receive {
    wait = if @in_flight.first() is some(next) { next.arrives - Clock.monotonic() } else { forever }
    if wait > 0s and tasks.sleep(wait) != :woke { return :canceled }
    if @in_flight.is_empty() { :timed_out } else { :received(@in_flight.remove(0).reply) }
  }
}

fn ScriptedServer.replies_to(self, query: Query) -> List<Reply> {
  match query.kind {
    :discover => @offers.map(offer => Reply { transaction: query.transaction, kind: :offer, offer })
    :request(offer) if @offers.has(offer) => [
      Reply { transaction: query.transaction, kind: :confirm, offer },
    ]
    :request(_) => []
  }
}
