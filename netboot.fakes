// Boot servers on a simulated network, for the tests of programs that use this package.

import tasks

// What a server does with one query.
pub type Action =
  | answer            // It makes its offers, or confirms the request or renewal, at once.
  | drop              // Its reply is lost.
  | delay(Duration)   // Its reply comes this much later.
  | repeat(Duration)  // It answers at once, and a copy comes this much later.
  | decline           // It declines the request or renewal, or makes no offers.
  | vanish            // It answers neither this query nor any later one.

// An action for each query in turn. The last one goes on for good, so `[:drop]` loses every reply
// and `[:drop, :answer]` loses just the first.
pub type Script = List<Action> where not it.is_empty()

// The length of the lease in each confirmation that a server sends, where none is an endless one.
// The last goes on for good. A query that's dropped or declined doesn't use one up.
pub type LeaseLengths = List<LeaseSeconds?> where not it.is_empty()

// A server only looks at the requests and renewals for its own offers.
pub data ScriptedServer {
  at: Address,
  offers: List<Offer>,
  on_discover: Script = [:answer],
  on_request: Script = [:answer],
  on_renew: Script = [:answer],
  lease_seconds: LeaseLengths = [none],
}

pub data SentQuery { time: MonotonicTime, to: Address, query: Query }

data ReplyInFlight { arrives: MonotonicTime, reply: Reply }

// A Transport. A query to `broadcast` reaches every server, and any other reaches the one that's at
// its address.
pub type FakeNetwork {
  broadcast: Address,
  servers: List<ScriptedServer>,
  in_flight: List<ReplyInFlight> = [],  // in the order that they'll arrive
  pub readonly sent: List<SentQuery> = [],
}

pub fn FakeNetwork.new(broadcast: Address, take servers: List<ScriptedServer>) -> FakeNetwork {
  FakeNetwork { broadcast, servers }
}

// Delivers any reply to the client after a delay, such as a forged one or another machine's.
pub fn FakeNetwork.inject(edit self, take reply: Reply, delay: Duration = 0s) {
  arrives = Clock.monotonic() + delay
  at = @in_flight.partition_point(other => other.arrives <= arrives)
  @in_flight.insert(at, ReplyInFlight { arrives, reply })
}

pub FakeNetwork is Transport {
  fn send(edit self, to: Address, query: Query) -> Transport.send {
    @sent.push(SentQuery { time: Clock.monotonic(), to, query })

    var replies = List<(Reply, Duration)>()
    for edit server in @servers {
      if to == @broadcast or to == server.at { replies.append(server.respond(query)) }
    }

    for (reply, delay) in take replies { @inject(reply, delay) }
    :sent
  }

  fn receive(edit self) -> Transport.receive {
    wait = if @in_flight.first() is some(next) { next.arrives - Clock.monotonic() } else { forever }
    if wait > 0s and tasks.sleep(wait) != :woke { return :canceled }
    if @in_flight.is_empty() { :timed_out } else { :received(@in_flight.remove(0).reply) }
  }
}

// Takes the next action in the server's script, and returns each reply with its delay.
fn ScriptedServer.respond(edit self, query: Query) -> List<(Reply, Duration)> {
  transaction = query.transaction
  match query.kind {
    :discover => {
      action = advance(edit @on_discover)
      if action == :decline { return [] }
      @perform(action, @offers.map(offer => Reply { transaction, kind: :offer, offer }))
    }
    :request(offer) => {
      if not @offers.has(offer) { return [] }
      action = advance(edit @on_request)
      @give_verdict(action, transaction, offer)
    }
    :renew(offer) => {
      if not @offers.has(offer) { return [] }
      action = advance(edit @on_renew)
      @give_verdict(action, transaction, offer)
    }
    :release(_) => []
  }
}

fn ScriptedServer.give_verdict(
  edit self,
  action: Action,
  transaction: TransactionId,
  offer: Offer,
) -> List<(Reply, Duration)> {
  replies: List<Reply> = match action {
    :drop | :vanish => []
    :decline => [Reply { transaction, kind: :decline, offer }]
    :answer | :delay(_) | :repeat(_) => [
      Reply { transaction, kind: :confirm, offer, lease_seconds: @next_lease() },
    ]
  }

  @perform(action, replies)
}

fn ScriptedServer.next_lease(edit self) -> LeaseSeconds? {
  if @lease_seconds.size > 1 { @lease_seconds.remove(0) } else { @lease_seconds[0] }
}

fn ScriptedServer.perform(edit self, action: Action, replies: [Reply]) -> List<(Reply, Duration)> {
  if action == :vanish { @offers.clear() }
  delays: List<Duration> = match action {
    :answer | :decline => [0s]
    :drop | :vanish => []
    :delay(delay) => [delay]
    :repeat(gap) => [0s, gap]
  }

  delays.flat_map(delay => replies.map(reply => (reply, delay)))
}

fn advance(edit script: Script) -> Action {
  if script.size > 1 { script.remove(0) } else { script[0] }
}
