// Transports that stand between the client and the enclosing one, and misbehave in some way.

import netboot { Address, Query, QueryKind, Reply, ReplyKind, SentQuery, Transport }
import sim
import tasks

// What goes wrong with one send. The query goes out in every case but the last.
pub type SendFault =
  | slow(Duration)       // The send takes this long, unless it's interrupted.
  | blocking(Duration)   // It takes this long, and can't be interrupted.
  | timed_out(Duration)  // It takes this long, and says that it timed out.
  | closed
  | failed

// The first `count` sends of these kinds have this fault.
pub data FaultySender { kinds: List<QueryKind>, fault: SendFault, count: Int = Int.max_value() }

pub FaultySender is Transport {
  fn send(edit self, to: Address, query: Query) -> Transport.send {
    if @count == 0 or not @kinds.has(query.kind) { return Transport.send(to, query) }
    @count -= 1
    if @fault == :failed { return :failed }

    outcome = Transport.send(to, query)
    match @fault {
      :slow(time) => if tasks.sleep(time) == :woke { outcome } else { :canceled }
      :blocking(time) => {
        sim.block_core(time)
        outcome
      }
      :timed_out(time) => {
        _ = tasks.sleep(time)
        :timed_out
      }
      :closed => :closed
      :failed => never
    }
  }

  forward receive
}

// A receive waits up to this long for a reply, whatever its time limit.
pub data Overrunning { time: Duration }

pub Overrunning is Transport {
  fn receive(self) -> Transport.receive { tasks.uncanceled(@time, () => Transport.receive()) }

  forward send
}

// Blocks for this long before it hands over a reply of this kind, and can't be interrupted
// meanwhile.
pub data HoldingBack { kind: ReplyKind, time: Duration }

pub HoldingBack is Transport {
  fn receive(self) -> Transport.receive {
    outcome = Transport.receive()
    if outcome is :received(reply) and reply.kind == @kind { sim.block_core(@time) }
    outcome
  }

  forward send
}

// Turns each confirmation for one of these transactions into a decline, so that one can come late.
pub data Refusing { numbers: List<Int> }

pub Refusing is Transport {
  fn receive(self) -> Transport.receive {
    outcome = Transport.receive()
    :received(reply) = outcome else return outcome
    if reply.kind != :confirm or not @numbers.has(reply.transaction.number) { return outcome }
    :received(Reply { ..reply, kind: :decline })
  }

  forward send
}

// The first receive that's waiting at this time, or that starts after it, has this outcome.
pub data Hiccup { time: MonotonicTime?, outcome: Transport.receive }

pub Hiccup is Transport {
  fn receive(edit self) -> Transport.receive {
    time = @time else return Transport.receive()
    outcome = tasks.limit_waits(time - Clock.monotonic(), () => Transport.receive())
    if outcome is :received(_) or Clock.monotonic() < time { return outcome }
    @time = none
    @outcome
  }

  forward send
}

// Each receive takes this long, whatever its time limit, and then has this outcome.
pub data Blocking { time: Duration, outcome: Transport.receive }

pub Blocking is Transport {
  fn receive(self) -> Transport.receive {
    if @time > 0s { _ = tasks.uncanceled(forever, () => tasks.sleep(@time)) }
    @outcome
  }

  forward send
}

// Every call that starts at this time or later says that it's closed.
pub data Closing { at: MonotonicTime }

pub Closing is Transport {
  fn send(self, to: Address, query: Query) -> Transport.send {
    if Clock.monotonic() < @at { Transport.send(to, query) } else { :closed }
  }

  fn receive(self) -> Transport.receive {
    if Clock.monotonic() < @at { Transport.receive() } else { :closed }
  }
}

// Fails or closes whenever the simulation says so. It keeps its own log, since `calls` only lists
// the calls that it passes on.
pub data Breakable {
  asked: List<SentQuery> = [],
  heard: List<(MonotonicTime, Reply)> = [],
  failed_sends: Int = 0,
  closes: Int = 0,
}

pub Breakable is Transport {
  fn send(edit self, to: Address, query: Query) -> Transport.send {
    @asked.push(SentQuery { time: Clock.monotonic(), to, query })
    if sim.should_fail("send is closed") {
      @closes += 1
      return :closed
    }

    if not sim.should_fail("send") { return Transport.send(to, query) }
    @failed_sends += 1
    :failed
  }

  fn receive(edit self) -> Transport.receive {
    if sim.should_fail("receive is closed") {
      @closes += 1
      return :closed
    }

    outcome = Transport.receive()
    if outcome is :received(reply) { @heard.push((Clock.monotonic(), reply)) }
    outcome
  }
}
