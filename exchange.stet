// Sending queries and reading replies, for a boot and a lease alike. Nothing else calls Transport.

part of netboot

// Why a transaction came to nothing.
pub table Setback  | description: Str {
  transport_failed | "a call to the transport failed"
  no_offers        | "no offer came"
  offers_rejected  | "the policy rejected every offer"
  declined         | "the request was declined"
  unconfirmed      | "no confirmation came"
  expired          | "the transaction expired"
}

// The traffic of one transaction, which is a try of a boot or a renewal, or a release. All of its
// queries go to one configured address, so a forged reply can't make the client send anywhere new.
type Exchange { transaction: Transaction, client: Text, to: Address, timing: Timing }

// After an interrupted send, the query may have gone out. A wait for its reply notices the cancel
// or the expiry. If the transaction had already expired, the transport wasn't called.
type SendOutcome = sent | interrupted | failed | expired

// `started` is the time just before the send. A lease that's granted in reply runs from then.
data Sending { started: MonotonicTime, outcome: SendOutcome }

fn Exchange.send(self, take kind: QueryKind) -> Sending {
  claim before Transport.send(_, _) { is_limited_to(@transaction.expires) } except [Transport]

  // It looks at the clock once, before the send.
  claim before Transport.send(_, _) { now called }
  claim now.calls.size <= 1
  claim if succeeds { last now returned time and result.started == time }

  stop_if_canceled()
  started = now()
  if @transaction.has_expired(started) { return Sending { started, outcome: :expired } }

  query = Query { transaction: @transaction.id, client: @client, kind }
  time_left = @transaction.expires - started
  outcome: SendOutcome = match tasks.limit_waits(time_left, () => Transport.send(@to, query)) {
    :sent => :sent
    :timed_out | :canceled => :interrupted
    :failed | :malformed => :failed
    :closed => fail Interruption.transport_closed
  }

  Sending { started, outcome }
}

fn Exchange.deadline_in(self, wait: Duration) -> MonotonicTime {
  claim last now returned time and result == min(time + wait, @transaction.expires)

  min(now() + wait, @transaction.expires)
}

// Reads replies until one is a verdict on the offer, which was asked about at `asked`. Returns none
// at the deadline, or at the transaction's expiry if that's sooner.
fn Exchange.listen(self, offer: Offer, asked: MonotonicTime, deadline: MonotonicTime) -> Verdict? {
  claim if succeeds and result is some(:confirmed(term)) {
    @has_confirmation(offer) and is_granted_from(asked, term)
  }

  claim if succeeds and result is not none {
    @has_read_verdict(offer)
  } else {
    @has_no_verdict(offer)
  }

  // Only a cancel or a call that goes wrong ends it early.
  claim if succeeds and result is none {
    last now returned time and time >= min(deadline, @transaction.expires)
  }

  claim if fails Setback(_) {
    fails Setback.transport_failed and last Transport.receive returned :malformed
  }

  claim was_closed() == (fails Interruption.transport_closed)
  claim before Transport.receive() { not was_closed() and @has_no_verdict(offer) }

  loop {
    invariant @has_no_verdict(offer) and not was_closed()

    reply = try next_reply(min(deadline, @transaction.expires))
    if @transaction.verdict_in(reply, offer, asked, now()) is some(verdict) { return verdict }
  }
}

// Returns none once the deadline has passed, however many messages are still waiting.
fn next_reply(deadline: MonotonicTime) -> Reply? {
  claim before Transport.receive() { is_limited_to(deadline) } except [Transport]
  claim before Transport.receive() {
    after Transport.receive returned _ { now called }
  }

  // It loses no reply.
  claim if succeeds {
    every Transport.receive() returned outcome {
      if outcome is :received(reply) { result == reply }
    }
  }

  claim was_closed() == (fails Interruption.transport_closed)
  claim before Transport.receive() { not was_closed() }

  loop {
    stop_if_canceled()
    time_left = deadline - now()
    if time_left <= 0s { return none }

    match tasks.limit_waits(time_left, () => Transport.receive()) {
      :received(reply) => return reply
      :unreadable | :timed_out | :canceled => {}
      :malformed => fail Setback.transport_failed
      :closed => fail Interruption.transport_closed
    }
  }
}

// Whether a `tasks.limit_waits` is in force, for no more than the time that was left until the
// deadline at the last look at the clock. The runtime rounds that up to a whole millisecond.
spec fn is_limited_to(deadline: MonotonicTime) -> Bool {
  tasks.Tasks.enter_scope.calls.size == tasks.Tasks.leave_scope.calls.size + 1
    and last tasks.Tasks.enter_scope(kind, ms) returned _
    and kind == :limit
    and last now returned time
    and ms <= (deadline - time).micros().ceil_div(1000)
}

spec fn was_closed() -> Bool {
  Transport.send returned :closed or Transport.receive returned :closed
}

spec fn confirms(reply: Reply, id: TransactionId, offer: Offer) -> Bool {
  reply.transaction == id and reply.kind == :confirm and reply.offer == offer
}

// Whether the latest reply confirmed this offer, and the clock then showed that it was in time.
spec fn Exchange.has_confirmation(self, offer: Offer) -> Bool {
  last Transport.receive returned :received(reply)
    and confirms(reply, @transaction.id, offer)
    and last now returned time
    and time < @transaction.expires
    and after Transport.receive returned _ { now called }
}

// Whether this term runs from `start`, for as long as the latest reply says, and hadn't ended at
// the last look at the clock.
spec fn is_granted_from(start: MonotonicTime, term: Term) -> Bool {
  last Transport.receive returned :received(reply)
    and last now returned time
    and term.starts == start
    and if reply.lease_seconds is some(seconds) {
      term.ends is some(end) and end == term.starts + 1s * seconds and time < end
    } else {
      term.ends is none
    }
}

spec fn Exchange.has_read_verdict(self, requested: Offer) -> Bool {
  any Transport.receive() returned :received(reply) {
    reply.transaction == @transaction.id and reply.offer == requested and reply.kind != :offer
  }
}

// Whether every verdict that was read on this offer came too late.
spec fn Exchange.has_no_verdict(self, requested: Offer) -> Bool {
  not @has_read_verdict(requested) or any now returned time { time >= @transaction.expires }
}
