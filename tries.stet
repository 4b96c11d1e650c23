// One try of a renewal, from its query to its verdict.

part of netboot

// A try has a wait and then a delay, and its verdict counts in both.
type Try {
  exchange: Exchange,
  count: Int,            // of the renewal's tries, with this one
  asked: MonotonicTime,  // just before its query was sent
  wait_ends: MonotonicTime,
  delay: Delay,
}

fn Try.next_due(self) -> MonotonicTime { @wait_ends + @delay.drawn }

// Whether it goes to a configured address, expires by the lease's end and has its turn's delay.
spec fn Try.fits(self, config: Config, term: Term) -> Bool {
  config.is_configured(@exchange.to)
    and @exchange.timing == config.timing
    and term.ends is some(end)
    and @exchange.transaction.expires <= end
    and delays.is_latest(@delay, config.timing, @count)
}

// Whether this try has been sent and no query is later, or is `first` and there has been no query.
spec fn Try.is_latest(self, first: Try?) -> Bool {
  (Transport.send never called and first is some(carried) and @is_same_as(carried))
    or (any Try.send returned sent { @is_same_as(sent) }
      and every Transport.send(_, query) returned _ {
        query.transaction.number <= @exchange.transaction.id.number
      })
}

// Only the end of a try's wait ever moves.
spec fn Try.is_same_as(self, other: Try) -> Bool { self == Try { ..other, wait_ends: @wait_ends } }

// Whether the latest reply confirmed this offer in time, and granted this term, which hadn't ended.
spec fn Try.was_just_confirmed(self, offer: Offer, term: Term) -> Bool {
  @exchange.has_confirmation(offer) and is_granted_from(@asked, term)
}

// Whether a look at the clock has shown this time, or the transaction's expiry.
spec fn Try.has_reached(self, deadline: MonotonicTime) -> Bool {
  any now returned time { time >= deadline or time >= @exchange.transaction.expires }
}

// Sends a try's query and starts its wait.
fn Try.send(take exchange: Exchange, offer: Offer, count: Int, delay: Delay) -> Try {
  claim before Transport.send(to, query) {
    to == old exchange.to
      and query.transaction == old exchange.transaction.id
      and query.client == old exchange.client
      and query.kind == :renew(offer)
  }

  // The try is the one that was asked for, and dates from just before the send.
  claim if succeeds {
    result.exchange == old exchange
      and result.count == count
      and result.delay == delay
      and last Exchange.send returned sending
      and result.asked == sending.started
  }

  // The wait is a whole one from the send's end, unless the transaction expires first.
  claim if succeeds {
    after Exchange.send returned sending {
      sending.outcome is :failed | :expired
        or (last Exchange.deadline_in(_, wait) returned deadline
          and wait == result.exchange.timing.confirmation_wait
          and result.wait_ends >= deadline)
    }
  }

  claim if succeeds {
    last now returned time
      and result.wait_ends >= time
      and after Transport.send returned _ { now called }
  }

  sending = exchange.send(:renew(offer))
  wait_ends = match sending.outcome {
    // A send that blocks can outlast the expiry, and the delay mustn't start before it ends.
    :sent | :interrupted => max(exchange.deadline_in(exchange.timing.confirmation_wait), now())
    :failed | :expired => now()
  }

  Try { exchange, count, asked: sending.started, wait_ends, delay }
}

// How long to leave the transport alone after a failed receive, so that a broken one can't spin.
const rest_after_failure = 1ms

// Goes through what's left of the wait and the delay. Returns none once the next try is due or the
// transaction has expired.
fn Try.hear_out(edit self, offer: Offer) -> Verdict? {
  // A verdict that's read in time is returned, even if the task has been canceled.
  claim if succeeds and result is some(:confirmed(term)) { @was_just_confirmed(offer, term) }
  claim if succeeds and result is not none {
    @exchange.has_read_verdict(offer)
  } else {
    @exchange.has_no_verdict(offer)
  }

  claim was_closed() == (fails Interruption.transport_closed)
  claim before Transport.receive() { not was_closed() and (old @exchange).has_no_verdict(offer) }
  claim before pause(_) { not was_closed() }

  // It listens until the next try is due or the transaction expires, but for short rests.
  claim if succeeds and result is none { @has_reached(@wait_ends + @delay.drawn) }
  claim before pause(delay) { delay <= 1ms and last Try.listen returned none }

  // Nothing waits past the expiry.
  claim before next_reply(deadline) { deadline <= old @exchange.transaction.expires }
  claim before pause(delay) {
    last now returned time and delay <= old @exchange.transaction.expires - time
  }

  // Only a failed call makes the wait shorter.
  claim @is_same_as(old self)
  claim @wait_ends == old @wait_ends
    or @has_reached(old @wait_ends)
    or Transport.receive returned :malformed

  if now() < @wait_ends {
    if @listen(offer, @wait_ends) is some(verdict) { return verdict }
    @wait_ends = now()  // A failed call ends the wait early, and a slow one ends it late.
  }

  closes = min(@next_due(), @exchange.transaction.expires)
  loop {
    invariant @exchange.has_no_verdict(offer) and not was_closed()

    if @listen(offer, closes) is some(verdict) { return verdict }
    time_left = closes - now()
    if time_left <= 0s { return @catch_up(offer) }
    pause(min(rest_after_failure, time_left))
  }
}

// A failed call only ends the listening, since the try's verdict may still come.
fn Try.listen(self, offer: Offer, deadline: MonotonicTime) -> Verdict? {
  @exchange.listen(offer, @asked, deadline) catch Setback(_) { none }
}

// Reads what the transport already has, in case the verdict came while the client couldn't listen.
// The second task ends this at its first wait, and the deadline ends it if messages never let up.
fn Try.catch_up(self, offer: Offer) -> Verdict? {
  claim before tasks.Tasks.sleep(_, amount) { amount == 0 } except [Transport]

  deadline = now() + 1ms
  tasks.cancel_when(
    () => @listen(offer, deadline) catch Interruption(:canceled) { none },
    () => { _ = tasks.sleep(0s) },
  )
}
