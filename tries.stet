// Listens for the verdict on one try of a renewal.

part of netboot

// A try has a wait and then a delay, and its verdict counts in both.
type Try {
  exchange: Exchange,
  count: Int,            // of the renewal's tries, with this one
  asked: MonotonicTime,  // just before its query was sent
  wait_ends: MonotonicTime,
  delay: Delay,
}

fn Try.next_due(self) -> MonotonicTime { @wait_ends + @delay.drawn }

// How long to leave the transport alone after a failed receive, so that a broken one can't spin.
const rest_after_failure = 1ms

// Goes through what's left of the wait and the delay. Returns none once the next try is due or the
// transaction has expired.
fn Try.await_verdict(edit self, offer: Offer) -> Verdict? {
  if now() < @wait_ends {
    if @listen(offer, @wait_ends) is some(verdict) { return verdict }
    @wait_ends = now()  // A failed call ends the wait early, and a slow one ends it late.
  }

  closes = min(@next_due(), @exchange.transaction.expires)
  loop {
    if @listen(offer, closes) is some(verdict) { return verdict }
    time_left = closes - now()
    if time_left <= 0s { return @catch_up(offer) }
    pause(min(rest_after_failure, time_left))
  }
}

// Returns none at the deadline or the transaction's expiry, or as soon as a call fails.
fn Try.listen(self, offer: Offer, deadline: MonotonicTime) -> Verdict? {
  transaction = @exchange.transaction
  loop {
    reply = try (next_reply(min(deadline, transaction.expires)) catch Setback(_) { none })
    if transaction.verdict_in(reply, offer, @asked, now()) is some(verdict) { return verdict }
  }
}

// Reads what the transport already has, in case the verdict came while the client couldn't listen.
// The second task ends this at its first wait, and the deadline ends it if messages never let up.
fn Try.catch_up(self, offer: Offer) -> Verdict? {
  deadline = now() + 1ms
  tasks.cancel_when(
    () => @listen(offer, deadline) catch Interruption(:canceled) { none },
    () => { _ = tasks.sleep(0s) },
  )
}
