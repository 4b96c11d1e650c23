// One renewal of a lease, from the wait for halfway until a server gives a verdict.

part of netboot

// Once a renewal is due, goes round the addresses until one of them confirms.
fn Lease.renew(edit self) {
  // Only a confirmation that came in time renews the lease.
  claim if succeeds { @was_just_renewed(old @term) }

  // Otherwise the lease stands as it was, or is cut short by a decline.
  claim if fails {
    if @ended_by == old @ended_by {
      @term == old @term
    } else {
      @term.ends is some(end) and (old @term).ends is some(was) and end <= was
    }
  }

  claim succeeds or @confirmed_at == old @confirmed_at
  claim @ended_by == old @ended_by or Try.hear_out returned some(:declined)
  claim if Try.hear_out returned some(:declined) {
    fails KeepError.declined and @ended_by == :declined
  }

  // Every query is for the latest transaction. None is sent before half of the lease has gone, once
  // it's over, or for an endless one.
  claim before Transport.send(_, query) {
    last Lease.open_exchange returned exchange
      and query.transaction == exchange.transaction.id
      and old @ended_by is none
      and (old @term).ends is some(end)
      and last now returned time
      and time < end
      and any now returned seen { seen >= (old @term).starts + (end - (old @term).starts) / 2 }
  }

  // No wait outlasts its transaction or the lease, and no sleep outlasts the lease.
  claim before Exchange.send(exchange, _) { (old self).is_new_exchange(exchange) }
  claim never uses next_reply except [Try.hear_out]
  claim before Try.hear_out(latest, offer) {
    offer == old @offer and old @ended_by is none and latest.fits(old @config, old @term)
  }

  claim before pause(delay) {
    if (old @term).ends is some(end) { last now returned time and delay <= end - time }
  }

  // The try that's heard out is the latest, whether this call sent it or an earlier one.
  claim before Try.hear_out(latest, _) { latest.is_latest(old @paused_try) }
  claim before Lease.next_try(_, _) {
    (old @paused_try is none or Try.hear_out called)
      and after Lease.next_try returned _ { Try.hear_out called }
  }

  // No retry goes out before that try's wait and delay have passed.
  claim never uses Exchange.send except [Lease.next_try]
  claim before Lease.next_try(_, previous) {
    is_latest_try(previous, old @paused_try)
      and if previous is some(latest) {
        any now returned time { time >= latest.wait_ends + latest.delay.drawn }
      }
  }

  // A cancel leaves that try to be carried on. Otherwise the next renewal is afresh.
  claim if fails Interruption.canceled { is_latest_try(@paused_try, old @paused_try) }
  claim if succeeds or fails Interruption.transport_closed { @paused_try is none }

  // The claims in `keep` rely on these.
  claim @has_counted_from(old @last_id)
  claim was_closed() == (fails Interruption.transport_closed)
  claim if succeeds {
    last Try.hear_out returned some(:confirmed(term)) and term == @term
  } else {
    not was_renewed()
  }

  claim (old self).was_held()
    or ((fails KeepError.declined or fails KeepError.ran_out or fails KeepError.given_back)
      and @ended_by == old @ended_by
      and Transport.send never called
      and pause never called)

  @wait_for_halfway()

  // Only a cancel hands the try back to the lease. After a verdict or a closed transport, no reply
  // to it can count, so the next renewal starts afresh.
  var latest = @paused_try.take()
  (verdict, from) = @seek_verdict(edit latest) catch Interruption(:canceled) {
    @paused_try = latest
    fail Interruption.canceled
  }

  match verdict {
    :confirmed(term) => {
      @term = term
      @confirmed_at = from
    }
    :declined => {
      @cut_short(:declined)
      fail KeepError.declined
    }
  }
}

// Whether the latest reply confirmed this offer for the latest try, and granted this term. A look
// at the clock after it was read showed that neither the transaction nor the old term had ended.
spec fn Lease.was_just_renewed(self, before: Term) -> Bool {
  last Try.hear_out(latest, _) returned _
    and latest.was_just_confirmed(@offer, @term)
    and last now returned time
    and is_before_end(time, before)
    and latest.exchange.to == @confirmed_at
}

spec fn was_renewed() -> Bool { Try.hear_out returned some(:confirmed(_)) }

// Whether this is the latest try, or is `first` if there has been none since.
spec fn is_latest_try(given: Try?, first: Try?) -> Bool {
  if given is some(latest) {
    latest.is_latest(first)
  } else {
    first is none and Transport.send never called
  }
}

// Hears out the latest try and sends the next, until one gets a verdict. Returns that, and the
// address that the try went to.
fn Lease.seek_verdict(edit self, edit latest: Try?) -> (Verdict, Address) {
  proved require @ended_by is none and @term.ends is not none
  proved require if latest is some(current) { current.fits(@config, @term) }

  // The claims in `keep` rely on these.
  claim @has_counted_from(old @last_id)
  claim was_closed() == (fails Interruption.transport_closed)
  claim before Transport.send(_, _) { not was_closed() }
  claim before Transport.receive() { not was_closed() }

  loop {
    invariant @has_counted_from(old @last_id)
    invariant not was_closed()
    invariant not was_renewed()
    invariant is_latest_try(latest, old latest)
    invariant if latest is some(current) { current.fits(@config, @term) }

    if edit latest is some(current) {
      if current.hear_out(@offer) is some(verdict) { return (verdict, current.exchange.to) }
      @wait_until(current.next_due())
    }

    latest = @next_try(latest)
  }
}

// Starts the try that follows this one, or a renewal's first.
fn Lease.next_try(edit self, previous: Try?) -> Try {
  proved require @ended_by is none and @term.ends is not none
  proved require if previous is some(latest) { latest.fits(@config, @term) }

  // It returns the try that was sent. A cancel either comes before the send, or leaves a try.
  claim if succeeds { last Try.send returned sent and result == sent }
  claim if fails Interruption.canceled { Transport.send never called }

  // The claims in `keep` rely on these.
  claim @has_counted_from(old @last_id)
  claim was_closed() == (fails Interruption.transport_closed)

  // Each delay is within the spread of a plain delay, and those start at the first and double.
  // Delays never shrink, or exceed the cap.
  claim if succeeds {
    result.count == (previous?.count else 0) + 1
      and delays.is_latest(result.delay, @config.timing, result.count)
      and if previous is some(latest) { latest.delay.drawn <= result.delay.drawn }
  }

  stop_if_canceled()  // This comes first, so that a cancel doesn't use up an id.
  earlier = previous?.count else 0
  exchange = @open_exchange(@config.renewal_address(@confirmed_at, earlier))
  Try.send(exchange, @offer, earlier + 1, delays.draw(@config.timing, previous?.delay))
}

fn Lease.wait_for_halfway(self) {
  if @term.halfway() is some(halfway) { return @wait_until(halfway) }
  loop { pause(forever) }
}

// A sleep of `forever`, which is about 31 years, never wakes, and half a lease can be longer.
const longest_sleep = forever / 2

// Fails as soon as the lease is over.
fn Lease.wait_until(self, deadline: MonotonicTime) {
  claim if succeeds { last now returned time and time >= deadline }

  loop {
    invariant pause never called or @was_held()

    time = now()
    if @why_over(time) is some(reason) { fail reason }
    if time >= deadline { return }
    pause(min(@term.cap(deadline) - time, longest_sleep))
  }
}
