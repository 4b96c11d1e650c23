// One renewal of a lease, from the wait for halfway until a server gives a verdict.

part of netboot

// Once a renewal is due, goes round the addresses until one of them confirms.
fn Lease.renew(edit self) {
  // Only a confirmation that came in time renews the lease.
  claim if succeeds { @was_just_renewed(old @term) }

  // Otherwise the lease stands as it was, or is cut short by a decline.
  claim if fails {
    if @ended_by == old @ended_by {
      @term == old @term
    } else {
      @term.ends is some(end) and (old @term).ends is some(was) and end <= was
    }
  }

  claim succeeds or @confirmed_at == old @confirmed_at
  claim @ended_by == old @ended_by or Try.hear_out returned some(:declined)
  claim if Try.hear_out returned some(:declined) {
    fails KeepError.declined and @ended_by == :declined
  }

  // Every query is for the latest transaction. None is sent before half of the lease has gone, once
  // it's over, or for an endless one.
  claim before Transport.send(_, query) {
    last Lease.open_exchange returned exchange
      and query.transaction == exchange.transaction.id
      and old @ended_by is none
      and (old @term).ends is some(end)
      and last now returned time
      and time < end
      and any now returned seen { seen >= (old @term).starts + (end - (old @term).starts) / 2 }
  }

  // No wait outlasts its transaction or the lease, and no sleep outlasts the lease.
  claim before Exchange.send(exchange, _) { (old self).is_new_exchange(exchange) }
  claim never uses next_reply except [Try.hear_out]
  claim before Try.hear_out(latest, offer) {
    offer == old @offer and latest.fits(old @config, old @term)
  }

  claim before pause(delay) {
    if (old @term).ends is some(end) { last now returned time and delay <= end - time }
  }

  // The try that's heard out is the latest, whether this call sent it or an earlier one.
  claim before Try.hear_out(latest, _) { latest.is_latest(old @latest_try) }
  claim before Lease.send_try(_) {
    (old @latest_try is none or Try.hear_out called)
      and after Lease.send_try returned _ { Try.hear_out called }
  }

  // A cancel leaves that try to be carried on. After a confirmation, the next renewal is afresh.
  claim if fails Interruption.canceled { @has_latest_try(old @latest_try) }
  claim if succeeds { @latest_try is none }

  // The claims in `keep` rely on these.
  claim @has_counted_from(old @last_id)
  claim was_closed() == (fails Interruption.transport_closed)
  claim if succeeds {
    last Try.hear_out returned some(:confirmed(term)) and term == @term
  } else {
    not was_renewed()
  }

  claim (old self).was_held()
    or ((fails KeepError.declined or fails KeepError.ran_out or fails KeepError.given_back)
      and @ended_by == old @ended_by
      and Transport.send never called
      and pause never called)

  @wait_for_halfway()
  loop {
    invariant @term == old @term and @confirmed_at == old @confirmed_at and @ended_by is none
    invariant @has_counted_from(old @last_id) and not was_renewed() and not was_closed()
    invariant @has_latest_try(old @latest_try)

    if edit @latest_try is some(latest) and latest.hear_out(@offer) is some(verdict) {
      return @accept(verdict, copy latest.exchange.to)
    }

    @send_try()
  }
}

// Whether the latest reply confirmed this offer for the latest try, and granted this term. A look
// at the clock after it was read showed that neither the transaction nor the old term had ended.
spec fn Lease.was_just_renewed(self, before: Term) -> Bool {
  last Try.hear_out(latest, _) returned _
    and latest.was_just_confirmed(@offer, @term)
    and last now returned time
    and is_before_end(time, before)
    and latest.exchange.to == @confirmed_at
}

spec fn was_renewed() -> Bool { Try.hear_out returned some(:confirmed(_)) }

// Whether it holds the latest try, or `first` if there has been none since.
spec fn Lease.has_latest_try(self, first: Try?) -> Bool {
  if @latest_try is some(latest) {
    latest.is_latest(first)
  } else {
    first is none and Transport.send never called
  }
}

fn Lease.accept(edit self, verdict: Verdict, from: Address) {
  proved require @config.is_configured(from) and @ended_by is none

  match verdict {
    :confirmed(term) => {
      @latest_try = none
      @term = term
      @confirmed_at = from
    }
    :declined => {
      @cut_short(:declined)
      fail KeepError.declined
    }
  }
}

// Sends the next try once it's due.
fn Lease.send_try(edit self) {
  proved require @ended_by is none and @term.ends is not none

  // No retry goes out before the last try's wait and delay have passed.
  claim before Transport.send(_, _) {
    if old @latest_try is some(previous) {
      any now returned time { time >= previous.wait_ends + previous.delay.drawn }
    }
  }

  // The lease holds the try that was sent.
  claim if succeeds { last Try.send returned sent and @latest_try == sent }

  // A cancel either comes before the send and changes nothing, or leaves this as the latest try.
  claim if fails Interruption.canceled {
    @latest_try == old @latest_try and Transport.send never called
  }

  // Each delay is within the spread of a plain delay, and those start at the first and double.
  // Delays never shrink, or exceed the cap.
  claim if succeeds {
    @latest_try is some(latest)
      and latest.count == ((old @latest_try)?.count else 0) + 1
      and delays.is_latest(latest.delay, @config.timing, latest.count)
      and if old @latest_try is some(previous) { previous.delay.drawn <= latest.delay.drawn }
  }

  if @latest_try is some(previous) { @wait_until(previous.next_due()) }
  stop_if_canceled()

  timing = @config.timing
  earlier = @latest_try?.count else 0
  round = @config.addresses_from(@confirmed_at)
  exchange = @open_exchange(round[(earlier / timing.tries) % round.size])
  delay = delays.draw(timing, @latest_try?.delay)
  @latest_try = Try.send(exchange, @offer, earlier + 1, delay)
}

fn Lease.wait_for_halfway(self) {
  if @term.halfway() is some(halfway) { return @wait_until(halfway) }
  loop { pause(forever) }
}

// A sleep of `forever`, which is about 31 years, never wakes, and half a lease can be longer.
const longest_sleep = forever / 2

// Fails as soon as the lease is over.
fn Lease.wait_until(self, deadline: MonotonicTime) {
  claim if succeeds { last now returned time and time >= deadline }

  loop {
    invariant pause never called or @was_held()

    time = now()
    if @why_over(time) is some(reason) { fail reason }
    if time >= deadline { return }
    pause(min(@term.cap(deadline) - time, longest_sleep))
  }
}
