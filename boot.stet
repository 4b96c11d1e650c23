// A boot attempt, which makes one try after another until a server confirms an offer.

part of netboot

pub data FailedTry { to: Address, setback: Setback }

pub type BootError =
  | gave_up(List<FailedTry>)  // It lists every transaction, in order.
  | canceled                  // The calling task was canceled, or ran past its deadline.
  | transport_closed

BootError is Shown {
  fn text(self) -> Text {
    match self {
      :gave_up(tries) =>
        "gave up: " + tries.map(each => "{each.to}: {each.setback.description}").join("; ")
      :canceled => "the boot was canceled"
      :transport_closed => "the transport was closed"
    }
  }
}

table Interruption.boot_error(self) -> BootError {
  :canceled         => :canceled
  :transport_closed => :transport_closed
}

// Makes one boot attempt, and returns the lease on the offer that a server confirmed. It tries the
// broadcast address and then each fallback server, `timing.tries` times each. Each try is a new
// transaction.
//
// The policy gives each offer a rank, and the lowest is best. It rejects an offer by returning
// none.
pub fn boot(config: Config, policy: readonly fn(Offer) -> Int?) -> Lease fails BootError
    uses Clock, Random, Transport, tasks {
  // Confirmations. The offer is the one that was last requested, and its confirmation was read
  // after that request.
  claim if succeeds {
    last Transport.send(_, query) returned _ and query.kind == :request(result.offer)
  }

  claim if succeeds {
    after Transport.send returned _ { Transport.receive called }
  }

  // Expiry. A transaction lasts for the configured lifetime.
  claim before open_transaction(_, lifetime) { lifetime == config.timing.lifetime }

  // The offer was confirmed for the latest transaction, which hadn't expired at the last look at
  // the clock.
  claim if succeeds {
    last open_transaction returned current
      and last Transport.receive returned :received(reply)
      and confirms(reply, current.id, result.offer)
      and last now returned time
      and time < current.expires
  }

  // Every query is for the latest transaction, and none is sent once that has expired.
  claim before Transport.send(_, query) {
    last open_transaction returned current
      and query.transaction == current.id
      and last now returned time
      and time < current.expires
  }

  // Those looks at the clock came after the confirmation, and after the policy had run.
  claim if succeeds {
    after Transport.receive returned _ { now called }
  }

  claim before Transport.send(_, _) {
    after ranking.best_first returned _ { now called }
  }

  // No wait on the transport outlasts its transaction. These two functions set the time limits.
  claim never uses Transport except [Exchange.send, next_reply]
  claim before Exchange.send(exchange, _) {
    last open_transaction returned current and exchange.transaction == current
  }

  claim before next_reply(deadline) {
    last open_transaction returned current and deadline <= current.expires
  }

  // Queries. Every query names the machine.
  claim before Transport.send(_, query) { query.client == config.client }

  // No transaction id is reused, and each transaction has one discover.
  claim before Transport.send(_, query) {
    query.kind != :discover
      or every Transport.send(_, earlier) returned _ { earlier.transaction != query.transaction }
  }

  claim before open_transaction(id, _) {
    every open_transaction(earlier, _) returned _ { earlier != id }
  }

  // The policy. Only an offer that was made in this transaction is requested.
  claim before Transport.send(_, query) {
    if query.kind is :request(offer) { was_offered(query.transaction, offer) }
  }

  // The policy doesn't reject it, and every better offer from the window was requested first. Only
  // a silent server's offer is passed over, and only for a server that isn't silent.
  claim before Transport.send(_, query) {
    if query.kind is :request(offer) {
      policy(offer) is some(rank)
        and last Exchange.collect_offers(exchange) returned offers
        and exchange.transaction.id == query.transaction
        and offers.has(offer)
        and every other in offers {
          if policy(other) is some(other_rank) and other_rank < rank {
            was_requested(query.transaction, other)
              or (is_silent(query.transaction, other.server)
                and not is_silent(query.transaction, offer.server))
          }
        }
    }
  }

  // Silence. A silent server isn't asked again while another has an allowed offer that's still
  // unasked.
  claim before Transport.send(_, query) {
    if query.kind is :request(offer) and is_silent(query.transaction, offer.server) {
      last Exchange.collect_offers returned offers and every other in offers {
        policy(other) is none
          or was_requested(query.transaction, other)
          or is_silent(query.transaction, other.server)
      }
    }
  }

  // Only an address's last try goes on after silence, and each one is treated as a last try.
  claim before Transport.send(_, query) {
    open_transaction.calls.size % config.timing.tries == 0 or not has_silence(query.transaction)
  }

  claim before Exchange.negotiate(_, is_last_try, _) {
    is_last_try == (open_transaction.calls.size % config.timing.tries == 0)
  }

  // Delays. Every retry has a delay before it. Delays never shrink, or exceed the cap.
  claim before open_transaction(_, _) { pause.calls.size == open_transaction.calls.size }
  claim before pause(delay) {
    0s < delay <= config.timing.max_delay and every pause(earlier) returned _ { earlier <= delay }
  }

  // Each is within the spread of a plain delay, and those start at the first delay and double.
  claim before pause(delay) {
    delays.is_within(
      delay,
      config.timing.spread,
      delays.plain_delay(config.timing, pause.calls.size),
    )
  }

  // Nothing else adds to them.
  claim never uses tasks.Tasks.sleep except [pause, policy, Transport]

  // Addresses. Only configured addresses are sent to.
  claim before Transport.send(to, _) { to == config.broadcast or config.fallback_servers.has(to) }

  // The addresses get their tries in order, and it gives up only after all of them.
  claim before Transport.send(to, _) {
    turn = (open_transaction.calls.size - 1) / config.timing.tries
    to == if turn == 0 { config.broadcast } else { config.fallback_servers[turn - 1] }
  }

  claim if fails :gave_up(_) {
    open_transaction.calls.size == (1 + config.fallback_servers.size) * config.timing.tries
  }

  // A try only counts if its discover was sent.
  claim before pause(_) { has_sent_discover() }
  claim if fails :gave_up(_) { has_sent_discover() }

  // Ending early. That only happens if the task is canceled or the transport is closed.
  claim if fails :canceled { stop_if_canceled failed _ or pause failed _ }
  claim if fails :transport_closed { was_closed() }

  // A closed transport is always reported, and is never called or waited for again.
  claim if was_closed() { fails :transport_closed }
  claim before Transport.send(_, _) { not was_closed() }
  claim before Transport.receive() { not was_closed() }
  claim before pause(_) { not was_closed() }

  // The lease. It's the one that the confirmation grants, and it carries on from this boot.
  claim if succeeds { was_just_granted(result.term) and result.ended_by is none }
  claim if succeeds {
    result.config == config and last Transport.send(to, _) returned _ and to == result.confirmed_at
  }

  claim if succeeds {
    every Transport.send(_, query) returned _ { query.transaction.number <= result.last_id.number }
  }

  attempt = clock.random_id(Int.max_value()).hex(16)
  timing = config.timing
  var failed_tries = List<FailedTry>(), last_delay: Delay? = none
  addresses = [config.broadcast] + config.fallback_servers
  for address_index, to in addresses {
    invariant failed_tries.size == address_index * timing.tries
    invariant has_made_tries(failed_tries.size) and not was_closed()
    invariant failed_tries.is_empty() or has_sent_discover()
    invariant delays.is_latest(last_delay, timing, pause.calls.size)
    invariant is_longest_delay(last_delay)  // This keeps the proof about delays short.

    for try_index in 0..timing.tries {
      invariant failed_tries.size == address_index * timing.tries + try_index
      invariant has_made_tries(failed_tries.size) and not was_closed()
      invariant failed_tries.is_empty() or has_sent_discover()
      invariant delays.is_latest(last_delay, timing, pause.calls.size)
      invariant is_longest_delay(last_delay)  // This keeps the proof about delays short.

      if not failed_tries.is_empty() {
        delay = delays.draw(timing, last_delay)
        pause(delay.drawn) catch Interruption(why) { fail why.boot_error() }
        last_delay = delay
        prove is_longest_delay(last_delay)
      }

      transaction =
        open_transaction(TransactionId { attempt, number: failed_tries.size + 1 }, timing.lifetime)
      exchange = Exchange { transaction, client: config.client, to, timing }
      is_last_try = try_index == timing.tries - 1
      (offer, term) = exchange.negotiate(is_last_try, policy) catch problem {
        match problem {
          Setback(setback) => failed_tries.push(FailedTry { to, setback })
          Interruption(why) => fail why.boot_error()
        }

        continue
      }

      return Lease { offer, term, config, confirmed_at: to, last_id: transaction.id }
    }
  }

  // A cancel may be why the last try failed, and no delay follows that one to notice it.
  stop_if_canceled() catch Interruption(why) { fail why.boot_error() }
  fail BootError.gave_up(failed_tries)
}

// What the calls so far look like, between one try and the next.
spec fn has_made_tries(count: Int) -> Bool {
  open_transaction.calls.size == count
    and pause.calls.size == max(count - 1, 0)
    and every open_transaction(id, _) returned _ { id.number <= count }
    and every Transport.send(_, query) returned _ { query.transaction.number <= count }
    and every Exchange.await_verdict(exchange, _, _) returned _ {
      exchange.transaction.id.number <= count
    }
}

spec fn is_longest_delay(delay: Delay?) -> Bool {
  every pause(earlier) returned _ { delay is some(longest) and earlier <= longest.drawn }
}

// Whether the latest transaction's discover went to the transport, unless it expired before it
// could.
spec fn has_sent_discover() -> Bool {
  last open_transaction returned current
    and (any Transport.send(_, query) returned _ {
      query.transaction == current.id and query.kind == :discover
    } or (last now returned time and time >= current.expires))
}

fn open_transaction(take id: TransactionId, lifetime: Duration) -> Transaction {
  claim result.id == old id and last now returned time and result.expires == time + lifetime

  Transaction { id, expires: now() + lifetime }
}
