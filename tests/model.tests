// Compares the client with a plain one that follows SPEC.md and NOTES.md, and shares none of its
// code.

import netboot {
  Address, Config, FailedTry, Offer, Query, QueryKind, Reply, Setback, TransactionId, Transport,
}
import sim
import tasks
import ./lab { network }
import ./plans as generated { ServerPlan, ServerPlans, TimingPlan, config_for, rank_of, servers }

type Outcome = booted(Offer) | gave_up(List<FailedTry>)

fn model_boot(given: Config, plans: [ServerPlan]) -> Outcome {
  timing = given.timing
  var failed = List<FailedTry>()
  for to in [given.broadcast] + given.fallback_servers {
    for turn in 1..=timing.tries {
      if not failed.is_empty() {
        _ = tasks.sleep(min(timing.first_delay * Int(2).pow(failed.size - 1), timing.max_delay))
      }

      id = TransactionId { attempt: "model", number: failed.size + 1 }
      offer = model_try(given, plans, to, id, turn == timing.tries) catch Setback(setback) {
        failed.push(FailedTry { to, setback })
        continue
      }

      return :booted(offer)
    }
  }

  :gave_up(failed)
}

fn model_try(
  given: Config,
  plans: [ServerPlan],
  to: Address,
  transaction: TransactionId,
  is_last: Bool,
) -> Offer {
  expires = Clock.monotonic() + given.timing.lifetime
  window_end = Clock.monotonic() + given.timing.offer_window
  discover = Query { transaction, client: given.client, kind: :discover }
  _ = Transport.send(to, discover)

  var offers = List<Offer>()
  while listen(window_end) is some(reply) {
    if reply.transaction == transaction and reply.kind == :offer { offers.push_unique(reply.offer) }
  }

  if offers.is_empty() { fail Setback.no_offers }

  var setback = Setback.offers_rejected, silent = List<Text>()
  var unasked = [0, 1, 2].flat_map(rank => offers.filter(each => rank_of(plans, each) == rank))
  while not unasked.is_empty() {
    offer = unasked.remove(unasked.find_where(each => not silent.has(each.server)) else 0)
    _ = Transport.send(to, Query { ..discover, kind: :request(offer) })
    wait_end = min(Clock.monotonic() + given.timing.confirmation_wait, expires)
    setback = :unconfirmed
    while setback == :unconfirmed and listen(wait_end) is some(reply) {
      if reply == Reply { transaction, kind: :confirm, offer } { return offer }
      if reply == Reply { transaction, kind: :decline, offer } { setback = :declined }
    }

    if Clock.monotonic() >= expires { fail Setback.expired }
    if setback == :unconfirmed and not is_last { break }
    if setback == :unconfirmed { silent.push(offer.server) }
  }

  fail setback
}

fn listen(until: MonotonicTime) -> Reply? {
  if Clock.monotonic() >= until { return none }
  :received(reply) =
    tasks.limit_waits(until - Clock.monotonic(), () => Transport.receive()) else return none
  reply
}

fn real_boot(given: Config, plans: [ServerPlan]) -> Outcome {
  :booted(netboot.boot(given, offer => rank_of(plans, offer)).offer catch :gave_up(tries) {
    return :gave_up(tries)
  })
}

// What the servers and the caller see of an attempt. Times count from its start.
data Seen { time: Duration, to: Address, number: Int, client: Text, kind: QueryKind }
data Run { queries: List<Seen>, outcome: Outcome, length: Duration }

fn run(plans: [ServerPlan], timing: TimingPlan, is_model: Bool) -> Run {
  given = config_for(plans, timing.timing())
  start = Clock.monotonic()
  with Transport = network(servers(plans)) {
    outcome = if is_model { model_boot(given, plans) } else { real_boot(given, plans) }
    queries = Transport.sent.map(each => Seen {
      time: each.time - start,
      to: each.to,
      number: each.query.transaction.number,
      client: each.query.client,
      kind: each.query.kind,
    })

    Run { queries, outcome, length: Clock.monotonic() - start }
  }
}

test "the client sends what the model does, at the same times, and ends the same way" (
  plans: ServerPlans,
  timing: TimingPlan,
) {
  sim.set_max_delay(0ms)
  expect run(plans, timing, is_model: false) == run(plans, timing, is_model: true)
}

// The test above seldom draws a last try with many offers, and time to request them all.
test "the client goes through a crowded last try as the model does" (drawn: ServerPlans) {
  plans =
    drawn.map(plan => ServerPlan { ..plan, on_discover: [:answer], ranks: plan.ranks + [2, 0] })
  timing = TimingPlan {
    window: 1,
    wait: 1,
    life_after_window: 12,
    tries: 1,
    first_delay: 1,
    cap: 1,
  }

  sim.set_max_delay(0ms)
  expect run(plans, timing, is_model: false) == run(plans, timing, is_model: true)
}
