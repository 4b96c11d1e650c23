// Boots against generated servers, and judges the client only by what crossed the transport.

import netboot { Config, Offer, Query, Reply, SentQuery, Timing, Transport }
import sim
import ../samples { offer_from }
import ./lab { config, discovers, network, requests, server, use_exact_times }
import ./plans {
  ImageRanks, Rank, ServerPlan, ServerPlans, Ticks, TimingPlan, config_for, rank_of, servers,
}
import ./transports { Breakable, Overrunning }

fn try_to_boot(given: Config, policy: readonly fn(Offer) -> Int?) -> Offer? {
  netboot.boot(given, policy).offer catch :gave_up(_) { return none }
}

// The servers that kept the client waiting for the whole of `wait`, before it sent this request.
fn silent_before(sent: [SentQuery], request: Query, wait: Duration) -> List<Text> {
  var silent = List<Text>()
  for at, each in sent {
    if each.query == request { break }
    :request(offer) = each.query.kind else continue
    if each.query.transaction == request.transaction and sent[at + 1].time - each.time >= wait {
      silent.push(offer.server)
    }
  }

  silent
}

test "the rules hold whatever the servers do" (plans: ServerPlans, timing_plan: TimingPlan) {
  use_exact_times()
  given = config_for(plans, timing_plan.timing())
  with Transport = network(servers(plans)) {
    booted = try_to_boot(given, offer => rank_of(plans, offer))
    sent = Transport.sent
    opened = discovers(sent)
    received = Transport.receive.calls.filter_map(call => {
      :received(reply) = call.result else return none
      reply
    })

    expect sent.all(each => each.query.client == given.client)
    expect Set.of(opened.map(each => each.query.transaction)).size == opened.size
    for discover in opened {
      // Only this transaction's offers are requested, once each, and none rejected.
      transaction = discover.query.transaction
      asked = requests(sent).filter(each => each.transaction == transaction).map(each => each.offer)
      expect asked.all(offer => received.has(Reply { transaction, kind: :offer, offer }))
      expect Set.of(asked).size == asked.size
      ranks = asked.filter_map(offer => rank_of(plans, offer))
      expect ranks.size == asked.size

      // Each is the best that's left, with silent servers' offers behind the others.
      for at, offer in asked {
        request = Query { ..discover.query, kind: :request(offer) }
        silent = silent_before(sent, request, given.timing.confirmation_wait)
        for later in at..asked.size {
          expect (silent.has(offer.server), ranks[at])
            <= (silent.has(asked[later].server), ranks[later])
        }
      }
    }

    if booted is some(offer) {
      latest = opened[opened.size - 1]
      expect Clock.monotonic() - latest.time < given.timing.lifetime
      lease_seconds = received[received.size - 1].lease_seconds
      expect received.last()
        == Reply { transaction: latest.query.transaction, kind: :confirm, offer, lease_seconds }
      expect requests(sent).last_where(each => each.transaction == latest.query.transaction)?.offer
        == offer
    } else {
      addresses = [given.broadcast] + given.fallback_servers
      expect opened.map(each => each.to)
        == addresses.flat_map(to => List.filled(given.timing.tries, to))
    }
  }
}

test "no other servers can keep the client from a healthy fallback" (
  others: ServerPlans,
  timing: TimingPlan,
  images: (Rank?, Rank?),
) {
  ranks: List<Rank?> = [images.0, 2, images.1]
  plans = others
    + [ServerPlan { on_discover: [:answer], on_request: [:answer], ranks, is_fallback: true }]
  with Transport = network(servers(plans)) {
    expect try_to_boot(config_for(plans, timing.timing()), offer => rank_of(plans, offer))
      is not none
  }
}

test "each silent server costs a healthy one a single wait, however many images it offers" (
  others: ServerPlans,
  timing_plan: TimingPlan,
) {
  // Each of them has an image that's ranked above the healthy server's.
  silent = others.map(plan => ServerPlan {
    on_discover: [:answer],
    on_request: [:drop],
    ranks: plan.ranks + [1],
    is_fallback: false,
  })

  plans = silent
    + [ServerPlan { on_discover: [:answer], on_request: [:answer], ranks: [2], is_fallback: false }]
  timing = timing_plan.timing()
  has_time = timing.offer_window + timing.confirmation_wait * silent.size < timing.lifetime
  use_exact_times()
  with Transport = network(servers(plans)) {
    expect try_to_boot(config(timing), offer => rank_of(plans, offer))
      == if has_time { offer_from("{silent.size}", "0") } else { none }
  }
}

test "among healthy servers, the first of the images ranked best wins" (images: List<ImageRanks>) {
  plans = images.map(ranks => ServerPlan {
    on_discover: [:answer],
    on_request: [:answer],
    ranks,
    is_fallback: false,
  })

  offers = servers(plans).flat_map(each => each.offers)
  ranks = images.flat_map(each => each)
  winner = ranks.find(0) else ranks.find(1) else ranks.find(2)
  use_exact_times()
  with Transport = network(servers(plans)) {
    expect try_to_boot(config(), offer => rank_of(plans, offer)) == winner.map(at => offers[at])
  }
}

test "the best offer from within the window wins, however late the transport returns" (
  arrivals: List<(Ticks, Rank)>,
  window: Ticks,
  overrun: Ticks,
) {
  plans = arrivals.map(((delay, rank)) => ServerPlan {
    on_discover: [:delay(delay)],
    on_request: [:answer],
    ranks: [rank],
    is_fallback: false,
  })

  in_time = List.filled_by(plans.size, at => at).filter(at => arrivals[at].0 < window)
  winner = in_time.sorted_by(at => (arrivals[at].1, arrivals[at].0)).first()
  timing = Timing { offer_window: 500ms * window, lifetime: 1m, tries: 1 }
  use_exact_times()
  with Transport = network(servers(plans)) {
    with Transport = Overrunning { time: 500ms * overrun } {
      expect try_to_boot(config(timing), offer => rank_of(plans, offer))
        == winner.map(at => offer_from("{at}", "0"))
    }
  }
}

test "if every request is declined, each allowed image is requested, best first" (
  images: List<ImageRanks>,
) {
  plans = images.map(ranks => ServerPlan {
    on_discover: [:repeat(1)],
    on_request: [:decline],
    ranks,
    is_fallback: false,
  })

  offers = servers(plans).flat_map(each => each.offers)
  in_order = [0, 1, 2].flat_map(rank => offers.filter(offer => rank_of(plans, offer) == rank))
  use_exact_times()
  with Transport = network(servers(plans)) {
    expect try_to_boot(config(Timing { tries: 1 }), offer => rank_of(plans, offer)) is none
    transaction = Transport.sent[0].query.transaction
    expect requests(Transport.sent).map(each => (each.transaction, each.offer))
      == in_order.map(offer => (transaction, offer))
  }
}

test "the rules hold when the transport itself loses and holds up calls"
    with Transport = network([
      server("alpha", on_discover: [:repeat(3s)], on_request: [:repeat(3s)]),
      server("beta"),
    ]) {
  given = config(fallbacks: ["beta"])
  simulate(() => {
    booted = try_to_boot(given, _ => 0)
    queries = Transport.send.calls.map(call => call.args.query)
    ids = queries.filter(query => query.kind == :discover).map(query => query.transaction)
    expect Set.of(ids).size == ids.size

    if booted is some(offer) {
      transaction = ids[ids.size - 1]
      expect Transport.receive.calls.last()?.result
        == :received(Reply { transaction, kind: :confirm, offer })
      expect discovers(Transport.sent).any(each => {
        each.query.transaction == transaction
          and Clock.monotonic() - each.time < given.timing.lifetime
      })
    } else {
      expect Sim.has_faults() and ids.size == 6
    }
  })
}

test "any call that fails costs one try, and a closed transport ends the attempt"
    with Transport = network([server("alpha", on_request: [:decline]), server("beta")]) {
  with Transport = Breakable {} {
    outcome = simulate(only: [:error], () => {
      netboot.boot(config(fallbacks: ["beta"]), _ => 0).offer.server catch e { "{e}" }
    })

    failures = Transport.failed_sends
      + Transport.send.calls.count(call => call.result == :malformed)
      + Transport.receive.calls.count(call => call.result == :malformed)
    expect discovers(Transport.asked).size == min(failures + 1, 6)
    if Transport.closes > 0 {
      expect Transport.closes == 1 and outcome == "the transport was closed"
    } else {
      expect if failures == 6 { outcome.starts_with("gave up") } else { outcome == "beta" }
    }
  }
}
