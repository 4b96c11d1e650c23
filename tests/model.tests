// Compares the client with a plain one that follows SPEC.md and NOTES.md, and shares none of its
// code.

import netboot {
  Address, Config, FailedTry, KeepError, Offer, Query, QueryKind, Reply, Setback, Spread, Timing,
  TransactionId, Transport,
}
import tasks
import ./lab { keep_until, network, use_exact_times }
import ./plans as generated {
  ServerPlan, ServerPlans, ShortLease, ShortLeases, Step, Steps, Ticks, TimingPlan, config_for,
  rank_of, servers,
}

data ModelLease {
  offer: Offer,
  starts: MonotonicTime,
  length: Duration?,
  at: Address,
  transactions: Int,
  cut: (KeepError, MonotonicTime)? = none,
  tries: List<ModelTry> = [],  // of the renewal that's under way
}

data ModelTry {
  transaction: TransactionId,
  to: Address,
  starts: MonotonicTime,
  expires: MonotonicTime,
  delay: Duration,
  next_due: MonotonicTime,
}

data GaveUp { tries: List<FailedTry> }

// When the client opened each transaction, by number. The model can't guess a draw, so it takes the
// allowed delay that's nearest to the client's. With no spread, only one is allowed.
data Luck { opened: Map<Int, MonotonicTime> }

fn Luck.delay(
  self,
  timing: Timing,
  number: Int,
  earlier: [Duration],
  from: MonotonicTime,
) -> Duration {
  plain = min(timing.first_delay * Int(2).pow(earlier.size), timing.max_delay)
  shortest = max(plain * (100 - timing.spread) / 100, earlier.last() else 0s)
  longest = min(plain * (100 + timing.spread) / 100, timing.max_delay)
  opened = @opened.get(number) else return longest
  (opened - from).clamp(shortest, longest)
}

fn model_boot(given: Config, plans: [ServerPlan], luck: Luck) -> ModelLease {
  timing = given.timing
  var failed = List<FailedTry>(), delays = List<Duration>()
  for to in [given.broadcast] + given.fallback_servers {
    for turn in 1..=timing.tries {
      if not failed.is_empty() {
        delay = luck.delay(timing, failed.size + 1, delays, Clock.monotonic())
        delays.push(delay)
        _ = tasks.sleep(delay)
      }

      id = TransactionId { attempt: "model", number: failed.size + 1 }
      return model_try(given, plans, to, id, turn == timing.tries) catch Setback(setback) {
        failed.push(FailedTry { to, setback })
        continue
      }
    }
  }

  fail GaveUp { tries: failed }
}

fn model_try(
  given: Config,
  plans: [ServerPlan],
  to: Address,
  transaction: TransactionId,
  is_last: Bool,
) -> ModelLease {
  expires = Clock.monotonic() + given.timing.lifetime
  window_end = Clock.monotonic() + given.timing.offer_window
  discover = Query { transaction, client: given.client, kind: :discover }
  _ = Transport.send(to, discover)

  var offers = List<Offer>()
  while listen(window_end) is some(reply) {
    if reply.transaction == transaction and reply.kind == :offer { offers.push_unique(reply.offer) }
  }

  if offers.is_empty() { fail Setback.no_offers }

  var setback = Setback.offers_rejected, silent = List<Text>()
  var unasked = [0, 1, 2].flat_map(rank => offers.filter(each => rank_of(plans, each) == rank))
  while not unasked.is_empty() {
    offer = unasked.remove(unasked.find_where(each => not silent.has(each.server)) else 0)
    starts = Clock.monotonic()
    _ = Transport.send(to, Query { ..discover, kind: :request(offer) })
    wait_end = min(Clock.monotonic() + given.timing.confirmation_wait, expires)
    setback = :unconfirmed
    while setback == :unconfirmed and listen(wait_end) is some(reply) {
      if reply.transaction != transaction or reply.offer != offer or reply.kind == :offer {
        continue
      }

      length = reply.lease_seconds.map(seconds => 1s * seconds)
      lease = ModelLease { offer, starts, length, at: to, transactions: transaction.number }
      if reply.kind == :confirm and lease.is_held() { return lease }
      setback = :declined
    }

    if Clock.monotonic() >= expires { fail Setback.expired }
    if setback == :unconfirmed and not is_last { break }
    if setback == :unconfirmed { silent.push(offer.server) }
  }

  fail setback
}

fn ModelLease.ends(self) -> MonotonicTime? {
  if @cut is some((_, time)) { time } else { @starts + try @length }
}

fn ModelLease.is_held(self) -> Bool {
  Clock.monotonic() < (@ends() else MonotonicTime.distant_future())
}

fn ModelLease.send(edit self, given: Config, to: Address, kind: QueryKind) -> TransactionId {
  @transactions += 1
  transaction = TransactionId { attempt: "model", number: @transactions }
  _ = Transport.send(to, Query { transaction, client: given.client, kind })
  transaction
}

// It's told when the cancel will come, and never waits past that.
fn ModelLease.keep(edit self, given: Config, cancel_time: MonotonicTime, luck: Luck) -> KeepError {
  timing = given.timing
  loop {
    stop = min(cancel_time, @ends() else cancel_time)
    due = @tries.last()?.next_due else (@starts + (@length else forever) / 2)
    if @is_held() and @tries.last() is some(latest) and latest.answer(stop) is some(reply) {
      length = reply.lease_seconds.map(seconds => 1s * seconds)
      renewed = ModelLease { ..self, starts: latest.starts, length, at: latest.to, tries: [] }
      if reply.kind == :confirm and renewed.is_held() {
        self = renewed
      } else {
        @cut = (:declined, Clock.monotonic())
      }

      continue
    }

    _ = tasks.sleep(max(min(due, stop) - Clock.monotonic(), 0s))
    if not @is_held() { return @cut?.0 else :ran_out }
    if Clock.monotonic() >= cancel_time { return :canceled }

    others = ([given.broadcast] + given.fallback_servers).filter(each => each != @at)
    turns = ([@at] + others).flat_map(each => List.filled(timing.tries, each))
    to = turns[@tries.size % turns.size]
    starts = Clock.monotonic()
    transaction = @send(given, to, :renew(@offer))
    expires = starts + timing.lifetime
    wait_end = min(starts + timing.confirmation_wait, expires)
    delay = luck.delay(timing, @transactions + 1, @tries.map(each => each.delay), wait_end)
    @tries.push(ModelTry { transaction, to, starts, expires, delay, next_due: wait_end + delay })
  }
}

// An answer counts until the transaction expires or the next try begins. One that has arrived by
// then is read first.
fn ModelTry.answer(self, stop: MonotonicTime) -> Reply? {
  closes = min(@expires, stop)
  while Clock.monotonic() < closes {
    reply = listen(min(@next_due, closes))
      else (if Clock.monotonic() < closes { arrived() } else { none })
      else return none
    if reply.transaction == @transaction and reply.kind != :offer { return reply }
  }

  none
}

fn arrived() -> Reply? {
  (outcome, _) = tasks.race(() => Transport.receive(), () => tasks.sleep(0s))
  if outcome is :received(reply) { reply } else { none }
}

fn ModelLease.give_back(edit self, given: Config) {
  if not @is_held() { return }
  _ = @send(given, @at, :release(@offer))
  @cut = (:given_back, Clock.monotonic())
}

fn listen(until: MonotonicTime) -> Reply? {
  if Clock.monotonic() >= until { return none }
  :received(reply) =
    tasks.limit_waits(until - Clock.monotonic(), () => Transport.receive()) else return none
  reply
}

// What the caller does with its lease.
type Use = look | keep(KeepTicks) | idle(Ticks) | give_back
type KeepTicks = Int where 1 <= it <= 25
type Uses = List<Use> where it.size <= 4

// With no spread, the odd millisecond keeps a cancel from tying with anything else.
fn cancel_time(ticks: KeepTicks) -> MonotonicTime { Clock.monotonic() + 4s * ticks + 1ms }

// What the caller knows after one use. Times count from the start of the boot.
data Standing { offer: Offer, time: Duration, ends: Duration?, is_held: Bool, told: KeepError? }

fn model_life(given: Config, plans: [ServerPlan], steps: [Use], client: [Seen]) -> List<Standing> {
  start = Clock.monotonic()
  openings = client.filter(each => each.kind is not :request(_))
  luck = Luck { opened: Map.of(openings, each => (each.number, start + each.time)) }
  var lease = model_boot(given, plans, luck)
  steps.map(step => {
    var told: KeepError? = none
    match step {
      :look => {}
      :keep(ticks) => told = lease.keep(given, cancel_time(ticks), luck)
      :idle(ticks) => _ = tasks.sleep(500ms * ticks)
      :give_back => lease.give_back(given)
    }

    ends = lease.ends().map(end => end - start)
    Standing {
      offer: lease.offer,
      time: Clock.monotonic() - start,
      ends,
      is_held: lease.is_held(),
      told,
    }
  })
}

fn real_life(given: Config, plans: [ServerPlan], steps: [Use]) -> List<Standing> {
  start = Clock.monotonic()
  var lease = netboot.boot(given, offer => rank_of(plans, offer)) catch :gave_up(tries) {
    fail GaveUp { tries }
  }

  steps.map(step => {
    var told: KeepError? = none
    match step {
      :look => {}
      :keep(ticks) => told = keep_until(edit lease, cancel_time(ticks))
      :idle(ticks) => _ = tasks.sleep(500ms * ticks)
      :give_back => lease.give_back()
    }

    ends = lease.ends().map(end => end - start)
    Standing {
      offer: lease.offer,
      time: Clock.monotonic() - start,
      ends,
      is_held: lease.is_held(),
      told,
    }
  })
}

type Outcome = booted(List<Standing>) | gave_up(List<FailedTry>)

// What the servers and the caller see of an attempt. Times count from its start.
data Seen { time: Duration, to: Address, number: Int, client: Text, kind: QueryKind }
data Run { queries: List<Seen>, outcome: Outcome, length: Duration }

// Runs the client, or the model if it's given the client's run.
fn run(plans: [ServerPlan], timing: Timing, steps: [Use], client: Run?) -> Run {
  given = config_for(plans, timing)
  start = Clock.monotonic()
  with Transport = network(servers(plans)) {
    outcome = Outcome.booted(
      if client is some(seen) {
        model_life(given, plans, steps, seen.queries)
      } else {
        real_life(given, plans, steps)
      }
    ) catch GaveUp { tries } {
      Outcome.gave_up(tries)
    }

    queries = Transport.sent.map(each => Seen {
      time: each.time - start,
      to: each.to,
      number: each.query.transaction.number,
      client: each.query.client,
      kind: each.query.kind,
    })

    Run { queries, outcome, length: Clock.monotonic() - start }
  }
}

fn expect_same_as_model(plans: [ServerPlan], timing: Timing, steps: [Use] = [:look]) {
  use_exact_times()
  client = run(plans, timing, steps, none)
  expect client == run(plans, timing, steps, client)
}

test "the client sends what the model does, at the same times, and ends the same way" (
  plans: ServerPlans,
  timing: TimingPlan,
) {
  expect_same_as_model(plans, timing.timing())
}

// The test above seldom draws a last try with many offers, and time to request them all.
test "the client goes through a crowded last try as the model does" (drawn: ServerPlans) {
  plans =
    drawn.map(plan => ServerPlan { ..plan, on_discover: [:answer], ranks: plan.ranks + [2, 0] })
  timing = TimingPlan {
    window: 1,
    wait: 1,
    life_after_window: 12,
    tries: 1,
    first_delay: 1,
    cap: 1,
  }

  expect_same_as_model(plans, timing.timing())
}

test "the client keeps a lease and gives it back as the model does" (
  others: ServerPlans,
  timing: TimingPlan,
  on_renew: Steps,
  first_lease: ShortLease,
  later_leases: ShortLeases,
  more: Uses,
) {
  // This one makes sure of a boot.
  fallback = ServerPlan {
    on_discover: [:answer],
    on_request: [:answer],
    ranks: [0],
    is_fallback: true,
    on_renew,
    leases: [some(first_lease)] + later_leases.first_items(3),
  }

  plans = others + [fallback]
  steps = [Use.look, :keep(5)] + more + [Use.give_back]
  expect_same_as_model(plans, timing.timing(), steps)
}

test "with a spread, the client boots as the model does" (
  plans: ServerPlans,
  timing: TimingPlan,
  spread: Spread,
) {
  expect_same_as_model(plans, Timing { ..timing.timing(), spread })
}

test "with a spread, the client keeps a lease as the model does" (
  timing: TimingPlan,
  spread: Spread,
  on_request: Steps,
  on_renew: Steps,
  leases: (ShortLease, ShortLease),
) {
  // It vanishes, so that the lease is over before the cancel, which a drawn delay could tie with.
  server = ServerPlan {
    on_discover: [:answer],
    on_request: on_request.first_items(1) + [Step.answer],
    ranks: [0],
    is_fallback: true,
    on_renew: on_renew.first_items(3) + [Step.vanish],
    leases: [leases.0, leases.1],
  }

  expect_same_as_model([server], Timing { ..timing.timing(), spread }, [:look, :keep(25)])
}
