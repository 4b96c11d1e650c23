// The client side of a small network boot handshake. Start with `boot`.

pub module

import clock
import tasks
import ./config as configuration
import ./delays { Delay }
import ./messages
import ./ranking
import ./term { Term }
import ./transaction { Transaction, Verdict }

part lease, tries

pub type PositiveDuration = configuration.PositiveDuration

pub type Address = configuration.Address
pub type Config = configuration.Config
pub type Tries = configuration.Tries
pub type Spread = configuration.Spread
pub type Timing = configuration.Timing
pub type TransactionId = messages.TransactionId
pub type Image = messages.Image
pub type Offer = messages.Offer
pub type Query = messages.Query
pub type QueryKind = messages.QueryKind
pub type LeaseSeconds = messages.LeaseSeconds
pub type Reply = messages.Reply
pub type ReplyKind = messages.ReplyKind
pub type Preferences = ranking.Preferences

// The program supplies this. It may lose, delay, repeat and reorder messages. The client interrupts
// each wait when its time is up, and the provider then returns `:canceled`. Either operation
// returns `:closed` if the transport will never work again, and that ends the work that called it.
pub port Transport {
  // This doesn't say `dials to`, since programs could then only add the package as `trusted`.
  send(to: Address, query: Query) within forever -> sent | failed | closed

  // Waits for the next message. `:unreadable` is for one that isn't a Reply.
  receive() within forever -> received(Reply) | unreadable | closed
}

// Why a transaction came to nothing.
pub table Setback  | description: Str {
  transport_failed | "a call to the transport failed"
  no_offers        | "no offer came"
  offers_rejected  | "the policy rejected every offer"
  declined         | "the request was declined"
  unconfirmed      | "no confirmation came"
  expired          | "the transaction expired"
}

pub data FailedTry { to: Address, setback: Setback }

pub type BootError =
  | gave_up(List<FailedTry>)  // It lists every transaction, in order.
  | canceled                  // The calling task was canceled, or ran past its deadline.
  | transport_closed

BootError is Shown {
  fn text(self) -> Text {
    match self {
      :gave_up(tries) =>
        "gave up: " + tries.map(each => "{each.to}: {each.setback.description}").join("; ")
      :canceled => "the boot was canceled"
      :transport_closed => "the transport was closed"
    }
  }
}

// What stops any work on the transport, with no retry.
type Interruption = canceled | transport_closed

table Interruption.boot_error(self) -> BootError {
  :canceled         => :canceled
  :transport_closed => :transport_closed
}

// Makes one boot attempt, and returns the lease on the offer that a server confirmed. It tries the
// broadcast address and then each fallback server, `timing.tries` times each. Each try is a new
// transaction.
//
// The policy gives each offer a rank, and the lowest is best. It rejects an offer by returning
// none.
pub fn boot(config: Config, policy: readonly fn(Offer) -> Int?) -> Lease fails BootError
    uses Clock, Random, Transport, tasks {
  // The offer was confirmed for the latest transaction, which hadn't expired at the last look at
  // the clock.
  claim if succeeds {
    last open_transaction returned current
      and last Transport.receive returned :received(reply)
      and confirms(reply, current.id, result.offer)
      and last now returned time
      and time < current.expires
  }

  // It's the offer that was last requested, and the confirmation was read after that request.
  claim if succeeds {
    last Transport.send(_, query) returned _ and query.kind == :request(result.offer)
  }

  claim if succeeds {
    after Transport.send returned _ { Transport.receive called }
  }

  // The lease is the one that this confirmation grants, and it carries on from this boot.
  claim if succeeds { was_just_granted(result.term) and result.ended_by is none }
  claim if succeeds {
    result.config == config and last Transport.send(to, _) returned _ and to == result.confirmed_at
  }

  claim if succeeds {
    every Transport.send(_, query) returned _ { query.transaction.number <= result.last_id.number }
  }

  // Every query is for the latest transaction, and none is sent once that has expired.
  claim before Transport.send(_, query) {
    last open_transaction returned current
      and query.transaction == current.id
      and last now returned time
      and time < current.expires
  }

  // Those looks at the clock came after the confirmation, and after the policy had run.
  claim if succeeds {
    after Transport.receive returned _ { now called }
  }

  claim before Transport.send(_, _) {
    after ranking.best_first returned _ { now called }
  }

  // Only an offer that was made in this transaction is requested.
  claim before Transport.send(_, query) {
    if query.kind is :request(offer) { was_offered(query.transaction, offer) }
  }

  // The policy doesn't reject it, and every better offer from the window was requested first. Only
  // a silent server's offer is passed over, and only for a server that isn't silent.
  claim before Transport.send(_, query) {
    if query.kind is :request(offer) {
      policy(offer) is some(rank)
        and last Exchange.collect_offers(exchange) returned offers
        and exchange.transaction.id == query.transaction
        and offers.has(offer)
        and every other in offers {
          if policy(other) is some(other_rank) and other_rank < rank {
            was_requested(query.transaction, other)
              or (is_silent(query.transaction, other.server)
                and not is_silent(query.transaction, offer.server))
          }
        }
    }
  }

  // A silent server isn't asked again while another has an allowed offer that's still unasked.
  claim before Transport.send(_, query) {
    if query.kind is :request(offer) and is_silent(query.transaction, offer.server) {
      last Exchange.collect_offers returned offers and every other in offers {
        policy(other) is none
          or was_requested(query.transaction, other)
          or is_silent(query.transaction, other.server)
      }
    }
  }

  // Only an address's last try goes on after silence, and each one is treated as a last try.
  claim before Transport.send(_, query) {
    open_transaction.calls.size % config.timing.tries == 0 or not has_silence(query.transaction)
  }

  claim before Exchange.negotiate(_, is_last_try, _) {
    is_last_try == (open_transaction.calls.size % config.timing.tries == 0)
  }

  // Every query names the machine.
  claim before Transport.send(_, query) { query.client == config.client }

  // A transaction lasts for the configured lifetime.
  claim before open_transaction(_, lifetime) { lifetime == config.timing.lifetime }

  // No wait on the transport outlasts its transaction. These two functions set the time limits.
  claim never uses Transport except [Exchange.send, next_reply]
  claim before Exchange.send(exchange, _) {
    last open_transaction returned current and exchange.transaction == current
  }

  claim before next_reply(deadline) {
    last open_transaction returned current and deadline <= current.expires
  }

  // No transaction id is reused, and each transaction has one discover.
  claim before Transport.send(_, query) {
    query.kind != :discover
      or every Transport.send(_, earlier) returned _ { earlier.transaction != query.transaction }
  }

  claim before open_transaction(id, _) {
    every open_transaction(earlier, _) returned _ { earlier != id }
  }

  // Every retry has a delay before it. Delays never shrink, or exceed the cap.
  claim before open_transaction(_, _) { pause.calls.size == open_transaction.calls.size }
  claim before pause(delay) {
    0s < delay <= config.timing.max_delay and every pause(earlier) returned _ { earlier <= delay }
  }

  // Each is within the spread of a plain delay, and those start at the first delay and double.
  claim before pause(delay) {
    delays.is_within(
      delay,
      config.timing.spread,
      delays.plain_delay(config.timing, pause.calls.size),
    )
  }

  // Nothing else adds to them.
  claim never uses tasks.Tasks.sleep except [pause, policy, Transport]

  // Only configured addresses are sent to.
  claim before Transport.send(to, _) { to == config.broadcast or config.fallback_servers.has(to) }

  // The addresses get their tries in order, and it gives up only after all of them.
  claim before Transport.send(to, _) {
    turn = (open_transaction.calls.size - 1) / config.timing.tries
    to == if turn == 0 { config.broadcast } else { config.fallback_servers[turn - 1] }
  }

  claim if fails :gave_up(_) {
    open_transaction.calls.size == (1 + config.fallback_servers.size) * config.timing.tries
  }

  // A try only counts if its discover was sent.
  claim before pause(_) { has_sent_discover() }
  claim if fails :gave_up(_) { has_sent_discover() }

  // It only ends early if the task is canceled or the transport is closed.
  claim if fails :canceled { stop_if_canceled failed _ or pause failed _ }
  claim if fails :transport_closed { was_closed() }

  // A closed transport is always reported, and is never called or waited for again.
  claim if was_closed() { fails :transport_closed }
  claim before Transport.send(_, _) { not was_closed() }
  claim before Transport.receive() { not was_closed() }
  claim before pause(_) { not was_closed() }

  attempt = clock.random_id(Int.max_value()).hex(16)
  timing = config.timing
  var failed_tries = List<FailedTry>(), last_delay: Delay? = none
  addresses = [config.broadcast] + config.fallback_servers
  for address_index, to in addresses {
    invariant failed_tries.size == address_index * timing.tries
    invariant has_made_tries(failed_tries.size) and not was_closed()
    invariant failed_tries.is_empty() or has_sent_discover()
    invariant delays.is_latest(last_delay, timing, pause.calls.size)
    invariant is_longest_delay(last_delay)  // This keeps the proof about delays short.

    for try_index in 0..timing.tries {
      invariant failed_tries.size == address_index * timing.tries + try_index
      invariant has_made_tries(failed_tries.size) and not was_closed()
      invariant failed_tries.is_empty() or has_sent_discover()
      invariant delays.is_latest(last_delay, timing, pause.calls.size)
      invariant is_longest_delay(last_delay)  // This keeps the proof about delays short.

      if not failed_tries.is_empty() {
        delay = delays.draw(timing, last_delay)
        pause(delay.drawn) catch Interruption(why) { fail why.boot_error() }
        last_delay = delay
        prove is_longest_delay(last_delay)
      }

      transaction =
        open_transaction(TransactionId { attempt, number: failed_tries.size + 1 }, timing.lifetime)
      exchange = Exchange { transaction, client: config.client, to, timing }
      is_last_try = try_index == timing.tries - 1
      (offer, term) = exchange.negotiate(is_last_try, policy) catch problem {
        match problem {
          Setback(setback) => failed_tries.push(FailedTry { to, setback })
          Interruption(why) => fail why.boot_error()
        }

        continue
      }

      return Lease { offer, term, config, confirmed_at: to, last_id: transaction.id }
    }
  }

  // A cancel may be why the last try failed, and no delay follows that one to notice it.
  stop_if_canceled() catch Interruption(why) { fail why.boot_error() }
  fail BootError.gave_up(failed_tries)
}

// What the calls so far look like, between one try and the next.
spec fn has_made_tries(count: Int) -> Bool {
  open_transaction.calls.size == count
    and pause.calls.size == max(count - 1, 0)
    and every open_transaction(id, _) returned _ { id.number <= count }
    and every Transport.send(_, query) returned _ { query.transaction.number <= count }
    and every Exchange.await_verdict(exchange, _, _) returned _ {
      exchange.transaction.id.number <= count
    }
}

spec fn is_longest_delay(delay: Delay?) -> Bool {
  every pause(earlier) returned _ { delay is some(longest) and earlier <= longest.drawn }
}

// Whether the latest transaction's discover went to the transport, unless it expired before it
// could.
spec fn has_sent_discover() -> Bool {
  last open_transaction returned current
    and (any Transport.send(_, query) returned _ {
      query.transaction == current.id and query.kind == :discover
    } or (last now returned time and time >= current.expires))
}

spec fn was_closed() -> Bool {
  Transport.send returned :closed or Transport.receive returned :closed
}

spec fn confirms(reply: Reply, id: TransactionId, offer: Offer) -> Bool {
  reply.transaction == id and reply.kind == :confirm and reply.offer == offer
}

// Whether this term runs from just before the latest send, for as long as the latest reply says,
// and hadn't ended at the last look at the clock.
spec fn was_just_granted(term: Term) -> Bool {
  last Exchange.send returned sending and is_granted_from(sending.started, term)
}

// The same, for a term that runs from this time.
spec fn is_granted_from(start: MonotonicTime, term: Term) -> Bool {
  last Transport.receive returned :received(reply)
    and last now returned time
    and term.starts == start
    and if reply.lease_seconds is some(seconds) {
      term.ends is some(end) and end == term.starts + 1s * seconds and time < end
    } else {
      term.ends is none
    }
}

spec fn was_offered(id: TransactionId, offer: Offer) -> Bool {
  any Transport.receive() returned :received(reply) {
    reply.transaction == id and reply.kind == :offer and reply.offer == offer
  }
}

spec fn was_requested(id: TransactionId, offer: Offer) -> Bool {
  any Transport.send(_, query) returned _ {
    query.transaction == id and query.kind == :request(offer)
  }
}

// Whether a request to this server has had no verdict in this transaction.
spec fn is_silent(id: TransactionId, server: Str) -> Bool {
  any Exchange.await_verdict(exchange, offer, _) returned none {
    exchange.transaction.id == id and offer.server == server
  }
}

spec fn has_silence(id: TransactionId) -> Bool {
  any Exchange.await_verdict(exchange, _, _) returned none { exchange.transaction.id == id }
}

fn open_transaction(take id: TransactionId, lifetime: Duration) -> Transaction {
  claim result.id == old id and last now returned time and result.expires == time + lifetime

  Transaction { id, expires: now() + lifetime }
}

fn pause(delay: PositiveDuration) {
  // It asks the runtime for one sleep, of the whole delay, and returns only if that ran to its end.
  // These claims aren't on `boot`, since a policy or a transport may sleep too.
  claim before tasks.Tasks.sleep(unit, amount) {
    unit == :microseconds and amount == delay.micros()
  }

  claim tasks.Tasks.sleep.calls.size == 1
  claim succeeds == (tasks.Tasks.sleep returned :woke)
  claim if fails { fails Interruption.canceled }

  match tasks.sleep(delay) {
    :woke => {}
    :timed_out | :canceled => fail Interruption.canceled
    :malformed => panic("the host's timer gave an invalid answer")
  }
}

// One transaction's traffic. A request goes where the discover went, and names its server in the
// offer. So a forged reply can't make the client send anywhere new.
type Exchange { transaction: Transaction, client: Text, to: Address, timing: Timing }

fn Exchange.negotiate(
  self,
  is_last_try: Bool,
  policy: readonly fn(Offer) -> Int?,
) -> (Offer, Term) {
  // The claims in `boot` about how it ends rely on these.
  claim if succeeds { @has_confirmation(result.0) and was_just_granted(result.1) }
  claim was_closed() == (fails Interruption.transport_closed)
  claim before Transport.receive() { not was_closed() }

  // It keeps to its own transaction, which shortens the proof that ids aren't reused.
  claim every Transport.send(_, query) returned _ { query.transaction == @transaction.id }
  claim every Exchange.await_verdict(exchange, _, _) returned _ {
    exchange.transaction.id == @transaction.id
  }

  // Silence is judged for each request, before the next one goes out, and for nothing else.
  claim before Transport.send(_, _) { @has_awaited_verdict() }
  claim before Exchange.await_verdict(_, offer, _) {
    last Transport.send(_, query) returned _ and query.kind == :request(offer)
  }

  // A last try drops no allowed offer. Only the expiry or the transport can cut it short.
  claim if is_last_try and (fails Setback.unconfirmed or fails Setback.declined) {
    last Exchange.collect_offers returned offers and every offer in offers {
      policy(offer) is none or was_requested(@transaction.id, offer)
    }
  }

  _ = @send(:discover)
  offers = @collect_offers()
  if offers.is_empty() { fail Setback.no_offers }

  // A silent server's offers are postponed, so that they can't use up the transaction while another
  // server's are waiting. Both lists have the best first.
  var setback = Setback.offers_rejected
  var silent_servers = Set<Text>(), postponed = List<Offer>()
  ranked = ranking.best_first(offers, policy)
  for at, offer in ranked {
    invariant every earlier in 0..at {
      was_requested(@transaction.id, ranked[earlier])
        or (postponed.has(ranked[earlier]) and is_silent(@transaction.id, ranked[earlier].server))
    }

    invariant every server: Text {
      silent_servers.has(server) == is_silent(@transaction.id, server)
    }

    invariant every each in postponed { silent_servers.has(each.server) and ranked[..at].has(each) }
    invariant every later in 0..postponed.size {
      every earlier in 0..later {
        policy(postponed[earlier]) is some(a) and policy(postponed[later]) is some(b) and a <= b
      }
    }

    invariant is_last_try or not has_silence(@transaction.id)
    invariant @has_awaited_verdict() and not was_closed()

    if silent_servers.has(offer.server) {
      postponed.push(offer)
      continue
    }

    prove every other in ranked {
      if policy(other) is some(other_rank) and policy(offer) is some(rank) and other_rank < rank {
        was_requested(@transaction.id, other) or is_silent(@transaction.id, other.server)
      }
    }

    verdict = @request(offer)
    if verdict is some(:confirmed(term)) { return (offer, term) }
    setback = setback_after(verdict)
    if setback == :unconfirmed {
      // Silence may be one lost message, so the better offer gets its retries first.
      if not is_last_try { fail setback }
      silent_servers.add(offer.server)
    }
  }

  for at, offer in postponed {
    invariant every each in ranked {
      was_requested(@transaction.id, each) or postponed[at..].has(each)
    }

    invariant every each in postponed { is_silent(@transaction.id, each.server) }
    invariant @has_awaited_verdict() and not was_closed()

    verdict = @request(offer)
    if verdict is some(:confirmed(term)) { return (offer, term) }
    setback = setback_after(verdict)
  }

  fail setback
}

// Why a request that wasn't confirmed came to nothing.
fn setback_after(verdict: Verdict?) -> Setback {
  if verdict is none { :unconfirmed } else { :declined }
}

// Whether the latest reply confirmed this offer, and the clock then showed that it was in time.
spec fn Exchange.has_confirmation(self, offer: Offer) -> Bool {
  last Transport.receive returned :received(reply)
    and confirms(reply, @transaction.id, offer)
    and last now returned time
    and time < @transaction.expires
    and after Transport.receive returned _ { now called }
}

// Whether the client has waited for a verdict on its latest query, if that was a request.
spec fn Exchange.has_awaited_verdict(self) -> Bool {
  if last Transport.send(_, query) returned _ and query.kind is :request(offer) {
    last Exchange.await_verdict(exchange, awaited, _) returned _
      and exchange.transaction == @transaction
      and awaited == offer
  }
}

// Returns none if the server says nothing in time.
fn Exchange.request(self, offer: Offer) -> Verdict? {
  claim if succeeds and result is some(:confirmed(term)) {
    @has_confirmation(offer) and was_just_granted(term)
  }

  asked = @send(:request(offer)).started
  @await_verdict(offer, asked)
}

// `started` is the time just before the send.
data Sending { started: MonotonicTime, was_interrupted: Bool }

fn Exchange.send(self, take kind: QueryKind) -> Sending {
  claim before Transport.send(_, _) { is_limited_to(@transaction.expires) } except [Transport]

  // It looks at the clock once, before the send.
  claim before Transport.send(_, _) { now called }
  claim now.calls.size <= 1
  claim if succeeds { last now returned time and result.started == time }

  stop_if_canceled()
  time = now()
  if @transaction.has_expired(time) { fail Setback.expired }

  query = Query { transaction: @transaction.id, client: @client, kind }
  match tasks.limit_waits(@transaction.expires - time, () => Transport.send(@to, query)) {
    :sent => Sending { started: time, was_interrupted: false }
    :failed | :malformed => fail Setback.transport_failed
    :closed => fail Interruption.transport_closed
    // The query may have gone out, and a wait for its reply notices a cancel or the expiry.
    :timed_out | :canceled => Sending { started: time, was_interrupted: true }
  }
}

// Returns each offer once, in the order that they arrived.
fn Exchange.collect_offers(self) -> List<Offer> {
  // They're exactly the offers that came for this transaction in its window.
  claim if succeeds {
    every offer in result { was_offered(@transaction.id, offer) }
  }

  claim if succeeds {
    last Exchange.deadline_in returned closes and @has_every_offer(result, closes)
  }

  // There's one window, and each offer was judged by a look at the clock that came after it was
  // read and before the window closed.
  claim Exchange.deadline_in.calls.size == 1
  claim before Exchange.deadline_in(exchange, wait) {
    exchange.transaction == @transaction and wait == @timing.offer_window
  }

  claim before next_reply(until) {
    last Exchange.deadline_in returned closes and until == closes
  }

  claim before Transaction.offer_in(_, _, time) {
    last now returned seen and time == seen and after Transport.receive returned _ { now called }
  }

  claim if succeeds {
    every offer in result { came_in_window(offer) }
  }

  claim was_closed() == (fails Interruption.transport_closed)
  claim before Transport.receive() { not was_closed() }

  deadline = @deadline_in(@timing.offer_window)
  var offers = Set<Offer>()
  while next_reply(deadline) is some(reply) {
    invariant @has_every_offer(offers.keys(), deadline)
    invariant every offer in offers.keys() { came_in_window(offer) }
    invariant not was_closed()

    // A receive can outlast its time limit, and so the window.
    time = now()
    if @transaction.offer_in(reply, time) is some(offer) and time < deadline { offers.add(offer) }
  }

  @stop_if_expired()
  offers.keys()
}

spec fn came_in_window(offer: Offer) -> Bool {
  last Exchange.deadline_in returned closes
    and any Transaction.offer_in(_, reply, time) returned some(_) {
      reply.offer == offer and time < closes
    }
}

// Whether these include each offer for this transaction that was read before the window closed.
spec fn Exchange.has_every_offer(self, offers: [Offer], closes: MonotonicTime) -> Bool {
  after Transport.receive() returned :received(reply) {
    reply.transaction != @transaction.id
      or reply.kind != :offer
      or offers.has(reply.offer)
      or any Transaction.offer_in(_, judged, time) returned _ { judged == reply and time >= closes }
  }
}

// Returns none if the server says nothing in time.
fn Exchange.await_verdict(self, requested: Offer, asked: MonotonicTime) -> Verdict? {
  claim if succeeds and result is not none { @has_read_verdict(requested) }
  claim if succeeds and result is none { not @has_read_verdict(requested) or @has_seen_expiry() }
  claim if succeeds and result is none {
    last Exchange.deadline_in(_, wait) returned deadline
      and wait == @timing.confirmation_wait
      and any now returned time { time >= deadline }
  }

  claim was_closed() == (fails Interruption.transport_closed)
  claim before Transport.receive() { not was_closed() }

  deadline = @deadline_in(@timing.confirmation_wait)
  while next_reply(deadline) is some(reply) {
    invariant not @has_read_verdict(requested) or @has_seen_expiry()

    if @transaction.verdict_in(reply, requested, asked, now()) is some(verdict) { return verdict }
  }

  @stop_if_expired()
  none
}

spec fn Exchange.has_read_verdict(self, requested: Offer) -> Bool {
  any Transport.receive() returned :received(reply) {
    reply.transaction == @transaction.id and reply.offer == requested and reply.kind != :offer
  }
}

spec fn Exchange.has_seen_expiry(self) -> Bool {
  any now returned time { time >= @transaction.expires }
}

fn Exchange.deadline_in(self, wait: Duration) -> MonotonicTime {
  claim last now returned time and result == min(time + wait, @transaction.expires)

  min(now() + wait, @transaction.expires)
}

fn Exchange.stop_if_expired(self) {
  if @transaction.has_expired(now()) { fail Setback.expired }
}

// Returns none once the deadline has passed, however many messages are still waiting.
fn next_reply(deadline: MonotonicTime) -> Reply? {
  claim before Transport.receive() { is_limited_to(deadline) } except [Transport]
  claim before Transport.receive() {
    after Transport.receive returned _ { now called }
  }

  // It loses no reply.
  claim if succeeds {
    every Transport.receive() returned outcome {
      if outcome is :received(reply) { result == reply }
    }
  }

  claim was_closed() == (fails Interruption.transport_closed)
  claim before Transport.receive() { not was_closed() }

  loop {
    stop_if_canceled()
    time_left = deadline - now()
    if time_left <= 0s { return none }

    match tasks.limit_waits(time_left, () => Transport.receive()) {
      :received(reply) => return reply
      :unreadable | :timed_out | :canceled => {}
      :malformed => fail Setback.transport_failed
      :closed => fail Interruption.transport_closed
    }
  }
}

// Whether a `tasks.limit_waits` is in force, for no more than the time that was left until the
// deadline at the last look at the clock. The runtime rounds that up to a whole millisecond.
spec fn is_limited_to(deadline: MonotonicTime) -> Bool {
  tasks.Tasks.enter_scope.calls.size == tasks.Tasks.leave_scope.calls.size + 1
    and last tasks.Tasks.enter_scope(kind, ms) returned _
    and kind == :limit
    and last now returned time
    and ms <= (deadline - time).micros().ceil_div(1000)
}

fn stop_if_canceled() {
  claim fails == (tasks.Tasks.canceled returned true)
  claim if fails { fails Interruption.canceled }

  if tasks.is_canceled() { fail Interruption.canceled }
}

// Claims name this in place of the clock, which a policy or a transport may read too.
fn now() -> MonotonicTime {
  claim last Clock.monotonic returned time and result == time

  Clock.monotonic()
}
