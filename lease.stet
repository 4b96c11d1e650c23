// A lease, from the boot that's granted it until it's over.

part of netboot

// The right to use an offer's address. It can't be copied, so no stale copy can outlive it.
pub unique type Lease {
  pub readonly offer: Offer,
  term: Term,
  config: Config,
  confirmed_at: Address,     // where the query went that was last confirmed
  last_id: TransactionId,    // of the latest transaction, whether the boot's or a later one
  ended_by: Ending? = none,  // set if it was cut short
}

type Ending = declined | given_back

pub table KeepError | description: Str {
  declined          | "the lease was declined"
  ran_out           | "the lease ran out"
  given_back        | "the lease was given back"
  canceled          | "keeping the lease was canceled"
  transport_closed  | "the transport was closed"
}

KeepError is Shown {
  fn text(self) -> Text { @description }
}

pub table GiveBackError | description: Str {
  send_failed           | "the release may not have been sent"
  transport_closed      | "the transport was closed"
}

GiveBackError is Shown {
  fn text(self) -> Text { @description }
}

// Returns none if the lease is endless. For one that was cut short, it's when that happened.
pub fn Lease.ends(self) -> MonotonicTime? { @term.ends }

pub fn Lease.is_held(self) -> Bool uses Clock { @why_over(now()) is none }

// Renews the lease again and again, and fails when it's lost. After `:canceled` or
// `:transport_closed` it stands as last renewed, and nothing is renewing it.
pub fn Lease.keep(edit self) -> never fails KeepError uses Clock, Transport, tasks {
  loop {
    @renew() catch Interruption(why) { fail why.keep_error() }
  }
}

table Interruption.keep_error(self) -> KeepError {
  :canceled         => :canceled
  :transport_closed => :transport_closed
}

// Ends the lease and sends one release. The lease is over even if this fails. If it was over
// already, this does nothing, since the address may be another machine's.
pub fn Lease.give_back(edit self) fails GiveBackError uses Clock, Transport, tasks {
  if not @is_held() { return }
  exchange = @open_exchange(@confirmed_at)
  @cut_short(:given_back)

  // A machine that's shutting down has often canceled this task, and there's no second chance.
  sending = as_cleanup(() => exchange.send(:release(@offer))) catch problem {
    fail match problem {
      Interruption(:transport_closed) => GiveBackError.transport_closed
      Interruption(:canceled) | Setback(_) => GiveBackError.send_failed
    }
  }

  if sending.was_interrupted { fail GiveBackError.send_failed }
}

fn Lease.why_over(self, time: MonotonicTime) -> KeepError? {
  match @ended_by {
    some(:declined) => :declined
    some(:given_back) => :given_back
    none => if @term.has_ended(time) { :ran_out } else { none }
  }
}

fn Lease.wait_for_halfway(self) {
  if @term.halfway() is some(halfway) { return @wait_until(halfway) }
  loop { pause(forever) }
}

// A sleep of `forever`, which is about 31 years, never wakes, and half a lease can be longer.
const longest_sleep = forever / 2

// Fails as soon as the lease is over.
fn Lease.wait_until(self, deadline: MonotonicTime) {
  loop {
    time = now()
    if @why_over(time) is some(reason) { fail reason }
    if time >= deadline { return }
    pause(min(@term.cap(deadline) - time, longest_sleep))
  }
}

// Once a renewal is due, goes round the addresses until one of them confirms.
fn Lease.renew(edit self) {
  @wait_for_halfway()

  timing = @config.timing
  round = @config.addresses_from(@confirmed_at)
  var failed_tries = 0, last_delay: Duration? = none
  while not @try_to_renew(round[(failed_tries / timing.tries) % round.size]) {
    failed_tries += 1
    delay = timing.delay_after(last_delay)
    @wait_until(now() + delay)
    last_delay = delay
  }
}

// Returns false after silence, a failed call or the transaction's expiry.
fn Lease.try_to_renew(edit self, to: Address) -> Bool {
  exchange = @open_exchange(to)
  verdict = exchange.renew(@offer) catch Setback(_) { none }
  match verdict else return false {
    :confirmed(term) => {
      @term = term
      @confirmed_at = to
      true
    }
    :declined => {
      @cut_short(:declined)
      fail KeepError.declined
    }
  }
}

// The transaction expires by the lease's end. So no wait runs past that, and no reply counts after.
fn Lease.open_exchange(edit self, to: Address) -> Exchange {
  @last_id.number += 1
  transaction = Transaction { id: @last_id, expires: @term.cap(now() + @config.timing.lifetime) }
  Exchange { transaction, client: @config.client, to, timing: @config.timing }
}

fn Lease.cut_short(edit self, ending: Ending) {
  @term.ends = @term.cap(now())
  @ended_by = ending
}

// Returns none if the server says nothing in time.
fn Exchange.renew(self, offer: Offer) -> Verdict? {
  asked = @send(:renew(offer)).started
  @await_verdict(offer, asked)
}
