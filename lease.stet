// A lease, from the boot that's granted it until it's over.

part of netboot

// The right to use an offer's address. It can't be copied, so no stale copy can outlive it.
pub unique type Lease {
  pub readonly offer: Offer,
  term: Term,
  config: Config,
  confirmed_at: Address,     // where the query went that was last confirmed
  last_id: TransactionId,    // of the latest transaction, whether the boot's or a later one
  paused_try: Try? = none,   // left by a cancel, for `renew` to carry on from
  ended_by: Ending? = none,  // set if it was cut short
}
  claim @config.is_configured(@confirmed_at)
  claim @ended_by is none or @term.ends is not none
  claim if @ended_by is none and @paused_try is some(paused) { paused.fits(@config, @term) }
  claim every method {
    // The address and the image never change, and nor does the way to the servers.
    @offer == old @offer and @config == old @config
  }

  claim every pub method {
    // A lease that was declined or given back stays so.
    old @ended_by is none or (@ended_by == old @ended_by and @term == old @term)
  }

pub table KeepError | description: Str {
  declined          | "the lease was declined"
  ran_out           | "the lease ran out"
  given_back        | "the lease was given back"
  canceled          | "keeping the lease was canceled"
  transport_closed  | "the transport was closed"
}

KeepError is Shown {
  fn text(self) -> Text { @description }
}

// The ways in which a lease can be over before its time.
type Ending = KeepError where it is :declined | :given_back

pub table GiveBackError | description: Str {
  send_failed           | "the release may not have been sent"
  transport_closed      | "the transport was closed"
}

GiveBackError is Shown {
  fn text(self) -> Text { @description }
}

table Interruption.give_back_error(self) -> GiveBackError {
  :canceled         => :send_failed
  :transport_closed => :transport_closed
}

// Returns none if the lease is endless. For one that was cut short, it's when that happened.
pub fn Lease.ends(self) -> MonotonicTime? { @term.ends }

pub fn Lease.is_held(self) -> Bool uses Clock {
  claim last now returned time and result == (@ended_by is none and is_before_end(time, @term))

  @why_over(now()) is none
}

// Renews the lease again and again, and fails when it's lost. After `:canceled` or
// `:transport_closed` it stands as last renewed, and nothing is renewing it. Keeping it again after
// a cancel carries on the renewal that was under way.
pub fn Lease.keep(edit self) -> never fails KeepError uses Clock, Random, Transport, tasks {
  // A lease that's over stays as it is, with no query and no wait.
  claim (old self).was_held()
    or (@term == old @term
      and @ended_by == old @ended_by
      and Transport.send never called
      and pause never called
      and not (fails :canceled)
      and not (fails :transport_closed))

  // What it says of the lease is so.
  claim (fails :declined) == (@ended_by == :declined)
  claim if fails :ran_out { last now returned time and not is_before_end(time, @term) }
  claim if fails :canceled {
    @ended_by is none
      and last now returned time
      and is_before_end(time, @term)
      and after pause failed _ { now called }
      and after Transport.receive returned _ { now called }
  }

  // The term is the one from the latest renewal that was confirmed, unless a decline cut it short.
  claim @ended_by is not none or @has_latest_term(old @term)

  // It takes up the renewal as it finds it, and a cancel leaves the renewal where it got to.
  claim before Lease.renew(lease) { lease.paused_try == old @paused_try or was_renewed() }
  claim if fails :canceled {
    every Lease.renew(lease) failed _ { @paused_try == lease.paused_try }
  }

  // Every query renews this offer, names the machine and goes to a configured address.
  claim before Transport.send(to, query) {
    query.kind == :renew(old @offer)
      and query.client == old @config.client
      and (old @config).is_configured(to)
  }

  // Each has a higher number than any before it, in this call or an earlier one.
  claim before Transport.send(_, query) {
    query.transaction.number > old @last_id.number
      and every Transport.send(_, earlier) returned _ {
        earlier.transaction.number < query.transaction.number
      }
  }

  claim @has_counted_from(old @last_id)

  // A closed transport is always reported, and is never called or waited for again.
  claim was_closed() == (fails :transport_closed)
  claim before Transport.send(_, _) { not was_closed() }
  claim before Transport.receive() { not was_closed() }
  claim before pause(_) { not was_closed() }

  // Only these functions wait, and the claims on `renew` and on a Try limit them.
  claim never uses Transport except [Exchange.send, next_reply]
  claim never uses tasks.Tasks.sleep except [pause, Try.catch_up, Transport]
  claim never uses Transport except [Lease.renew]
  claim never uses pause except [Lease.renew]

  loop {
    invariant not was_closed()
    invariant @has_counted_from(old @last_id)
    invariant @has_latest_term(old @term)
    invariant (old self).was_held()
      or (@term == old @term and Transport.send never called and pause never called)
    invariant @ended_by == old @ended_by
    invariant @paused_try == old @paused_try or was_renewed()
    invariant Lease.renew never failed _

    @renew() catch Interruption(why) {
      fail match why {
        // Other work can hold this task up, so a cancel may be noticed long after the lease's end.
        :canceled => @why_over(now()) else KeepError.canceled
        :transport_closed => KeepError.transport_closed
      }
    }
  }
}

// Ends the lease and sends one release. The lease is over even if this fails. If it was over
// already, this does nothing, since the address may be another machine's. Call it inside
// `tasks.uncanceled`, since a package can't send once its task has been canceled for 5 s.
pub fn Lease.give_back(edit self) fails GiveBackError uses Clock, Transport, tasks {
  // The lease is over however this ends, and no later than it would have been.
  claim @ended_by is not none or (last now returned time and not is_before_end(time, @term))
  claim @term.ends is some(end)
    and ((old @term).ends is none or (old @term).ends is some(was) and end <= was)
  claim (old self).was_held()
    or (succeeds and Transport.send never called and @ended_by == old @ended_by)

  // It sends one release at most, in a new transaction, and only while the lease would have lasted.
  claim Transport.send.calls.size <= 1
  claim never uses Transport except [Exchange.send]
  claim never uses tasks.Tasks.sleep except [Transport]
  claim before Transport.send(to, query) {
    to == old @confirmed_at
      and query.kind == :release(old @offer)
      and query.client == old @config.client
      and query.transaction.number > old @last_id.number
      and last now returned time
      and is_before_end(time, old @term)
  }

  claim before Exchange.send(exchange, _) { (old self).is_new_exchange(exchange) }

  // It succeeds only if the release was sent, or none was due.
  claim succeeds == (Lease.is_held returned false or Transport.send returned :sent)
  claim was_closed() == (fails :transport_closed)

  if not @is_held() { return }
  exchange = @open_exchange(@confirmed_at)
  @cut_short(:given_back)

  // A machine that's shutting down has often canceled this task, and there's no second chance.
  sending = as_cleanup(() => exchange.send(:release(@offer))) catch Interruption(why) {
    fail why.give_back_error()
  }

  if sending.outcome != :sent { fail GiveBackError.send_failed }
}

spec fn is_before_end(time: MonotonicTime, term: Term) -> Bool {
  if term.ends is some(end) { time < end }
}

// Whether it hadn't been cut short, and is endless or had time left at some look at the clock.
spec fn Lease.was_held(self) -> Bool {
  @ended_by is none and (@term.ends is none or any now returned time { is_before_end(time, @term) })
}

// Whether the term is from the latest confirmed renewal, or is `first` if there was none.
spec fn Lease.has_latest_term(self, first: Term) -> Bool {
  (@term == first or was_renewed())
    and after Try.hear_out returned some(:confirmed(term)) { @term == term or was_renewed() }
}

// Whether `last_id` is at or past this id and every query's since.
spec fn Lease.has_counted_from(self, first: TransactionId) -> Bool {
  @last_id.number >= first.number
    and every Transport.send(_, query) returned _ { query.transaction.number <= @last_id.number }
}

// Whether this is the latest exchange, and expires by the lease's end.
spec fn Lease.is_new_exchange(self, exchange: Exchange) -> Bool {
  last Lease.open_exchange returned latest
    and exchange == latest
    and if @term.ends is some(end) { exchange.transaction.expires <= end }
}

fn Lease.why_over(self, time: MonotonicTime) -> KeepError? {
  if @ended_by is some(ending) { return ending }
  if @term.has_ended(time) { :ran_out } else { none }
}

// The transaction expires by the lease's end. So no wait runs past that, and no reply counts after.
fn Lease.open_exchange(edit self, to: Address) -> Exchange {
  claim last now returned time and result.transaction.expires <= time + @config.timing.lifetime

  @last_id.number += 1
  transaction = Transaction { id: @last_id, expires: @term.cap(now() + @config.timing.lifetime) }
  Exchange { transaction, client: @config.client, to, timing: @config.timing }
}

fn Lease.cut_short(edit self, ending: Ending) {
  @term.ends = @term.cap(now())
  @ended_by = ending
}
