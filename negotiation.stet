// One try of a boot, from its discover to a confirmation.

part of netboot

// Collects offers, and requests them in turn until one is confirmed.
fn Exchange.negotiate(
  self,
  is_last_try: Bool,
  policy: readonly fn(Offer) -> Int?,
) -> (Offer, Term) {
  // The claims in `boot` about how it ends rely on these.
  claim if succeeds { @has_confirmation(result.0) and was_just_granted(result.1) }
  claim was_closed() == (fails Interruption.transport_closed)
  claim before Transport.receive() { not was_closed() }

  // It keeps to its own transaction, which shortens the proof that ids aren't reused.
  claim every Transport.send(_, query) returned _ { query.transaction == @transaction.id }
  claim every Exchange.await_verdict(exchange, _, _) returned _ {
    exchange.transaction.id == @transaction.id
  }

  // Silence is judged for each request, before the next one goes out, and for nothing else.
  claim before Transport.send(_, _) { @has_awaited_verdict() }
  claim before Exchange.await_verdict(_, offer, _) {
    last Transport.send(_, query) returned _ and query.kind == :request(offer)
  }

  // A last try drops no allowed offer. Only the expiry or the transport can cut it short.
  claim if is_last_try and (fails Setback.unconfirmed or fails Setback.declined) {
    last Exchange.collect_offers returned offers and every offer in offers {
      policy(offer) is none or was_requested(@transaction.id, offer)
    }
  }

  _ = @send_or_fail(:discover)
  offers = @collect_offers()
  if offers.is_empty() { fail Setback.no_offers }

  // The first pass postpones a silent server's offers, so that they can't use up the transaction
  // while another server's are waiting. The second requests them. Both lists have the best first.
  var setback = Setback.offers_rejected, silent_servers = Set<Text>()
  var queue = ranking.best_first(offers, policy)
  spec ranked = queue
  for pass in 0..2 {
    invariant every each in ranked { was_requested(@transaction.id, each) or queue.has(each) }
    invariant every each in queue { ranked.has(each) }
    invariant every later in 0..queue.size {
      every earlier in 0..later {
        policy(queue[earlier]) is some(a) and policy(queue[later]) is some(b) and a <= b
      }
    }

    invariant pass == 0 or every each in queue { is_silent(@transaction.id, each.server) }
    invariant pass < 2 or queue.is_empty()
    invariant @has_noted_silence(silent_servers, is_last_try)
    invariant @has_awaited_verdict() and not was_closed()

    var postponed = List<Offer>()
    for at, offer in queue {
      invariant every each in ranked {
        was_requested(@transaction.id, each) or postponed.has(each) or queue[at..].has(each)
      }

      invariant every each in postponed {
        silent_servers.has(each.server) and queue[..at].has(each)
      }

      invariant every later in 0..postponed.size {
        every earlier in 0..later {
          policy(postponed[earlier]) is some(a) and policy(postponed[later]) is some(b) and a <= b
        }
      }

      invariant pass == 0 or postponed.is_empty()
      invariant pass == 0 or every each in queue { is_silent(@transaction.id, each.server) }
      invariant @has_noted_silence(silent_servers, is_last_try)
      invariant @has_awaited_verdict() and not was_closed()

      if pass == 0 and silent_servers.has(offer.server) {
        postponed.push(offer)
        continue
      }

      prove every other in ranked {
        if policy(other) is some(other_rank) and policy(offer) is some(rank) and other_rank < rank {
          was_requested(@transaction.id, other) or postponed.has(other)
        }
      }

      match @request(offer) {
        some(:confirmed(term)) => return (offer, term)
        some(:declined) => setback = :declined
        none => {
          setback = :unconfirmed

          // Silence may be one lost message, so the better offer gets its retries first.
          if not is_last_try { fail setback }
          silent_servers.add(offer.server)
        }
      }
    }

    queue = postponed
  }

  fail setback
}

spec fn was_requested(id: TransactionId, offer: Offer) -> Bool {
  any Transport.send(_, query) returned _ {
    query.transaction == id and query.kind == :request(offer)
  }
}

// Whether a request to this server has had no verdict in this transaction.
spec fn is_silent(id: TransactionId, server: Str) -> Bool {
  any Exchange.await_verdict(exchange, offer, _) returned none {
    exchange.transaction.id == id and offer.server == server
  }
}

spec fn has_silence(id: TransactionId) -> Bool {
  any Exchange.await_verdict(exchange, _, _) returned none { exchange.transaction.id == id }
}

// Whether these are exactly the silent servers. Only a last try goes on once there's one.
spec fn Exchange.has_noted_silence(self, servers: Set<Text>, is_last_try: Bool) -> Bool {
  (is_last_try or not has_silence(@transaction.id))
    and every server: Text { servers.has(server) == is_silent(@transaction.id, server) }
}

// Whether the client has waited for a verdict on its latest query, if that was a request.
spec fn Exchange.has_awaited_verdict(self) -> Bool {
  if last Transport.send(_, query) returned _ and query.kind is :request(offer) {
    last Exchange.await_verdict(exchange, awaited, _) returned _
      and exchange.transaction == @transaction
      and awaited == offer
  }
}

// Returns each offer once, in the order that they arrived.
fn Exchange.collect_offers(self) -> List<Offer> {
  // They're exactly the offers that came for this transaction in its window.
  claim if succeeds {
    every offer in result { was_offered(@transaction.id, offer) }
  }

  claim if succeeds {
    last Exchange.deadline_in returned closes and @has_every_offer(result, closes)
  }

  // There's one window, and each offer was judged by a look at the clock that came after it was
  // read and before the window closed.
  claim Exchange.deadline_in.calls.size == 1
  claim before Exchange.deadline_in(exchange, wait) {
    exchange.transaction == @transaction and wait == @timing.offer_window
  }

  claim before next_reply(until) {
    last Exchange.deadline_in returned closes and until == closes
  }

  claim before Transaction.offer_in(_, _, time) {
    last now returned seen and time == seen and after Transport.receive returned _ { now called }
  }

  claim if succeeds {
    every offer in result { came_in_window(offer) }
  }

  claim was_closed() == (fails Interruption.transport_closed)
  claim before Transport.receive() { not was_closed() }

  deadline = @deadline_in(@timing.offer_window)
  var offers = Set<Offer>()
  while next_reply(deadline) is some(reply) {
    invariant @has_every_offer(offers.keys(), deadline)
    invariant every offer in offers.keys() { came_in_window(offer) }
    invariant not was_closed()

    // A receive can outlast its time limit, and so the window.
    time = now()
    if @transaction.offer_in(reply, time) is some(offer) and time < deadline { offers.add(offer) }
  }

  @stop_if_expired()
  offers.keys()
}

spec fn was_offered(id: TransactionId, offer: Offer) -> Bool {
  any Transport.receive() returned :received(reply) {
    reply.transaction == id and reply.kind == :offer and reply.offer == offer
  }
}

spec fn came_in_window(offer: Offer) -> Bool {
  last Exchange.deadline_in returned closes
    and any Transaction.offer_in(_, reply, time) returned some(_) {
      reply.offer == offer and time < closes
    }
}

// Whether these include each offer for this transaction that was read before the window closed.
spec fn Exchange.has_every_offer(self, offers: [Offer], closes: MonotonicTime) -> Bool {
  after Transport.receive() returned :received(reply) {
    reply.transaction != @transaction.id
      or reply.kind != :offer
      or offers.has(reply.offer)
      or any Transaction.offer_in(_, judged, time) returned _ { judged == reply and time >= closes }
  }
}

// Returns none if the server says nothing in time.
fn Exchange.request(self, offer: Offer) -> Verdict? {
  claim if succeeds and result is some(:confirmed(term)) {
    @has_confirmation(offer) and was_just_granted(term)
  }

  claim if fails Setback(_) { fails Setback.expired or fails Setback.transport_failed }

  asked = @send_or_fail(:request(offer)).started
  @await_verdict(offer, asked)
}

// A query that can't be sent ends a boot's try.
fn Exchange.send_or_fail(self, take kind: QueryKind) -> Sending {
  sending = @send(kind)
  match sending.outcome {
    :sent | :interrupted => sending
    :failed => fail Setback.transport_failed
    :expired => fail Setback.expired
  }
}

// Whether the latest reply granted this term, from just before the latest send.
spec fn was_just_granted(term: Term) -> Bool {
  last Exchange.send returned sending and is_granted_from(sending.started, term)
}

// Goes through a request's confirmation wait. Returns none if the server is silent.
fn Exchange.await_verdict(self, requested: Offer, asked: MonotonicTime) -> Verdict? {
  claim if succeeds and result is not none { @has_read_verdict(requested) }
  claim if succeeds and result is none { @has_no_verdict(requested) }
  claim if succeeds and result is none {
    last Exchange.deadline_in(_, wait) returned deadline
      and wait == @timing.confirmation_wait
      and any now returned time { time >= deadline }
  }

  claim was_closed() == (fails Interruption.transport_closed)
  claim before Transport.receive() { not was_closed() }

  verdict = @listen(requested, asked, @deadline_in(@timing.confirmation_wait))
  if verdict is none { @stop_if_expired() }
  verdict
}

fn Exchange.stop_if_expired(self) {
  if @transaction.has_expired(now()) { fail Setback.expired }
}
