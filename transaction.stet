// Decides which replies count. It's given the time, and does no input or output.

import ./messages { Offer, Reply, TransactionId }
import ./term { Term }

// One try of a boot or a renewal, or one release. A reply counts only if it carries the id, and is
// read before the expiry.
pub data Transaction { id: TransactionId, expires: MonotonicTime }

pub type Verdict = confirmed(Term) | declined

pub fn Transaction.has_expired(self, now: MonotonicTime) -> Bool { now >= @expires }

fn Transaction.admits(self, reply: Reply, now: MonotonicTime) -> Bool {
  reply.transaction == @id and not @has_expired(now)
}

// Returns the offer that a reply makes, or none if the reply is to be ignored.
pub fn Transaction.offer_in(self, reply: Reply, now: MonotonicTime) -> Offer? {
  claim (result is not none)
    == (reply.kind == :offer and reply.transaction == @id and now < @expires)
  claim if result is some(offer) { offer == reply.offer }

  if @admits(reply, now) and reply.kind == :offer { reply.offer } else { none }
}

// Returns what a reply says about the requested offer, or none if the reply is to be ignored. A
// lease runs from `asked`, which is just before the query was sent.
pub fn Transaction.verdict_in(
  self,
  reply: Reply,
  requested: Offer,
  asked: MonotonicTime,
  now: MonotonicTime,
) -> Verdict? {
  spec is_relevant = reply.transaction == @id and reply.offer == requested and now < @expires
  spec granted = Term(asked, reply.lease_seconds)
  spec grants_time = reply.kind == :confirm and not granted.has_ended(now)

  claim (result is not none) == (is_relevant and reply.kind != :offer)
  claim if result is some(verdict) {
    verdict == if grants_time { :confirmed(granted) } else { :declined }
  }

  if not @admits(reply, now) or reply.offer != requested { return none }
  match reply.kind {
    :confirm => {
      term = Term(asked, reply.lease_seconds)
      if term.has_ended(now) { :declined } else { :confirmed(term) }
    }
    :decline => :declined
    :offer => none
  }
}
