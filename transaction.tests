import ./messages { ReplyKind }
import ./samples { id, offer_from }

// When the query was sent, for the tests in which that makes no difference.
const asked = MonotonicTime.distant_past()

fn second_transaction() -> Transaction {
  Transaction { id: id(2), expires: Clock.monotonic() + 10s }
}

fn reply(kind: ReplyKind) -> Reply {
  Reply { transaction: id(2), kind, offer: offer_from("alpha") }
}

test "replies count until the last instant before the expiry" {
  transaction = second_transaction()
  now = transaction.expires - 1us
  expect transaction.offer_in(reply(:offer), now) == offer_from("alpha")
  expect transaction.verdict_in(reply(:confirm), offer_from("alpha"), asked, now)
    == :confirmed(Term { starts: asked, ends: none })
  expect transaction.verdict_in(reply(:decline), offer_from("alpha"), asked, now) == :declined
}

test "nothing counts from the expiry on" {
  transaction = second_transaction()
  now = transaction.expires + each(0s, 1us, 100_000h)
  late = reply(each(ReplyKind.all))
  expect transaction.offer_in(late, now) is none
  expect transaction.verdict_in(late, offer_from("alpha"), asked, now) is none
}

test "a reply for another transaction or attempt is ignored" {
  transaction = second_transaction()
  stray = Reply { ..reply(each(ReplyKind.all)), transaction: each(id(1), id(3), id(2, "earlier")) }
  expect transaction.offer_in(stray, Clock.monotonic()) is none
  expect transaction.verdict_in(stray, offer_from("alpha"), asked, Clock.monotonic()) is none
}

test "a confirmation of something else than was requested is ignored" {
  requested = each(offer_from("beta"), offer_from("alpha", "2.0"), Offer {
    ..offer_from("alpha"),
    address: :v4(1),
  })

  expect second_transaction().verdict_in(reply(:confirm), requested, asked, Clock.monotonic())
    is none
}

test "a repeated offer isn't a confirmation, and a confirmation isn't an offer" {
  transaction = second_transaction()
  expect transaction.verdict_in(reply(:offer), offer_from("alpha"), asked, Clock.monotonic())
    is none
  expect transaction.offer_in(reply(:confirm), Clock.monotonic()) is none
}

test "a confirmation counts as a decline from the instant that its lease ends" {
  transaction = second_transaction()
  starts = Clock.monotonic()
  confirmation = Reply { ..reply(:confirm), lease_seconds: 2 }
  expect transaction.verdict_in(confirmation, offer_from("alpha"), starts, starts + 2s - 1us)
    == :confirmed(Term { starts, ends: starts + 2s })
  expect transaction.verdict_in(confirmation, offer_from("alpha"), starts, starts + 2s) == :declined
}
