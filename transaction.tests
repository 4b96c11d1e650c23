import ./messages { ReplyKind }
import ./samples { id, offer_from }

fn second_transaction() -> Transaction {
  Transaction { id: id(2), expires: Clock.monotonic() + 10s }
}

fn reply(kind: ReplyKind) -> Reply {
  Reply { transaction: id(2), kind, offer: offer_from("alpha") }
}

test "replies count until the last instant before the expiry" {
  transaction = second_transaction()
  now = transaction.expires - 1us
  expect transaction.offer_in(reply(:offer), now) == offer_from("alpha")
  expect transaction.verdict_in(reply(:confirm), offer_from("alpha"), now) == :confirmed
  expect transaction.verdict_in(reply(:decline), offer_from("alpha"), now) == :declined
}

test "nothing counts from the expiry on" {
  transaction = second_transaction()
  now = transaction.expires + each(0s, 1us, 100_000h)
  late = reply(each(ReplyKind.all))
  expect transaction.offer_in(late, now) is none
  expect transaction.verdict_in(late, offer_from("alpha"), now) is none
}

test "a reply for another transaction or attempt is ignored" {
  transaction = second_transaction()
  stray = Reply { ..reply(each(ReplyKind.all)), transaction: each(id(1), id(3), id(2, "earlier")) }
  expect transaction.offer_in(stray, Clock.monotonic()) is none
  expect transaction.verdict_in(stray, offer_from("alpha"), Clock.monotonic()) is none
}

test "a confirmation of something else than was requested is ignored" {
  requested = each(offer_from("beta"), offer_from("alpha", "2.0"), Offer {
    ..offer_from("alpha"),
    address: :v4(1),
  })

  expect second_transaction().verdict_in(reply(:confirm), requested, Clock.monotonic()) is none
}

test "a repeated offer isn't a confirmation, and a confirmation isn't an offer" {
  transaction = second_transaction()
  expect transaction.verdict_in(reply(:offer), offer_from("alpha"), Clock.monotonic()) is none
  expect transaction.offer_in(reply(:confirm), Clock.monotonic()) is none
}
