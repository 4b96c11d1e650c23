import json
import ./samples { id, offer_from }

test "the wire format stays as servers expect it" {
  discover = Query { transaction: id(1), client: "node-7", kind: :discover }
  expect json.encode(discover)
    == `{"transaction":{"attempt":"this","number":1},"client":"node-7","kind":"discover"}`

  offer = `{"server":"alpha","address":"10.0.0.50","image":{"path":"os.img","version":"1.0"}}`
  request = Query { ..discover, kind: :request(offer_from("alpha")) }
  expect json.encode(request).ends_with(`"client":"node-7","kind":{"request":` + offer + "}}")

  renewal = Query { ..discover, kind: :renew(offer_from("alpha")) }
  expect json.encode(renewal).ends_with(`"client":"node-7","kind":{"renew":` + offer + "}}")

  release = Query { ..discover, kind: :release(offer_from("alpha")) }
  expect json.encode(release).ends_with(`"client":"node-7","kind":{"release":` + offer + "}}")

  reply = Reply { transaction: id(1), kind: :confirm, offer: offer_from("alpha") }
  expect json.encode(reply)
    == `{"transaction":{"attempt":"this","number":1},"kind":"confirm","offer":` + offer + "}"
}

// Reads a reply whose JSON has these members after the offer.
fn reply_with(members: Str, kind: ReplyKind = :confirm) -> Reply? {
  plain = json.encode(Reply { transaction: id(1), kind, offer: offer_from("alpha") })
  json.try_decode<Reply>(plain[..plain.size - 1] + members + "}")
}

test "a confirmation may give a lease's length" {
  (members, lease_seconds): (Str, LeaseSeconds?) = each(
    ("", none),
    (`,"lease_seconds":null`, none),
    (`,"lease_seconds":1`, 1),
    (`,"lease_seconds":4294967295`, 4_294_967_295),
  )

  expect reply_with(members)
    == Reply { transaction: id(1), kind: :confirm, offer: offer_from("alpha"), lease_seconds }
}

test "a reply with any other length is unreadable" {
  length = each("0", "-1", "4294967296", "18446744073709551617", "1.5", `"60"`, "true")
  expect reply_with(`,"lease_seconds":` + length, each(ReplyKind.all)) is none
}

test "a message reads back as it was written" (query: Query, reply: Reply) {
  expect json.try_decode<Query>(json.encode(query)) == query
  expect json.try_decode<Reply>(json.encode(reply)) == reply
}
