import json
import ./samples { id, offer_from }

test "the wire format stays as servers expect it" {
  discover = Query { transaction: id(1), client: "node-7", kind: :discover }
  expect json.encode(discover)
    == `{"transaction":{"attempt":"this","number":1},"client":"node-7","kind":"discover"}`

  offer = `{"server":"alpha","address":"10.0.0.50","image":{"path":"os.img","version":"1.0"}}`
  request = Query { ..discover, kind: :request(offer_from("alpha")) }
  expect json.encode(request).ends_with(`"client":"node-7","kind":{"request":` + offer + "}}")

  reply = Reply { transaction: id(1), kind: :confirm, offer: offer_from("alpha") }
  expect json.encode(reply)
    == `{"transaction":{"attempt":"this","number":1},"kind":"confirm","offer":` + offer + "}"
}

test "a message reads back as it was written" (query: Query, reply: Reply) {
  expect json.try_decode<Query>(json.encode(query)) == query
  expect json.try_decode<Reply>(json.encode(reply)) == reply
}
