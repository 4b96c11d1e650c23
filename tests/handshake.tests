import netboot { Transport }
import ../samples { offer_from }
import ./lab { boot, network, server }

test "each attempt has its own ids" with Transport = network([server("alpha")]) {
  // An id with only a byte or two of randomness would repeat within this many.
  for _ in 0..1000 { expect boot() == offer_from("alpha") }
  expect Set.of(Transport.sent.map(each => each.query.transaction)).size == 1000
}
