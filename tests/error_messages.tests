// What each failure says.

import netboot { KeepError, Timing, Transport }
import ./lab { boot, config, network, server }

test "giving up says what went wrong at each address"
    with Transport = network([server("alpha", on_request: [:decline])]) {
  Transport.send.answer_next(:failed)
  message = boot(config(Timing { tries: 1 }, ["alpha", "beta"])).server catch e { "{e}" }
  expect message
    == "gave up: all.lab.example port 6700: a call to the transport failed; "
      + "alpha.lab.example port 6700: the request was declined; "
      + "beta.lab.example port 6700: no offer came"
}

test "each reason has a message" {
  expect KeepError.all.map(reason => "{reason}").join("; ")
    == "the lease was declined; the lease ran out; the lease was given back; "
      + "keeping the lease was canceled; the transport was closed"
  expect netboot.GiveBackError.all.map(reason => "{reason}").join("; ")
    == "the release may not have been sent; the transport was closed"
}
