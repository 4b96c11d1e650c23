// A Timing means the same at any scale.

import netboot { Timing, Transport }
import ../samples { offer_from }
import ./lab {
  boot, boot_lease, config, exact_start, network, only_alpha, server, setbacks, use_exact_times,
}

test "the window and the confirmation wait last as long as they're set to, at any scale"
    with Transport = network([server("alpha", on_request: [:drop])]) {
  use_exact_times()
  offer_window = each(1ms, 45s, 100h)
  confirmation_wait = each(2ms, 50s, 200h)
  timing = Timing { offer_window, confirmation_wait, lifetime: 1000h, tries: 1 }
  expect setbacks(config(timing), _ => 0) == [:unconfirmed]
  expect Transport.sent[1].time - Transport.sent[0].time == offer_window
  expect Clock.monotonic() - Transport.sent[1].time == confirmation_wait
}

test "it boots with the shortest and the longest timings"
    with Transport = network([server("alpha", on_discover: [:drop, :answer])]) {
  use_exact_times()
  timing = each(
    Timing { offer_window: 1us, confirmation_wait: 1us, first_delay: 1us, max_delay: 1us },
    Timing {
      confirmation_wait: forever,
      lifetime: forever,
      max_delay: forever,
      tries: Int.max_value(),
    },
  )

  expect boot(config(timing)) == offer_from("alpha")
}

test "the longest timings don't run past the lease's end" with Transport = only_alpha([:drop]) {
  start = exact_start()
  var lease = boot_lease(config(Timing {
    confirmation_wait: each(2s, forever),
    lifetime: forever,
    first_delay: forever,
    max_delay: forever,
    tries: Int.max_value(),
  }))

  expect lease.keep() fails :ran_out
  expect Clock.monotonic() == start + 61s
}
