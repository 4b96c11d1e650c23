// A boot falls back to each configured address, and a renewal goes round them.

import netboot { Config, Timing, Transport }
import ../samples { offer_from }
import ./lab {
  address, boot, boot_lease, config, exact_start, keep_until, network, only_alpha, renewals, server,
  to_at, use_exact_times,
}

test "a server that broadcasts don't reach is found by falling back"
    with Transport = network([server("gamma")]) {
  given = netboot.Config {
    ..config(fallbacks: ["gone", "gamma", "unused"]),
    broadcast: address("elsewhere"),
  }

  expect boot(given) == offer_from("gamma")
  expect Transport.sent.map(each => each.to)
    == ["elsewhere", "elsewhere", "elsewhere", "gone", "gone", "gone", "gamma", "gamma"].map(
      address
    )
}

test "a renewal starts where the lease was confirmed, and goes round the other addresses"
    with Transport =
      network([server("alpha", leases: [600], on_renew: [:drop, :drop, :drop, :answer])]) {
  start = exact_start()
  var lease =
    boot_lease(Config { ..config(fallbacks: ["alpha", "beta"]), broadcast: address("unheard") })
  expect Clock.monotonic() == start + 11s

  expect keep_until(edit lease, start + 500s) == :canceled
  expect lease.ends() == start + 1080s
  expect keep_until(edit lease, start + 800s) == :canceled
  expect renewals(Transport.sent)
    == to_at("alpha", [311, 314, 318])
      + to_at("unheard", [324, 334, 352])
      + to_at("beta", [384, 416, 448])
      + to_at("alpha", [480, 780])
}

test "an address that's listed twice gets one turn in each round"
    with Transport = only_alpha([:drop]) {
  use_exact_times()
  var lease = boot_lease(config(Timing { tries: 1 }, ["beta", "all", "beta"]))
  expect lease.keep() fails :ran_out
  expect renewals(Transport.sent).map(each => each.0)
    == ["all", "beta", "all", "beta", "all"].map(address)
}
