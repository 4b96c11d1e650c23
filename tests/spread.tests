// Retry delays with a spread.

import netboot { Config, Spread, Timing, Transport }
import ../samples { offer_from }
import ./lab {
  address, boot, boot_lease, config, discovers, exact_start, keep_until, network, only_alpha,
  renewals, server, use_exact_times,
}

// When each discover went out in a boot that nobody answers, and then when it gave up.
fn unanswered(timing: Timing) -> List<Duration> {
  start = exact_start()
  with Transport = network([]) {
    expect boot(config(timing)) fails :gave_up(_)
    Transport.sent.map(each => each.time - start) + [Clock.monotonic() - start]
  }
}

fn boot_delays(timing: Timing) -> List<Duration> {
  times = unanswered(timing)
  List.filled_by(timing.tries - 1, at => times[at + 1] - times[at] - timing.offer_window)
}

test "with no spread, discovers go out at the plain times, and nothing is drawn" {
  expect unanswered(each(Timing {}, Timing { spread: 0 })) == [0s, 2s, 5s, 6s]
  expect Random.bytes.calls.size == 1  // for the attempt's id
}

test "a spread moves the retries, but not the first discover or the window" {
  for _ in 0..50 {
    [first, second, third, end] = unanswered(Timing { spread: 25 })[..] else panic("three tries")
    expect first == 0s and 1750ms <= second <= 2250ms
    expect 2500ms <= third - second <= 3500ms
    expect end - third == 1s
  }
}

test "boots with one config drift apart, and each delay has its own draw" {
  boots = List.filled_by(200, _ => boot_delays(Timing { spread: 25 }))
  firsts = boots.map(delays => delays[0])
  expect Set.of(firsts.map(delay => delay.ms())).size >= 100
  expect firsts.any(delay => delay < 850ms) and firsts.any(delay => delay > 1150ms)
  expect boots.any(delays => delays[0] < 1s and delays[1] > 2s)
  expect boots.any(delays => delays[0] > 1s and delays[1] < 2s)
}

test "the delay before a fallback server is spread, and luck doesn't add up" {
  use_exact_times()
  given = Config { ..config(Timing { spread: 25 }, ["alpha"]), broadcast: address("unheard") }
  for _ in 0..50 {
    start = Clock.monotonic()
    with Transport = network([server("alpha")]) {
      expect boot(given) == offer_from("alpha")
      [_, _, third, fallback, request] = Transport.sent[..] else panic("five queries")
      expect fallback.to == address("alpha") and discovers(Transport.sent).size == 4
      expect 3s <= fallback.time - third.time - 1s <= 5s
      expect 8250ms <= fallback.time - start <= 11_750ms
      expect request.time - fallback.time == 1s
    }
  }
}

test "a spread may be from 0 to 50" {
  for _ in 0..50 {
    expect 1500ms <= unanswered(Timing { spread: 50, tries: 2 })[1] <= 2500ms
  }

  expect Spread.of(each(-1, 51)) is none
}

// Whether these take each millisecond in the range about equally often, and no other value.
fn is_even(delays: [Duration], shortest_ms: Int, longest_ms: Int) -> Bool {
  counts = List.filled_by(
    longest_ms - shortest_ms + 1,
    step => delays.count(delay => delay == 1ms * (shortest_ms + step)),
  )

  share = delays.size / counts.size
  counts.sum() == delays.size and counts.all(count => share / 2 < count < share * 3 / 2)
}

test "draws cover the range evenly to its ends, and the timer doesn't round one out of it" {
  timing = Timing { spread: 25, tries: 2, first_delay: each(8ms, 10ms) }
  middle = timing.first_delay.ms()
  expect is_even(List.filled_by(500, _ => boot_delays(timing)[0]), middle - 2, middle + 2)
}

test "at the cap, draws cover what's under it evenly" {
  timing = Timing { spread: 50, tries: 2, max_delay: 8ms }
  expect is_even(List.filled_by(500, _ => boot_delays(timing)[0]), 4, 8)
}

test "where two ranges overlap, draws cover evenly what's no shorter than the last delay" {
  // The first is from 1 to 3ms, and the second would be from 2 to 6ms.
  boots = List.filled_by(1200, _ => boot_delays(Timing { spread: 50, first_delay: 2ms }))
  expect is_even(boots.filter(delays => delays[0] < 3ms).map(delays => delays[1]), 2, 6)
  expect is_even(boots.filter(delays => delays[0] == 3ms).map(delays => delays[1]), 3, 6)
}

test "spread delays never shrink or pass the cap, and stay in range, at any scale" {
  timing = Timing {
    spread: each(1, 25, 34, 50),
    tries: 40,
    first_delay: each(1ms, 7s, 1h),
    max_delay: each(1ms, 45s, 1000h),
  }

  delays = boot_delays(timing)
  expect delays.is_sorted() and delays.all(delay => delay <= timing.max_delay)
  for retry, delay in delays {
    plain = min(timing.first_delay * Int(2).pow(retry), timing.max_delay)
    expect (delay - plain).abs() * 100 <= plain * timing.spread
  }
}

test "a renewal's retries are spread, and it still starts at halfway" {
  use_exact_times()
  timing = Timing { spread: 10, first_delay: 100s, max_delay: 1000s }
  var gaps = List<(Duration, Duration)>()
  for _ in 0..100 {
    start = Clock.monotonic()
    with Transport = network([server("alpha", leases: [3600], on_renew: [:drop, :drop, :answer])]) {
      var lease = boot_lease(config(timing))
      expect Transport.sent[1].time == start + 1s
      expect keep_until(edit lease, start + 5000s) == :canceled

      times = renewals(Transport.sent).map(each => each.1)
      [first, second, third, next] = times[..] else panic("expected four renewals")
      expect first == 1801s and next - third == 1800s
      expect 92s <= second - first <= 112s and 182s <= third - second <= 222s
      gaps.push((second - first, third - second))
    }
  }

  expect gaps.any(((first, second)) => first < 98s and second > 206s)
  expect gaps.any(((first, second)) => first > 106s and second < 198s)
}

test "a renewal's spread delays never shrink, pass the cap or outlast the lease"
    with Transport = network([server("alpha", leases: [2000], on_renew: [:drop])]) {
  start = exact_start()
  timing = Timing { spread: each(1, 25, 34, 50), first_delay: each(1ms, 1s, 1m) }
  var lease = boot_lease(config(timing))
  expect lease.keep() fails :ran_out
  expect Clock.monotonic() == start + 2001s

  times = renewals(Transport.sent).map(each => each.1)
  delays = List.filled_by(times.size - 1, at => times[at + 1] - times[at] - 2s)
  expect delays.size >= 30 and delays.is_sorted() and delays.all(delay => delay <= 30s)
}

test "each renewal draws afresh from around the first delay" {
  start = exact_start()
  on_renew = List.filled(50, 0).flat_map(_ => [netboot.Action.drop, :answer])
  with Transport =
      network([server("alpha", leases: [60], on_request: [:drop, :answer], on_renew: on_renew)]) {
    var lease = boot_lease(config(Timing { spread: 50 }))
    expect keep_until(edit lease, start + 2000s) == :canceled

    times = renewals(Transport.sent).map(each => each.1)
    delays = List.filled_by(50, at => times[2 * at + 1] - times[2 * at] - 2s)
    expect delays.all(delay => 500ms <= delay <= 1500ms) and not delays.is_sorted()
  }
}

test "the longest delays can be spread" with Transport = only_alpha([:drop]) {
  start = exact_start()
  longest = each(forever, 1us * Int.max_value())
  var lease = boot_lease(config(Timing { spread: 50, first_delay: longest, max_delay: longest }))
  expect lease.keep() fails :ran_out
  expect Clock.monotonic() == start + 61s and renewals(Transport.sent).size == 1
}

test "a long delay is spread over its whole range" {
  timing = Timing { tries: 2, first_delay: 200s, max_delay: 1000s, spread: 50 }
  retries = List.filled_by(200, _ => unanswered(timing)[1])
  expect retries.all(time => 101s <= time <= 301s)
  expect retries.any(time => time < 121s) and retries.any(time => time > 281s)
}
