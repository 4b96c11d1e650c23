// Draws the delays before retries, so that machines which fail together don't retry together.

import clock
import ./config { Timing }

// `plain` is what the delay would be with no spread, and `drawn` is how long to wait.
pub data Delay { plain: Duration, drawn: Duration }

// Returns the next retry's delay, given the last one's, if any.
pub fn draw(timing: Timing, previous: Delay?) -> Delay {
  proved require if previous is some(last) { last.fits(timing) }
  claim result.plain == timing.delay_after(previous?.plain) and result.fits(timing)
  claim if previous is some(last) { last.drawn <= result.drawn }

  plain = timing.delay_after(previous?.plain)

  // The timer rounds a sleep up to a millisecond, which could take a finer draw out of its range.
  margin = 1ms * (plain.micros().mul_div(timing.spread, 100 * 1000, :floor) else never)

  // Delays never shrink or pass the cap. Clamping the draw instead would bunch machines up there.
  shortest = max(plain - margin, previous?.drawn else 0s)
  longest = min(plain + margin, timing.max_delay)
  if shortest == longest { return Delay { plain, drawn: shortest } }

  // `Random.below` would give the same draws to machines that are copies of one saved image.
  Delay { plain, drawn: shortest + 1ms * clock.random_id((longest - shortest) / 1ms + 1) }
}

spec fn Delay.fits(self, timing: Timing) -> Bool {
  0s < @plain <= timing.max_delay
    and 0s < @drawn <= timing.max_delay
    and is_within(@drawn, timing.spread, @plain)
}

// Whether this is the latest of `count` delays, or is none if there have been none.
pub spec fn is_latest(delay: Delay?, timing: Timing, count: Int) -> Bool {
  match delay {
    some(last) => count >= 1 and last.plain == plain_delay(timing, count - 1) and last.fits(timing)
    none => count == 0
  }
}

// The delay with no spread, after this many earlier retries.
pub spec fn plain_delay(timing: Timing, earlier: Int) -> Duration {
  uncapped = if earlier <= 0 { timing.first_delay } else { plain_delay(timing, earlier - 1) * 2 }
  min(uncapped, timing.max_delay)
}

// With no spread, only the plain delay itself is within it.
pub spec fn is_within(delay: Duration, spread: Int, plain: Duration) -> Bool {
  plain.micros() * (100 - spread) <= delay.micros() * 100 <= plain.micros() * (100 + spread)
}
