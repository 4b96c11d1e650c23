// Keeps a lease against a server that answers each renewal in any way, at any time. The client is
// judged from the server's side, by when its queries went out and when the answers arrived.

import netboot { Action, KeepError, Timing, Transport }
import ./lab { Turn, boot_lease, config, exact_start, keep_in_turns, network, renewals, server }
import ./plans { ShortLease, Ticks, TimingPlan }
import ./transports { Refusing }

// What the server says to one renewal, and how late. It says nothing once its answers run out.
type Answer = silence | confirm(Ticks, ShortLease) | decline(Ticks)
type Answers = List<Answer> where it.size <= 6

const first_lease = 40s

// The odd millisecond keeps an arrival from tying with the next try.
fn Answer.lateness(self) -> Duration? {
  match self {
    :silence => none
    :confirm(ticks, _) | :decline(ticks) => 500ms * ticks + 1ms
  }
}

// Times count from the start of the boot.
data Life { granted: Duration, tries: List<Duration>, ends: Duration?, told: KeepError }

// Boots, and then keeps the lease until it's lost.
fn live(answers: [Answer], timing: Timing, turns: [Turn] = []) -> Life {
  var on_renew = List<Action>(), refused = List<Int>()
  var lengths: List<netboot.LeaseSeconds?> = [40]
  for at, answer in answers {
    on_renew.push(if answer.lateness() is some(late) { :delay(late) } else { :drop })
    match answer {
      :silence => {}
      :confirm(_, seconds) => lengths.push(seconds)
      :decline(_) => {
        lengths.push(none)
        refused.push(at + 2)
      }
    }
  }

  start = exact_start()
  with Transport = network([server("alpha", leases: lengths, on_renew: on_renew + [Action.drop])]) {
    var lease = boot_lease(config(timing))
    told = with Transport = Refusing { numbers: refused } { keep_in_turns(edit lease, turns) }

    tries = renewals(Transport.sent).map(each => each.1)
    Life { granted: timing.offer_window, tries, ends: lease.ends().map(end => end - start), told }
  }
}

// When and why the lease ends, if every answer that came in time for its try takes effect then.
fn rightful_end(life: Life, answers: [Answer], timing: Timing) -> (Duration, KeepError) {
  var end = life.granted + first_lease
  for at, sent in life.tries {
    answer = answers.get(at) else break
    arrives = sent + (answer.lateness() else continue)
    if arrives >= min(sent + timing.lifetime, end) { continue }
    if life.tries.get(at + 1) is some(next) and next < arrives { continue }

    :confirm(_, seconds) = answer else return (arrives, :declined)
    end = sent + 1s * seconds
    if end <= arrives { return (arrives, :declined) }
  }

  (end, :ran_out)
}

test "no confirmation or decline that comes in time for the current try is lost" (
  answers: Answers,
  plan: TimingPlan,
) {
  life = live(answers, plan.timing())
  (end, reason) = rightful_end(life, answers, plan.timing())
  expect life.ends == end and life.told == reason
  expect life.tries.all(sent => sent < end)
}

test "canceling and keeping again at once changes nothing" (
  answers: Answers,
  plan: TimingPlan,
  lengths: (Ticks, Ticks),
) {
  turns = [Turn { length: 100ms * lengths.0 }, Turn { length: 250ms * lengths.1 }]
  expect live(answers, plan.timing(), turns) == live(answers, plan.timing())
}

test "however the keeping is broken up, no retry goes out before the last try's wait and delay" (
  plan: TimingPlan,
  spread: netboot.Spread,
  drawn: List<(Ticks, Ticks)>,
) {
  timing = Timing { ..plan.timing(), spread }
  turns = drawn.map(((length, gap)) => Turn { length: 100ms * length, gap: 250ms * (gap - 1) })
  tries = live([], timing, turns).tries
  wait = min(timing.confirmation_wait, timing.lifetime)
  var plain = timing.first_delay
  for at in 1..tries.size {
    plain = min(plain, timing.max_delay)
    expect tries[at] - tries[at - 1] >= wait + plain * (100 - spread) / 100
    plain *= 2
  }
}
