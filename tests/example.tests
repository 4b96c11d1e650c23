// The program in README.md, with other work. Unless a test says otherwise, its lease is from 1s to
// 61s after `start`. test/example.sh checks that README.md and the demo do what this one does.

import netboot { KeepError, Offer, QueryKind, Timing, Transport }
import sim
import tasks
import ../samples { offer_from }
import ./lab {
  boot_lease, config, exact_start, network, only_alpha, releases, renewals, server, to_at,
}
import ./transports { FaultySender }

fn run_machine(work: concurrent fn(Offer), timing: Timing = Timing {}) {
  var lease = boot_lease(config(timing))
  offer = copy lease.offer

  // The end of the work cancels the keeping, and the end of the keeping cancels the work.
  stopped = tasks.cancel_when(() => lease.keep() catch why { why }, () => work(offer))

  // The work may have outlasted the lease. Keeping it then fails at once, and says why.
  if not lease.is_held() { lease.keep() }
  if stopped != :canceled { fail stopped }

  // This task may have been canceled long ago, and the package can't send after that by itself.
  tasks.uncanceled(5s, () => lease.give_back())
}

// Waits for a second, and ends with a step that doesn't wait.
fn end_without_waiting(step: Duration) {
  _ = tasks.sleep(1s)
  sim.block_core(step)
}

// Works until it's canceled, and can't be interrupted while it stops.
fn stop_slowly(time: Duration) {
  _ = tasks.sleep(1h)
  _ = tasks.uncanceled(forever, () => tasks.sleep(time))
}

test "a program works while it keeps its lease, and then gives it back"
    with Transport = only_alpha([:answer]) {
  start = exact_start()
  run_machine(_ => { _ = tasks.sleep(100s) })
  expect renewals(Transport.sent) == to_at("all", [31, 61, 91])
  expect Transport.sent.last()?.query.kind == :release(offer_from("alpha"))
  expect Clock.monotonic() == start + 101s
}

test "a program's work stops when its lease is lost" with Transport = only_alpha([:answer, :drop]) {
  start = exact_start()
  expect run_machine(_ => { _ = tasks.sleep(100s) }) fails netboot.KeepError.ran_out
  expect Clock.monotonic() == start + 91s
}

test "a program fails if its work's last step outlasts the lease"
    with Transport = only_alpha([:answer]) {
  start = exact_start()
  expect run_machine(_ => end_without_waiting(100s)) fails KeepError.ran_out
  expect Clock.monotonic() == start + 102s and Transport.sent.size == 2
}

test "a program succeeds if its work's last step only holds up a renewal"
    with Transport = only_alpha([:answer]) {
  start = exact_start()
  run_machine(_ => end_without_waiting(50s))
  expect releases(Transport.sent).map(each => each.time) == [start + 52s]
  expect Transport.sent.size == 3
}

test "a program fails if its canceled work takes until after the lease's end to stop"
    with Transport = only_alpha([:answer]) {
  start = exact_start()
  expect tasks.limit_waits(3s, () => run_machine(_ => stop_slowly(72s))) fails KeepError.ran_out
  expect Clock.monotonic() == start + 75s and Transport.sent.size == 2
}

test "a program gives its lease back when its canceled work has taken long to stop"
    with Transport = only_alpha([:answer]) {
  start = exact_start()
  expect tasks.limit_waits(3s, () => run_machine(_ => stop_slowly(6s))) succeeds
  expect releases(Transport.sent).map(each => each.time) == [start + 9s]
}

test "a program's stuck release is cut short after ten seconds, whatever its lifetime"
    with Transport = network([server("alpha", leases: [none])]) {
  start = exact_start()
  with Transport = FaultySender { kinds: [:release(offer_from("alpha"))], fault: :slow(forever) } {
    expect tasks.limit_waits(3s, () => run_machine(_ => stop_slowly(6s), Timing {
      lifetime: each(10s, forever),
    })) fails netboot.GiveBackError.send_failed
  }

  expect Clock.monotonic() == start + 19s
}

type Seconds = Int where 0 <= it <= 90
type Renewals = confirmed | dropped | declined | closed

// Work that waits, has a step that doesn't wait, and then waits where it can't be interrupted.
data Work { waiting: Seconds, step: Seconds, stopping: Seconds }

fn Work.run(self) {
  _ = tasks.sleep(1s * @waiting)
  sim.block_core(1s * @step)
  _ = tasks.uncanceled(forever, () => tasks.sleep(1s * @stopping))
}

test "whatever its work and deadline, a program gives its lease back or says why it couldn't" (
  work: Work,
  deadline: Seconds?,
  fate: Renewals,
) {
  start = exact_start()
  action: netboot.Action = match fate {
    :confirmed => :answer
    :dropped | :closed => :drop
    :declined => :decline
  }

  with Transport = only_alpha([action]) {
    limit = deadline.map(seconds => 1500ms + 1s * seconds) else forever
    kinds: List<QueryKind> = if fate == :closed { [:renew(offer_from("alpha"))] } else { [] }
    told: Text = with Transport = FaultySender { kinds, fault: :closed } {
      {
        tasks.limit_waits(limit, () => run_machine(_ => work.run()))
        "done"
      } catch e {
        "{e}"
      }
    }

    tries = renewals(Transport.sent).map(each => each.1)
    ends = 60s + if fate == :confirmed { tries.last() else 1s } else { 1s }
    if fate == :declined and not tries.is_empty() {
      expect told == "the lease was declined"
    } else if Clock.monotonic() - start >= ends {
      expect told == "the lease ran out"
    } else if fate == :closed and not tries.is_empty() {
      expect told == "the transport was closed"
    } else {
      expect told == "done"
    }

    expect releases(Transport.sent).map(each => each.time)
      == if told == "done" { [Clock.monotonic()][..] } else { [] }
  }
}
