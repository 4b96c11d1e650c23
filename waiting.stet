// The clock, sleeps and cancels, for a boot and a lease alike.

part of netboot

// What stops any work on the transport, with no retry.
type Interruption = canceled | transport_closed

// Claims name this in place of the clock, which a policy or a transport may read too.
fn now() -> MonotonicTime {
  claim last Clock.monotonic returned time and result == time

  Clock.monotonic()
}

fn pause(delay: PositiveDuration) {
  // It asks the runtime for one sleep, of the whole delay, and returns only if that ran to its end.
  // These claims aren't on `boot`, since a policy or a transport may sleep too.
  claim before tasks.Tasks.sleep(unit, amount) {
    unit == :microseconds and amount == delay.micros()
  }

  claim tasks.Tasks.sleep.calls.size == 1
  claim succeeds == (tasks.Tasks.sleep returned :woke)
  claim if fails { fails Interruption.canceled }

  match tasks.sleep(delay) {
    :woke => {}
    :timed_out | :canceled => fail Interruption.canceled
    :malformed => panic("the host's timer gave an invalid answer")
  }
}

fn stop_if_canceled() {
  claim fails == (tasks.Tasks.canceled returned true)
  claim if fails { fails Interruption.canceled }

  if tasks.is_canceled() { fail Interruption.canceled }
}
