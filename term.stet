// The time that one confirmation grants. It's given the time, and does no input or output.

import ./messages { LeaseSeconds }

// An endless term has no end.
pub data Term { starts: MonotonicTime, ends: MonotonicTime? }

pub fn Term.new(starts: MonotonicTime, seconds: LeaseSeconds?) -> Term {
  Term { starts, ends: seconds.map(count => starts + 1s * count) }
}

pub fn Term.has_ended(self, now: MonotonicTime) -> Bool { @ends is some(end) and now >= end }

// When a renewal is due. An endless term needs none.
pub fn Term.halfway(self) -> MonotonicTime? { @ends.map(end => @starts + (end - @starts) / 2) }

// Returns this time, or the term's end if that's sooner.
pub fn Term.cap(self, time: MonotonicTime) -> MonotonicTime { min(time, @ends else time) }
