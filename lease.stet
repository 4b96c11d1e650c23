// What a boot gives the caller.

part of netboot

// The right to use an offer's address. It can't be copied, so no stale copy can outlive it.
pub unique type Lease { pub readonly offer: Offer, term: Term }

// Returns none if the lease is endless.
pub fn Lease.ends(self) -> MonotonicTime? { @term.ends }

pub fn Lease.is_held(self) -> Bool uses Clock { not @term.has_ended(now()) }
