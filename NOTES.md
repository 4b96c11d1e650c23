# Notes

## Rules that must always hold
1. My machine boots, or has its lease renewed, only on a confirmation of the very offer that it asked about, for the current transaction, before that transaction expires. A lease's address and image never change.
2. Each retry delay is at least as long as the one before, never exceeds my cap, and is within my spread of its plain delay. That's the first delay, doubled for each earlier retry, up to the cap. With no spread, nothing about when or what the client sends is left to chance but its ids.
3. Every query names my machine, and no transaction id is used twice across a boot attempt, its renewals and its release.
4. Ranking offers never changes my lists of preferred servers and image versions.
5. An offer that my policy rejects is never requested, and the best is requested first, with one exception. On an address's last try, a silent server is never asked again while an allowed offer from a server that isn't silent is still unasked.
6. The client sends only to the addresses that I configured, and a boot doesn't give up until it has tried them all.
7. The client never waits on the transport past a transaction's expiry, so a stuck send or a dead transaction can't hold up the retry. A transport that closes after that, late in a long delay, is reported at the next try.
8. If my transport says that it's closed, on a send or a receive, the boot, the keeping or the giving back ends there and tells me so. That holds even if the lease is over too, and keeping it again then tells me why it's over.
9. My machine never holds an address past the end of the latest lease that it accepted, and a lease that's over never comes back. Keeping it then fails at once and tells me why it's over, never that it was canceled. Giving it back sends nothing.
10. While I keep a lease, no confirmation or decline that comes in time for the current try is lost.
11. However often I cancel and keep again, no retry goes out before the last try's wait and delay have passed.

## Other rules
### Transactions
- Every try, of a boot or a renewal, is a new transaction, and so is a release. Late replies to the earlier ones are ignored.
- A transaction expires at the very instant that its lifetime ends, or at the lease's end if that's sooner.
- A send may take until the expiry. If it times out sooner, the query may have gone out, so the client still waits for replies. For the same reason, a renewal's send that a cancel interrupts counts as a try.
- A confirmation or a decline that a slow transport hands over after the confirmation wait still counts, until the expiry.

### Booting
- The window always runs to its end, even for a fallback server. An offer that's read at its end or later is ignored, even if the transport had it sooner. One that's repeated counts once.
- A policy's waits aren't interrupted at the expiry. They're the caller's own code, and the caller can limit them.
- A request goes to the address that its discover went to, and names its server in the offer. So a server that isn't configured can be booted from, if it answers the broadcast and the policy allows it.
- After a decline, the next best offer is requested at once, in the same transaction.
- After silence, the client retries, so that one lost message doesn't cost it the preferred server. On an address's last try it goes on to the other servers' offers instead, and then to the rest of the silent servers', best first, until the transaction expires.
- A server is silent once the wait after a request for one of its offers has ended with neither a confirmation nor a decline. It stays silent for the rest of that transaction, and no longer. Servers are told apart by the name in the offer.
- A try that ends in declines, in rejected offers or in a failed call to the transport is retried like one that got no reply. Only a closed transport or a cancel ends the attempt early.

### Retry delays
- Delays don't start again at the next address, and there's none after a boot's last try. Each renewal starts again from the first delay, so that may be shorter than an earlier renewal's or the boot's.
- The spread moves the retry delays of a boot and of a renewal, and nothing else.
- Each delay has its own draw, which is even over the part of its range that rule 2 allows. Machines draw differently, even with the same config.
- Draws go in steps of a millisecond, as the timer does, and stay inside the range. So a delay isn't spread if my percentage of it is less than a millisecond.

### Granting a lease
- A reply of any kind whose `lease_seconds` is out of range is unreadable. A JSON `null` is the same as no length. A valid length on an offer or a decline means nothing.
- A lease runs from just before the client sent the query that was confirmed, and is over at the very instant that it ends.
- A confirmation whose lease has already ended when it's read counts as a decline, in a boot and in a renewal.
- A lease that's declined or given back has that moment as its end. A lease that's over keeps its first reason.

### Keeping a lease
- A renewal starts when half of the latest lease has gone, or at once if that's past. Keeping an endless lease just waits.
- It tries the address where the lease was last confirmed, then my other configured addresses in their order, with the broadcast address first, and then goes round again. Each gets the configured number of tries in a round, even if I listed it twice.
- Each try sends one renew query, which names my offer, and then has the confirmation wait and a delay. A failed call to the transport ends the wait there.
- A confirmation replaces the lease, even with a shorter or an endless one. A decline ends the lease at once.
- A try's confirmation or decline counts until its transaction expires or the next try begins, so the client listens in the delay too. Other messages and failed calls there don't move the next try. After a failed receive there, it listens again a millisecond later.
- Just before a retry, the client reads what the transport can hand over without waiting, for a millisecond at most. So a reply that came between keepings, or at the very instant that the retry is due, takes effect if its try still counts.
- No wait or delay runs past the lease's end. I'm told then that it ran out, even if some addresses are untried.
- The transport isn't called between renewals, so one that closes then is noticed at the next renewal.
- Keeping again after a cancel carries on the renewal that was under way, with its latest try, its addresses and its delays. After a closed transport, the renewal starts afresh.
- Time between keepings counts towards a wait or a delay. A try that's overdue goes out at once, and none is skipped or made up for.

### Giving a lease back
- The release names my offer, and goes to the address where the lease was last confirmed. It has no reply and no retry. A send of it that times out counts as failed.
- Outside `tasks.uncanceled`, the release still goes out from a task that was canceled less than 5 s ago, and may then take until 5 s after the cancel. Inside it, a stuck send is cut short at its transaction's expiry or 5 s after the limit that I gave, whichever is first.
