# Notes

## Open questions
- **Should a transport that closes late in a long delay be reported at once?** The ticket says so, but it doesn't lift rule 8, so the client stops listening when the try's transaction expires. A transport that closes between then and the next try is reported at that try.
- **What does the keeping say if my transport closes and the lease is over too?** The ticket asks for why the lease is over, but it doesn't lift rule 10, so I'm told that the transport is closed. Keeping it again says why it's over, and so do README's example and the demo.

## Rules that must always hold
1. My machine never accepts an offer after its transaction has expired.
2. A confirmation for an old transaction is ignored. My machine boots only from the offer that it requested and that the server confirmed.
3. Each retry delay is at least as long as the one before, and never exceeds my cap.
4. No transaction id is used twice across a boot attempt, its renewals and its release.
5. Ranking offers never changes my lists of preferred servers and image versions.
6. My policy decides: apart from rule 11, the best offer is always requested first. One that it rejects is never requested.
7. The client sends only to the addresses that I configured, and a boot doesn't give up until it has tried them all.
8. The client never waits on the transport past a transaction's expiry, so a stuck send or a dead transaction can't hold up the retry.
9. Every query names my machine.
10. If my transport says that it's closed, on a send or a receive, the boot, the keeping or the giving back ends there and tells me so.
11. On an address's last try, my machine never asks a silent server again while an offer that my policy allows, from a server that isn't silent, is still unasked.
12. My machine never holds an address past the end of the latest lease that it accepted, and a lease that's over never comes back.
13. Only a confirmation of my own offer, for the current unexpired transaction, renews a lease. My address and image never change.
14. Once a lease is over, for any reason, keeping it fails at once and giving it back sends nothing.
15. Each retry delay that the client waits out is within my spread of its plain delay, which is the first delay, doubled for each earlier retry, up to my cap.
16. With no spread, every delay is the plain one, so nothing about when or what the client sends is left to chance but its ids.
17. While I keep a lease, no confirmation or decline that comes in time for the current try is lost.
18. Keeping never tells me that it was canceled when the lease is over. It tells me why it's over.
19. However often I cancel and keep again, no retry goes out before the last try's wait and delay have passed.

## Other rules
- Every retry of a boot is a new transaction, with a new discover. Late replies to the earlier ones are ignored.
- A transaction expires a configured lifetime after the client opened it, at the very instant that the lifetime ends. The confirmation has to be read before then.
- The window always runs to its end, even for a fallback server. An offer that's read at its end or later is ignored, even if the transport had it sooner. One that's repeated counts once.
- There's no limit on the offers in a window.
- A policy's waits aren't interrupted at the expiry. They're the caller's own code, and the caller can limit them.
- A confirmation that a slow transport hands over after the confirmation wait still counts, until the expiry. So does a decline, which then doesn't make its server silent.
- A request goes to the address that its discover went to, and names its server in the offer. So a server that isn't configured can be booted from, if it answers the broadcast and the policy allows it.
- After a decline, the next best offer is requested at once, in the same transaction.
- After silence, the client retries, so that one lost message doesn't cost it the preferred server. On an address's last try it goes on to other offers instead, until the transaction expires.
- On a last try, a server is silent once a request for one of its offers has had no verdict within the confirmation wait. It stays silent for the rest of that transaction, and no longer. A decline isn't silence. Servers are told apart by the name in the offer.
- The next request is for the best unrequested offer from a server that isn't silent. When there's none, it's for the best unrequested offer from any server.
- A try that ends in declines, in rejected offers or in a failed call to the transport is retried like one that got no reply. Only a closed transport or a cancel ends the attempt early.
- A send may take until the expiry. If it times out sooner, the query may have gone out, so the client still waits for replies.
- Retry delays don't start again at the next server.
- There's no delay after a boot's last try.

### Spreading the retries
- The spread is a whole percentage from 0 to 50, and 0 unless I set it. It moves the retry delays of a boot and of a renewal, and nothing else.
- Each delay has its own draw, from around its plain delay and not around the last draw. Machines draw differently, even with the same config.
- The draw is even over the part of the range that rule 3 allows, so machines don't pile up on the cap or on their last delay at the first clash. Each renewal starts afresh, so its first delay may be shorter than an earlier renewal's or the boot's.
- Rule 3 wins over the spread, so delays at the cap creep up to it.
- Draws go in steps of a millisecond, as the timer does, and stay inside the range. So a delay isn't spread if my percentage of it is less than a millisecond.

### Granting a lease
- A confirmation may grant a lease of 1 to 4,294,967,295 whole seconds. A reply of any kind with any other length is unreadable. A confirmation that gives no length, or a JSON `null`, grants an endless lease. A valid length on an offer or a decline means nothing.
- A lease runs from just before the client sent the query that was confirmed, and is over at the very instant that it ends.
- A confirmation whose lease has already ended when it's read counts as a decline, in a boot and in a renewal.

### Keeping a lease
- A renewal starts when half of the latest lease has gone, or at once if that's past. Keeping an endless lease just waits.
- Each try is a new transaction. It sends one renew query, which names my offer, and waits the confirmation wait. It expires after the configured lifetime, or at the lease's end if that's sooner.
- It tries the address where the lease was last confirmed, then my other configured addresses in their order, with the broadcast address first, and then goes round again. Each gets the configured number of tries in a round, even if I listed it twice.
- After silence or a failed call to the transport, it retries with the same growing delays as a boot. A failed call ends its try's wait there. Each renewal starts from the first delay and the first address.
- A confirmation of my offer replaces the lease, even with a shorter or an endless one. It has to be read before the old lease ends.
- A decline ends the lease at once.
- A try's confirmation or decline counts until its transaction expires or the next try begins, so the client listens in the delay too. Other messages and failed calls there don't move the next try. After a failed receive there, it listens again a millisecond later.
- Just before a retry, the client reads what the transport can hand over without waiting, for a millisecond at most. So a reply that came while it couldn't listen still counts, and so does one that comes at the very instant that the retry is due.
- No wait or delay runs past the lease's end. I'm told then that it ran out, even if some addresses are untried.
- A cancel or a closed transport stops the keeping, and leaves me the lease as last renewed. The transport isn't called between renewals, so one that closes then is noticed at the next renewal.
- Keeping again after a cancel carries on the renewal that was under way, with its latest try, its addresses and its delays. After a closed transport, the renewal starts afresh.
- Time between keepings counts towards a wait or a delay. A try that's overdue goes out at once, and none is skipped or made up for. A send that a cancel interrupts is a try, since its query may have gone out.
- A reply that comes between keepings takes effect when it's read, if its try still counts then.

### Giving a lease back
- One release query, which names my offer, goes to the address where the lease was last confirmed. It's a new transaction, with no reply and no retry, and expires as a renewal's does.
- The lease is over even if the send fails, and I'm told if it did. A send that times out counts as failed.
- The release goes out from a task that was canceled less than 5 s ago, and may then take until 5 s after the cancel. The package can't send any later by itself. So a program has to give the lease back inside `tasks.uncanceled`, as README's example and the demo do, or a late release isn't sent and is reported as failed.
- A lease that's declined or given back has that moment as its end. A lease that's over keeps its first reason.
