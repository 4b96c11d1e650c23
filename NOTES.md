# Notes

## Open questions
- **Should a server that offers and never confirms be able to shut out a healthy one?** Today it can. Each silent offer costs a whole confirmation wait, so at the default timing five of them use up the last try, and so does one if the wait is 9s. The healthy server is then reached only if it's a configured fallback. The client could skip a silent server's other images, which would go against the policy's order, or share the time that's left among the offers, which would cut the wait short for a slow server.

## Rules that must always hold
1. My machine never accepts an offer after its transaction has expired.
2. A confirmation for an old transaction is ignored. My machine boots only from the offer that it requested and that the server confirmed.
3. Each retry delay is at least as long as the one before, and never exceeds my cap.
4. No transaction id is used twice in a boot attempt.
5. Ranking offers never changes my lists of preferred servers and image versions.
6. My policy decides: the best offer is requested first, and one that it rejects is never requested.
7. The client sends only to the addresses that I configured, and doesn't give up until it has tried them all.
8. The client never waits on the transport past a transaction's expiry, so a stuck send or a dead transaction can't hold up the retry.
9. Every query names my machine.
10. If my transport says that it's closed, on a send or a receive, the attempt ends there and tells me so.

## Other rules
- Every retry is a new transaction, with a new discover. Late replies to the earlier ones are ignored.
- A transaction expires a configured lifetime after the client opened it, at the very instant that the lifetime ends. The confirmation has to be read before then.
- The window always runs to its end, even for a fallback server. An offer that's read at its end or later is ignored, even if the transport had it sooner. One that's repeated counts once.
- There's no limit on the offers in a window.
- A policy's waits aren't interrupted at the expiry. They're the caller's own code, and the caller can limit them.
- A confirmation that a slow transport hands over after the confirmation wait still counts, until the expiry.
- A request goes to the address that its discover went to, and names its server in the offer. So a server that isn't configured can be booted from, if it answers the broadcast and the policy allows it.
- After a decline, the next best offer is requested at once, in the same transaction.
- After silence, the client retries, so that one lost message doesn't cost it the preferred server. On an address's last try it goes on to the next best offers instead, until the transaction expires.
- A try that ends in declines, in rejected offers or in a failed call to the transport is retried like one that got no reply. Only a closed transport or a cancel ends the attempt early.
- A send may take until the expiry. If it times out sooner, the query may have gone out, so the client still waits for replies.
- Retry delays don't start again at the next server.
- There's no delay after the last try, and no random jitter in the delays.
