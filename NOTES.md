# Notes

## Open questions
None.

## Rules that must always hold
1. My machine never accepts an offer after its transaction has expired.
2. A confirmation for an old transaction is ignored. My machine boots only from the offer that it requested and that the server confirmed.
3. Each retry delay is at least as long as the one before, and never exceeds my cap.
4. No transaction id is used twice in a boot attempt.
5. Ranking offers never changes my lists of preferred servers and image versions.
6. My policy decides: apart from rule 11, the best offer is always requested first. One that it rejects is never requested.
7. The client sends only to the addresses that I configured, and doesn't give up until it has tried them all.
8. The client never waits on the transport past a transaction's expiry, so a stuck send or a dead transaction can't hold up the retry.
9. Every query names my machine.
10. If my transport says that it's closed, on a send or a receive, the attempt ends there and tells me so.
11. On an address's last try, my machine never asks a silent server again while an offer that my policy allows, from a server that isn't silent, is still unasked.

## Other rules
- Every retry is a new transaction, with a new discover. Late replies to the earlier ones are ignored.
- A transaction expires a configured lifetime after the client opened it, at the very instant that the lifetime ends. The confirmation has to be read before then.
- The window always runs to its end, even for a fallback server. An offer that's read at its end or later is ignored, even if the transport had it sooner. One that's repeated counts once.
- There's no limit on the offers in a window.
- A policy's waits aren't interrupted at the expiry. They're the caller's own code, and the caller can limit them.
- A confirmation that a slow transport hands over after the confirmation wait still counts, until the expiry. So does a decline, which then doesn't make its server silent.
- A request goes to the address that its discover went to, and names its server in the offer. So a server that isn't configured can be booted from, if it answers the broadcast and the policy allows it.
- After a decline, the next best offer is requested at once, in the same transaction.
- After silence, the client retries, so that one lost message doesn't cost it the preferred server. On an address's last try it goes on to other offers instead, until the transaction expires.
- On a last try, a server is silent once a request for one of its offers has had no verdict within the confirmation wait. It stays silent for the rest of that transaction, and no longer. A decline isn't silence. Servers are told apart by the name in the offer.
- The next request is for the best unrequested offer from a server that isn't silent. When there's none, it's for the best unrequested offer from any server.
- A try that ends in declines, in rejected offers or in a failed call to the transport is retried like one that got no reply. Only a closed transport or a cancel ends the attempt early.
- A send may take until the expiry. If it times out sooner, the query may have gone out, so the client still waits for replies.
- Retry delays don't start again at the next server.
- There's no delay after the last try, and no random jitter in the delays.
