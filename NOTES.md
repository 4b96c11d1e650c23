# Notes

## Open questions
- **Do the retry delays start again at the next server?** SPEC.md says that each delay is at least as long as the one before, with no exception, so they don't. They keep growing through the whole boot attempt.
- **When does a transaction expire?** SPEC.md doesn't say. The client decides: a configured lifetime after it opened the transaction. An offer is accepted when its confirmation is read, so the confirmation has to beat the expiry too.

## Rules that must always hold
1. My machine never accepts an offer after its transaction has expired.
2. A confirmation for an old transaction is ignored. My machine boots only from the offer that it requested and that the server confirmed.
3. Each retry delay is at least as long as the one before, and never exceeds my cap.
4. No transaction id is used twice in a boot attempt.
5. Ranking offers never changes my lists of preferred servers and image versions.
6. My policy decides: the best offer is requested first, and one that it rejects is never requested.
7. The client sends only to the addresses that I configured, and doesn't give up until it has tried them all.
