# Reviews

## 2027-01-07, of 580e296
I added the package to a new program, and ran that over real UDP against a server of my own. I also tried it through tests with scripted servers. Two bugs turned up, both in leases.

These were right: README's examples and the demo, spread delays in separate processes, the shortest and longest leases, odd lengths and addresses in JSON, empty, binary and deeply nested datagrams, four and five silent servers, 600,000 offers (261 MB), and policies that try to write a file or change a list behind a port.

### Bugs
1. **A decline that comes between two tries of a renewal is lost, and the machine stays on the address.**
   - Input: the default timing and no fallback servers. Alpha grants 60 s at 1 s, and declines every renewal 2.5 s after it's sent. The program calls `lease.keep()`.
   - Right: `keep` fails with `:declined` at 33.5 s, and nothing more is sent. NOTES.md says that a decline "ends the lease at once", and "counts until its transaction expires, and not once the next try has begun". TICKET.md says that this choice stands. The first decline comes at 33.5 s, the next try begins at 34 s, and the transaction expires at 41 s.
   - Seen: renewals at 31, 34, 38, 44 and 54 s, and all five declines were ignored. The machine held the refused address until 61 s, and was then told `:ran_out`. With declines 1.9 s late, it's told `:declined` at 32.9 s. Seen over UDP and in simulated time.
2. **A task that was canceled more than 5 s ago sends no release.**
   - Input: a program like README's `run_machine`, with the default timing and a healthy server that grants 60 s. Its task passes a deadline at 3 s. Its work then takes 6 s to stop, in `tasks.uncanceled`, and it calls `lease.give_back()` at 9 s.
   - Right: one release at 9 s. README says that `give_back` "sends one release, even from a canceled task", with no limit. NOTES.md says that it "goes out even from a task that has been canceled". The 5 s there are how long the send may take, and nothing says that a later one isn't tried.
   - Seen: the server got no release, and `give_back` failed with `:send_failed`, though the transport was healthy. The lease was over, so it couldn't be given back again. With an endless lease, the server would lose that address for good. If the work takes 4 s to stop, the release goes out. It also does if the program calls `give_back` inside `tasks.uncanceled`, which README doesn't mention. Seen over UDP and in simulated time.

### For the owner to decide
These follow from gaps that README.md or NOTES.md names, or from their rules. I tried each.
- **A forged confirmation can make a lease endless.** README warns of forged offers, declines and releases, but not of this. I took the id from the boot's discover, added one to its number, and sent a confirmation of the offer with no length, 29 s before the renewal was due. It was read ahead of the server's own answer. The client never renewed again, and still held a 60 s lease an hour later. A forged decline works the same way, so a forger needn't hear the renewal or time the reply.
- **A misspelled length is an endless lease.** A confirmation with `"leaseSeconds":60` is read without complaint, as one that gives no length.
- **Work that doesn't wait can stay on an address past its lease.** With a 60 s lease, 100 s of such work meant no renewal, and the news came 41 s after the end.
- **The spread fades at the cap,** as NOTES.md's open question says. With a spread of 25 and 14 tries, one boot's last delays were 26.2, 28.8, 29.8, 29.9, 29.97, 30, 30 and 30 s. The ticket's range would be 22.5 to 37.5 s for each.
