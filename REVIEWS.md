# Reviews

## 2027-01-07, of 580e296
I added the package to a new program, and ran that over real UDP against a server of my own. I also tried it through tests with scripted servers. Two bugs turned up, both in leases.

These were right: README's examples and the demo, spread delays in separate processes, the shortest and longest leases, odd lengths and addresses in JSON, empty, binary and deeply nested datagrams, four and five silent servers, 600,000 offers (261 MB), and policies that try to write a file or change a list behind a port.

### Bugs
1. **A decline that comes between two tries of a renewal is lost, and the machine stays on the address.**
   - Input: the default timing and no fallback servers. Alpha grants 60 s at 1 s, and declines every renewal 2.5 s after it's sent. The program calls `lease.keep()`.
   - Right: `keep` fails with `:declined` at 33.5 s, and nothing more is sent. NOTES.md says that a decline "ends the lease at once", and "counts until its transaction expires, and not once the next try has begun". TICKET.md says that this choice stands. The first decline comes at 33.5 s, the next try begins at 34 s, and the transaction expires at 41 s.
   - Seen: renewals at 31, 34, 38, 44 and 54 s, and all five declines were ignored. The machine held the refused address until 61 s, and was then told `:ran_out`. With declines 1.9 s late, it's told `:declined` at 32.9 s. Seen over UDP and in simulated time.
2. **A task that was canceled more than 5 s ago sends no release.**
   - Input: a program like README's `run_machine`, with the default timing and a healthy server that grants 60 s. Its task passes a deadline at 3 s. Its work then takes 6 s to stop, in `tasks.uncanceled`, and it calls `lease.give_back()` at 9 s.
   - Right: one release at 9 s. README says that `give_back` "sends one release, even from a canceled task", with no limit. NOTES.md says that it "goes out even from a task that has been canceled". The 5 s there are how long the send may take, and nothing says that a later one isn't tried.
   - Seen: the server got no release, and `give_back` failed with `:send_failed`, though the transport was healthy. The lease was over, so it couldn't be given back again. With an endless lease, the server would lose that address for good. If the work takes 4 s to stop, the release goes out. It also does if the program calls `give_back` inside `tasks.uncanceled`, which README doesn't mention. Seen over UDP and in simulated time.

### For the owner to decide
These follow from gaps that README.md or NOTES.md names, or from their rules. I tried each.
- **A forged confirmation can make a lease endless.** README warns of forged offers, declines and releases, but not of this. I took the id from the boot's discover, added one to its number, and sent a confirmation of the offer with no length, 29 s before the renewal was due. It was read ahead of the server's own answer. The client never renewed again, and still held a 60 s lease an hour later. A forged decline works the same way, so a forger needn't hear the renewal or time the reply.
- **A misspelled length is an endless lease.** A confirmation with `"leaseSeconds":60` is read without complaint, as one that gives no length.
- **Work that doesn't wait can stay on an address past its lease.** With a 60 s lease, 100 s of such work meant no renewal, and the news came 41 s after the end.
- **The spread fades at the cap,** as NOTES.md's open question says. With a spread of 25 and 14 tries, one boot's last delays were 26.2, 28.8, 29.8, 29.9, 29.97, 30, 30 and 30 s. The ticket's range would be 22.5 to 37.5 s for each.

## 2027-01-07, of 0c5aa25
A second review, which looked mostly at how keeping a lease meets the program's own work, and at sends that fail. I ran a new program over real UDP against a server of my own, and tried tests with scripted servers. One more bug turned up. The code hasn't changed, so the two above are still open.

These were right: `stet release` and `stet prove deps` in a program that adds the package, and falling back after a closed port, port 0, an IPv6 or invalid host, or a broadcast that isn't allowed. So were a host given by name, odd text and an IPv6 address in an offer, junk that arrives between renewals or all the time, work in `cores.compute` or in 2.5 s batches, and two boots and leases on one socket, which cost one retry. So were a boot inside `tasks.within`, the largest `tries`, timings of centuries, bad timings set by assignment, a week's lease whose server is gone, and 600,000 offers that differ only in their address.

### Bugs
1. **README's `run_machine` can succeed although its lease was lost during the work.**
   - Input: `run_machine`, with the default timing and a healthy server that grants 60 s at 1 s. Its work sleeps for 1 s, and then ends with a step that takes 100 s and doesn't wait.
   - Right: it fails with `:ran_out`. README says that it "fails with the reason if it's lost", and NOTES.md says "I'm told then that it ran out". README warns that such work "holds up the renewals", but not that the loss can go unreported.
   - Seen: the lease ended at 61 s. At 102 s, `keep` failed with `:canceled`, `give_back` sent nothing and succeeded, and so did `run_machine`. Nothing said that the work's last 41 s were on an address that it didn't hold. If the work waits once more after that step, it fails with `:ran_out`, which is the late news that the first review saw. Seen in simulated time, and over UDP with a 4 s lease.
   - It also happens with work that never blocks. A deadline passed at 30 s, the work took 45 s to stop in `tasks.uncanceled`, and the same calls succeeded at 75 s. Seen in simulated time.
   - A decline can go unreported too. The renewal was at 31 s and its decline came at 31.3 s, during a last step from 31.1 to 32.1 s. The lease was still held afterward, and the client sent a release for the refused address and succeeded. Seen in simulated time, and over UDP with a 20 s lease.

### For the owner to decide
These follow from gaps that README.md or NOTES.md names, or from their rules. I tried each.
- **Keeping a lease once for each short job floods the server and loses the lease.** README says that you can keep it again after `:canceled`. With 20 ms jobs and a server that confirms in 50 ms, the client sent 1,500 renewals in 30 s, with no delay between them. Each confirmation was for an old transaction, and the 60 s lease ran out.
- **A server can't rely on shortening a lease.** Alpha granted 3,600 s, answered the renewal at 1,801 s with 10 s, 2.5 s late, and then vanished. Its lease ended at 1,811 s, but the machine stayed on the address until 3,601 s. README doesn't tell a server to keep the address set aside until the old end.
- **An offer that's confirmed too late is never released.** Alpha confirmed three requests for an endless lease, each 2.5 s late. The machine booted from beta, and alpha got no release. Nor does it get one if the boot is canceled while the confirmation is on its way.
- **One offer that can't be requested shuts out all the others.** The best offer filled a datagram, so its request was too large to send. Every try ended there, last tries too, and the boot gave up without asking a healthy server whose offer it had. Five better or earlier offers under made-up server names, which never confirm, shut it out too. README's warning about forged offers doesn't say that they can stop a boot.
- **A process that's paused can do one more job after its lease has ended.** I stopped a program with README's loop of jobs until 3 s past the end. When it resumed, it did a job as that address, and only then was told `:ran_out`. The clock had counted the pause, so README's note on suspended machines doesn't cover this.
