# Reviews

## 2027-01-08, at e255ad1
Two bugs, both seen in the built program. Sizes are in bytes, and speeds in bytes a second.

### Bugs, worst first
**1. After a long, wide outage, staff who keep asking for the visit list keep each other from ever getting it.**
- Input: 3,000 stores with `silent_after_seconds` 3,600. Each owes 9,000 batches, which is 50 hours at three a minute. Its report is taken now and comes in nine parts, with 1,000,000 free, a write speed of 250 and a link of 450. Batch n is payment, stock or sales as `n % 3` is 0, 1 or 2, has `1 + n * 7919 % 10000` bytes, and was made `(9000 - n) * 20` seconds ago. Staff then call `GET /visits`.
- Right: they all get the list (rule 13). NOTES.md allows 504 for a list that isn't ready in 30 seconds, but this one can be: a lone caller got it in 22 to 27 s, on 4 cores.
- Seen: of 10 who asked at once, 9 got 504. Of two who asked a second apart, the second did. With a call every 5 seconds for two minutes, the first got the list, and **all the other 23 got 504**. With one every 15 seconds, five in a row did. Writes were still taken at once. With 1,500 such stores, a lone caller took 11 s, and 9 of 10 who asked at once took 21 s.

**2. A receipt that overtakes a report makes the sending order give up a payment that could be saved.**
- Input: a new store takes a report, with `last_number` 4, 100,000 free, a write speed of 1,000 and a link of 2,000. It lists 1 (sales, 1,000,000), 2 (payment, 500,000), 3 (sales, 590,000) and 4 (sales, 500,000), all a minute old. None is confirmed yet, so its `free_bytes` is as README.md defines it. Headquarters then confirms batch 1, and that receipt arrives before the report does.
- Right: the order is 2, 3, 4, nothing is overwritten, and there's no visit. The ring reaches the payment 1,100 seconds after the report, and it takes 500 to send. The program says just that if the report arrives first, and README.md says that reports and receipts can come in any order. See also rules 5 to 7.
- Seen: the order is 3, 4, 2. The payment is shown as overwritten after 100 seconds, the visit is urgent, and `is_estimated` is false. A store that follows that order finishes the payment after 1,590 seconds, and so really loses it. Repeating the report changes nothing. NOTES.md does end a confirmed batch's room at "the next report", but this report was taken before the receipt.

### For the owner to decide
Each of these follows README.md or NOTES.md, but could hurt. All were seen.
- **Closing a silent store hides what it sold before it closed.** One that owed nothing, wrote at 200 and had been silent for two days had 34 MB unreported, and needed a visit. Once closed, it had no visit, no `unreported` and a cost of 0. README.md warns only of closing a store that's still trading.
- **An overlap that's wholly past refuses a handover** (the open question in NOTES.md). Both technicians had a booking that had run over, so it got 409, which names neither. The absent technician's next store stayed `booked`.
- **The hour to catch up can begin again for ever.** A store reported every 16 minutes for two hours, with speed to spare and a day-old payment that was never confirmed. After its last report it needed no visit. With reports every 10 minutes it did need one, unless the newest arrived first.
- **A retry can undo a correction.** Two reports had the same `taken_at` and `last_number`, with a link of 1,000 and then of 0. Repeating the first took the store's urgent visit off the list, though README.md calls reports safe to repeat.
- **A server that counts from 1 again isn't always caught.** It reported `last_number` 10, and 1 to 100 were confirmed. Its next report listed new batches 1 to 20, and got 200 with nothing owed.
- **Guessed sizes can hide a loss.** After a listing of one 100-byte batch, ten unlisted ones of 1 MB were shown as safe, though estimated, with no visit. Once listed, all ten were to be overwritten.
- **A report refused as `too_many_owed` warns nobody.** It gave a link of 0 and 10 seconds of free space. The store still showed as owing nothing, with no visit and no estimate.
- **Tomorrow's booking can be ended as `fixed`.** That took a store which was 5 minutes from a loss off the unattended list.
- **Closing a store with just `name` and `is_closed` resets its windows.** A payment window of 10 minutes went back to 4 hours.

### Tried, with no bug found
- A stranger, a wrong token, headquarters and a store's key, on staff's routes and another store's.
- Times from year 0 to 9999, offsets and nanoseconds, the largest numbers and speeds, odd names and notes, bad handover bodies, and cursors that were damaged or from another list, which start at the first page.
- Repeated handovers, with and without an `Idempotency-Key`, and a report repeated after a restart.
- 8,000 bookings, moves, endings and handovers from 24 callers at once, and then a kill. None clashed, and the restart changed none.
- 25 kills during or just after a handover of 4,000 bookings. Each was whole or not taken, and each that was acknowledged was kept.
- A store with 100,000 listed batches, read by 20 callers at once. With 400 more that each owed 100,000, mostly unlisted, the visit list took 7 s, and a restart 14 s.
- A second server on the same data, which is refused, and data behind a link. A journal that's cut short opens with what's left, and says so in the log.
