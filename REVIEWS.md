# Reviews
Bugs 1 to 4 below have been mended, 2 and 3 for stores that send `oldest_unconfirmed`. The owner has settled that the other points stand.

## 2027-01-08, at e255ad1
Two bugs, both seen in the built program. Sizes are in bytes, and speeds in bytes a second.

### Bugs, worst first
**1. After a long, wide outage, staff who keep asking for the visit list keep each other from ever getting it.**
- Input: 3,000 stores with `silent_after_seconds` 3,600. Each owes 9,000 batches, which is 50 hours at three a minute. Its report is taken now and comes in nine parts, with 1,000,000 free, a write speed of 250 and a link of 450. Batch n is payment, stock or sales as `n % 3` is 0, 1 or 2, has `1 + n * 7919 % 10000` bytes, and was made `(9000 - n) * 20` seconds ago. Staff then call `GET /visits`.
- Right: they all get the list (rule 13). NOTES.md allows 504 for a list that isn't ready in 30 seconds, but this one can be: a lone caller got it in 22 to 27 s, on 4 cores.
- Seen: of 10 who asked at once, 9 got 504. Of two who asked a second apart, the second did. With a call every 5 seconds for two minutes, the first got the list, and **all the other 23 got 504**. With one every 15 seconds, five in a row did. Writes were still taken at once. With 1,500 such stores, a lone caller took 11 s, and 9 of 10 who asked at once took 21 s.

**2. A receipt that overtakes a report makes the sending order give up a payment that could be saved.**
- Input: a new store takes a report, with `last_number` 4, 100,000 free, a write speed of 1,000 and a link of 2,000. It lists 1 (sales, 1,000,000), 2 (payment, 500,000), 3 (sales, 590,000) and 4 (sales, 500,000), all a minute old. None is confirmed yet, so its `free_bytes` is as README.md defines it. Headquarters then confirms batch 1, and that receipt arrives before the report does.
- Right: the order is 2, 3, 4, nothing is overwritten, and there's no visit. The ring reaches the payment 1,100 seconds after the report, and it takes 500 to send. The program says just that if the report arrives first, and README.md says that reports and receipts can come in any order. See also rules 5 to 7.
- Seen: the order is 3, 4, 2. The payment is shown as overwritten after 100 seconds, the visit is urgent, and `is_estimated` is false. A store that follows that order finishes the payment after 1,590 seconds, and so really loses it. Repeating the report changes nothing. NOTES.md does end a confirmed batch's room at "the next report", but this report was taken before the receipt.

### For the owner to decide
Each of these follows README.md or NOTES.md, but could hurt. All were seen.
- **Closing a silent store hides what it sold before it closed.** One that owed nothing, wrote at 200 and had been silent for two days had 34 MB unreported, and needed a visit. Once closed, it had no visit, no `unreported` and a cost of 0. README.md warns only of closing a store that's still trading.
- **An overlap that's wholly past refuses a handover** (the open question in NOTES.md). Both technicians had a booking that had run over, so it got 409, which names neither. The absent technician's next store stayed `booked`.
- **The hour to catch up can begin again for ever.** A store reported every 16 minutes for two hours, with speed to spare and a day-old payment that was never confirmed. After its last report it needed no visit. With reports every 10 minutes it did need one, unless the newest arrived first.
- **A retry can undo a correction.** Two reports had the same `taken_at` and `last_number`, with a link of 1,000 and then of 0. Repeating the first took the store's urgent visit off the list, though README.md calls reports safe to repeat.
- **A server that counts from 1 again isn't always caught.** It reported `last_number` 10, and 1 to 100 were confirmed. Its next report listed new batches 1 to 20, and got 200 with nothing owed.
- **Guessed sizes can hide a loss.** After a listing of one 100-byte batch, ten unlisted ones of 1 MB were shown as safe, though estimated, with no visit. Once listed, all ten were to be overwritten.
- **A report refused as `too_many_owed` warns nobody.** It gave a link of 0 and 10 seconds of free space. The store still showed as owing nothing, with no visit and no estimate.
- **Tomorrow's booking can be ended as `fixed`.** That took a store which was 5 minutes from a loss off the unattended list.
- **Closing a store with just `name` and `is_closed` resets its windows.** A payment window of 10 minutes went back to 4 hours.

### Tried, with no bug found
- A stranger, a wrong token, headquarters and a store's key, on staff's routes and another store's.
- Times from year 0 to 9999, offsets and nanoseconds, the largest numbers and speeds, odd names and notes, bad handover bodies, and cursors that were damaged or from another list, which start at the first page.
- Repeated handovers, with and without an `Idempotency-Key`, and a report repeated after a restart.
- 8,000 bookings, moves, endings and handovers from 24 callers at once, and then a kill. None clashed, and the restart changed none.
- 25 kills during or just after a handover of 4,000 bookings. Each was whole or not taken, and each that was acknowledged was kept.
- A store with 100,000 listed batches, read by 20 callers at once. With 400 more that each owed 100,000, mostly unlisted, the visit list took 7 s, and a restart 14 s.
- A second server on the same data, which is refused, and data behind a link. A journal that's cut short opens with what's left, and says so in the log.

## 2027-01-08, at f714f8c
A second review of the same code, so the two bugs above still stand. It found two more, both seen in the built program. Both are akin to bug 2, and are best read with it.

### Bugs, worst first
**3. A report that overtakes a receipt shows a doomed payment as safe, and keeps its store off the visit list.**
- Input: a new store's first report, taken 10 minutes ago, has `last_number` 2, 700,000 free, a write speed of 1,000 and a link of 3,000. It lists 1 (sales, 1,000,000) and 2 (payment, 1,500,000), both 11 minutes old. Headquarters confirms batch 1 to the store, but its receipt is slow to reach the service. The store's next report, taken now, lists nothing, and has a link of 2,000 and 1,100,000 free, which rightly includes batch 1's room. Then the receipt arrives.
- Right: the payment is overwritten after 1,100 seconds, and takes 1,500 to send, so the visit is urgent (rules 4 and 5). The program says just that if the receipt arrives first, and README.md says that reports and receipts can come in any order.
- Seen: its `overwritten_at` is after 2,100 seconds, **it's shown as safe, there's no visit**, and `is_estimated` is false. Repeating the report changes nothing. With a link of 0 in the second report, and a technician due in 30 minutes, the store is `booked`, with nothing overwritten in its cost. In the other order it's `booked_too_late`, with one payment lost.
- NOTES.md does keep a confirmed batch's room "until the next report", but README.md warns only that the time can be too soon. Here it's too late, which hides a loss. A receipt doesn't say when the store learned of it, so the owner may have to settle this.

**4. A delayed old report makes the sending order give up a payment that could be saved.**
- Input: a new store's batch 1 is confirmed. Its report, taken now, has `last_number` 5, 100,000 free, a write speed of 1,000, a link of 2,000 and no `oldest_on_disk`. It lists 2 (sales, 1,000,000), 3 (payment, 500,000), 4 (sales, 590,000) and 5 (sales, 500,000), all a minute old. Headquarters then confirms 2. Last comes a report taken 45 minutes ago, with `last_number` 1, `oldest_on_disk` 2, 2,800,000 free, the same speeds and no batches.
- Right: the order is 3, 4, 5, nothing is overwritten, and there's no visit (rules 5 to 7). The program says just that before the old report arrives, and also if it arrives first. Its only news is that the confirmed batch 1 has left the disk, and NOTES.md says that an older report leaves the free space alone.
- Seen: the reply has `is_latest` false, yet the payment's `overwritten_at` moves from 1,100 seconds to 100. The order becomes 4, 5, 3, the visit is urgent, and `is_estimated` is false. A store that follows that order finishes the payment after 1,590 seconds, and really loses it. Repeating the newest report changes nothing. Unlike in bug 2, that report and the receipt came in order.

### For the owner to decide
Each of these can be read to follow README.md or NOTES.md, but could hurt. All were seen.
- **Reopening a store counts the time that it was closed as trading,** until it reports again. That's right only if it was closed by mistake. A closed store reported 550,000 free, a write speed of 1,000, a link of 2,000, a payment of 500,000 and then two sales batches of 400,000. It was reopened a minute later. The payment could have arrived 50 seconds before the ring reached it, but was shown as lost, and put last. Another, whose last report was nine days old, headed the visit list once reopened, with 155 MB unreported.
- **A store whose last report gave a write speed of 0 is never urgent,** as when its link fails at night. One that was open, with 1,000 free and three days of silence, had a visit with no `first_loss_at`, and 0 bytes unreported.
- **A confirmed batch that was never listed counts as no room, with no warning.** With 1 and 3 listed and owed, and 2 confirmed, payment 3 was shown as lost, whatever 2's size. `is_estimated` was false.
- **Putting a fast clock right shuts out the store's reports for up to 5 minutes.** After a report dated 280 seconds ahead, one dated now, with a new batch, a link of 0 and a second of free space, got 409 `numbering_went_back`. The store had no visit.
- **A crowd at `GET /bookings` can keep staff from the visit list.** With 1,000 of bug 1's stores, all booked, a page of 1,000 took 6 s, as did the visit list. Beside 10 calls for that page, a lone call for the visit list took 22 s. Beside 30, it got 504, as did 22 of them. Reports and receipts were still taken at once.

### Tried, with no bug found
- Data and keys saved by the builds at 27c6811, f989d5c and 1037b64. It opened, twice, with the same ranges and sending orders, and an old booking could be handed over.
- 12 kills while 16 callers sent reports and receipts, for about 46,000 batches. Nothing that was acknowledged was lost, and no other number was confirmed.
- Filling a server of 256 MB with 7 million batches. A report and the visit list then got 503, but receipts and bookings were taken. It restarted within that memory, and took new batches once others were confirmed.
- A store's key holding up to 150 large sending orders unread, on a server with 1 GB. Another store and staff were served at once.
- 100 calls at once for the order, cost or backlog of a store that owes 100,000 batches, and one-number receipts when it has 33,000 missing ranges, which took 3 ms each.
- Paging stores, open bookings and a history of 300, by 1, 7 and 1,000, with tied times and names that begin alike.
- Misspelled, repeated and null fields, an indented report of 1,000 batches, and issuing a key twice with one `Idempotency-Key`.
