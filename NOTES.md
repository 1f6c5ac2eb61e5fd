# Notes

## Open questions about the spec
None.

## Rules that must always hold
1. A batch stays owed until headquarters confirms that exact batch, whatever later ones arrive. Nobody else can confirm it.
2. Received and missing ranges cover every known number, without overlap.
3. A silent store's deadlines keep running, and its backlog is marked as estimated.
4. A batch is never shown as safe if the connection can't deliver it in time.
5. A store that can't save its batches by itself is on the visit list, and one whose connection is shown to be enough isn't.
6. The sending order has every owed batch that's still on the disk, once. If some order loses nothing, or needs no visit, so does this one.
7. A batch is shown as overwritten only if no order saves it along with all the batches that the sending order saves.
8. A saved batch misses its deadline only if meeting it would lose another saved batch, or make an on-time one late, in every order. For a batch that was already late when the link came back, the end of its hour to catch up serves as that deadline.
9. A report or a receipt that was acknowledged is never lost, and a store can't read or change another's data.
10. Every owed number has a stored batch.
11. A store was last heard from when its latest report was taken. A receipt or a change of settings is no sign of life.
12. Only staff register a store, change its settings or issue its key.
13. Staff who ask for either visit list never keep each other from getting it, and don't keep reports, receipts or bookings out. Each one's list has all that was acknowledged before they asked.
14. No batch on a closed store's disk is forecast to be overwritten, so a closed store's visit is never urgent.
15. An overwritten batch stays owed until headquarters confirms it, and uses none of the allowance for batches on the disk.
16. A store has at most one open booking, and a technician's open bookings never overlap.
17. No booking or outcome changes what's owed, any forecast, or the stores on the full visit list and their order.
18. An acknowledged booking is never lost, and an ended one never changes.
19. Only staff make, change or see a booking, or see the cost of waiting.
20. A handover changes nothing in a booking but its technician.
21. A handover is taken whole or not at all, even if the service crashes.
22. If a store always gives `oldest_unconfirmed`, its times of overwriting don't depend on whether a receipt arrives before or after a report, within the limits below on a confirmed batch's room.
23. A batch's room is never counted twice because of a delayed report, nor dropped by one while it still protects a later batch.

## Other rules
### Settled by the owner
- Unless staff set others for a store, a payment batch is due 4 hours after it was made, a stock batch 12 hours, and a sales batch 24 hours. A store is silent after 15 minutes without a report.
- A full disk overwrites as a ring: oldest batch first, at an open store's reported rate of writing. Sending a newer batch is taken to buy no time for an older one.
- While a store is closed, its write speed is taken as 0, though its latest report still shows the speed that it gave. Its deadlines and silence run as usual, and what's overwritten stays so. Closing and reopening take effect at once.
- If closing is what gives a link speed to spare, the hour to catch up runs from the store's latest report. An hour that's already running isn't restarted.
- A silent store's connection is taken to be down until the store reports again, even if receipts keep arriving.
- The kinds share their numbers. A store has one sequence, with no holes, and never uses a number twice. A server that starts counting again has to be registered as a new store.
- An overwritten batch stays missing for good, though it's no reason for a visit. A wrong receipt, a wrong listing or a `last_number` that's too high can't be undone either.
- Stores' servers must measure `free_bytes` as README.md defines it, and send `oldest_on_disk` when they overwrite. If one doesn't, a loss can be hidden.
- A store's times are taken as given. A clock that's up to 5 minutes fast makes its deadlines and overwriting look that much later.
- The first visits go to stores that will overwrite unsent records within 24 hours, soonest first, since that can't be undone. The rest follow by their first missed deadline or loss, whatever the kind, and ties go by id. Travel isn't considered.
- If the memory for unread visit lists fills, no reader is cut off. New callers wait.
- Only overwriting makes a booking `booked_too_late`, and a missed deadline doesn't. In a large outage most technicians arrive after some deadline, so the unattended list would never empty.
- A handover that would overlap any of `to`'s open bookings gets 409 `technician_busy`, even if both have run over.
- The points for the owner in REVIEWS.md's two reviews of 2027-01-08 stand as they are. README.md warns of those that can hide a loss or a needed visit.

### Projections
- New records take their share of the link, so the backlog gets its speed less the write speed. If that leaves nothing, the backlog never clears.
- A batch that arrives in the very second of its deadline or its overwriting is in time. Projections drop fractions of a second.
- Batches go in the order that they're due, which is the earlier of the deadline and the overwriting. If they can't all be in time, preventing a loss comes before meeting a deadline, and sales are given up before stock, and stock before payments. Within a kind, the largest is given up first, and then the highest number. A late batch goes as early as it can without making another late, and batches that can't be saved come last.
- A number that's known but was never listed is treated as a payment with the store's shortest window. Its deadline runs from the last report before it was known, and its size is the average in the latest report that listed any, or 1 MB. If that report came in parts, it's the largest of their averages. It makes the backlog an estimate, and its `kind` is null. It counts as no room on the disk.
- If no report had arrived before the number was known, its deadline runs from the store's registration, or from the earliest time in any of its reports if that's sooner. Until a store's first report, its backlog is an estimate too.
- A batch that the store no longer has is left out of the sending order and of the `waiting`, `overdue` and `will_be` counts, but not `owed_batches`.
- Changing a store's windows moves the deadlines of the batches that it already owes.

### Visits
- A store needs a visit if a batch on its disk will be late or overwritten, if it writes faster than its link can send, or if it's silent, even when it owed nothing.
- When a link comes back with speed to spare, batches that were already late need no visit if they'll arrive within an hour of that report. Reopening a store ends its hour if it leaves no speed to spare, so closing it again starts a new one.
- Staff who wait together for either visit list are sent lists with the same `as_of`. Whenever a lone caller would get a list within 30 seconds, everyone does, in about twice that time, or later if they have to wait for memory. A call gets 503 or 504 if its list can't be made in 55 seconds, however long it has waited for its turn. A list that has been begun is finished even if its caller hangs up. Reading it may take any time, but a reader who takes nothing for 60 seconds is cut off.
- A closed store is expected to make no new records, so it needs a visit only for batches on its disk. Stores can't be deleted.

### Reports and receipts
- Silence is counted from the latest `taken_at`, so a delayed or repeated report is no sign of life. A `taken_at` over 5 minutes ahead gets 400, as does a time before 1970.
- An older report adds its batches, but leaves the free space, the speeds and the hour to catch up alone. `oldest_on_disk` is from the latest report that gave it, whenever that arrived, so a newer one can correct it either way.
- If the latest report gives `oldest_unconfirmed`, a listed batch on the disk counts as room for later ones exactly when its number is at least that, whether or not its receipt has arrived. The field confirms nothing, so a lower number that's owed stays in the sending order, with just the free space ahead of it. A report with new figures or a new time frees the confirmed batches outside the 100,000 numbers from there, and those count again only if they're listed again. `last_report` shows the field as null if the latest report, or the last of its parts to arrive, left it out.
- Without that field, a listed batch that's confirmed still counts as room on the disk while an older one there is owed, and then until the next report with new figures or a new time. Repeating a report doesn't end that. Only the 100,000 numbers after the oldest owed batch are held this way, so later ones may be forecast to be overwritten too soon. A batch that's confirmed while it's over 100,000 numbers below `oldest_on_disk` gets no room back from a correction, unless it's listed again.
- A delayed report takes away only the room of batches that have left the disk, or that the latest `free_bytes` already includes. Without `oldest_unconfirmed`, that's guessed to run up to the oldest batch on the disk that was owed when the latest report arrived. A delayed report's own `oldest_unconfirmed` is checked, but not used. Data from an earlier release doesn't say which receipts came after the latest report, so where that's in doubt, the room isn't counted.
- A request is taken whole or not at all. It gets 409 if it lists an owed batch with other details than before (`batch_differs`), makes `last_number` fall over time (`numbering_went_back`), lists or confirms a number below the store's first, or has a `last_number` over one below it (`before_first_number`), or would pass one of README.md's three limits on owed batches (`too_many_owed`).
- `first_number` is kept if a `PUT` leaves it out, and is fixed once the store has a report or a receipt (`numbering_begun`). Other settings that are left out go back to their defaults.
- Another store's id gets 404 for a store's key. The server won't start if staff and headquarters share a name or a token.

### Bookings
- A bad request gets 400 before an unknown store or booking gets 404, and that comes before any 409. Times are checked once their fractions are dropped, and a move is checked as a new booking is.
- Only ending a booking frees its store and its time. One whose `leaves_at` has passed, or whose store needs no visit, still holds both.
- A store's last booking is the last one made. So one that's made and cancelled after a fix ends `awaiting_report`.
- `ended_at` keeps its milliseconds, and a report is after it only if its `taken_at` is later. A booking is `overdue` as soon as `leaves_at` has passed, and its arrival is no longer ahead from `arrives_at` on.
- A cost is counted in whole seconds, though its `until` is shown with any fraction. It goes by the forecast as it stands now, so a store that's reporting isn't taken to fall silent before `until`. It leaves out batches that are already gone from the disk.
