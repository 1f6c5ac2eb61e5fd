# Notes

## Open questions about the spec
None.

## Rules that must always hold
1. A batch stays owed, and has a stored row, until headquarters confirms that exact batch, even if later ones arrive or it's overwritten. Nobody else can confirm it.
2. Received and missing ranges cover every known number, without overlap.
3. A silent store's deadlines keep running, and its backlog is marked as estimated.
4. A store was last heard from when its latest report was taken. A receipt, a change of settings, or a delayed or repeated report is no sign of life.
5. A batch is never shown as safe if the link can't deliver it in time.
6. A store that can't save its batches by itself is on the visit list, and one whose link is shown to be enough isn't.
7. The sending order has every owed batch that's still on the disk, once.
8. The sending order gives up no batch for nothing. One is overwritten only if no order saves it along with those that are saved. A saved one misses its deadline, or its hour to catch up, only if meeting that would lose another or make another late. So if some order loses nothing, or needs no visit, so does this one.
9. No batch on a closed store's disk is forecast to be overwritten, so its visit is never urgent.
10. A delayed report never counts a batch's room twice, nor drops it while it still protects a later batch. If a store always gives `oldest_unconfirmed`, its times of overwriting don't depend on whether a receipt arrives before or after a report, within the limits on room below.
11. An acknowledged report, receipt or booking is never lost, and an ended booking never changes.
12. A store can't read or change another's data.
13. Only staff register a store, change its settings, issue its key, make, change or see a booking, or see the cost of waiting.
14. Staff who ask for either visit list never keep each other from getting it, and don't keep reports, receipts or bookings out. Each one's list has all that was acknowledged before they asked.
15. A store has at most one open booking, and a technician's open bookings never overlap.
16. No booking or outcome changes what's owed, any forecast, or the stores on the full visit list and their order.
17. A handover changes nothing in a booking but its technician, and is taken whole or not at all, even if the service crashes.

## Other rules
### Stores
- The kinds share their numbers. A store has one sequence, with no holes, and never uses a number twice. A server that starts counting again has to be registered as a new store, and stores can't be deleted.
- `first_number` is kept if a `PUT` leaves it out, unlike the other settings. It's fixed once the store has a report or a receipt (`numbering_begun`).
- Closing and reopening take effect at once. A closed store's latest report still shows the write speed that it gave. Its deadlines and silence run as usual, and what's overwritten stays so.
- Another store's id gets 404 for a store's key. The server won't start if staff and headquarters share a name or a token.

### Reports and receipts
- A request is taken whole or not at all. It gets 409 if it lists an owed batch with other details than before (`batch_differs`), makes `last_number` fall over time (`numbering_went_back`), lists or confirms a number below the store's first, or has a `last_number` over one below it (`before_first_number`).
- A `taken_at` over 5 minutes ahead gets 400, as does a time before 1970.
- A wrong receipt, a wrong listing or a `last_number` that's too high can't be undone.
- A delayed report adds its batches, but leaves the free space, the speeds and the hour to catch up alone. Its `oldest_unconfirmed` is checked, but not used.
- `oldest_on_disk` is from the latest report that gave it, whenever that arrived, so a newer one can correct it either way. Unlike `oldest_unconfirmed`, it can't be one past the largest number, which is 10^15.
- `last_report` shows `oldest_unconfirmed` as null if the latest report, or the last of its parts to arrive, left it out.

### Forecasts
- A batch that arrives in the very second of its deadline or its overwriting is in time. Forecasts drop fractions of a second.
- Batches go in the order that they're due, which is the earlier of the deadline and the overwriting. Within a kind, the largest is given up first, and then the highest number. A late batch goes as early as it can without making another late, and batches that can't be saved come last.
- A listed batch on the disk counts as room for later ones, confirmed or not, from the batch where the latest report's free space ends. An owed batch before that stays in the sending order, with just the free space ahead of it. Sending a newer batch buys no time for an older one. Where older data leaves the end of the free space in doubt, the room isn't counted.
- A confirmed batch is room only while its listing is kept, so batches beyond the 100,000 numbers that are kept may be forecast to be overwritten too soon. A receipt also drops the listing of a batch that's over 100,000 numbers below `oldest_on_disk`. A listing that was dropped counts again only if a report repeats it.
- An unlisted batch has the store's shortest window, shows a `kind` of null, and counts as no room. Its size is the average in the latest report that listed any, or 1 MB. If that report came in parts, it's the largest of their averages.
- An unlisted batch's deadline runs from the last report before its number was known. If there was none, it runs from the store's registration, or from the earliest time in any of its reports if that's sooner.
- A batch that the store no longer has is no reason for a visit. It's left out of the `waiting`, `overdue` and `will_be` counts and of costs, but not out of `owed_batches`.
- Changing a store's windows moves the deadlines of the batches that it already owes.

### Visits
- An open store that's silent needs a visit even if it owed nothing. A closed one needs a visit only for batches on its disk.
- Reopening a store ends its hour to catch up if it leaves no speed to spare, so closing it again starts a new one.
- Staff who wait together for either visit list are sent lists with the same `as_of`. A call for a list that can't be made may get 503 in place of 504.
- Reading a visit list may take any time, even when the lists' memory is full, but a reader who takes nothing for 60 seconds is cut off.

### Bookings
- A bad request gets 400 before an unknown store or booking gets 404, and that comes before any 409. Times are checked once their fractions are dropped, and a move is checked as a new booking is.
- Only ending a booking frees its store and its time. One whose `leaves_at` has passed, or whose store needs no visit, still holds both.
- A store's last booking is the last one made. So one that's made and cancelled after a fix ends `awaiting_report`.
- `ended_at` keeps its milliseconds, and a report is after it only if its `taken_at` is later. A booking is `overdue` as soon as `leaves_at` has passed, and its arrival is no longer ahead from `arrives_at` on.
- A cost is counted in whole seconds, though its `until` is shown with any fraction. It goes by the forecast as it stands now, so a store that's reporting isn't taken to fall silent before `until`.
