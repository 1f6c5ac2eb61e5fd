# Store Backlog Deadlines
Supermarkets keep selling when their network fails, and their servers pile up payment, stock and sales records that headquarters hasn't received. This HTTP service predicts when those records will be late or overwritten, so that support staff know where to send a technician first.

Each store reports its numbered batches of records, and headquarters confirms the ones that it has received. Staff get the missing numbers, the order in which each store should send its batches, and a ranked list of the stores that need a visit. They book technicians for those, and see what waiting for one costs.

## Running it
Build the server and start it. Staff and headquarters sign in with tokens, which you give as `name:token` pairs, separated by commas.

    stet build
    STAFF_TOKENS=sam:[REDACTED] HEADQUARTERS_TOKENS=hq:[REDACTED] tmp/main

It listens on `HOST` (127.0.0.1) and `PORT` (8080), and keeps its data in the folder `DATA` (data). Before other machines can call it, set `HOSTS` to its names and put TLS in front of it. `STET_MEMORY` limits its memory. Back up the data before an upgrade, since an earlier build may not open it afterwards.

Run this in another terminal, with curl 7.82 or later and GNU date. It registers a store, which reports three batches and says that its link is down. Headquarters confirms one of them, and staff ask about the rest.

    url=http://127.0.0.1:8080 now=$(date -u +%FT%TZ)
    staff='Authorization: Bearer [REDACTED]'
    hq='Authorization: Bearer [REDACTED]'

    curl -H "$staff" -X PUT $url/stores/leeds --json '{"name": "Leeds"}'
    key=$(curl -H "$staff" -X POST $url/stores/leeds/key | cut -d'"' -f8)

    curl -H "Authorization: Bearer $key" $url/stores/leeds/reports --json '{
      "taken_at": "'$now'", "last_number": 3, "oldest_unconfirmed": 1, "free_bytes": 5000000,
      "write_bytes_per_second": 200, "link_bytes_per_second": 0,
      "batches": [
        {"number": 1, "kind": "sales", "bytes": 90000, "created_at": "'$now'"},
        {"number": 2, "kind": "stock", "bytes": 40000, "created_at": "'$now'"},
        {"number": 3, "kind": "payment", "bytes": 8000, "created_at": "'$now'"}]}'
    curl -H "$hq" $url/stores/leeds/receipts --json '{"numbers": [2]}'

    curl -H "$staff" $url/stores/leeds/ranges         # 1 and 3 are missing
    curl -H "$staff" $url/stores/leeds/sending-order  # 3, and then 1
    curl -H "$staff" $url/visits                      # Leeds, whose disk is full in 7 hours

Carry on in that terminal to take Leeds's visit from its booking to its end. **Staff must allow for travel themselves.** A technician can be booked to arrive at one store in the second that they leave another.

    in_hours() { date -u -d "$1 hours" +%FT%TZ; }
    curl -H "$staff" "$url/stores/leeds/cost?until=$(in_hours 8)"  # 1 and 3 are lost by then

    id=$(curl -H "$staff" $url/stores/leeds/bookings --json '{"technician": "ann",
      "arrives_at": "'$(in_hours 8)'", "leaves_at": "'$(in_hours 9)'"}' | cut -d'"' -f4)
    curl -H "$staff" "$url/visits?unattended=true"  # Leeds is booked_too_late

    curl -H "$staff" -X PUT $url/bookings/$id --json '{"technician": "ann",
      "arrives_at": "'$(in_hours 1)'", "leaves_at": "'$(in_hours 2)'"}'
    curl -H "$staff" "$url/visits?unattended=true"  # Leeds is booked, so this is empty
    curl -H "$staff" "$url/bookings?technician=ann"
    curl -H "$staff" $url/handovers --json '{"from": "ann", "to": "bob"}'  # Bob goes instead

    curl -H "$staff" $url/bookings/$id/end --json '{"outcome": "fixed", "note": "New router"}'
    curl -H "$staff" $url/visits                    # Leeds is awaiting_report

## How the forecasts work
A batch is **owed** until headquarters sends a **receipt** for that exact number. It's **late** if it doesn't arrive within its kind's **window**. Unless staff set others for a store, that's 4 hours from when it was made for a payment, 12 for stock and 24 for sales.

A store's **link** is its connection to headquarters. New records take their share of it first, so the backlog gets the link's speed less the speed at which the store writes. If that leaves no speed to spare, the backlog never clears.

A store's disk is a ring. Once new records have used up its free space, they overwrite its batches, oldest first. So a batch lasts until the free space and the **room** of the older batches have been used. An overwritten batch is lost, though it stays owed.

An **unlisted** batch is one whose number is known, from a report's `last_number` or a receipt for a higher number, but which no report has described. Its size and date are guessed, and it's sent as if it were a payment.

A store is **silent** if it hasn't reported for 15 minutes, or for its own `silent_after_seconds`. Its link is then taken to be down, and its deadlines keep running. A backlog is marked as **estimated** if its store is silent or has never reported, or if it has an unlisted batch to send. **Unreported** records are those that are thought to have piled up since the latest report, because the store is silent or writes faster than it can send.

A store needs a **visit** if it has unreported records, or if a batch on its disk will be late or overwritten. The exception is the **hour to catch up**. When a link comes back with speed to spare, batches that were already late need no visit if they'll arrive within an hour of that report.

A visit is **urgent** if the store will overwrite unsent records within 24 hours. Those come first on the visit list, soonest first, since a loss can't be undone. The rest follow by their first missed deadline or loss, whatever the kind, and ties go by the store's id. Travel isn't considered.

[NOTES.md](NOTES.md) has the finer rules.

## Routes
| Route | Who | What it does |
|-|-|-|
| `PUT /stores/:id` | staff | Registers a store, or replaces its settings |
| `POST /stores/:id/key` | staff | Issues the store's key, shows it once, and ends the previous one |
| `GET /stores?from=&limit=` | staff | Lists the stores. Pass a reply's `next` as `from` |
| `POST /stores/:id/reports` | that store, staff | Takes a report |
| `POST /stores/:id/receipts` | headquarters | Confirms up to 1,000 exact `numbers` |
| `GET /stores/:id` | that store, headquarters, staff | Its settings and latest report |
| `GET /stores/:id/ranges` | the same | The `known`, `received` and `missing` numbers |
| `GET /stores/:id/backlog` | the same | Totals, the `overwritten` ranges, an estimate of `unreported` records, and the `visit` if it needs one |
| `GET /stores/:id/sending-order?limit=` | the same | The first 1,000 batches to send, or up to 100,000, each with its forecast |
| `GET /visits?unattended=` | staff | The stores that need a technician, in the order to visit them. With `true`, only the unattended ones |
| `GET /stores/:id/cost?until=` | staff | The harm that's done by then if nobody comes |
| `POST /stores/:id/bookings` | staff | Books a `technician` from `arrives_at` to `leaves_at` |
| `PUT /bookings/:id` | staff | Replaces those three in an open booking |
| `POST /bookings/:id/end` | staff | Ends it with an `outcome` (`fixed`, `not_fixed` or `cancelled`), and an optional `note` of up to 500 bytes |
| `POST /handovers` | staff | Gives all of the technician `from`'s open bookings to `to` |
| `GET /bookings?technician=&from=&limit=` | staff | The open bookings by arrival, then store. `is_needed` says whether the store is on the visit list |
| `GET /stores/:id/bookings?from=&limit=` | staff | All of a store's bookings, the last made first |
| `GET /healthz` | anyone | Whether the server is up |

A store's id has lower-case letters, digits and hyphens. Its settings are `name` and, with their defaults, `deliver_within_seconds` (`{"payment": 14400, "stock": 43200, "sales": 86400}`), `silent_after_seconds` (900), `is_closed` (false) and `first_number` (1).

A closed store's write speed is taken as 0, so its backlog gets the whole link, and nothing more on its disk is forecast to be overwritten. **Marking a store as closed while it's still trading can hide a loss.**

| A report's field | Meaning |
|-|-|
| `taken_at` | When the store measured all this |
| `last_number` | The highest number that it has used, or one below its first |
| `oldest_on_disk` | The lowest number that it can still send. If left out, it's unchanged |
| `oldest_unconfirmed` | The batch that `free_bytes` runs up to: the lowest number on its disk that it hasn't seen confirmed, or one past `last_number` if there's none. It confirms nothing, and isn't carried over to a later report |
| `free_bytes` | What it can write before it overwrites an unconfirmed batch |
| `write_bytes_per_second` | How fast it makes records while it's trading, up to 100 MB/s |
| `link_bytes_per_second` | What its connection can carry, or 0 if that's down |
| `batches` | Up to 1,000, each of up to 1 GB. For more, repeat the report with the next ones. A batch needs listing only once |

**Stores should send `oldest_unconfirmed` in every report, and in each of its parts.** Without it, the service has to guess which confirmations the store had seen. A report and a receipt that cross can then hide a loss, or give up a batch that could be saved, until the next report.

Apart from that and the [warnings below](#what-can-make-a-forecast-wrong-or-hide-a-needed-visit), reports and receipts are safe to repeat, and can come in any order. Times are RFC 3339, and a projected time of `null` means never. A refusal looks like `{"error": "batch_differs", "message": "…"}`.

## Bookings and the cost of waiting
A technician is spelled like a store's id, and isn't registered. `arrives_at` may be past, or up to 30 days ahead. `leaves_at` must be in the future, after `arrives_at`, and within 24 hours of it. Fractions of a second in them are dropped. A booking stays open until staff end it. A clash gets 409 and changes nothing: `booking_ended`, or `store_booked` if the store has another open booking, or else `technician_busy` if the time overlaps another of that technician's.

A handover takes every open booking, even one that's under way, has run over or is no longer needed. Its reply's `bookings` has them as they now stand, by arrival and then store, with no paging. If `from` has none, the list is empty, so a handover is safe to repeat. A missing or badly spelled name, or the same one twice, gets 400. **If any of the bookings overlaps an open one of `to`'s, the handover gets 409 `technician_busy`, and they all stay with `from`.** That holds even if both have run over. Move or end one of the two, and try again.

A cost's `until` is at most 30 days ahead, and a past time counts as now. Its `late` and `overwritten` each count the `payment`, `stock`, `sales` and `unlisted` batches that come to that harm in a second before `until`, and estimate the `unreported_bytes` that do. A batch can count in both.

Each entry of the visit list has its open `booking` or null, and its `cost` until that arrival, or else for 24 hours. Its `dispatch` is the first of these that applies:

| `dispatch` | When | Unattended |
|-|-|-|
| `overdue` | The open booking's `leaves_at` has passed | yes |
| `booked_too_late` | Its arrival is still ahead, and after `first_loss_at` | yes |
| `booked` | It has an open booking | no |
| `awaiting_report` | Its last booking ended as `fixed`, at most `silent_after_seconds` ago, and no report was taken after that | no |
| `unbooked` | Otherwise | yes |

Only overwriting makes a booking too late, since in a large outage most technicians arrive after some deadline. **A `booked` store's records may still run late,** and its `cost` shows them.

## Limits
A report or a receipt gets 409 `too_many_owed`, and changes nothing, if it would do any of these to a store:
- leave over 100,000 owed batches on its disk, going by `oldest_on_disk` as it would stand afterwards. Overwritten batches stay owed, but don't count here;
- raise the number that it owes by over 100,000 at once;
- leave it owing over 1,000,000 in all.

A handover has no limit of its own, but has to fit in a request's 256 MiB of memory. One of 100,000 bookings took about a second, while other writes waited. One of 200,000 got `over_memory`, and changed nothing.

Whenever a lone caller would get a visit list within 30 seconds, everyone gets it, however their calls are spaced. They may wait about twice that long, so set clients' and proxies' timeouts to two minutes. A list that can't be made in 55 seconds gets 504. One that has been begun is finished even if its caller hangs up.

**A crowd at `GET /bookings` can slow the visit list until it gets 504,** since each page projects the backlog of every store on it. With 1,000 booked stores that each owed 9,000 batches, 30 calls at once for a page of 1,000 were enough. Reports and receipts were still taken.

Staff who ask for either visit list together share one compressed copy of it, and each reader takes about 100 KB more, however long the list is. Those who ask later get a newer copy. If the copies that are still being read ever fill a fifth of the memory, the next callers wait for room, however long that takes, so that reports, receipts and bookings are still taken.

## What can make a forecast wrong, or hide a needed visit
- **Closing a silent store hides what it sold since its last report,** and takes it off the visit list if it owed nothing then. Get a last report first.
- Reopening a store counts the time that it was closed as trading, until it reports again. A batch that could be saved may be shown as lost and put last, and the store may head the visit list.
- A `PUT` with just `name` and `is_closed` puts the store's windows and `silent_after_seconds` back to their defaults.
- A booking can be ended as `fixed` before it has begun, which takes its store off the unattended list for a time. A handover that's refused leaves the absent technician's stores `booked`.
- A store whose last report gave a write speed of 0, as at night, is never urgent, however long it's then silent.
- The hour to catch up starts again after each silence. A store that reports less often than its `silent_after_seconds` can keep a late batch for ever, and be off the list after each report.
- An unlisted batch's size is a guess. If that's too small, it can be shown as safe, though estimated.
- A confirmed batch that was never listed counts as no room. Later batches can then be shown as overwritten too soon, and be given up, though the backlog isn't marked as estimated.
- A report that's refused warns nobody, whatever it said, until the store counts as silent. That includes `too_many_owed`, and `numbering_went_back` for up to 5 minutes after a fast clock is put right.
- Of two reports with the same `taken_at` and `last_number`, the last to arrive wins, so a retry can undo a correction.
- A server that counts from 1 again isn't always caught, and its new batches then pass for received ones.
- Stores' servers must measure `free_bytes` as it's defined above, and send `oldest_on_disk` when they overwrite. If one doesn't, a loss can be hidden.
- A store's times are taken as given. A clock that's up to 5 minutes fast makes its deadlines and overwriting look that much later.

## When a link can't save everything
The sending order gives up no batch for nothing. One is overwritten only if it can't be saved along with those that are, and a saved one is late only if being on time would lose another or make another late. Preventing a loss comes before meeting a deadline, and sales are given up before stock, and stock before payments.

It doesn't promise to give up the fewest possible batches. One payment may be kept at the cost of many sales batches, and even within a kind, another order may have fewer late.

## What's proved
`stet prove --thorough` proves what follows for every input. The proofs cover calls that return. They trust Stet's store to keep rows as it says, and sign-in to say who is calling.

### Saved data
These hold for every route, and are also checked on every write (`State.rules` in src/state.stet).
- Only headquarters confirms a batch, and a store changes only its own rows.
- Only staff register a store, change its settings, issue its key, or make or change a booking.
- No store, receipt, known number or owed batch is forgotten, and a listed batch is never redated.
- The time of a store's latest report never goes back or gets over 5 minutes ahead, and headquarters can't move it.
- No booking is removed, an ended one never changes, and an open one keeps its store and who booked it.
- A write that changes a booking changes no store or batch.

Two more are true of an empty data folder, and every change keeps them true. They aren't checked as the server runs, and data that's already saved isn't examined.
- Each owed number has a stored batch.
- A store has at most one open booking, and a technician's open bookings never overlap.

Everything below is proved of the code that works it out. That each route calls this code with what was asked, and shows its answer faithfully, is only tested.

### Reports and receipts
- A receipt that's taken confirms exactly the numbers that it names, and makes no higher one known.
- A report that's taken makes its numbers known, and stores each owed batch as it was listed.
- The report with the latest `taken_at` gives the free space, the speeds and when the store was last heard from. Changing the settings doesn't move that time.
- A delayed report's `oldest_on_disk` is taken if it's newer than the report that last gave one.
- Whatever is taken leaves its store within the three limits on owed batches, and the check of those limits refuses nothing that's within them.
- Each known number is either received or missing, and no ranges overlap. The `overwritten` ranges have exactly the owed numbers that have left the disk.

### The sending order
- It has exactly the owed batches that are still on the disk, once each, with their own sizes and deadlines.
- No other order saves a further batch without losing one, or has a further one on time without losing one or making one late. So if some order loses nothing, or has everything on time, this one does. Here, a batch that arrives within its hour to catch up counts as on time.
- A batch is forecast to arrive when the link's spare speed has carried it and those ahead of it. It's shown as late or lost exactly if it doesn't arrive by its deadline or its time of overwriting.
- A silent store's backlog is marked as estimated, and none of its batches is forecast to arrive.
- The two `panic` lines in the scheduler can't be reached.

### Overwriting
- A batch's time of overwriting is when new records have used the free space and the room of the older batches. Those count if they're on the disk and their listings are kept, starting where the free space ends.
- The free space ends at the latest report's `oldest_unconfirmed`. Without that, it ends at the oldest batch on the disk that was owed when the report arrived, except in older data.
- No receipt drops the listing of a batch on the disk, and no delayed report drops any.
- A report with a new time or new figures keeps confirmed batches' listings for just 100,000 numbers. Those start at `oldest_unconfirmed`, or else after the oldest owed batch on the disk.
- Nothing on a closed store's disk is forecast to be overwritten, and its visit is never urgent.

### Visits
- A store needs a visit exactly when [described above](#how-the-forecasts-work), and the visit is due at the first such loss or deadline.
- The visit list has each of those stores once, in the order described there, and no other. `is_needed` is true for exactly those stores.
- No booking changes a store's visit, its figures or its place on the full list.
- Closing or reopening a store leaves an hour to catch up running if there's still speed to spare. An hour that closing starts runs from the latest report.

### Bookings and costs
- The check of a booking's times refuses exactly those outside the limits above. The check for a clash refuses exactly when another open booking has the store, or has the technician for some of the time.
- A handover that's taken gives `to` all of `from`'s open bookings, and changes nothing else. Its reply is made from just those bookings.
- A handover's checks refuse exactly when the two names are the same or have open bookings that overlap, and then nothing changes.
- A cost counts exactly the batches that are forecast to be late or overwritten before its second, by kind. Its unreported bytes are the speed at which they pile up, times the seconds since their deadline or overwriting.
- A visit shows its store's open booking, and its cost runs until that arrival, or else for 24 hours.
- `dispatch` follows its table, and the unattended list is the full one with just the unattended stores kept.
- A store that needs a visit is left off that list only if it has an open booking that hasn't run over, or one that was `fixed` within its `silent_after_seconds`.
- While a `booked` store's technician is still to come, its cost has nothing overwritten.

### Privacy
What a store's key gets from its four `GET` routes, refusals included, is the same whatever other stores or bookings there are (src/privacy.stet). The proof says nothing of timing. It assumes that each of those routes checks whose key it is, which is only tested.

## What's only tested
`stet test --thorough --scripts` runs the tests, which cover these too.
- **Requests.** Valid ones are taken, bad ones get the right refusal, and settings and bookings are saved as they were given.
- **Replies.** The whole server is compared with a plain model. That checks the forecasts as they're shown, the counts, a visit's `cause`, the estimate of unreported bytes, and the guesses for unlisted batches.
- **The order of arrival.** Reports give the same figures and guessed sizes, and no later a guessed deadline, when they're shuffled, repeated and mixed with receipts.
- **The real disk.** The times of overwriting match a real ring's. With `oldest_unconfirmed`, that's for reports and receipts in any order. Without it, it's so long as none cross, though delayed reports may say what has left the disk.
- **Which kind is given up first.** The sending order is compared with every order of 20,000 small backlogs, and checked on 1,000 backlogs of up to 100 batches.
- **Overflow.** The scheduler's arithmetic is checked as it runs, and is tested at the extremes.
- **Access.** The tests cover sign-in and who may call each route. A replaced key stops a report that's under way, and a store learns nothing of another from the replies to its writes.
- **Bookings.** Their lists are in order and can be paged, and a handover's reply has each one once and in order. It's a store's last booking that counts for `awaiting_report`.
- **Failures.** Acknowledged writes survive races, crashes and disk faults, and those leave a handover whole or not taken at all.
- **Crowds.** Staff who ask for either visit list at once all get a fresh one, even if they read slowly, while writes are still taken. On a simulated clock, they get a list that takes up to 45 seconds within twice that, whoever hangs up.
- **Older data.** It may not say whether a receipt came before the latest report or after, and the tests cover what's then assumed.

## Measured speed
These scripts run the built server. Those in slow/ take minutes, so they're run by hand, as slow/most-lost.py describes.

| Script | Load | Result |
|-|-|-|
| test/largest.py | The sending order of a store that owes 100,000 batches | It took 0.2 s. |
| | The visit list of 3,000 stores that each owe 1,000 | It took 0.4 to 0.8 s, and 600 calls at once were answered within 2 s. On a slower machine, with 1,500 stores, those took up to 4.5 s. |
| | A page of 1,000 bookings at such stores | It took 0.3 s. |
| test/bookings.py | A handover of 1,000 bookings | It took about 0.01 s. |
| test/slow-readers.py | 600 slow readers of 3,000 visits, on a server with 1 GB | All got the whole list. The server used about 150 MB, and a booking or a report of 1,000 batches took under 0.05 s. |
| slow/most-lost.py | The costliest stores that owe 1,000,000 batches | Reads took up to 0.5 s, receipts 0.9 s and reports 1.7 s. |
| slow/long-outage.py | The visit list of 3,000 stores that each owe 9,000 | A lone caller waited 25 to 28 s, and crowds up to 54 s. Reports and receipts took under 0.3 s. |

test/slow-readers.py needs `--thorough`. Without it, each list takes ten times as long, so the first readers can be left waiting past their 60 seconds.
