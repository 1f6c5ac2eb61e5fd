# Store Backlog Deadlines
An HTTP service that predicts when unsent records on disconnected supermarket servers will become late or be overwritten. Stores report their numbered batches, and headquarters confirms the ones that it has received. Support staff get the missing ranges, a sending order for each store, and a ranked list of necessary visits.

## Running it
Build it with `stet build`, and give it `name:token` pairs, separated by commas, for staff and for headquarters:

    STAFF_TOKENS=sam:[REDACTED] HEADQUARTERS_TOKENS=hq:[REDACTED] tmp/main

It listens on `HOST` (127.0.0.1) and `PORT` (8080), and keeps its data in the folder `DATA` (data). Before other machines can call it, set `HOSTS` to its names and put TLS in front of it.

    url=http://127.0.0.1:8080 now=$(date -u +%FT%TZ)
    staff='Authorization: Bearer [REDACTED]'
    hq='Authorization: Bearer [REDACTED]'

    curl -H "$staff" -X PUT $url/stores/leeds --json '{"name": "Leeds"}'
    key=$(curl -H "$staff" -X POST $url/stores/leeds/key | cut -d'"' -f8)

    curl -H "Authorization: Bearer $key" $url/stores/leeds/reports --json '{
      "taken_at": "'$now'", "last_number": 3, "free_bytes": 5000000,
      "write_bytes_per_second": 200, "link_bytes_per_second": 0,
      "batches": [
        {"number": 1, "kind": "sales", "bytes": 90000, "created_at": "'$now'"},
        {"number": 2, "kind": "stock", "bytes": 40000, "created_at": "'$now'"},
        {"number": 3, "kind": "payment", "bytes": 8000, "created_at": "'$now'"}]}'
    curl -H "$hq" $url/stores/leeds/receipts --json '{"numbers": [2]}'

    curl -H "$staff" $url/stores/leeds/ranges         # 1 and 3 are missing
    curl -H "$staff" $url/stores/leeds/sending-order  # 3, and then 1
    curl -H "$staff" $url/visits                      # Leeds, whose disk is full in 7 hours

## Routes
| Route | Who | What it does |
|-|-|-|
| `PUT /stores/:id` | staff | Registers a store, or replaces its settings |
| `POST /stores/:id/key` | staff | Issues the store's key, shows it once, and ends the previous one |
| `GET /stores?from=&limit=` | staff | Lists the stores. Pass a reply's `next` as `from` |
| `POST /stores/:id/reports` | that store, staff | Takes a report |
| `POST /stores/:id/receipts` | headquarters | Confirms up to 1,000 exact `numbers` |
| `GET /stores/:id` | that store, headquarters, staff | Its settings and latest report |
| `GET /stores/:id/ranges` | the same | The `known`, `received` and `missing` numbers |
| `GET /stores/:id/backlog` | the same | Totals, the `overwritten` ranges, an estimate of `unreported` records, and the `visit` if it needs one |
| `GET /stores/:id/sending-order?limit=` | the same | The first 1,000 batches to send, or up to 100,000, each with its forecast |
| `GET /visits` | staff | The stores that need a technician, in the order to visit them |
| `GET /healthz` | anyone | Whether the server is up |

A store's id has lower-case letters, digits and hyphens. Its settings are `name` and, with their defaults, `deliver_within_seconds` (`{"payment": 14400, "stock": 43200, "sales": 86400}`), `silent_after_seconds` (900), `is_closed` (false) and `first_number` (1).

| A report's field | Meaning |
|-|-|
| `taken_at` | When the store measured all this |
| `last_number` | The highest number that it has used, or one below its first |
| `oldest_on_disk` | The lowest number that it can still send. If left out, it's unchanged |
| `free_bytes` | What it can write before it overwrites an unconfirmed batch |
| `write_bytes_per_second` | How fast it makes records while it's trading, up to 100 MB/s |
| `link_bytes_per_second` | What its connection can carry, or 0 if that's down |
| `batches` | Up to 1,000, each of up to 1 GB. For more, repeat the report with the next ones. A batch needs listing only once |

Reports and receipts are safe to repeat, and can come in any order. Times are RFC 3339, and a projected time of `null` means never. A refusal looks like `{"error": "batch_differs", "message": "…"}`. [NOTES.md](NOTES.md) has the rules behind the projections.

## When a link can't save everything
The sending order gives up no batch for nothing. One is overwritten only if it can't be saved along with those that are, and a saved one is late only if being on time would lose another or make another late. Preventing a loss comes before meeting a deadline, and sales are given up before stock, and stock before payments.

It doesn't promise to give up the fewest possible batches. One payment may be kept at the cost of many sales batches, and even within a kind, another order may have fewer late.

## What's proved, and what isn't
**Proved:**
- Confirming a batch marks that number as received, and no other.
- A ledger's missing ranges have exactly the known numbers that aren't received, and no ranges overlap.
- A silent store's backlog is marked as estimated, and none of its batches is forecast to arrive in time. Keeping track of when it was last heard from is only tested.
- A projection has each stored batch that's unconfirmed and still on the disk, with its own size and deadline whatever the time is, and has none that's confirmed. Ordering the batches neither drops nor repeats one. That it's given a stored batch for each owed number, and the right start of the disk, is only tested.
- A batch is forecast to miss its deadline or its overwriting exactly when the spare speed can't carry it, and those ahead of it, by then. Working out that speed and the time of overwriting is only tested.
- Given a projection, a visit is called for exactly when records are piling up unreported, or a batch would be overwritten or miss the time that it's wanted by. It's due no later than any batch's forecast overwriting.

**Checked on every write:** only headquarters confirms a batch, no receipt or known number is forgotten, an owed batch is never dropped or redated, only staff issue keys, and a store changes only its own rows.

**Only tested:** that no other sending order would avoid a loss or a visit (against every order of 20,000 small backlogs), that no batch is lost or late for nothing or for a less important kind (the same way, and on 1,000 backlogs of up to 100), the ranking of visits, the hour to catch up, the estimates, taking in reports, the JSON of the replies, who may read what, and that acknowledged writes survive races, crashes and disk faults. test/largest.py runs the largest requests through the built program. A store that owes 100,000 batches got its order in 0.2 s. With 3,000 stores that each owe 1,000 batches, the visit list took 0.8 s.
