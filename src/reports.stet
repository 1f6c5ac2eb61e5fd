// Takes in what a store says about its batches, its disk and its connection.
import error
import json { Json }
import server/http { Request, Response }
import server/verbs { Verbs }
import ./access { Reporter }
import ./backlog { has_speed_to_spare }
import ./numbers { covers, Number, NumberSet }
import ./older_data
import ./room
import ./state {
  database, BatchBytes, Details, DiskBytes, Kind, LastNumber, NumberOrNext, Reading, Speed, Stamp,
  State, Store, WriteSpeed,
}

pub fn add_routes(edit router: http.Router<Text>) {
  router.write("POST /stores/:id/reports", record)
}

// A report from further ahead than this would keep a silent store looking alive.
const max_clock_lead = 5m

data Listed is Json { number: Number, kind: Kind, bytes: BatchBytes, created_at: Moment }
type Listing = List<Listed> where it.size <= 1_000

data Report is Json {
  taken_at: Moment,
  last_number: LastNumber,
  oldest_on_disk: Number?,
  oldest_unconfirmed: NumberOrNext?,
  free_bytes: DiskBytes,
  write_bytes_per_second: WriteSpeed,
  link_bytes_per_second: Speed,
  batches: Listing = [],
}

fn Report.stamp(self) -> Stamp { Stamp { taken_at: @taken_at, last_number: @last_number } }

data Recorded is Json { is_latest: Bool, owed_batches: Int }

fn record(by: Reporter, request: Request, report: Report) -> Response {
  database.write(request, by.caller, (state, tx) => {
    access.permit_reporting(tx.user_id, tx.role, by.store_id)
    http.json_of(200, apply(edit state, by.store_id, report, tx.now))
  })
}

fn check_alone(report: Report, now: Moment) {
  if report.taken_at > now + max_clock_lead { fail error.bad_request("taken_at is in the future") }
  if report.taken_at < Moment.epoch()
      or report.batches.any(batch => batch.created_at < Moment.epoch()) {
    fail error.bad_request("a time is before 1970")
  }

  if report.oldest_on_disk is some(oldest) and oldest > report.last_number + 1 {
    fail error.bad_request("oldest_on_disk is more than one past last_number")
  }

  if report.oldest_unconfirmed is some(oldest) and oldest > report.last_number + 1 {
    fail error.bad_request("oldest_unconfirmed is more than one past last_number")
  }

  for batch in report.batches {
    if batch.number > report.last_number {
      fail error.bad_request("a batch's number is past last_number")
    }

    if batch.created_at > report.taken_at {
      fail error.bad_request("a batch was created after taken_at")
    }
  }
}

fn check_numbering(store: Store, report: Report) {
  first = store.ledger.first
  if report.last_number < first - 1 or report.batches.any(batch => batch.number < first) {
    fail error.conflict("a number is below the store's first", code: "before_first_number")
  }

  // If a server counted from 1 again, its new batches would pass for ones that were received.
  latest = store.reading else return
  if (report.taken_at > latest.taken_at and report.last_number < latest.last_number)
      or (report.taken_at < latest.taken_at and report.last_number > latest.last_number) {
    fail error.conflict("a later report has a lower last_number", code: "numbering_went_back")
  }
}

// Reports can come out of order. An older one adds its batches, but doesn't replace the reading.
fn is_latest(report: Report, latest: Reading?) -> Bool {
  reading = latest else return true
  (report.taken_at, report.last_number) >= (reading.taken_at, reading.last_number)
}

spec fn is_stored(state: State, id: Str, batch: Listed) -> Bool {
  state.batches.row((id, batch.number)) is some(:listed(details))
    and details.kind == batch.kind
    and details.bytes == batch.bytes
    and details.created_at == batch.created_at
}

// The hour to catch up starts again only after a silence, or a time with no speed to spare.
spec fn has_taken_reading(was: Store, report: Report, store: Store) -> Bool {
  reading = store.reading else return false
  reading.taken_at == report.taken_at
    and reading.last_number == report.last_number
    and reading.oldest_on_disk == (report.oldest_on_disk else was.oldest_on_disk())
    and reading.oldest_unconfirmed == report.oldest_unconfirmed
    and reading.free_bytes == report.free_bytes
    and reading.write_bytes_per_second == report.write_bytes_per_second
    and reading.link_bytes_per_second == report.link_bytes_per_second
    and if not has_speed_to_spare(store) {
      store.clearing_since is none
    } else if not has_speed_to_spare(was) or was.is_silent(report.taken_at) {
      store.clearing_since == report.taken_at
    } else {
      store.clearing_since == (was.clearing_since else was.heard_at())
    }
}

spec fn has_kept_reading(was: Store, store: Store) -> Bool {
  was.reading is some(latest)
    and store.reading == Reading { ..latest, oldest_on_disk: store.oldest_on_disk() }
    and store.clearing_since == was.clearing_since
}

spec fn is_delayed(report: Report, was: Store) -> Bool {
  latest = was.reading else return false
  report.taken_at < latest.taken_at
    or (report.taken_at == latest.taken_at and report.last_number < latest.last_number)
}

// What's still on the disk is as the latest report that told of it says, whenever that arrived.
spec fn has_latest_word_on_disk(was: Store, report: Report, store: Store) -> Bool {
  if report.oldest_on_disk is some(oldest)
      and (not is_delayed(report, was) or match was.oldest_given_by {
        some(stamp) => (report.taken_at, report.last_number) >= (stamp.taken_at, stamp.last_number)
        none => oldest >= was.oldest_on_disk()
      }) {
    store.oldest_on_disk() == oldest and store.oldest_given_by == report.stamp()
  } else {
    store.oldest_on_disk() == was.oldest_on_disk() and store.oldest_given_by == was.oldest_given_by
  }
}

spec fn is_new_reading(was: Store, report: Report, store: Store) -> Bool {
  not is_delayed(report, was) and store.reading != was.reading
}

// A new reading drops the confirmed batches that its free space includes, so that their room isn't
// counted twice. No other row is dropped.
spec fn drops_just_freed_rows(before: State, after: State, id: Str, report: Report) -> Bool {
  (some(was), some(store)) = (before.stores.row(id), after.stores.row(id)) else return false
  every number: Int {
    if is_new_reading(was, report, store) and room.is_freed(store, number) {
      after.batches.row((id, number)) is none
    } else {
      before.batches.row((id, number)) is none or after.batches.row((id, number)) is not none
    }
  }
}

// Only a new reading changes which batches the free space is guessed from.
spec fn tracks_later_receipts(was: Store, report: Report, store: Store) -> Bool {
  if is_new_reading(was, report, store) {
    store.confirmed_since_reading is some(since) and since.is_empty()
  } else {
    was.confirmed_since_reading is none
      or store.confirmed_since_reading == was.confirmed_since_reading
  }
}

fn apply(edit state: State, id: Str, report: Report, now: Moment) -> Recorded {
  spec was = (old state).store_at(id)
  claim if succeeds and (old state).is_valid() { state.is_valid() }
  claim if succeeds { state.store_at(id).is_within_quota(was.ledger.owed_in_all()) }
  claim if succeeds { result.is_latest == not is_delayed(report, was) }

  // A store was last heard from when its latest report was taken, whenever that arrived.
  claim if succeeds {
    state.store_at(id).heard_at()
      == max(report.taken_at, was.reading?.taken_at else report.taken_at)
  }

  // The free space and the speeds are those of the latest report.
  claim if succeeds and result.is_latest { has_taken_reading(was, report, state.store_at(id)) }
  claim if succeeds and not result.is_latest { has_kept_reading(was, state.store_at(id)) }

  claim if succeeds { has_latest_word_on_disk(was, report, state.store_at(id)) }
  claim if succeeds { drops_just_freed_rows(old state, state, id, report) }
  claim if succeeds { tracks_later_receipts(was, report, state.store_at(id)) }

  // Every number up to its last is now known.
  claim if succeeds { state.store_at(id).ledger.first == was.ledger.first }
  claim if succeeds {
    state.store_at(id).ledger.highest == max(was.ledger.highest, report.last_number)
  }

  // Each owed batch that it lists is stored as it was listed.
  claim if succeeds {
    every batch in report.batches {
      covers(was.ledger.received, batch.number) or is_stored(state, id, batch)
    }
  }

  // A batch that the store hasn't seen confirmed has a row, even if its receipt came first.
  claim if succeeds and state.store_at(id).oldest_unconfirmed() is some(oldest) {
    every batch in report.batches {
      if oldest <= batch.number < oldest + 100_000 {
        state.batches.row((id, batch.number)) is not none
      }
    }
  }

  check_alone(report, now)
  var store = error.found(state.stores.get(id))
  older_data.upgrade_store(state, id, edit store)
  check_numbering(store, report)

  (known_through, owed_before) = (store.ledger.highest, store.ledger.owed_count())
  if Number.of(report.last_number) is some(last) { store.ledger.learn_of(last) }

  (previous, unlisted) = (store.reading, store.unlisted_row())
  replaces_reading = is_latest(report, previous)
  if replaces_reading { take_reading(edit store, report) }
  take_oldest_on_disk(edit store, report)
  take_typical_bytes(edit store, report)
  take_earliest_time(edit store, report)
  store.check_quota(owed_before)

  state.add_unlisted(id, store.ledger, known_through, unlisted)
  add_listing(edit state, id, store, report.batches)
  if replaces_reading and store.reading != previous {
    room.on_new_reading(edit state, id, edit store)
  }

  state.stores.put(id, store)
  Recorded { is_latest: replaces_reading, owed_batches: store.ledger.owed_count() }
}

fn add_listing(edit state: State, id: Str, store: Store, listing: [Listed]) {
  claim identical(state, State { ..old state, batches: state.batches })
  claim every key: (Text, Int) {
    state.batches.row(key) == (old state).batches.row(key)
      or (key.0 == id
        and state.batches.row(key) is some(:listed(_))
        and (old state).batches.row(key) is not some(:listed(_))
        and any batch in listing { batch.number == key.1 })
  }

  claim if succeeds {
    every batch in listing {
      covers(store.ledger.received, batch.number) or is_stored(state, id, batch)
    }
  }

  claim if succeeds {
    every batch in listing {
      if room.keeps_row(store, batch.number) { state.batches.row((id, batch.number)) is not none }
    }
  }

  for batch in listing {
    if not store.ledger.is_received(batch.number)
        or room.lacks_row(state, id, store, batch.number) {
      add_details(edit state, id, batch)
    }
  }
}

// Once a batch has been listed, no report can move its deadline.
fn add_details(edit state: State, id: Str, batch: Listed) {
  details = Details { kind: batch.kind, bytes: batch.bytes, created_at: batch.created_at }
  if state.batches.get((id, batch.number)) is some(:listed(earlier)) {
    if earlier == details { return }
    fail error.conflict("batch {batch.number} was listed with other details", code: "batch_differs")
  }

  state.batches.put((id, batch.number), :listed(details))
}

fn take_reading(edit store: Store, report: Report) {
  claim has_taken_reading(old store, report, store)
  claim store.ledger == (old store).ledger

  unbroken_since = if store.is_silent(report.taken_at) { none } else { store.catching_up_since() }
  store.reading = Reading {
    taken_at: report.taken_at,
    last_number: report.last_number,
    oldest_on_disk: report.oldest_on_disk else store.oldest_on_disk(),
    oldest_unconfirmed: report.oldest_unconfirmed,
    free_bytes: report.free_bytes,
    write_bytes_per_second: report.write_bytes_per_second,
    link_bytes_per_second: report.link_bytes_per_second,
  }

  store.clearing_since = if store.spare_speed() > 0 {
    unbroken_since else report.taken_at
  } else {
    none
  }
}

// Later reports may leave `oldest_on_disk` out, so a delayed one can have the last word on it.
fn take_oldest_on_disk(edit store: Store, report: Report) {
  oldest = report.oldest_on_disk else return
  is_news = is_latest(report, store.reading) or match store.oldest_given_by {
    some(stamp) => report.stamp() >= stamp
    none => older_data.allows_oldest_on_disk(store, oldest)
  }

  if is_news and edit store.reading is some(reading) {
    reading.oldest_on_disk = oldest
    store.oldest_given_by = report.stamp()
  }
}

// If a report comes in several parts, the largest average wins, so their order doesn't matter.
fn take_typical_bytes(edit store: Store, report: Report) {
  if report.batches.is_empty() { return }

  average = report.batches.sum(batch => Int(batch.bytes)).ceil_div(report.batches.size)
  if store.sized_by is some(stamp)
      and (report.stamp(), average) < (stamp, Int(store.typical_bytes)) {
    return
  }

  store.typical_bytes = average
  store.sized_by = report.stamp()
}

fn take_earliest_time(edit store: Store, report: Report) {
  earliest = report.batches.map(batch => batch.created_at).min() else report.taken_at
  store.trading_since = min(store.trading_since else earliest, earliest)
}
