// Which batches count as room on a store's disk, and so why a confirmed batch may keep its row.
//
// The disk is a ring. New records reach a batch once they've used the free space, and then the room
// of each older batch that the free space leaves out. A confirmed batch can be one of those, if the
// store hadn't heard of its receipt, or an older batch is still owed. Only its row has its size.
//
// A forecast counts the listed rows on the disk from `free_until` on (`backlog.jobs_of`). The rest
// of this module keeps the rows that it may need:
// - A receipt leaves a listed row, since the free space hasn't been measured again (`on_receipt`).
// - Any report may add the row of a batch whose receipt came first (`lacks_row`).
// - A new reading removes the rows that its free space includes (`on_new_reading`). A repeated or
//   delayed report brings no new free space, so it removes none.
//
// A report's `oldest_unconfirmed` says where its free space ends. Without it, that's guessed to be
// at the oldest owed batch on the disk, but the guess is made at two different times. `free_until`
// is asked long after the reading, and later receipts don't move what was measured, so it goes by
// what was owed then. `keeps_row` is asked as a report arrives, so it goes by what's owed now. For
// a new reading, that's the same moment. For any other report it only adds rows, so the worst that
// it can do is leave some room uncounted, which hides no loss.
import ./numbers { covers, Number, NumberSet }
import ./state { State, Store }

// One batch that's never confirmed would otherwise keep the rows of all that come after it.
const max_kept_after_free_space = 100_000

// Without this, one report could have a million rows to remove.
const max_kept_below_disk = 100_000

pub spec fn was_owed_at_reading(store: Store, number: Int) -> Bool {
  store.reading is some(reading)
    and number <= reading.last_number
    and (store.ledger.owes(number)
      or (store.confirmed_since_reading is some(since) and since.has(number)))
}

// The batch that the store's free space runs up to. A delayed report can still change which are on
// the disk, so a guess at this isn't stored.
pub fn free_until(store: Store) -> Int {
  claim if store.oldest_unconfirmed() is some(given) {
    result == given
  } else if store.reading is some(reading) and store.confirmed_since_reading is not none {
    (result == reading.last_number + 1
        or (result >= store.oldest_on_disk() and was_owed_at_reading(store, result)))
      and every number in store.oldest_on_disk()..result { not was_owed_at_reading(store, number) }
  } else {
    result == store.oldest_on_disk()
  }

  if store.oldest_unconfirmed() is some(given) { return given }

  oldest = store.oldest_on_disk()
  reading = store.reading else return oldest
  since = store.confirmed_since_reading else return oldest  // See `older_data.upgrade_store`.
  next = reading.last_number + 1
  min(next, min(store.ledger.first_owed_from(oldest) else next, since.first_from(oldest) else next))
}

// Whether a confirmed batch should have a row, for room that the store's free space leaves out.
pub fn keeps_row(store: Store, number: Int) -> Bool {
  claim result == match store.oldest_unconfirmed() {
    some(oldest) => oldest <= number < oldest + 100_000
    none => (any older in store.oldest_on_disk()..number { store.ledger.owes(older) })
      and not (any older in store.oldest_on_disk()..number - 100_000 { store.ledger.owes(older) })
  }

  if store.oldest_unconfirmed() is some(oldest) {
    return oldest <= number < oldest + max_kept_after_free_space
  }

  store.ledger.first_owed_from(store.oldest_on_disk()) is some(oldest)
    and oldest < number <= oldest + max_kept_after_free_space
}

pub fn lacks_row(state: State, id: Str, store: Store, number: Int) -> Bool {
  keeps_row(store, number) and not state.batches.has((id, number))
}

// This has to come before the ledger is told, since it asks whether the batch was still owed.
pub fn on_receipt(edit state: State, id: Str, edit store: Store, number: Number) {
  was_owed = number <= (store.reading?.last_number else 0) and not store.ledger.is_received(number)
  if was_owed and edit store.confirmed_since_reading is some(since) { since.add(number) }

  // A batch that was only just overwritten keeps its row, since the next report may correct
  // `oldest_on_disk`. An unlisted one has no size to count.
  is_long_gone = number < store.oldest_on_disk() - max_kept_below_disk
  if is_long_gone
      or state.batches.get((id, number))
        is some(:unlisted_after_registration(_) | :unlisted_after_report(_)) {
    state.batches.remove((id, number))
  }
}

pub spec fn is_freed(store: Store, number: Int) -> Bool {
  covers(store.ledger.received, number) and not keeps_row(store, number)
}

// The store has just been given a reading with a new time or new figures.
pub fn on_new_reading(edit state: State, id: Str, edit store: Store) {
  remove_freed(edit state, id, store)
  store.confirmed_since_reading = NumberSet()
}

fn remove_freed(edit state: State, id: Str, store: Store) {
  claim identical(state, State { ..old state, batches: state.batches })
  claim every key: (Text, Int) {
    state.batches.row(key) == (old state).batches.row(key)
      or (key.0 == id and is_freed(store, key.1) and state.batches.row(key) is none)
  }

  claim every number: Int {
    if is_freed(store, number) { state.batches.row((id, number)) is none }
  }

  rows = state.rows_of(id, store.ledger.first)
  for (number, _) in rows {
    if store.ledger.is_received(number) and not keeps_row(store, number) {
      state.batches.remove((id, number))
    }
  }
}
