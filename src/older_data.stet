// What's needed only to open older data. Each case names the layout in saved/ that ended it.
// Opening the data mends none of them, so they can be met at any time.
import ./numbers { Number, NumberSet }
import ./state { Batch, State, Store }

// Before saved/0002, a store had no `oldest_given_by`, so a delayed report can't be compared with
// the one that gave its `oldest_on_disk`. Then it mustn't bring lost batches back. If no report has
// given that yet, this allows any number from the store's first.
pub fn allows_oldest_on_disk(store: Store, oldest: Number) -> Bool {
  oldest >= store.oldest_on_disk()
}

// Before saved/0006, a store had no `confirmed_since_reading`, and kept no row that its free space
// included. So `room.free_until` counts all of its rows, until its next report or receipt calls
// this.
//
// The first row on the disk was still owed at the reading. Other receipts are taken to have come
// before it, which hides no loss.
pub fn upgrade_store(state: State, id: Str, edit store: Store) {
  if store.confirmed_since_reading is not none { return }

  var since = NumberSet()
  on_disk = state.batches.all().under(id).from((id, store.oldest_on_disk()))
  if on_disk.limit(1).keys().first() is some((_, first))
      and Number.of(first) is some(number)
      and store.ledger.is_received(number) {
    since.add(number)
  }

  store.confirmed_since_reading = since
}

// Before saved/0007, every unlisted batch was saved as `unlisted_after_registration`, even if it
// was dated by a report. Its time tells which it is. The row stays as it was saved.
pub fn upgraded_batch(store: Store, batch: Batch) -> Batch {
  if batch is :unlisted_after_registration(time) and time != store.registered_at {
    :unlisted_after_report(time)
  } else {
    batch
  }
}
