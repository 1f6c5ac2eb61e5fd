// Stores and rows for the tests that call the code directly. A test names only the figures that it
// depends on.
import ./ledger { Ledger }
import ./numbers { Number }
import ./state {
  Batch, BatchBytes, Details, DiskBytes, Kind, LastNumber, Reading, Settings, Speed, State, Store,
  WriteSpeed,
}

pub fn reading_with(
  last_number: LastNumber,
  taken_at: Moment = Moment.epoch(),
  oldest_on_disk: Number = 1,
  free: DiskBytes = 0,
  write: WriteSpeed = 0,
  link: Speed = 0,
) -> Reading {
  Reading {
    taken_at,
    last_number,
    oldest_on_disk,
    free_bytes: free,
    write_bytes_per_second: write,
    link_bytes_per_second: link,
  }
}

pub fn ledger_with(highest: LastNumber, received: [Number]) -> Ledger {
  var ledger = Ledger(1)
  if Number.of(highest) is some(last) { ledger.learn_of(last) }
  for number in received { ledger.confirm(number) }
  ledger
}

// It owes every number up to the reading's last, except those received. Like data from before
// saved/0006, it doesn't say when their receipts came, so each of its rows counts as room.
pub fn store_with(reading: Reading, received: [Number] = []) -> Store {
  Store {
    settings: Settings { name: "Leeds" },
    registered_at: Moment.epoch(),
    ledger: ledger_with(reading.last_number, received),
    reading,
  }
}

pub fn listed(
  kind: Kind = :sales,
  bytes: BatchBytes = 1,
  created_at: Moment = Moment.epoch(),
) -> Batch {
  :listed(Details { kind, bytes, created_at })
}

// Its one store has the id "leeds", and these rows.
pub fn state_with(store: Store, rows: [(Int, Batch)]) -> State {
  var state = State {}
  state.stores.put("leeds", store)
  for (number, batch) in rows { state.batches.put(("leeds", number), batch) }
  state
}
