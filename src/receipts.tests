import ./ledger { Ledger }
import ./state { Details, Reading, Settings, Store }

test "a receipt drops the row of a batch that's long gone, and leaves the rest to a report" {
  var state = State {}, ledger = Ledger(1)
  ledger.learn_of(100_003)
  reading = Reading {
    taken_at: Moment.epoch(),
    last_number: 100_003,
    oldest_on_disk: 100_003,
    free_bytes: 0,
    write_bytes_per_second: 0,
    link_bytes_per_second: 0,
  }

  settings = Settings { name: "Leeds" }
  state.stores.put("leeds", Store { settings, registered_at: Moment.epoch(), ledger, reading })
  for number in [1, 2, 3, 100_003] {
    details = Details { kind: :sales, bytes: 1, created_at: Moment.epoch() }
    state.batches.put(("leeds", number), :listed(details))
  }

  expect apply(edit state, "leeds", [2, 3, 100_003]).owed_batches == 100_000
  expect state.batches.all().keys().map(key => key.1) == [1, 3, 100_003]
}
