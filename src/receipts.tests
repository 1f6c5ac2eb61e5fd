import ./samples { listed, reading_with, state_with, store_with }

test "a receipt drops the row of a batch that's long gone, and leaves the rest to a report" {
  store = store_with(reading_with(100_003, oldest_on_disk: 100_003))
  var state = state_with(store, [1, 2, 3, 100_003].map(number => (number, listed())))
  expect apply(edit state, "leeds", [2, 3, 100_003]).owed_batches == 100_000
  expect state.batches.all().keys().map(key => key.1) == [1, 3, 100_003]
}
