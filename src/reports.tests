import ./samples { listed, reading_with, state_with, store_with }

// A store from before saved/0006. Batch 1 has no row, 2 to 5 have 1,000 bytes each, and there's no
// free space. Returns the second in which batch 5 is overwritten, after these delayed reports.
fn overwritten_after(confirmed: [Number], delayed_oldest: [Number]) -> Int? {
  now = Moment.epoch() + 1h
  store = store_with(reading_with(5, now, write: 1), confirmed)
  var state = state_with(store, [2, 3, 4, 5].map(number => (number, listed(:sales, 1_000, now))))
  for oldest_on_disk in delayed_oldest {
    delayed = Report {
      taken_at: now - 1m,
      last_number: 5,
      oldest_on_disk,
      oldest_unconfirmed: none,
      free_bytes: 0,
      write_bytes_per_second: 1,
      link_bytes_per_second: 0,
    }

    _ = apply(edit state, "leeds", delayed, now)
  }

  order = backlog.project(try state.stores.get("leeds"), state.rows_of("leeds", 1), now).order
  (try (try order.first_where(each => each.job.number == 5)).job.overwritten_at) - now.seconds()
}

test "older data's confirmed batches keep their room, until what's before them is gone" {
  expect overwritten_after([1, 2, 3], []) == 3_000
  expect overwritten_after([1, 2, 3], [1]) == 3_000
  expect overwritten_after([1, 2, 3], [2]) == 3_000

  // Batch 3 may have been confirmed before the reading, whose free space would then include it.
  expect overwritten_after([1, 3], [3]) == 1_000
  expect overwritten_after([1, 2, 3], [3]) == 1_000
  expect overwritten_after([1, 2, 3], [3, 2]) == 3_000
}
