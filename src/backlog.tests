import ./numbers { Number }
import ./samples { listed, reading_with, store_with }
import ./state { DiskBytes, Speed, WriteSpeed }

fn at(seconds: Int) -> Moment { Moment.from_seconds(seconds) }

// A store that reported batches 1 to 3 at time 1,000.
fn reported(
  link: Speed,
  write: WriteSpeed = 10,
  free: DiskBytes = 1_000_000_000,
  received: [Number] = [],
  oldest: Number = 1,
) -> Store {
  reading = reading_with(3, at(1_000), oldest, free, write, link)
  Store { ..store_with(reading, received), typical_bytes: 70 }
}

fn three_batches() -> List<(Int, Batch)> {
  [
    (1, listed(:sales, 1_000, at(500))),
    (2, listed(:stock, 2_000, at(500))),
    (3, listed(:payment, 450, at(500))),
  ]
}

test "the backlog gets what's left of the link after new records" {
  backlog = project(reported(link: 110), three_batches(), at(1_000))
  expect backlog.order.map(each => (each.job.number, each.job.deadline, each.arrives_at else -1))
    == [(3, 14_900, 1_005), (2, 43_700, 1_025), (1, 86_900, 1_035)]
  expect not backlog.is_estimated and backlog.unreported is none
  expect not backlog.order.any(each => each.will_be_late or each.will_be_overwritten)
}

test "a batch that arrives exactly at its deadline is in time" {
  for (bytes, is_late) in [(13_900, false), (13_901, true)] {
    backlog = project(reported(link: 11), [(3, listed(:payment, bytes, at(500)))], at(1_000))
    expect backlog.order[0].will_be_late == is_late
  }
}

fn overwrite_times(store: Store, rows: Rows) -> List<(Int, Int)> {
  project(store, rows, at(1_000)).order
    .map(each => (each.job.number, each.job.overwritten_at else -1))
}

test "the oldest batch is overwritten first, and a receipt doesn't hasten the others" {
  expect overwrite_times(reported(link: 0, free: 500), three_batches())
    == [(1, 1_050), (2, 1_150), (3, 1_350)]
  expect overwrite_times(reported(link: 0, free: 500, received: [1]), three_batches())
    == [(2, 1_150), (3, 1_350)]
  expect overwrite_times(reported(link: 0, free: 0, oldest: 2), three_batches())
    == [(2, 1_000), (3, 1_200)]
  expect overwrite_times(reported(link: 0, write: 0, free: 0), three_batches())
    == [(3, -1), (2, -1), (1, -1)]
}

test "an unlisted batch is assumed to be urgent, and makes the backlog an estimate" {
  rows: List<(Int, Batch)> = [
    (1, :unlisted_after_registration(at(100))),
    (2, listed(:sales, 5, at(500))),
  ]
  backlog = project(reported(link: 110), rows, at(1_000))
  expect backlog.is_estimated and not backlog.is_silent
  expect backlog.order[0].job.deadline == 14_500 and backlog.order[0].job.bytes == 70
  expect overwrite_times(reported(link: 0, free: 500), rows) == [(1, 1_050), (2, 1_050)]
}

test "a gap that was dated by a report before saved/0007 keeps that date" {
  store = Store { ..reported(link: 110), trading_since: at(-500) }
  expect project(
    store,
    [(1, :unlisted_after_registration(at(100)))],
    at(1_000),
  ).order[0].job.deadline == 14_500
}

test "a store goes silent after 15 minutes, and keeps writing" {
  store = reported(link: 110, free: 500_000)
  expect not project(store, three_batches(), at(1_900)).is_estimated

  backlog = project(store, three_batches(), at(1_901))
  expect backlog.is_silent and backlog.is_estimated
  expect backlog.order.map(each => each.job.deadline) == [14_900, 43_700, 86_900]
  expect backlog.unreported
    == Unreported { bytes: 9_010, speed: 10, deadline: 15_400, overwritten_at: 51_345 }
}

test "records pile up behind a link that's slower than they're written" {
  expect project(reported(link: 4), [], at(1_100)).unreported?.bytes == 600
  expect project(reported(link: 4), [], at(900)).unreported?.bytes == 0
  expect project(reported(link: 10), [], at(1_100)).unreported is none
}

// Closing a store once left `clearing_since` alone.
test "a closed store in older data has its hour, though none was saved" {
  var store = reported(link: 5)
  store.settings.is_closed = true
  store.settings.deliver_within_seconds.payment = 1
  expect store.clearing_since is none
  expect project(store, [(3, listed(:payment, 450, at(500)))], at(1_100)).order[0].job.wanted_by
    == 4_600
}
