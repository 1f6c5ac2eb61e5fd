import ./outlook { backlog_view }
import ./samples { listed, reading_with, state_with, store_with }
import ./state { BatchBytes, DiskBytes, Kind, Settings, Speed, WriteSpeed }

// One store that overflowed would take the whole visit list down. A u32 has the times from 1970,
// before which a report is refused, to 2106.
test "any sizes, speeds and times can be put on the visit list" (
  settings: Settings,
  free_bytes: DiskBytes,
  write: WriteSpeed,
  link: Speed,
  taken_at: u32,
  quiet_for: u32,
  batches: List<(Kind, BatchBytes, u32)>,
) {
  rows = List.filled_by(batches.size, i => {
    (kind, bytes, made_at) = batches[i]
    (i + 1, listed(kind, bytes, Moment.from_seconds(made_at)))
  })

  reading = reading_with(batches.size, Moment.from_seconds(taken_at), 1, free_bytes, write, link)
  state = state_with(Store { ..store_with(reading), settings }, rows)
  for now in [reading.taken_at, reading.taken_at + Int(quiet_for) * 1s] {
    shown = backlog_view(state, "leeds", now).summary.value
    expect shown.waiting_batches == batches.size
    expect ranked_stops(state, now).map(stop => stop.summary)
      == [shown].filter(each => each.visit is not none)
  }
}
