import ./ledger { Ledger }
import ./state { BatchBytes, Details, DiskBytes, Reading, Settings, Speed, WriteSpeed }

// One store that overflowed would take the whole visit list down. A u32 has the times from 1970,
// before which a report is refused, to 2106.
test "any sizes, speeds and times can be put on the visit list" (
  settings: Settings,
  free_bytes: DiskBytes,
  write: WriteSpeed,
  link: Speed,
  taken_at: u32,
  quiet_for: u32,
  batches: List<(Kind, BatchBytes, u32)>,
) {
  var state = State {}, ledger = Ledger(1)
  for i, (kind, bytes, made_at) in batches {
    ledger.learn_of(i + 1)
    state.batches.put(("leeds", i + 1), :listed(Details {
      kind,
      bytes,
      created_at: Moment.from_seconds(made_at),
    }))
  }

  reading = Reading {
    taken_at: Moment.from_seconds(taken_at),
    last_number: batches.size,
    oldest_on_disk: 1,
    free_bytes,
    write_bytes_per_second: write,
    link_bytes_per_second: link,
  }

  state.stores.put("leeds", Store { settings, registered_at: Moment.epoch(), ledger, reading })
  for now in [reading.taken_at, reading.taken_at + Int(quiet_for) * 1s] {
    shown = backlog_view(state, "leeds", now).summary.value
    expect shown.waiting_batches == batches.size
    expect ranked_stops(state, now).map(stop => stop.summary)
      == [shown].filter(each => each.visit is not none)
  }
}
