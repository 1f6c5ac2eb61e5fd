// Each test breaks a rule in `State.rules` on purpose, so that it's noticed if the rule is
// weakened.
import ./samples { ledger_with, listed, reading_with, state_with, store_with }

fn booking(ending: Ending? = none) -> Booking {
  slot = Slot { technician: "ann", arrives_at: Moment.epoch(), leaves_at: Moment.epoch() + 1h }
  Booking { store: "leeds", slot, booked_by: "sam", ending }
}

fn fixed() -> Ending {
  Ending { outcome: :fixed, note: none, ended_at: Moment.epoch() }
}

// Returns whether the rules allow a change to a store that has had batches 1, 2 and 4 of 5
// confirmed, and has an ended booking and an open one.
fn allows(role: Int, change: fn(edit State)) -> Bool {
  rows: List<(Int, Batch)> = [
    (3, :unlisted_after_registration(Moment.epoch())),
    (4, listed()),
    (5, listed()),
  ]
  var before = state_with(store_with(reading_with(5), received: [1, 2, 4]), rows)
  before.bookings.put("ended", booking(fixed()))
  before.bookings.put("open", booking())

  var after = copy before, tx = saved_state.fake_tx("someone", Moment.epoch(), role: role)
  change(edit after)
  saved_state.run_rules(before, after, edit tx)
  tx.broken_rule is none
}

fn allows_edit(role: Int, change: fn(edit Store)) -> Bool {
  allows(role, state => { _ = state.stores.update("leeds", change) })
}

fn allows_ledger(role: Int, ledger: Ledger) -> Bool {
  allows_edit(role, store => { store.ledger = ledger })
}

test "a store is never removed" {
  expect not allows(access.staff_role, state => state.stores.remove("leeds"))
}

test "no known number and no receipt is forgotten" {
  expect allows_ledger(access.headquarters_role, ledger_with(6, [1, 2, 3, 4]))
  expect not allows_ledger(access.headquarters_role, ledger_with(4, [1, 2, 4]))
  expect not allows_ledger(access.headquarters_role, ledger_with(5, [2, 3, 4]))
  expect not allows_ledger(access.headquarters_role, ledger_with(5, [1, 2, 5]))
}

test "only headquarters confirms a batch" {
  expect allows_ledger(access.staff_role, ledger_with(6, [1, 2, 4]))
  expect not allows_ledger(access.staff_role, ledger_with(5, [1, 2, 3, 4]))
}

test "only staff issue keys" {
  for role in [access.store_role, access.headquarters_role, access.staff_role] {
    expect allows(role, state => state.keys.put("leeds", Key { hash: "00" }))
      == (role == access.staff_role)
  }
}

test "an owed batch is never dropped or redated" {
  later = Moment.epoch() + 1h
  expect allows(access.staff_role, state => state.batches.remove(("leeds", 4)))
  expect allows(
    access.staff_role,
    state => state.batches.put(("leeds", 3), listed(created_at: later)),
  )
  expect not allows(access.staff_role, state => state.batches.remove(("leeds", 5)))
  expect not allows(
    access.staff_role,
    state => state.batches.put(("leeds", 5), listed(created_at: later)),
  )
  expect not allows(
    access.staff_role,
    state => state.batches.put(("leeds", 3), :unlisted_after_report(later)),
  )
  expect not allows(
    access.staff_role,
    state => state.batches.put(("leeds", 3), :unlisted_after_registration(later)),
  )
}

test "a store changes only its own rows" {
  expect not allows_ledger(access.store_role, ledger_with(6, [1, 2, 4]))
  expect not allows(access.store_role, state => state.batches.remove(("leeds", 4)))
}

fn allows_reading(role: Int, reading: Reading?) -> Bool {
  allows_edit(role, store => { store.reading = reading })
}

test "only a newer reading is a sign of life" {
  now = Moment.epoch()
  expect allows_reading(access.staff_role, reading_with(5, now + 5m))
  expect not allows_reading(access.staff_role, reading_with(5, now + 5m + 1ms))
  expect not allows_reading(access.staff_role, reading_with(5, now - 1ms))
  expect not allows_reading(access.staff_role, none)
  expect not allows_reading(access.headquarters_role, reading_with(5, now + 1m))
  expect not allows_edit(access.staff_role, store => { store.registered_at = now + 1m })
}

test "only staff change a store's settings" {
  for role in [access.headquarters_role, access.staff_role] {
    expect allows_edit(role, store => { store.settings.is_closed = true })
      == (role == access.staff_role)
  }
}

fn allows_booking(role: Int, id: Str, change: fn(edit Booking)) -> Bool {
  allows(role, state => { _ = state.bookings.update(id, change) })
}

test "only staff change bookings" {
  for role in [access.store_role, access.headquarters_role, access.staff_role] {
    expect allows_booking(role, "open", row => { row.ending = fixed() })
      == (role == access.staff_role)
  }
}

test "a booking is never lost, and an ended one never changes" {
  staff = access.staff_role
  for id in ["open", "ended"] {
    expect allows_booking(staff, id, row => { row.slot.technician = "bob" }) == (id == "open")
    expect not allows_booking(staff, id, row => { row.store = "york" })
    expect not allows_booking(staff, id, row => { row.booked_by = "sue" })
    expect not allows(staff, state => state.bookings.remove(id))
  }

  expect not allows_booking(staff, "ended", row => { row.ending = Ending { ..fixed(), note: "x" } })
}

test "a booking changes no backlog" {
  changes_store = each(true, false)
  expect not allows(access.staff_role, state => {
    state.bookings.put("open", booking(fixed()))
    if changes_store {
      _ = state.stores.update("leeds", store => { store.settings.is_closed = true })
    } else {
      state.batches.remove(("leeds", 4))
    }
  })
}
