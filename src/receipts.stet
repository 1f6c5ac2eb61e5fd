// What headquarters has received from each store, and what's still missing.
import error
import json { Json }
import server/http { Request, Response }
import server/verbs { Verbs }
import ./access { Headquarters, Viewer }
import ./numbers { are_apart, covers, Number, Range }
import ./older_data
import ./room { was_owed_at_reading }
import ./state { database, State, StoreId }

pub fn add_routes(edit router: http.Router<Text>) {
  router.write("POST /stores/:id/receipts", record)
  router.read("GET /stores/:id/ranges", show_ranges)
}

type Numbers = List<Number> where 1 <= it.size <= 1_000
data Receipt is Json { numbers: Numbers }
data Recorded is Json { owed_batches: Int }

// A receipt may come before the store has reported its batches, and may be repeated.
fn record(by: Headquarters, request: Request, id: StoreId, receipt: Receipt) -> Response {
  database.write(request, by.caller, (state, tx) => {
    access.permit_confirming(tx.role)
    http.json_of(200, apply(edit state, id, receipt.numbers))
  })
}

fn apply(edit state: State, id: Str, numbers: [Number]) -> Recorded {
  spec was = (old state).store_at(id)

  // A receipt confirms exactly the numbers that it names.
  claim if succeeds {
    every number: Int {
      covers(state.store_at(id).ledger.received, number)
        == (covers(was.ledger.received, number) or any named in numbers { named == number })
    }
  }

  // It makes no number known beyond those, since one that's made up would be owed for good.
  claim if succeeds { state.store_at(id).ledger.first == was.ledger.first }
  claim if succeeds and state.store_at(id).ledger.highest != was.ledger.highest {
    any named in numbers { named == state.store_at(id).ledger.highest }
  }

  // The store may not have heard of it, so it takes away the room of no batch on the disk.
  claim if succeeds { state.store_at(id).reading == was.reading }
  claim if succeeds {
    every number: Int {
      if number >= was.oldest_on_disk()
          and (old state).batches.row((id, number)) is some(:listed(_)) {
        state.batches.row((id, number)) == (old state).batches.row((id, number))
      }
    }
  }

  // Nor does it change where the free space is guessed to end.
  claim if succeeds and was.confirmed_since_reading is not none {
    every number: Int {
      if number <= was.ledger.highest {
        was_owed_at_reading(state.store_at(id), number) == was_owed_at_reading(was, number)
      }
    }
  }

  claim if succeeds { state.store_at(id).is_within_quota(was.ledger.owed_in_all()) }
  claim if succeeds and (old state).is_valid() { state.is_valid() }

  var store = error.found(state.stores.get(id))
  older_data.upgrade_store(state, id, edit store)
  (known_through, owed_before) = (store.ledger.highest, store.ledger.owed_count())
  for number in numbers {
    invariant store.ledger.highest >= known_through
    invariant store.ledger.highest == known_through
      or any named in numbers { named == store.ledger.highest }
    invariant every key: (Text, Int) {
      state.batches.row(key) == (old state).batches.row(key)
        or (key.0 == id and covers(store.ledger.received, key.1) and state.batches.row(key) is none)
    }

    if number < store.ledger.first {
      fail error.conflict("a number is below the store's first", code: "before_first_number")
    }

    room.on_receipt(edit state, id, edit store, number)
    store.ledger.confirm(number)
  }

  store.check_quota(owed_before)
  state.add_unlisted(id, store.ledger, known_through, store.unlisted_row())
  owed_batches = store.ledger.owed_count()
  state.stores.put(id, store)
  Recorded { owed_batches }
}

pub data Ranges { known: Range?, received: List<Range>, missing: List<Range> }
Ranges is Json { writes_null = true }

pub fn ranges_view(state: State, id: Str) -> Ranges {
  // Each known number is shown as either received or missing, and no other number is shown.
  claim if state.stores.row(id) is some(store) {
    succeeds
      and result.received == store.ledger.received
      and are_apart(result.missing)
      and every number: Int {
        covers(result.missing, number) == store.ledger.owes(number)
          and (result.known is some(all) and all.first <= number <= all.last)
            == (covers(result.received, number) != covers(result.missing, number))
      }
  }

  ledger = error.found(state.stores.get(id)).ledger
  known: Range? = if ledger.is_empty() {
    none
  } else {
    Range { first: ledger.first, last: ledger.highest }
  }

  Ranges { known, received: ledger.received, missing: ledger.missing() }
}

fn show_ranges(viewer: Viewer, request: Request) -> Ranges {
  database.read(request, state => ranges_view(state, viewer.store_id))
}
