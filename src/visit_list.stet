// The visit list: its route, its ranking, and the plan for each store on it. visits.stet decides
// what one store needs, rounds.stet lets callers share a list, and packed.stet keeps it small.
import error
import format
import json { Json }
import server/http { Request, Staff }
import server/verbs { Verbs }
import ./backlog { backlog_of, Backlog }
import ./bookings { BookingView }
import ./cost { Cost }
import ./outlook { summary, Summary }
import ./packed { Packed }
import ./rounds { Lists, Which }
import ./state { database, State, Store }
import ./visits { Dispatch, Visit }

pub fn add_routes(edit router: http.Router<Text>) {
  // As a stream, the list takes neither the slots nor the memory for bodies that reports need. A
  // `time_limit` here would cut slow readers off, so `rounds.share` limits the time to make it.
  router.with(http.Options { cpu: 60s }, group => group.stream("GET /visits", list_visits))
}

data Filter is http.Query { unattended: Bool = false }

fn list_visits(_: Staff<Text>, edit out: http.Stream, request: Request, filter: Filter) {
  rounds.share(
    if filter.unattended { :unattended } else { :full },
    wanted => make_lists(request, wanted),
    list => list.send(edit out),
  ) catch error.Error { status: 504, .. } {
    // The library's words for a handler's 504 are about a write that may have been done.
    out.send(http.json(504, `{"error":"unavailable","message":"the request took too long"}`))
  }
}

fn make_lists(request: Request, wanted: [Which]) -> Lists {
  now = Clock.now()
  database.read(request, state => {
    stops = ranked_stops(state, now)
    Map.of(wanted, which => match which {
      :full => (which, pack(stops))
      :unattended => (which, pack(unattended(stops)))
    })
  })
}

data StopView is Json { summary: format.Flat<Summary>, plan: format.Flat<Plan> }
data Visits is Json { visits: List<StopView> }

fn pack(stops: [Stop]) -> Frozen<Packed> {
  Frozen.of(Packed(json.encode(Visits { visits: stops.map(stop => stop.view()) })))
}

// One store's entry on the list.
data Stop { visit: Visit, summary: Summary, plan: Plan }

fn Stop.view(self) -> StopView {
  StopView { summary: format.Flat(@summary), plan: format.Flat(@plan) }
}

fn unattended(stops: [Stop]) -> List<Stop> {
  claim result
    == stops.filter(stop => stop.plan.dispatch is :overdue | :booked_too_late | :unbooked)

  stops.filter(stop => stop.plan.dispatch.is_unattended)
}

// Urgent visits come first, by their first loss, and then the rest, by when they're needed. Ties go
// by id.
spec fn goes_before(a: Stop, b: Stop) -> Bool {
  if a.visit.is_urgent != b.visit.is_urgent { return a.visit.is_urgent }

  wins_tie = a.summary.store < b.summary.store
  if a.visit.is_urgent {
    a.visit.first_loss_at is some(sooner)
      and b.visit.first_loss_at is some(later)
      and (sooner < later or (sooner == later and wins_tie))
  } else {
    a.visit.needed_by < b.visit.needed_by or (a.visit.needed_by == b.visit.needed_by and wins_tie)
  }
}

fn ranked_stops(state: State, now: Moment) -> List<Stop> {
  // The list has each store that needs a visit, once, and no other.
  claim every id: Text {
    if state.stores.row(id) is some(store) and stop_at(state, id, store, now) is not none {
      any stop in result { stop.summary.store == id }
    }
  }

  claim every stop in result {
    state.stores.row(stop.summary.store) is some(store)
      and stop_at(state, stop.summary.store, store, now) == stop
  }

  claim result.all_distinct(stop => stop.summary.store)
  claim every j in 0..result.size {
    every i in 0..j { goes_before(result[i], result[j]) }
  }

  var stops = List<Stop>()
  for row in state.stores.all() {
    // So `rank` goes by the first loss for every urgent visit.
    invariant every stop in stops {
      stop.visit.first_loss_at is not none or not stop.visit.is_urgent
    }

    invariant every j in 0..stops.size {
      every i in 0..j { stops[i].summary.store < stops[j].summary.store }
    }

    invariant every id: Text {
      if _rest.rows_left().has(id) {
        every stop in stops { stop.summary.store < id }
      }
    }

    invariant every id: Text {
      if not _rest.rows_left().has(id)
          and state.stores.row(id) is some(store)
          and stop_at(state, id, store, now) is not none {
        any stop in stops { stop.summary.store == id }
      }
    }

    invariant every stop in stops {
      state.stores.row(stop.summary.store) is some(store)
        and stop_at(state, stop.summary.store, store, now) == stop
    }

    if stop_at(state, row.key(), row.value(), now) is some(stop) { stops.push(stop) }
  }

  // The sort is stable, so ties stay in the order of their ids.
  stops.sort_by(stop => stop.visit.rank())
  stops
}

// Returns none if the store needs no visit.
fn stop_at(state: State, id: Str, store: Store, now: Moment) -> Stop? {
  claim result?.visit == visits.needed(backlog_of(state, id, store, now))
  claim if result is some(stop) {
    stop.summary.store == id and (stop.visit.first_loss_at is not none or not stop.visit.is_urgent)
  }

  claim if state.stores.row(id) == some(store) {
    (result is not none) == visits.is_on_visit_list(state, id, now)
  }

  // A closed store never takes a technician from one that's about to lose data.
  claim if store.settings.is_closed and result is some(stop) {
    not stop.visit.is_urgent and stop.visit.first_loss_at is none
  }

  projected = backlog_of(state, id, store, now)
  visit = try visits.needed(projected)
  Stop {
    visit,
    summary: summary(id, store, projected, now),
    plan: plan(state, id, store, projected, visit, now),
  }
}

// Who's going to a store, and what it loses before they come.
data Plan { booking: BookingView?, cost: Cost, dispatch: Dispatch }
Plan is Json { writes_null = true }

const unbooked_wait = 24h

fn plan(
  state: State,
  id: Str,
  store: Store,
  projected: Backlog,
  visit: Visit,
  now: Moment,
) -> Plan {
  proved require visits.needed(projected) == visit
  claim match state.open_booking(id) {
    none => result.booking is none
    some((key, open)) =>
      result.booking is some(shown) and shown.id == key and shown.slot.value == open.slot
  }

  claim result.dispatch
    == visit.dispatch(store, result.booking?.slot.value, state.last_booking(id)?.ending, now)
  claim result.cost
    == cost.of_waiting(projected, result.booking?.slot.value.arrives_at else (now + 24h), now)

  // A store is left off the unattended list only if someone is due there, or has just fixed it.
  claim result.dispatch.is_unattended or any key: Text {
    state.bookings.row(key) is some(booking) and booking.store == id and match booking.ending {
      none => now <= booking.slot.leaves_at
      some(ending) => ending.outcome is :fixed
        and now <= ending.ended_at + store.settings.silent_after_seconds * 1s
    }
  }

  // A store that's shown as booked loses nothing while its technician is still to come.
  claim if result.dispatch is :booked and result.cost.until > now {
    lost = result.cost.overwritten
    lost.payment == 0
      and lost.stock == 0
      and lost.sales == 0
      and lost.unlisted == 0
      and lost.unreported_bytes == 0
  }

  proof visits.no_loss_comes_before_the_first(projected, visit)
  open = state.open_booking(id)
  slot = open.map(((_, booking)) => booking.slot)
  Plan {
    booking: open.map(((key, booking)) => bookings.view(key, booking)),
    cost: cost.of_waiting(projected, slot?.arrives_at else (now + unbooked_wait), now),
    dispatch: visit.dispatch(store, slot, state.last_booking(id)?.ending, now),
  }
}

// Nothing calls this. `ranked_stops` claims that a store's place follows from its visit and its id.
pub fn bookings_change_no_stop(
  a: State,
  b: State,
  id: Str,
  store: Store,
  now: Moment,
) -> ProofOnly<Bool> {
  claim result

  (one, other) = (stop_at(a, id, store, now), stop_at(b, id, store, now))
  proof_only(
    not identical(a, State { ..b, bookings: a.bookings })
      or (one?.visit == other?.visit and one?.summary == other?.summary)
  )
}
