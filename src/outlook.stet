// The routes that show projections.
import error
import format
import json { Json }
import server/http { Request, Staff }
import server/verbs { Verbs }
import ./access { Viewer }
import ./backlog { backlog_of, has_gone_quiet, Backlog, Forecast }
import ./bookings { BookingView }
import ./cost { Cost }
import ./ledger { covers, are_apart, Number, Range }
import ./packed { Packed }
import ./rounds { Lists, Which }
import ./state { database, Kind, State, Store, StoreId }
import ./visits { Dispatch, Visit }

pub fn add_routes(edit router: http.Router<Text>) {
  // Writing a million overwritten ranges takes nearly all of the default CPU time.
  router.with(
    http.Options { cpu: 10s },
    group => group.read("GET /stores/:id/backlog", show_backlog),
  )
  router.read("GET /stores/:id/sending-order", show_order)
  router.read("GET /stores/:id/cost", show_cost)

  // As a stream, the list takes neither the slots nor the memory for bodies that reports need. A
  // `time_limit` here would cut slow readers off, so `rounds.share` limits the time to make it.
  router.with(http.Options { cpu: 60s }, group => group.stream("GET /visits", list_visits))
}

const end_of_year_9999 = 253_402_300_799

// A large, slow disk may not fill until after the last date that can be written, which is as good
// as never.
fn time_or_never(seconds: Int?) -> Moment? {
  claim (result is none) == not (seconds is some(time) and time <= end_of_year_9999)
  claim if result is some(shown) and seconds is some(time) and time >= 0 { shown.seconds() == time }

  time = try seconds
  if time > end_of_year_9999 { none } else { Moment.from_seconds(time) }
}

pub data UnreportedView { estimated_bytes: Int, deadline: Moment, overwritten_at: Moment? }
UnreportedView is Json { writes_null = true }

pub type Cause = silent | link_down | link_too_slow
pub data VisitView { cause: Cause, needed_by: Moment, first_loss_at: Moment?, is_urgent: Bool }
VisitView is Json { writes_null = true }

fn visit_view(visit: Visit, store: Store, projected: Backlog) -> VisitView {
  cause: Cause = if projected.is_silent or store.reading is none {
    :silent
  } else if store.reading?.link_bytes_per_second == 0 {
    :link_down
  } else {
    :link_too_slow
  }

  VisitView {
    cause,
    needed_by: Moment.from_seconds(visit.needed_by),
    first_loss_at: time_or_never(visit.first_loss_at),
    is_urgent: visit.is_urgent,
  }
}

pub data Summary {
  store: Text,
  name: Text,
  as_of: Moment,
  is_estimated: Bool,
  is_silent: Bool,
  last_report_at: Moment?,
  owed_batches: Int,
  waiting_batches: Int,
  waiting_bytes: Int,
  overdue_batches: Int,
  will_be_late_batches: Int,
  will_be_overwritten_batches: Int,
  clears_at: Moment?,
  unreported: UnreportedView?,
  visit: VisitView?,
}

Summary is Json { writes_null = true }

fn summary(id: Str, store: Store, projected: Backlog, now: Moment) -> Summary {
  claim result.store == id
  claim result.is_estimated == projected.is_estimated and result.is_silent == projected.is_silent
  claim (result.will_be_late_batches > 0) == any each in projected.order { each.will_be_late }
  claim (result.will_be_overwritten_batches > 0)
    == any each in projected.order { each.will_be_overwritten }
  claim match visits.needed(projected) {
    none => result.visit is none
    some(visit) => result.visit is some(shown)
      and shown.is_urgent == visit.is_urgent
      and shown.needed_by == Moment.from_seconds(visit.needed_by)
      and shown.first_loss_at == time_or_never(visit.first_loss_at)
  }

  order = projected.order
  Summary {
    store: id,
    name: store.settings.name,
    as_of: now,
    is_estimated: projected.is_estimated,
    is_silent: projected.is_silent,
    last_report_at: store.reading?.taken_at,
    owed_batches: store.ledger.owed_count(),
    waiting_batches: order.size,
    waiting_bytes: order.sum(each => Int(each.job.bytes)),
    overdue_batches: order.count(each => each.job.deadline < now.seconds()),
    will_be_late_batches: order.count(each => each.will_be_late),
    will_be_overwritten_batches: order.count(each => each.will_be_overwritten),
    clears_at: time_or_never(order.last()?.arrives_at),
    unreported: projected.unreported.map(records => UnreportedView {
      estimated_bytes: records.bytes,
      deadline: Moment.from_seconds(records.deadline),
      overwritten_at: time_or_never(records.overwritten_at),
    }),
    visit: visits.needed(projected).map(visit => visit_view(visit, store, projected)),
  }
}

// The batches that are still owed, but that the store no longer has.
fn overwritten(store: Store) -> List<Range> {
  claim every number: Int {
    covers(result, number) == (store.ledger.owes(number) and number < store.oldest_on_disk())
  }

  claim are_apart(result)

  newest_gone = Number.of(store.oldest_on_disk() - 1) else return []
  store.ledger.missing()
    .filter(range => range.first <= newest_gone)
    .map(range => Range { first: range.first, last: min(range.last, newest_gone) })
}

pub data BacklogView is Json { summary: format.Flat<Summary>, overwritten: List<Range> }

fn show_backlog(viewer: Viewer, request: Request) -> BacklogView {
  now = Clock.now()
  database.read(request, state => backlog_view(state, viewer.store_id, now))
}

pub fn backlog_view(state: State, id: Str, now: Moment) -> BacklogView {
  claim if state.stores.row(id) is some(known) and has_gone_quiet(known, now) {
    succeeds and result.summary.value.is_estimated
  }

  store = error.found(state.stores.get(id))
  BacklogView {
    summary: format.Flat(summary(id, store, backlog_of(state, id, store, now), now)),
    overwritten: overwritten(store),
  }
}

pub data Entry {
  number: Int,
  kind: Kind?,
  bytes: Int,
  is_estimated: Bool,
  deadline: Moment,
  overwritten_at: Moment?,
  arrives_at: Moment?,
  will_be_late: Bool,
  will_be_overwritten: Bool,
}

Entry is Json { writes_null = true }

fn entry(forecast: Forecast) -> Entry {
  job = forecast.job
  Entry {
    number: job.number,
    kind: if job.is_estimated { none } else { job.kind },
    bytes: job.bytes,
    is_estimated: job.is_estimated,
    deadline: Moment.from_seconds(job.deadline),
    overwritten_at: time_or_never(job.overwritten_at),
    arrives_at: time_or_never(forecast.arrives_at),
    will_be_late: forecast.will_be_late,
    will_be_overwritten: forecast.will_be_overwritten,
  }
}

// The order changes with every receipt, so it has no later pages. A caller asks for its head.
pub type HeadSize = Int where 1 <= it <= 100_000
data Head is http.Query { limit: HeadSize = 1_000 }

pub data Order is Json {
  store: Text,
  as_of: Moment,
  is_estimated: Bool,
  waiting_batches: Int,
  batches: List<Entry>,
}

fn show_order(viewer: Viewer, request: Request, head: Head) -> Order {
  now = Clock.now()
  database.read(request, state => order_view(state, viewer.store_id, head.limit, now))
}

pub fn order_view(state: State, id: Str, limit: HeadSize, now: Moment) -> Order {
  claim if state.stores.row(id) is some(known) and has_gone_quiet(known, now) {
    succeeds and result.is_estimated
  }

  projected = backlog_of(state, id, error.found(state.stores.get(id)), now)
  Order {
    store: id,
    as_of: now,
    is_estimated: projected.is_estimated,
    waiting_batches: projected.order.size,
    batches: projected.order.first_items(limit).map(entry),
  }
}

const max_wait = 30 * 24h

data Wait is http.Query { until: Moment }

fn show_cost(_: Staff<Text>, request: Request, id: StoreId, wait: Wait) -> Cost {
  now = Clock.now()
  if wait.until - now > max_wait { fail error.bad_request("until is over 30 days ahead") }

  database.read(request, state => {
    cost.of_waiting(backlog_of(state, id, error.found(state.stores.get(id)), now), wait.until, now)
  })
}

// Who's going to a store, and what it loses before they come.
data Plan { booking: BookingView?, cost: Cost, dispatch: Dispatch }
Plan is Json { writes_null = true }

const unbooked_wait = 24h

fn plan(
  state: State,
  id: Str,
  store: Store,
  projected: Backlog,
  visit: Visit,
  now: Moment,
) -> Plan {
  proved require visits.needed(projected) == visit
  claim match state.open_booking(id) {
    none => result.booking is none
    some((key, open)) =>
      result.booking is some(shown) and shown.id == key and shown.slot.value == open.slot
  }

  claim result.dispatch
    == visit.dispatch(store, result.booking?.slot.value, state.last_booking(id)?.ending, now)
  claim result.cost
    == cost.of_waiting(projected, result.booking?.slot.value.arrives_at else (now + 24h), now)

  // A store is left off the unattended list only if someone is due there, or has just fixed it.
  claim result.dispatch.is_unattended or any key: Text {
    state.bookings.row(key) is some(booking) and booking.store == id and match booking.ending {
      none => now <= booking.slot.leaves_at
      some(ending) => ending.outcome is :fixed
        and now <= ending.ended_at + store.settings.silent_after_seconds * 1s
    }
  }

  // A store that's shown as booked loses nothing while its technician is still to come.
  claim if result.dispatch is :booked and result.cost.until > now {
    lost = result.cost.overwritten
    lost.payment == 0
      and lost.stock == 0
      and lost.sales == 0
      and lost.unlisted == 0
      and lost.unreported_bytes == 0
  }

  proof visits.no_loss_comes_before_the_first(projected, visit)
  open = state.open_booking(id)
  slot = open.map(((_, booking)) => booking.slot)
  Plan {
    booking: open.map(((key, booking)) => bookings.view(key, booking)),
    cost: cost.of_waiting(projected, slot?.arrives_at else (now + unbooked_wait), now),
    dispatch: visit.dispatch(store, slot, state.last_booking(id)?.ending, now),
  }
}

data StopView is Json { summary: format.Flat<Summary>, plan: format.Flat<Plan> }
data Visits is Json { visits: List<StopView> }

data Filter is http.Query { unattended: Bool = false }

fn list_visits(_: Staff<Text>, edit out: http.Stream, request: Request, filter: Filter) {
  rounds.share(
    if filter.unattended { :unattended } else { :full },
    wanted => make_lists(request, wanted),
    list => list.send(edit out),
  ) catch error.Error { status: 504, .. } {
    // The library's words for a handler's 504 are about a write that may have been done.
    out.send(http.json(504, `{"error":"unavailable","message":"the request took too long"}`))
  }
}

fn make_lists(request: Request, wanted: [Which]) -> Lists {
  now = Clock.now()
  database.read(request, state => {
    stops = ranked_stops(state, now)
    Map.of(wanted, which => match which {
      :full => (which, pack(stops))
      :unattended => (which, pack(unattended(stops)))
    })
  })
}

fn pack(stops: [Stop]) -> Frozen<Packed> {
  Frozen.of(Packed(json.encode(Visits { visits: stops.map(stop => stop.view()) })))
}

fn unattended(stops: [Stop]) -> List<Stop> {
  claim result
    == stops.filter(stop => stop.plan.dispatch is :overdue | :booked_too_late | :unbooked)

  stops.filter(stop => stop.plan.dispatch.is_unattended)
}

data Stop { visit: Visit, summary: Summary, plan: Plan }

fn Stop.view(self) -> StopView {
  StopView { summary: format.Flat(@summary), plan: format.Flat(@plan) }
}

// Urgent visits come first, by their first loss, and then the rest, by when they're needed. Ties go
// by id.
spec fn goes_before(a: Stop, b: Stop) -> Bool {
  if a.visit.is_urgent != b.visit.is_urgent { return a.visit.is_urgent }

  wins_tie = a.summary.store < b.summary.store
  if a.visit.is_urgent {
    a.visit.first_loss_at is some(sooner)
      and b.visit.first_loss_at is some(later)
      and (sooner < later or (sooner == later and wins_tie))
  } else {
    a.visit.needed_by < b.visit.needed_by or (a.visit.needed_by == b.visit.needed_by and wins_tie)
  }
}

// Returns none if the store needs no visit.
fn stop_at(state: State, id: Str, store: Store, now: Moment) -> Stop? {
  claim result?.visit == visits.needed(backlog_of(state, id, store, now))
  claim if result is some(stop) {
    stop.summary.store == id and (stop.visit.first_loss_at is not none or not stop.visit.is_urgent)
  }

  claim if state.stores.row(id) == some(store) {
    (result is not none) == visits.is_on_visit_list(state, id, now)
  }

  // A closed store never takes a technician from one that's about to lose data.
  claim if store.settings.is_closed and result is some(stop) {
    not stop.visit.is_urgent and stop.visit.first_loss_at is none
  }

  projected = backlog_of(state, id, store, now)
  visit = try visits.needed(projected)
  Stop {
    visit,
    summary: summary(id, store, projected, now),
    plan: plan(state, id, store, projected, visit, now),
  }
}

fn ranked_stops(state: State, now: Moment) -> List<Stop> {
  // The list has each store that needs a visit, once, and no other.
  claim every id: Text {
    if state.stores.row(id) is some(store) and stop_at(state, id, store, now) is not none {
      any stop in result { stop.summary.store == id }
    }
  }

  claim every stop in result {
    state.stores.row(stop.summary.store) is some(store)
      and stop_at(state, stop.summary.store, store, now) == stop
  }

  claim result.all_distinct(stop => stop.summary.store)
  claim every j in 0..result.size {
    every i in 0..j { goes_before(result[i], result[j]) }
  }

  var stops = List<Stop>()
  for row in state.stores.all() {
    invariant every stop in stops {
      stop.visit.first_loss_at is not none or not stop.visit.is_urgent
    }

    invariant every j in 0..stops.size {
      every i in 0..j { stops[i].summary.store < stops[j].summary.store }
    }

    invariant every id: Text {
      if _rest.rows_left().has(id) {
        every stop in stops { stop.summary.store < id }
      }
    }

    invariant every id: Text {
      if not _rest.rows_left().has(id)
          and state.stores.row(id) is some(store)
          and stop_at(state, id, store, now) is not none {
        any stop in stops { stop.summary.store == id }
      }
    }

    invariant every stop in stops {
      state.stores.row(stop.summary.store) is some(store)
        and stop_at(state, stop.summary.store, store, now) == stop
    }

    if stop_at(state, row.key(), row.value(), now) is some(stop) { stops.push(stop) }
  }

  // The sort is stable, so ties stay in the order of their ids.
  stops.sort_by(stop => stop.visit.rank())
  stops
}

// Nothing calls this. `ranked_stops` claims that a store's place follows from its visit and its id.
pub fn bookings_change_no_stop(
  a: State,
  b: State,
  id: Str,
  store: Store,
  now: Moment,
) -> ProofOnly<Bool> {
  claim result

  (one, other) = (stop_at(a, id, store, now), stop_at(b, id, store, now))
  proof_only(
    not identical(a, State { ..b, bookings: a.bookings })
      or (one?.visit == other?.visit and one?.summary == other?.summary)
  )
}
