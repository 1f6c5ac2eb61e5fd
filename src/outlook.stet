// The routes that show projections.
import error
import format
import json { Json }
import server/http { Request, Staff }
import server/verbs { Verbs }
import ./access { Viewer }
import ./backlog { Backlog, Forecast }
import ./ledger { Number, Range }
import ./state { database, Kind, State, Store }
import ./visits { Visit }

pub fn add_routes(edit router: http.Router<Text>) {
  router.read("GET /stores/:id/backlog", show_backlog)
  router.read("GET /stores/:id/sending-order", show_order)
  router.read("GET /visits", list_visits)
}

fn backlog_of(state: State, id: Str, store: Store, now: Moment) -> Backlog {
  // The order has exactly the owed batches that are still on the disk.
  claim if state.is_valid() and state.stores.row(id) == some(store) {
    every number: Int {
      (any each in result.order { each.job.number == number })
        == (store.ledger.owes(number) and number >= store.oldest_on_disk())
    }
  }

  backlog.project(store, state.rows_of(id), now)
}

const end_of_year_9999 = 253_402_300_799

// A large, slow disk may not fill until after the last date that can be written, which is as good
// as never.
fn time_or_never(seconds: Int?) -> Moment? {
  time = try seconds
  if time > end_of_year_9999 { none } else { Moment.from_seconds(time) }
}

data UnreportedView { estimated_bytes: Int, deadline: Moment, overwritten_at: Moment? }
UnreportedView is Json { writes_null = true }

type Cause = silent | link_down | link_too_slow
data VisitView { cause: Cause, needed_by: Moment, first_loss_at: Moment?, is_urgent: Bool }
VisitView is Json { writes_null = true }

fn visit_view(visit: Visit, store: Store, projected: Backlog) -> VisitView {
  cause: Cause = if projected.is_silent or store.reading is none {
    :silent
  } else if store.reading?.link_bytes_per_second == 0 {
    :link_down
  } else {
    :link_too_slow
  }

  VisitView {
    cause,
    needed_by: Moment.from_seconds(visit.needed_by),
    first_loss_at: time_or_never(visit.first_loss_at),
    is_urgent: visit.is_urgent,
  }
}

data Summary {
  store: Text,
  name: Text,
  as_of: Moment,
  is_estimated: Bool,
  is_silent: Bool,
  last_report_at: Moment?,
  owed_batches: Int,
  waiting_batches: Int,
  waiting_bytes: Int,
  overdue_batches: Int,
  will_be_late_batches: Int,
  will_be_overwritten_batches: Int,
  clears_at: Moment?,
  unreported: UnreportedView?,
  visit: VisitView?,
}

Summary is Json { writes_null = true }

fn summary(id: Str, store: Store, projected: Backlog, now: Moment) -> Summary {
  order = projected.order
  Summary {
    store: id,
    name: store.settings.name,
    as_of: now,
    is_estimated: projected.is_estimated,
    is_silent: projected.is_silent,
    last_report_at: store.reading?.taken_at,
    owed_batches: store.ledger.owed_count(),
    waiting_batches: order.size,
    waiting_bytes: order.sum(each => Int(each.job.bytes)),
    overdue_batches: order.count(each => each.job.deadline < now.seconds()),
    will_be_late_batches: order.count(each => each.will_be_late),
    will_be_overwritten_batches: order.count(each => each.will_be_overwritten),
    clears_at: time_or_never(order.last()?.arrives_at),
    unreported: projected.unreported.map(records => UnreportedView {
      estimated_bytes: records.bytes,
      deadline: Moment.from_seconds(records.deadline),
      overwritten_at: time_or_never(records.overwritten_at),
    }),
    visit: visits.needed(projected).map(visit => visit_view(visit, store, projected)),
  }
}

// The batches that are still owed, but that the store no longer has.
fn overwritten(store: Store) -> List<Range> {
  newest_gone = Number.of(store.oldest_on_disk() - 1) else return []
  store.ledger.missing()
    .filter(range => range.first <= newest_gone)
    .map(range => Range { first: range.first, last: min(range.last, newest_gone) })
}

data BacklogView is Json { summary: format.Flat<Summary>, overwritten: List<Range> }

fn show_backlog(viewer: Viewer, request: Request) -> BacklogView {
  (id, now) = (viewer.store_id, Clock.now())
  database.read(request, state => {
    store = error.found(state.stores.get(id))
    projected = backlog_of(state, id, store, now)
    BacklogView {
      summary: format.Flat(summary(id, store, projected, now)),
      overwritten: overwritten(store),
    }
  })
}

data Entry {
  number: Int,
  kind: Kind?,
  bytes: Int,
  is_estimated: Bool,
  deadline: Moment,
  overwritten_at: Moment?,
  arrives_at: Moment?,
  will_be_late: Bool,
  will_be_overwritten: Bool,
}

Entry is Json { writes_null = true }

fn entry(forecast: Forecast) -> Entry {
  job = forecast.job
  Entry {
    number: job.number,
    kind: if job.is_estimated { none } else { job.kind },
    bytes: job.bytes,
    is_estimated: job.is_estimated,
    deadline: Moment.from_seconds(job.deadline),
    overwritten_at: time_or_never(job.overwritten_at),
    arrives_at: time_or_never(forecast.arrives_at),
    will_be_late: forecast.will_be_late,
    will_be_overwritten: forecast.will_be_overwritten,
  }
}

// The order changes with every receipt, so it has no later pages. A caller asks for its head.
type HeadSize = Int where 1 <= it <= 100_000
data Head is http.Query { limit: HeadSize = 1_000 }

data Order is Json {
  store: Text,
  as_of: Moment,
  is_estimated: Bool,
  waiting_batches: Int,
  batches: List<Entry>,
}

fn show_order(viewer: Viewer, request: Request, head: Head) -> Order {
  (id, now) = (viewer.store_id, Clock.now())
  database.read(request, state => {
    projected = backlog_of(state, id, error.found(state.stores.get(id)), now)
    Order {
      store: id,
      as_of: now,
      is_estimated: projected.is_estimated,
      waiting_batches: projected.order.size,
      batches: projected.order.first_items(head.limit).map(entry),
    }
  })
}

data Visits is Json { visits: List<Summary> }

fn list_visits(_: Staff<Text>, request: Request) -> Visits {
  now = Clock.now()
  database.read(request, state => {
    var ranked = List<((Int, Int), Summary)>()
    for row in state.stores.all() {
      (id, store) = (row.key(), row.value())
      projected = backlog_of(state, id, store, now)
      visit = visits.needed(projected) else continue
      ranked.push((visit.rank(), summary(id, store, projected, now)))
    }

    ranked.sort_by(pair => pair.0)  // The sort is stable, so ties stay in the order of their ids.
    Visits { visits: ranked.map(pair => pair.1) }
  })
}
