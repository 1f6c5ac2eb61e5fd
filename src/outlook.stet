// The routes that show one store's projection: its backlog, its sending order and its cost.
import error
import format
import json { Json }
import server/http { Request, Staff }
import server/verbs { Verbs }
import ./access { Viewer }
import ./backlog { backlog_of, has_gone_quiet, Backlog, Forecast }
import ./cost { Cost }
import ./numbers { covers, are_apart, Number, Range }
import ./state { database, Kind, State, Store, StoreId }
import ./visits { Visit }

pub fn add_routes(edit router: http.Router<Text>) {
  // Writing a million overwritten ranges takes nearly all of the default CPU time.
  router.with(
    http.Options { cpu: 10s },
    group => group.read("GET /stores/:id/backlog", show_backlog),
  )
  router.read("GET /stores/:id/sending-order", show_order)
  router.read("GET /stores/:id/cost", show_cost)
}

const end_of_year_9999 = 253_402_300_799

// A large, slow disk may not fill until after the last date that can be written, which is as good
// as never.
fn time_or_never(seconds: Int?) -> Moment? {
  claim (result is none) == not (seconds is some(time) and time <= end_of_year_9999)
  claim if result is some(shown) and seconds is some(time) and time >= 0 { shown.seconds() == time }

  time = try seconds
  if time > end_of_year_9999 { none } else { Moment.from_seconds(time) }
}

pub data UnreportedView { estimated_bytes: Int, deadline: Moment, overwritten_at: Moment? }
UnreportedView is Json { writes_null = true }

pub type Cause = silent | link_down | link_too_slow
pub data VisitView { cause: Cause, needed_by: Moment, first_loss_at: Moment?, is_urgent: Bool }
VisitView is Json { writes_null = true }

fn visit_view(visit: Visit, store: Store, projected: Backlog) -> VisitView {
  cause: Cause = if projected.is_silent or store.reading is none {
    :silent
  } else if store.reading?.link_bytes_per_second == 0 {
    :link_down
  } else {
    :link_too_slow
  }

  VisitView {
    cause,
    needed_by: Moment.from_seconds(visit.needed_by),
    first_loss_at: time_or_never(visit.first_loss_at),
    is_urgent: visit.is_urgent,
  }
}

pub data Summary {
  store: Text,
  name: Text,
  as_of: Moment,
  is_estimated: Bool,
  is_silent: Bool,
  last_report_at: Moment?,
  owed_batches: Int,
  waiting_batches: Int,
  waiting_bytes: Int,
  overdue_batches: Int,
  will_be_late_batches: Int,
  will_be_overwritten_batches: Int,
  clears_at: Moment?,
  unreported: UnreportedView?,
  visit: VisitView?,
}

Summary is Json { writes_null = true }

pub fn summary(id: Str, store: Store, projected: Backlog, now: Moment) -> Summary {
  claim result.store == id
  claim result.is_estimated == projected.is_estimated and result.is_silent == projected.is_silent
  claim (result.will_be_late_batches > 0) == any each in projected.order { each.will_be_late }
  claim (result.will_be_overwritten_batches > 0)
    == any each in projected.order { each.will_be_overwritten }
  claim match visits.needed(projected) {
    none => result.visit is none
    some(visit) => result.visit is some(shown)
      and shown.is_urgent == visit.is_urgent
      and shown.needed_by == Moment.from_seconds(visit.needed_by)
      and shown.first_loss_at == time_or_never(visit.first_loss_at)
  }

  order = projected.order
  Summary {
    store: id,
    name: store.settings.name,
    as_of: now,
    is_estimated: projected.is_estimated,
    is_silent: projected.is_silent,
    last_report_at: store.reading?.taken_at,
    owed_batches: store.ledger.owed_count(),
    waiting_batches: order.size,
    waiting_bytes: order.sum(each => Int(each.job.bytes)),
    overdue_batches: order.count(each => each.job.deadline < now.seconds()),
    will_be_late_batches: order.count(each => each.will_be_late),
    will_be_overwritten_batches: order.count(each => each.will_be_overwritten),
    clears_at: time_or_never(order.last()?.arrives_at),
    unreported: projected.unreported.map(records => UnreportedView {
      estimated_bytes: records.bytes,
      deadline: Moment.from_seconds(records.deadline),
      overwritten_at: time_or_never(records.overwritten_at),
    }),
    visit: visits.needed(projected).map(visit => visit_view(visit, store, projected)),
  }
}

// The batches that are still owed, but that the store no longer has.
fn overwritten(store: Store) -> List<Range> {
  claim every number: Int {
    covers(result, number) == (store.ledger.owes(number) and number < store.oldest_on_disk())
  }

  claim are_apart(result)

  newest_gone = Number.of(store.oldest_on_disk() - 1) else return []
  store.ledger.missing()
    .filter(range => range.first <= newest_gone)
    .map(range => Range { first: range.first, last: min(range.last, newest_gone) })
}

pub data BacklogView is Json { summary: format.Flat<Summary>, overwritten: List<Range> }

fn show_backlog(viewer: Viewer, request: Request) -> BacklogView {
  now = Clock.now()
  database.read(request, state => backlog_view(state, viewer.store_id, now))
}

pub fn backlog_view(state: State, id: Str, now: Moment) -> BacklogView {
  claim if state.stores.row(id) is some(known) and has_gone_quiet(known, now) {
    succeeds and result.summary.value.is_estimated
  }

  store = error.found(state.stores.get(id))
  BacklogView {
    summary: format.Flat(summary(id, store, backlog_of(state, id, store, now), now)),
    overwritten: overwritten(store),
  }
}

pub data Entry {
  number: Int,
  kind: Kind?,
  bytes: Int,
  is_estimated: Bool,
  deadline: Moment,
  overwritten_at: Moment?,
  arrives_at: Moment?,
  will_be_late: Bool,
  will_be_overwritten: Bool,
}

Entry is Json { writes_null = true }

fn entry(forecast: Forecast) -> Entry {
  job = forecast.job
  Entry {
    number: job.number,
    kind: if job.is_estimated { none } else { job.kind },
    bytes: job.bytes,
    is_estimated: job.is_estimated,
    deadline: Moment.from_seconds(job.deadline),
    overwritten_at: time_or_never(job.overwritten_at),
    arrives_at: time_or_never(forecast.arrives_at),
    will_be_late: forecast.will_be_late,
    will_be_overwritten: forecast.will_be_overwritten,
  }
}

// The order changes with every receipt, so it has no later pages. A caller asks for its head.
pub type HeadSize = Int where 1 <= it <= 100_000
data Head is http.Query { limit: HeadSize = 1_000 }

pub data Order is Json {
  store: Text,
  as_of: Moment,
  is_estimated: Bool,
  waiting_batches: Int,
  batches: List<Entry>,
}

fn show_order(viewer: Viewer, request: Request, head: Head) -> Order {
  now = Clock.now()
  database.read(request, state => order_view(state, viewer.store_id, head.limit, now))
}

pub fn order_view(state: State, id: Str, limit: HeadSize, now: Moment) -> Order {
  claim if state.stores.row(id) is some(known) and has_gone_quiet(known, now) {
    succeeds and result.is_estimated
  }

  projected = backlog_of(state, id, error.found(state.stores.get(id)), now)
  Order {
    store: id,
    as_of: now,
    is_estimated: projected.is_estimated,
    waiting_batches: projected.order.size,
    batches: projected.order.first_items(limit).map(entry),
  }
}

const max_wait = 30 * 24h

data Wait is http.Query { until: Moment }

fn show_cost(_: Staff<Text>, request: Request, id: StoreId, wait: Wait) -> Cost {
  now = Clock.now()
  if wait.until - now > max_wait { fail error.bad_request("until is over 30 days ahead") }

  database.read(request, state => {
    cost.of_waiting(backlog_of(state, id, error.found(state.stores.get(id)), now), wait.until, now)
  })
}
