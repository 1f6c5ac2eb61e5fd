// Decides which stores need a technician, and in what order. Times are whole seconds since 1970.
import ./backlog { arrives_by, backlog_of, Backlog, Forecast }
import ./state { Ending, Slot, State, Store }

// Overwriting can't be undone, so a store that's this close to it comes before any that's only
// late.
const urgent_within = 86_400

pub data Visit {
  needed_by: Int,  // when the first harm is done, which may be in the past
  first_loss_at: Int?,
  is_urgent: Bool,
}

fn is_stuck(forecast: Forecast) -> Bool {
  forecast.will_be_overwritten
    or not (forecast.arrives_at is some(arrival) and arrival <= forecast.job.wanted_by)
}

// Whether records will be overwritten at this time.
spec fn is_loss_at(projected: Backlog, time: Int) -> Bool {
  (projected.unreported is some(records) and records.overwritten_at == time)
    or any each in projected.order { each.will_be_overwritten and each.job.overwritten_at == time }
}

// Whether this is the deadline of records that the store can't deliver by itself.
spec fn is_missed_deadline(projected: Backlog, time: Int) -> Bool {
  projected.unreported?.deadline == time or any each in projected.order {
    each.job.deadline == time
      and (each.will_be_overwritten or not arrives_by(each, each.job.wanted_by))
  }
}

// Returns none if the store can deliver everything by itself.
pub fn needed(projected: Backlog) -> Visit? {
  claim (result is none)
    == (projected.unreported is none and every each in projected.order {
      not each.will_be_overwritten
        and each.arrives_at is some(arrival)
        and arrival <= each.job.wanted_by
    })

  // A technician who comes on time is never too late to save a batch from being overwritten.
  claim every each in projected.order {
    if each.will_be_overwritten and each.job.overwritten_at is some(loss) {
      result is some(visit)
        and visit.needed_by <= loss
        and (visit.is_urgent or loss - projected.link.now > 86_400)
    }
  }

  // Its times are those of the first loss and the first harm, and it's urgent only for a real loss.
  claim if result is some(visit) {
    (is_loss_at(projected, visit.needed_by) or is_missed_deadline(projected, visit.needed_by))
      and match visit.first_loss_at {
        none => not visit.is_urgent
        some(loss) =>
          is_loss_at(projected, loss) and visit.is_urgent == (loss - projected.link.now <= 86_400)
      }
  }

  claim every time: Int {
    if is_loss_at(projected, time) {
      result is some(visit)
        and visit.first_loss_at is some(first)
        and visit.needed_by <= first <= time
    }
  }

  claim every time: Int {
    if is_missed_deadline(projected, time) { result is some(visit) and visit.needed_by <= time }
  }

  var first_lateness: Int? = projected.unreported?.deadline, first_loss: Int? = none
  if projected.unreported is some(records) { first_loss = records.overwritten_at }
  for each in projected.order {
    // Each time found so far is that of a real harm.
    invariant if first_lateness is some(time) { is_missed_deadline(projected, time) }
    invariant if first_loss is some(time) { is_loss_at(projected, time) }

    if is_stuck(each) { first_lateness = earlier(first_lateness, each.job.deadline) }
    if each.will_be_overwritten and each.job.overwritten_at is some(loss) {
      first_loss = earlier(first_loss, loss)
    }
  }

  Visit {
    needed_by: earlier(first_loss, try first_lateness),
    first_loss_at: first_loss,
    is_urgent: first_loss is some(loss) and loss <= projected.link.now + urgent_within,
  }
}

pub proof fn no_loss_comes_before_the_first(projected: Backlog, visit: Visit) {
  require needed(projected) == visit
  claim every each in projected.order {
    if each.will_be_overwritten and each.job.overwritten_at is some(loss) {
      visit.first_loss_at is some(first) and first <= loss
    }
  }

  claim if projected.unreported is some(records) and records.overwritten_at is some(loss) {
    visit.first_loss_at is some(first) and first <= loss
  }

  prove every each in projected.order {
    if each.will_be_overwritten and each.job.overwritten_at is some(loss) {
      is_loss_at(projected, loss)
    }
  }

  prove if projected.unreported is some(records) and records.overwritten_at is some(loss) {
    is_loss_at(projected, loss)
  }
}

fn earlier(so_far: Int?, time: Int) -> Int { min(so_far else time, time) }

pub fn is_on_visit_list(state: State, id: Str, now: Moment) -> Bool {
  state.stores.get(id) is some(store) and needed(backlog_of(state, id, store, now)) is not none
}

// Visits are made in rising order of this: urgent ones by when they lose data, and then the rest by
// when they're needed.
pub fn Visit.rank(self) -> (Int, Int) {
  if @is_urgent and @first_loss_at is some(loss) { (0, loss) } else { (1, @needed_by) }
}

pub table Dispatch | is_unattended: Bool {
  overdue          | true
  booked_too_late  | true
  booked           | false
  awaiting_report  | false
  unbooked         | true
}

// `open` is the store's open booking, and `last` is how its last booking ended.
pub fn Visit.dispatch(self, store: Store, open: Slot?, last: Ending?, now: Moment) -> Dispatch {
  claim (result is :overdue) == (open is some(slot) and slot.leaves_at < now)
  claim (result is :booked_too_late)
    == (open is some(slot)
      and now <= slot.leaves_at
      and now < slot.arrives_at
      and @first_loss_at is some(loss)
      and loss < slot.arrives_at.seconds())
  claim (result is :awaiting_report | :unbooked) == (open is none)
  claim (result is :awaiting_report)
    == (open is none
      and last is some(ending)
      and ending.outcome is :fixed
      and now - ending.ended_at <= store.settings.silent_after_seconds * 1s
      and not (store.reading is some(reading) and reading.taken_at > ending.ended_at))

  if open is some(slot) {
    if now > slot.leaves_at { return :overdue }

    misses_loss = @first_loss_at is some(loss) and slot.arrives_at.seconds() > loss
    return if slot.arrives_at > now and misses_loss { :booked_too_late } else { :booked }
  }

  ending = last else return :unbooked
  is_recent = now - ending.ended_at <= store.settings.silent_after_seconds * 1s
  has_reported = store.reading is some(reading) and reading.taken_at > ending.ended_at
  if ending.outcome is :fixed and is_recent and not has_reported {
    :awaiting_report
  } else {
    :unbooked
  }
}
