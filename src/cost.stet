// The harm that's done by some time if nobody visits a store.
import json { Json }
import ./backlog { Backlog, Forecast }
import ./schedule { Job }
import ./state { Kind }

pub data Harm is Json { payment: Int, stock: Int, sales: Int, unlisted: Int, unreported_bytes: Int }
pub data Cost is Json { until: Moment, is_estimated: Bool, late: Harm, overwritten: Harm }

spec fn is_late_by(each: Forecast, until: Moment) -> Bool {
  each.will_be_late and each.job.deadline < until.seconds()
}

spec fn is_lost_by(each: Forecast, until: Moment) -> Bool {
  each.will_be_overwritten and each.job.overwritten_at is some(loss) and loss < until.seconds()
}

// An unlisted batch is sent as a payment, but isn't counted as one.
spec fn is_listed_as(each: Forecast, kind: Kind) -> Bool {
  not each.job.is_estimated and each.job.kind == kind
}

spec fn bytes_between(speed: Int, since: Int?, until: Moment) -> Int {
  if since is some(time) and time < until.seconds() { speed * (until.seconds() - time) } else { 0 }
}

// A time that has passed counts as now.
pub fn of_waiting(projected: Backlog, asked: Moment, now: Moment) -> Cost {
  spec order = projected.order
  spec by = max(asked, now)
  claim result.until == by and result.is_estimated == projected.is_estimated
  claim result.late.payment
      == order.count(each => is_late_by(each, by) and is_listed_as(each, :payment))
    and result.late.stock
      == order.count(each => is_late_by(each, by) and is_listed_as(each, :stock))
    and result.late.sales
      == order.count(each => is_late_by(each, by) and is_listed_as(each, :sales))
    and result.late.unlisted == order.count(each => is_late_by(each, by) and each.job.is_estimated)
  claim result.overwritten.payment
      == order.count(each => is_lost_by(each, by) and is_listed_as(each, :payment))
    and result.overwritten.stock
      == order.count(each => is_lost_by(each, by) and is_listed_as(each, :stock))
    and result.overwritten.sales
      == order.count(each => is_lost_by(each, by) and is_listed_as(each, :sales))
    and result.overwritten.unlisted
      == order.count(each => is_lost_by(each, by) and each.job.is_estimated)
  claim match projected.unreported {
    none => result.late.unreported_bytes == 0 and result.overwritten.unreported_bytes == 0
    some(records) => result.late.unreported_bytes
        == bytes_between(records.speed, records.deadline, by)
      and result.overwritten.unreported_bytes
        == bytes_between(records.speed, records.overwritten_at, by)
  }

  until = max(asked, now)
  second = until.seconds()
  none_yet = Harm { payment: 0, stock: 0, sales: 0, unlisted: 0, unreported_bytes: 0 }
  var late = none_yet, overwritten = none_yet
  for each in projected.order {
    if each.will_be_late and each.job.deadline < second { late.add(each.job) }
    if each.will_be_overwritten and each.job.overwritten_at is some(loss) and loss < second {
      overwritten.add(each.job)
    }
  }

  if projected.unreported is some(records) {
    late.unreported_bytes = records.speed * max(second - records.deadline, 0)
    if records.overwritten_at is some(loss) {
      overwritten.unreported_bytes = records.speed * max(second - loss, 0)
    }
  }

  Cost { until, is_estimated: projected.is_estimated, late, overwritten }
}

fn Harm.add(edit self, job: Job) {
  match job.kind {
    _ if job.is_estimated => @unlisted += 1
    :payment => @payment += 1
    :stock => @stock += 1
    :sales => @sales += 1
  }
}
