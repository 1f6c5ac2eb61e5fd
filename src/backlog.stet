// Projects what will become of the batches that a store owes. Nothing here is stored, so deadlines
// run whether or not the store reports. Times are whole seconds since 1970.
import ./schedule { Job, Link }
import ./state { Batch, Kind, Store }

// What becomes of a job if the store follows the sending order.
pub data Forecast { job: Job, arrives_at: Int?, will_be_late: Bool, will_be_overwritten: Bool }

// Records that have piled up since the store was last heard from, and have no numbers yet.
pub data Unreported { bytes: Int, deadline: Int, overwritten_at: Int? }

pub data Backlog {
  is_silent: Bool,
  is_estimated: Bool,
  link: Link,
  order: List<Forecast>,
  unreported: Unreported?,
}

// The rows of a store's batches, in the order of their numbers.
pub type Rows = [(Int, Batch)]

spec fn is_waiting(store: Store, number: Int) -> Bool {
  number >= store.oldest_on_disk() and not store.ledger.is_received(number)
}

spec fn is_job_for(store: Store, row: (Int, Batch), job: Job) -> Bool {
  windows = store.settings.deliver_within_seconds
  job.number == row.0 and match row.1 {
    :listed(details) => job.bytes == details.bytes
      and job.deadline
        == details.created_at.seconds() + match details.kind {
          :payment => windows.payment
          :stock => windows.stock
          :sales => windows.sales
        }
    :unlisted(made_after) => job.is_estimated
      and job.deadline
        == made_after.seconds() + min(windows.payment, min(windows.stock, windows.sales))
  }
}

pub fn project(store: Store, rows: Rows, now: Moment) -> Backlog {
  claim result.is_silent == (now - store.heard_at() > store.settings.silent_after_seconds * 1s)
  claim if result.is_silent { result.is_estimated }

  // No hope is put in a silent store's connection.
  claim if result.is_silent {
    every each in result.order { each.will_be_late }
  }

  // A store that's trading isn't taken to have stopped just because it has gone quiet.
  claim if result.is_silent and not store.settings.is_closed { result.unreported is not none }

  // However long the silence, no waiting batch is left out, and its deadline stays where it was.
  claim every row in rows {
    if is_waiting(store, row.0) {
      any each in result.order { is_job_for(store, row, each.job) }
    }
  }

  claim every each in result.order { is_waiting(store, each.job.number) }

  is_silent = store.is_silent(now)
  link = Link { now: now.seconds(), speed: if is_silent { 0 } else { store.spare_speed() } }
  (jobs, listed_bytes) = jobs_of(store, rows)
  Backlog {
    is_silent,
    is_estimated: is_silent or store.reading is none or jobs.any(job => job.is_estimated),
    link,
    order: forecast(schedule.sending_order(jobs, link), link),
    unreported: unreported(store, listed_bytes, now),
  }
}

// Returns the owed batches that are still on the disk, and the bytes that are known to be there.
fn jobs_of(store: Store, rows: Rows) -> (List<Job>, Int) {
  claim every row in rows {
    if is_waiting(store, row.0) {
      any job in result.0 { is_job_for(store, row, job) }
    }
  }

  claim every job in result.0 { is_waiting(store, job.number) }

  var jobs = List<Job>(), listed_bytes = 0
  for (number, batch) in rows {
    if number < store.oldest_on_disk() { continue }
    if not store.ledger.is_received(number) {
      jobs.push(job_of(store, number, batch, overwritten_at(store, listed_bytes)))
    }

    // A guessed size isn't relied on to put off the overwriting of later batches.
    if batch is :listed(details) { listed_bytes += details.bytes }
  }

  (jobs, listed_bytes)
}

// An unlisted batch is taken to be of the most important kind, and due as soon as any can be.
fn job_of(store: Store, number: Int, batch: Batch, overwritten_at: Int?) -> Job {
  claim is_job_for(store, (number, batch), result)

  windows = store.settings.deliver_within_seconds
  (kind, bytes, deadline) = match batch {
    :listed(details) =>
      (details.kind, details.bytes, details.created_at.seconds() + windows.for_kind(details.kind))
    :unlisted(made_after) =>
      (Kind.payment, store.typical_bytes, made_after.seconds() + windows.shortest())
  }

  Job {
    number,
    kind,
    bytes,
    deadline,
    wanted_by: wanted_by(deadline, store.clearing_since),
    overwritten_at,
    is_estimated: batch is :unlisted(_),
  }
}

const catch_up_seconds = 3_600

// A connection that has come back gets an hour for what was already late, which is sooner than a
// technician would help. The hour doesn't run from now, or a batch could stay unconfirmed for ever.
fn wanted_by(deadline: Int, clearing_since: Moment?) -> Int {
  since = (clearing_since else return deadline).seconds()
  if deadline < since { since + catch_up_seconds } else { deadline }
}

// The disk is a ring, so new records reach a batch once they've used the free space and overwritten
// the older batches.
fn overwritten_at(store: Store, older_bytes: Int) -> Int? {
  reading = try store.reading
  if reading.write_bytes_per_second == 0 { return none }
  reading.taken_at.seconds() + (reading.free_bytes + older_bytes) / reading.write_bytes_per_second
}

// Returns none if the store is keeping up with its new records.
fn unreported(store: Store, listed_bytes: Int, now: Moment) -> Unreported? {
  if store.settings.is_closed { return none }

  is_silent = store.is_silent(now)
  written: Int = store.reading?.write_bytes_per_second else 0
  sent: Int = if is_silent { 0 } else { store.reading?.link_bytes_per_second else 0 }
  if not is_silent and written <= sent { return none }

  since = store.heard_at().seconds()
  Unreported {
    bytes: (written - sent) * max(now.seconds() - since, 0),  // A store's clock may be ahead.
    deadline: since + store.settings.deliver_within_seconds.shortest(),
    overwritten_at: overwritten_at(store, listed_bytes),
  }
}

// Whether the link has time, before `limit`, for the job at this place and all those ahead of it.
spec fn has_time(order: [Job], at: Int, link: Link, limit: Int) -> Bool {
  link.speed > 0
    and order.first_items(at + 1).sum(job => Int(job.bytes)) <= link.speed * (limit - link.now)
}

fn forecast(order: [Job], link: Link) -> List<Forecast> {
  claim result.size == order.size
  claim every at, each in result {
    each.job == order[at]
      and each.will_be_late == not has_time(order, at, link, each.job.deadline)
      and each.will_be_overwritten
        == (each.job.overwritten_at is some(limit) and not has_time(order, at, link, limit))
  }

  var forecasts = List<Forecast>(), sent = 0
  for job in order {
    sent += job.bytes
    forecasts.push(Forecast {
      job,
      arrives_at: link.arrival(sent),
      will_be_late: not link.delivers(sent, job.deadline),
      will_be_overwritten: job.overwritten_at is some(limit) and not link.delivers(sent, limit),
    })
  }

  forecasts
}
