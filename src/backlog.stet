// Projects what will become of the batches that a store owes. Nothing here is stored, so deadlines
// run whether or not the store reports. Times are whole seconds since 1970.
import ./older_data
import ./room
import ./schedule { Job, Link }
import ./state { are_in_order, Batch, Kind, State, Store }

// What becomes of a job if the store follows the sending order.
pub data Forecast { job: Job, arrives_at: Int?, will_be_late: Bool, will_be_overwritten: Bool }

// Records that have piled up since the store was last heard from, and have no numbers yet. They
// grow by `speed` bytes a second.
pub data Unreported { bytes: Int, speed: Int, deadline: Int, overwritten_at: Int? }

pub data Backlog {
  is_silent: Bool,
  is_estimated: Bool,
  link: Link,
  order: List<Forecast>,
  unreported: Unreported?,
}

// The rows of a store's batches, in the order of their numbers.
pub type Rows = [(Int, Batch)]

spec fn is_waiting(store: Store, number: Int) -> Bool {
  number >= store.oldest_on_disk() and not store.ledger.is_received(number)
}

spec fn write_rate(store: Store) -> Int {
  if store.reading is some(reading) and not store.settings.is_closed {
    reading.write_bytes_per_second
  } else {
    0
  }
}

pub spec fn has_speed_to_spare(store: Store) -> Bool {
  store.reading is some(reading) and reading.link_bytes_per_second > write_rate(store)
}

spec fn is_job_for(store: Store, row: (Int, Batch), job: Job) -> Bool {
  windows = store.settings.deliver_within_seconds
  back_at = store.clearing_since else store.heard_at()
  wanted = if has_speed_to_spare(store) and job.deadline < back_at.seconds() {
    back_at.seconds() + 3_600
  } else {
    job.deadline
  }

  job.number == row.0 and job.wanted_by == wanted and match row.1 {
    :listed(details) => not job.is_estimated
      and job.kind == details.kind
      and job.bytes == details.bytes
      and job.deadline
        == details.created_at.seconds() + match details.kind {
          :payment => windows.payment
          :stock => windows.stock
          :sales => windows.sales
        }
    :unlisted_after_registration(made_after)
      | :unlisted_after_report(made_after) => job.is_estimated
        and job.kind == :payment
        and job.bytes == store.typical_bytes
        and job.deadline - min(windows.payment, min(windows.stock, windows.sales))
          == if row.1 is :unlisted_after_registration(_)
              and store.trading_since is some(since)
              and since < made_after
              and made_after == store.registered_at {
                since.seconds()
              } else {
                made_after.seconds()
              }
  }
}

// What a batch is known to take up on the disk, beyond the store's free space.
spec fn bytes_on_disk(store: Store, row: (Int, Batch)) -> Int {
  if row.0 < room.free_until(store) { return 0 }
  if row.0 >= store.oldest_on_disk() and row.1 is :listed(details) { details.bytes } else { 0 }
}

spec fn older_bytes(store: Store, rows: Rows, number: Int) -> Int {
  rows.sum(row => if row.0 < number { bytes_on_disk(store, row) } else { 0 })
}

// Whether, by this time, the store will have written more than its free space and these bytes.
spec fn has_written_past(store: Store, bytes: Int, time: Int) -> Bool {
  store.reading is some(reading)
    and write_rate(store) * (time - reading.taken_at.seconds()) > reading.free_bytes + bytes
}

// Whether this is the last second before that happens, or none if it never does.
spec fn is_time_of_overwriting(store: Store, bytes: Int, time: Int?) -> Bool {
  last = time else return write_rate(store) == 0
  not has_written_past(store, bytes, last) and has_written_past(store, bytes, last + 1)
}

pub spec fn arrives_by(each: Forecast, limit: Int) -> Bool {
  each.arrives_at is some(arrival) and arrival <= limit
}

// Whether this is the true forecast for a job that's complete once the link has carried `sent`.
spec fn is_forecast_after(each: Forecast, link: Link, sent: Int) -> Bool {
  is_arrival = match each.arrives_at {
    none => link.speed == 0
    some(arrival) =>
      link.speed * (arrival - 1 - link.now) < sent <= link.speed * (arrival - link.now)
  }

  is_arrival
    and each.will_be_late == not arrives_by(each, each.job.deadline)
    and each.will_be_overwritten
      == (each.job.overwritten_at is some(limit) and not arrives_by(each, limit))
}

pub spec fn has_gone_quiet(store: Store, now: Moment) -> Bool {
  now - store.heard_at() > store.settings.silent_after_seconds * 1s
}

pub fn backlog_of(state: State, id: Str, store: Store, now: Moment) -> Backlog {
  // The order has exactly the owed batches that are still on the disk.
  claim if state.is_valid() and state.stores.row(id) == some(store) {
    every number: Int {
      (any each in result.order { each.job.number == number })
        == (store.ledger.owes(number) and number >= store.oldest_on_disk())
    }
  }

  // Time runs on, however long ago the store reported.
  claim result.link.now == now.seconds() and result.is_silent == has_gone_quiet(store, now)

  project(store, state.rows_of(id, store.oldest_on_disk()), now)
}

pub fn project(store: Store, rows: Rows, now: Moment) -> Backlog {
  proved require are_in_order(rows)
  claim result.is_silent == has_gone_quiet(store, now)
  claim result.is_estimated
    == (result.is_silent
      or store.reading is none
      or any each in result.order { each.job.is_estimated })

  // No hope is put in a silent store's connection.
  claim if result.is_silent {
    every each in result.order { each.will_be_late }
  }

  // A store that's trading isn't taken to have stopped just because it has gone quiet.
  claim if result.is_silent and not store.settings.is_closed { result.unreported is not none }

  // Nothing on a closed store's disk is in danger.
  claim if store.settings.is_closed {
    every each in result.order {
      each.job.overwritten_at is none and not each.will_be_overwritten
    }
  }

  // However long the silence, no waiting batch is left out, and its deadline stays where it was.
  claim every row in rows {
    if is_waiting(store, row.0) {
      any each in result.order { is_job_for(store, row, each.job) }
    }
  }

  claim every each in result.order { is_waiting(store, each.job.number) }
  claim every each in result.order {
    any row in rows { is_job_for(store, row, each.job) }
  }

  claim result.order.all_distinct(each => each.job.number)

  claim if result.link.speed > 0 {
    schedule.is_unbeaten(result.order.map(each => each.job), result.link)
  }

  // From now on, the backlog gets what new records leave of the link.
  claim result.link.now == now.seconds()
  claim result.link.speed
    == if not result.is_silent and store.reading is some(reading) {
      max(reading.link_bytes_per_second - write_rate(store), 0)
    } else {
      0
    }

  // Each batch arrives once the link has carried it and those ahead of it, and is shown as late or
  // overwritten exactly if that's too late.
  claim every at, each in result.order {
    is_forecast_after(each, result.link, result.order[..at + 1].sum(ahead => ahead.job.bytes))
  }

  claim every each in result.order {
    is_time_of_overwriting(
      store,
      older_bytes(store, rows, each.job.number),
      each.job.overwritten_at,
    )
  }

  // A batch that's shown as safe is never written over before it has arrived.
  claim every each in result.order {
    every time: Int {
      if not each.will_be_overwritten
          and has_written_past(store, older_bytes(store, rows, each.job.number), time) {
        arrives_by(each, time - 1)
      }
    }
  }

  claim (result.unreported is not none)
    == (not store.settings.is_closed
      and (result.is_silent
        or (store.reading is some(reading)
          and reading.write_bytes_per_second > reading.link_bytes_per_second)))

  claim if result.unreported is some(records) {
    records.deadline
        == store.heard_at().seconds() + store.settings.deliver_within_seconds.shortest()
      and is_time_of_overwriting(
        store,
        rows.sum(row => bytes_on_disk(store, row)),
        records.overwritten_at,
      )
  }

  // They pile up as fast as they're written, less what a link that's known to work can send.
  claim if result.unreported is some(records) {
    records.speed
      == write_rate(store)
        - if not result.is_silent and store.reading is some(reading) {
          reading.link_bytes_per_second
        } else {
          0
        }
  }

  is_silent = store.is_silent(now)
  link = Link { now: now.seconds(), speed: if is_silent { 0 } else { store.spare_speed() } }
  (jobs, listed_bytes) = jobs_of(store, rows)
  Backlog {
    is_silent,
    is_estimated: is_silent or store.reading is none or jobs.any(job => job.is_estimated),
    link,
    order: forecast(schedule.sending_order(jobs, link), link),
    unreported: unreported(store, listed_bytes, now),
  }
}

// Returns the owed batches that are still on the disk, and the known bytes beyond the free space.
fn jobs_of(store: Store, rows: Rows) -> (List<Job>, Int) {
  proved require are_in_order(rows)
  claim every row in rows {
    if is_waiting(store, row.0) {
      any job in result.0 { is_job_for(store, row, job) }
    }
  }

  claim every job in result.0 { is_waiting(store, job.number) }

  claim every job in result.0 {
    any row in rows { is_job_for(store, row, job) }
  }

  claim every job in result.0 {
    is_time_of_overwriting(store, older_bytes(store, rows, job.number), job.overwritten_at)
  }

  claim result.0.all_distinct(job => job.number)
  claim result.1 == rows.sum(row => bytes_on_disk(store, row))

  free_until = room.free_until(store)
  var jobs = List<Job>(), listed_bytes = 0
  for at, (number, batch) in rows {
    invariant listed_bytes == rows[..at].sum(row => bytes_on_disk(store, row))
    invariant every job in jobs { at > 0 and job.number <= rows[at - 1].0 }

    proof older_rows_come_first(store, rows, at)
    if number < store.oldest_on_disk() { continue }
    if not store.ledger.is_received(number) {
      jobs.push(job_of(store, number, batch, overwritten_at(store, listed_bytes)))
    }

    // A guessed size isn't relied on to put off the overwriting of later batches.
    if number >= free_until and batch is :listed(details) { listed_bytes += details.bytes }
  }

  (jobs, listed_bytes)
}

proof fn older_rows_come_first(store: Store, rows: Rows, at: Int) {
  require are_in_order(rows), 0 <= at < rows.size
  claim older_bytes(store, rows, rows[at].0) == rows[..at].sum(row => bytes_on_disk(store, row))
}

// An unlisted batch is taken to be of the most important kind, and due as soon as any can be.
fn job_of(store: Store, number: Int, batch: Batch, overwritten_at: Int?) -> Job {
  claim is_job_for(store, (number, batch), result)

  windows = store.settings.deliver_within_seconds
  (kind, bytes, deadline) = match older_data.upgraded_batch(store, batch) {
    :listed(details) =>
      (details.kind, details.bytes, details.created_at.seconds() + windows.for_kind(details.kind))
    :unlisted_after_registration(_) =>
      (Kind.payment, store.typical_bytes, guessed_date(store).seconds() + windows.shortest())
    :unlisted_after_report(taken_at) =>
      (Kind.payment, store.typical_bytes, taken_at.seconds() + windows.shortest())
  }

  Job {
    number,
    kind,
    bytes,
    deadline,
    wanted_by: wanted_by(deadline, store.catching_up_since()),
    overwritten_at,
    is_estimated: batch is not :listed(_),
  }
}

// A batch that no report came before is dated from the registration, unless reports have since
// shown that the store was trading earlier.
fn guessed_date(store: Store) -> Moment {
  min(store.registered_at, store.trading_since else store.registered_at)
}

const catch_up_seconds = 3_600

// A connection that has come back gets an hour for what was already late, which is sooner than a
// technician would help. The hour doesn't run from now, or a batch could stay unconfirmed for ever.
fn wanted_by(deadline: Int, catching_up_since: Moment?) -> Int {
  since = (catching_up_since else return deadline).seconds()
  if deadline < since { since + catch_up_seconds } else { deadline }
}

// The disk is a ring, so new records reach a batch once they've used the free space and overwritten
// the older batches.
fn overwritten_at(store: Store, older: Int) -> Int? {
  claim if older >= 0 { is_time_of_overwriting(store, older, result) }

  reading = try store.reading
  if store.write_speed() == 0 { return none }
  reading.taken_at.seconds() + (reading.free_bytes + older) / store.write_speed()
}

// Returns none if the store is keeping up with its new records.
fn unreported(store: Store, listed_bytes: Int, now: Moment) -> Unreported? {
  if store.settings.is_closed { return none }

  is_silent = store.is_silent(now)
  written: Int = store.reading?.write_bytes_per_second else 0
  sent: Int = if is_silent { 0 } else { store.reading?.link_bytes_per_second else 0 }
  if not is_silent and written <= sent { return none }

  since = store.heard_at().seconds()
  Unreported {
    bytes: (written - sent) * max(now.seconds() - since, 0),  // A store's clock may be ahead.
    speed: written - sent,
    deadline: since + store.settings.deliver_within_seconds.shortest(),
    overwritten_at: overwritten_at(store, listed_bytes),
  }
}

// Whether the link has time, before `limit`, for the job at this place and all those ahead of it.
spec fn has_time(order: [Job], at: Int, link: Link, limit: Int) -> Bool {
  link.speed > 0
    and order.first_items(at + 1).sum(job => Int(job.bytes)) <= link.speed * (limit - link.now)
}

fn forecast(order: [Job], link: Link) -> List<Forecast> {
  claim result.size == order.size and result.map(each => each.job) == order
  claim every at, each in result {
    each.job == order[at]
      and each.will_be_late == not has_time(order, at, link, each.job.deadline)
      and each.will_be_overwritten
        == (each.job.overwritten_at is some(limit) and not has_time(order, at, link, limit))
  }

  claim every at, each in result {
    is_forecast_after(each, link, result[..at + 1].sum(ahead => ahead.job.bytes))
  }

  var forecasts = List<Forecast>(), sent = 0
  for job in order {
    sent += job.bytes
    forecasts.push(Forecast {
      job,
      arrives_at: link.arrival(sent),
      will_be_late: not link.delivers(sent, job.deadline),
      will_be_overwritten: job.overwritten_at is some(limit) and not link.delivers(sent, limit),
    })
  }

  forecasts
}
