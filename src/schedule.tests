import random

fn job(
  number: Int,
  kind: Kind,
  bytes: BatchBytes,
  wanted_by: Int,
  overwritten_at: Int? = none,
) -> Job {
  Job { number, kind, bytes, deadline: wanted_by, wanted_by, overwritten_at }
}

// The link sends a byte a second, from time 0.
fn order_of(jobs: [Job], speed: Speed = 1) -> List<Int> {
  sending_order(jobs, Link { now: 0, speed }).map(each => each.number)
}

test "what's due first goes first, and a payment wins a tie" {
  jobs = [
    job(1, :sales, 1, 90),
    job(2, :payment, 1, 90),
    job(3, :stock, 1, 50),
    job(4, :sales, 1, 99, 20),
  ]
  expect order_of(jobs) == [4, 3, 2, 1]
  expect order_of(jobs, speed: 0) == [4, 3, 2, 1]
  expect order_of([]).is_empty()
}

test "a batch that's already late goes as early as it can without making another late" {
  jobs = [job(1, :payment, 10, -5), job(2, :stock, 10, 15), job(3, :sales, 10, 1_000)]
  expect order_of(jobs) == [2, 1, 3]
}

test "a batch is let run late to save another from being overwritten" {
  expect order_of([job(1, :payment, 10, 10), job(2, :sales, 10, 1_000, 15)]) == [2, 1]
}

test "when one has to be late or lost, it isn't the payment" {
  expect order_of([job(1, :sales, 10, 10), job(2, :payment, 10, 15)]) == [2, 1]
  expect order_of([job(1, :sales, 10, 99, 10), job(2, :payment, 10, 99, 15)]) == [2, 1]
}

test "a clash between two payments doesn't cost a sales batch" {
  expect order_of([job(1, :payment, 10, 10), job(2, :payment, 10, 10), job(3, :sales, 1, 15)])
    == [1, 3, 2]
  jobs = [job(1, :payment, 10, 99, 10), job(2, :payment, 10, 99, 10), job(3, :sales, 1, 99, 15)]
  expect order_of(jobs) == [1, 3, 2]
}

// Tries every order, and returns whether one has each job arrive by its limit.
fn is_possible(waiting: [(Int, Int?)], speed: Int, sent: Int) -> Bool {
  if waiting.is_empty() { return true }
  for i, (bytes, limit) in waiting {
    if limit is some(seconds) and sent + bytes > speed * seconds { continue }
    var rest = copy waiting
    _ = rest.remove(i)
    if is_possible(rest, speed, sent + bytes) { return true }
  }

  false
}

fn meets_limits(order: [(Int, Int?)], speed: Int) -> Bool {
  var sent = 0
  for (bytes, limit) in order {
    sent += bytes
    if limit is some(seconds) and sent > speed * seconds { return false }
  }

  true
}

fn loss_limits(jobs: [Job]) -> List<(Int, Int?)> {
  jobs.map(each => (Int(each.bytes), each.overwritten_at))
}

fn both_limits(jobs: [Job]) -> List<(Int, Int?)> {
  jobs.map(each => (Int(each.bytes), some(min(each.wanted_by, each.overwritten_at else 1_000))))
}

// Up to `most` jobs, whose limits are close enough together that they often clash or tie.
fn draw_jobs(edit rng: random.Rng, most: Int) -> List<Job> {
  var jobs = List<Job>()
  span = 3 * most + 2
  for number in 0..1 + rng.below(most) {
    overwritten_at: Int? = if rng.below(4) == 0 { none } else { rng.below(span) - 1 }
    jobs.push(
      job(number, Kind.all[rng.below(3)], 1 + rng.below(6), rng.below(span) - 1, overwritten_at)
    )
  }

  jobs
}

test "no other order does better, in 20,000 small backlogs" {
  set_time_limit(120s)
  var rng = random.new(1), outcomes = Map<(Bool, Bool), Int>()
  for _ in 0..20_000 {
    speed = Speed(1 + rng.below(3))
    jobs = draw_jobs(edit rng, 6)
    order = sending_order(jobs, Link { now: 0, speed })
    can_save = is_possible(loss_limits(jobs), speed, 0)
    can_be_in_time = is_possible(both_limits(jobs), speed, 0)
    expect meets_limits(loss_limits(order), speed) == can_save
    expect meets_limits(both_limits(order), speed) == can_be_in_time
    outcomes.increment((can_save, can_be_in_time))
  }

  // Each kind of backlog came up often.
  expect outcomes.size == 3 and outcomes.values().all(count => count > 2_000)
}

// What becomes of a job in some order. One that's lost doesn't count as on time.
data Fate { job: Job, is_saved: Bool, is_on_time: Bool }

fn fates(jobs: [Job], speed: Speed) -> List<Fate> {
  var all = List<Fate>(), sent = 0
  for each in sending_order(jobs, Link { now: 0, speed }) {
    sent += each.bytes
    is_saved = not (each.overwritten_at is some(seconds) and sent > speed * seconds)
    all.push(Fate { job: each, is_saved, is_on_time: is_saved and sent <= speed * each.wanted_by })
  }

  all
}

// Says whether some order has each of these sizes arrive by its limit.
type Search = fn([(Int, Int?)], Int) -> Bool

fn by_every_order(waiting: [(Int, Int?)], speed: Int) -> Bool { is_possible(waiting, speed, 0) }

// If any order meets all the limits, then so does the order of the limits.
fn by_earliest_limit(waiting: [(Int, Int?)], speed: Int) -> Bool {
  meets_limits(waiting.sorted_by(pair => pair.1 else Int.max_value()), speed)
}

// No order saves a lost job along with the saved ones, even by giving up the less important kinds.
// Returns how many were lost.
fn check_losses(jobs: [Job], speed: Speed, can_meet: Search) -> Int {
  all = fates(jobs, speed)
  lost = all.filter(fate => not fate.is_saved).map(fate => fate.job)
  for each in lost {
    var kept = all
      .filter(fate => fate.is_saved and Int(fate.job.kind) <= Int(each.kind))
      .map(fate => fate.job)
    kept.push(each)
    expect not can_meet(loss_limits(kept), speed)
  }

  lost.size
}

// No order has a saved, late job on time, unless it loses a saved job, or makes one late that's on
// time and at least as important. Returns how many were saved but late.
fn check_lateness(jobs: [Job], speed: Speed, can_meet: Search) -> Int {
  saved = fates(jobs, speed).filter(fate => fate.is_saved)
  late = saved.filter(fate => not fate.is_on_time).map(fate => fate.job)
  for each in late {
    var prompt: List<Job> = [each], rest = List<Job>()
    for fate in saved {
      if fate.is_on_time and Int(fate.job.kind) <= Int(each.kind) {
        prompt.push(fate.job)
      } else if fate.job != each {
        rest.push(fate.job)
      }
    }

    expect not can_meet(both_limits(prompt) + loss_limits(rest), speed)
  }

  late.size
}

test "no batch is lost for nothing, in small and large backlogs" {
  set_time_limit(120s)
  var rng = random.new(2), lost = 0
  for _ in 0..20_000 {
    lost += check_losses(draw_jobs(edit rng, 6), Speed(1 + rng.below(3)), by_every_order)
  }

  for _ in 0..1_000 {
    lost += check_losses(draw_jobs(edit rng, 100), Speed(1 + rng.below(3)), by_earliest_limit)
  }

  expect lost > 10_000
}

fn never_overwritten(jobs: [Job]) -> List<Job> {
  jobs.map(each => Job { ..each, overwritten_at: none })
}

test "no batch is late for nothing on a disk that isn't filling, in small and large backlogs" {
  set_time_limit(120s)
  var rng = random.new(3), late = 0
  for _ in 0..20_000 {
    jobs = never_overwritten(draw_jobs(edit rng, 6))
    late += check_lateness(jobs, Speed(1 + rng.below(3)), by_every_order)
  }

  for _ in 0..1_000 {
    jobs = never_overwritten(draw_jobs(edit rng, 100))
    late += check_lateness(jobs, Speed(1 + rng.below(3)), by_earliest_limit)
  }

  expect late > 10_000
}

test "no batch is late for nothing while others have to be saved, in small and large backlogs" {
  set_time_limit(120s)
  var rng = random.new(4), late = 0
  for _ in 0..20_000 {
    late += check_lateness(draw_jobs(edit rng, 6), Speed(1 + rng.below(3)), by_every_order)
  }

  for _ in 0..1_000 {
    late += check_lateness(draw_jobs(edit rng, 100), Speed(1 + rng.below(3)), by_earliest_limit)
  }

  expect late > 10_000
}

test "the fastest link, the oldest deadline and the roomiest disk don't overflow" {
  jobs = [
    job(1, :payment, 1_000_000_000, -2_000_000_000, 1_000_000_000_000_000),
    job(2, :sales, 1_000_000_000, 1, 1),
    job(3, :stock, 1, 1, -2_000_000_000),
  ]
  expect order_of(jobs, speed: 10_000_000_000) == [1, 2, 3]
}
