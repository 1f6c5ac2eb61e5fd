import random

fn job(
  number: Int,
  kind: Kind,
  bytes: BatchBytes,
  wanted_by: Int,
  overwritten_at: Int? = none,
) -> Job {
  Job { number, kind, bytes, deadline: wanted_by, wanted_by, overwritten_at }
}

// The link sends a byte a second, from time 0.
fn order_of(jobs: [Job], speed: Speed = 1) -> List<Int> {
  sending_order(jobs, Link { now: 0, speed }).map(each => each.number)
}

test "what's due first goes first, and a payment wins a tie" {
  jobs = [
    job(1, :sales, 1, 90),
    job(2, :payment, 1, 90),
    job(3, :stock, 1, 50),
    job(4, :sales, 1, 99, 20),
  ]
  expect order_of(jobs) == [4, 3, 2, 1]
  expect order_of(jobs, speed: 0) == [4, 3, 2, 1]
  expect order_of([]).is_empty()
}

test "a batch that's already late goes as early as it can without making another late" {
  jobs = [job(1, :payment, 10, -5), job(2, :stock, 10, 15), job(3, :sales, 10, 1_000)]
  expect order_of(jobs) == [2, 1, 3]
}

test "a batch is let run late to save another from being overwritten" {
  expect order_of([job(1, :payment, 10, 10), job(2, :sales, 10, 1_000, 15)]) == [2, 1]
}

test "when one has to be late or lost, it isn't the payment" {
  expect order_of([job(1, :sales, 10, 10), job(2, :payment, 10, 15)]) == [2, 1]
  expect order_of([job(1, :sales, 10, 99, 10), job(2, :payment, 10, 99, 15)]) == [2, 1]
}

test "a clash between two payments doesn't cost a sales batch" {
  expect order_of([job(1, :payment, 10, 10), job(2, :payment, 10, 10), job(3, :sales, 1, 15)])
    == [1, 3, 2]
  jobs = [job(1, :payment, 10, 99, 10), job(2, :payment, 10, 99, 10), job(3, :sales, 1, 99, 15)]
  expect order_of(jobs) == [1, 3, 2]
}

// Tries every order, and returns whether one has each job arrive by its limit.
fn is_possible(waiting: [(Int, Int?)], speed: Int, sent: Int) -> Bool {
  if waiting.is_empty() { return true }
  for i, (bytes, limit) in waiting {
    if limit is some(seconds) and sent + bytes > speed * seconds { continue }
    var rest = copy waiting
    _ = rest.remove(i)
    if is_possible(rest, speed, sent + bytes) { return true }
  }

  false
}

fn meets_limits(order: [(Int, Int?)], speed: Int) -> Bool {
  var sent = 0
  for (bytes, limit) in order {
    sent += bytes
    if limit is some(seconds) and sent > speed * seconds { return false }
  }

  true
}

fn loss_limits(jobs: [Job]) -> List<(Int, Int?)> {
  jobs.map(each => (Int(each.bytes), each.overwritten_at))
}

fn both_limits(jobs: [Job]) -> List<(Int, Int?)> {
  jobs.map(each => (Int(each.bytes), some(min(each.wanted_by, each.overwritten_at else 1_000))))
}

test "no other order does better, in 20,000 small backlogs" {
  set_time_limit(120s)
  var rng = random.new(1), outcomes = Map<(Bool, Bool), Int>()
  for _ in 0..20_000 {
    speed = Speed(1 + rng.below(3))
    var jobs = List<Job>()
    for number in 0..1 + rng.below(6) {
      overwritten_at: Int? = if rng.below(4) == 0 { none } else { rng.below(20) - 1 }
      jobs.push(
        job(number, Kind.all[rng.below(3)], 1 + rng.below(6), rng.below(20) - 1, overwritten_at)
      )
    }

    order = sending_order(jobs, Link { now: 0, speed })
    can_save = is_possible(loss_limits(jobs), speed, 0)
    can_be_in_time = is_possible(both_limits(jobs), speed, 0)
    expect meets_limits(loss_limits(order), speed) == can_save
    expect meets_limits(both_limits(order), speed) == can_be_in_time
    outcomes.increment((can_save, can_be_in_time))
  }

  // Each kind of backlog came up often.
  expect outcomes.size == 3 and outcomes.values().all(count => count > 2_000)
}
