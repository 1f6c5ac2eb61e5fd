// Why the sending order keeps to its jobs' turns, and why no other order does better.
part of schedule

spec fn place_of(job: Job, lost: Set<Int>, turns: Map<Int, Int>) -> Int {
  if lost.has(job.number) { 1 } else { -(turns.get(job.number) else 0) }
}

spec fn keeps_limits(order: [Job], jobs: [Job], link: Link, aim: Aim, missed: Set<Int>) -> Bool {
  every job in jobs { arrives_by(order, job, link, limit_of(job, aim, missed)) }
}

proof fn turn_bounds_place(
  order: [Job],
  saved: [Job],
  lost: Set<Int>,
  turns: Map<Int, Int>,
  at: Int,
) {
  require is_permutation(order.filter(job => not lost.has(job.number)), saved), 0 <= at < order.size
  require order.sorted((a, b) => place_of(a, lost, turns) < place_of(b, lost, turns))
  claim if not lost.has(order[at].number)
      and turns.get(order[at].number) is some(turn)
      and turn >= 0 {
    bytes_of(order[..at + 1]) <= bytes_through_turn(saved, turns, turn)
  }

  if not lost.has(order[at].number) and turns.get(order[at].number) is some(turn) and turn >= 0 {
    prove every job in order[..at + 1] { place_of(job, lost, turns) <= -turn }
    prove bytes_of(order[..at + 1]) == saved_through_turn(order[..at + 1], lost, turns, turn)
    prove saved_through_turn(order, lost, turns, turn)
      == bytes_through_turn(order.filter(job => not lost.has(job.number)), turns, turn)
  }
}

spec fn saved_through_turn(jobs: [Job], lost: Set<Int>, turns: Map<Int, Int>, turn: Int) -> Int {
  jobs.sum(job => if not lost.has(job.number) and (turns.get(job.number) else turn) >= turn {
    Int(job.bytes)
  } else {
    0
  })
}

proof fn order_keeps_turns(
  order: [Job],
  saved: [Job],
  link: Link,
  lost: Set<Int>,
  late: Set<Int>,
  turns: Map<Int, Int>,
) {
  require is_permutation(order.filter(job => not lost.has(job.number)), saved)
  require order.sorted((a, b) => place_of(a, lost, turns) < place_of(b, lost, turns))
  require every job in saved { has_timely_turn(job, saved, link, late, turns) }
  claim keeps_limits(order, saved, link, :on_time, late)

  prove every at in 0..order.size {
    if saved.has(order[at]) {
      link.has_time(bytes_of(order[..at + 1]), limit_of(order[at], :on_time, late))
    }
  } by {
    turn_bounds_place(order, saved, lost, turns, at)
  }
}

// In any order, the jobs that are complete within the first `sent` bytes add up to no more.
proof fn early_jobs_fit(order: [Job], sent: Int, needed: fn(Job) -> Int) {
  require sent >= 0, every job in order { 0 <= needed(job) <= job.bytes }
  require every at in 0..order.size { needed(order[at]) == 0 or bytes_of(order[..at + 1]) <= sent }
  claim order.sum(needed) <= sent

  if order.size > 0 {
    earlier = order[..order.size - 1]
    early_jobs_fit(earlier, sent, needed)
  }
}

// What each job needs if `favored` has to meet its goal too, and those in `left_out` don't count.
spec fn need_beside(
  job: Job,
  favored: Job,
  left_out: Set<Int>,
  link: Link,
  aim: Aim,
  missed: Set<Int>,
  sent: Int,
) -> Int {
  if left_out.has(job.number) { return 0 }
  need(job, link, if job == favored { job.goal(aim) } else { limit_of(job, aim, missed) }, sent)
}

proof fn no_order_makes_room(
  favored: Job,
  other: [Job],
  left_out: Set<Int>,
  jobs: [Job],
  link: Link,
  aim: Aim,
  missed: Set<Int>,
) {
  require is_permutation(other.filter(job => not left_out.has(job.number)), jobs)
  require jobs.all_distinct(job => job.number), jobs.has(favored), missed.has(favored.number)
  require keeps_limits(other, jobs, link, aim, missed),
    arrives_by(other, favored, link, favored.goal(aim))
  claim not is_crowded_out(favored, jobs, link, aim, missed)

  prove every job in other { left_out.has(job.number) or jobs.has(job) }
  prove every job in jobs { not left_out.has(job.number) }
  prove every sent: Int {
    if sent >= 0 {
      load(jobs, link, aim, missed, sent)
          + need(favored, link, favored.goal(aim), sent)
          - need(favored, link, favored.fallback(aim), sent)
        <= sent
    }
  } by {
    extra = need(favored, link, favored.goal(aim), sent)
      - need(favored, link, favored.fallback(aim), sent)
    early_jobs_fit(other, sent, job => need_beside(job, favored, left_out, link, aim, missed, sent))
    total = other.sum(job => need_beside(job, favored, left_out, link, aim, missed, sent))
    prove total == other
      .filter(job => not left_out.has(job.number))
      .sum(job => need_beside(job, favored, left_out, link, aim, missed, sent))
    counts_once(jobs, favored, extra)
    prove jobs.sum(job => need_beside(job, favored, left_out, link, aim, missed, sent))
      == load(jobs, link, aim, missed, sent)
        + jobs.sum(job => if job == favored { extra } else { 0 })
  }
}

spec fn has_only_crowded_out(missed: Set<Int>, jobs: [Job], link: Link, aim: Aim) -> Bool {
  every job in jobs {
    if missed.has(job.number) { is_crowded_out(job, jobs, link, aim, missed) }
  }
}

proof fn due_is_both_limits(order: [Job], link: Link) {
  claim every job: Job {
    arrives_by(order, job, link, job.due()) == is_on_time(order, job, link)
  }
}

proof fn no_order_saves_more(order: [Job], other: [Job], jobs: [Job], link: Link, lost: Set<Int>) {
  require is_permutation(order, jobs),
    is_permutation(other, order),
    jobs.all_distinct(job => job.number)
  require has_only_crowded_out(lost, jobs, link, :saved),
    keeps_limits(order, jobs, link, :saved, lost)
  require saves_as_much(other, order, link)
  claim every job in jobs {
    if is_saved(other, job, link) { not lost.has(job.number) }
  }

  nobody = Set<Int>()
  prove every job in jobs {
    if is_saved(other, job, link) and lost.has(job.number) {
      not is_crowded_out(job, jobs, link, :saved, lost)
    }
  } by {
    no_order_makes_room(job, other, nobody, jobs, link, :saved, lost)
  }
}

proof fn no_order_beats(
  order: [Job],
  other: [Job],
  jobs: [Job],
  saved: [Job],
  link: Link,
  lost: Set<Int>,
  late: Set<Int>,
) {
  require is_permutation(order, jobs),
    is_permutation(other, order),
    jobs.all_distinct(job => job.number)
  require saved == jobs.filter(job => not lost.has(job.number))
  require has_only_crowded_out(lost, jobs, link, :saved),
    has_only_crowded_out(late, saved, link, :on_time)
  require keeps_limits(order, saved, link, :on_time, late)
  claim not beats(other, order, link)

  if saves_as_much(other, order, link) {
    due_is_both_limits(order, link)

    prove every job: Job {
      saved.has(job) == (jobs.has(job) and not lost.has(job.number))
    }

    prove every job in saved { is_saved(order, job, link) }
    no_order_saves_more(order, other, jobs, link, lost)
    prove saves_as_much(order, other, link)
    if is_as_punctual(other, order, link) {
      prove keeps_limits(other, saved, link, :on_time, late)
      prove is_permutation(other, jobs)
      permutation_filter(other, jobs, job => not lost.has(job.number))
      prove every job in saved {
        if is_on_time(other, job, link) and late.has(job.number) {
          not is_crowded_out(job, saved, link, :on_time, late)
        }
      } by {
        no_order_makes_room(job, other, lost, saved, link, :on_time, late)
      }
    }
  }
}

proof fn order_is_unbeaten(
  order: [Job],
  jobs: [Job],
  saved: [Job],
  link: Link,
  lost: Set<Int>,
  late: Set<Int>,
) {
  require is_permutation(order, jobs), jobs.all_distinct(job => job.number)
  require saved == jobs.filter(job => not lost.has(job.number))
  require has_only_crowded_out(lost, jobs, link, :saved),
    has_only_crowded_out(late, saved, link, :on_time)
  require keeps_limits(order, saved, link, :on_time, late)
  claim is_unbeaten(order, link)

  prove every other: List<Job> {
    if is_permutation(other, order) { not beats(other, order, link) }
  } by {
    no_order_beats(order, other, jobs, saved, link, lost, late)
  }
}
