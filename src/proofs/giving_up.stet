// Why the jobs that `given_up` keeps all fit, and no other does. Time is measured here by `sent`,
// the bytes that the link has carried, and `missed` has the numbers of the jobs that are given up.
part of schedule

// A job's bytes, if they have to be among the first `sent` for it to arrive by this time.
spec fn need(job: Job, link: Link, by: Int?, sent: Int) -> Int {
  if link.has_time(sent + 1, by) { 0 } else { job.bytes }
}

spec fn limit_of(job: Job, aim: Aim, missed: Set<Int>) -> Int? {
  if missed.has(job.number) { job.fallback(aim) } else { job.goal(aim) }
}

spec fn load(jobs: [Job], link: Link, aim: Aim, missed: Set<Int>, sent: Int) -> Int {
  jobs.sum(job => need(job, link, limit_of(job, aim, missed), sent))
}

spec fn load_at_fallbacks(jobs: [Job], link: Link, aim: Aim, sent: Int) -> Int {
  jobs.sum(job => need(job, link, job.fallback(aim), sent))
}

spec fn all_fit(jobs: [Job], link: Link, aim: Aim, missed: Set<Int>) -> Bool {
  every sent: Int {
    if sent >= 0 { load(jobs, link, aim, missed, sent) <= sent }
  }
}

spec fn fallbacks_fit(jobs: [Job], link: Link, aim: Aim) -> Bool {
  every sent: Int {
    if sent >= 0 { load_at_fallbacks(jobs, link, aim, sent) <= sent }
  }
}

// Whether the jobs would no longer fit if this one had to meet its goal after all.
spec fn is_crowded_out(job: Job, jobs: [Job], link: Link, aim: Aim, missed: Set<Int>) -> Bool {
  any sent: Int {
    0
      <= sent
      < load(jobs, link, aim, missed, sent)
        + need(job, link, job.goal(aim), sent)
        - need(job, link, job.fallback(aim), sent)
  }
}

proof fn saved_jobs_fit(jobs: [Job], link: Link, lost: Set<Int>) {
  require all_fit(jobs, link, :saved, lost)
  claim fallbacks_fit(jobs.filter(job => not lost.has(job.number)), link, :on_time)

  prove every sent: Int {
    load_at_fallbacks(jobs.filter(job => not lost.has(job.number)), link, :on_time, sent)
      == load(jobs, link, :saved, lost, sent)
  }
}

// The timetable only has the jobs that are at risk, with their limits as cutoffs.
spec fn reserved(at_risk: [AtRisk], missed: Set<Int>, sent: Int) -> Int {
  at_risk.sum(
    each => share(
      each.job.bytes,
      if missed.has(each.job.number) { each.fallback } else { some(each.goal) },
      sent,
    )
  )
}

spec fn reserved_at_fallbacks(at_risk: [AtRisk], sent: Int) -> Int {
  at_risk.sum(each => share(each.job.bytes, each.fallback, sent))
}

spec fn reserved_so_far(at_risk: [AtRisk], tried: Int, missed: Set<Int>, sent: Int) -> Int {
  if not 0 <= tried <= at_risk.size { return 0 }
  reserved(at_risk[..tried], missed, sent) + reserved_at_fallbacks(at_risk[tried..], sent)
}

spec fn bytes_at_risk(at_risk: [AtRisk]) -> Int { at_risk.sum(each => Int(each.job.bytes)) }

// What moving a job from its fallback to its goal adds to the reservations.
spec fn cost_of_goal(each: AtRisk, sent: Int) -> Int {
  share(each.job.bytes, each.goal, sent) - share(each.job.bytes, each.fallback, sent)
}

spec fn overflows(each: AtRisk, timetable: Timetable, total: Int) -> Bool {
  any sent: Int {
    0 <= sent < total and timetable.reserved_by(sent) + cost_of_goal(each, sent) > sent
  }
}

spec fn has_no_room(each: AtRisk, at_risk: [AtRisk], missed: Set<Int>) -> Bool {
  any sent: Int {
    0 <= sent < bytes_at_risk(at_risk)
      and reserved(at_risk, missed, sent) + cost_of_goal(each, sent) > sent
  }
}

proof fn more_reservations_make_no_room(earlier: Timetable, later: Timetable, total: Int) {
  require every sent: Int { earlier.reserved_by(sent) <= later.reserved_by(sent) }
  claim every each: AtRisk {
    if overflows(each, earlier, total) { overflows(each, later, total) }
  }
}

proof fn reserves_next(
  at_risk: [AtRisk],
  at: Int,
  missed: Set<Int>,
  now_missed: Set<Int>,
  sent: Int,
) {
  require 0 <= at < at_risk.size
  require every each in at_risk[..at] {
    now_missed.has(each.job.number) == missed.has(each.job.number)
  }

  claim reserved_so_far(at_risk, at + 1, now_missed, sent)
    == reserved_so_far(at_risk, at, missed, sent)
      + if now_missed.has(at_risk[at].job.number) { 0 } else { cost_of_goal(at_risk[at], sent) }
  claim reserved_so_far(at_risk, at + 1, now_missed, sent) <= bytes_at_risk(at_risk)

  prove reserved(at_risk[..at], now_missed, sent) == reserved(at_risk[..at], missed, sent)
}

spec fn is_cutoff(cutoff: Int?, link: Link, backlog: Int, by: Int?) -> Bool {
  bytes = cutoff else return link.has_time(backlog, by)
  by is some(time) and link.capacity(time) < backlog and bytes == max(link.capacity(time), 0)
}

spec fn has_cutoffs(each: AtRisk, link: Link, aim: Aim, backlog: Int) -> Bool {
  is_cutoff(each.goal, link, backlog, each.job.goal(aim))
    and is_cutoff(each.fallback, link, backlog, each.job.fallback(aim))
    and 0 <= each.goal <= (each.fallback else each.goal)
}

// Reservations equal the jobs' load until the whole backlog has been sent, and are never more.
spec fn matches(reservations: Int, jobs_load: Int, sent: Int, backlog: Int) -> Bool {
  sent < 0 or reservations == jobs_load or (sent >= backlog and reservations < jobs_load)
}

spec fn stands_for(at_risk: [AtRisk], jobs: [Job], link: Link, aim: Aim, backlog: Int) -> Bool {
  bytes_at_risk(at_risk) <= bytes_of(jobs)
    and (every sent: Int {
      matches(
        reserved_at_fallbacks(at_risk, sent),
        load_at_fallbacks(jobs, link, aim, sent),
        sent,
        backlog,
      )
    })
    and every missed: Set<Int> {
      every sent: Int {
        matches(reserved(at_risk, missed, sent), load(jobs, link, aim, missed, sent), sent, backlog)
      }
    }
}

proof fn safe_job_needs_no_reservation(
  at_risk: [AtRisk],
  jobs: [Job],
  job: Job,
  link: Link,
  aim: Aim,
  backlog: Int,
) {
  require stands_for(at_risk, jobs, link, aim, backlog)
  claim if link.has_time(backlog, job.goal(aim)) {
    stands_for(at_risk, jobs + [job], link, aim, backlog)
  }
}

proof fn reservation_stands_for_job(
  at_risk: [AtRisk],
  jobs: [Job],
  each: AtRisk,
  link: Link,
  aim: Aim,
  backlog: Int,
) {
  require stands_for(at_risk, jobs, link, aim, backlog), has_cutoffs(each, link, aim, backlog)
  claim stands_for(at_risk + [each], jobs + [each.job], link, aim, backlog)
}

proof fn order_of_reservations_is_ignored(
  sorted: [AtRisk],
  at_risk: [AtRisk],
  jobs: [Job],
  link: Link,
  aim: Aim,
  backlog: Int,
) {
  require stands_for(at_risk, jobs, link, aim, backlog), is_permutation(sorted, at_risk)
  claim stands_for(sorted, jobs, link, aim, backlog)
}
