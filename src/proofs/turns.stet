// Why jobs that fit can always be put in an order that has each one in time.
part of schedule

// The bytes that have been sent once the job with this turn is complete. Turns count from the end,
// so a job that has none yet goes before all that have.
spec fn bytes_through_turn(jobs: [Job], turns: Map<Int, Int>, turn: Int) -> Int {
  jobs.sum(job => if (turns.get(job.number) else turn) >= turn { Int(job.bytes) } else { 0 })
}

spec fn has_timely_turn(
  job: Job,
  jobs: [Job],
  link: Link,
  late: Set<Int>,
  turns: Map<Int, Int>,
) -> Bool {
  turns.get(job.number) is some(turn)
    and turn >= 0
    and link.has_time(bytes_through_turn(jobs, turns, turn), limit_of(job, :on_time, late))
}

proof fn some_job_can_go_last(
  jobs: [Job],
  link: Link,
  late: Set<Int>,
  turns: Map<Int, Int>,
  turn: Int,
  unsent: Int,
) {
  require all_fit(jobs, link, :on_time, late), every _, taken in turns { taken < turn }
  require unsent == bytes_through_turn(jobs, turns, turn), 1 <= unsent <= Int.max_value()
  claim any job in jobs {
    not turns.has(job.number) and link.has_time(unsent, limit_of(job, :on_time, late))
  }

  if every job in jobs {
    turns.has(job.number) or not link.has_time(unsent, limit_of(job, :on_time, late))
  } {
    prove bytes_through_turn(jobs, turns, turn) <= load(jobs, link, :on_time, late, unsent - 1)
  }
}

proof fn counts_once(jobs: [Job], job: Job, amount: Int) {
  require jobs.all_distinct(each => each.number)
  claim jobs.sum(each => if each == job { amount } else { 0 })
    == if jobs.has(job) { amount } else { 0 }

  if jobs.size > 0 { counts_once(jobs[..jobs.size - 1], job, amount) }
}

proof fn takes_its_turn(
  jobs: [Job],
  earlier: Map<Int, Int>,
  turns: Map<Int, Int>,
  turn: Int,
  last: Job,
) {
  require jobs.all_distinct(job => job.number), jobs.has(last), not earlier.has(last.number)
  require every _, taken in earlier { taken < turn }
  require turns.get(last.number) is some(given) and given == turn
  require every number: Int {
    number == last.number or turns.get(number) == earlier.get(number)
  }

  claim bytes_through_turn(jobs, turns, turn + 1)
    == bytes_through_turn(jobs, earlier, turn) - last.bytes
  claim every taken in 0..=turn {
    bytes_through_turn(jobs, turns, taken) == bytes_through_turn(jobs, earlier, taken)
  }
}

spec fn are_timely_so_far(jobs: [Job], link: Link, late: Set<Int>, turns: Map<Int, Int>) -> Bool {
  every job in jobs {
    if turns.has(job.number) { has_timely_turn(job, jobs, link, late, turns) }
  }
}

spec fn Unplaced.size(self) -> Int { @punctual.size + @by_overwrite.size + @can_wait.size }

spec fn Unplaced.count_of(self, job: Job) -> Int {
  @punctual.count_of(job) + @by_overwrite.count_of(job) + @can_wait.items().count_of(job)
}

spec fn Unplaced.is_rest_of(self, jobs: [Job], turns: Map<Int, Int>) -> Bool {
  every job: Job {
    @count_of(job) == if jobs.has(job) and not turns.has(job.number) { 1 } else { 0 }
  }
}

spec fn Unplaced.is_without(self, earlier: Unplaced, last: Job) -> Bool {
  @size() == earlier.size() - 1 and every job: Job {
    @count_of(job) == earlier.count_of(job) - if job == last { 1 } else { 0 }
  }
}

spec fn Unplaced.is_sorted(self, late: Set<Int>) -> Bool {
  @punctual.sorted((a, b) => a.due() < b.due())
    and @by_overwrite.sorted((a, b) => a.last_chance() < b.last_chance())
    and (every job in @punctual { not late.has(job.number) })
    and (every job in @by_overwrite { late.has(job.number) })
    and every job in @can_wait.items() { late.has(job.number) }
}

spec fn Unplaced.can_all_wait(self, link: Link, unsent: Int) -> Bool {
  every job in @can_wait.items() { link.has_time(unsent, job.overwritten_at) }
}

spec fn Unplaced.has_one_to_go_last(self, link: Link, late: Set<Int>, unsent: Int) -> Bool {
  any job: Job {
    @count_of(job) > 0 and link.has_time(unsent, limit_of(job, :on_time, late))
  }
}

proof fn sizes_add_up(jobs: [Job], late: Set<Int>) {
  claim jobs.filter(job => late.has(job.number)).size
      + jobs.filter(job => not late.has(job.number)).size
    == jobs.size
}

proof fn splits_in_two(jobs: [Job], late: Set<Int>, one: Job) {
  require jobs.all_distinct(job => job.number)
  claim jobs.filter(job => late.has(job.number)).count_of(one)
      + jobs.filter(job => not late.has(job.number)).count_of(one)
    == if jobs.has(one) { 1 } else { 0 }
}

proof fn some_unplaced_job_can_go_last(
  unplaced: Unplaced,
  jobs: [Job],
  link: Link,
  late: Set<Int>,
  turns: Map<Int, Int>,
  turn: Int,
  unsent: Int,
) {
  require all_fit(jobs, link, :on_time, late), every _, taken in turns { taken < turn }
  require unsent == bytes_through_turn(jobs, turns, turn), unsent <= Int.max_value()
  require unplaced.is_rest_of(jobs, turns), unplaced.size() > 0
  claim unplaced.has_one_to_go_last(link, late, unsent)

  some_job_can_go_last(jobs, link, late, turns, turn, unsent)
}

proof fn leaves_the_rest(
  rest: Unplaced,
  unplaced: Unplaced,
  jobs: [Job],
  earlier: Map<Int, Int>,
  turns: Map<Int, Int>,
  last: Job,
) {
  require jobs.all_distinct(job => job.number),
    rest.is_rest_of(jobs, earlier),
    unplaced.is_without(rest, last)
  require every number: Int {
    turns.has(number) == (number == last.number or earlier.has(number))
  }

  claim jobs.has(last) and not earlier.has(last.number) and unplaced.is_rest_of(jobs, turns)
}
