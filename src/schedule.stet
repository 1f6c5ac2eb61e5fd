// The order in which a store should send its batches. Times here are whole seconds since 1970.
part proofs/giving_up, proofs/turns, proofs/best_order

import ./state { BatchBytes, Kind, Speed }
import ./timetable { share, Timetable }

// A batch that's waiting to be sent. No two of a store's jobs have the same number.
pub data Job {
  number: Int,
  kind: Kind,
  bytes: BatchBytes,
  deadline: Int,
  wanted_by: Int,        // the deadline, unless it was missed and there's time allowed to catch up
  overwritten_at: Int?,  // none if the disk isn't filling
  is_estimated: Bool = false,
}

// A job is in time if it arrives by this.
pub fn Job.due(self) -> Int { min(@wanted_by, @overwritten_at else @wanted_by) }

// What's wanted for a job. One that's on time is saved too.
type Aim = saved | on_time

// When a job has to arrive to achieve the aim, or none if any time will do.
fn Job.goal(self, aim: Aim) -> Int? {
  match aim {
    :saved => @overwritten_at
    :on_time => some(@due())
  }
}

// When it still has to arrive if that's given up.
fn Job.fallback(self, aim: Aim) -> Int? {
  match aim {
    :saved => none
    :on_time => @overwritten_at
  }
}

// A connection that starts on the backlog at `now`.
pub data Link { now: Int, speed: Speed }

// When this many bytes will have been sent, or none if they never will.
pub fn Link.arrival(self, bytes: Int) -> Int? {
  if @speed == 0 { none } else { @now + bytes.ceil_div(@speed) }
}

pub fn Link.delivers(self, bytes: Int, by: Int) -> Bool {
  claim result == (@speed > 0 and bytes <= @speed * (by - @now))

  @arrival(bytes) is some(arrival) and arrival <= by
}

spec fn Link.capacity(self, by: Int) -> Int { @speed * (by - @now) }

spec fn Link.has_time(self, bytes: Int, by: Int?) -> Bool {
  if by is some(time) { bytes <= @capacity(time) } else { true }
}

spec fn bytes_of(jobs: [Job]) -> Int { jobs.sum(job => Int(job.bytes)) }

spec fn arrives_by(order: [Job], job: Job, link: Link, by: Int?) -> Bool {
  every at in 0..order.size {
    if order[at] == job { link.has_time(bytes_of(order[..at + 1]), by) }
  }
}

spec fn is_saved(order: [Job], job: Job, link: Link) -> Bool {
  arrives_by(order, job, link, job.overwritten_at)
}

spec fn is_on_time(order: [Job], job: Job, link: Link) -> Bool {
  is_saved(order, job, link) and arrives_by(order, job, link, job.wanted_by)
}

spec fn saves_as_much(order: [Job], other: [Job], link: Link) -> Bool {
  every job in other {
    if is_saved(other, job, link) { is_saved(order, job, link) }
  }
}

spec fn is_as_punctual(order: [Job], other: [Job], link: Link) -> Bool {
  every job in other {
    if is_on_time(other, job, link) { is_on_time(order, job, link) }
  }
}

// One order beats another if it saves a further job and loses none. It also does if it saves the
// same jobs, and has a further one on time while making none late.
spec fn beats(order: [Job], other: [Job], link: Link) -> Bool {
  saves_as_much(order, other, link)
    and (not saves_as_much(other, order, link)
      or (is_as_punctual(order, other, link) and not is_as_punctual(other, order, link)))
}

pub spec fn is_unbeaten(order: [Job], link: Link) -> Bool {
  every other: List<Job> {
    if is_permutation(other, order) { not beats(other, order, link) }
  }
}

// If some order loses nothing, or has everything on time, so does one that's unbeaten.
pub proof fn unbeaten_order_avoids_needless_harm(order: [Job], other: List<Job>, link: Link) {
  require is_unbeaten(order, link), is_permutation(other, order), other.size <= 1 << 48
  claim if every job in order { is_saved(other, job, link) } {
    every job in order { is_saved(order, job, link) }
  }

  claim if every job in order { is_on_time(other, job, link) } {
    every job in order { is_on_time(order, job, link) }
  }
}

// A job is lost only if no order saves it along with the saved jobs that are less expendable. A
// saved job is late only if no order that saves the same jobs has it in time along with the
// punctual ones that are less expendable. Jobs that are lost come last.
pub fn sending_order(jobs: [Job], link: Link) -> List<Job> {
  proved require jobs.all_distinct(job => job.number)
  claim is_permutation(result, jobs)

  // No job is given up for nothing. With no speed, nothing arrives in any order.
  claim if link.speed > 0 { is_unbeaten(result, link) }

  var order = copy jobs
  order.sort_by(job => (job.due(), Int(job.kind), job.number))
  if link.speed == 0 { return order }

  lost = given_up(order, link, :saved)
  saved = order.filter(job => not lost.has(job.number))
  proof saved_jobs_fit(order, link, lost)
  late = given_up(saved, link, :on_time)
  turns = turns_from_last(saved, late, link)
  spec by_due = order

  // So the lookup below can't panic.
  prove every job in order { lost.has(job.number) or turns.has(job.number) }
  order.sort_by(job => if lost.has(job.number) { 1 } else { -turns[job.number] })
  proof permutation_filter(order, by_due, job => not lost.has(job.number))
  proof order_keeps_turns(order, saved, link, lost, late, turns)
  proof order_is_unbeaten(order, by_due, saved, link, lost, late)
  order
}

// The job to give up first has the highest: the least important kind, and then the most bytes.
fn Job.expendability(self) -> (Int, Int, Int) { (Int(@kind), @bytes, @number) }

fn is_more_expendable(a: Job, b: Job) -> Bool { a.expendability() > b.expendability() }

// A job that would miss its goal if it went last. Its goal and its fallback are cutoffs, in bytes.
data AtRisk { job: Job, goal: Int, fallback: Int? }

// Returns the numbers of the jobs that have to miss their goals, so that the rest can meet theirs.
// Those still have to arrive by their fallbacks, which are no sooner, and can all be met together.
fn given_up(jobs: [Job], link: Link, aim: Aim) -> Set<Int> {
  proved require link.speed > 0 and jobs.all_distinct(job => job.number)
  proved require fallbacks_fit(jobs, link, aim)
  claim all_fit(jobs, link, aim, result)
  claim has_only_crowded_out(result, jobs, link, aim)

  crowded_out(jobs_at_risk(jobs, link, aim))
}

// The least expendable comes first.
fn jobs_at_risk(jobs: [Job], link: Link, aim: Aim) -> List<AtRisk> {
  proved require link.speed > 0 and jobs.all_distinct(job => job.number)
  claim result.all_distinct(each => each.job.number)
  claim every each in result {
    jobs.has(each.job) and has_cutoffs(each, link, aim, bytes_of(jobs))
  }

  claim stands_for(result, jobs, link, aim, bytes_of(jobs))

  backlog = jobs.sum(job => Int(job.bytes))
  var at_risk = List<AtRisk>()
  for at, job in jobs {
    invariant at_risk.all_distinct(each => each.job.number)
    invariant every each in at_risk {
      jobs[..at].has(each.job) and has_cutoffs(each, link, aim, backlog)
    }

    // Leaving out the jobs that aren't at risk doesn't change what fits.
    invariant stands_for(at_risk, jobs[..at], link, aim, backlog)

    proof safe_job_needs_no_reservation(at_risk, jobs[..at], job, link, aim, backlog)
    goal = link.cutoff(backlog, job.goal(aim)) else continue
    each = AtRisk { job, goal, fallback: link.cutoff(backlog, job.fallback(aim)) }
    proof reservation_stands_for_job(at_risk, jobs[..at], each, link, aim, backlog)
    at_risk.push(each)
  }

  spec unsorted = at_risk
  at_risk.sort_by(each => each.job.expendability())
  proof order_of_reservations_is_ignored(at_risk, unsorted, jobs, link, aim, backlog)
  at_risk
}

// Each job is tried in turn, and is kept if it fits with those kept so far. None is dropped
// afterwards, so a job is only ever given up for ones that do arrive in time.
fn crowded_out(at_risk: [AtRisk]) -> Set<Int> {
  proved require at_risk.all_distinct(each => each.job.number)
  proved require every each in at_risk { 0 <= each.goal <= (each.fallback else each.goal) }
  proved require every sent: Int {
    if sent >= 0 { reserved_at_fallbacks(at_risk, sent) <= sent }
  }

  claim every sent: Int {
    if sent >= 0 { reserved(at_risk, result, sent) <= sent }
  }

  claim every each in at_risk {
    if result.has(each.job.number) { has_no_room(each, at_risk, result) }
  }

  claim every number in result {
    any each in at_risk { each.job.number == number }
  }

  var timetable =
    Timetable(at_risk.map(each => each.goal) + at_risk.filter_map(each => each.fallback))
  for at, each in at_risk {
    invariant every sent: Int {
      timetable.reserved_by(sent) == reserved_at_fallbacks(at_risk[..at], sent)
    }

    timetable.move(each.job.bytes, none, each.fallback)
  }

  var numbers = Set<Int>()
  for at, each in at_risk {
    invariant every i in at..at_risk.size { not numbers.has(at_risk[i].job.number) }
    invariant every sent: Int {
      timetable.reserved_by(sent) == reserved_so_far(at_risk, at, numbers, sent)
    }

    invariant every sent: Int {
      if sent >= 0 { timetable.reserved_by(sent) <= sent }
    }

    invariant every i in 0..at {
      if numbers.has(at_risk[i].job.number) {
        overflows(at_risk[i], timetable, bytes_at_risk(at_risk))
      }
    }

    spec earlier = timetable
    spec missed = numbers
    timetable.move(each.job.bytes, each.fallback, each.goal)
    if not timetable.fits() {
      prove every sent: Int { timetable.reserved_by(sent) <= bytes_at_risk(at_risk) } by {
        reserves_next(at_risk, at, missed, missed, sent)
      }

      timetable.move(each.job.bytes, each.goal, each.fallback)
      numbers.add(each.job.number)
    }

    prove every sent: Int {
      timetable.reserved_by(sent) == reserved_so_far(at_risk, at + 1, numbers, sent)
    } by {
      reserves_next(at_risk, at, missed, numbers, sent)
    }

    proof more_reservations_make_no_room(earlier, timetable, bytes_at_risk(at_risk))
  }

  prove every sent: Int {
    timetable.reserved_by(sent) == reserved(at_risk, numbers, sent)
  }

  numbers
}

// How many bytes of the backlog are sent by this time, or none if there's time for them all.
fn Link.cutoff(self, backlog: Int, by: Int?) -> Int? {
  claim if @speed > 0 { is_cutoff(result, self, backlog, by) }

  time = try by
  if @delivers(backlog, time) { none } else { @speed * max(time - @now, 0) }
}

// Given jobs that are sorted by when they're due, and can all be saved with only these ones late,
// returns how many are sent after each one, by its number.
//
// It chooses from the end, as Lawler's algorithm does: last is a job that can afford to wait for
// all the others. So a job that's late anyway goes as early as it can without making another late.
fn turns_from_last(jobs: [Job], late: Set<Int>, link: Link) -> Map<Int, Int> {
  proved require link.speed > 0 and jobs.all_distinct(job => job.number)
  proved require jobs.sorted((a, b) => a.due() < b.due()) and all_fit(jobs, link, :on_time, late)
  claim every job in jobs { has_timely_turn(job, jobs, link, late, result) }

  var turns = Map<Int, Int>(), unsent = jobs.sum(job => Int(job.bytes))
  var unplaced = Unplaced(jobs, late)
  for turn in 0..jobs.size {
    invariant unplaced.is_rest_of(jobs, turns) and unplaced.size() == jobs.size - turn
    invariant are_timely_so_far(jobs, link, late, turns)

    // The job that takes this turn is complete once all the unplaced ones have been sent.
    invariant unsent == bytes_through_turn(jobs, turns, turn)

    proof some_unplaced_job_can_go_last(unplaced, jobs, link, late, turns, turn, unsent)
    spec (rest, earlier) = (unplaced, turns)
    next = unplaced.take_last(unsent, link, proof_only(late))
    prove next is not none  // So the panic below can't be reached.
    last = next else panic("the jobs can all be saved, with only the late ones late")
    turns[last.number] = turn
    proof leaves_the_rest(rest, unplaced, jobs, earlier, turns, last)
    proof takes_its_turn(jobs, earlier, turns, turn, last)
    unsent -= last.bytes
  }

  turns
}

// The jobs that have no turn yet. A late one moves to `can_wait` once it would survive going last.
type Unplaced { punctual: List<Job>, by_overwrite: List<Job>, can_wait: Heap<Job> }

fn Unplaced.new(jobs: [Job], late: Set<Int>) -> Unplaced {
  proved require jobs.sorted((a, b) => a.due() < b.due()) and jobs.all_distinct(job => job.number)
  claim result.is_sorted(late) and result.can_wait.size == 0 and result.size() == jobs.size
  claim every job: Job {
    result.count_of(job) == if jobs.has(job) { 1 } else { 0 }
  } by {
    splits_in_two(jobs, late, job)
  }

  proof sizes_add_up(jobs, late)
  var by_overwrite = jobs.filter(job => late.has(job.number))
  by_overwrite.sort_by_int(job => job.last_chance())
  Unplaced {
    punctual: jobs.filter(job => not late.has(job.number)),
    by_overwrite,
    can_wait: Heap(),
  }
}

// Removes a job that can afford to go last, when these bytes are still to be placed.
fn Unplaced.take_last(edit self, unsent: Int, link: Link, late: ProofOnly<Set<Int>>) -> Job? {
  proved require link.speed > 0 and @is_sorted(late) and @can_all_wait(link, unsent)
  claim @is_sorted(late) and @can_all_wait(link, unsent)
  claim if result is some(last) {
    @is_without(old self, last) and link.has_time(unsent, limit_of(last, :on_time, late))
  }

  claim if result is none { not (old self).has_one_to_go_last(link, late, unsent) }

  spec all = self
  while @by_overwrite.last() is some(job) and survives(job, unsent, link) {
    invariant @is_sorted(late) and @can_all_wait(link, unsent) and @size() == all.size()
    invariant every other: Job { @count_of(other) == all.count_of(other) }

    @can_wait.push(job, is_more_expendable)
    _ = @by_overwrite.pop()
  }

  if @punctual.last() is some(job) and link.delivers(unsent, job.due()) {
    @punctual.pop()
  } else {
    @can_wait.pop(is_more_expendable)
  }
}

fn Job.last_chance(self) -> Int { @overwritten_at else Int.max_value() }

fn survives(job: Job, bytes: Int, link: Link) -> Bool {
  claim if link.speed > 0 { result == link.has_time(bytes, job.overwritten_at) }
  claim if link.speed > 0 and job.last_chance() == Int.max_value() { result }

  link.delivers(bytes, job.overwritten_at else return true)
}
