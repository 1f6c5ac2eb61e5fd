// The order in which a store should send its batches. Times here are whole seconds since 1970.
import ./state { BatchBytes, Kind, Speed }
import ./timetable { Timetable }

// A batch that's waiting to be sent. No two of a store's jobs have the same number.
pub data Job {
  number: Int,
  kind: Kind,
  bytes: BatchBytes,
  deadline: Int,
  wanted_by: Int,        // the deadline, unless it was missed and there's time allowed to catch up
  overwritten_at: Int?,  // none if the disk isn't filling
  is_estimated: Bool = false,
}

// A job is in time if it arrives by this.
pub fn Job.due(self) -> Int { min(@wanted_by, @overwritten_at else @wanted_by) }

// A connection that starts on the backlog at `now`.
pub data Link { now: Int, speed: Speed }

// When this many bytes will have been sent, or none if they never will.
pub fn Link.arrival(self, bytes: Int) -> Int? {
  if @speed == 0 { none } else { @now + bytes.ceil_div(@speed) }
}

pub fn Link.delivers(self, bytes: Int, by: Int) -> Bool {
  claim result == (@speed > 0 and bytes <= @speed * (by - @now))

  @arrival(bytes) is some(arrival) and arrival <= by
}

// A job is lost only if no order saves it along with the saved jobs that are less expendable. A
// saved job is late only if no order that saves the same jobs has it in time along with the
// punctual ones that are less expendable. Jobs that are lost come last.
pub fn sending_order(jobs: [Job], link: Link) -> List<Job> {
  claim is_permutation(result, jobs)

  var order = copy jobs
  order.sort_by(job => (job.due(), Int(job.kind), job.number))
  if link.speed == 0 { return order }

  lost = given_up(order, link, job => job.overwritten_at, _ => none)
  saved = order.filter(job => not lost.has(job.number))
  late = given_up(saved, link, job => some(job.due()), job => job.overwritten_at)
  turns = turns_from_last(saved, late, link)
  order.sort_by(job => if lost.has(job.number) { 1 } else { -turns[job.number] })
  order
}

// The job to give up first has the highest: the least important kind, and then the most bytes.
fn Job.expendability(self) -> (Int, Int, Int) { (Int(@kind), @bytes, @number) }

fn is_more_expendable(a: Job, b: Job) -> Bool { a.expendability() > b.expendability() }

// A job that would miss its goal if it went last. Its goal and its fallback are cutoffs, in bytes.
data AtRisk { job: Job, goal: Int, fallback: Int? }

// Returns the numbers of the jobs that have to miss their goals, so that the rest can meet theirs.
// Those still have to arrive by their fallbacks, which are no sooner, and can all be met together.
//
// The least expendable job is tried first, and each is kept if it fits with those kept so far. None
// is dropped afterwards, so a job is only ever given up for ones that do arrive in time.
fn given_up(
  jobs: [Job],
  link: Link,
  goal_of: fn(Job) -> Int?,
  fallback_of: fn(Job) -> Int?,
) -> Set<Int> {
  backlog = jobs.sum(job => Int(job.bytes))
  var at_risk = List<AtRisk>()
  for job in jobs {
    invariant every each in at_risk { each.goal >= 0 and (each.fallback else 0) >= 0 }

    goal = link.cutoff(backlog, goal_of(job)) else continue
    at_risk.push(AtRisk { job, goal, fallback: link.cutoff(backlog, fallback_of(job)) })
  }

  var timetable =
    Timetable(at_risk.map(each => each.goal) + at_risk.filter_map(each => each.fallback))
  prove every each in at_risk {
    timetable.has_limit(each.goal) and timetable.has_limit(each.fallback)
  }

  for each in at_risk { timetable.move(each.job.bytes, none, each.fallback) }

  var numbers = Set<Int>()
  at_risk.sort_by(each => each.job.expendability())
  for each in at_risk {
    timetable.move(each.job.bytes, each.fallback, each.goal)
    if not timetable.fits() {
      timetable.move(each.job.bytes, each.goal, each.fallback)
      numbers.add(each.job.number)
    }
  }

  numbers
}

// How many bytes of the backlog are sent by this time, or none if there's time for them all.
fn Link.cutoff(self, backlog: Int, by: Int?) -> Int? {
  claim (result else 0) >= 0

  time = try by
  if @delivers(backlog, time) { none } else { @speed * max(time - @now, 0) }
}

// Given jobs that are sorted by when they're due, and can all be saved with only these ones late,
// returns how many are sent after each one, by its number.
//
// It chooses from the end, as Lawler's algorithm does: last is a job that can afford to wait for
// all the others. So a job that's late anyway goes as early as it can without making another late.
fn turns_from_last(jobs: [Job], late: Set<Int>, link: Link) -> Map<Int, Int> {
  var turns = Map<Int, Int>(), unsent = jobs.sum(job => Int(job.bytes)), can_wait = Heap<Job>()
  var punctual = jobs.filter(job => not late.has(job.number))
  var by_overwrite = jobs.filter(job => late.has(job.number))
  by_overwrite.sort_by_int(job => job.overwritten_at else Int.max_value())
  for turn in 0..jobs.size {
    while by_overwrite.last() is some(job) and survives(job, unsent, link) {
      can_wait.push(job, is_more_expendable)
      _ = by_overwrite.pop()
    }

    next = if punctual.last() is some(job) and link.delivers(unsent, job.due()) {
      punctual.pop()
    } else {
      can_wait.pop(is_more_expendable)
    }

    last = next else panic("the jobs can all be saved, with only the late ones late")
    turns[last.number] = turn
    unsent -= last.bytes
  }

  turns
}

fn survives(job: Job, bytes: Int, link: Link) -> Bool {
  link.delivers(bytes, job.overwritten_at else return true)
}
