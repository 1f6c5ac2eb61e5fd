// The order in which a store should send its batches. Times here are whole seconds since 1970.
import ./state { BatchBytes, Kind, Speed }
import ./timetable { Timetable }

// A batch that's waiting to be sent. No two of a store's jobs have the same number.
pub data Job {
  number: Int,
  kind: Kind,
  bytes: BatchBytes,
  deadline: Int,
  wanted_by: Int,        // the deadline, unless it was missed and there's time allowed to catch up
  overwritten_at: Int?,  // none if the disk isn't filling
  is_estimated: Bool = false,
}

// A job is in time if it arrives by this.
pub fn Job.due(self) -> Int { min(@wanted_by, @overwritten_at else @wanted_by) }

// A connection that starts on the backlog at `now`.
pub data Link { now: Int, speed: Speed }

// When this many bytes will have been sent, or none if they never will.
pub fn Link.arrival(self, bytes: Int) -> Int? {
  if @speed == 0 { none } else { @now + bytes.ceil_div(@speed) }
}

pub fn Link.delivers(self, bytes: Int, by: Int) -> Bool {
  claim result == (@speed > 0 and bytes <= @speed * (by - @now))

  @arrival(bytes) is some(arrival) and arrival <= by
}

// If some order has every job in time, so does this one. Otherwise, if some order loses none to
// overwriting, this one loses none. Jobs that have to be lost come last.
pub fn sending_order(jobs: [Job], link: Link) -> List<Job> {
  claim is_permutation(result, jobs)

  var order = copy jobs
  order.sort_by(job => (job.due(), Int(job.kind), job.number))
  if link.speed == 0 { return order }

  lost = given_up(order, link, job => job.overwritten_at)
  turns = turns_from_last(order.filter(job => not lost.has(job.number)), link)
  order.sort_by(job => if lost.has(job.number) { 1 } else { -turns[job.number] })
  order
}

// The job to give up first has the highest: the least important kind, and then the most bytes.
fn Job.expendability(self) -> (Int, Int, Int) { (Int(@kind), @bytes, @number) }

// Returns the numbers of the jobs to leave out, so that the rest can all arrive by their limits.
//
// The least expendable job is tried first, and each is kept if it fits with those kept so far. None
// is dropped afterwards, so a job is only ever given up for ones that do arrive in time.
fn given_up(jobs: [Job], link: Link, limit_of: fn(Job) -> Int?) -> Set<Int> {
  backlog = jobs.sum(job => Int(job.bytes))
  var at_risk =
    jobs.filter_map(job => link.cutoff(backlog, limit_of(job)).map(limit => (job, limit)))
  at_risk.sort_by(((job, _)) => job.expendability())

  var numbers = Set<Int>(), timetable = Timetable(at_risk.map(((_, limit)) => limit))
  for (job, limit) in at_risk {
    timetable.book(job.bytes, limit)
    if not timetable.fits() {
      timetable.cancel(job.bytes, limit)
      numbers.add(job.number)
    }
  }

  numbers
}

// How many bytes of the backlog are sent by this time, or none if there's time for them all.
fn Link.cutoff(self, backlog: Int, by: Int?) -> Int? {
  time = try by
  if @delivers(backlog, time) { none } else { @speed * max(time - @now, 0) }
}

// Given jobs that are sorted by when they're due, and can all be saved from overwriting, returns
// how many are sent after each one, by its number.
//
// It chooses from the end, as Lawler's algorithm does: last is a job that can afford to wait for
// all the others. So a job that's late anyway goes as early as it can without making another late.
fn turns_from_last(jobs: [Job], link: Link) -> Map<Int, Int> {
  late = given_up(jobs, link, job => some(job.due()))
  var turns = Map<Int, Int>(), unsent = jobs.sum(job => Int(job.bytes)), by_due = copy jobs
  var by_overwrite = jobs.sorted_by(job => job.overwritten_at else Int.max_value())
  var can_wait = Heap<Candidate>()
  while turns.size < jobs.size {
    while by_overwrite.last() is some(job) and survives(job, unsent, link) {
      can_wait.push(Candidate { job, is_late: late.has(job.number) }, goes_later)
      _ = by_overwrite.pop()
    }

    while by_due.last() is some(job) and turns.has(job.number) { _ = by_due.pop() }
    last = if by_due.last() is some(job) and link.delivers(unsent, job.due()) {
      job
    } else {
      (can_wait.pop(goes_later) else panic("the jobs can all be saved")).job
    }

    if turns.has(last.number) { continue }
    turns[last.number] = turns.size
    unsent -= last.bytes
  }

  turns
}

fn survives(job: Job, bytes: Int, link: Link) -> Bool {
  link.delivers(bytes, job.overwritten_at else return true)
}

// A job that could go last without being overwritten.
data Candidate { job: Job, is_late: Bool }

fn goes_later(a: Candidate, b: Candidate) -> Bool {
  (a.is_late, a.job.expendability()) > (b.is_late, b.job.expendability())
}
