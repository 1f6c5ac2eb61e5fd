import sim
import tasks

shared type Tally { reports: Int = 0, lists: Int = 0 }

fn Tally.report(edit self) -> Int {
  @reports += 1
  @reports
}

fn Tally.list(edit self) -> Int {
  @lists += 1
  @reports
}

shared port Chain = Tally { report, list }

// A round may begin while one list is unread, but not two.
with Chain = Tally {},
  Rounds = RoundState(Packed("r").packed_bytes() * 3 / 2),
  Turns = semaphore.Semaphore.new(1)

// The full list's size is how many reports there were when the round began. The unattended list's
// is twice that.
fn make_lists(wanted: [Which], length: Duration = 1s) -> Lists {
  reports = Chain.list()
  if Timer.sleep(length) is not :woke { fail error.unavailable() }
  Map.of(wanted, which => {
    per_report = if which is :full { "r" } else { "ru" }
    (which, Frozen.of(Packed(per_report.repeat(reports))))
  })
}

// Asks for a list that takes `length` to make.
fn reports_in_list(
  reading_time: Duration = 0s,
  which: Which = :full,
  length: Duration = 1s,
) -> Int {
  var reports = -1
  share(
    which,
    wanted => make_lists(wanted, length),
    list => {
      _ = Timer.sleep(reading_time)
      reports = if which is :full { list.size } else { list.size / 2 }
    },
  )

  reports
}

// Reports, asks for a list that has to include that, and returns how long it took.
fn wait_for_list(which: Which, length: Duration) -> Duration {
  (reports, asked_at) = (Chain.report(), Clock.monotonic())
  in_list = reports_in_list(which: which, length: length)
  expect in_list >= reports
  Clock.monotonic() - asked_at
}

test "callers who ask during one round all share the next, whichever list they want" {
  _ = Chain.report()
  tasks.each_index(20, caller => { expect reports_in_list(which: Which.all[caller % 2]) == 1 })
  expect Chain.lists == 2
}

test "a round makes no list that nobody is waiting for" {
  tasks.each_index(2, caller => {
    _ = Timer.sleep(caller * 5s)
    which = Which.all[caller]
    share(
      which,
      wanted => {
        expect wanted == [which]
        make_lists(wanted)
      },
      _ => { _ = Timer.sleep(1m) },
    )
  })
}

test "a caller's list has every report that came before they asked" {
  _ = simulate(only: [], () => tasks.map_index(8, caller => {
    _ = Timer.sleep(caller / 2 * 500ms)
    reports = Chain.report()
    expect reports_in_list(which: Which.all[caller % 2]) >= reports
  }))
}

test "those who waited for a round that failed don't get an older list" {
  seen = tasks.map_index(3, caller => {
    _ = Timer.sleep(caller * 100ms)
    _ = Chain.report()
    if caller != 1 { return reports_in_list() }

    expect share(:full, _ => fail error.new(503, code: "unavailable"), _ => {}) fails error.Error {
      status: 503,
      ..,
    }

    0
  })

  expect seen == [1, 0, 3]
}

test "if a list can't be made in 55 seconds, a crowd gets 504 after two rounds at most" {
  began = Clock.monotonic()
  tasks.each_index(10, caller => {
    _ = Timer.sleep(caller * 1s)
    expect wait_for_list(:full, 56s) fails error.Error { status: 504, .. }
    expect Clock.monotonic() - began == if caller == 0 { 55s } else { 110s }
  })

  expect Chain.lists == 2 and wait_for_list(:full, 54s) == 54s
}

test "a list counts once, however many are still reading it" {
  _ = Chain.report()
  began = Clock.monotonic()
  tasks.each_index(20, caller => {
    _ = reports_in_list(reading_time: caller * 1m)
    if caller == 0 {
      _ = Timer.sleep(5s)
      expect reports_in_list() == 1 and Clock.monotonic() - began < 8s
    }
  })
}

test "once unread lists fill their memory, callers wait for room, and share the next" {
  began = Clock.monotonic()
  tasks.each_index(6, caller => {
    _ = Timer.sleep(caller * 2s)
    _ = Chain.report()
    if caller < 2 {
      expect reports_in_list(reading_time: 20s) == caller + 1
    } else {
      expect reports_in_list() == 6 and 22s <= Clock.monotonic() - began < 23s
    }
  })

  expect Chain.lists == 3
}

test "the two lists of one round each take their own room" {
  _ = Chain.report()
  began = Clock.monotonic()
  tasks.each_index(4, caller => {
    // The first caller's round is under way when the next two ask, so they share the second.
    _ = Timer.sleep([0s, 500ms, 500ms, 5s][caller])
    _ = reports_in_list(reading_time: [0s, 10s, 20s, 0s][caller], which: Which.all[caller % 2])
    if caller == 3 { expect 13s <= Clock.monotonic() - began < 14s }
  })
}

test "a caller that's stopped while it's being sent the list gives back its room" {
  sim.allow_panics(3)
  _ = Chain.report()
  for _ in 0..3 {
    expect tasks.isolated(
      () => share(:full, make_lists, _ => panic("stopped"))
    ) fails tasks.StopReport { .. }
  }

  expect reports_in_list() == 1
}

test "after a long, wide outage, all get a list that a lone caller would" {
  (length, (callers, gap)) = (each(16s, 29s), each((1, 0s), (10, 0s), (24, 5s)))
  tasks.each_index(callers, caller => {
    _ = Timer.sleep(caller * gap)
    expect wait_for_list(:full, length) <= 2 * length
  })
}

type Seconds = Int where 0 <= it <= 60
data Caller { gap: Seconds, which: Which, hangs_up_after: Seconds? }
type Crowd = List<Caller> where it.size <= 30

// A round that's shared, or runs beside writes, may take somewhat longer than a lone caller's 30 s.
type RoundSeconds = Int where 1 <= it <= 45

test "however calls are spaced, and whoever hangs up, the rest wait two rounds at most" (
  crowd: Crowd,
  seconds: RoundSeconds,
) {
  length = seconds * 1s
  with Rounds = RoundState(1_000_000) {
    tasks.each_index(crowd.size, at => {
      _ = Timer.sleep(crowd[..at + 1].sum(caller => Int(caller.gap)) * 300ms)
      if crowd[at].hangs_up_after is some(patience) {
        _ = tasks.race(
          () => {
            _ = wait_for_list(crowd[at].which, length) catch _ { 0s }
          },
          () => Timer.sleep(patience * 1s),
        )
      } else {
        expect wait_for_list(crowd[at].which, length) <= 2 * length
      }
    })
  }
}

test "a caller who waits for slow readers to make room still gets the list" {
  tasks.each_index(3, caller => {
    _ = Timer.sleep(caller * 2s)
    _ = Chain.report()
    expect reports_in_list(reading_time: 10m) == caller + 1
  })
}
