import tasks

shared type Tally { reports: Int = 0, lists: Int = 0 }

fn Tally.report(edit self) -> Int {
  @reports += 1
  @reports
}

fn Tally.list(edit self) -> Int {
  @lists += 1
  @reports
}

shared port Chain = Tally { report, list }

with Chain = Tally {}, Rounds = Latest(), Turns = semaphore.Semaphore.new(1)

// A list takes a second to make, and its size is how many reports there were when it was begun.
fn reports_in_list() -> Int {
  reply = share(() => {
    reports = Chain.list()
    _ = Timer.sleep(1s)
    Frozen.of(Packed("r".repeat(reports)))
  })

  reply.size
}

test "callers who ask during one round all share the next" {
  _ = tasks.map_index(20, _ => reports_in_list())
  expect Chain.lists == 2
}

test "a caller's list has every report that came before they asked" {
  _ = simulate(only: [], () => tasks.map_index(8, caller => {
    _ = Timer.sleep(caller / 2 * 500ms)
    reports = Chain.report()
    expect reports_in_list() >= reports
  }))
}

test "those who waited for a round that failed don't get an older list" {
  seen = tasks.map_index(3, caller => {
    _ = Timer.sleep(caller * 100ms)
    _ = Chain.report()
    if caller != 1 { return reports_in_list() }

    expect share(() => fail error.new(503, code: "unavailable")) fails error.Error {
      status: 503,
      ..,
    }

    0
  })

  expect seen == [1, 0, 3]
}

test "a caller gets 504 after 30 seconds, whether making the list or waiting for it" {
  began = Clock.monotonic()
  tasks.each_index(2, _ => {
    expect share(() => {
      _ = Timer.sleep(1m)
      fail error.unavailable()
    }) fails error.Error { status: 504, .. }
  })

  expect Clock.monotonic() - began == 30s
}
