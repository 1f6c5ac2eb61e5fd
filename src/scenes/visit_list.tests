// Which stores need a visit, and in what order.
import server/scenarios { wait }
import /src/main { with_server }
import ./helpers {
  add_store, at, backlog_at, one_of_each, register, report, staff, visit_list, SentBatch,
  SentReport,
}

with scenarios

test "visits that save data come first, then the soonest deadline, and a healthy store gets none" {
  with_server(() => {
    down = SentReport { last_number: 3, batches: one_of_each() }
    add_store("healthy", SentReport { ..down, link_bytes_per_second: 20 })
    add_store("down-b", down)
    add_store("down-a", down)
    add_store("full-in-20h", SentReport { ..down, free_bytes: 720_000 })
    add_store("full-in-10h", SentReport { ..down, free_bytes: 360_000 })
    add_store("full-in-25h", SentReport { ..down, free_bytes: 900_000 })
    add_store("quiet", SentReport { taken_at: at(-300), last_number: 0, link_bytes_per_second: 20 })
    big = SentBatch { number: 1, kind: "payment", bytes: 900_000, created_at: at(-60) }
    add_store("slow", SentReport { last_number: 1, link_bytes_per_second: 20, batches: [big] })

    expect visit_list() == [
      "full-in-10h link_down",
      "full-in-20h link_down",
      "quiet silent",
      "slow link_too_slow",
      "down-a link_down",
      "down-b link_down",
      "full-in-25h link_down",
    ]
    expect backlog_at("healthy", "visit") == "null"
    expect backlog_at("full-in-10h", "visit.needed_by") == `"2027-03-01T13:00:00.000Z"`
    expect backlog_at("full-in-10h", "visit.first_loss_at") == `"2027-03-01T19:00:00.000Z"`
  })
}

test "a silent store needs a visit even if it owed nothing and was idle, unless it has closed" {
  with_server(() => {
    register("never-heard")
    add_store("idle", SentReport { last_number: 0, write_bytes_per_second: 0 })
    expect visit_list().is_empty() and backlog_at("never-heard", "is_estimated") == "true"

    wait(16m)
    expect visit_list() == ["idle silent", "never-heard silent"]
    expect staff().put("/stores/idle", `{"name":"Idle","is_closed":true}`).status() == 200
    expect visit_list() == ["never-heard silent"]
  })
}

test "a link that comes back gets one hour to clear what's already late" {
  with_server(() => {
    late = SentBatch { number: 1, kind: "payment", created_at: at(-600) }
    add_store("leeds", SentReport { last_number: 1, batches: [late] })
    expect visit_list() == ["leeds link_down"]

    // The store says that its link works, but headquarters never gets the batch.
    for minutes in 0..=60 by 10 {
      back = SentReport { taken_at: at(minutes), last_number: 1, link_bytes_per_second: 20 }
      expect report("leeds", back).status() == 200
      expect visit_list().is_empty() == (minutes < 60)
      expect backlog_at("leeds", "overdue_batches") == "1"
      wait(10m)
    }

    // After a silence, the hour starts again.
    wait(20m)
    again = SentReport { taken_at: at(90), last_number: 1, link_bytes_per_second: 20 }
    expect report("leeds", again).status() == 200 and visit_list().is_empty()
  })
}
