// What reports and receipts leave a store owing, and when they're refused.
import tasks
import server/scenarios { kill, start, wait, Reply }
import /src/main { with_server }
import ./helpers {
  add_store, at, backlog_at, confirm, is_conflict, is_true_at, one_of_each, one_payment, ranges,
  register, report, sending_order, staff, visit_list, SentBatch, SentReport,
}

with scenarios

test "a batch is owed until its own receipt comes" {
  with_server(() => {
    register("leeds")
    expect staff().get("/stores/leeds/ranges").body == `{"known":null,"received":[],"missing":[]}`
    expect confirm("leeds", [5, 1, 2, 5]).int_at("owed_batches") == 2
    expect confirm("leeds", [4, 6, 2]).int_at("owed_batches") == 1
    expect ranges("leeds", "received") == "1-2 4-6" and ranges("leeds", "missing") == "3-3"
    expect staff().get("/stores/leeds/ranges").json_at("known") == `{"first":1,"last":6}`

    expect confirm("leeds", [3]).int_at("owed_batches") == 0
    expect ranges("leeds", "received") == "1-6" and ranges("leeds", "missing") == ""
  })
}

test "a receipt that's refused confirms nothing" {
  with_server(() => {
    expect staff().put("/stores/leeds", `{"name":"Leeds","first_number":10}`).status() == 201
    expect staff().post("/stores/leeds/receipts", `{"numbers":[10]}`).status() == 403
    expect confirm("york", [10]).status() == 404
    expect confirm("leeds", []).status() == 400 and confirm("leeds", [0]).status() == 400
    expect confirm("leeds", [10, 9]).text_at("error") == "before_first_number"
    expect confirm("leeds", [10, 100_012]).text_at("error") == "too_many_owed"
    expect ranges("leeds", "received") == ""
    expect confirm("leeds", [10, 100_011]).int_at("owed_batches") == 100_000
  })
}

test "one receipt or report can open the largest gap" {
  set_time_limit(120s)
  with_server(() => {
    for id in ["leeds", "york"] { register(id) }
    expect confirm("leeds", [99_999]).int_at("owed_batches") == 99_998
    expect report("york", SentReport { last_number: 100_000 }).int_at("owed_batches") == 100_000
  })
}

test "a report makes numbers known, and never brings back a received one" {
  with_server(() => {
    register("leeds")
    expect confirm("leeds", [2]).status() == 200
    sent = SentReport {
      last_number: 5,
      batches: [SentBatch { number: 2 }, SentBatch { number: 4 }],
    }

    for _ in 0..2 { expect report("leeds", sent).int_at("owed_batches") == 4 }
    expect ranges("leeds", "received") == "2-2" and ranges("leeds", "missing") == "1-1 3-5"
  })
}

test "a delayed report doesn't replace a newer one" {
  with_server(() => {
    register("leeds")
    newer = SentReport { last_number: 5, free_bytes: 7 }
    older = SentReport { taken_at: at(-10), last_number: 3, free_bytes: 900 }
    expect report("leeds", newer).json_at("is_latest") == "true"
    expect report("leeds", older).json_at("is_latest") == "false"
    expect staff().get("/stores/leeds").int_at("last_report.free_bytes") == 7
  })
}

test "a report that can't be true is refused whole" {
  with_server(() => {
    expect staff().put("/stores/leeds", `{"name":"Leeds","first_number":3}`).status() == 201
    good = SentReport { last_number: 5, batches: [SentBatch { number: 4 }] }
    expect report("leeds", good).status() == 200

    next = SentReport { taken_at: at(1), last_number: 6 }
    for sent in [
      SentReport { ..next, taken_at: at(6) },
      SentReport { ..next, taken_at: Moment.from_seconds(-1) },
      SentReport { ..next, oldest_on_disk: 8 },
      SentReport { ..next, free_bytes: -1 },
      SentReport { ..next, batches: [SentBatch { number: 7 }] },
      SentReport { ..next, batches: [SentBatch { number: 6, created_at: at(2) }] },
      SentReport { ..next, batches: [SentBatch { number: 6, kind: "gossip" }] },
    ] {
      expect report("leeds", sent).status() == 400
    }

    for (sent, code) in [
      (SentReport { ..next, batches: [SentBatch { number: 2 }] }, "before_first_number"),
      (
        SentReport { ..next, batches: [SentBatch { number: 4, created_at: at(1) }] },
        "batch_differs",
      ),
      (SentReport { ..next, last_number: 4 }, "numbering_went_back"),
      (SentReport { ..next, taken_at: at(-1) }, "numbering_went_back"),
      (SentReport { ..next, last_number: 100_003 }, "too_many_owed"),
    ] {
      expect report("leeds", sent).text_at("error") == code
    }

    expect ranges("leeds", "missing") == "3-5"
    expect staff().get("/stores/leeds").int_at("last_report.last_number") == 5
  })
}

test "an overwritten batch can't be sent, but is still owed" {
  with_server(() => {
    register("leeds")
    expect report("leeds", SentReport { last_number: 3, batches: one_of_each() }).status() == 200
    expect report("leeds", SentReport { taken_at: at(1), last_number: 3, oldest_on_disk: 3 })
        .status()
      == 200
    expect report("leeds", SentReport { taken_at: at(2), last_number: 3 }).status() == 200
    expect sending_order("leeds") == [3] and ranges("leeds", "missing") == "1-3"
    expect backlog_at("leeds", "overwritten") == `[{"first":1,"last":2}]`

    expect confirm("leeds", [1]).int_at("owed_batches") == 2
    expect backlog_at("leeds", "overwritten") == `[{"first":2,"last":2}]`
  })
}

test "a store that has lost 100,000 batches still has room for as many on its disk" {
  set_time_limit(5m)
  with_server(() => {
    add_store("leeds", SentReport {
      taken_at: at(-1),
      last_number: 100_000,
      oldest_on_disk: 100_001,
    })

    next = SentReport { last_number: 100_001, batches: [SentBatch { number: 100_001 }] }
    expect report("leeds", next).status() == 200
    expect backlog_at("leeds", "owed_batches") == "100001"
    expect ranges("leeds", "missing") == "1-100001" and sending_order("leeds") == [100_001]
    expect backlog_at("leeds", "overwritten") == `[{"first":1,"last":100000}]`

    full = SentReport { taken_at: at(1), last_number: 200_000 }
    overfull = SentReport { ..full, last_number: 200_001 }
    expect is_conflict(report("leeds", overfull), "too_many_owed")
    expect report("leeds", full).int_at("owed_batches") == 200_000

    // A correction would put one too many back on the disk, whether or not it's the latest report.
    before = staff().get("/stores/leeds").body
    for sent in [SentReport { ..full, taken_at: at(2) }, next] {
      correction = SentReport { ..sent, oldest_on_disk: 100_000 }
      expect is_conflict(report("leeds", correction), "too_many_owed")
    }

    expect is_conflict(confirm("leeds", [1, 200_002]), "too_many_owed")
    expect staff().get("/stores/leeds").body == before and ranges("leeds", "missing") == "1-200000"

    // This one is too old to move `oldest_on_disk`.
    stale = SentReport { taken_at: at(-2), last_number: 5, oldest_on_disk: 1 }
    expect report("leeds", stale).int_at("owed_batches") == 200_000
    expect confirm("leeds", [100_001, 200_002]).int_at("owed_batches") == 200_000
  })
}

test "a wrong number can't open a vast gap, even of overwritten batches" {
  with_server(() => {
    register("leeds")
    for (last_number, oldest_on_disk) in [(250_000, 249_001), (100_001, 100_002)] {
      sent = SentReport { last_number, oldest_on_disk }
      expect is_conflict(report("leeds", sent), "too_many_owed")
    }

    expect ranges("leeds", "missing") == ""
  })
}

// Sends one of three writes that overlap in the batches that they name.
fn overlapping_write(which: Int) -> Reply {
  match which {
    0 => report("leeds", SentReport { last_number: 3, batches: one_of_each() })
    1 => confirm("leeds", [2, 5])
    else => confirm("leeds", [1])
  }
}

test "reports and receipts that come at once give the same backlog in any order" {
  with_server(() => {
    register("leeds")
    replies = simulate(only: [], () => tasks.map_index(3, overlapping_write))
    expect replies.all(reply => reply.status() == 200)
    expect ranges("leeds", "received") == "1-2 5-5" and ranges("leeds", "missing") == "3-4"
    expect sending_order("leeds") == [3, 4]
  })
}

test "whatever fails, what was acknowledged is kept, and a retry does no harm" {
  with_server(() => {
    register("leeds")
    replies = simulate(() => tasks.map_index(3, overlapping_write))
    if replies[0].end is :status(200) { expect sending_order("leeds").has(3) }
    if replies[1].end is :status(200) { expect ranges("leeds", "received").ends_with("2 5-5") }
    if replies[2].end is :status(200) { expect ranges("leeds", "received").starts_with("1-") }

    for which in 0..3 { expect overlapping_write(which).status() == 200 }
    expect ranges("leeds", "received") == "1-2 5-5" and sending_order("leeds") == [3, 4]
  })
}

type FewNumbers = Int where 1 <= it <= 8

type Event =
  | reported(last: FewNumbers, listed: FewNumbers)
  | confirmed(FewNumbers)
  | pause
  | restart

type Events = List<Event> where it.size <= 12

test "the ranges and the sending order agree with a plain list of what's owed" (events: Events) {
  with_server(() => {
    register("leeds")
    var highest = 0, last_reported = 0, received = Set<Int>(), minutes = 0
    for event in events {
      match event {
        :reported(last, listed) => {
          last_reported = max(last_reported, max(last, listed))
          highest = max(highest, last_reported)
          sent = SentReport {
            taken_at: at(minutes),
            last_number: last_reported,
            link_bytes_per_second: 20,
            batches: [SentBatch { number: listed }],
          }

          expect report("leeds", sent).status() == 200
        }
        :confirmed(number) => {
          highest = max(highest, number)
          received.add(number)
          expect confirm("leeds", [number]).status() == 200
        }
        :pause => {
          minutes += 20
          wait(20m)
        }
        :restart => {
          kill()
          start([])
        }
      }

      owed = List.filled_by(highest, i => i + 1).filter(number => not received.has(number))
      expect sending_order("leeds").sorted() == owed
      expect backlog_at("leeds", "owed_batches") == "{owed.size}"
    }
  })
}

test "of two reports with the same time and last number, the last to arrive wins" {
  with_server(() => {
    register("leeds")
    for link in [2_000, 0, 2_000] {
      sent = SentReport { ..one_payment(0), link_bytes_per_second: link }
      expect is_true_at(report("leeds", sent), "is_latest")
      if link == 0 {
        expect visit_list() == ["leeds link_down"]
        expect backlog_at("leeds", "visit.is_urgent") == "true"
      } else {
        expect visit_list().is_empty()
      }
    }
  })
}
