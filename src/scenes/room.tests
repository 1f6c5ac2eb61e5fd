// Which batches count as room on the disk, as reports and receipts cross or are delayed.
import json
import server/scenarios { start }
import /src/main { with_server }
import ./helpers {
  add_store, at, backlog_at, confirm, deliver, forecast_as, forecast_times, is_true_at, measured,
  nearly_full, overwriting, ranges, register, report, sending_order, staff, visit_list, Message,
  SentBatch, SentReport,
}

with scenarios

test "repeating a report after a receipt doesn't hasten the overwriting" {
  with_server(() => {
    // Batch 2 takes 1,200 seconds to send, and is only safe because batch 1 is overwritten first.
    sent = nearly_full([
      SentBatch { number: 1, bytes: 400_000 },
      SentBatch { number: 2, bytes: 600_000 },
    ])
    add_store("leeds", sent)
    expect confirm("leeds", [1]).status() == 200 and visit_list().is_empty()
    expect report("leeds", sent).status() == 200
    expect forecast_as("leeds", "will_be_overwritten").is_empty() and visit_list().is_empty()

    // A new measurement of the free space already allows for batch 1.
    expect report("leeds", SentReport { ..sent, taken_at: at(1) }).status() == 200
    expect forecast_as("leeds", "will_be_overwritten") == [2]
  })
}

test "a confirmed batch behind an owed one still has its room after the next report" {
  with_server(() => {
    sent = nearly_full([
      SentBatch { number: 1, bytes: 50_000 },
      SentBatch { number: 2, kind: "payment", bytes: 400_000 },
      SentBatch { number: 3, bytes: 600_000 },
      SentBatch { number: 4, bytes: 300_000 },
    ])
    add_store("leeds", sent)
    expect confirm("leeds", [2]).status() == 200 and visit_list().is_empty()

    // The free space ends at batch 1, so it has gained nothing from batch 2.
    next = SentReport { ..sent, taken_at: at(0) + 1s, free_bytes: 999_000, batches: [] }
    expect report("leeds", next).status() == 200
    expect sending_order("leeds") == [1, 3, 4]
    expect forecast_as("leeds", "will_be_overwritten").is_empty() and visit_list().is_empty()
  })
}

test "a delayed report still tells which batches are gone, if no newer one has" {
  with_server(() => {
    // Batch 2 would be safe if batch 1 were still there to be overwritten first.
    sent = SentReport {
      ..nearly_full([
        SentBatch { number: 1, bytes: 900_000, created_at: at(-2) },
        SentBatch { number: 2, bytes: 2_400_000, created_at: at(-2) },
      ]),
      link_bytes_per_second: 3_000,
    }

    add_store("leeds", sent)
    delayed = SentReport { ..sent, taken_at: at(-1), oldest_on_disk: 2 }
    expect report("leeds", delayed).json_at("is_latest") == "false"
    expect backlog_at("leeds", "overwritten") == `[{"first":1,"last":1}]`
    expect forecast_as("leeds", "will_be_overwritten") == [2]
    expect visit_list() == ["leeds link_too_slow"]

    // A newer report corrects it, and a repeat doesn't undo that.
    expect report("leeds", SentReport { ..sent, oldest_on_disk: 1 }).status() == 200
    expect report("leeds", delayed).status() == 200
    expect sending_order("leeds") == [1, 2]
  })
}

const orders_of_three = [[0, 1, 2], [0, 2, 1], [1, 0, 2], [1, 2, 0], [2, 0, 1], [2, 1, 0]]

fn loses_only(id: Str, number: Int) -> Bool {
  forecast_as(id, "will_be_overwritten") == [number] and backlog_at(id, "visit.is_urgent") == "true"
}

fn loses_nothing(id: Str) -> Bool {
  forecast_as(id, "will_be_overwritten").is_empty() and backlog_at(id, "visit") == "null"
}

test "a slow receipt doesn't hide a loss" {
  arrivals = each(orders_of_three)
  with_server(() => {
    first = SentReport {
      ..measured(-10, 2, 700_000),
      oldest_unconfirmed: 1,
      link_bytes_per_second: 3_000,
      batches: [
        SentBatch { number: 1, bytes: 1_000_000, created_at: at(-11) },
        SentBatch { number: 2, kind: "payment", bytes: 1_500_000, created_at: at(-11) },
      ],
    }

    second = SentReport { ..measured(0, 2, 1_100_000), oldest_unconfirmed: 2 }
    messages: List<Message> = [:report(first), :report(second), :receipt(1)]
    register("leeds")
    deliver("leeds", [messages[arrivals[0]], messages[arrivals[1]]])
    if arrivals[2] == 2 {
      expect ranges("leeds", "missing") == "1-2"
      expect overwriting("leeds").sorted() == [(1, 1_100), (2, 1_100)]
    }

    deliver("leeds", [messages[arrivals[2]]])
    expect overwriting("leeds") == [(2, 1_100)] and forecast_times("leeds", "arrives_at") == [1_500]
    expect loses_only("leeds", 2) and visit_list() == ["leeds link_too_slow"]
  })
}

// With 100,000 bytes free, the payment can be saved only if the sales before it count as room.
fn payment_behind_sales(first: Int) -> List<SentBatch> {
  [
    SentBatch { number: first, bytes: 1_000_000, created_at: at(-1) },
    SentBatch { number: first + 1, kind: "payment", bytes: 500_000, created_at: at(-1) },
    SentBatch { number: first + 2, bytes: 590_000, created_at: at(-1) },
    SentBatch { number: first + 3, bytes: 500_000, created_at: at(-1) },
  ]
}

test "an early receipt gives up a payment only if the store had seen it" {
  (oldest_unconfirmed, is_receipt_first) = (each(1, 2), each(true, false))
  with_server(() => {
    sent = SentReport {
      ..measured(0, 4, 100_000),
      oldest_unconfirmed,
      batches: payment_behind_sales(1),
    }

    messages: List<Message> = [:receipt(1), :report(sent)]
    register("leeds")
    deliver("leeds", if is_receipt_first { messages } else { messages.reversed() })
    if oldest_unconfirmed == 1 {
      expect overwriting("leeds") == [(2, 1_100), (3, 1_600), (4, 2_190)] and loses_nothing("leeds")
    } else {
      expect overwriting("leeds") == [(3, 600), (4, 1_190), (2, 100)] and loses_only("leeds", 2)
    }
  })
}

test "a batch keeps its room until the store has seen it confirmed, even over a crash" {
  arrivals = each(orders_of_three)
  with_server(() => {
    second = SentReport { ..measured(0, 4, 100_000), oldest_unconfirmed: 1 }
    first = SentReport {
      ..second,
      taken_at: at(0) - 30s,
      free_bytes: 130_000,
      batches: payment_behind_sales(1),
    }

    messages: List<Message> = [:report(first), :receipt(1), :report(second)]
    register("leeds")
    deliver("leeds", arrivals.map(i => messages[i]))
    for _ in 0..2 {
      expect overwriting("leeds") == [(2, 1_100), (3, 1_600), (4, 2_190)] and loses_nothing("leeds")
      scenarios.power_loss()
      start([])
    }

    later = measured(1, 4, 100_000)
    for oldest_unconfirmed in [6, 0, -1] {
      expect report("leeds", SentReport { ..later, oldest_unconfirmed }).status() == 400
    }

    expect report("leeds", SentReport { ..later, oldest_unconfirmed: 5 }).status() == 200
    expect ranges("leeds", "missing") == "2-4"
    expect overwriting("leeds").sorted() == [(2, 160), (3, 160), (4, 160)]
  })
}

test "only the latest report's oldest_unconfirmed is shown, and it isn't carried over" {
  with_server(() => {
    last = 1_000_000_000_000_000
    settings = json.object().put("name", "Leeds").put("first_number", last).finish()
    expect staff().put("/stores/leeds", settings).status() == 201
    for (minutes, given, shown) in [
      (-2, some(last + 1), "{last + 1}"),
      (-3, some(last), "{last + 1}"),
      (0, none, "null"),
      (-1, some(last), "null"),
    ] {
      deliver("leeds", [
        :report(SentReport { ..measured(minutes, last, 0), oldest_unconfirmed: given }),
      ])
      expect staff().get("/stores/leeds").json_at("last_report.oldest_unconfirmed") == shown
    }
  })
}

test "a delayed report doesn't take the room of a batch that was confirmed after the latest" {
  oldest_unconfirmed: Int? = each(none, some(2))
  with_server(() => {
    latest = SentReport {
      ..measured(0, 5, 100_000),
      oldest_unconfirmed,
      batches: payment_behind_sales(2),
    }

    delayed = SentReport { ..measured(-45, 1, 2_800_000), oldest_on_disk: 2 }
    register("leeds")
    deliver("leeds", [:receipt(1), :report(latest), :receipt(2), :report(delayed)])
    expect overwriting("leeds") == [(3, 1_100), (4, 1_600), (5, 2_190)] and loses_nothing("leeds")
  })
}

test "a delayed report takes the room that the latest free space already includes" {
  is_delayed = each(true, false)
  with_server(() => {
    first = SentReport {
      ..measured(-10, 3, 100_000),
      batches: [
        SentBatch { number: 1, bytes: 1_000_000, created_at: at(-11) },
        SentBatch { number: 2, bytes: 1_000_000, created_at: at(-11) },
        SentBatch { number: 3, kind: "payment", bytes: 2_000_000, created_at: at(-11) },
      ],
    }

    rest: List<Message> = [
      :report(SentReport { ..measured(-5, 3, 1_800_000), oldest_on_disk: 2 }),
      :report(measured(0, 3, 1_500_000)),
    ]
    register("leeds")
    deliver("leeds", [:report(first), :receipt(2)])
    deliver("leeds", if is_delayed { rest.reversed() } else { rest })
    expect backlog_at("leeds", "overwritten") == `[{"first":1,"last":1}]`
    expect overwriting("leeds") == [(3, 1_500)] and loses_only("leeds", 3)
  })
}

// The payment is overwritten after 1,100 seconds if the sales count as room, and else after 100.
fn sales_then_payment(oldest_unconfirmed: Int?, listed: [Int]) -> SentReport {
  both = [
    SentBatch { number: 1, bytes: 1_000_000, created_at: at(-2) },
    SentBatch { number: 2, kind: "payment", bytes: 500_000, created_at: at(-2) },
  ]
  batches = both.filter(batch => listed.has(batch.number))
  SentReport { ..measured(0, 2, 100_000), oldest_unconfirmed, batches }
}

test "a batch that was freed counts as room again only once it's listed again" {
  with_server(() => {
    frees_it = SentReport { ..sales_then_payment(2, listed: [1, 2]), taken_at: at(-1) }
    register("leeds")
    deliver("leeds", [:receipt(1), :report(frees_it), :report(sales_then_payment(1, listed: []))])
    expect overwriting("leeds") == [(2, 100)] and loses_only("leeds", 2)

    deliver("leeds", [:report(sales_then_payment(1, listed: [1]))])
    expect overwriting("leeds") == [(2, 1_100)] and loses_nothing("leeds")
  })
}

test "the last part of a report to arrive decides its oldest_unconfirmed" {
  is_given_last = each(true, false)
  with_server(() => {
    parts: List<Message> = [
      :report(sales_then_payment(1, listed: [1])),
      :report(sales_then_payment(none, listed: [2])),
    ]
    register("leeds")
    deliver("leeds", [:receipt(1)])
    deliver("leeds", if is_given_last { parts.reversed() } else { parts })
    shown = staff().get("/stores/leeds").json_at("last_report.oldest_unconfirmed")
    if is_given_last {
      expect shown == "1" and overwriting("leeds") == [(2, 1_100)] and loses_nothing("leeds")
    } else {
      expect shown == "null" and overwriting("leeds") == [(2, 100)] and loses_only("leeds", 2)
    }
  })
}

test "a delayed report's oldest_unconfirmed is checked, but isn't used" {
  with_server(() => {
    register("leeds")
    deliver("leeds", [:report(sales_then_payment(1, listed: [1, 2])), :receipt(1)])
    delayed = measured(-1, 1, 100_000)
    expect report("leeds", SentReport { ..delayed, oldest_unconfirmed: 3 }).status() == 400
    taken = report("leeds", SentReport { ..delayed, oldest_unconfirmed: 2 })
    expect taken.status() == 200 and not is_true_at(taken, "is_latest")
    expect overwriting("leeds") == [(2, 1_100)] and loses_nothing("leeds")
  })
}

test "a confirmed batch that was never listed counts as no room, and makes nothing an estimate" {
  with_server(() => {
    add_store("leeds", SentReport {
      ..measured(0, 3, 100_000),
      oldest_unconfirmed: 1,
      batches: [
        SentBatch { number: 1, bytes: 50_000, created_at: at(-2) },
        SentBatch { number: 3, kind: "payment", bytes: 500_000, created_at: at(-2) },
      ],
    })

    deliver("leeds", [:receipt(2)])
    expect overwriting("leeds") == [(1, 100), (3, 150)] and loses_only("leeds", 3)
    expect backlog_at("leeds", "is_estimated") == "false"
  })
}
