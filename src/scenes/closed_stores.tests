// What closing and reopening a store does to its forecasts and its visit.
import json
import server/scenarios
import /src/main { with_server }
import ./helpers {
  add_store, at, backlog_at, forecast_as, forecast_times, nearly_full, one_of_each, outpaced,
  report, sending_order, set_closed, staff, visit_list, SentBatch, SentReport,
}

with scenarios

test "a closed store needs a visit for what's on its disk, but not for what's overwritten" {
  with_server(() => {
    expect staff().put("/stores/leeds", `{"name":"Leeds","is_closed":true}`).status() == 201
    expect report("leeds", SentReport { last_number: 3, batches: one_of_each() }).status() == 200
    expect visit_list() == ["leeds link_down"]
    expect report("leeds", SentReport { last_number: 3, oldest_on_disk: 4 }).status() == 200
    expect visit_list().is_empty() and backlog_at("leeds", "owed_batches") == "3"
  })
}

test "a closed store's backlog gets the whole link and isn't overwritten, until it reopens" {
  with_server(() => {
    set_closed("leeds", true)
    expect report("leeds", SentReport { ..outpaced(10_000), free_bytes: 100_000 }).status() == 200
    expect forecast_times("leeds", "arrives_at") == [67]
    expect forecast_times("leeds", "overwritten_at") == [none] and visit_list().is_empty()
    expect staff().get("/stores/leeds").int_at("last_report.write_bytes_per_second") == 200

    set_closed("leeds", false)
    expect forecast_times("leeds", "arrives_at") == [none]
    expect backlog_at("leeds", "visit.is_urgent") == "true"
    expect backlog_at("leeds", "visit.first_loss_at") == json.encode(at(0) + 500s)
  })
}

test "a closed store's payment isn't made late for a batch that's in no danger" {
  with_server(() => {
    set_closed("leeds", true)
    sent = nearly_full([
      SentBatch { number: 1, bytes: 900_000, created_at: at(-240) },
      SentBatch { number: 2, kind: "payment", bytes: 400_000, created_at: at(-230) },
    ])
    expect report("leeds", SentReport { ..sent, link_bytes_per_second: 2_000 }).status() == 200
    expect sending_order("leeds") == [2, 1] and forecast_times("leeds", "arrives_at") == [200, 650]
    expect forecast_as("leeds", "will_be_late").is_empty() and visit_list().is_empty()
  })
}

test "a store that closed long ago is visited after one that's about to lose a payment" {
  with_server(() => {
    set_closed("shut", true)
    long_ago = at(0) - 9 * 24h
    last = SentReport {
      taken_at: long_ago,
      last_number: 1,
      free_bytes: 1_000_000,
      write_bytes_per_second: 200,
      batches: [SentBatch { number: 1, bytes: 10_000, created_at: long_ago }],
    }

    expect report("shut", last).status() == 200
    add_store("busy", SentReport {
      ..outpaced(10_000),
      free_bytes: 720_000,
      link_bytes_per_second: 0,
    })

    expect visit_list() == ["busy link_down", "shut silent"]
    expect backlog_at("shut", "visit.is_urgent") == "false"
    expect backlog_at("shut", "visit.first_loss_at") == "null"
    expect backlog_at("shut", "visit.needed_by") == json.encode(at(0) - 8 * 24h)
  })
}

test "if closing gives a link speed to spare, its hour runs from the latest report" {
  (bytes, seconds, needs_visit) = each(
    (300_000, 2_000, false),
    (450_000, 3_000, false),
    (450_001, 3_001, true),
    (480_000, 3_200, true),
  )
  with_server(() => {
    add_store("leeds", outpaced(bytes, taken_at: at(-10), created_at: at(-310)))
    set_closed("leeds", true)
    expect forecast_times("leeds", "arrives_at") == [seconds]
    expect forecast_as("leeds", "will_be_late") == [1]
    expect visit_list().is_empty() == not needs_visit
    if needs_visit { expect backlog_at("leeds", "visit.is_urgent") == "false" }
  })
}

test "closing doesn't restart an hour that's running, but reopening can end one" {
  (write, ends) = each((100, false), (200, true))
  with_server(() => {
    // With the whole link, the payment takes 55 minutes, and its hour has 50 left.
    sent = SentReport {
      ..outpaced(495_000, taken_at: at(-10), created_at: at(-310)),
      write_bytes_per_second: write,
    }

    add_store("leeds", sent)
    set_closed("leeds", true)
    expect report("leeds", SentReport { ..sent, taken_at: at(0) }).status() == 200
    set_closed("leeds", true)
    expect forecast_times("leeds", "arrives_at") == [3_300]
    expect visit_list() == ["leeds link_too_slow"]

    for is_closed in [false, true] { set_closed("leeds", is_closed) }
    expect visit_list().is_empty() == ends
  })
}
