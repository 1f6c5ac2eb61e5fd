// A store's sending order, and what's forecast for each of its batches.
import json
import server/scenarios { wait }
import /src/main { with_server }
import ./helpers {
  add_store, at, backlog_at, confirm, forecast_as, nearly_full, one_of_each, register, report,
  sending_order, staff, visit_list, SentBatch, SentReport,
}

with scenarios

test "the sending order puts deadlines first, and drops what's confirmed" {
  with_server(() => {
    register("leeds")
    sent = SentReport { last_number: 3, link_bytes_per_second: 20, batches: one_of_each() }
    expect report("leeds", sent).status() == 200
    expect sending_order("leeds") == [3, 2, 1]

    head = staff().get("/stores/leeds/sending-order?limit=1")
    expect head.int_at("waiting_batches") == 3 and head.int_at("batches.size") == 1
    expect head.text_at("batches.0.kind") == "payment"
    expect head.text_at("batches.0.deadline") == "2027-03-01T13:00:00.000Z"
    expect head.text_at("batches.0.arrives_at") == "2027-03-01T09:01:40.000Z"
    expect backlog_at("leeds", "clears_at") == `"2027-03-01T09:05:00.000Z"`

    expect confirm("leeds", [2]).status() == 200
    expect sending_order("leeds") == [3, 1] and backlog_at("leeds", "waiting_bytes") == "2000"
  })
}

test "a silent store's deadlines run out, and its backlog is an estimate until it reports" {
  with_server(() => {
    register("leeds")
    sent = SentReport { last_number: 3, link_bytes_per_second: 20, batches: one_of_each() }
    expect report("leeds", sent).status() == 200
    expect backlog_at("leeds", "is_estimated") == "false"

    wait(5h)
    expect report("leeds", sent).status() == 200  // A repeat is no sign of life.
    expect backlog_at("leeds", "is_estimated") == "true"
      and backlog_at("leeds", "is_silent") == "true"
    expect staff().get("/stores/leeds/sending-order").json_at("is_estimated") == "true"
    expect backlog_at("leeds", "overdue_batches") == "1"
    expect backlog_at("leeds", "will_be_late_batches") == "3"
    expect backlog_at("leeds", "unreported.estimated_bytes") == "180000"

    expect report("leeds", SentReport { ..sent, taken_at: at(300) }).status() == 200
    expect backlog_at("leeds", "is_estimated") == "false"
    expect backlog_at("leeds", "overdue_batches") == "1"
    expect backlog_at("leeds", "will_be_late_batches") == "1"
  })
}

test "the extremes of time, space and speed can be shown" {
  with_server(() => {
    register("leeds")
    vast = SentReport {
      taken_at: Moment.epoch(),
      last_number: 1,
      free_bytes: 1_000_000_000_000_000,
      write_bytes_per_second: each(1, 100_000_000),
      batches: [SentBatch { number: 1, bytes: 1_000_000_000, created_at: Moment.epoch() }],
    }

    expect report("leeds", vast).status() == 200
    expect backlog_at("leeds", "will_be_overwritten_batches") == "1"
    never_fills =
      staff().get("/stores/leeds/sending-order").json_at("batches.0.overwritten_at") == "null"
    expect never_fills == (vast.write_bytes_per_second == 1)
  })
}

test "sales that fit beside a payment are saved, though the stock between them is lost" {
  with_server(() => {
    add_store("leeds", nearly_full([
      SentBatch { number: 1, bytes: 50_000 },
      SentBatch { number: 2, kind: "stock", bytes: 400_000 },
      SentBatch { number: 3, kind: "payment", bytes: 500_000 },
    ]))
    expect sending_order("leeds") == [1, 3, 2]
    order = staff().get("/stores/leeds/sending-order")
    for i, seconds in [100, 1_100, 1_900] {
      expect order.json_at("batches.{i}.arrives_at") == json.encode(at(0) + seconds * 1s)
    }

    expect forecast_as("leeds", "will_be_overwritten") == [2]
    expect forecast_as("leeds", "will_be_late").is_empty()
    expect backlog_at("leeds", "will_be_overwritten_batches") == "1"
    first_loss = json.encode(at(0) + 1_050s)
    expect backlog_at("leeds", "visit.first_loss_at") == first_loss
    expect staff().get("/visits").json_at("visits.0.visit.first_loss_at") == first_loss

    expect confirm("leeds", [3]).status() == 200
    expect sending_order("leeds") == [1, 2]
    expect forecast_as("leeds", "will_be_overwritten").is_empty()
    expect forecast_as("leeds", "will_be_late").is_empty()
    expect backlog_at("leeds", "visit") == "null" and visit_list().is_empty()
  })
}

test "thirty small batches aren't given up for one that's lost anyway" {
  with_server(() => {
    var batches = List.filled_by(30, i => SentBatch { number: i + 1, bytes: 8_000 })
    batches.push(SentBatch { number: 31, kind: "stock", bytes: 350_000 })
    batches.push(SentBatch { number: 32, kind: "payment", bytes: 500_000 })
    add_store("leeds", nearly_full(batches))
    expect forecast_as("leeds", "will_be_overwritten") == [31]
    expect sending_order("leeds").last() == 31
  })
}

test "a payment runs late to save a sales batch" {
  with_server(() => {
    add_store("leeds", nearly_full([
      SentBatch { number: 1, bytes: 50_000, created_at: at(-240) },
      SentBatch { number: 2, kind: "stock", bytes: 400_000, created_at: at(-240) },
      SentBatch { number: 3, kind: "payment", bytes: 500_000, created_at: at(-222) - 30s },
    ]))
    expect sending_order("leeds") == [1, 3, 2]
    expect forecast_as("leeds", "will_be_late") == [3]
    expect forecast_as("leeds", "will_be_overwritten") == [2]
  })
}

test "if only sales or a payment can be saved, it's the payment" {
  with_server(() => {
    add_store("leeds", nearly_full([
      SentBatch { number: 1, bytes: 400_000 },
      SentBatch { number: 2, kind: "payment", bytes: 500_000 },
    ]))
    expect sending_order("leeds") == [2, 1] and forecast_as("leeds", "will_be_overwritten") == [1]
  })
}

test "sales aren't made late for a payment that's late anyway" {
  with_server(() => {
    add_store("leeds", SentReport {
      last_number: 3,
      free_bytes: 1_000_000,
      write_bytes_per_second: 0,
      link_bytes_per_second: 1_000,
      batches: [
        SentBatch { number: 1, bytes: 600_000, created_at: at(-1_390) },
        SentBatch { number: 2, kind: "payment", bytes: 1_800_000, created_at: at(-200) },
        SentBatch { number: 3, kind: "payment", bytes: 2_400_000, created_at: at(-180) },
      ],
    })

    expect forecast_as("leeds", "will_be_late") is [2] | [3]
    expect backlog_at("leeds", "will_be_late_batches") == "1"
  })
}

test "stock isn't made late for a payment that has to wait for a batch to be saved" {
  with_server(() => {
    add_store("leeds", SentReport {
      last_number: 3,
      free_bytes: 2_000_000,
      write_bytes_per_second: 1_000,
      link_bytes_per_second: 2_000,
      batches: [
        SentBatch { number: 1, kind: "stock", bytes: 1_500_000, created_at: at(-685) },
        SentBatch { number: 2, kind: "stock", bytes: 300_000, created_at: at(-680) },
        SentBatch { number: 3, kind: "payment", bytes: 900_000, created_at: at(-220) },
      ],
    })

    expect sending_order("leeds") == [1, 2, 3]
    expect forecast_as("leeds", "will_be_late") == [3]
    expect forecast_as("leeds", "will_be_overwritten").is_empty()
    expect backlog_at("leeds", "will_be_late_batches") == "1"
  })
}

test "when not all can be on time, an overdue payment's hour to catch up is its deadline" {
  // If it can use the hour, the stock waits for it. If it can't, it waits for the stock.
  (payment_seconds, expected) = each((3_600, [1, 2, 3]), (3_601, [2, 3, 1]))
  with_server(() => {
    // The stock takes 20 minutes and is due in 30. The sales take 10 and are due in 90.
    add_store("leeds", SentReport {
      last_number: 3,
      write_bytes_per_second: 0,
      link_bytes_per_second: 1,
      batches: [
        SentBatch { number: 1, kind: "payment", bytes: payment_seconds, created_at: at(-600) },
        SentBatch { number: 2, kind: "stock", bytes: 1_200, created_at: at(-690) },
        SentBatch { number: 3, bytes: 600, created_at: at(-1_350) },
      ],
    })

    expect sending_order("leeds") == expected
  })
}
