// The dates and sizes that are guessed for batches that no report has listed.
import random
import server/scenarios
import /src/main { with_server }
import ./helpers {
  add_store, at, backlog_at, batches_to_send, confirm, deliver, forecast_as, forecast_times,
  is_true_at, moment_at, register, report, seconds_at, sending_order, staff, visit_list, SentBatch,
  SentReport,
}

with scenarios

test "a gap's deadline runs from the last report before it, until a delayed report lists it" {
  with_server(() => {
    register("leeds")
    expect report("leeds", SentReport { taken_at: at(-60), last_number: 0 }).status() == 200
    expect confirm("leeds", [2]).status() == 200
    expect report("leeds", SentReport { last_number: 2 }).status() == 200
    guessed = staff().get("/stores/leeds/sending-order")
    expect guessed.json_at("is_estimated") == "true" and guessed.json_at("batches.0.kind") == "null"
    expect guessed.text_at("batches.0.deadline") == "2027-03-01T12:00:00.000Z"

    delayed = SentReport {
      taken_at: at(-30),
      last_number: 1,
      batches: [SentBatch { number: 1, created_at: at(-30) }],
    }

    expect report("leeds", delayed).status() == 200
    listed = staff().get("/stores/leeds/sending-order")
    expect listed.json_at("is_estimated") == "false"
    expect listed.text_at("batches.0.deadline") == "2027-03-02T08:30:00.000Z"
  })
}

test "what a first report leaves unlisted is dated and sized by what it lists" {
  with_server(() => {
    batches: List<SentBatch> = [
      SentBatch { number: 2, bytes: 100, created_at: at(-120) },
      SentBatch { number: 3, bytes: 300 },
    ]
    add_store("leeds", SentReport { last_number: 3, batches })
    order = staff().get("/stores/leeds/sending-order")
    expect order.int_at("batches.0.number") == 1 and order.int_at("batches.0.bytes") == 200
    expect order.text_at("batches.0.deadline") == "2027-03-01T11:00:00.000Z"

    shorter = `{"name":"Leeds","deliver_within_seconds":{"stock":60}}`
    expect staff().put("/stores/leeds", shorter).status() == 200
    expect backlog_at("leeds", "overdue_batches") == "1"
  })
}

test "a receipt that overtakes the first report doesn't put off a deadline" {
  with_server(() => {
    register("leeds")
    expect confirm("leeds", [3]).status() == 200
    listed = SentBatch { number: 2, bytes: 50_000, created_at: at(-180) }
    sent = SentReport { last_number: 3, link_bytes_per_second: 20, batches: [listed] }
    expect report("leeds", sent).status() == 200
    order = staff().get("/stores/leeds/sending-order")
    expect order.text_at("batches.0.deadline") == "2027-03-01T10:00:00.000Z"
    expect forecast_as("leeds", "will_be_late") == [1] and visit_list() == ["leeds link_too_slow"]
  })
}

test "a gap's deadline runs from a report that was taken just as the store was registered" {
  with_server(() => {
    register("leeds")
    taken_at = moment_at(staff().get("/stores/leeds"), "registered_at")
    sent = SentReport {
      taken_at,
      last_number: 1,
      write_bytes_per_second: 1,
      link_bytes_per_second: 1_000,
      batches: [SentBatch { number: 1, bytes: 10, created_at: taken_at - 20_000s }],
    }

    deliver("leeds", [:report(sent), :receipt(3)])
    expect sending_order("leeds") == [2, 1]
    expect seconds_at(staff().get("/stores/leeds/sending-order"), "batches.0.deadline")
      == taken_at.seconds() + 14_400
  })
}

test "a delayed report sizes the unlisted batches, if no newer one has listed any" {
  with_server(() => {
    sent = SentReport { last_number: 2, link_bytes_per_second: 1_010 }
    add_store("leeds", sent)
    large = SentBatch { number: 1, bytes: 50_000_000, created_at: at(-1) }
    delayed = SentReport { ..sent, taken_at: at(-1), last_number: 1, batches: [large] }
    expect report("leeds", delayed).status() == 200
    expect backlog_at("leeds", "waiting_bytes") == "100000000"
    expect forecast_as("leeds", "will_be_late") == [2] and visit_list() == ["leeds link_too_slow"]
  })
}

// Returns a store's reports, oldest first. Some were taken in the same second, and some are
// repeated to list further batches.
fn draw_reports(edit rng: random.Rng) -> List<SentReport> {
  var all = List<SentReport>(), minutes = -rng.below(12), last_number = rng.below(2), next = 1
  for _ in 0..1 + rng.below(5) {
    sent = SentReport {
      taken_at: at(minutes),
      last_number,
      oldest_on_disk: if rng.below(2) == 0 { none } else { 1 + rng.below(last_number + 1) },
      free_bytes: rng.below(1_000),
    }

    for _ in 0..1 + rng.below(2) {
      var batches = List<SentBatch>()
      while next <= last_number and rng.below(2) == 0 {
        created_at = at(minutes - rng.below(60))
        batches.push(SentBatch { number: next, bytes: 1 + rng.below(5_000), created_at })
        next += 1 + rng.below(2)
      }

      all.push(SentReport { ..sent, batches })
    }

    minutes += rng.below(2)
    last_number += 1 + rng.below(3)
  }

  all
}

// The average size in the latest report that listed any, or the largest such average of its parts.
fn guessed_bytes(sent: [SentReport]) -> Int {
  listings = sent.filter(each => not each.batches.is_empty())
  listings
      .filter(each => each.last_number == listings.last()?.last_number)
      .map(each => each.batches.sum(batch => batch.bytes).ceil_div(each.batches.size))
      .max()
    else 1_000_000
}

// When an unlisted batch is taken to have been made, if the reports come in order: at the last one
// that didn't know of it, or else at the earliest time in the first.
fn guessed_date(sent: [SentReport], number: Int) -> Moment {
  if sent.last_where(each => each.last_number < number) is some(before) { return before.taken_at }

  sent
      .filter(each => each.last_number == sent[0].last_number)
      .flat_map(each => each.batches.map(batch => batch.created_at))
      .min()
    else sent[0].taken_at
}

// Sends each report once or twice, and a few receipts, all in a drawn order.
fn send_jumbled(id: Str, sent: [SentReport], edit rng: random.Rng) {
  var turns = List.filled_by(sent.size + rng.below(3), i => i)
  for _ in 0..rng.below(3) { turns.push(rng.below(sent.size)) }
  rng.shuffle(edit turns)
  for turn in turns {
    reply = if turn < sent.size { report(id, sent[turn]) } else { confirm(id, [1 + rng.below(9)]) }
    expect reply.status() == 200
  }
}

test "what reports tell of a store holds in whatever order they arrive" (seed: u32) {
  set_time_limit(5m)
  with_server(() => {
    var rng = random.new(seed)
    for index in 0..20 {
      (id, sent) = ("store-{index}", draw_reports(edit rng))
      register(id)
      send_jumbled(id, sent, edit rng)

      store = staff().get("/stores/{id}")
      expect store.int_at("last_report.free_bytes") == sent.last()?.free_bytes
      expect store.int_at("last_report.oldest_on_disk")
        == (sent.filter_map(each => each.oldest_on_disk).last() else 1)

      for batch in batches_to_send(id) {
        if not is_true_at(batch, "is_estimated") { continue }
        expect batch.int_at("bytes") == guessed_bytes(sent)

        // A delay can leave the server knowing less, but never puts off a deadline.
        expect moment_at(batch, "deadline") <= guessed_date(sent, batch.int_at("number")) + 4h
      }
    }
  })
}

// Each message makes two more numbers known, and tells of only the second.
test "a gap is dated by the last report before it, whenever that was taken" (seed: u32) {
  set_time_limit(5m)
  with_server(() => {
    var rng = random.new(seed)
    for index in 0..10 {
      id = "store-{index}"
      register(id)
      registered_at = moment_at(staff().get("/stores/{id}"), "registered_at")
      var taken_at = registered_at - rng.below(3) * 1s, earliest = registered_at
      var latest: Moment? = none, reported_before = List<Moment?>()
      for number in 2..=8 by 2 {
        reported_before.push(latest)
        if rng.below(3) == 0 {
          deliver(id, [:receipt(number)])
          continue
        }

        listed = SentBatch { number, created_at: taken_at - rng.below(20_000) * 1s }
        deliver(id, [:report(SentReport { taken_at, last_number: number, batches: [listed] })])
        (latest, earliest) = (taken_at, min(earliest, listed.created_at))
        taken_at += rng.below(2) * 1s
      }

      (order, deadlines) = (sending_order(id), forecast_times(id, "deadline"))
      for i, reported_at in reported_before {
        place = order.find(2 * i + 1) else panic("it's owed")
        expect deadlines[place] == (reported_at else earliest).seconds() + 14_400 - at(0).seconds()
      }
    }
  })
}
