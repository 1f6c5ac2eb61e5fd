// Compares the server's replies with a plain model of one store, which is written from README.md
// and NOTES.md, and shares no code with the server. Times are seconds since 1970.
import json
import random
import server/scenarios { wait }
import /src/main { with_server }
import ./helpers {
  confirm, cost_until, is_true_at, items_at, moment_at, report, seconds_at, sending_order, staff,
  visit_list, Harm, SentBatch, SentReport,
}

with scenarios

data ModelBatch {
  number: Int,
  kind: Text?,
  bytes: Int,
  made_at: Int,
  is_received: Bool = false,
  is_freed: Bool = false,
}

data ModelStore {
  id: Text,
  latest: SentReport,
  batches: List<ModelBatch> = [],
  typical_bytes: Int = 1_000_000,
  link_back_at: Int? = none,
  is_closed: Bool = false,
}

fn model_settings(is_closed: Bool) -> Text {
  windows = json.object().put("payment", 900).put("stock", 600).put("sales", 5_000)
  json.object()
    .put("name", "Model")
    .put("is_closed", is_closed)
    .object("deliver_within_seconds", windows)
    .finish()
}

fn ModelStore.heard_at(self) -> Int { @latest.taken_at.seconds() }

fn ModelStore.write_speed(self) -> Int {
  if @is_closed { 0 } else { @latest.write_bytes_per_second }
}

fn ModelStore.spare_speed(self) -> Int { @latest.link_bytes_per_second - @write_speed() }

fn ModelStore.send_settings(edit self, is_closed: Bool) {
  expect staff().put("/stores/{@id}", model_settings(is_closed)).status() == 200
  had_spare = @spare_speed() > 0
  @is_closed = is_closed
  if @spare_speed() <= 0 {
    @link_back_at = none
  } else if not had_spare {
    @link_back_at = @heard_at()
  }
}

fn ModelStore.learn_of(edit self, number: Int) {
  while @batches.size < number {
    @batches.push(ModelBatch {
      number: @batches.size + 1,
      kind: none,
      bytes: 0,
      made_at: @heard_at(),
    })
  }
}

// Sends a drawn report, which lists some of the batches that haven't been listed yet.
fn ModelStore.send_report(edit self, edit rng: random.Rng, taken_at: Moment) {
  (last_number, now) = (@latest.last_number + rng.below(4), taken_at.seconds())
  @learn_of(last_number)
  var listing = List<SentBatch>()
  for edit batch in @batches {
    if batch.number > last_number or batch.kind is not none or rng.below(4) == 0 { continue }

    kind = ["payment", "stock", "sales"][rng.below(3)]
    batch = ModelBatch {
      ..batch,
      kind,
      bytes: 1 + rng.below(5_000),
      made_at: now - rng.below(1_000),
      is_freed: false,
    }

    listing.push(SentBatch {
      number: batch.number,
      kind,
      bytes: batch.bytes,
      created_at: Moment.from_seconds(batch.made_at),
    })
  }

  sent = SentReport {
    taken_at,
    last_number,
    oldest_unconfirmed: if rng.below(2) == 0 { none } else { 1 + rng.below(last_number + 1) },
    oldest_on_disk: min((@latest.oldest_on_disk else 1) + rng.below(2), last_number + 1),
    free_bytes: rng.below(20_000),
    write_bytes_per_second: 5 * rng.below(3),
    link_bytes_per_second: 5 * rng.below(6),
    batches: listing,
  }

  expect report(@id, sent).int_at("owed_batches") == @batches.count(batch => not batch.is_received)
  if now - @heard_at() > 900 { @link_back_at = none }
  @latest = sent
  @link_back_at = if @spare_speed() > 0 { @link_back_at else now } else { none }

  if not listing.is_empty() {
    @typical_bytes = listing.sum(batch => batch.bytes).ceil_div(listing.size)
  }

  oldest_owed = @on_disk().first_where(batch => not batch.is_received)?.number
  free_until = sent.oldest_unconfirmed else oldest_owed else (@batches.size + 1)
  for edit batch in @batches {
    if batch.is_received and batch.number < free_until { batch.is_freed = true }
  }
}

fn ModelStore.send_receipt(edit self, edit rng: random.Rng) {
  number = 1 + rng.below(@batches.size + 2)
  @learn_of(number)
  @batches[number - 1].is_received = true
  expect confirm(@id, [number]).int_at("owed_batches")
    == @batches.count(batch => not batch.is_received)
}

fn ModelStore.on_disk(self) -> List<ModelBatch> {
  @batches.filter(batch => not batch.is_freed and batch.number >= (@latest.oldest_on_disk else 1))
}

fn ModelStore.overwritten_at(self, number: Int) -> Int? {
  if @write_speed() == 0 { return none }

  older = @on_disk()
    .filter(batch => (@latest.oldest_unconfirmed else 1) <= batch.number < number)
    .sum(batch => batch.bytes)
  @heard_at() + (@latest.free_bytes + older) / @write_speed()
}

fn ModelStore.is_silent(self, now: Moment) -> Bool { now - @latest.taken_at > 15m }

data ModelForecast {
  batch: ModelBatch,
  bytes: Int,
  deadline: Int,
  overwritten_at: Int?,
  arrives_at: Int?,
}

fn ModelForecast.misses(self, limit: Int?) -> Bool {
  limit is some(time) and not (@arrives_at is some(arrival) and arrival <= time)
}

// What becomes of the batches if they're sent in this order. Choosing it is left to the server.
fn ModelStore.forecasts(self, order: [Int], now: Moment) -> List<ModelForecast> {
  spare = @spare_speed()
  var all = List<ModelForecast>(), sent = 0
  for number in order {
    batch = @batches[number - 1]
    bytes = if batch.kind is none { @typical_bytes } else { batch.bytes }
    window = if batch.kind == "payment" { 900 } else if batch.kind == "sales" { 5_000 } else { 600 }
    sent += bytes
    arrives_at: Int? = if spare <= 0 or @is_silent(now) {
      none
    } else {
      now.seconds() + sent.ceil_div(spare)
    }

    all.push(ModelForecast {
      batch,
      bytes,
      deadline: batch.made_at + window,
      overwritten_at: @overwritten_at(number),
      arrives_at,
    })
  }

  all
}

fn ModelStore.check_order(self) -> List<Int> {
  reply = staff().get("/stores/{@id}/sending-order")
  shown = items_at(reply, "batches")
  order = shown.map(batch => batch.int_at("number"))
  expect order.sorted()
    == @on_disk().filter(batch => not batch.is_received).map(batch => batch.number)
  for i, each in @forecasts(order, moment_at(reply, "as_of")) {
    expect json.decode<Text?>(shown[i].json_at("kind")) == each.batch.kind
    expect shown[i].int_at("bytes") == each.bytes
    expect seconds_at(shown[i], "deadline") == each.deadline
    expect seconds_at(shown[i], "overwritten_at") == each.overwritten_at
    expect seconds_at(shown[i], "arrives_at") == each.arrives_at
    expect is_true_at(shown[i], "is_estimated") == (each.batch.kind is none)
    expect is_true_at(shown[i], "will_be_late") == each.misses(each.deadline)
    expect is_true_at(shown[i], "will_be_overwritten") == each.misses(each.overwritten_at)
  }

  order
}

fn ModelStore.check_backlog(self, order: [Int]) {
  reply = staff().get("/stores/{@id}/backlog")
  now = moment_at(reply, "as_of")
  (all, is_silent) = (@forecasts(order, now), @is_silent(now))
  expect is_true_at(reply, "is_silent") == is_silent
  expect is_true_at(reply, "is_estimated")
    == (is_silent or all.any(each => each.batch.kind is none))
  expect seconds_at(reply, "last_report_at") == @heard_at()
  expect reply.int_at("owed_batches") == @batches.count(batch => not batch.is_received)
  expect reply.int_at("waiting_batches") == all.size
  expect reply.int_at("waiting_bytes") == all.sum(each => each.bytes)
  expect reply.int_at("overdue_batches") == all.count(each => each.deadline < now.seconds())
  expect reply.int_at("will_be_late_batches") == all.count(each => each.misses(each.deadline))
  expect reply.int_at("will_be_overwritten_batches")
    == all.count(each => each.misses(each.overwritten_at))
  expect seconds_at(reply, "clears_at") == all.last()?.arrives_at

  link = if is_silent { 0 } else { @latest.link_bytes_per_second }
  piles_up = not @is_closed and (is_silent or @latest.write_bytes_per_second > link)
  expect (reply.json_at("unreported") != "null") == piles_up
  if piles_up {
    expect reply.int_at("unreported.estimated_bytes")
      == (@latest.write_bytes_per_second - link) * (now.seconds() - @heard_at())
    expect seconds_at(reply, "unreported.deadline") == @heard_at() + 600
    expect seconds_at(reply, "unreported.overwritten_at") == @overwritten_at(@batches.size + 1)
  }

  needs_visit = piles_up or all.any(each => {
    wanted_by = if @link_back_at is some(back) and each.deadline < back {
      back + 3_600
    } else {
      each.deadline
    }

    each.misses(wanted_by) or each.misses(each.overwritten_at)
  })

  cause = if is_silent { "silent" } else if link == 0 { "link_down" } else { "link_too_slow" }
  expected: List<Text> = if needs_visit { ["{@id} {cause}"] } else { [] }
  expect visit_list().filter(line => line.starts_with("{@id} ")) == expected
  expect (reply.json_at("visit") != "null") == needs_visit
}

// What's harmed before `until`, given each batch's limit and that of the unreported records.
fn model_harm(
  all: [ModelForecast],
  limit: fn(ModelForecast) -> Int?,
  pile_speed: Int,
  pile_limit: Int?,
  until: Int,
) -> Harm {
  kinds = all
    .filter(each => each.misses(limit(each)) and (limit(each) else until) < until)
    .map(each => each.batch.kind else "unlisted")
  Harm {
    payment: kinds.count(kind => kind == "payment"),
    stock: kinds.count(kind => kind == "stock"),
    sales: kinds.count(kind => kind == "sales"),
    unlisted: kinds.count(kind => kind == "unlisted"),
    unreported_bytes: pile_speed * max(until - (pile_limit else until), 0),
  }
}

fn ModelStore.check_cost(self, order: [Int], asked: Moment) {
  now = Clock.now()
  (shown, all) = (cost_until(@id, asked), @forecasts(order, now))
  until = max(asked, now).seconds()
  speed = max(@write_speed() - if @is_silent(now) { 0 } else { @latest.link_bytes_per_second }, 0)
  expect shown.until.seconds() == until
  expect shown.is_estimated == (@is_silent(now) or all.any(each => each.batch.kind is none))
  expect shown.late == model_harm(all, each => some(each.deadline), speed, @heard_at() + 600, until)
  expect shown.overwritten == model_harm(
    all,
    each => each.overwritten_at,
    speed,
    @overwritten_at(@batches.size + 1),
    until,
  )
}

test "valid reports and receipts are taken, and the replies agree with a plain model" (seed: u32) {
  set_time_limit(5m)
  with_server(() => {
    var rng = random.new(seed), chain = List<ModelStore>()
    for id in ["leeds", "leeds-2"] {
      expect staff().put("/stores/{id}", model_settings(is_closed: false)).status() == 201
      expect report(id, SentReport { last_number: 0 }).status() == 200
      chain.push(ModelStore { id, latest: SentReport { last_number: 0 } })
    }

    for _ in 0..30 {
      // Each step starts on a whole second, so that its replies are all projected from that one.
      now = Moment.from_seconds(Clock.now().seconds() + 1 + rng.below(400))
      wait(now - Clock.now())
      edit store = chain[rng.below(2)]
      if rng.below(2) == 0 {
        store.send_report(edit rng, now)
      } else {
        store.send_receipt(edit rng)
      }

      store.check_backlog(store.check_order())
      if rng.below(4) == 0 {
        store.send_settings(is_closed: rng.below(2) == 0)
        store.check_backlog(store.check_order())
      }

      store.check_cost(sending_order(store.id), now + (rng.below(6_000) - 500) * 1s)
    }
  })
}
