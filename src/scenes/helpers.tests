// What the scenes share: callers, the requests that they make, and ways to read the replies.
import json { Json }
import server/scenarios { Reply, TestClient, as_user }

// Callers

pub fn with_token(name: Str, token: Str) -> TestClient {
  as_user(name).with_header("authorization", "Bearer {token}")
}

pub fn staff() -> TestClient { with_token("sam", "token-of-sam-for-tests") }

pub fn headquarters() -> TestClient { with_token("hq", "token-of-hq-for-tests") }

// Issues a new key, and returns the store's server signed in with it.
pub fn server_of(id: Str) -> TestClient {
  with_token(id, staff().post("/stores/{id}/key", "").text_at("key"))
}

// Times and replies

// A scene starts a moment after 09:00. This is that many minutes later.
pub fn at(minutes: Int) -> Moment { Moment.from_seconds(1_803_891_600) + minutes * 1m }

pub fn moment_at(reply: Reply, path: Str) -> Moment { json.decode<Moment>(reply.json_at(path)) }

pub fn seconds_at(reply: Reply, path: Str) -> Int? {
  if reply.json_at(path) == "null" { none } else { moment_at(reply, path).seconds() }
}

pub fn is_true_at(reply: Reply, path: Str) -> Bool { json.decode<Bool>(reply.json_at(path)) }

// Returns each item of a list as a reply of its own, so that its fields are read in the same way.
pub fn items_at(reply: Reply, path: Str) -> List<Reply> {
  List.filled_by(reply.int_at("{path}.size"), i => {
    Reply { end: reply.end, body: reply.json_at("{path}.{i}") }
  })
}

pub fn is_conflict(reply: Reply, code: Str) -> Bool {
  reply.status() == 409 and reply.text_at("error") == code
}

// Stores, reports and receipts

pub fn register(id: Str) {
  expect staff().put("/stores/{id}", json.object().put("name", id).finish()).status() == 201
}

// Registers the store if it's new.
pub fn set_closed(id: Str, is_closed: Bool) {
  body = json.object().put("name", id).put("is_closed", is_closed).finish()
  expect is_true_at(staff().put("/stores/{id}", body), "settings.is_closed") == is_closed
}

pub data SentBatch is Json {
  number: Int,
  kind: Text = "sales",
  bytes: Int = 1_000,
  created_at: Moment = at(0),
}

pub data SentReport is Json {
  taken_at: Moment = at(0),
  last_number: Int,
  oldest_on_disk: Int? = none,
  oldest_unconfirmed: Int? = none,
  free_bytes: Int = 1_000_000_000,
  write_bytes_per_second: Int = 10,
  link_bytes_per_second: Int = 0,
  batches: List<SentBatch> = [],
}

pub fn report(id: Str, sent: SentReport) -> Reply {
  staff().post("/stores/{id}/reports", json.encode(sent))
}

pub fn confirm(id: Str, numbers: List<Int>) -> Reply {
  headquarters().post("/stores/{id}/receipts", json.object().put("numbers", numbers).finish())
}

pub fn add_store(id: Str, sent: SentReport) {
  register(id)
  expect report(id, sent).status() == 200
}

pub type Message = report(SentReport) | receipt(Int)

pub fn deliver(id: Str, messages: [Message]) {
  for message in messages {
    reply = match message {
      :report(sent) => report(id, sent)
      :receipt(number) => confirm(id, [number])
    }

    expect reply.status() == 200
  }
}

// Sample reports

pub fn one_of_each() -> List<SentBatch> {
  [
    SentBatch { number: 1 },
    SentBatch { number: 2, kind: "stock" },
    SentBatch { number: 3, kind: "payment" },
  ]
}

// The disk is full in 1,000 seconds, and the link has 500 bytes a second to spare.
pub fn nearly_full(batches: List<SentBatch>) -> SentReport {
  SentReport {
    last_number: batches.size,
    free_bytes: 1_000_000,
    write_bytes_per_second: 1_000,
    link_bytes_per_second: 1_500,
    batches,
  }
}

// The store writes faster than its link can send, and owes one payment.
pub fn outpaced(bytes: Int, taken_at: Moment = at(0), created_at: Moment = at(0)) -> SentReport {
  SentReport {
    taken_at,
    last_number: 1,
    write_bytes_per_second: 200,
    link_bytes_per_second: 150,
    batches: [SentBatch { number: 1, kind: "payment", bytes, created_at }],
  }
}

// The store writes 1,000 bytes a second, and its link has as much again to spare.
pub fn measured(minutes: Int, last_number: Int, free_bytes: Int) -> SentReport {
  SentReport {
    taken_at: at(minutes),
    last_number,
    free_bytes,
    write_bytes_per_second: 1_000,
    link_bytes_per_second: 2_000,
  }
}

// Such a store's report of one small payment, which its link has time to send.
pub fn one_payment(minutes: Int) -> SentReport {
  payment = SentBatch { number: 1, kind: "payment", bytes: 10_000, created_at: at(-2) }
  SentReport { ..measured(minutes, 1, 100_000), batches: [payment] }
}

// Batches 1 and 3 are due in 30 minutes, and the three are overwritten in 60, 90 and 120. Its
// unreported records are due in 4 hours, and overwritten from 2.
pub fn filling_up() -> SentReport {
  SentReport {
    last_number: 3,
    free_bytes: 360_000,
    write_bytes_per_second: 100,
    batches: [
      SentBatch { number: 1, kind: "payment", bytes: 180_000, created_at: at(-210) },
      SentBatch { number: 2, bytes: 180_000, created_at: at(-210) },
    ],
  }
}

// Ranges and forecasts

// Returns the "received" or "missing" ranges, as in "1-2 4-4".
pub fn ranges(id: Str, which: Str) -> Text {
  items_at(staff().get("/stores/{id}/ranges"), which)
    .map(range => "{range.int_at("first")}-{range.int_at("last")}")
    .join(" ")
}

pub fn backlog_at(id: Str, path: Str) -> Text { staff().get("/stores/{id}/backlog").json_at(path) }

pub fn batches_to_send(id: Str) -> List<Reply> {
  items_at(staff().get("/stores/{id}/sending-order"), "batches")
}

pub fn sending_order(id: Str) -> List<Int> {
  batches_to_send(id).map(batch => batch.int_at("number"))
}

// Returns the batches whose forecast says this of them, in the order that they're sent.
pub fn forecast_as(id: Str, harm: Str) -> List<Int> {
  batches_to_send(id).filter(batch => is_true_at(batch, harm)).map(batch => batch.int_at("number"))
}

// Returns one of each batch's times, in the order that they're sent, as seconds after 09:00.
pub fn forecast_times(id: Str, field: Str) -> List<Int?> {
  batches_to_send(id).map(batch => seconds_at(batch, field).map(time => time - at(0).seconds()))
}

// Returns the sending order, with the second after 09:00 in which each batch is overwritten.
pub fn overwriting(id: Str) -> List<(Int, Int)> {
  (order, times) = (sending_order(id), forecast_times(id, "overwritten_at"))
  List.filled_by(order.size, i => (order[i], times[i] else panic("the store is writing")))
}

// Visits and costs

// Returns each store on the visit list, with why it's there.
pub fn visit_list(query: Str = "") -> List<Text> {
  items_at(staff().get("/visits{query}"), "visits")
    .map(stop => "{stop.text_at("store")} {stop.text_at("visit.cause")}")
}

// Returns the `dispatch` of the only store that needs a visit, and checks which lists it's on.
pub fn dispatch() -> Text {
  list = staff().get("/visits")
  expect list.int_at("visits.size") == 1
  shown = list.text_at("visits.0.dispatch")
  is_unattended = shown is "overdue" | "booked_too_late" | "unbooked"
  expect visit_list("?unattended=true") == visit_list().filter(_ => is_unattended)
  shown
}

pub data Harm is Json {
  payment: Int = 0,
  stock: Int = 0,
  sales: Int = 0,
  unlisted: Int = 0,
  unreported_bytes: Int = 0,
}

pub data ShownCost is Json { until: Moment, is_estimated: Bool, late: Harm, overwritten: Harm }

pub fn cost_until(id: Str, until: Moment) -> ShownCost {
  json.decode_strict<ShownCost>(staff().get("/stores/{id}/cost?until={until}").body)
}

// Bookings

pub fn slot(technician: Str, arrives_at: Moment, leaves_at: Moment) -> Text {
  json.object()
    .put("technician", technician)
    .put("arrives_at", arrives_at)
    .put("leaves_at", leaves_at)
    .finish()
}

// The times are minutes after 09:00.
pub fn book(id: Str, technician: Str, arrival: Int, leaving: Int) -> Reply {
  staff().post("/stores/{id}/bookings", slot(technician, at(arrival), at(leaving)))
}

pub fn move_booking(id: Str, technician: Str, arrival: Int, leaving: Int) -> Reply {
  staff().put("/bookings/{id}", slot(technician, at(arrival), at(leaving)))
}

pub fn end_booking(id: Str, outcome: Str, note: Text? = none) -> Reply {
  staff()
    .post("/bookings/{id}/end", json.object().put("outcome", outcome).put("note", note).finish())
}

pub fn handover(from: Str, to: Str) -> Reply {
  with_token("pat", "token-of-pat-for-tests")
    .post("/handovers", json.object().put("from", from).put("to", to).finish())
}

// Returns one field of each booking in a list.
pub fn listed_bookings(path: Str, field: Str) -> List<Text> {
  items_at(staff().get(path), "bookings").map(booking => booking.text_at(field))
}

pub fn stores_of(technician: Str) -> List<Text> {
  listed_bookings("/bookings?technician={technician}", "store")
}
