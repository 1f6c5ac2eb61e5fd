// These tests run the real server on a simulated network, disk and clock.
import json
import tasks
import server/scenarios { start, wait, Reply }
import ./scenes/helpers {
  add_store, at, backlog_at, book, cost_until, dispatch, end_booking, filling_up, handover,
  is_conflict, listed_bookings, moment_at, move_booking, outpaced, register, report, set_closed,
  slot, staff, stores_of, visit_list, Harm, SentReport, ShownCost,
}

with scenarios

pub fn with_server(scene: fn()) {
  tokens: List<Text> = [
    "STAFF_TOKENS=sam:token-of-sam-for-tests,sue:token-of-sue-for-tests,pat:token-of-pat-for-tests",
    "HEADQUARTERS_TOKENS=hq:token-of-hq-for-tests",
  ]
  scenarios.run(main, settings: tokens, scene)
}

fn listed_cost(list: Reply) -> ShownCost {
  json.decode_strict<ShownCost>(list.json_at("visits.0.cost"))
}

// Returns a store's backlog and sending order, without the time that they were asked for.
fn forecasts_of(id: Str) -> List<Text> {
  ["backlog", "sending-order"].map(page => {
    reply = staff().get("/stores/{id}/{page}")
    reply.body.replace(reply.json_at("as_of"), "0")
  })
}

test "the visit list shows who's coming, and what's lost before they do" {
  with_server(() => {
    add_store("leeds", filling_up())
    (before, unbooked) = (forecasts_of("leeds"), staff().get("/visits"))
    expect dispatch() == "unbooked" and unbooked.json_at("visits.0.booking") == "null"
    expect unbooked.json_at("visits.0.clears_at") == "null"
    expect listed_cost(unbooked) == cost_until("leeds", moment_at(unbooked, "visits.0.as_of") + 24h)

    booked = book("leeds", "ann", 60, 120)
    list = staff().get("/visits")
    expect dispatch() == "booked" and list.json_at("visits.0.booking") == booked.body
    expect listed_cost(list) == cost_until("leeds", at(60))
    expect forecasts_of("leeds") == before

    id = booked.text_at("id")
    expect staff().put("/bookings/{id}", slot("ann", at(60) + 1s, at(120))).text_at("id") == id
    expect dispatch() == "booked_too_late"
    expect listed_cost(staff().get("/visits")).overwritten == Harm { payment: 1 }

    expect end_booking(id, "fixed").status() == 200 and forecasts_of("leeds") == before
  })
}

test "a booking isn't too late once its technician is due, or if nothing will be overwritten" {
  with_server(() => {
    add_store("leeds", filling_up())
    id = book("leeds", "ann", 90, 120).text_at("id")
    wait(89m)
    expect dispatch() == "booked_too_late"
    wait(1m)
    expect dispatch() == "booked"

    expect move_booking(id, "ann", 600, 660).status() == 200 and dispatch() == "booked_too_late"
    set_closed("leeds", true)
    expect dispatch() == "booked"
  })
}

test "a store whose payment runs late before its technician comes is booked, and its cost shows it" {
  with_server(() => {
    add_store("leeds", filling_up())
    expect book("leeds", "ann", 45, 120).status() == 201 and dispatch() == "booked"
    expect listed_cost(staff().get("/visits")).late == Harm { payment: 1, unlisted: 1 }
  })
}

test "a booking that has run over still holds its store, until it's moved or ended" {
  with_server(() => {
    add_store("leeds", filling_up())
    id = staff().post("/stores/leeds/bookings", slot("ann", at(-1), at(0) + 2s)).text_at("id")
    list = staff().get("/visits")
    expect dispatch() == "booked" and listed_cost(list).until == moment_at(list, "visits.0.as_of")

    wait(4s)
    expect dispatch() == "overdue" and is_conflict(book("leeds", "bob", 60, 120), "store_booked")
    expect move_booking(id, "ann", -1, 60).status() == 200 and dispatch() == "booked"
  })
}

test "a store that was fixed is waited for until it next reports" {
  with_server(() => {
    down = outpaced(1_000, taken_at: at(-60), created_at: at(-60))
    sent = SentReport { ..down, link_bytes_per_second: 0 }
    add_store("hull", sent)
    ended = end_booking(book("hull", "ann", 0, 60).text_at("id"), "fixed")
    expect dispatch() == "awaiting_report"
    expect staff().get("/visits").json_at("visits.0.booking") == "null"
    expect backlog_at("hull", "is_silent") == "true" and backlog_at("hull", "owed_batches") == "1"

    ended_at = moment_at(ended, "ended_at")
    for taken_at in [at(-30), ended_at, ended_at + 1ms] {
      expect report("hull", SentReport { ..sent, taken_at }).status() == 200
      expect dispatch() == if taken_at > ended_at { "unbooked" } else { "awaiting_report" }
    }

    // Only the last booking counts.
    wait(1m)
    for outcome in ["not_fixed", "fixed", "cancelled"] {
      expect end_booking(book("hull", "ann", 0, 60).text_at("id"), outcome).status() == 200
      expect dispatch() == if outcome == "fixed" { "awaiting_report" } else { "unbooked" }
    }
  })
}

test "a store that was fixed is waited for only as long as it may be silent" {
  has_reported = each(true, false)
  with_server(() => {
    expect staff().put("/stores/hull", `{"name":"Hull","silent_after_seconds":2}`).status() == 201
    if has_reported { expect report("hull", filling_up()).status() == 200 }
    wait(1m)
    expect end_booking(book("hull", "ann", 0, 60).text_at("id"), "fixed").status() == 200
    wait(1_900ms)
    expect dispatch() == "awaiting_report"
    wait(200ms)
    expect dispatch() == "unbooked"
  })
}

test "bookings leave the full list as it was, and the unattended one keeps its order" {
  with_server(() => {
    // They lose data in this order, the first in an hour.
    for i, id in ["york", "hull", "leeds", "ely", "bath"] {
      add_store(id, SentReport { ..filling_up(), free_bytes: 360_000 + 100 * i })
    }

    all = visit_list()
    expect visit_list("?unattended=true") == all
    expect book("york", "ann", -60, 1).status() == 201
    expect book("hull", "ann", 30, 60).status() == 201
    expect end_booking(book("leeds", "bob", 0, 60).text_at("id"), "fixed").status() == 200
    expect book("bath", "ann", 90, 120).status() == 201

    wait(2m)
    expect visit_list() == all and visit_list("?unattended=false") == all
    expect visit_list("?unattended=true") == ["york link_down", "ely link_down", "bath link_down"]
    expect staff().get("/visits?unattended=maybe").status() == 400
  })
}

test "staff who book and look at once each see their own booking, on either list" {
  with_server(() => {
    ids = ["bath", "hull", "leeds", "york"]
    for id in ids { add_store(id, filling_up()) }
    _ = simulate(only: [], () => tasks.map_index(4, caller => {
      booked = book(ids[caller], "for-{ids[caller]}", 30, 60)
      if caller % 2 == 0 {
        expect staff().get("/visits").json_at("visits.{caller}.booking") == booked.body
      } else {
        expect not visit_list("?unattended=true").has("{ids[caller]} link_down")
      }
    }))
  })
}

// Whether a handover was taken, and returned exactly these bookings.
fn hands_over(reply: Reply, expected: List<Text>) -> Bool {
  reply.status() == 200 and reply.body == `{"bookings":[` + expected.join(",") + "]}"
}

// Returns the JSON of one of Ann's bookings, with nothing changed but that it's Bob's.
fn as_bobs(booked: Reply) -> Text {
  booked.body.replace(`"technician":"ann"`, `"technician":"bob"`)
}

test "a handover changes only the technician, can be repeated, and outlasts a crash" {
  with_server(() => {
    for id in ["york", "leeds"] { register(id) }
    (york, leeds) = (book("york", "ann", 180, 240), book("leeds", "ann", 60, 120))
    expect hands_over(handover("ann", "bob"), [as_bobs(leeds), as_bobs(york)])
    expect stores_of("bob") == ["leeds", "york"] and stores_of("ann").is_empty()
    expect hands_over(handover("ann", "bob"), [])

    scenarios.power_loss()
    start([])
    expect stores_of("bob") == ["leeds", "york"] and stores_of("ann").is_empty()
    expect listed_bookings("/bookings", "booked_by") == ["sam", "sam"]
    expect staff().get("/stores/york/bookings").json_at("bookings.0") == as_bobs(york)
  })
}

test "a handover leaves others' bookings alone, and frees its technician at once" {
  with_server(() => {
    for id in ["leeds", "hull", "york", "bath"] { register(id) }
    leeds = book("leeds", "ann", 60, 120)
    expect book("hull", "cy", 60, 120).status() == 201
    expect book("york", "bob", 10_080, 10_140).status() == 201
    before = staff().get("/bookings?technician=cy").body

    expect hands_over(handover("ann", "bob"), [as_bobs(leeds)])
    expect stores_of("bob") == ["leeds", "york"]
    expect staff().get("/bookings?technician=cy").body == before
    expect book("bath", "ann", 60, 120).status() == 201
  })
}

test "an ended booking isn't handed over" {
  with_server(() => {
    register("leeds")
    ended = end_booking(book("leeds", "ann", 0, 60).text_at("id"), "not_fixed")
    tomorrow = book("leeds", "ann", 1_440, 1_500)
    expect hands_over(handover("ann", "bob"), [as_bobs(tomorrow)])
    expect staff().get("/stores/leeds/bookings").json_at("bookings")
      == "[{as_bobs(tomorrow)},{ended.body}]"
  })
}

test "a booking that's under way or has run over is handed over, and the visit lists show it" {
  (delay, shown) = each((1s, "booked"), (4s, "overdue"))
  with_server(() => {
    add_store("leeds", filling_up())
    booked = staff().post("/stores/leeds/bookings", slot("ann", at(-1), at(0) + 2s))
    wait(delay)
    expect dispatch() == shown

    expect hands_over(handover("ann", "bob"), [as_bobs(booked)]) and dispatch() == shown
    for path in ["/visits", "/visits?unattended={shown == "overdue"}"] {
      expect staff().get(path).json_at("visits.0.booking") == as_bobs(booked)
    }
  })
}

test "a handover needs two different names, but no bookings" {
  with_server(() => {
    register("leeds")
    expect book("leeds", "ann", 60, 120).status() == 201
    for (from, to) in [
      ("ann", "ann"),
      ("zed", "zed"),
      ("ann", "Bob!"),
      ("Ann", "bob"),
      ("ann", ""),
    ] {
      expect handover(from, to).status() == 400
    }

    for body in [`{"from":"ann"}`, `{"to":"bob"}`, `{"from":"ann","to":null}`] {
      expect staff().post("/handovers", body).status() == 400
    }

    for from in ["zed", "an"] { expect hands_over(handover(from, "bob"), []) }
    expect stores_of("ann") == ["leeds"]
  })
}

test "one overlap refuses a whole handover, even a past one, until it's ended" {
  delay = each(0h, 24h)
  with_server(() => {
    for id in ["leeds", "york", "hull"] { register(id) }
    (leeds, york) = (book("leeds", "ann", 60, 120), book("york", "ann", 180, 240))
    hull = book("hull", "bob", 239, 300).text_at("id")
    wait(delay)
    before = staff().get("/bookings").body
    expect is_conflict(handover("ann", "bob"), "technician_busy")
    expect staff().get("/bookings").body == before

    expect end_booking(hull, "cancelled").status() == 200
    expect hands_over(handover("ann", "bob"), [as_bobs(leeds), as_bobs(york)])
  })
}

test "a handover's bookings may touch the other technician's, but not overlap them" {
  (arrival, leaving, status) = each(
    (0, 60, 200),
    (120, 180, 200),
    (240, 300, 200),
    (0, 61, 409),
    (119, 180, 409),
    (120, 181, 409),
    (180, 240, 409),
    (200, 210, 409),
    (130, 290, 409),
  )
  with_server(() => {
    for id in ["bath", "leeds", "york", "ely", "hull"] { register(id) }
    for booked in [
      book("bath", "bob", 300, 360),
      book("leeds", "ann", 60, 120),
      book("york", "ann", 180, 240),
      book("ely", "ann", 360, 420),
      book("hull", "bob", arrival, leaving),
    ] {
      expect booked.status() == 201
    }

    expect handover("ann", "bob").status() == status
    expect stores_of("bob").size == if status == 200 { 5 } else { 2 }
  })
}

test "whatever fails, a handover is taken whole or not at all, and can be tried again" {
  with_server(() => {
    ids: List<Text> = ["leeds", "york", "hull"]
    for i, id in ids {
      register(id)
      expect book(id, "ann", 60 * i, 60 * i + 60).status() == 201
    }

    before = staff().get("/bookings").body
    after = before.replace(`"ann"`, `"bob"`)
    reply = simulate(() => handover("ann", "bob"))
    kept = (stores_of("ann"), stores_of("bob"))
    expect kept == ([], ids) or (kept == (ids, []) and reply.end is not :status(200))

    expect handover("ann", "bob").int_at("bookings.size") == kept.0.size
    expect staff().get("/bookings").body == after
  })
}

test "of two handovers and a booking that want Bob at once, one gets him" {
  with_server(() => {
    for id in ["leeds", "york", "hull", "ely", "bath"] { register(id) }
    for booked in [
      book("leeds", "ann", 0, 60),
      book("york", "ann", 60, 120),
      book("hull", "cy", 60, 120),
      book("ely", "cy", 120, 180),
    ] {
      expect booked.status() == 201
    }

    replies = simulate(only: [], () => tasks.map_index(3, caller => match caller {
      0 => handover("ann", "bob")
      1 => handover("cy", "bob")
      else => book("bath", "bob", 60, 120)
    }))

    expected = match replies.map(reply => reply.status()) {
      [200, 409, 409] => "bob cy bob cy"
      [409, 200, 409] => "ann bob ann bob"
      [409, 409, 201] => "ann bob cy ann cy"
      else => panic("there wasn't exactly one winner")
    }

    expect listed_bookings("/bookings", "technician").join(" ") == expected
  })
}

test "a booking that's ended during a handover stays as it ended" {
  with_server(() => {
    register("leeds")
    id = book("leeds", "ann", 60, 120).text_at("id")
    replies = simulate(only: [], () => tasks.map_index(2, caller => {
      if caller == 0 { handover("ann", "bob") } else { end_booking(id, "fixed") }
    }))

    (handed, ended) = (replies[0], replies[1])
    expect staff().get("/stores/leeds/bookings").json_at("bookings.0") == ended.body
    expect handed.int_at("bookings.size")
      == if ended.text_at("technician") == "bob" { 1 } else { 0 }
  })
}
