// What the visit lists show of who's going to each store.
import json
import tasks
import server/scenarios { wait, Reply }
import /src/main { with_server }
import ./helpers {
  add_store, at, backlog_at, book, cost_until, dispatch, end_booking, filling_up, is_conflict,
  moment_at, move_booking, one_payment, outpaced, report, set_closed, slot, staff, visit_list, Harm,
  SentReport, ShownCost,
}

with scenarios

fn listed_cost(list: Reply) -> ShownCost {
  json.decode_strict<ShownCost>(list.json_at("visits.0.cost"))
}

// Returns a store's backlog and sending order, without the time that they were asked for.
fn forecasts_of(id: Str) -> List<Text> {
  ["backlog", "sending-order"].map(page => {
    reply = staff().get("/stores/{id}/{page}")
    reply.body.replace(reply.json_at("as_of"), "0")
  })
}

test "the visit list shows who's coming, and what's lost before they do" {
  with_server(() => {
    add_store("leeds", filling_up())
    (before, unbooked) = (forecasts_of("leeds"), staff().get("/visits"))
    expect dispatch() == "unbooked" and unbooked.json_at("visits.0.booking") == "null"
    expect unbooked.json_at("visits.0.clears_at") == "null"
    expect listed_cost(unbooked) == cost_until("leeds", moment_at(unbooked, "visits.0.as_of") + 24h)

    booked = book("leeds", "ann", 60, 120)
    list = staff().get("/visits")
    expect dispatch() == "booked" and list.json_at("visits.0.booking") == booked.body
    expect listed_cost(list) == cost_until("leeds", at(60))
    expect forecasts_of("leeds") == before

    id = booked.text_at("id")
    expect staff().put("/bookings/{id}", slot("ann", at(60) + 1s, at(120))).text_at("id") == id
    expect dispatch() == "booked_too_late"
    expect listed_cost(staff().get("/visits")).overwritten == Harm { payment: 1 }

    expect end_booking(id, "fixed").status() == 200 and forecasts_of("leeds") == before
  })
}

test "a booking isn't too late once its technician is due, or if nothing will be overwritten" {
  with_server(() => {
    add_store("leeds", filling_up())
    id = book("leeds", "ann", 90, 120).text_at("id")
    wait(89m)
    expect dispatch() == "booked_too_late"
    wait(1m)
    expect dispatch() == "booked"

    expect move_booking(id, "ann", 600, 660).status() == 200 and dispatch() == "booked_too_late"
    set_closed("leeds", true)
    expect dispatch() == "booked"
  })
}

test "a store whose payment runs late before its technician comes is booked, and its cost shows it" {
  with_server(() => {
    add_store("leeds", filling_up())
    expect book("leeds", "ann", 45, 120).status() == 201 and dispatch() == "booked"
    expect listed_cost(staff().get("/visits")).late == Harm { payment: 1, unlisted: 1 }
  })
}

test "a booking that has run over still holds its store, until it's moved or ended" {
  with_server(() => {
    add_store("leeds", filling_up())
    id = staff().post("/stores/leeds/bookings", slot("ann", at(-1), at(0) + 2s)).text_at("id")
    list = staff().get("/visits")
    expect dispatch() == "booked" and listed_cost(list).until == moment_at(list, "visits.0.as_of")

    wait(4s)
    expect dispatch() == "overdue" and is_conflict(book("leeds", "bob", 60, 120), "store_booked")
    expect move_booking(id, "ann", -1, 60).status() == 200 and dispatch() == "booked"
  })
}

test "a store that was fixed is waited for until it next reports" {
  with_server(() => {
    down = outpaced(1_000, taken_at: at(-60), created_at: at(-60))
    sent = SentReport { ..down, link_bytes_per_second: 0 }
    add_store("hull", sent)
    ended = end_booking(book("hull", "ann", 0, 60).text_at("id"), "fixed")
    expect dispatch() == "awaiting_report"
    expect staff().get("/visits").json_at("visits.0.booking") == "null"
    expect backlog_at("hull", "is_silent") == "true" and backlog_at("hull", "owed_batches") == "1"

    ended_at = moment_at(ended, "ended_at")
    for taken_at in [at(-30), ended_at, ended_at + 1ms] {
      expect report("hull", SentReport { ..sent, taken_at }).status() == 200
      expect dispatch() == if taken_at > ended_at { "unbooked" } else { "awaiting_report" }
    }

    // Only the last booking counts.
    wait(1m)
    for outcome in ["not_fixed", "fixed", "cancelled"] {
      expect end_booking(book("hull", "ann", 0, 60).text_at("id"), outcome).status() == 200
      expect dispatch() == if outcome == "fixed" { "awaiting_report" } else { "unbooked" }
    }
  })
}

test "a store that was fixed is waited for only as long as it may be silent" {
  has_reported = each(true, false)
  with_server(() => {
    expect staff().put("/stores/hull", `{"name":"Hull","silent_after_seconds":2}`).status() == 201
    if has_reported { expect report("hull", filling_up()).status() == 200 }
    wait(1m)
    expect end_booking(book("hull", "ann", 0, 60).text_at("id"), "fixed").status() == 200
    wait(1_900ms)
    expect dispatch() == "awaiting_report"
    wait(200ms)
    expect dispatch() == "unbooked"
  })
}

test "bookings leave the full list as it was, and the unattended one keeps its order" {
  with_server(() => {
    // They lose data in this order, the first in an hour.
    for i, id in ["york", "hull", "leeds", "ely", "bath"] {
      add_store(id, SentReport { ..filling_up(), free_bytes: 360_000 + 100 * i })
    }

    all = visit_list()
    expect visit_list("?unattended=true") == all
    expect book("york", "ann", -60, 1).status() == 201
    expect book("hull", "ann", 30, 60).status() == 201
    expect end_booking(book("leeds", "bob", 0, 60).text_at("id"), "fixed").status() == 200
    expect book("bath", "ann", 90, 120).status() == 201

    wait(2m)
    expect visit_list() == all and visit_list("?unattended=false") == all
    expect visit_list("?unattended=true") == ["york link_down", "ely link_down", "bath link_down"]
    expect staff().get("/visits?unattended=maybe").status() == 400
  })
}

test "staff who book and look at once each see their own booking, on either list" {
  with_server(() => {
    ids = ["bath", "hull", "leeds", "york"]
    for id in ids { add_store(id, filling_up()) }
    _ = simulate(only: [], () => tasks.map_index(4, caller => {
      booked = book(ids[caller], "for-{ids[caller]}", 30, 60)
      if caller % 2 == 0 {
        expect staff().get("/visits").json_at("visits.{caller}.booking") == booked.body
      } else {
        expect not visit_list("?unattended=true").has("{ids[caller]} link_down")
      }
    }))
  })
}

test "tomorrow's booking can be ended as fixed, which takes its store off the unattended list" {
  with_server(() => {
    add_store("leeds", SentReport { ..one_payment(-1), link_bytes_per_second: 0 })
    id = book("leeds", "ann", 1_440, 1_500).text_at("id")
    expect dispatch() == "booked_too_late"
    expect end_booking(id, "fixed").status() == 200
    expect dispatch() == "awaiting_report" and visit_list("?unattended=true").is_empty()
  })
}
