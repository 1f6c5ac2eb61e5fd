// Making, moving, ending and listing technicians' bookings.
import tasks
import server/scenarios { kill, start, wait }
import /src/main { with_server }
import ./helpers {
  add_store, at, book, end_booking, filling_up, handover, is_conflict, listed_bookings, moment_at,
  move_booking, one_payment, register, report, seconds_at, slot, staff, stores_of, visit_list,
  with_token, SentReport,
}

with scenarios

test "a booking is kept with its times in whole seconds, and with who made it" {
  with_server(() => {
    register("leeds")
    booked = staff().post("/stores/leeds/bookings", slot("ann", at(60) + 999ms, at(120) + 1ms))
    expect booked.status() == 201
    expect booked.body
      == `{"id":`
        + booked.json_at("id")
        + `,"store":"leeds","technician":"ann",`
        + `"arrives_at":"2027-03-01T10:00:00.000Z","leaves_at":"2027-03-01T11:00:00.000Z",`
        + `"booked_by":"sam","outcome":null,"note":null,"ended_at":null}`

    kill()
    start([])
    expect staff().get("/stores/leeds/bookings").body
      == `{"bookings":[` + booked.body + `],"next":null}`
    expect book("york", "bob", 60, 120).status() == 404
    expect staff().get("/stores/york/bookings").status() == 404
  })
}

test "a booking's technician and times have to be possible" {
  month = 30 * 24h
  (technician, arrival, leaving, status) = each(
    ("ann", 1h, 1h, 400),
    ("ann", 1h, 1h + 999ms, 400),
    ("ann", 1h + 999ms, 1h + 1s, 201),
    ("ann", 2h, 1h, 400),
    ("ann", 1h, 25h + 999ms, 201),
    ("ann", 1h, 25h + 1s, 400),
    ("ann", -23h, 1s, 201),
    ("ann", -1h, 999ms, 400),
    ("ann", month + 999ms, month + 1h, 201),
    ("ann", month + 1s, month + 1h, 400),
    ("Ann", 1h, 2h, 400),
    ("", 1h, 2h, 400),
  )
  with_server(() => {
    register("leeds")
    body = slot(technician, at(0) + arrival, at(0) + leaving)
    expect staff().post("/stores/leeds/bookings", body).status() == status
  })
}

test "a store takes one booking, and a technician's may touch but not overlap" {
  with_server(() => {
    for id in ["leeds", "york", "bath", "hull"] { register(id) }
    expect book("leeds", "ann", 60, 120).status() == 201
    expect is_conflict(book("leeds", "bob", 1_440, 1_500), "store_booked")
    expect is_conflict(book("leeds", "ann", 60, 120), "store_booked")
    for (arrival, leaving) in [(119, 180), (0, 61), (70, 80), (0, 180)] {
      expect is_conflict(book("york", "ann", arrival, leaving), "technician_busy")
    }

    expect listed_bookings("/stores/york/bookings", "id").is_empty()
    expect book("york", "ann", 120, 180).status() == 201
    expect book("bath", "ann", 0, 60).status() == 201
    expect book("hull", "an", 60, 120).status() == 201
  })
}

test "a booking can be moved over its own time, or one that an ending has freed" {
  with_server(() => {
    for id in ["leeds", "york"] { register(id) }
    leeds = book("leeds", "ann", 60, 120).text_at("id")
    york = book("york", "ann", 120, 180).text_at("id")
    before = staff().get("/stores/york/bookings").body
    expect is_conflict(move_booking(york, "ann", 90, 150), "technician_busy")
    expect move_booking(york, "ann", 150, 150).status() == 400
    expect staff().get("/stores/york/bookings").body == before

    moved = move_booking(leeds, "ann", 30, 90)
    expect moved.status() == 200 and moved.text_at("id") == leeds
    expect moment_at(moved, "arrives_at") == at(30) and moment_at(moved, "leaves_at") == at(90)
    expect listed_bookings("/bookings?technician=ann", "store") == ["leeds", "york"]

    expect end_booking(leeds, "cancelled").status() == 200
    expect move_booking(york, "ann", 30, 90).status() == 200

    sue = with_token("sue", "token-of-sue-for-tests")
    handed_over = sue.put("/bookings/{york}", slot("bob", at(30), at(90)))
    expect handed_over.text_at("technician") == "bob" and handed_over.text_at("booked_by") == "sam"
    expect book("leeds", "ann", 30, 90).status() == 201
  })
}

test "an ended booking stays as it is, and a store's are listed with the last made first" {
  with_server(() => {
    for id in ["hull", "hull-2"] { register(id) }
    expect book("hull-2", "bob", 60, 120).status() == 201
    first = book("hull", "ann", 60, 120).text_at("id")
    expect end_booking(first, "mended").status() == 400
    expect end_booking(first, "fixed", "é".repeat(250) + "x").status() == 400
    for unknown in ["0", "f".repeat(4_000)] {
      expect end_booking(unknown, "fixed").status() == 404
      expect move_booking(unknown, "ann", 60, 120).status() == 404
    }

    wait(5m)
    ended = end_booking(first, "fixed", "é".repeat(250))
    expect ended.status() == 200 and ended.text_at("outcome") == "fixed"
    expect ended.text_at("note") == "é".repeat(250)
    expect seconds_at(ended, "ended_at") == at(5).seconds()

    second = book("hull", "ann", 30, 90).text_at("id")
    expect is_conflict(end_booking(first, "cancelled"), "booking_ended")
    expect is_conflict(move_booking(first, "bob", 60, 120), "booking_ended")
    expect end_booking(second, "not_fixed").json_at("note") == "null"

    kill()
    start([])
    expect listed_bookings("/stores/hull/bookings", "id") == [second, first]
    next = staff().get("/stores/hull/bookings?limit=1").text_at("next")
    rest = staff().get("/stores/hull/bookings?limit=1&from={next}")
    expect rest.json_at("bookings.0") == ended.body and rest.json_at("next") == "null"
  })
}

test "of those who move and end a booking at once, the one who ends it has the last word" {
  with_server(() => {
    register("leeds")
    id = book("leeds", "ann", 60, 120).text_at("id")
    replies = simulate(() => tasks.map_index(3, caller => match caller {
      0 => end_booking(id, "fixed")
      1 => end_booking(id, "cancelled")
      else => move_booking(id, "bob", 30, 90)
    }))

    kept = staff().get("/stores/leeds/bookings")
    for ended in replies[..2] {
      if ended.end is :status(200) { expect kept.json_at("bookings.0") == ended.body }
    }

    if replies[2].end is :status(200) { expect kept.text_at("bookings.0.technician") == "bob" }
  })
}

test "open bookings are listed by arrival and then store, a page at a time" {
  with_server(() => {
    for id in ["york", "bath", "leeds", "hull", "ely"] { register(id) }
    expect end_booking(book("ely", "ann", 0, 30).text_at("id"), "fixed").status() == 200
    expect book("york", "ann", 60, 120).status() == 201
    expect book("leeds", "ann-2", 60, 120).status() == 201
    expect book("bath", "ann", 120, 180).status() == 201
    expect move_booking(book("hull", "bob", 200, 260).text_at("id"), "ann", -10, 60).status() == 200

    expect listed_bookings("/bookings", "store") == ["hull", "leeds", "york", "bath"]
    expect listed_bookings("/bookings?technician=ann", "store") == ["hull", "york", "bath"]
    expect staff().get("/bookings?technician=bob").body == `{"bookings":[],"next":null}`
    expect staff().get("/bookings?technician=Ann").status() == 400
    expect staff().get("/bookings?limit=1001").status() == 400
    for first_page in ["/bookings?limit=3", "/bookings?technician=ann&limit=2"] {
      next = staff().get(first_page).text_at("next")
      expect listed_bookings("{first_page}&from={next}", "store") == ["bath"]
    }
  })
}

test "a booking stays open when its store recovers, but is no longer needed" {
  with_server(() => {
    add_store("leeds", filling_up())
    booked = book("leeds", "ann", 60, 120).body.trim_suffix("}")
    expect staff().get("/bookings").json_at("bookings.0") == booked + `,"is_needed":true}`

    back = SentReport { ..filling_up(), taken_at: at(1), link_bytes_per_second: 1_000_000 }
    expect report("leeds", back).status() == 200
    expect visit_list().is_empty() and visit_list("?unattended=true").is_empty()
    expect staff().get("/bookings").json_at("bookings.0") == booked + `,"is_needed":false}`
    expect handover("ann", "bob").status() == 200 and stores_of("bob") == ["leeds"]
  })
}

test "of fifty who want one technician or one store at once, one gets it and keeps it" {
  set_time_limit(120s)
  with_server(() => {
    for index in 0..=50 { register("store-{index}") }
    for_ann = tasks.map_index(50, index => book("store-{index}", "ann", 60, 120))
    for_store = tasks.map_index(50, index => book("store-50", "other-{index}", 60, 120))
    expect for_ann.count(reply => is_conflict(reply, "technician_busy")) == 49
    expect for_store.count(reply => is_conflict(reply, "store_booked")) == 49

    scenarios.power_loss()
    start([])
    won = (for_ann + for_store).filter(reply => reply.status() == 201)
    expect won.size == 2
    expect listed_bookings("/bookings", "id").sorted() == won.map(reply => reply.text_at("id"))
  })
}

test "whatever fails, an acknowledged booking is kept, and none that clashes with it" {
  with_server(() => {
    for id in ["leeds", "york"] { register(id) }
    wanted = [("leeds", "ann"), ("york", "ann"), ("leeds", "bob")]
    replies = simulate(() => tasks.map_index(3, i => book(wanted[i].0, wanted[i].1, 60, 120)))
    for reply in replies {
      if reply.end is :status(201) {
        expect listed_bookings("/bookings", "id").has(reply.text_at("id"))
      }
    }

    for field in ["store", "technician"] {
      taken = listed_bookings("/bookings", field)
      expect Set.of(taken).size == taken.size
    }
  })
}

test "impossible times are refused before an unknown store or an ended booking is" {
  with_server(() => {
    expect book("york", "ann", -120, -60).status() == 400
    expect book("york", "ann", 60, 120).status() == 404

    add_store("leeds", SentReport { ..one_payment(-1), link_bytes_per_second: 0 })
    id = book("leeds", "ann", 1_440, 1_500).text_at("id")
    expect end_booking(id, "fixed").status() == 200
    expect move_booking(id, "ann", -120, -60).status() == 400
    expect is_conflict(move_booking(id, "ann", 60, 120), "booking_ended")
  })
}
