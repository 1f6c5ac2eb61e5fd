// Giving all of a technician's open bookings to another.
import tasks
import server/scenarios { start, wait, Reply }
import /src/main { with_server }
import ./helpers {
  add_store, at, book, dispatch, end_booking, filling_up, handover, is_conflict, listed_bookings,
  register, slot, staff, stores_of,
}

with scenarios

// Whether a handover was taken, and returned exactly these bookings.
fn hands_over(reply: Reply, expected: List<Text>) -> Bool {
  reply.status() == 200 and reply.body == `{"bookings":[` + expected.join(",") + "]}"
}

// Returns the JSON of one of Ann's bookings, with nothing changed but that it's Bob's.
fn as_bobs(booked: Reply) -> Text {
  booked.body.replace(`"technician":"ann"`, `"technician":"bob"`)
}

test "a handover changes only the technician, can be repeated, and outlasts a crash" {
  with_server(() => {
    for id in ["york", "leeds"] { register(id) }
    (york, leeds) = (book("york", "ann", 180, 240), book("leeds", "ann", 60, 120))
    expect hands_over(handover("ann", "bob"), [as_bobs(leeds), as_bobs(york)])
    expect stores_of("bob") == ["leeds", "york"] and stores_of("ann").is_empty()
    expect hands_over(handover("ann", "bob"), [])

    scenarios.power_loss()
    start([])
    expect stores_of("bob") == ["leeds", "york"] and stores_of("ann").is_empty()
    expect listed_bookings("/bookings", "booked_by") == ["sam", "sam"]
    expect staff().get("/stores/york/bookings").json_at("bookings.0") == as_bobs(york)
  })
}

test "a handover leaves others' bookings alone, and frees its technician at once" {
  with_server(() => {
    for id in ["leeds", "hull", "york", "bath"] { register(id) }
    leeds = book("leeds", "ann", 60, 120)
    expect book("hull", "cy", 60, 120).status() == 201
    expect book("york", "bob", 10_080, 10_140).status() == 201
    before = staff().get("/bookings?technician=cy").body

    expect hands_over(handover("ann", "bob"), [as_bobs(leeds)])
    expect stores_of("bob") == ["leeds", "york"]
    expect staff().get("/bookings?technician=cy").body == before
    expect book("bath", "ann", 60, 120).status() == 201
  })
}

test "an ended booking isn't handed over" {
  with_server(() => {
    register("leeds")
    ended = end_booking(book("leeds", "ann", 0, 60).text_at("id"), "not_fixed")
    tomorrow = book("leeds", "ann", 1_440, 1_500)
    expect hands_over(handover("ann", "bob"), [as_bobs(tomorrow)])
    expect staff().get("/stores/leeds/bookings").json_at("bookings")
      == "[{as_bobs(tomorrow)},{ended.body}]"
  })
}

test "a booking that's under way or has run over is handed over, and the visit lists show it" {
  (delay, shown) = each((1s, "booked"), (4s, "overdue"))
  with_server(() => {
    add_store("leeds", filling_up())
    booked = staff().post("/stores/leeds/bookings", slot("ann", at(-1), at(0) + 2s))
    wait(delay)
    expect dispatch() == shown

    expect hands_over(handover("ann", "bob"), [as_bobs(booked)]) and dispatch() == shown
    for path in ["/visits", "/visits?unattended={shown == "overdue"}"] {
      expect staff().get(path).json_at("visits.0.booking") == as_bobs(booked)
    }
  })
}

test "a handover needs two different names, but no bookings" {
  with_server(() => {
    register("leeds")
    expect book("leeds", "ann", 60, 120).status() == 201
    for (from, to) in [
      ("ann", "ann"),
      ("zed", "zed"),
      ("ann", "Bob!"),
      ("Ann", "bob"),
      ("ann", ""),
    ] {
      expect handover(from, to).status() == 400
    }

    for body in [`{"from":"ann"}`, `{"to":"bob"}`, `{"from":"ann","to":null}`] {
      expect staff().post("/handovers", body).status() == 400
    }

    for from in ["zed", "an"] { expect hands_over(handover(from, "bob"), []) }
    expect stores_of("ann") == ["leeds"]
  })
}

test "one overlap refuses a whole handover, even a past one, until it's ended" {
  delay = each(0h, 24h)
  with_server(() => {
    for id in ["leeds", "york", "hull"] { register(id) }
    (leeds, york) = (book("leeds", "ann", 60, 120), book("york", "ann", 180, 240))
    hull = book("hull", "bob", 239, 300).text_at("id")
    wait(delay)
    before = staff().get("/bookings").body
    expect is_conflict(handover("ann", "bob"), "technician_busy")
    expect staff().get("/bookings").body == before

    expect end_booking(hull, "cancelled").status() == 200
    expect hands_over(handover("ann", "bob"), [as_bobs(leeds), as_bobs(york)])
  })
}

test "a handover's bookings may touch the other technician's, but not overlap them" {
  (arrival, leaving, status) = each(
    (0, 60, 200),
    (120, 180, 200),
    (240, 300, 200),
    (0, 61, 409),
    (119, 180, 409),
    (120, 181, 409),
    (180, 240, 409),
    (200, 210, 409),
    (130, 290, 409),
  )
  with_server(() => {
    for id in ["bath", "leeds", "york", "ely", "hull"] { register(id) }
    for booked in [
      book("bath", "bob", 300, 360),
      book("leeds", "ann", 60, 120),
      book("york", "ann", 180, 240),
      book("ely", "ann", 360, 420),
      book("hull", "bob", arrival, leaving),
    ] {
      expect booked.status() == 201
    }

    expect handover("ann", "bob").status() == status
    expect stores_of("bob").size == if status == 200 { 5 } else { 2 }
  })
}

test "whatever fails, a handover is taken whole or not at all, and can be tried again" {
  with_server(() => {
    ids: List<Text> = ["leeds", "york", "hull"]
    for i, id in ids {
      register(id)
      expect book(id, "ann", 60 * i, 60 * i + 60).status() == 201
    }

    before = staff().get("/bookings").body
    after = before.replace(`"ann"`, `"bob"`)
    reply = simulate(() => handover("ann", "bob"))
    kept = (stores_of("ann"), stores_of("bob"))
    expect kept == ([], ids) or (kept == (ids, []) and reply.end is not :status(200))

    expect handover("ann", "bob").int_at("bookings.size") == kept.0.size
    expect staff().get("/bookings").body == after
  })
}

test "of two handovers and a booking that want Bob at once, one gets him" {
  with_server(() => {
    for id in ["leeds", "york", "hull", "ely", "bath"] { register(id) }
    for booked in [
      book("leeds", "ann", 0, 60),
      book("york", "ann", 60, 120),
      book("hull", "cy", 60, 120),
      book("ely", "cy", 120, 180),
    ] {
      expect booked.status() == 201
    }

    replies = simulate(only: [], () => tasks.map_index(3, caller => match caller {
      0 => handover("ann", "bob")
      1 => handover("cy", "bob")
      else => book("bath", "bob", 60, 120)
    }))

    expected = match replies.map(reply => reply.status()) {
      [200, 409, 409] => "bob cy bob cy"
      [409, 200, 409] => "ann bob ann bob"
      [409, 409, 201] => "ann bob cy ann cy"
      else => panic("there wasn't exactly one winner")
    }

    expect listed_bookings("/bookings", "technician").join(" ") == expected
  })
}

test "a booking that's ended during a handover stays as it ended" {
  with_server(() => {
    register("leeds")
    id = book("leeds", "ann", 60, 120).text_at("id")
    replies = simulate(only: [], () => tasks.map_index(2, caller => {
      if caller == 0 { handover("ann", "bob") } else { end_booking(id, "fixed") }
    }))

    (handed, ended) = (replies[0], replies[1])
    expect staff().get("/stores/leeds/bookings").json_at("bookings.0") == ended.body
    expect handed.int_at("bookings.size")
      == if ended.text_at("technician") == "bob" { 1 } else { 0 }
  })
}
