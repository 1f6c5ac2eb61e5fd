// Who may call each route, and what one store can learn of another.
import json
import tasks
import server/access_test { Customer }
import server/request_search
import server/scenarios { anonymous, TestClient }
import server/two_worlds
import /src/main { with_server }
import ./helpers {
  add_store, at, book, confirm, end_booking, filling_up, handover, headquarters, move_booking,
  nearly_full, one_of_each, ranges, register, report, server_of, slot, staff, stores_of, SentBatch,
  SentReport,
}

with scenarios

test "a store's key opens only that store, and only until it's replaced" {
  with_server(() => {
    for id in ["leeds", "york"] { register(id) }
    leeds = server_of("leeds")
    for page in ["", "/ranges", "/backlog", "/sending-order"] {
      expect leeds.get("/stores/leeds{page}").status() == 200
      expect leeds.get("/stores/york{page}").status() == 404
      expect headquarters().get("/stores/york{page}").status() == 200
      expect anonymous().get("/stores/york{page}").status() == 401
    }

    body = json.encode(SentReport { last_number: 1 })
    expect leeds.post("/stores/leeds/reports", body).status() == 200
    expect leeds.post("/stores/york/reports", body).status() == 404
    expect headquarters().post("/stores/york/reports", body).status() == 403
    expect leeds.get("/stores").status() == 403 and leeds.get("/visits").status() == 403
    expect leeds.post("/stores/leeds/receipts", `{"numbers":[1]}`).status() == 403
    expect leeds.put("/stores/leeds", `{"name":"Mine"}`).status() == 403
    expect leeds.post("/stores/york/key", "").status() == 403
    expect staff().post("/stores/bath/key", "").status() == 404

    expect server_of("leeds").get("/stores/leeds").status() == 200
    expect leeds.get("/stores/leeds").status() == 401
  })
}

test "a report that's under way saves nothing once its key has been replaced" {
  with_server(() => {
    register("leeds")
    leeds = server_of("leeds")
    seen = simulate(only: [], () => tasks.map_index(2, caller => {
      if caller == 0 {
        _ = server_of("leeds")
      } else {
        _ = leeds.post("/stores/leeds/reports", json.encode(SentReport { last_number: 1 }))
      }

      ranges("leeds", "missing")
    }))

    expect seen[0] == ranges("leeds", "missing")
  })
}

test "headquarters and a store's own key are refused by every route for bookings and costs" {
  with_server(() => {
    add_store("leeds", filling_up())
    (id, body) = (book("leeds", "ann", 60, 120).text_at("id"), slot("bob", at(30), at(90)))
    for caller in [headquarters(), server_of("leeds")] {
      for reply in [
        caller.post("/stores/leeds/bookings", body),
        caller.put("/bookings/{id}", body),
        caller.post("/bookings/{id}/end", `{"outcome":"fixed"}`),
        caller.post("/handovers", `{"from":"ann","to":"bob"}`),
        caller.get("/bookings"),
        caller.get("/visits?unattended=true"),
        caller.get("/stores/leeds/bookings"),
        caller.get("/stores/leeds/cost?until={at(60)}"),
      ] {
        expect reply.status() == 403
      }
    }

    expect stores_of("ann") == ["leeds"]
  })
}

fn set_up_store(name: Str) -> Customer {
  register(name)
  server = server_of(name)
  sent = SentReport {
    last_number: 3,
    oldest_on_disk: 1,
    oldest_unconfirmed: 1,
    batches: one_of_each(),
  }

  expect server.post("/stores/{name}/reports", json.encode(sent)).status() == 200
  expect confirm(name, [2]).status() == 200
  booking = book(name, "for-{name}", 60, 120).text_at("id")
  expect move_booking(booking, "for-{name}", 30, 90).status() == 200
  expect end_booking(booking, "fixed").status() == 200
  expect book(name, "for-{name}", 60, 120).status() == 201
  expect handover("for-{name}", "relief-for-{name}").status() == 200
  Customer {
    people: [server],
    staff: [staff(), headquarters()],
    staff_only: [
      "GET /stores", "PUT /stores/:id", "/stores/:id/key", "/stores/:id/receipts", "/visits",
      "/stores/:id/bookings", "/bookings/*", "/stores/:id/cost", "/handovers",
    ],
  }
}

test "each route keeps stores apart" {
  set_time_limit(5m)
  access_test.run(with_server, set_up_store)
}

test "no sequence of requests breaks a rule" (seed: request_search.Seed) {
  set_time_limit(5m)
  request_search.run(with_server, seed, set_up_store)
}

// Leeds sends its own reports, which repeat York's numbers, and tries every route on York.
fn pry(leeds: TestClient) {
  for id in ["leeds", "york"] {
    for sent in [
      SentReport { last_number: 3, batches: [SentBatch { number: 1, bytes: 7 }] },
      SentReport { last_number: 3, batches: one_of_each() },
      SentReport { taken_at: at(1), last_number: 2 },
      SentReport { taken_at: at(1), last_number: 100_001 },
    ] {
      _ = leeds.post("/stores/{id}/reports", json.encode(sent))
    }

    for page in ["", "/ranges", "/backlog", "/sending-order"] {
      _ = leeds.get("/stores/{id}{page}")
    }
  }
}

test "a store can't tell whether another exists" {
  set_time_limit(5m)
  two_worlds.run(with_server, worlds => {
    register("leeds")
    leeds = server_of("leeds")
    _ = worlds.secretly(owner: staff(), outsiders: [leeds, anonymous()], () => {
      _ = set_up_store("york")
      confirm("york", [5])
    })

    pry(leeds)
  })
}

test "a store can't tell what another has reported" {
  set_time_limit(5m)
  two_worlds.run(with_server, worlds => {
    for id in ["leeds", "york"] { register(id) }
    leeds = server_of("leeds")
    _ = worlds.secretly_either(
      owner: staff(),
      outsiders: [leeds, anonymous()],
      () => report("york", nearly_full(one_of_each())),
      () => report("york", SentReport { taken_at: at(-60), last_number: 0 }),
    )

    pry(leeds)
  })
}
