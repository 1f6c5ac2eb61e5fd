// These tests run the real server on a simulated network, disk and clock.
import json
import server/scenarios { Reply, TestClient, anonymous, as_user, kill, start }

with scenarios

fn with_server(scene: fn()) {
  tokens: List<Text> = [
    "STAFF_TOKENS=sam:token-of-sam-for-tests", "HEADQUARTERS_TOKENS=hq:token-of-hq-for-tests",
  ]
  scenarios.run(main, settings: tokens, scene)
}

fn with_token(name: Str, token: Str) -> TestClient {
  as_user(name).with_header("authorization", "Bearer {token}")
}

fn staff() -> TestClient { with_token("sam", "token-of-sam-for-tests") }
fn headquarters() -> TestClient { with_token("hq", "token-of-hq-for-tests") }

fn register(id: Str) {
  expect staff().put("/stores/{id}", json.object().put("name", id).finish()).status() == 201
}

// Issues a new key, and returns the store's server signed in with it.
fn server_of(id: Str) -> TestClient {
  with_token(id, staff().post("/stores/{id}/key", "").text_at("key"))
}

fn confirm(id: Str, numbers: List<Int>) -> Reply {
  headquarters().post("/stores/{id}/receipts", json.object().put("numbers", numbers).finish())
}

// Returns the "received" or "missing" ranges, as in "1-2 4-4".
fn ranges(id: Str, which: Str) -> Text {
  reply = staff().get("/stores/{id}/ranges")
  List
    .filled_by(reply.int_at("{which}.size"), at => {
      "{reply.int_at("{which}.{at}.first")}-{reply.int_at("{which}.{at}.last")}"
    })
    .join(" ")
}

test "a store is registered once, and its settings can be replaced" {
  with_server(() => {
    added = staff().put("/stores/leeds", `{"name":"Leeds"}`)
    expect added.status() == 201
    expect added.int_at("settings.deliver_within_seconds.payment") == 14_400

    kill()
    start([])
    changed =
      staff().put("/stores/leeds", `{"name":"Leeds","deliver_within_seconds":{"payment":60}}`)
    expect changed.status() == 200
    expect changed.int_at("settings.deliver_within_seconds.payment") == 60
    expect changed.text_at("registered_at") == added.text_at("registered_at")
  })
}

test "a stranger, a bad id and bad settings are refused" {
  with_server(() => {
    expect anonymous().put("/stores/leeds", `{"name":"Leeds"}`).status() == 401
    expect staff().put("/stores/Leeds", `{"name":"Leeds"}`).status() == 404
    expect staff().put("/stores/leeds", `{"name":""}`).status() == 400
    expect staff().put("/stores/leeds", `{"name":"Leeds","silent_after_seconds":0}`).status() == 400
  })
}

test "a batch is owed until its own receipt comes" {
  with_server(() => {
    register("leeds")
    expect staff().get("/stores/leeds/ranges").body == `{"known":null,"received":[],"missing":[]}`
    expect confirm("leeds", [5, 1, 2, 5]).int_at("owed_batches") == 2
    expect confirm("leeds", [4, 6, 2]).int_at("owed_batches") == 1
    expect ranges("leeds", "received") == "1-2 4-6" and ranges("leeds", "missing") == "3-3"
    expect staff().get("/stores/leeds/ranges").json_at("known") == `{"first":1,"last":6}`

    expect confirm("leeds", [3]).int_at("owed_batches") == 0
    expect ranges("leeds", "received") == "1-6" and ranges("leeds", "missing") == ""
  })
}

test "a receipt that's refused confirms nothing" {
  with_server(() => {
    expect staff().put("/stores/leeds", `{"name":"Leeds","first_number":10}`).status() == 201
    expect staff().post("/stores/leeds/receipts", `{"numbers":[10]}`).status() == 403
    expect confirm("york", [10]).status() == 404
    expect confirm("leeds", []).status() == 400 and confirm("leeds", [0]).status() == 400
    expect confirm("leeds", [10, 9]).text_at("error") == "before_first_number"
    expect confirm("leeds", [10, 100_012]).text_at("error") == "too_many_owed"
    expect ranges("leeds", "received") == ""
    expect confirm("leeds", [10, 100_011]).int_at("owed_batches") == 100_000
  })
}

test "the first number can be corrected only while no batch is known" {
  with_server(() => {
    register("leeds")
    expect staff().put("/stores/leeds", `{"name":"Leeds","first_number":10}`).status() == 200
    expect confirm("leeds", [12]).status() == 200
    moved = staff().put("/stores/leeds", `{"name":"Leeds","first_number":12}`)
    expect moved.text_at("error") == "numbering_begun"
    expect staff().put("/stores/leeds", `{"name":"Leeds Central"}`).int_at("first_number") == 10
    expect ranges("leeds", "missing") == "10-11"
  })
}

test "stores are listed a page at a time" {
  with_server(() => {
    for id in ["york", "bath", "leeds"] { register(id) }
    first = staff().get("/stores?limit=2")
    expect first.text_at("stores.0.id") == "bath" and first.text_at("stores.1.id") == "leeds"
    second = staff().get("/stores?limit=2&from={first.text_at("next")}")
    expect second.text_at("stores.0.id") == "york" and second.json_at("next") == "null"
  })
}

test "a store's key opens only that store, and only until it's replaced" {
  with_server(() => {
    for id in ["leeds", "york"] { register(id) }
    leeds = server_of("leeds")
    for page in ["", "/ranges"] {
      expect leeds.get("/stores/leeds{page}").status() == 200
      expect leeds.get("/stores/york{page}").status() == 404
      expect headquarters().get("/stores/york{page}").status() == 200
      expect anonymous().get("/stores/york{page}").status() == 401
    }

    expect leeds.get("/stores").status() == 403
    expect leeds.post("/stores/leeds/receipts", `{"numbers":[1]}`).status() == 403
    expect leeds.put("/stores/leeds", `{"name":"Mine"}`).status() == 403
    expect leeds.post("/stores/york/key", "").status() == 403
    expect staff().post("/stores/bath/key", "").status() == 404

    expect server_of("leeds").get("/stores/leeds").status() == 200
    expect leeds.get("/stores/leeds").status() == 401
  })
}
