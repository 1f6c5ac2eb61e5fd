// Registering and listing stores.
import json
import server/scenarios { anonymous, kill, start }
import /src/main { with_server }
import ./helpers {
  at, confirm, deliver, forecast_times, measured, ranges, register, set_closed, staff, SentBatch,
  SentReport,
}

with scenarios

test "a store is registered once, and its settings can be replaced" {
  with_server(() => {
    added = staff().put("/stores/leeds", `{"name":"Leeds"}`)
    expect added.status() == 201
    expect added.int_at("settings.deliver_within_seconds.payment") == 14_400

    kill()
    start([])
    changed =
      staff().put("/stores/leeds", `{"name":"Leeds","deliver_within_seconds":{"payment":60}}`)
    expect changed.status() == 200
    expect changed.int_at("settings.deliver_within_seconds.payment") == 60
    expect changed.text_at("registered_at") == added.text_at("registered_at")
  })
}

test "a stranger, a bad id and bad settings are refused" {
  with_server(() => {
    expect anonymous().put("/stores/leeds", `{"name":"Leeds"}`).status() == 401
    expect staff().put("/stores/Leeds", `{"name":"Leeds"}`).status() == 404
    expect staff().put("/stores/leeds", `{"name":""}`).status() == 400
    expect staff().put("/stores/leeds", `{"name":"Leeds","silent_after_seconds":0}`).status() == 400
  })
}

test "the first number can be corrected only while no batch is known" {
  with_server(() => {
    register("leeds")
    expect staff().put("/stores/leeds", `{"name":"Leeds","first_number":10}`).status() == 200
    expect confirm("leeds", [12]).status() == 200
    moved = staff().put("/stores/leeds", `{"name":"Leeds","first_number":12}`)
    expect moved.text_at("error") == "numbering_begun"
    expect staff().put("/stores/leeds", `{"name":"Leeds Central"}`).int_at("first_number") == 10
    expect ranges("leeds", "missing") == "10-11"
  })
}

test "stores are listed a page at a time" {
  with_server(() => {
    for id in ["york", "bath", "leeds"] { register(id) }
    first = staff().get("/stores?limit=2")
    expect first.text_at("stores.0.id") == "bath" and first.text_at("stores.1.id") == "leeds"
    second = staff().get("/stores?limit=2&from={first.text_at("next")}")
    expect second.text_at("stores.0.id") == "york" and second.json_at("next") == "null"
  })
}

test "settings that are left out go back to their defaults, but the first number is kept" {
  with_server(() => {
    settings = json.object()
      .put("name", "Leeds")
      .object("deliver_within_seconds", json.object().put("payment", 600))
      .put("silent_after_seconds", 3_600)
      .put("first_number", 2)
    expect staff().put("/stores/leeds", settings.finish()).status() == 201
    payment = SentBatch { number: 2, kind: "payment", bytes: 500_000, created_at: at(-2) }
    deliver("leeds", [:report(SentReport { ..measured(0, 2, 100_000), batches: [payment] })])
    expect forecast_times("leeds", "deadline") == [480]

    set_closed("leeds", true)
    expect forecast_times("leeds", "deadline") == [14_280]
    store = staff().get("/stores/leeds")
    expect store.int_at("settings.silent_after_seconds") == 900
    expect store.int_at("first_number") == 2
  })
}
