// These tests run the real server on a simulated network, disk and clock.
import server/scenarios { TestClient, anonymous, as_user, kill, start }

with scenarios

fn with_server(scene: fn()) {
  scenarios.run(main, settings: ["STAFF_TOKENS=sam:token-of-sam-for-tests"], scene)
}

fn with_token(name: Str, token: Str) -> TestClient {
  as_user(name).with_header("authorization", "Bearer {token}")
}

fn staff() -> TestClient { with_token("sam", "token-of-sam-for-tests") }

test "a store is registered once, and its settings can be replaced" {
  with_server(() => {
    added = staff().put("/stores/leeds", `{"name":"Leeds"}`)
    expect added.status() == 201
    expect added.int_at("settings.deliver_within_seconds.payment") == 14_400

    kill()
    start([])
    changed =
      staff().put("/stores/leeds", `{"name":"Leeds","deliver_within_seconds":{"payment":60}}`)
    expect changed.status() == 200
    expect changed.int_at("settings.deliver_within_seconds.payment") == 60
    expect changed.text_at("registered_at") == added.text_at("registered_at")
  })
}

test "a stranger, a bad id and bad settings are refused" {
  with_server(() => {
    expect anonymous().put("/stores/leeds", `{"name":"Leeds"}`).status() == 401
    expect staff().put("/stores/Leeds", `{"name":"Leeds"}`).status() == 404
    expect staff().put("/stores/leeds", `{"name":""}`).status() == 400
    expect staff().put("/stores/leeds", `{"name":"Leeds","silent_after_seconds":0}`).status() == 400
  })
}
