// The tests in scenes/ run the real server on a simulated network, disk and clock. There's a file
// for each subject, and they share scenes/helpers.tests.
import server/scenarios

pub fn with_server(scene: fn()) {
  tokens: List<Text> = [
    "STAFF_TOKENS=sam:token-of-sam-for-tests,sue:token-of-sue-for-tests,pat:token-of-pat-for-tests",
    "HEADQUARTERS_TOKENS=hq:token-of-hq-for-tests",
  ]
  scenarios.run(main, settings: tokens, scene)
}
