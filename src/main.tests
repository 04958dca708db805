// These tests run the real server on a simulated network, disk and clock.
import server/scenarios { anonymous, kill, start }
import ./clients { client, token_settings }

with scenarios

fn with_server(scene: fn()) { scenarios.run(main, settings: token_settings, scene) }

test "a submission that's repeated with its key makes one job, even across a crash" {
  with_server(() => {
    shop = client("shop").with_header("idempotency-key", "order-17")
    first = shop.post("/jobs", `{"kind":"mail"}`)
    expect first.status() == 201
    kill()
    start([])
    expect shop.post("/jobs", `{"kind":"mail"}`).text_at("id") == first.text_at("id")
  })
}

test "only a producer may submit" {
  with_server(() => {
    expect anonymous().post("/jobs", `{"kind":"mail"}`).status() == 401
    expect client("stranger").post("/jobs", `{"kind":"mail"}`).status() == 401
    expect client("wes").post("/jobs", `{"kind":"mail"}`).status() == 403
    expect client("olga").post("/jobs", `{"kind":"mail"}`).status() == 403
  })
}

test "a submission that's out of range is refused" {
  with_server(() => {
    for fields in [
      `"kind":""`,
      `"kind":"a/b"`,
      `"kind":".."`,
      "\"kind\":\"{"k".repeat(101)}\"",
      `"kind":"mail","priority":-1`,
      `"kind":"mail","priority":101`,
      `"kind":"mail","max_attempts":0`,
      `"kind":"mail","max_attempts":101`,
    ] {
      expect client("shop").post("/jobs", "\{{fields}}").status() == 400
    }
  })
}
