// Scenes about submissions that have a `unique_key`.
import server/scenarios { Reply, kill, start }
import ./clients { claim_job, client, park, report, revive, show, submit_keyed, token_settings }
import ./main

with scenarios

fn with_server(scene: fn()) { scenarios.run(main.main, settings: token_settings, scene) }

// Submits a job of kind "mail" that has these other fields.
fn submit_with(fields: Str) -> Reply {
  client("shop").post("/jobs", "\{\"kind\":\"mail\",{fields}}")
}

fn submit_with_json_key(key: Str) -> Reply { submit_with("\"payload\":1,\"unique_key\":{key}") }

test "a key is a string of 1 to 200 bytes, or null for none" {
  with_server(() => {
    for key in ["", "k".repeat(201), "é".repeat(101)] { expect submit_keyed(key).status() == 400 }
    for key in [`7`, `true`, `["a"]`, `{}`, `"\ud800"`] {
      expect submit_with_json_key(key).status() == 400
    }

    for key in ["k", "k".repeat(200), "é".repeat(100)] {
      submitted = submit_keyed(key)
      expect submitted.status() == 201 and submitted.text_at("unique_key") == key
    }

    for _ in 0..2 {
      submitted = submit_with_json_key("null")
      expect submitted.status() == 201 and not submitted.contains("unique_key")
    }
  })
}

test "a job has its key wherever it's shown, even after a restart" {
  with_server(() => {
    id = submit_keyed().text_at("id")
    kill()
    start([])
    claimed = claim_job(["mail"])
    for reply in [
      claimed,
      client("shop").get("/jobs/{id}"),
      report(claimed, "temporary_failure"),
      park(id),
      revive(id),
      report(claim_job(["mail"]), "success"),
      show(id),
    ] {
      expect reply.text_at("unique_key") == "a"
    }

    expect client("olga").get("/jobs?state=done").text_at("items.0.unique_key") == "a"
  })
}
