// What the scenes share: the server, its callers and their usual requests. A scene runs the real
// server on a simulated network, disk and clock.
import json
import time
import server/scenarios { Reply, TestClient, as_user, move_clock }
import ./main

const token_settings: List<Text> = [
  "PRODUCER_TOKENS=shop:shop-0123456789abcdef,blog:blog-0123456789abcdef",
  "WORKER_TOKENS=wes:wes-0123456789abcdef,wanda:wanda-0123456789abcdef",
  "OPERATOR_TOKENS=olga:olga-0123456789abcdef",
]

pub fn with_server(settings: [Text] = token_settings, scene: fn()) {
  scenarios.run(main.main, settings: settings, scene)
}

pub fn client(name: Str) -> TestClient {
  as_user(name).with_header("authorization", "Bearer {name}-0123456789abcdef")
}

// Returns a client that sends this Idempotency-Key with every request.
pub fn client_with_key(name: Str, key: Str) -> TestClient {
  client(name).with_header("idempotency-key", key)
}

pub fn time_at(reply: Reply, path: Str) -> Moment {
  time.parse(reply.text_at(path)) else panic("that field is a time")
}

// Returns the new job's id.
pub fn submit(kind: Str, priority: Int = 50, max_attempts: Int = 5) -> Text {
  body = json.object().put("kind", kind).put("payload", "chore").put("priority", priority)
  client("shop").post("/jobs", body.put("max_attempts", max_attempts).finish()).text_at("id")
}

pub fn submit_keyed(key: Str = "a", kind: Str = "mail", producer: Str = "shop") -> Reply {
  body = json.object().put("kind", kind).put("payload", "chore").put("unique_key", key)
  client(producer).post("/jobs", body.finish())
}

pub fn claim_job(kinds: [Str], lease_seconds: Int = 300, worker: Str = "wes") -> Reply {
  body = json.object().put("kinds", kinds).put("lease_seconds", lease_seconds)
  client(worker).post("/claims", body.finish())
}

// Reports on the attempt that a claim's reply began.
pub fn report(claimed: Reply, outcome: Str, worker: Str = "wes", message: Text? = none) -> Reply {
  report_from(client(worker), claimed, outcome, message)
}

pub fn report_from(
  sender: TestClient,
  claimed: Reply,
  outcome: Str,
  message: Text? = none,
) -> Reply {
  var body = json.object().put("outcome", outcome)
  if message is some(text) { body = body.put("message", text) }
  sender.put(report_path(claimed), body.finish())
}

pub fn report_path(claimed: Reply) -> Text {
  "/jobs/{claimed.text_at("id")}/attempts/{claimed.int_at("lease.attempt")}"
}

pub fn show(id: Str) -> Reply { client("olga").get("/jobs/{id}") }
pub fn history(id: Str) -> Reply { client("olga").get("/jobs/{id}/attempts") }

pub fn park(id: Str) -> Reply { client("olga").post("/jobs/{id}/park", "") }
pub fn revive(id: Str) -> Reply { client("olga").post("/jobs/{id}/revive", "") }

pub fn totals() -> Reply { client("olga").get("/totals") }
pub fn show_kind(kind: Str) -> Reply { client("olga").get("/kinds/{kind}") }
pub fn hold(kind: Str) -> Reply { client("olga").post("/kinds/{kind}/hold", "") }
pub fn release(kind: Str) -> Reply { client("olga").post("/kinds/{kind}/release", "") }

pub fn park_many(filter: Str) -> Reply { client("olga").post("/kinds/mail/park", filter) }
pub fn revive_many(filter: Str) -> Reply { client("olga").post("/kinds/mail/revive", filter) }

// Pauses a kind that has no ready jobs, and leaves ten of its jobs parked.
pub fn pause(kind: Str) {
  for _ in 0..10 {
    _ = submit(kind, max_attempts: 1)
    _ = report(claim_job([kind]), "temporary_failure")
  }

  expect is_paused(kind)
}

pub fn is_paused(kind: Str) -> Bool { show_kind(kind).json_at("paused") == "true" }

// The jobs of kind "mail", which are numbered from 1 in the order that they were submitted.
pub data Mail { ids: List<Text> }

pub fn submit_mail(count: Size, max_attempts: Int = 5) -> Mail {
  Mail { ids: List.filled_by(count, _ => submit("mail", max_attempts: max_attempts)) }
}

pub fn Mail.id(self, number: Int) -> Text { @ids[number - 1] }

pub fn Mail.expect_claim(self, number: Int, lease_seconds: Int = 300) -> Reply {
  claimed = claim_job(["mail"], lease_seconds)
  expect @ids.find(claimed.text_at("id")) == number - 1
  claimed
}

pub fn Mail.expect_trial(self, number: Int, lease_seconds: Int = 300) -> Reply {
  move_clock(30s)
  trial = @expect_claim(number, lease_seconds)
  expect trial.json_at("lease.trial") == "true"
  trial
}

// Fails ten jobs in a row, which pauses the kind.
pub fn Mail.fail_ten(self, first: Int, outcome: Str = "temporary_failure") {
  for number in first..first + 10 { _ = report(@expect_claim(number), outcome) }
  expect is_paused("mail")
}
