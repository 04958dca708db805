// The callers that the scenes use, and their usual requests.
import json
import server/scenarios { Reply, TestClient, as_user }

pub const token_settings: List<Text> = [
  "PRODUCER_TOKENS=shop:shop-0123456789abcdef,blog:blog-0123456789abcdef",
  "WORKER_TOKENS=wes:wes-0123456789abcdef,wanda:wanda-0123456789abcdef",
  "OPERATOR_TOKENS=olga:olga-0123456789abcdef",
]

pub fn client(name: Str) -> TestClient {
  as_user(name).with_header("authorization", "Bearer {name}-0123456789abcdef")
}

// Returns the new job's id.
pub fn submit(kind: Str, priority: Int = 50, max_attempts: Int = 5) -> Text {
  body = json.object().put("kind", kind).put("payload", "chore").put("priority", priority)
  client("shop").post("/jobs", body.put("max_attempts", max_attempts).finish()).text_at("id")
}

pub fn claim_job(kinds: [Str], lease_seconds: Int = 300, worker: Str = "wes") -> Reply {
  body = json.object().put("kinds", kinds).put("lease_seconds", lease_seconds)
  client(worker).post("/claims", body.finish())
}

// Reports on the attempt that a claim's reply began.
pub fn report(claimed: Reply, outcome: Str, worker: Str = "wes") -> Reply {
  path = "/jobs/{claimed.text_at("id")}/attempts/{claimed.int_at("lease.attempt")}"
  client(worker).put(path, json.object().put("outcome", outcome).finish())
}

pub fn show(id: Str) -> Reply { client("olga").get("/jobs/{id}") }
pub fn history(id: Str) -> Reply { client("olga").get("/jobs/{id}/attempts") }

pub fn revive(id: Str) -> Reply { client("olga").post("/jobs/{id}/revive", "") }

// Pauses a kind that has no ready jobs, and leaves ten of its jobs parked.
pub fn pause(kind: Str) {
  for _ in 0..10 {
    _ = submit(kind, max_attempts: 1)
    _ = report(claim_job([kind]), "temporary_failure")
  }

  expect is_paused(kind)
}

pub fn is_paused(kind: Str) -> Bool {
  client("olga").get("/kinds/{kind}").json_at("paused") == "true"
}
