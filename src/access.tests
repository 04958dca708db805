// Who may call each route. A route that's added fails this test until it's listed here.
import server/scenarios { anonymous, served_routes }
import ./clients { claim_job, client, submit, token_settings }
import ./main

with scenarios

fn with_server(scene: fn()) { scenarios.run(main.main, settings: token_settings, scene) }

// shop is a producer, wes is a worker and olga is an operator. The status is what those who are
// allowed get, for a request about a running job that has no body and no query.
const allowed: List<(Text, List<Text>, Int)> = [
  ("POST /jobs", ["shop"], 400),
  ("GET /jobs/:id", ["shop", "olga"], 200),
  ("POST /claims", ["wes"], 400),
  ("PUT /jobs/:id/attempts/:attempt", ["wes"], 400),
  ("GET /jobs/:id/attempts", ["olga"], 200),
  ("POST /jobs/:id/revive", ["olga"], 409),
  ("GET /jobs", ["olga"], 400),
  ("GET /kinds", ["olga"], 200),
  ("GET /kinds/:name", ["olga"], 200),
  ("GET /totals", ["olga"], 200),
]

test "each route refuses all but its own roles" {
  with_server(() => {
    id = submit("mail")
    _ = claim_job(["mail"])
    served = served_routes().map(((method, pattern)) => "{method} {pattern}")
    expect served.sorted() == (allowed.map(row => row.0) + ["GET /healthz"]).sorted()
    expect anonymous().get("/healthz").status() == 200

    for (route, names, status) in allowed {
      (method, pattern) = route.cut(' ')
      path = (pattern else panic("a route has a path"))
        .replace(":id", id)
        .replace(":attempt", "1")
        .replace(":name", "mail")
      expect anonymous().call(method, path, "").status() == 401
      expect client("stranger").call(method, path, "").status() == 401
      for name in ["shop", "wes", "olga"] {
        expect client(name).call(method, path, "").status()
          == if names.has(name) { status } else { 403 }
      }
    }
  })
}
