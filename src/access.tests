// Who may call each route, and what a producer can learn of other producers' jobs.
import server/scenarios { anonymous, checkpoint, served_routes, wait }
import server/two_worlds
import ./clients { claim_job, client, report, submit, submit_keyed, with_server }

with scenarios

// A route that's added fails the test until it's listed here.
// shop is a producer, wes is a worker and olga is an operator. The status is what those who are
// allowed get, for a request about a running job that has no body and no query.
const allowed: List<(Text, List<Text>, Int)> = [
  ("POST /jobs", ["shop"], 400),
  ("GET /jobs/:id", ["shop", "olga"], 200),
  ("POST /claims", ["wes"], 400),
  ("PUT /jobs/:id/attempts/:attempt", ["wes"], 400),
  ("GET /jobs/:id/attempts", ["olga"], 200),
  ("POST /jobs/:id/revive", ["olga"], 409),
  ("POST /jobs/:id/park", ["olga"], 200),
  ("GET /jobs", ["olga"], 400),
  ("GET /kinds", ["olga"], 200),
  ("GET /kinds/:name", ["olga"], 200),
  ("POST /kinds/:name/hold", ["olga"], 200),
  ("POST /kinds/:name/release", ["olga"], 200),
  ("POST /kinds/:name/park", ["olga"], 400),
  ("POST /kinds/:name/revive", ["olga"], 400),
  ("GET /totals", ["olga"], 200),
]

test "each route refuses all but its own roles" {
  with_server(() => {
    id = submit("mail")
    _ = claim_job(["mail"])
    served = served_routes().map(((method, pattern)) => "{method} {pattern}")
    expect served.sorted() == (allowed.map(row => row.0) + ["GET /healthz"]).sorted()
    expect anonymous().get("/healthz").status() == 200

    for (route, names, status) in allowed {
      (method, pattern) = route.cut(' ')
      path = (pattern else panic("a route has a path"))
        .replace(":id", id)
        .replace(":attempt", "1")
        .replace(":name", "mail")
      expect anonymous().call(method, path, "").status() == 401
      expect client("stranger").call(method, path, "").status() == 401
      for name in ["shop", "wes", "olga"] {
        expect client(name).call(method, path, "").status()
          == if names.has(name) { status } else { 403 }
      }
    }
  })
}

test "a producer can't tell that another has a job" {
  two_worlds.run(with_server, worlds => {
    _ = client("blog").post("/jobs", `{"kind":"mail","payload":"newsletter"}`)
    _ = worlds.secretly(
      owner: client("shop"),
      outsiders: [client("blog"), anonymous()],
      () => client("shop").post("/jobs", `{"kind":"mail","payload":"receipt"}`),
    )
  })
}

test "a producer can't tell that another has a job waiting with the same unique key" {
  two_worlds.run(with_server, worlds => {
    _ = worlds.secretly(owner: client("shop"), outsiders: [client("blog")], () => submit_keyed())
    expect submit_keyed(producer: "blog").status() == 201
    expect submit_keyed(producer: "blog").status() == 200
  })
}

test "a payload, a unique key, a failure's message and a token are never logged" {
  with_server(() => {
    since = checkpoint()
    _ = client("shop").post("/jobs", `{"kind":"mail","payload":"ann@example.com"}`)
    expect client("shop").post("/jobs", `{"kind":"","payload":"ann@example.com"}`).status() == 400
    expect [1, 1, 20].map(times => submit_keyed("ann@example.com".repeat(times)).status())
      == [201, 200, 400]
    claimed = claim_job(["mail"])
    for worker in ["wanda", "wes"] {
      _ = report(claimed, "permanent_failure", worker, "no mailbox for ann@example.com")
    }

    wait(10s)
    expect since.places_reached("wanda") == [:log]
    expect since.places_reached("ann@example.com").is_empty()
    expect since.places_reached("0123456789abcdef").is_empty()
  })
}
