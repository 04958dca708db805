// Who may call each route, and what a producer can learn of other producers' jobs.
import server/scenarios { anonymous, checkpoint, wait }
import server/two_worlds
import ./clients { claim_job, client, report, submit, submit_keyed, with_server }
import ./endpoints { endpoints }

with scenarios

test "each route refuses all but its own roles, whether or not the request is a good one" {
  with_server(() => {
    id = submit("mail")
    _ = claim_job(["mail"])
    expect anonymous().get("/healthz").status() == 200

    for endpoint in endpoints {
      (method, path) = (endpoint.method, endpoint.path(id))
      others = ["shop", "wes", "olga"].filter(name => not endpoint.callers.has(name))
      for (target, body) in [(path, ""), (endpoint.target(id), endpoint.body)] {
        expect anonymous().call(method, target, body).status() == 401
        expect client("stranger").call(method, target, body).status() == 401
        for name in others {
          expect client(name).call(method, target, body).status() == 403
        }
      }

      for name in endpoint.callers {
        expect client(name).call(method, path, "").status() == endpoint.bare_status
      }
    }
  })
}

test "a job is shown only to its producer and to operators" {
  with_server(() => {
    id = submit("mail")
    expect client("shop").get("/jobs/{id}").status() == 200
    expect client("olga").get("/jobs/{id}").status() == 200
    expect client("blog").get("/jobs/{id}").status() == 404
    expect client("olga").get("/jobs/nothing").status() == 404
  })
}

test "a producer can't tell that another has a job" {
  two_worlds.run(with_server, worlds => {
    _ = client("blog").post("/jobs", `{"kind":"mail","payload":"newsletter"}`)
    _ = worlds.secretly(
      owner: client("shop"),
      outsiders: [client("blog"), anonymous()],
      () => client("shop").post("/jobs", `{"kind":"mail","payload":"receipt"}`),
    )
  })
}

test "a producer can't tell that another has a job waiting with the same unique key" {
  two_worlds.run(with_server, worlds => {
    _ = worlds.secretly(owner: client("shop"), outsiders: [client("blog")], () => submit_keyed())
    expect submit_keyed(producer: "blog").status() == 201
    expect submit_keyed(producer: "blog").status() == 200
  })
}

test "a payload, a unique key, a failure's message and a token are never logged" {
  with_server(() => {
    since = checkpoint()
    _ = client("shop").post("/jobs", `{"kind":"mail","payload":"ann@example.com"}`)
    expect client("shop").post("/jobs", `{"kind":"","payload":"ann@example.com"}`).status() == 400
    expect [1, 1, 20].map(times => submit_keyed("ann@example.com".repeat(times)).status())
      == [201, 200, 400]
    claimed = claim_job(["mail"])
    for worker in ["wanda", "wes"] {
      _ = report(claimed, "permanent_failure", worker, "no mailbox for ann@example.com")
    }

    wait(10s)
    expect since.places_reached("wanda") == [:log]
    expect since.places_reached("ann@example.com").is_empty()
    expect since.places_reached("0123456789abcdef").is_empty()
  })
}
