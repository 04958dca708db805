// Scenes about filters that a route doesn't take, in the query or in the body.
import json
import server/scenarios { anonymous }
import ./clients {
  claim_job, client, park, park_many, release, show_kind, submit, submit_mail, with_server,
}
import ./endpoints { endpoints }

with scenarios

test "a change with a filter in the wrong place is refused" {
  with_server(() => {
    (olga, job) = (client("olga"), `{"kind":"mail","payload":1}`)
    _ = submit_mail(3)
    for _ in 0..2 { _ = client("blog").post("/jobs", job) }

    misplaced = "/kinds/mail/park?producer=blog"
    expect olga.post(misplaced, "\{}").status() == 400
    expect olga.post("/kinds/mail/hold", `{"producer":"blog"}`).status() == 400
    expect client("shop").post("/jobs?priority=90", job).status() == 400
    kind = show_kind("mail")
    expect kind.int_at("submitted") == 5 and kind.int_at("counts.waiting") == 5
    expect kind.json_at("held") == "false"
    expect client("wes").post(misplaced, "\{}").status() == 403
    expect anonymous().post(misplaced, "\{}").status() == 401

    expect park_many(`{"producer":"blog"}`).int_at("changed") == 2
    expect olga.post("/kinds/mail/revive?parked_for=operator", "\{}").status() == 400
    expect show_kind("mail").int_at("counts.parked") == 2
    expect olga.post("/kinds/mail/hold", "\{}").status() == 200
    expect release("mail").status() == 200
  })
}

test "a list with a filter that it doesn't take is refused" {
  with_server(() => {
    olga = client("olga")
    for kind in ["mail", "sms"] { _ = submit(kind) }
    for filter in ["knd=mail", "kind=", "producer=blog"] {
      expect olga.get("/jobs?state=waiting&{filter}").status() == 400
    }

    expect olga.get("/totals?kind=sms").status() == 400
    expect olga.get("/kinds?paused=true").status() == 400
    expect olga.get("/jobs?state=waiting&kind=mail&cursor=&limit=5").int_at("items.size") == 1
    expect anonymous().get("/healthz?x=1").status() == 200
  })
}

// Filters that some route takes, with values that it would take, and some near misses.
const filters: List<(Text, Text)> = [
  ("cursor", ""),
  ("limit", "5"),
  ("state", "waiting"),
  ("kind", "mail"),
  ("producer", "blog"),
  ("submitted_from", "2027-01-01T00:00:00.000Z"),
  ("parked_for", "operator"),
  ("producer", ""),
  ("Kind", "mail"),
  ("kind[]", "mail"),
  ("name", "mail"),
  ("", "mail"),
]

test "every route refuses each name that it doesn't take, in the query or in the body" {
  with_server(() => {
    endpoint = each(endpoints)
    jobs = submit_mail(3)
    _ = claim_job(["mail"])
    _ = park(jobs.id(2))
    target = endpoint.target(jobs.id(if endpoint.pattern.ends_with("/revive") { 2 } else { 1 }))
    (caller, method, before) = (client(endpoint.callers[0]), endpoint.method, show_kind("mail"))
    for (name, value) in filters {
      if not endpoint.query_names.has(name) {
        query = "{name.percent_encode()}={value}"
        expect caller.call(method, target + query, endpoint.body).status() == 400
      }

      if not endpoint.body_names.has(name) {
        var body = json.parse(endpoint.body).tree()
        expect body.put(name, json.from_text(value))
        expect caller.call(method, target, body.json()).status() == 400
      }
    }

    expect show_kind("mail").body == before.body
    expect caller.call(method, target, endpoint.body).status() is 200 | 201
  })
}

test "a change to one job or kind takes only an empty body or an empty object" {
  with_server(() => {
    id = submit("mail")
    olga = client("olga")
    allowed = each("", "\{}", " \{ }\n")
    for path in [
      "/kinds/mail/hold",
      "/kinds/mail/release",
      "/jobs/{id}/park",
      "/jobs/{id}/revive",
    ] {
      for body in ["null", "[]", `""`, " ", "\{", "\{}\{}", "producer=blog", `{"producer":null}`] {
        expect olga.post(path, body).status() == 400
        expect client("wes").post(path, body).status() == 403
      }

      expect olga.post(path, allowed).status() == 200
    }
  })
}

test "a query's name is judged as it's decoded, with or without a value" {
  with_server(() => {
    olga = client("olga")
    for kind in ["mail", "sms"] { _ = submit(kind) }
    expect olga.get("/jobs?&state=waiting&&%6bind=sms&").int_at("items.size") == 1
    for filter in ["kind", "producer", "%zz=1", "kind+=sms", "kind=sms&kind=", "?kind=sms"] {
      expect olga.get("/jobs?state=waiting&{filter}").status() == 400
    }
  })
}

test "a wrong role is refused before a bad request, and that before an unknown job or kind" {
  with_server(() => {
    (olga, wes) = (client("olga"), client("wes"))
    expect park("nothing").status() == 404
    expect olga.post("/jobs/nothing/park?x=1", "").status() == 400
    expect olga.post("/jobs/nothing/park", `{"x":1}`).status() == 400

    expect olga.post("/kinds/nope/park", "\{}").status() == 404
    expect olga.post("/kinds/nope/park", `{"parked_for":"operator"}`).status() == 400
    expect wes.post("/kinds/nope/park", `{"parked_for":"operator"}`).status() == 403

    expect wes.put("/jobs/nothing/attempts/1", `{"outcome":"success"}`).status() == 404
    expect wes.put("/jobs/nothing/attempts/1", `{"outcome":"success","message":1}`).status() == 400
  })
}

test "a HEAD takes the same callers and the same query as its GET" {
  with_server(() => {
    for (name, target, status) in [
      ("olga", "/totals", 200),
      ("olga", "/kinds?limit=1", 200),
      ("olga", "/jobs?state=waiting&kind=mail&limit=1", 200),
      ("olga", "/totals?limit=1", 400),
      ("olga", "/jobs?state=waiting&producer=shop", 400),
      ("wes", "/totals", 403),
    ] {
      expect client(name).call("HEAD", target, "").status() == status
    }
  })
}
