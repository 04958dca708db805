// Scenes about filters that a route doesn't take, in the query or in the body.
import server/scenarios { anonymous }
import ./clients { client, park_many, release, show_kind, submit, submit_mail, token_settings }
import ./main

with scenarios

fn with_server(scene: fn()) { scenarios.run(main.main, settings: token_settings, scene) }

test "a change with a filter in the wrong place is refused" {
  with_server(() => {
    (olga, job) = (client("olga"), `{"kind":"mail","payload":1}`)
    _ = submit_mail(3)
    for _ in 0..2 { _ = client("blog").post("/jobs", job) }

    misplaced = "/kinds/mail/park?producer=blog"
    expect olga.post(misplaced, "\{}").status() == 400
    expect olga.post("/kinds/mail/hold", `{"producer":"blog"}`).status() == 400
    expect client("shop").post("/jobs?priority=90", job).status() == 400
    kind = show_kind("mail")
    expect kind.int_at("submitted") == 5 and kind.int_at("counts.waiting") == 5
    expect kind.json_at("held") == "false"
    expect client("wes").post(misplaced, "\{}").status() == 403
    expect anonymous().post(misplaced, "\{}").status() == 401

    expect park_many(`{"producer":"blog"}`).int_at("changed") == 2
    expect olga.post("/kinds/mail/revive?parked_for=operator", "\{}").status() == 400
    expect show_kind("mail").int_at("counts.parked") == 2
    expect olga.post("/kinds/mail/hold", "\{}").status() == 200
    expect release("mail").status() == 200
  })
}

test "a list with a filter that it doesn't take is refused" {
  with_server(() => {
    olga = client("olga")
    for kind in ["mail", "sms"] { _ = submit(kind) }
    for filter in ["knd=mail", "kind=", "producer=blog"] {
      expect olga.get("/jobs?state=waiting&{filter}").status() == 400
    }

    expect olga.get("/totals?kind=sms").status() == 400
    expect olga.get("/kinds?paused=true").status() == 400
    expect olga.get("/jobs?state=waiting&kind=mail&cursor=&limit=5").int_at("items.size") == 1
    expect anonymous().get("/healthz?x=1").status() == 200
  })
}
