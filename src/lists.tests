// Scenes about the lists and counts that an operator reads.
import server/scenarios { Reply }
import ./clients { claim_job, client, park, report, show_kind, submit, totals, with_server }

with scenarios

test "operators see the counts of each kind, and their totals" {
  with_server(() => {
    for kind in ["mail", "thumbnail", "mail"] { _ = submit(kind) }
    olga = client("olga")
    expect totals().body == `{"submitted":3,"counts":{"waiting":3,"running":0,"done":0,"parked":0}}`
    expect show_kind("mail").int_at("counts.waiting") == 2
    expect show_kind("video").status() == 404

    first = olga.get("/kinds?limit=1")
    expect first.int_at("items.size") == 1 and first.text_at("items.0.name") == "mail"
    expect olga.get("/kinds?cursor={first.text_at("next")}").text_at("items.0.name") == "thumbnail"
  })
}

test "operators find parked jobs, of one kind or of all" {
  with_server(() => {
    ids = ["mail", "mail.bulk", "mail"].map(kind => submit(kind))
    for _ in ids {
      _ = report(claim_job(["mail", "mail.bulk"]), "permanent_failure")
    }

    waiting = submit("mail")

    olga = client("olga")
    expect olga.get("/jobs?state=parked").int_at("items.size") == 3
    expect olga.get("/jobs?state=waiting").text_at("items.0.id") == waiting
    first = olga.get("/jobs?state=parked&kind=mail&limit=1")
    rest = olga.get("/jobs?state=parked&kind=mail&cursor={first.text_at("next")}")
    expect first.text_at("items.0.id") == ids[0]
    expect rest.int_at("items.size") == 1 and rest.text_at("items.0.id") == ids[2]
    expect olga.get("/jobs?state=lost").status() == 400
  })
}

test "a list has 100 items to a page, unless the caller asks for 1 to 500" {
  with_server(() => {
    for _ in 0..101 { _ = submit("mail") }
    olga = client("olga")
    expect olga.get("/jobs?state=waiting").int_at("items.size") == 100
    expect olga.get("/jobs?state=waiting&limit=500").int_at("items.size") == 101
    for limit in [0, 501] {
      expect olga.get("/jobs?state=waiting&limit={limit}").status() == 400
    }
  })
}

fn ids_in(page: Reply) -> List<Text> {
  List.filled_by(Size(page.int_at("items.size")), at => page.text_at("items.{at}.id"))
}

test "jobs are listed by kind and then by age, and a cursor outlasts the job that it points at" {
  with_server(() => {
    ids = ["sms", "mail", "sms", "mail"].map(kind => submit(kind))
    olga = client("olga")
    expect ids_in(olga.get("/jobs?state=waiting")) == [ids[1], ids[3], ids[0], ids[2]]
    first = olga.get("/jobs?state=waiting&limit=2")
    expect ids_in(first) == [ids[1], ids[3]]

    _ = park(ids[3])
    rest = olga.get("/jobs?state=waiting&limit=2&cursor={first.text_at("next")}")
    expect ids_in(rest) == [ids[0], ids[2]] and not rest.body.contains(`"next"`)
    unknown = olga.get("/jobs?state=waiting&kind=nope")
    expect unknown.status() == 200 and ids_in(unknown).is_empty()
  })
}
