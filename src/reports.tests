// Scenes about what a report may carry.
import server/scenarios
import ./clients {
  claim_job, client, client_with_key, history, park, report, report_from, report_path, show, submit,
  with_server,
}

with scenarios

test "a report is taken though its message was cut inside an emoji" {
  with_server(() => {
    id = submit("mail")
    (wes, path) = (client("wes"), report_path(claim_job(["mail"])))
    expect wes.put(path, `{"outcome":"success","note":"sent"}`).status() == 400
    cut = `{"outcome":"success","message":"\ude00 sent \ud83d\ude00 \ud83d"}`
    expect wes.put(path, cut).status() == 200 and show(id).text_at("state") == "done"
    expect history(id).text_at("items.0.message") == "\u{FFFD} sent \u{1F600} \u{FFFD}"

    keyed = `{"kind":"mail","payload":1,"unique_key":"\ud83d"}`
    expect client("shop").post("/jobs", keyed).status() == 400
  })
}

// A part of a message. `letters` spells a half's escape if it follows a backslash by mistake.
table Piece  | as_sent: Str | shown_alone: Str {
  nothing    | ""           | ""
  first_half | `\ud83d`     | "\u{FFFD}"
  last_half  | `\uDE00`     | "\u{FFFD}"
  emoji      | "\u{1F600}"  | "\u{1F600}"
  backslash  | `\\`         | `\`
  letters    | "ud83d"      | "ud83d"
  nul        | `\u0000`     | "\0"
}

fn shown(pieces: [Piece]) -> Text {
  match pieces {
    [] => ""
    [:first_half, :last_half, ..] => "\u{1F600}" + shown(pieces[2..])
    [piece, ..] => piece.shown_alone + shown(pieces[1..])
  }
}

test "a report's message may be any string, and only halves of surrogate pairs are changed" {
  with_server(() => {
    first = each(Piece.all)
    for second in Piece.all {
      for third in Piece.all {
        pieces = [first, second, third].filter(piece => piece != :nothing)
        sent = pieces.map(piece => piece.as_sent).join("")
        id = submit("mail")
        body = "\{\"outcome\":\"success\",\"message\": \"{sent}\" }"
        expect client("wes").put(report_path(claim_job(["mail"])), body).status() == 200
        expect history(id).text_at("items.0.message") == shown(pieces)
      }
    }
  })
}

test "a message has to be a string or null, and the rest of a report has to be right" {
  with_server(() => {
    id = submit("mail")
    (wes, path) = (client("wes"), report_path(claim_job(["mail"])))
    for message in ["1", "true", `["\ud83d"]`, "\{}", `"\ud83"`, `"\x"`, `"a","message":"b"`] {
      expect wes.put(path, "\{\"outcome\":\"success\",\"message\":{message}}").status() == 400
    }

    for body in [`{"outcome":"success\ud83d"}`, `{"outcome":"success","\ud83d":1}`] {
      expect wes.put(path, body).status() == 400
    }

    not_utf8 = concat([`{"outcome":"success","message":"`, [0xED, 0xA0, 0xBD], `"}`])
    expect wes.call_with_bytes("PUT", path, not_utf8).status() == 400
    expect wes.put(path, `{"outcome":"success","message":1}`).text_at("field") == "message"
    expect wes.put(path, `{"outcome":"success","message": null }`).status() == 200
    expect not history(id).contains("message")
  })
}

test "a report ignores its Idempotency-Key" {
  with_server(() => {
    ids = [submit("mail"), submit("mail")]
    claims = ids.map(_ => claim_job(["mail"]))
    wes = client_with_key("wes", "report-1")
    expect report_from(wes, claims[0], "temporary_failure").text_at("state") == "waiting"
    _ = park(ids[0])
    again = report_from(wes, claims[0], "temporary_failure")
    expect again.status() == 200 and again.text_at("state") == "parked"
    expect report_from(wes, claims[1], "success").status() == 200
    expect show(ids[1]).text_at("state") == "done"
  })
}

test "a report that's sent again with another message leaves the first in the history" {
  with_server(() => {
    id = submit("mail")
    claimed = claim_job(["mail"])
    for message in ["first", "second"] {
      expect report(claimed, "temporary_failure", message: message).status() == 200
    }

    expect history(id).int_at("items.size") == 1
    expect history(id).text_at("items.0.message") == "first"
  })
}
