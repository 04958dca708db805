// Scenes about what a report may carry.
import server/scenarios
import ./clients { claim_job, client, history, show, submit, token_settings }
import ./main

with scenarios

fn with_server(scene: fn()) { scenarios.run(main.main, settings: token_settings, scene) }

test "a report is taken though its message was cut inside an emoji" {
  with_server(() => {
    id = submit("mail")
    _ = claim_job(["mail"])
    (wes, path) = (client("wes"), "/jobs/{id}/attempts/1")
    expect wes.put(path, `{"outcome":"success","note":"sent"}`).status() == 400
    cut = `{"outcome":"success","message":"\ude00 sent \ud83d\ude00 \ud83d"}`
    expect wes.put(path, cut).status() == 200 and show(id).text_at("state") == "done"
    expect history(id).text_at("items.0.message") == "\u{FFFD} sent \u{1F600} \u{FFFD}"

    keyed = `{"kind":"mail","payload":1,"unique_key":"\ud83d"}`
    expect client("shop").post("/jobs", keyed).status() == 400
  })
}
