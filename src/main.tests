// These tests run the real server on a simulated network, disk and clock.
import server/scenarios { Reply, TestClient, anonymous, as_user, kill, start }

with scenarios

fn token(name: Str) -> Text { "{name}-0123456789abcdef" }

fn with_server(scene: fn()) {
  tokens = [
    "OPERATOR_TOKENS=olga:{token("olga")}",
    "WORKER_TOKENS=ann:{token("ann")},bo:{token("bo")}",
  ]

  scenarios.run(main, settings: tokens, scene)
}

fn client(name: Str) -> TestClient {
  as_user(name).with_header("authorization", "Bearer {token(name)}")
}

fn operator() -> TestClient { client("olga") }

// Returns a title with two scenes and two connection speeds.
fn brief_json(budget: Int) -> Text {
  `{"name":"Cup final","source":"films/final.mov",`
    + `"scenes":[{"start_ms":0,"duration_ms":2000},{"start_ms":60000,"duration_ms":6000}],`
    + `"pictures":[{"width":640,"height":360},{"width":1920,"height":1080}],`
    + `"connections_kbps":[500,5000],"trial_budget":`
    + "{budget}}"
}

test "only an operator may submit a title" {
  with_server(() => {
    expect anonymous().post("/titles", brief_json(4)).status() == 401
    expect client("stranger").post("/titles", brief_json(4)).status() == 401
    expect client("ann").post("/titles", brief_json(4)).status() == 403
    expect operator().post("/titles", brief_json(4)).status() == 201
  })
}

test "a title that makes no sense is refused, with the reason" {
  with_server(() => {
    for (good, bad, reason) in [
      ("Cup final", " ", "1 to 200 characters"),
      ("60000", "1999", "not overlapping"),
      (`"duration_ms":2000`, `"duration_ms":0`, "duration_ms"),
      ("1920", "2", "more pixels"),
      ("[500,5000]", "[]", "1 to 20 speeds"),
      ("[500,5000]", "[500,500]", "each faster"),
      (`"trial_budget":4`, `"trial_budget":1`, "a trial of every scene"),
      (`"trial_budget":4`, `"trial_budget":5001`, "trial_budget"),
      (`"name"`, `"target_quality":100.01,"name"`, "target_quality"),
    ] {
      reply = operator().post("/titles", brief_json(4).replace(good, bad))
      expect reply.status() == 400 and reply.contains(reason)
    }
  })
}

// Submits a title, and returns its path.
fn submit(budget: Int) -> Text {
  "/titles/{operator().post("/titles", brief_json(budget)).text_at("id")}"
}

test "a new title has its first round ordered, and survives a crash" {
  with_server(() => {
    title = submit(50)
    kill()
    start([])
    expect operator().get(title).text_at("status") == "trialing"
    expect operator().get(title).json_at("trials") == `{"budget":50,"ordered":4,"reported":0}`
    expect operator().get("/titles/nothing").status() == 404
  })
}
