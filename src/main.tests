// The tests here and in scenarios/ run the real server on a simulated network, disk and clock.
// These are the ones that cover every route, and that folder has a file for each other subject.
import json
import server/access_test { Customer }
import server/request_search
import server/scenarios { anonymous }
import ./scenarios/steps {
  approve, claim_job, client, cup_final, decided_title, do_full_encode, encoded, fail_next_job,
  one_more_trial, operator, path_of, proposed_title, retry, revise, score, send, submit, token,
}

with scenarios

pub fn with_server(scene: fn()) {
  tokens = [
    "OPERATOR_TOKENS=olga:{token("olga")}",
    "WORKER_TOKENS=ann:{token("ann")},bo:{token("bo")},cy:{token("cy")}",
  ]

  scenarios.run(main, settings: tokens, scene)
}

test "only an operator may submit a title" {
  with_server(() => {
    sent = json.encode(cup_final(budget: 4))
    expect anonymous().post("/titles", sent).status() == 401
    expect client("stranger").post("/titles", sent).status() == 401
    expect client("ann").post("/titles", sent).status() == 403
    expect operator().post("/titles", sent).status() == 201
  })
}

test "workers can't use the operators' routes, and strangers can't use any" {
  with_server(() => {
    title = submit(cup_final(budget: 2))
    lease = "/leases/{claim_job("ann").text_at("lease")}"
    for path in ["/titles", title, "{title}/evidence", "{title}/jobs"] {
      expect client("ann").get(path).status() == 403 and anonymous().get(path).status() == 401
    }

    for (caller, status) in [(client("ann"), 403), (anonymous(), 401)] {
      expect caller.post("{title}/jobs/1/retry", "").status() == status
      expect caller.post("{title}/approve", "").status() == status
      expect caller.post("{title}/revisions", one_more_trial).status() == status
      expect caller.delete(title).status() == status
    }

    for path in ["/leases", "{lease}/result", "{lease}/progress", "{lease}/failure"] {
      expect anonymous().post(path, score).status() == 401
    }
  })
}

test "the health check needs no token" {
  with_server(() => { expect anonymous().get("/healthz").status() == 200 })
}

// Passes through every kind of write, so that the search can replay them in other orders.
fn use_every_route(_name: Str) -> Customer {
  title = decided_title()
  job = claim_job("bo")
  expect send("bo", job, "progress", `{"percent":40}`).status() == 200
  expect send("bo", job, "result", encoded).status() == 204
  fail_next_job(second_worker: "bo")
  expect retry(title, 6).status() == 200
  do_full_encode(4_750, worker: "bo")

  revision = path_of(revise(proposed_title(), `{"trial_budget":0}`))
  expect approve(revision).status() == 200
  do_full_encode(475, worker: "bo")
  Customer { people: [operator(), client("ann"), client("bo")] }
}

test "no sequence of requests breaks a rule or causes a panic" (seed: request_search.Seed) {
  set_time_limit(5m)
  request_search.run(with_server, seed, use_every_route)
}
