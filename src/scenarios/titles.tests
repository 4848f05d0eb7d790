// Submitting, listing and removing titles.
import json
import server/scenarios { kill, start }
import ../main { with_server }
import ./steps {
  claim_job, cup_final, decided_title, is_conflict, operator, proposed_title, revise, score, send,
  status_of, submit, title_of, trailer,
}

with scenarios

test "a new title has its first round ordered, and survives a crash" {
  with_server(() => {
    title = submit(cup_final(budget: 50))
    kill()
    start([])
    expect status_of(title) == "trialing"
    expect operator().get(title).json_at("trials") == `{"budget":50,"ordered":4,"reported":0}`
    expect operator().get("/titles/nothing").status() == 404
  })
}

test "a title that makes no sense is refused, with the reason" {
  with_server(() => {
    for (good, bad, reason) in [
      ("Cup final", " ", "1 to 200 characters"),
      ("60000", "1999", "not overlapping"),
      (`"duration_ms":2000`, `"duration_ms":0`, "duration_ms"),
      ("1920", "2", "more pixels"),
      ("[500,5000]", "[]", "1 to 20 speeds"),
      ("[500,5000]", "[500,500]", "each faster"),
      (`"trial_budget":4`, `"trial_budget":1`, "a trial of every scene"),
      (`"trial_budget":4`, `"trial_budget":0`, "trial_budget: must be 1 to 5000"),
      (`"trial_budget":4`, `"trial_budget":5001`, "trial_budget: must be 1 to 5000"),
      (`"name"`, `"target_quality":100.01,"name"`, "target_quality"),
    ] {
      reply = operator().post("/titles", json.encode(cup_final(budget: 4)).replace(good, bad))
      expect reply.status() == 400 and reply.contains(reason)
    }
  })
}

test "keep_within is 0 unless it's sent, and has to be a score" {
  with_server(() => {
    title = proposed_title()
    expect operator().get(title).json_at("brief.keep_within") == "0.00"
    for bad in ["-1", "100.01", "0.001", "null"] {
      fields = "\"keep_within\":{bad},\"trial_budget\""
      for reply in [
        operator()
          .post("/titles", json.encode(cup_final(budget: 4)).replace(`"trial_budget"`, fields)),
        revise(title, "\{{fields}:1}"),
      ] {
        expect reply.status() == 400 and reply.contains("keep_within")
      }
    }

    expect operator().get("/titles").int_at("titles.size") == 1
  })
}

test "titles and jobs are listed in pages" {
  with_server(() => {
    (older, newer) = (decided_title(), submit(cup_final(budget: 2)))
    first = operator().get("/titles?limit=1")
    expect "/titles/{first.text_at("titles.0.id")}" == newer
    second = operator().get("/titles?limit=1&from={first.text_at("next")}")
    expect second.text_at("titles.0.status") == "encoding" and not second.contains("next")

    jobs = operator().get("{older}/jobs?limit=4")
    expect jobs.int_at("jobs.3.scene") == 1 and jobs.text_at("jobs.3.worker") == "ann"
    rest = operator().get("{older}/jobs?from={jobs.text_at("next")}")
    expect rest.int_at("jobs.size") == 2 and rest.text_at("jobs.0.kind") == "full"
  })
}

test "removing a title withdraws its jobs, and leaves the others'" {
  with_server(() => {
    (removed, kept) = (submit(cup_final(budget: 2)), submit(cup_final(budget: 2)))
    held = claim_job("ann")
    expect operator().delete(removed).status() == 204
    expect operator().delete(removed).status() == 404
    expect operator().get("{removed}/jobs").status() == 404
    expect is_conflict(send("ann", held, "result", score), "lease_lost")
    expect title_of(claim_job("ann")) == kept
  })
}

test "a page has 1 to 200 titles or jobs" {
  with_server(() => {
    for list in ["/titles", "{submit(trailer)}/jobs"] {
      for (limit, status) in [(0, 400), (200, 200), (201, 400)] {
        expect operator().get("{list}?limit={limit}").status() == status
      }
    }
  })
}
