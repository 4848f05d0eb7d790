// Revising a title, and what the revision inherits.
import json
import tasks
import server/scenarios
import ../main { with_server }
import ./steps {
  SentBrief, approve, claim_job, cup_final, do_full_encode, do_trial, everything_about,
  fail_next_job, full_result, give_back, is_conflict, jobs_of, ladder_of, last_job, one_more_trial,
  operator, path_of, proposed_title, restart, retry, reused_in, revise, send, status_of, submit,
  title_of, trailer,
}

with scenarios

// Returns a ready revision, whose ladder is 475 and 1,900 and 4,750. Its originals are removed.
fn thrice_encoded_title() -> Text {
  first = proposed_title()
  second = path_of(revise(first, one_more_trial))
  do_trial(4_750, 4_700_000, 96)
  for _ in 0..2 {
    reply = approve(second)
    expect reply.status() == 200 and reply.text_at("status") == "encoding"
  }

  expect jobs_of(second) == ["1 trial 4750", "2 full 475", "3 full 4750"]
  expect is_conflict(revise(second, one_more_trial), "cannot_revise")
  for kbps in [475, 4_750] { do_full_encode(kbps) }
  expect status_of(second) == "ready" and status_of(first) == "proposed"

  changes = `{"trial_budget":1,"connections_kbps":[500,2000,5000],"needs_approval":false}`
  third = path_of(revise(second, changes))
  before = everything_about(third)
  for title in [first, second] { expect operator().delete(title).status() == 204 }
  restart(:sigterm)
  expect everything_about(third) == before
  expect revise(first, one_more_trial).status() == 404 and approve(first).status() == 404

  do_trial(1_900, 1_850_000, 85)
  shown = operator().get(third)
  expect shown.text_at("status") == "encoding" and reused_in(shown) == [475, 4_750]
  expect jobs_of(third) == ["1 trial 1900", "2 full 1900"]
  do_full_encode(1_900)
  third
}

test "a revision's brief has each field that it was sent, and the original's for the rest" {
  with_server(() => {
    title = submit(SentBrief {
      ..cup_final(budget: 2),
      target_quality: 90,
      max_quality_jump: 5,
      needs_approval: true,
      keep_within: 2,
    })

    for _ in 0..2 { do_trial(475, 100_000, 71.236) }

    brief = operator().get(title).json_at("brief").replace(`"trial_budget":2`, `"trial_budget":0`)

    for (field, was, sent) in [
      ("name", `"Cup final"`, `"Replay"`),
      ("pictures", "[", `[{"width":2,"height":2},`),
      ("connections_kbps", "[500,5000]", "[700]"),
      ("target_quality", "90.00", "80.00"),
      ("max_quality_jump", "5.00", "7.50"),
      ("needs_approval", "true", "false"),
      ("keep_within", "2.00", "0.00"),
    ] {
      expected = brief.replace("\"{field}\":{was}", "\"{field}\":{sent}")
      value = json.parse(expected).at(field).json()
      expect expected != brief
      expect revise(title, "\{\"trial_budget\":0,\"{field}\":{value}}").json_at("brief") == expected
    }
  })
}

test "a revision that makes no sense is refused, and adds no title" {
  with_server(() => {
    title = proposed_title()
    for bad in ["\{}", `{"trial_budget":-1}`, `{"trial_budget":5001}`] {
      expect revise(title, bad).status() == 400
    }

    for (field, value) in [
      ("source", `"films/trailer.mov"`),
      ("source", "null"),
      ("scenes", `[{"start_ms":0,"duration_ms":8000}]`),
      ("pictures", `[{"width":1280,"height":720}]`),
      ("pictures", `[{"width":1280,"height":720},{"width":640,"height":360}]`),
      ("name", `" "`),
      ("name", "null"),
      ("connections_kbps", "[500,500]"),
      ("target_quality", "100.01"),
      ("max_quality_jump", "-1"),
      ("needs_approval", "1"),
    ] {
      reply = revise(title, "\{\"trial_budget\":1,\"{field}\":{value}}")
      expect reply.status() == 400 and reply.contains(field)
    }

    expect revise("/titles/nothing", one_more_trial).status() == 404
    expect operator().post("/titles", json.encode(cup_final(budget: 0))).status() == 400
    expect operator().get("/titles").int_at("titles.size") == 1
  })
}

test "a title can't be revised while a job is queued, running or about to be retried" {
  with_server(() => {
    title = submit(trailer)
    if each(false, true) { do_trial(475, 470_000, 96) }
    expect is_conflict(revise(title, one_more_trial), "cannot_revise")
    job = claim_job("ann")
    expect is_conflict(revise(title, one_more_trial), "cannot_revise")
    give_back("ann", job)
    expect is_conflict(revise(title, one_more_trial), "cannot_revise")
    expect operator().get("/titles").int_at("titles.size") == 1
  })
}

test "a revision orders only what it didn't inherit, and leaves its original as it was" {
  with_server(() => {
    original = proposed_title()
    before = everything_about(original)
    created = revise(original, one_more_trial)
    revision = path_of(created)
    expect created.text_at("status") == "trialing"
    expect "/titles/{created.text_at("revision_of")}" == original
    expect jobs_of(revision) == ["1 trial 4750"]
    do_trial(4_750, 4_700_000, 96)

    shown = operator().get(revision)
    expect shown.text_at("status") == "proposed"
    expect shown.json_at("trials")
      == `{"budget":1,"ordered":1,"reported":1,"stop_reason":"budget_spent"}`
    expect ladder_of(shown) == [(475, "[500]"), (4_750, "[5000]")]
    expect shown.int_at("gaps.size") == 1 and shown.json_at("gaps.0.jump") == "26.00"

    evidence = operator().get("{revision}/evidence")
    expect evidence.json_at("settings.0.scenes") == `[{"bytes":470000,"quality":70.00}]`
    for at, (kbps, inherited) in [(475, "true"), (4_750, "false")] {
      expect evidence.int_at("settings.{at}.setting.kbps") == kbps
      expect evidence.json_at("settings.{at}.inherited") == inherited
      expect evidence.int_at("settings.{at}.round") == at
    }

    expect everything_about(original) == before
  })
}

test "a revision orders an abandoned setting and a failed full encode again" {
  with_server(() => {
    hopeless = submit(SentBrief { ..trailer, needs_approval: true })
    fail_next_job()
    revision = path_of(revise(hopeless, one_more_trial))
    do_trial(475, 470_000, 96)
    expect approve(revision).status() == 200
    fail_next_job()
    expect status_of(revision) == "failed"

    last = path_of(revise(revision, `{"trial_budget":0,"needs_approval":false}`))
    expect status_of(last) == "encoding"
    expect jobs_of(last) == ["1 full 475"] and last_job(last) == ("queued", 0)
  })
}

test "a revision queues behind the titles that came before it" {
  with_server(() => {
    original = proposed_title()
    other = submit(trailer)
    revision = path_of(revise(original, one_more_trial))
    expect title_of(claim_job("ann")) == other and title_of(claim_job("ann")) == revision
  })
}

test "a revision reuses its original's full encodes, even once that's removed" {
  with_server(() => {
    shown = operator().get(thrice_encoded_title())
    expect shown.text_at("status") == "ready" and shown.int_at("ladder.1.job.number") == 2
    expect ladder_of(shown) == [(475, "[500]"), (1_900, "[2000]"), (4_750, "[5000]")]
    expect shown.int_at("gaps.size") == 2
    expect [0, 1].map(at => Text(shown.json_at("gaps.{at}.jump"))) == ["15.00", "11.00"]
  })
}

test "a revision passes on an encode that it doesn't use, and may be ready at once" {
  with_server(() => {
    lower = revise(thrice_encoded_title(), `{"trial_budget":0,"target_quality":80}`)
    expect lower.text_at("status") == "ready" and jobs_of(path_of(lower)).is_empty()
    expect ladder_of(lower) == [(475, "[500]"), (1_900, "[2000,5000]")]
    expect reused_in(lower) == [475, 1_900]
    evidence = operator().get("{path_of(lower)}/evidence")
    expect evidence.int_at("settings.1.setting.kbps") == 4_750
    expect evidence.json_at("settings.1.inherited") == "true"
    expect evidence.text_at("settings.1.verdict") == "unbeaten"

    higher = revise(path_of(lower), `{"trial_budget":0,"target_quality":95,"needs_approval":true}`)
    expect higher.text_at("status") == "proposed" and reused_in(higher) == [475, 1_900, 4_750]
    expect approve(path_of(higher)).text_at("status") == "ready"
    expect claim_job("ann").status() == 204
  })
}

test "two revisions of one title each judge what they inherit by their own trials" {
  with_server(() => {
    original = thrice_encoded_title()
    changes = `{"trial_budget":1,"connections_kbps":[500,1000,2000,5000]}`
    same = path_of(revise(original, changes))
    do_trial(950, 900_000, 65)
    shown = operator().get(same)
    expect shown.text_at("status") == "ready" and reused_in(shown) == [475, 1_900, 4_750]
    expect ladder_of(shown) == [(475, "[500,1000]"), (1_900, "[2000]"), (4_750, "[5000]")]
    evidence = operator().get("{same}/evidence")
    expect evidence.text_at("settings.3.verdict") == "beaten"
    expect evidence.int_at("settings.3.beaten_by.setting.kbps") == 475

    better = path_of(revise(original, changes))
    do_trial(950, 460_000, 75)
    expect operator().get("{better}/evidence").text_at("settings.0.verdict") == "beaten"
    other = operator().get(better)
    expect ladder_of(other).map(it => it.0) == [950, 1_900, 4_750]
    expect other.int_at("gaps.size") == 2 and other.json_at("gaps.0.jump") == "11.00"
    expect other.json_at("gaps.1")
      == `{"kind":"may_not_fit","connection_kbps":500,"ordered_kbps":950}`
    expect jobs_of(better) == ["1 trial 950", "2 full 950"]
    do_full_encode(950)
    expect status_of(better) == "ready" and operator().get(same).body == shown.body
  })
}

test "a revision that races its original's approval gets nothing that's half done" {
  with_server(() => {
    original = proposed_title()
    changes = `{"trial_budget":0,"needs_approval":false}`
    (revised, approved) =
      simulate(only: [], () => tasks.all(() => revise(original, changes), () => approve(original)))
    expect approved.status() == 200 and jobs_of(original) == ["1 trial 475", "2 full 475"]
    expect is_conflict(revised, "cannot_revise") or jobs_of(path_of(revised)) == ["1 full 475"]
  })
}

test "whatever fails, a revision that was accepted has all that it inherited" {
  with_server(() => {
    original = submit(trailer)
    do_trial(475, 470_000, 96)
    do_full_encode(475)
    (revised, _) = simulate(() => {
      tasks.all(() => revise(original, `{"trial_budget":0}`), () => operator().delete(original))
    })

    if revised.end is :status(201) {
      shown = operator().get(path_of(revised))
      expect shown.text_at("status") == "ready" and reused_in(shown) == [475]
    }

    expect claim_job("ann").status() == 204
  })
}

test "a request to revise that deserves both 400 and 409 gets 400" {
  with_server(() => {
    title = submit(trailer)
    expect claim_job("olga").status() == 201
    drops_a_picture = `{"trial_budget":1,"pictures":[{"width":1280,"height":720}]}`
    expect revise(title, drops_a_picture).status() == 400
    expect is_conflict(revise(title, one_more_trial), "cannot_revise")
  })
}

test "a failed full encode that's retried after its title was revised is made by both titles" {
  with_server(() => {
    original = submit(trailer)
    do_trial(475, 470_000, 96)
    fail_next_job()
    revision = path_of(revise(original, `{"trial_budget":0}`))
    expect retry(original, 2).status() == 200

    encodes = [(original, 2, "b.mp4"), (revision, 1, "c.mp4")]
    for (title, number, location) in encodes {
      job = claim_job("ann")
      expect title_of(job) == title and job.int_at("job") == number
      expect job.text_at("kind") == "full" and job.int_at("setting.kbps") == 475
      expect send("ann", job, "result", full_result(1, location)).status() == 204
    }

    for (title, _, location) in encodes {
      expect status_of(title) == "ready"
      expect operator().get(title).text_at("ladder.0.job.encode.location") == location
    }

    expect operator().delete(original).status() == 204 and status_of(revision) == "ready"
  })
}
