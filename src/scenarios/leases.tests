// Claiming a job, holding it and reporting its result.
import tasks
import server/scenarios { kill, start, wait }
import ../main { with_server }
import ./steps {
  claim_and_give_back, claim_job, crash, cup_final, do_full_encode, do_trial, good_score,
  is_conflict, last_job, operator, score, send, submit, title_of, trailer, workers,
}

with scenarios

test "workers get each scene in turn, oldest title first, until none is left" {
  with_server(() => {
    titles = [submit(cup_final(budget: 2)), submit(cup_final(budget: 2))]
    expect claim_job("ann", "full").status() == 204
    for i in 0..4 {
      job = claim_job("ann")
      expect title_of(job) == titles[i / 2]
      expect job.text_at("kind") == "trial" and job.text_at("source") == "films/final.mov"
      expect job.json_at("setting") == `{"picture":{"width":640,"height":360},"kbps":475}`
      expect job.int_at("scene.start_ms") == i % 2 * 60_000
    }

    expect claim_job("ann").status() == 204
  })
}

test "a result counts once, and only from the worker who holds the job" {
  with_server(() => {
    title = submit(cup_final(budget: 50))
    job = claim_job("ann")
    expect is_conflict(send("bo", job, "result", score), "lease_lost")
    for _ in 0..2 { expect send("ann", job, "result", score).status() == 204 }
    expect is_conflict(send("ann", job, "result", `{"bytes":1,"quality":99}`), "already_reported")
    expect operator().get(title).int_at("trials.reported") == 1
  })
}

test "a result that makes no sense is refused, and the worker keeps the job" {
  with_server(() => {
    _ = submit(cup_final(budget: 50))
    job = claim_job("ann")
    for bad in [
      `{"bytes":0,"quality":50}`,
      `{"bytes":9223372036854775807,"quality":50}`,
      `{"bytes":1,"quality":100.001}`,
      `{"bytes":1,"quality":-1}`,
      `{"bytes":1}`,
      `{"bytes":1,"location":"a.mp4"}`,
      `{"bytes":1,"quality":50,"location":"a.mp4"}`,
    ] {
      expect send("ann", job, "result", bad).status() == 400
    }

    expect send("ann", job, "result", score).status() == 204
  })
}

test "a silent worker loses its job, even across a restart, and its late result is refused" {
  with_server(() => {
    _ = submit(cup_final(budget: 2))
    (silent, busy) = (claim_job("ann"), claim_job("bo"))
    kill()
    start([])
    wait(4m)
    expect send("bo", busy, "progress", `{"percent":40}`).is_time_near("expires_at", 5m)
    wait(3m)

    // Once Bo has failed it too, the same worker claims it again, and still can't use the old
    // lease.
    claim_and_give_back("bo")
    wait(61s)
    again = claim_job("ann")
    expect again.int_at("job") == silent.int_at("job")
    for (what, body) in [("result", score), ("progress", `{"percent":1}`), ("failure", crash)] {
      expect is_conflict(send("ann", silent, what, body), "lease_lost")
      expect is_conflict(send("ann", busy, what, body), "lease_lost")
    }

    expect send("ann", again, "result", score).status() == 204
    expect send("bo", busy, "result", score).status() == 204
  })
}

test "workers who act at once never share a job, and a version is commissioned once" {
  with_server(() => {
    _ = submit(cup_final(budget: 2))
    claims = simulate(only: [], () => tasks.map_index(3, i => {
      job = claim_job(workers[i % 2], "trial")
      if job.status() == 204 { return 0 }
      expect send(workers[i % 2], job, "result", score).status() == 204
      job.int_at("job")
    }))

    expect claims.sorted() == [0, 1, 2]
    expect claim_job("ann").text_at("kind") == "full"
    expect claim_job("ann").status() == 204
  })
}

test "whatever fails, an accepted result is kept, and a retry doesn't commission a version twice" {
  with_server(() => {
    title = submit(cup_final(budget: 2))
    jobs = workers.map(worker => claim_job(worker))
    replies = simulate(() => tasks.map_index(2, i => send(workers[i], jobs[i], "result", score)))
    accepted = replies.count(reply => reply.end is :status(204))
    expect operator().get(title).int_at("trials.reported") >= accepted

    for i, reply in replies {
      if reply.end is :status(204) { continue }
      expect send(workers[i], jobs[i], "result", score).status() == 204
    }

    expect claim_job("ann").text_at("kind") == "full"
    expect claim_job("ann").status() == 204
  })
}

test "an operator can do a job, and repeat its result until its title is removed" {
  with_server(() => {
    title = submit(trailer)
    job = claim_job("olga")
    expect is_conflict(send("ann", job, "result", good_score), "lease_lost")
    expect send("olga", job, "result", good_score).status() == 204
    expect operator().get("{title}/jobs").text_at("jobs.0.worker") == "olga"

    do_full_encode(475)
    expect send("olga", job, "result", good_score).status() == 204
    expect operator().delete(title).status() == 204
    expect is_conflict(send("olga", job, "result", good_score), "lease_lost")
  })
}

test "progress may go down, and a message that's refused leaves the job as it was" {
  with_server(() => {
    title = submit(trailer)
    do_trial(475, 470_000, 96)
    job = claim_job("ann")
    for body in [`{"percent":60}`, `{"percent":20}`] {
      expect send("ann", job, "progress", body).status() == 200
    }

    for (what, body, code) in [
      ("progress", `{"percent":101}`, "bad_request"),
      ("failure", `{"reason":" "}`, "bad_request"),
      ("result", good_score, "wrong_kind"),
    ] {
      reply = send("ann", job, what, body)
      expect reply.status() == 400 and reply.text_at("error") == code
    }

    expect last_job(title) == ("running", 0)
    expect operator().get(title).int_at("ladder.0.job.percent_done") == 20
  })
}
