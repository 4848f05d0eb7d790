// What becomes of a title when one of its jobs uses up its attempts.
import server/scenarios { move_clock, wait }
import ../main { with_server }
import ./steps {
  claim_and_give_back, claim_job, cup_final, decided_title, do_full_encode, do_trial, fail_next_job,
  is_conflict, last_job, operator, restart, retry, score, send, status_of, submit, trailer,
}

with scenarios

test "a scene that fails three times drops its setting, and the search goes on without it" {
  with_server(() => {
    _ = submit(cup_final(budget: 4))
    fail_next_job(is_silent: each(false, true))
    for number in 3..=4 {
      job = claim_job("bo")
      expect job.int_at("job") == number and send("bo", job, "result", score).status() == 204
    }

    full = claim_job("bo")
    expect full.text_at("kind") == "full" and full.int_at("setting.kbps") == 4_750
    expect claim_job("bo").status() == 204
  })
}

test "a worker who holds another scene of a dropped setting is told to stop" {
  with_server(() => {
    _ = submit(cup_final(budget: 2))
    held = claim_job("bo")
    fail_next_job(second_worker: "bo")
    expect is_conflict(send("bo", held, "result", score), "lease_lost")
    expect claim_job("bo").status() == 204
  })
}

test "a title with no setting that works fails, and names its unserved connections" {
  with_server(() => {
    title = submit(cup_final(budget: 2))
    fail_next_job()
    shown = operator().get(title)
    expect shown.text_at("status") == "failed" and shown.int_at("ladder.size") == 0
    expect shown.int_at("gaps.size") == 2
    expect shown.json_at("gaps.0") == `{"kind":"unserved_connection","connection_kbps":500}`
  })
}

test "an operator can retry a full encode that has failed, and no other job" {
  with_server(() => {
    title = decided_title()
    do_full_encode(475, worker: "bo")
    fail_next_job(second_worker: "bo")
    expect status_of(title) == "failed"
    expect operator().get(title).text_at("ladder.1.job.last_failure") == "ann: the encoder crashed"

    expect is_conflict(retry(title, 5), "cannot_retry")
    expect retry(title, 7).status() == 404
    expect retry(title, 6).text_at("status") == "queued"
    do_full_encode(4_750, worker: "bo")
    expect status_of(title) == "ready"

    hopeless = submit(cup_final(budget: 2))
    fail_next_job(second_worker: "bo")
    expect is_conflict(retry(hopeless, 1), "cannot_retry")
  })
}

test "an operator's retry gives a full encode just one more attempt" {
  with_server(() => {
    title = submit(trailer)
    do_trial(475, 470_000, 96, worker: "olga")
    fail_next_job(second_worker: "olga")
    expect status_of(title) == "failed" and retry(title, 2).status() == 200
    claim_and_give_back("ann")
    expect status_of(title) == "failed" and last_job(title) == ("failed", 4)
  })
}

test "a retry that's set while the clock is ahead waits out the error, even across a restart" {
  with_server(() => {
    title = submit(trailer)
    move_clock(10m)
    claim_and_give_back("ann")
    move_clock(-10m)
    restart(:sigterm)
    wait(10m)
    expect last_job(title) == ("retrying", 1)
    wait(65s)
    expect last_job(title) == ("queued", 1)
  })
}
