// A job that a worker has failed waits for any other worker who's on hand.
import tasks
import server/scenarios { wait }
import ../main { with_server }
import ./steps {
  Stop, claim_and_give_back, claim_job, do_trial, encoded, give_back, good_score, last_job,
  operator, restart, send, status_of, submit, title_of, trailer, workers,
}

with scenarios

type Ending = result | failure | silence | removal

test "a job that a broken worker gave back waits for one who's busy" {
  with_server(() => {
    (_, title) = (submit(trailer), submit(trailer))
    busy = claim_job("bo")
    claim_and_give_back("ann")
    for minutes in 1..=12 {
      wait(1m)
      expect send("bo", busy, "progress", `{"percent":40}`).status() == 200
      if minutes is 2 | 4 | 12 { expect claim_job("ann").status() == 204 }
    }

    expect status_of(title) == "trialing" and last_job(title) == ("queued", 1)
    expect send("bo", busy, "result", good_score).status() == 204
    expect title_of(claim_job("bo", "trial")) == title
  })
}

test "a trial doesn't wait for a worker who only takes full encodes" {
  with_server(() => {
    title = submit(trailer)
    for _ in 0..3 {
      expect claim_job("bo", "full").status() == 204
      claim_and_give_back("ann")
      wait(61s)
    }

    expect status_of(title) == "failed" and last_job(title) == ("failed", 3)
  })
}

test "a job is passed over for the next, until the other worker has been gone for ten minutes" {
  with_server(() => {
    expect claim_job("bo").status() == 204
    older = submit(trailer)
    claim_and_give_back("ann")
    wait(9m)
    expect claim_job("ann").status() == 204

    newer = submit(trailer)
    expect title_of(claim_job("ann")) == newer
    wait(2m)
    expect title_of(claim_job("ann")) == older
  })
}

test "a worker is on hand for all that its claim allowed, until ten minutes after its lease ends" {
  with_server(() => {
    // Bo holds a full encode, by a claim that allows trials too or by one that doesn't.
    held_title = submit(trailer)
    do_trial(475, 470_000, 96)
    takes_trials = each(true, false)
    held = claim_job("bo", if takes_trials { none } else { "full" })
    title = submit(trailer)
    claim_and_give_back("ann")
    if each(false, true) { restart(:kill, downtime: 20m) }
    wait(4m)

    match each(Ending.all) {
      :result => expect send("bo", held, "result", encoded).status() == 204
      :failure => give_back("bo", held)
      :silence => wait(1m)
      :removal => expect operator().delete(held_title).status() == 204
    }

    if takes_trials {
      wait(599s)
      expect claim_job("ann", "trial").status() == 204
      wait(2s)
    }

    expect title_of(claim_job("ann", "trial")) == title
  })
}

test "a restart remembers who has failed a job, and who holds a lease" {
  with_server(() => {
    (_, title) = (submit(trailer), submit(trailer))
    claim_and_give_back("ann")
    expect title_of(claim_job("bo")) == title
    wait(61s)
    for _ in 0..2 {
      restart(each(Stop.all))
      expect claim_job("ann").status() == 204
    }
  })
}

test "workers who ask at once each get only the job that the other failed" {
  with_server(() => {
    titles = [submit(trailer), submit(trailer)]
    for worker in workers { claim_and_give_back(worker) }
    wait(61s)
    claims = simulate(only: [], () => tasks.map_index(2, i => claim_job(workers[i])))
    expect claims.map(claimed => title_of(claimed)) == titles.reversed()
  })
}

test "a job that every worker has failed goes to any of them" {
  with_server(() => {
    title = submit(trailer)
    for worker in workers {
      claim_and_give_back(worker)
      wait(61s)
    }

    do_trial(475, 470_000, 96)
    expect status_of(title) == "encoding"
  })
}
