// What becomes of leases when the service is stopped, frozen or unable to save, in that order.
import tasks
import server/scenarios { checkpoint, kill, move_clock, set_disk_fault, start, wait }
import ../main { with_server }
import ./steps {
  SentBrief, Stop, claim_job, client, crash, do_trial, encoded, freeze, good_score, is_conflict,
  last_job, nearly_done, operator, restart, score, send, status_of, submit, trailer,
}

with scenarios

test "a full encode outlasts a long stop of the service" {
  with_server(() => {
    title = submit(trailer)
    do_trial(475, 470_000, 96)
    full = claim_job("ann")
    expect send("ann", full, "progress", `{"percent":99}`).status() == 200
    restart(each(Stop.all), downtime: each(310s, 20m))

    expect last_job(title) == ("running", 0)
    expect operator().get(title).int_at("ladder.0.job.percent_done") == 99
    expect claim_job("bo").status() == 204
    expect is_conflict(send("bo", full, "result", encoded), "lease_lost")
    wait(4m)
    expect send("ann", full, "result", encoded).status() == 204
    expect status_of(title) == "ready"
  })
}

test "a lease ends five minutes after a start, and another start doesn't bring it back" {
  with_server(() => {
    title = submit(trailer)
    job = claim_job("ann")
    restart(:sigterm, downtime: 20m)
    wait(299s)
    expect last_job(title) == ("running", 0)
    wait(2s)
    expect last_job(title) == ("retrying", 1)

    restart(each(Stop.all))
    expect last_job(title) == ("retrying", 1)
    expect is_conflict(send("ann", job, "result", good_score), "lease_lost")
  })
}

test "a start that can't save its leases doesn't serve, and costs them nothing" {
  with_server(() => {
    title = submit(trailer)
    expect claim_job("ann").status() == 201
    kill()
    wait(20m)
    set_disk_fault(each(:full, :error))
    since = checkpoint()
    start([])
    expect since.exit_codes() == [1]

    set_disk_fault(:ok)
    wait(20m)
    start([])
    expect last_job(title) == ("running", 0)
  })
}

test "a lease that's due to end while the service is stopping is kept" {
  with_server(() => {
    title = submit(trailer)
    job = claim_job("ann")
    wait(297s)

    // A slow request keeps the server running after it has closed its port to Ann.
    path = "/leases/{job.text_at("lease")}/result"
    slow = client("bo").with_slow_body(7s)
    _ = tasks.all(
      () => slow.post(path, score),
      () => {
        wait(1s)
        restart(:sigterm)
      },
    )

    expect last_job(title) == ("running", 0)
    expect send("ann", job, "result", good_score).status() == 204
  })
}

test "a worker who's told that its lease is lost never gets it back by a crash" {
  with_server(() => {
    title = submit(trailer)
    job = claim_job("ann")
    (what, body) = each(("result", score), ("progress", `{"percent":1}`), ("failure", crash))

    // The timer takes a moment to notice this, so the worker is the first to find the lease over.
    wait(290s)
    move_clock(10s)
    expect is_conflict(send("ann", job, what, body), "lease_lost")
    restart(each(Stop.kill, :power_loss))

    expect last_job(title) == ("retrying", 1)
    expect is_conflict(send("ann", job, what, body), "lease_lost")
  })
}

test "a lease ends five minutes after a freeze, and another freeze doesn't bring it back" {
  with_server(() => {
    title = submit(trailer)
    job = claim_job("ann")
    freeze(310s)
    wait(290s)
    expect last_job(title) == ("running", 0)
    wait(20s)
    expect last_job(title) == ("retrying", 1)

    freeze(310s)
    expect is_conflict(send("ann", job, "result", good_score), "lease_lost")
  })
}

test "a freeze gives a lease more time only if it lasts over a minute" {
  with_server(() => {
    title = submit(trailer)
    expect claim_job("ann").status() == 201
    (length, expected) = each((58s, ("retrying", 1)), (60s + 1ms, ("running", 0)))
    freeze(length)
    wait(310s - length)
    expect last_job(title) == expected
  })
}

test "whoever is first to find that the clock has jumped, no running job loses its lease" {
  with_server(() => {
    titles = [submit(trailer), submit(trailer), submit(trailer), submit(trailer)]
    jobs = titles.map(_ => claim_job("ann"))
    replies = simulate(only: [], () => {
      move_clock(310s)
      tasks.map_index(3, i => match i {
        0 => send("ann", jobs[0], "result", good_score)
        1 => send("ann", jobs[1], "progress", nearly_done)
        else => operator().delete(titles[2])
      })
    })

    expect replies.map(reply => reply.status()) == [204, 200, 204]
    wait(3s)  // The timer notices the jump within 2 s.
    expect last_job(titles[1]) == ("running", 0) and last_job(titles[3]) == ("running", 0)
  })
}

test "a lease ends five minutes after the clock has jumped" {
  with_server(() => {
    title = submit(trailer)
    expect claim_job("ann").status() == 201
    move_clock(310s)
    wait(295s)
    expect last_job(title) == ("running", 0)
    wait(10s)
    expect last_job(title) == ("retrying", 1)
  })
}

test "full encodes outlast a freeze, and a time when nothing can be saved" {
  with_server(() => {
    title = submit(SentBrief { ..trailer, connections_kbps: [500, 5_000], trial_budget: 2 })
    do_trial(475, 470_000, 84)
    do_trial(4_750, 4_700_000, 90)
    first = claim_job("ann")
    expect send("ann", first, "progress", nearly_done).status() == 200
    freeze(310s)
    expect send("ann", first, "result", encoded).status() == 204

    second = claim_job("ann")
    set_disk_fault(:full)
    for _ in 0..11 {
      wait(30s)
      expect send("ann", second, "progress", nearly_done).status() == 507
    }

    set_disk_fault(:ok)
    expect send("ann", second, "result", encoded).status() == 204
    shown = operator().get(title)
    expect shown.text_at("status") == "ready"
    expect [0, 1].all(at => shown.int_at("ladder.{at}.job.failures") == 0)
  })
}

test "once it can save again after refusing a renewal or a result, every job has five minutes" {
  with_server(() => {
    (_, title) = (submit(trailer), submit(trailer))
    (refused, _) = (claim_job("ann"), claim_job("bo"))
    (what, body) = each(("result", good_score), ("progress", nearly_done))
    wait(299s)
    set_disk_fault(:full)
    expect send("ann", refused, what, body).status() == 507
    wait(each(0s, 20m))
    set_disk_fault(:ok)

    wait(295s)
    expect last_job(title) == ("running", 0)
    wait(10s)
    expect last_job(title) == ("retrying", 1)
  })
}

test "a lease that falls due in a short failure to save is kept, however soon its worker is back" {
  with_server(() => {
    _ = submit(trailer)
    job = claim_job("ann")
    wait(295s)
    set_disk_fault(:full)
    expect send("ann", job, "result", good_score).status() == 507
    wait(10s + each(0s, 300ms, 700ms))
    set_disk_fault(:ok)
    expect send("ann", job, "result", good_score).status() == 204
  })
}

test "a refused claim or failure gives no lease more time" {
  with_server(() => {
    (title, _) = (submit(trailer), submit(trailer))
    job = claim_job("ann")
    wait(4m)
    set_disk_fault(:full)
    expect claim_job("bo").status() == 507 and send("ann", job, "failure", crash).status() == 507
    set_disk_fault(:ok)
    wait(65s)
    expect last_job(title) == ("retrying", 1)
  })
}

test "a claim that finds no job is answered even when the disk is full" {
  with_server(() => {
    _ = submit(trailer)  // The store's files aren't made until its first change.
    set_disk_fault(:full, optional: true)
    expect claim_job("ann", "full").status() == 204
  })
}
