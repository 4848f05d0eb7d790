import ./samples { small }

const start = Moment.epoch()
const scored = Output.trial(Report { bytes: 1_000, quality: 80 })

fn held_by_ann() -> Job {
  var job = Job { setting: Setting { picture: small, kbps: 400 }, work: :trial(0, 0) }
  _ = job.start("lease", "ann", none, start)
  job
}

test "only the holder can report, and only until the lease ends" {
  var job = held_by_ann()
  expect job.finish("bo", scored, start) fails :lease_lost
  expect job.finish("ann", scored, start + 5m) fails :lease_lost
  expect job.finish("ann", scored, start + 5m - 1ms)
}

test "only the holder can report progress or a failure, and only until the lease ends" {
  var job = held_by_ann()
  for (worker, now) in [("bo", start), ("ann", start + 5m)] {
    expect job.renew(worker, 40, now) fails :lease_lost
    expect job.give_back(worker, "no disk", now) fails :lease_lost
  }

  expect job.renew("ann", 40, start + 4m) == start + 9m
  job.give_back("ann", "no disk", start + 8m)
  expect job.status == :retrying(start + 9m)
}

test "a result may be repeated, but not changed" {
  var job = held_by_ann()
  expect job.finish("ann", scored, start)
  expect not job.finish("ann", scored, start + 1h)
  expect job.finish("ann", :trial(Report { bytes: 1, quality: 80 }), start) fails :already_reported
  expect job.finish("bo", scored, start) fails :lease_lost
}

test "a trial doesn't take a full encode's result" {
  var job = held_by_ann()
  expect job.finish("ann", :full(Encode { bytes: 1, location: "a.mp4" }), start) fails :wrong_kind
}
