// Each test breaks a rule on purpose, so that it's noticed if the rule is weakened or removed.
import ./brief { Brief, Changes }
import ./coordinator
import ./job { Encode, Work }
import ./samples { film }

// Returns the name of the rule that this change breaks, or "" if it breaks none.
fn broken_rule(before: State, user: Str, change: fn(edit State)) -> Text {
  role = if user == "olga" { access.operator_role } else { 0 }
  var after = copy before, tx = saved_state.fake_tx(user, Moment.epoch(), role)
  change(edit after)
  saved_state.run_rules(before, after, edit tx)
  tx.broken_rule.map(rule => "{rule.reason}") else ""
}

// Its budget covers one setting, so its jobs 1 and 2 are its only trials.
fn submit(edit state: State) {
  coordinator.submit(edit state, "film", Brief { ..film(), trial_budget: 2 })
}

fn trialing() -> State {
  var state = State {}
  submit(edit state)
  state
}

test "only an operator adds or removes a title" {
  rule = "only an operator adds or removes a title"
  expect broken_rule(State {}, "olga", submit) == ""
  expect broken_rule(State {}, "ann", submit) == rule
  expect broken_rule(trialing(), "ann", state => state.titles.remove("film")) == rule
}

test "no trial is ordered past the budget" {
  expect broken_rule(
    trialing(),
    "olga",
    state => state.jobs.put(("film", 3), state.job(("film", 1))),
  ) == "trials stay within the budget"
}

fn start_job(edit state: State, number: Int) {
  expect state.jobs.update(("film", number), job => {
    _ = job.start("{number}", "ann", none, Moment.epoch())
  })
}

fn set_status(edit state: State, number: Int, status: Status) {
  expect state.jobs.update(("film", number), job => {
    if status is :retrying(_) { job.failed_by.push_unique("ann") }
    job.status = status
  })
}

const report = Report { bytes: 1_000, quality: 80 }

fn finish_trial(edit state: State, number: Int) {
  coordinator.finish(edit state, ("film", number), "ann", :trial(report), Moment.epoch()) catch _ {
    panic("Ann holds the job")
  }
}

test "a result comes from the job's holder, and is final" {
  rule = "a result comes from the job's holder, and is final"
  var before = trialing()
  start_job(edit before, 1)
  expect broken_rule(before, "ann", state => finish_trial(edit state, 1)) == ""
  expect broken_rule(before, "bo", state => finish_trial(edit state, 1)) == rule

  finish_trial(edit before, 1)
  queued_again = trialing().job(("film", 1))
  expect broken_rule(before, "ann", state => state.jobs.put(("film", 1), queued_again)) == rule
}

test "only its holder can renew a lease or give it back" {
  rule = "only its holder can renew a lease or give it back"
  var before = trialing()
  expect broken_rule(before, "ann", state => start_job(edit state, 1)) == ""
  expect broken_rule(before, "bo", state => start_job(edit state, 1)) == rule

  start_job(edit before, 1)
  renewed = Lease { id: "1", worker: "ann", expires_at: Moment.epoch() + 1h }
  for status in [Status.running(renewed), :retrying(Moment.epoch())] {
    expect broken_rule(before, "ann", state => set_status(edit state, 1, status)) == ""
    expect broken_rule(before, "bo", state => set_status(edit state, 1, status)) == rule
    expect broken_rule(before, "", state => set_status(edit state, 1, status)) == rule
  }

  stolen = Status.running(Lease { ..renewed, worker: "bo" })
  expect broken_rule(before, each("ann", "bo"), state => set_status(edit state, 1, stolen)) == rule

  set_status(edit before, 1, :running(Lease { ..renewed, expires_at: Moment.epoch() }))
  expect broken_rule(before, "ann", state => set_status(edit state, 1, :running(renewed))) == rule
}

test "a start can give a running job five minutes, and can't change or revive a lease" {
  rule = "only its holder can renew a lease or give it back"
  var before = trialing()
  overdue = Lease { id: "1", worker: "ann", expires_at: Moment.epoch() - 1h, percent_done: 99 }
  resumed = Lease { ..overdue, expires_at: Moment.epoch() + 5m }
  set_status(edit before, 1, :running(overdue))
  expect broken_rule(before, "", state => set_status(edit state, 1, :running(resumed))) == ""
  expect broken_rule(before, "bo", state => set_status(edit state, 1, :running(resumed))) == rule
  for changed in [
    Lease { ..resumed, id: "2" },
    Lease { ..resumed, worker: "bo" },
    Lease { ..resumed, percent_done: 0 },
  ] {
    expect broken_rule(before, "", state => set_status(edit state, 1, :running(changed))) == rule
  }

  set_status(edit before, 1, each(Status.retrying(Moment.epoch()), :queued))
  expect broken_rule(before, "", state => set_status(edit state, 1, :running(resumed))) == rule
}

test "no lease runs out by a freeze" {
  for (last_seen, broken) in [(1m, ""), (1m + 1ms, "no lease runs out by a freeze")] {
    var before = trialing()
    set_status(edit before, 1, :running(Lease {
      id: "1",
      worker: "ann",
      expires_at: Moment.epoch(),
    }))

    before.see_service(Moment.epoch() - last_seen)
    expect broken_rule(
      before,
      "",
      state => coordinator.wake(edit state, ("film", 1), Moment.epoch()),
    ) == broken
  }
}

fn set_failed_by(edit state: State, workers: List<Text>) {
  expect state.jobs.update(("film", 1), job => { job.failed_by = workers })
}

test "a job remembers who has failed it" {
  rule = "a job remembers who has failed it"
  var before = trialing()
  set_failed_by(edit before, ["bo"])
  start_job(edit before, 1)
  for (workers, broken) in [("bo ann", ""), ("bo", rule), ("ann", rule)] {
    expect broken_rule(before, "ann", state => {
      set_status(edit state, 1, :retrying(Moment.epoch()))
      set_failed_by(edit state, workers.words().map(name => Text(name)))
    }) == broken
  }
}

test "a job that a worker has failed waits for one who hasn't" {
  rule = "a job that a worker has failed waits for one who hasn't"
  for (other, kind, ago, broken) in [
    ("bo", Kind.trial, 10m, rule),
    ("bo", Kind.trial, 10m + 1ms, ""),
    ("bo", Kind.full, 0s, ""),
    ("cy", Kind.trial, 0s, ""),
  ] {
    var before = trialing()
    set_failed_by(edit before, ["ann", "cy"])
    before.see_worker(other, kind, Moment.epoch() - ago)
    expect broken_rule(before, "ann", state => start_job(edit state, 1)) == broken
    expect broken_rule(before, "ann", state => start_job(edit state, 2)) == ""
  }
}

// Its job 3 is the full encode of its only version.
fn encoding() -> State { after_trials(trialing()) }

fn after_trials(take state: State) -> State {
  for number in 1..=2 {
    start_job(edit state, number)
    finish_trial(edit state, number)
  }

  state
}

const lasting_evidence = "a title keeps its brief, its settings and their reports"

test "a title's budget can't be raised" {
  var richer = Search(Brief { ..film(), trial_budget: 3 })
  richer.advance()
  expect broken_rule(trialing(), "olga", state => state.titles.put("film", richer))
    == lasting_evidence
}

test "a report can't be dropped or replaced, and an abandoned setting stays so" {
  var reported = trialing(), abandoned = trialing()
  start_job(edit reported, 1)
  finish_trial(edit reported, 1)
  expect abandoned.titles.update("film", search => search.abandon(0))

  before = each(reported, abandoned)
  unreported = trialing().title_of(("film", 1))
  var replaced = copy unreported
  replaced.record(0, 0, Report { ..report, quality: 81 })
  for search in [Search(unreported.brief), unreported, replaced] {
    expect broken_rule(before, "olga", state => state.titles.put("film", search))
      == lasting_evidence
  }
}

test "a ladder and its evidence never change" {
  var undecided = trialing().title_of(("film", 1))
  for scene in 0..2 { undecided.record(0, scene, report) }
  expect broken_rule(encoding(), "olga", state => state.titles.put("film", undecided))
    == "a ladder and its evidence never change"
  expect broken_rule(encoding(), "olga", state => coordinator.remove(edit state, "film")) == ""
}

test "only the ladder's versions are encoded in full, once each" {
  rule = "only the ladder's versions are encoded in full"
  chosen = encoding().job(("film", 3))
  other = Job { ..chosen, setting: Setting { ..chosen.setting, kbps: 1 } }
  expect broken_rule(trialing(), "olga", state => state.jobs.put(("film", 3), chosen)) == rule
  expect broken_rule(encoding(), "olga", state => state.jobs.put(("film", 4), other)) == rule
  expect encoding().jobs.has_conflict(("film", 4), chosen)
}

fn needing_approval() -> State {
  var state = State {}
  coordinator.submit(edit state, "film", Brief { ..film(), trial_budget: 2, needs_approval: true })
  state
}

fn proposed() -> State { after_trials(needing_approval()) }

fn approve(edit state: State) {
  expect coordinator.approve(edit state, "film", state.title_of(("film", 1)))
}

fn mark_approved(edit state: State) {
  expect state.titles.update("film", search => search.approve())
}

test "only an operator approves a ladder, once it's decided" {
  rule = "only an operator approves a ladder, once it's decided"
  expect broken_rule(proposed(), "olga", approve) == ""
  expect broken_rule(proposed(), each("ann", ""), approve) == rule
  expect broken_rule(needing_approval(), "olga", mark_approved) == rule
}

test "an approval can't be taken back" {
  var approved = proposed()
  approve(edit approved)
  expect broken_rule(approved, "olga", state => {
    state.titles.put("film", proposed().title_of(("film", 1)))
    state.jobs.remove(("film", 3))
  }) == "a ladder and its evidence never change"
}

const in_step = "a title has just the jobs that its search calls for"

test "no job is removed while its title stays, or stays when its title is removed" {
  for (before, number) in [(trialing(), 1), (encoding(), 1), (encoding(), 3)] {
    expect broken_rule(before, "olga", state => state.jobs.remove(("film", number))) == in_step
    expect broken_rule(before, "olga", state => state.titles.remove("film")) == in_step
  }
}

fn record(edit state: State, scene: Int, recorded: Report) {
  expect state.titles.update("film", search => search.record(0, scene, recorded))
}

test "a trial's result and the evidence agree" {
  var before = trialing()
  start_job(edit before, 1)
  :running(lease) = before.job(("film", 1)).status else panic("it has started")
  done = Status.done(lease, :trial(report))
  expect broken_rule(before, "ann", state => set_status(edit state, 1, done)) == in_step
  expect broken_rule(before, "ann", state => record(edit state, 0, report)) == in_step
  for (scene, recorded, rule) in [
    (0, report, ""),
    (1, report, in_step),
    (0, Report { ..report, bytes: 1 }, in_step),
  ] {
    expect broken_rule(before, "ann", state => {
      set_status(edit state, 1, done)
      record(edit state, scene, recorded)
    }) == rule
  }
}

test "a report is awaited just as long as its job can bring it" {
  for status in [Status.failed, :canceled] {
    expect broken_rule(trialing(), "olga", state => set_status(edit state, 1, status)) == in_step
  }

  var search = trialing().title_of(("film", 1))
  expect broken_rule(State {}, "olga", state => state.titles.put("film", search)) == in_step
  search.abandon(0)
  expect broken_rule(trialing(), "olga", state => {
    set_status(edit state, 1, :failed)
    state.titles.put("film", search)
  }) == in_step
}

test "a full encode can't be canceled" {
  var before = encoding()
  if each(false, true) { start_job(edit before, 3) }
  expect broken_rule(before, "bo", state => set_status(edit state, 3, :canceled)) == in_step
}

test "a ladder isn't decided without a full encode of each version" {
  var before = trialing()
  for number in 1..=2 { start_job(edit before, number) }
  finish_trial(edit before, 1)
  expect broken_rule(before, "ann", state => finish_trial(edit state, 2)) == ""
  expect broken_rule(before, "ann", state => {
    finish_trial(edit state, 2)
    state.jobs.remove(("film", 3))
  }) == in_step
}

test "full encodes are ordered with the approval, and not before" {
  full = encoding().job(("film", 3))
  expect broken_rule(proposed(), "olga", state => state.jobs.put(("film", 3), full)) == in_step
  expect broken_rule(proposed(), "olga", mark_approved) == in_step
}

const encode = Encode { bytes: 1, location: "out/475.mp4" }

// Its title "revision" has inherited the only version of "film", and has no jobs.
fn revised(reused: Encode = encode) -> State {
  var state = encoding()
  start_job(edit state, 3)
  coordinator.finish(edit state, ("film", 3), "ann", :full(reused), Moment.epoch())
  coordinator.revise(edit state, "revision", "film", Changes { trial_budget: 0 })
  state
}

test "an inherited full encode can't be ordered again, or changed" {
  full = encoding().job(("film", 3))
  expect broken_rule(revised(), "olga", state => state.jobs.put(("revision", 1), full)) == in_step

  moved = revised(Encode { ..encode, location: "elsewhere" }).title_of(("revision", 1))
  expect broken_rule(revised(), "olga", state => state.titles.put("revision", moved))
    == lasting_evidence
}

test "a setting is abandoned only if one of its trials has failed" {
  for (status, rule) in [
    (Status.failed, ""),
    (:canceled, "a setting is abandoned only if one of its trials has failed"),
  ] {
    expect broken_rule(trialing(), "ann", state => {
      set_status(edit state, 1, status)
      set_status(edit state, 2, :canceled)
      expect state.titles.update("film", search => search.abandon(0))
    }) == rule
  }
}

type Worker = ann | bo | cy

fn queued_job(work: Work, failed_by: [Worker]) -> Job {
  setting = Setting { picture: film().pictures[0], kbps: 475 }
  Job { setting, work, failed_by: Set.of(failed_by.map(worker => Text(worker.name))).keys() }
}

test "a claim gets the job that a plain search of the whole queue finds" (
  queue: List<(Kind, List<Worker>)>,
  on_hand: List<(Kind, Worker)>,
  wanted: Kind?,
) {
  var state = State {}
  for (kind, worker) in on_hand { state.see_worker(worker.name, kind, Moment.epoch()) }
  for at, (kind, failed_by) in queue {
    work: Work = if kind is :full { :full } else { :trial(0, 0) }
    state.jobs.put(("film", at), queued_job(work, failed_by))
  }

  first = queue.find_where(((kind, failed_by)) => {
    has_fresh_worker = on_hand.any(((takes, other)) => takes == kind and not failed_by.has(other))
    (wanted else kind) == kind and not (failed_by.has(:ann) and has_fresh_worker)
  })

  expect state.next_job("ann", wanted, Moment.epoch())?.1 == first
}

test "thousands of jobs that the same workers have failed are passed over as one" {
  var state = State {}
  state.see_worker("cy", none, Moment.epoch())
  failures: List<List<Worker>> = [[:ann], [:ann, :bo], [:bo, :ann]]
  for at in 0..5_000 {
    state.jobs.put(("film", at), queued_job(:trial(0, 0), failures[at % 3]))
  }

  state.jobs.put(("later", 1), queued_job(:trial(0, 0), []))
  expect state.first_of_each_group(:trial).size == 3
  expect state.next_job("ann", none, Moment.epoch()) == ("later", 1)
}
