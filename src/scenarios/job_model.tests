// Compares the server with a plain model of one title's jobs, through generated claims, results,
// failures and outages. The title has two settings of two scenes each, and the model shares no code
// with the server.
import json
import server/scenarios { Reply, set_disk_fault, wait }
import ../main { with_server }
import ./steps {
  SentScore, Stop, claim_job, client, crash, cup_final, freeze, full_result, is_conflict,
  nearly_done, operator, restart, score, send, submit, trial_result,
}

with scenarios

// Time passes in ticks, so that no deadline falls near a request. A retry comes within one, and a
// lease runs out, and is retried, during its third. Ten minutes end during the fifth.
const tick = 130s

// Each setting's two scenes last 2 s and 6 s, so 1,000 bytes of them are 1 kbps.
table Sent       | bytes: Int | quality: Int {
  small_and_poor | 250_000    | 40
  small_and_good | 250_000    | 80
  large_and_poor | 2_500_000  | 40
  large_and_good | 2_500_000  | 90
  too_large      | 2_500_001  | 94
}

type Phase = queued | running | retrying | done | failed | canceled

type Worker = ann | bo | cy

type Wanted = trial | full

data Claim { worker: Worker, kind: Wanted? = none }

fn Claim.allows(self, kind: Wanted) -> Bool { @kind is none or @kind == kind }

const by_ann = Claim { worker: :ann }

data ModelJob {
  kbps: Int,
  phase: Phase = :queued,
  lease: Text = "",
  claimed_by: Claim = by_ann,
  idle_ticks: Int = 0,
  failures: List<Worker> = [],
  sent: Sent? = none,
}

data ModelPoint { kbps: Int, bytes: Int, score: Int }

data Model {
  jobs: List<ModelJob>,
  claims: List<(Worker, Reply)> = [],
  is_decided: Bool = false,
  ticks: Int = 0,
  sightings: List<(Claim, Int)> = [],  // each tick at which a claim was sent, or its lease was held
}

fn Model.should_wait_for_another(self, at: Int, worker: Worker) -> Bool {
  failures = @jobs[at].failures
  failures.has(worker) and any (other, ticks) in @sightings {
    other.allows(kind_at(at)) and @ticks - ticks < 5 and not failures.has(other.worker)
  }
}

fn kind_at(at: Int) -> Wanted {
  if at < 4 { :trial } else { :full }
}

fn Model.best_for(self, connection: Int) -> ModelPoint? {
  var tested = List<ModelPoint>()
  for at in [0, 2] {
    (some(short), some(long)) = (@jobs[at].sent, @jobs[at + 1].sent) else continue
    tested.push(ModelPoint {
      kbps: @jobs[at].kbps,
      bytes: short.bytes + long.bytes,
      score: short.quality + 3 * long.quality,
    })
  }

  tested.filter(it => it.bytes <= connection * 1_000).sorted_by(it => (-it.score, it.bytes)).first()
}

fn Model.decide_if_due(edit self) {
  if @is_decided or @jobs.any(job => job.phase is :queued | :running | :retrying) { return }
  @is_decided = true
  var versions = [500, 5_000].filter_map(connection => @best_for(connection))
  versions.dedup()
  @jobs += versions.map(version => ModelJob { kbps: version.kbps })
}

fn Model.count_failure(edit self, at: Int) {
  @jobs[at].failures.push(@jobs[at].claimed_by.worker)
  @jobs[at].phase = if @jobs[at].failures.size < 3 { :retrying } else { :failed }
  if at >= 4 or @jobs[at].phase is not :failed { return }
  edit other_scene = @jobs[[1, 0, 3, 2][at]]
  if other_scene.phase is not :done { other_scene.phase = :canceled }
}

type Message = result(Sent) | progress | failure

type Age = Int where 0 <= it <= 2

type Downtime = Int where 0 <= it <= 10  // in ticks

type Outage = freeze | full_disk | failed_syncs

type Action =
  | claim_job(Claim)
  | send(Message, Age)  // about the latest claim, or one before it
  | claim_and_send(Claim, Message)
  | pass_time
  | restart(Stop, Downtime)
  | outage(Outage, Downtime)

fn Model.act(edit self, action: Action) {
  for job in @jobs {
    if job.phase is :running { @sightings.push((job.claimed_by, @ticks)) }
  }

  match action {
    :claim_job(by) => _ = @claim_next(by)
    :send(message, age) => if @claims.get(@claims.size - 1 - age) is some((worker, claimed)) {
      @send(worker, message, claimed)
    }
    :claim_and_send(by, message) => if @claim_next(by) is some(claimed) {
      @send(by.worker, message, claimed)
    }
    :pass_time => @pass_time()
    :restart(stop, downtime) => @restart(stop, downtime)
    :outage(outage, downtime) => if downtime > 0 { @outage(outage, downtime) }
  }

  @decide_if_due()
}

fn Model.may_hand_out(self, at: Int, by: Claim) -> Bool {
  @jobs[at].phase is :queued
    and by.allows(kind_at(at))
    and not @should_wait_for_another(at, by.worker)
}

fn Model.claim_next(edit self, by: Claim) -> Reply? {
  claimed = claim_job(by.worker.name, by.kind?.name)
  @sightings.push((by, @ticks))
  at = List.filled_by(@jobs.size, at => @may_hand_out(at, by)).find(true) else {
    expect claimed.status() == 204
    return none
  }

  expect claimed.int_at("job") == at + 1 and claimed.int_at("setting.kbps") == @jobs[at].kbps
  if at < 4 { expect claimed.int_at("scene.start_ms") == at % 2 * 60_000 }
  @jobs[at] = ModelJob {
    ..@jobs[at],
    phase: :running,
    lease: claimed.text_at("lease"),
    claimed_by: by,
    idle_ticks: 0,
  }

  @claims.push((by.worker, claimed))
  claimed
}

fn Model.send(edit self, worker: Worker, message: Message, claimed: Reply) {
  at = claimed.int_at("job") - 1
  (what, body) = match message {
    :result(sent) if at < 4 => ("result", trial_result(sent.bytes, SentScore(sent.quality)))
    :result(sent) => ("result", full_result(sent.bytes, sent.name))
    :progress => ("progress", `{"percent":40}`)
    :failure => ("failure", crash)
  }

  other = if worker is :bo { "ann" } else { "bo" }
  expect is_conflict(send(other, claimed, what, body), "lease_lost")
  reply = send(worker.name, claimed, what, body)
  is_latest = @jobs[at].lease == claimed.text_at("lease")
  match (@jobs[at].phase, message) {
    (:running, _) if is_latest => {
      expect reply.status() == if message is :progress { 200 } else { 204 }
      match message {
        :result(sent) => @jobs[at] = ModelJob { ..@jobs[at], phase: :done, sent }
        :progress => @jobs[at].idle_ticks = 0
        :failure => @count_failure(at)
      }
    }
    (:done, :result(sent)) if is_latest and @jobs[at].sent == sent => expect reply.status() == 204
    (:done, :result(_)) if is_latest => expect is_conflict(reply, "already_reported")
    else => expect is_conflict(reply, "lease_lost")
  }
}

fn Model.pass_time(edit self) {
  wait(tick)
  @ticks += 1
  for at in 0..@jobs.size {
    @jobs[at].idle_ticks += 1
    if @jobs[at].phase is :running and @jobs[at].idle_ticks == 3 { @count_failure(at) }
    if @jobs[at].phase is :retrying { @jobs[at].phase = :queued }
  }
}

// A running job loses nothing, and has its whole time again. No other job starts running.
fn Model.restart(edit self, stop: Stop, downtime: Downtime) {
  restart(stop, tick * downtime)
  @sightings.clear()
  for edit job in @jobs {
    job.idle_ticks = 0
    if job.phase is :retrying and downtime > 0 { job.phase = :queued }
  }
}

// However the service was out, a running job loses nothing, and has its whole time again.
fn Model.outage(edit self, outage: Outage, downtime: Downtime) {
  time_to_notice = 5s
  length = tick * downtime - time_to_notice
  if outage is :freeze {
    freeze(length)
  } else {
    // Only one worker is refused, and only once.
    job = @jobs.first_where(it => it.phase is :running) else return
    set_disk_fault(if outage is :full_disk { :full } else { :error })
    reply = client(job.claimed_by.worker.name).post("/leases/{job.lease}/progress", nearly_done)
    expect reply.status() >= 500
    wait(length)
    set_disk_fault(:ok)
  }

  wait(time_to_notice)
  @ticks += downtime
  for edit job in @jobs {
    job.idle_ticks = 0
    if job.phase is :retrying { job.phase = :queued }
  }
}

fn Model.status(self) -> Str {
  if not @is_decided { return "trialing" }
  if @jobs.size == 4 or @jobs[4..].any(job => job.phase is :failed) { return "failed" }
  if @jobs[4..].all(job => job.phase is :done) { "ready" } else { "encoding" }
}

fn Model.compare(self, title: Str) {
  shown = operator().get(title)
  listed = operator().get("{title}/jobs")
  evidence = operator().get("{title}/evidence")
  expect shown.text_at("status") == @status() and listed.int_at("jobs.size") == @jobs.size
  for at, job in @jobs {
    expect listed.text_at("jobs.{at}.status") == job.phase.name
    expect listed.int_at("jobs.{at}.failures") == job.failures.size
    if at < 4 {
      report = job.sent.map(sent => "\{\"bytes\":{sent.bytes},\"quality\":{sent.quality}.00}")
      expect evidence.json_at("settings.{at / 2}.scenes.{at % 2}") == (report else "null")
    } else {
      connections = [500, 5_000].filter(connection => @best_for(connection)?.kbps == job.kbps)
      expect shown.json_at("ladder.{at - 4}.best_for_kbps") == json.encode(connections)
      expect shown.int_at("ladder.{at - 4}.job.number") == at + 1
    }
  }
}

fn results_from_ann(count: Int) -> List<Action> {
  List.filled_by(count, at => Action.claim_and_send(by_ann, :result(Sent.all[at % 4])))
}

// Runs the actions, and then has Ann do all that's left, once the others are gone.
fn run_with_model(actions: [Action]) {
  with_server(() => {
    title = submit(cup_final(budget: 5))
    var model = Model { jobs: [475, 475, 4_750, 4_750].map(kbps => ModelJob { kbps }) }
    finishing = List.filled(7, Action.pass_time) + results_from_ann(6)
    for action in actions + finishing {
      model.act(action)
      model.compare(title)
    }

    expect model.status() == "ready" or model.status() == "failed"
  })
}

type Actions = List<Action> where it.size <= 30

test "the server agrees with a plain model, and the title can always be finished" (
  actions: Actions,
) {
  set_time_limit(120s)
  run_with_model(actions)
}

// Generated actions seldom use up a job's attempts.
test "the server agrees with a plain model, whichever job fails for good" {
  set_time_limit(120s)
  done_first = results_from_ann(each(0..6))
  attempt: List<Action> = if each(true, false) {
    [:claim_and_send(by_ann, :failure), :pass_time]
  } else {
    [:claim_job(by_ann), :pass_time, :restart(:power_loss, 0), :pass_time, :pass_time, :pass_time]
  }

  run_with_model(done_first + attempt + attempt + attempt + [:send(:result(:small_and_good), 0)])
}

type FewActions = List<Action> where it.size <= 8

// Generated actions seldom have a worker ask for a job that it has failed.
test "whatever the others do, a worker gets a job that it failed just when the plain model says" (
  are_trials_done: Bool,
  is_silent: Bool,
  others: FewActions,
) {
  set_time_limit(120s)
  var actions = results_from_ann(if are_trials_done { 4 } else { 0 })
  actions += if is_silent {
    [Action.claim_job(by_ann), :pass_time, :pass_time]
  } else {
    [Action.claim_and_send(by_ann, :failure)]
  }

  actions += others
  for _ in 0..8 {
    actions += [Action.pass_time, :claim_and_send(by_ann, :failure)]
  }

  run_with_model(actions)
}
