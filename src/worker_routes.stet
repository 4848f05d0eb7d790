// The routes by which outside workers claim jobs and report on them.
import error
import json { Json }
import server/http { Created, Reply, Request, Response, SignedIn }
import server/saved_state { Tx }
import server/verbs { Verbs }
import ./brief { Location, Scene, Score }
import ./coordinator
import ./deadlines
import ./job { Encode, Kind, Output, Percent, Refusal }
import ./outages
import ./state { JobKey, State, database }
import ./tradeoffs { ByteCount, Report, Setting }

pub fn add_routes(edit router: http.Router<Text>) {
  router.write("POST /leases", claim_job)
  router.write("POST /leases/:id/result", report_result)
  router.write("POST /leases/:id/progress", report_progress)
  router.write("POST /leases/:id/failure", report_failure)
}

data Wanted is http.Query { kind: Kind? }

data Assignment is Json {
  lease: Text,
  expires_at: Moment,
  title: Text,
  job: Int,
  kind: Kind,
  source: Text,
  setting: Setting,
  scene: Scene?,  // only for a trial
}

fn claim_job(worker: SignedIn<Text>, request: Request, wanted: Wanted) -> Response {
  database.write(request, worker, (state, tx) => {
    next = state.next_job(tx.user_id, wanted.kind, tx.now)
    state.see_worker(tx.user_id, wanted.kind, tx.now)
    key = next else return http.empty(204)
    var job = state.job(key)
    lease = job.start(tx.new_id(), tx.user_id, wanted.kind, tx.now)
    state.jobs.put(key, job)

    brief = state.title_of(key).brief
    assignment = Assignment {
      lease: lease.id,
      expires_at: lease.expires_at,
      title: key.0,
      job: key.1,
      kind: job.work.kind(),
      source: brief.source,
      setting: job.setting,
      scene: if job.work is :trial(_, scene) { brief.scenes[scene] } else { none },
    }

    Created(assignment).respond()
  })
}

// Tools print scores to many places, so any are taken, and rounded to two.
type SentScore = F64 where 0.0 <= it <= 100.0, "must be 0 to 100"

data SentResult is Json { bytes: ByteCount, quality: SentScore?, location: Location? }

fn SentResult.output(self) -> Output {
  match (@quality, @location) {
    (some(score), none) => {
      quality = Score.from_float(score, :half_even) else panic("a score is 0 to 100")
      :trial(Report { bytes: @bytes, quality })
    }
    (none, some(location)) => :full(Encode { bytes: @bytes, location })
    else => fail error.bad_request("send a trial's quality, or else a full encode's location")
  }
}

fn report_result(worker: SignedIn<Text>, request: Request, id: Str, sent: SentResult) -> Response {
  output = sent.output()
  write_leased(worker, request, id, :result, (state, tx, key) => {
    coordinator.finish(edit state, key, tx.user_id, output, tx.now)
    http.empty(204)
  })
}

data SentProgress is Json { percent: Percent }
data Renewed is Json { expires_at: Moment }

fn report_progress(
  worker: SignedIn<Text>,
  request: Request,
  id: Str,
  sent: SentProgress,
) -> Response {
  write_leased(worker, request, id, :progress, (state, tx, key) => {
    var job = state.job(key)
    expires_at = job.renew(tx.user_id, sent.percent, tx.now)
    state.jobs.put(key, job)
    http.json_of(200, Renewed { expires_at })
  })
}

type Reason = Text where not it.is_blank() and it.size <= 2_000, "must have 1 to 2,000 bytes"
data SentFailure is Json { reason: Reason }

fn report_failure(
  worker: SignedIn<Text>,
  request: Request,
  id: Str,
  sent: SentFailure,
) -> Response {
  write_leased(worker, request, id, :failure, (state, tx, key) => {
    coordinator.give_back(edit state, key, tx.user_id, sent.reason, tx.now)
    http.empty(204)
  })
}

// Makes a change to the job that a lease is for.
fn write_leased(
  worker: SignedIn<Text>,
  request: Request,
  lease_id: Str,
  message: outages.Message,
  change: fn(edit State, Tx, JobKey) -> Response fails Refusal,
) -> Response {
  write_unless_lost(worker, request, lease_id, change) catch e {
    outages.note_error(message, e)
    fail e
  }
}

// A job refuses any lease that's past its end, even one that's owed time. A refused change saves
// nothing, so `resume_or_end` settles that in a change of its own, and this tries again if the
// worker still holds the lease. The lease then has time left, so the loop goes round once more only
// if another outage or a jump of the clock comes in between.
fn write_unless_lost(
  worker: SignedIn<Text>,
  request: Request,
  lease_id: Str,
  change: fn(edit State, Tx, JobKey) -> Response fails Refusal,
) -> Response {
  loop {
    return database.write(request, worker, (state, tx) => {
      (key, _) = state.jobs.find(it => it.lease, lease_id) else fail refused(:lease_lost)
      change(edit state, tx, key) catch refusal {
        tx.rollback()  // so that this request may write again
        fail refused(refusal)
      }
    }) catch e {
      if e.code == "lease_lost" and deadlines.resume_or_end(lease_id, worker.id) { continue }
      fail e
    }
  }
}

fn refused(refusal: Refusal) -> error.Error {
  match refusal {
    :lease_lost => error.conflict("you don't hold that lease", code: "lease_lost")
    :already_reported => error.conflict("the job has another result", code: "already_reported")
    :wrong_kind => error.bad_request("that result is for another kind of job", code: "wrong_kind")
  }
}
