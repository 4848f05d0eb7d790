// What operators are shown of a title and its jobs. No view has a lease's id.
import error
import format { Flat }
import json { Json }
import ./brief { Brief, Kbps, Score }
import ./job { Encode, Job, Kind }
import ./ladder { Gap }
import ./search { Encoded, Search, StopReason }
import ./state { JobKey, State, full_jobs_match_versions, only_one_job_encodes_a_version }
import ./tradeoffs { Point, Setting, is_rising }

type Stage = trialing | proposed | encoding | ready | failed

data Trials { budget: Int, ordered: Int, reported: Int, stop_reason: StopReason? }

// It has `reused` or else a `job`, unless that's waiting for approval.
data Version { point: Flat<PointView>, best_for_kbps: List<Kbps>, job: JobView?, reused: Encode? }

// `ladder` and `gaps` are left out during the trials, so that an empty list always means none.
pub data TitleView is Json {
  id: Text,
  revision_of: Text?,
  status: Stage,
  brief: Brief,
  trials: Trials,
  ladder: List<Version>?,
  gaps: List<GapView>?,
}

pub fn title(state: State, id: Str) -> TitleView {
  claim succeeds == state.titles.has(id)
  claim if succeeds and state.titles.row(id) is some(search) {
    if search.decision is some(decision) {
      result.ladder is some(shown)
        and shows_versions(search.brief, decision.ladder, shown)
        and result.gaps
          == ladder.gaps(search.brief, decision.ladder).map(gap => GapView.of(search.brief, gap))
            + risks(search.brief, decision.ladder)
    } else {
      result.ladder is none and result.gaps is none
    }
  }

  claim if succeeds and result.ladder is some(shown) {
    result.gaps is some(named) and names_every_risk(shown, named)
  }

  claim if succeeds and state.is_valid() { is_true_stage(state, id, result.status) }
  claim if succeeds
      and state.is_valid()
      and state.titles.row(id) is some(search)
      and result.ladder is some(shown) {
    every version in shown {
      shows_reuse(version, search.inherited_encodes)
        and (version.job is none) == (search.awaits_approval() or version.reused is not none)
    }
  }

  search = error.found(state.titles.get(id))
  proof full_jobs_match_versions(state, id, search)
  brief = search.brief
  TitleView {
    id,
    revision_of: search.revision_of,
    status: stage(state, id, search),
    brief,
    trials: trials(search),
    ladder: search.decision.map(
      it => versions(brief, it.ladder, full_jobs(state, id), search.inherited_encodes)
    ),
    gaps: search.decision.map(it => {
      ladder.gaps(brief, it.ladder).map(gap => GapView.of(brief, gap)) + risks(brief, it.ladder)
    }),
  }
}

// It reads only what the operator is shown, so it holds however the versions were matched to
// speeds.
spec fn names_every_risk(shown: [Version], named: [GapView]) -> Bool {
  every version in shown {
    ordered_kbps = version.point.value.setting.kbps
    every connection_kbps in version.best_for_kbps {
      connection_kbps >= ordered_kbps
        or named.has(:may_not_fit(Risk { connection_kbps, ordered_kbps }))
    }
  }
}

pub data Summary is Json { id: Text, name: Text, status: Stage, trials: Trials }

pub fn summary(state: State, id: Str, search: Search) -> Summary {
  claim if state.is_valid() and state.titles.row(id) == search {
    is_true_stage(state, id, result.status)
  }

  status = stage(state, id, search)
  Summary { id, name: search.brief.name, status, trials: trials(search) }
}

fn full_jobs(state: State, id: Str) -> List<JobView> {
  claim every setting: Setting {
    result.any(job => job.setting == setting) == state.has_full_job(id, setting)
  }

  state.jobs_of(id, :full).map(((key, job)) => JobView.of(key.1, job))
}

fn stage(state: State, id: Str, search: Search) -> Stage {
  claim if state.is_valid() and state.titles.row(id) == search { is_true_stage(state, id, result) }

  proof full_jobs_match_versions(state, id, search)
  if search.decision is none { return :trialing }
  if search.versions().is_empty() { return :failed }
  if search.awaits_approval() { return :proposed }
  jobs = state.jobs_of(id, :full)
  prove every (key, job) in jobs {
    if state.is_valid() and job.status is not :done(_, _) { not is_encoded(state, id, job.setting) }
  } by {
    if state.is_valid() { only_one_job_encodes_a_version(state, key, job) }
  }

  if jobs.any(((_, job)) => job.status is :failed) { return :failed }
  if jobs.all(((_, job)) => job.status is :done(_, _)) { :ready } else { :encoding }
}

spec fn is_true_stage(state: State, id: Str, shown: Stage) -> Bool {
  search = state.titles.row(id) else return false
  decision = search.decision else return shown is :trialing
  has_failed = decision.ladder.is_empty() or any key: JobKey {
    key.0 == id and state.jobs.row(key) is some(job) and job.work is :full and job.status is :failed
  }

  is_complete = every version in decision.ladder {
    is_encoded(state, id, version.setting)
      or any it in search.inherited_encodes { it.setting == version.setting }
  }

  may_encode = search.is_approved or not search.brief.needs_approval
  match shown {
    :trialing => false
    :failed => has_failed
    :proposed => not has_failed and not may_encode
    :encoding => not has_failed and may_encode and not is_complete
    :ready => not has_failed and may_encode and is_complete
  }
}

spec fn is_encoded(state: State, id: Str, setting: Setting) -> Bool {
  any key: JobKey {
    key.0 == id
      and state.jobs.row(key) is some(job)
      and job.setting == setting
      and job.status is :done(_, :full(_))
  }
}

fn trials(search: Search) -> Trials {
  Trials {
    budget: search.brief.trial_budget,
    ordered: search.trials_ordered(),
    reported: search.candidates.sum(it => it.reports.count(report => report is not none)),
    stop_reason: search.decision?.stop_reason,
  }
}

fn versions(brief: Brief, points: [Point], jobs: [JobView], inherited: [Encoded]) -> List<Version> {
  claim every version in result {
    shows_reuse(version, inherited)
      and (version.job is not none) == jobs.any(job => job.setting == version.point.value.setting)
  }

  claim shows_versions(brief, points, result)
  claim names_every_risk(result, risks(brief, points))

  points.map(point => Version {
    point: Flat(PointView.of(brief, point)),
    best_for_kbps: ladder.speeds_served(brief, points, point),
    job: jobs.first_where(job => job.setting == point.setting),
    reused: inherited.first_where(it => it.setting == point.setting)?.encode,
  })
}

spec fn shows_reuse(shown: Version, inherited: [Encoded]) -> Bool {
  setting = shown.point.value.setting
  match shown.reused {
    some(encode) => inherited.has(Encoded { setting, encode })
    none => every it in inherited { it.setting != setting }
  }
}

spec fn shows_versions(brief: Brief, points: [Point], shown: [Version]) -> Bool {
  shown.size == points.size and every at, point in points {
    shown[at].point.value.shows(brief, point)
      and (shown[at].job?.setting else point.setting) == point.setting
      and (not is_rising(points) or every connection: Kbps {
        shown[at].best_for_kbps.has(connection)
          == (brief.connections_kbps.has(connection)
            and ladder.is_best_for(brief, points, connection, point))
      })
  }
}

pub data PointView { setting: Setting, sample_bytes: Int, measured_kbps: Int, quality: Score }

pub fn PointView.of(brief: Brief, point: Point) -> PointView {
  claim result.shows(brief, point)

  PointView {
    setting: point.setting,
    sample_bytes: point.bytes,
    measured_kbps: brief.kbps_of(point.bytes),
    quality: point.quality,
  }
}

pub spec fn PointView.shows(self, brief: Brief, point: Point) -> Bool {
  @setting == point.setting
    and @sample_bytes == point.bytes
    and @quality == point.quality
    and every connection: Kbps {
      (@measured_kbps <= connection) == brief.fits(point.bytes, connection)
    }
}

type GapView =
  | unserved_connection(Unserved)
  | quality_jump(Jump)
  | below_target(Shortfall)
  | may_not_fit(Risk)

GapView is Json { tag = :member("kind") }

data Unserved { connection_kbps: Kbps }
data Jump { lower: PointView, upper: PointView, jump: Score }
data Shortfall { best: PointView, short_by: Score }
data Risk { connection_kbps: Kbps, ordered_kbps: Kbps }

fn GapView.of(brief: Brief, gap: Gap) -> GapView {
  match gap {
    :unserved(connection_kbps) => :unserved_connection(Unserved { connection_kbps })
    :jump(lower, upper) => :quality_jump(Jump {
      lower: PointView.of(brief, lower),
      upper: PointView.of(brief, upper),
      jump: upper.quality - lower.quality,
    })
    :below_target(top) => :below_target(Shortfall {
      best: PointView.of(brief, top),
      short_by: brief.target_quality - top.quality,
    })
  }
}

// Names each connection whose version was ordered at more than its speed, slowest first. These are
// only warnings, so they aren't among `ladder.gaps`, which the planner tries to close.
fn risks(brief: Brief, points: [Point]) -> List<GapView> {
  claim never panics
  claim every connection_kbps in brief.connections_kbps {
    if ladder.best_for(brief, points, connection_kbps) is some(best)
        and connection_kbps < best.setting.kbps {
      result.has(:may_not_fit(Risk { connection_kbps, ordered_kbps: best.setting.kbps }))
    }
  }

  brief.connections_kbps.filter_map(connection_kbps => {
    ordered_kbps = (try ladder.best_for(brief, points, connection_kbps)).setting.kbps
    if connection_kbps >= ordered_kbps { return none }
    GapView.may_not_fit(Risk { connection_kbps, ordered_kbps })
  })
}

type JobStatus = queued | running | retrying | done | failed | canceled

pub data JobView is Json {
  number: Int,
  kind: Kind,
  setting: Setting,
  scene: Int?,
  status: JobStatus,
  percent_done: Int = 0,
  worker: Text? = none,
  failures: Int,
  last_failure: Text?,
  encode: Encode? = none,
}

pub fn JobView.of(number: Int, job: Job) -> JobView {
  view = JobView {
    number,
    kind: job.work.kind(),
    setting: job.setting,
    scene: if job.work is :trial(_, scene) { scene } else { none },
    status: :queued,
    failures: job.failures,
    last_failure: job.last_failure,
  }

  match job.status {
    :queued => view
    :running(lease) => JobView {
      ..view,
      status: :running,
      percent_done: lease.percent_done,
      worker: lease.worker,
    }
    :retrying(_) => JobView { ..view, status: :retrying }
    :done(lease, output) => JobView {
      ..view,
      status: :done,
      percent_done: 100,
      worker: lease.worker,
      encode: if output is :full(encode) { encode } else { none },
    }
    :failed => JobView { ..view, status: :failed }
    :canceled => JobView { ..view, status: :canceled }
  }
}
