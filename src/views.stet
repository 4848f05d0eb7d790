// What operators are shown of a title and its jobs. No view has a lease's id.
import error
import format { Flat }
import json { Json }
import ./brief { Brief, Kbps, Score }
import ./job { Encode, Job, Kind }
import ./ladder { Gap }
import ./search { Search, StopReason }
import ./state { State }
import ./tradeoffs { Point, Setting }

type Stage = trialing | encoding | ready | failed

data Trials { budget: Int, ordered: Int, reported: Int, stop_reason: StopReason? }

data Version { point: Flat<PointView>, best_for_kbps: List<Kbps>, job: JobView }

// `ladder` and `gaps` are left out during the trials, so that an empty list always means none.
pub data TitleView is Json {
  id: Text,
  status: Stage,
  brief: Brief,
  trials: Trials,
  ladder: List<Version>?,
  gaps: List<GapView>?,
}

pub fn title(state: State, id: Str) -> TitleView {
  search = error.found(state.titles.get(id))
  brief = search.brief
  jobs = full_jobs(state, id)
  TitleView {
    id,
    status: stage(search, jobs),
    brief,
    trials: trials(search),
    ladder: search.decision.map(it => versions(brief, it.ladder, jobs)),
    gaps: search.decision.map(
      it => ladder.gaps(brief, it.ladder).map(gap => GapView.of(brief, gap))
    ),
  }
}

pub data Summary is Json { id: Text, name: Text, status: Stage, trials: Trials }

pub fn summary(state: State, id: Str, search: Search) -> Summary {
  status = stage(search, full_jobs(state, id))
  Summary { id, name: search.brief.name, status, trials: trials(search) }
}

fn full_jobs(state: State, id: Str) -> List<JobView> {
  state.jobs_of(id, :full).map(((key, job)) => JobView.of(key.1, job))
}

fn stage(search: Search, jobs: [JobView]) -> Stage {
  if search.decision is none { return :trialing }
  if jobs.is_empty() or jobs.any(job => job.status is :failed) { return :failed }
  if jobs.all(job => job.status is :done) { :ready } else { :encoding }
}

fn trials(search: Search) -> Trials {
  Trials {
    budget: search.brief.trial_budget,
    ordered: search.trials_ordered(),
    reported: search.candidates.sum(it => it.reports.count(report => report is not none)),
    stop_reason: search.decision?.stop_reason,
  }
}

fn versions(brief: Brief, points: [Point], jobs: [JobView]) -> List<Version> {
  points.map(point => Version {
    point: Flat(PointView.of(brief, point)),
    best_for_kbps: brief.connections_kbps.filter(it => ladder.best_for(brief, points, it) == point),
    job: jobs.first_where(job => job.setting == point.setting) else panic("each version has a job"),
  })
}

pub data PointView { setting: Setting, sample_bytes: Int, measured_kbps: Int, quality: Score }

pub fn PointView.of(brief: Brief, point: Point) -> PointView {
  PointView {
    setting: point.setting,
    sample_bytes: point.bytes,
    measured_kbps: brief.kbps_of(point.bytes),
    quality: point.quality,
  }
}

type GapView = unserved_connection(Unserved) | quality_jump(Jump) | below_target(Shortfall)
GapView is Json { tag = :member("kind") }

data Unserved { connection_kbps: Kbps }
data Jump { lower: PointView, upper: PointView, jump: Score }
data Shortfall { best: PointView, short_by: Score }

fn GapView.of(brief: Brief, gap: Gap) -> GapView {
  match gap {
    :unserved(connection_kbps) => :unserved_connection(Unserved { connection_kbps })
    :jump(lower, upper) => :quality_jump(Jump {
      lower: PointView.of(brief, lower),
      upper: PointView.of(brief, upper),
      jump: upper.quality - lower.quality,
    })
    :below_target(top) => :below_target(Shortfall {
      best: PointView.of(brief, top),
      short_by: brief.target_quality - top.quality,
    })
  }
}

type JobStatus = queued | running | retrying | done | failed | canceled

pub data JobView is Json {
  number: Int,
  kind: Kind,
  setting: Setting,
  scene: Int?,
  status: JobStatus,
  percent_done: Int = 0,
  worker: Text? = none,
  failures: Int,
  last_failure: Text?,
  encode: Encode? = none,
}

pub fn JobView.of(number: Int, job: Job) -> JobView {
  view = JobView {
    number,
    kind: job.work.kind(),
    setting: job.setting,
    scene: if job.work is :trial(_, scene) { scene } else { none },
    status: :queued,
    failures: job.failures,
    last_failure: job.last_failure,
  }

  match job.status {
    :queued => view
    :running(lease) => JobView {
      ..view,
      status: :running,
      percent_done: lease.percent_done,
      worker: lease.worker,
    }
    :retrying(_) => JobView { ..view, status: :retrying }
    :done(lease, output) => JobView {
      ..view,
      status: :done,
      percent_done: 100,
      worker: lease.worker,
      encode: if output is :full(encode) { encode } else { none },
    }
    :failed => JobView { ..view, status: :failed }
    :canceled => JobView { ..view, status: :canceled }
  }
}
