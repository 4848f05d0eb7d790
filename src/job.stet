// One encode for an outside worker, and who holds it.
import json { Json }
import ./brief { Location }
import ./tradeoffs { ByteCount, Report, Setting }

const lease_time = 5m

pub type Kind = trial | full

pub type Work =
  | trial(candidate: Int, scene: Int)  // positions in the title's search and in its brief
  | full

pub fn Work.kind(self) -> Kind {
  match self {
    :trial(_, _) => :trial
    :full => :full
  }
}

// One worker's hold on a job. Each claim has a new id, so a late result can't pass for a current
// one.
pub data Lease { id: Text, worker: Text, expires_at: Moment }

pub data Encode is Json { bytes: ByteCount, location: Location }

pub type Output = trial(Report) | full(Encode)

// A job that's done keeps its lease, so that a repeat of its result is recognized.
pub type Status = queued | running(Lease) | done(Lease, Output)

pub data Job { setting: Setting, work: Work, status: Status = :queued }

pub type Refusal = lease_lost | already_reported | wrong_kind

pub fn Job.start(edit self, lease_id: Str, worker: Str, now: Moment) -> Lease {
  require @status is :queued

  lease = Lease { id: lease_id, worker, expires_at: now + lease_time }
  @status = :running(lease)
  lease
}

fn Job.lease_of(self, worker: Str, now: Moment) -> Lease {
  :running(lease) = @status else fail Refusal.lease_lost
  if lease.worker != worker or now >= lease.expires_at { fail Refusal.lease_lost }
  lease
}

// Takes a worker's result. Returns false if it only repeats the one that was taken.
pub fn Job.finish(edit self, worker: Str, output: Output, now: Moment) -> Bool {
  claim if succeeds and result {
    old @status is :running(lease)
      and lease.worker == worker
      and now < lease.expires_at
      and @status == :done(lease, output)
  } else {
    self == old self
  }

  if @status is :done(lease, first) and lease.worker == worker {
    if output != first { fail Refusal.already_reported }
    return false
  }

  lease = @lease_of(worker, now)
  if (@work is :full) != (output is :full(_)) { fail Refusal.wrong_kind }
  @status = :done(lease, output)
  true
}
