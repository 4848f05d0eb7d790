// One encode for an outside worker, and who holds it.
import json { Json }
import ./brief { Location }
import ./tradeoffs { ByteCount, Report, Setting }

pub const lease_time = 5m
const max_attempts = 3

// Without a pause, a short outage at the workers would use up every job's attempts.
const retry_delay = 1m

pub type Kind = trial | full

pub type Work =
  | trial(candidate: Int, scene: Int)  // positions in the title's search and in its brief
  | full

pub fn Work.kind(self) -> Kind {
  match self {
    :trial(_, _) => :trial
    :full => :full
  }
}

pub type Percent = Int where 0 <= it <= 100

// One worker's hold on a job. Each claim has a new id, so a late result can't pass for a current
// one.
pub data Lease {
  id: Text,
  worker: Text,
  expires_at: Moment,
  percent_done: Percent = 0,
  wanted: Kind? = none,  // the kind that its claim named
}

pub data Encode is Json { bytes: ByteCount, location: Location }

pub type Output = trial(Report) | full(Encode)

pub type Status =
  | queued
  | running(Lease)
  | retrying(at: Moment)
  | done(Lease, Output)  // The lease is kept, so that a repeat of its result is recognized.
  | failed               // It has used all its attempts.
  | canceled             // It's a trial of a setting that has failed on another scene.

pub data Job {
  setting: Setting,
  work: Work,
  status: Status = :queued,
  failures: Int = 0,
  last_failure: Text? = none,
  failed_by: List<Text> = [],  // the workers who gave it back or let its lease run out
}

pub type Refusal = lease_lost | already_reported | wrong_kind

pub fn Job.start(edit self, lease_id: Str, worker: Str, wanted: Kind?, now: Moment) -> Lease {
  require @status is :queued

  lease = Lease { id: lease_id, worker, expires_at: now + lease_time, wanted }
  @status = :running(lease)
  lease
}

spec fn Job.is_held_by(self, worker: Str, now: Moment) -> Bool {
  @status is :running(lease) and lease.worker == worker and now < lease.expires_at
}

fn Job.lease_of(self, worker: Str, now: Moment) -> Lease {
  :running(lease) = @status else fail Refusal.lease_lost
  if lease.worker != worker or now >= lease.expires_at { fail Refusal.lease_lost }
  lease
}

// Takes a worker's result. Returns false if it only repeats the one that was taken.
pub fn Job.finish(edit self, worker: Str, output: Output, now: Moment) -> Bool {
  claim if succeeds and result {
    old @status is :running(lease)
      and lease.worker == worker
      and now < lease.expires_at
      and @status == :done(lease, output)
  } else {
    self == old self
  }

  // The holder's result is always taken, if it's of the right kind.
  claim (succeeds and result)
    == ((old self).is_held_by(worker, now) and (@work is :full) == (output is :full(_)))

  // A worker is never told that a result was taken unless the job has that very result.
  claim if succeeds {
    @status is :done(lease, kept) and lease.worker == worker and kept == output
  }

  if @status is :done(lease, first) and lease.worker == worker {
    if output != first { fail Refusal.already_reported }
    return false
  }

  lease = @lease_of(worker, now)
  if (@work is :full) != (output is :full(_)) { fail Refusal.wrong_kind }
  @status = :done(lease, output)
  true
}

// Gives the holder more time, and returns when the lease now ends.
pub fn Job.renew(edit self, worker: Str, percent_done: Percent, now: Moment) -> Moment {
  claim succeeds == (old self).is_held_by(worker, now)
  claim if succeeds {
    result == now + 5m
      and old @status is :running(held)
      and self
        == Job { ..old self, status: :running(Lease { ..held, expires_at: result, percent_done }) }
  } else {
    self == old self
  }

  lease = Lease { ..@lease_of(worker, now), expires_at: now + lease_time, percent_done }
  @status = :running(lease)
  lease.expires_at
}

// Gives the holder its whole time again after a stop or an outage, however long that was.
pub fn Job.resume(edit self, now: Moment) {
  claim if old @status is :running(held) {
    self == Job { ..old self, status: :running(Lease { ..held, expires_at: now + 5m }) }
  } else {
    self == old self
  }

  if edit @status is :running(lease) { lease.expires_at = now + lease_time }
}

pub fn Job.give_back(edit self, worker: Str, reason: Str, now: Moment) {
  claim succeeds == (old self).is_held_by(worker, now)
  claim if succeeds { @has_lost_one_attempt(old self, now) } else { self == old self }

  _ = @lease_of(worker, now)
  @count_failure(worker, reason, now)
}

// Returns when `wake` has to be called, if the job is waiting on the clock.
pub fn Job.wakes_at(self) -> Moment? {
  match @status {
    :running(lease) => lease.expires_at
    :retrying(at) => at
    :queued | :done(_, _) | :failed | :canceled => none
  }
}

pub fn Job.wake(edit self, now: Moment) {
  require @wakes_at() is some(due) and due <= now
  claim if old @status is :running(_) {
    @has_lost_one_attempt(old self, now)
  } else {
    @status is :queued
  }

  if @status is :running(lease) {
    @count_failure(lease.worker, "the lease ran out", now)
  } else {
    @status = :queued
  }
}

spec fn Job.has_lost_one_attempt(self, earlier: Job, now: Moment) -> Bool {
  @failures == earlier.failures + 1
    and if @failures < 3 { @status is :retrying(at) and at == now + 1m } else { @status is :failed }
}

fn Job.count_failure(edit self, worker: Str, reason: Str, now: Moment) {
  @failures += 1
  @last_failure = "{worker}: {reason}"
  @failed_by.push_unique(worker)
  @status = if @failures < max_attempts { :retrying(now + retry_delay) } else { :failed }
}

pub fn Job.canceled(take self) -> Job {
  if @status is :queued | :running(_) | :retrying(_) {
    Job { ..self, status: :canceled }
  } else {
    self
  }
}

// Gives a failed full encode one more attempt, and returns false for any other job. A failed trial
// gets none, since its search has gone on without it.
pub fn Job.retry(edit self) -> Bool {
  if @work is not :full or @status is not :failed { return false }
  @status = :queued
  true
}
