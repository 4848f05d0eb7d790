// Which job a claim gets. One that a worker has failed waits for any other who's on hand.
part of state

const time_on_hand = 10m

fn kinds_allowed(wanted: Kind?) -> List<Kind> {
  Kind.all.filter(kind => wanted is none or wanted == kind)
}

// Records that a worker sent a claim at this time, or still held the lease from one.
pub fn State.see_worker(edit self, worker: Str, wanted: Kind?, at: Moment) {
  for kind in kinds_allowed(wanted) {
    key = (kind.name, worker)
    @last_seen.put(key, max(at, @last_seen.get(key) else at))
  }
}

// Sees the holder of each lease that a change renews or ends, however it does so. A lease changes
// at least every five minutes, so that keeps its holder on hand throughout.
fn State.see_holders(edit self, before: State, now: Moment) {
  var leases = List<Lease>()
  _ = @jobs.all_changes(before.jobs, (_, was, _) => {
    if was?.status is some(:running(lease)) { leases.push(lease) }
    true
  })

  for lease in leases {
    @see_worker(lease.worker, lease.wanted, min(now, lease.expires_at))
  }
}

// Whether this worker has failed the job, while one who hasn't is on hand for it.
fn State.passes_over(self, job: Job, worker: Str, now: Moment) -> Bool {
  claim result
    == (job.failed_by.has(worker) and any key: (Text, Text) {
      key.0 == job.work.kind().name
        and not job.failed_by.has(key.1)
        and @last_seen.row(key) is some(seen)
        and now <= seen + 10m
    })

  job.failed_by.has(worker)
    and @last_seen.all()
      .under(job.work.kind().name)
      .to_list()
      .any((((_, other), seen)) => { now <= seen + time_on_hand and not job.failed_by.has(other) })
}

// Returns the first queued job that the worker may have, oldest title first, of any kind unless one
// is given.
pub fn State.next_job(self, worker: Str, wanted: Kind?, now: Moment) -> JobKey? {
  claim if result is some(key) {
    @jobs.row(key) is some(job) and not @passes_over(job, worker, now)
  }

  kinds_allowed(wanted).filter_map(kind => @next_of_kind(worker, kind, now)).min()
}

fn State.next_of_kind(self, worker: Str, kind: Kind, now: Moment) -> JobKey? {
  claim if result is some(key) {
    @jobs.row(key) is some(job) and not @passes_over(job, worker, now)
  }

  first = try @jobs.all_with_key(it => it.queued, kind.name).limit(1).keys().first()
  if not @passes_over(@job(first), worker, now) { return first }
  @first_of_each_group(kind).filter(key => not @passes_over(@job(key), worker, now)).min()
}

// Jobs of one kind that the same workers have failed are all passed over or none is, so a claim
// looks only at the first, however many there are.
fn group_of(job: Job) -> (Text, Text) {
  (job.work.kind().name, json.encode(job.failed_by.sorted()))
}

fn State.first_of_each_group(self, kind: Kind) -> List<JobKey> {
  var firsts = List<JobKey>()
  loop {
    last_group = firsts.last().map(key => group_of(@job(key)))
    rest = @jobs.all_by(it => it.queued_by_group).under(kind.name).after(last_group)
    firsts.push(rest.limit(1).keys().first() else return firsts)
  }
}
