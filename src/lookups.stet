// Finds a title's jobs, and a job's title.
part of state

// These two are for keys that came from the State itself, and not from a caller.
pub fn State.job(self, key: JobKey) -> Job { @jobs.get(key) else panic("the job exists") }

pub fn State.title_of(self, key: JobKey) -> Search {
  @titles.get(key.0) else panic("a job's title exists")
}

pub fn State.jobs_of(self, title_id: Str, kind: Kind) -> List<(JobKey, Job)> {
  claim every (key, job) in result {
    key.0 == title_id and @jobs.row(key) == job and job.work.kind() == kind
  }

  claim every key: JobKey {
    if key.0 == title_id and @jobs.row(key) is some(job) and job.work.kind() == kind {
      result.has((key, job))
    }
  }

  @jobs.all_with_key(it => it.title_and_kind, (title_id, kind.name)).to_list()
}

pub fn State.encodes_made_by(self, title_id: Str) -> List<Encoded> {
  claim every encoded: Encoded { result.has(encoded) == @has_made(title_id, encoded) }

  @jobs_of(title_id, :full).filter_map(((_, job)) => {
    :done(_, :full(encode)) = job.status else return none
    Encoded { setting: job.setting, encode }
  })
}

pub spec fn State.has_made(self, title_id: Str, encoded: Encoded) -> Bool {
  any key: JobKey {
    key.0 == title_id
      and @jobs.row(key) is some(job)
      and job.work is :full
      and job.setting == encoded.setting
      and job.status is :done(_, :full(reported))
      and reported == encoded.encode
  }
}

pub fn State.has_unfinished_job(self, title_id: Str) -> Bool {
  claim result == any key: JobKey {
    key.0 == title_id and @jobs.row(key)?.status is some(:queued | :running(_) | :retrying(_))
  }

  @jobs.all()
    .under(title_id)
    .to_list()
    .any(((_, job)) => job.status is :queued | :running(_) | :retrying(_))
}

pub fn State.running_jobs(self) -> List<JobKey> {
  @jobs.all_by(it => it.wakes_at.index).keys().filter(key => @job(key).status is :running(_))
}
