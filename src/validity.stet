// What holds of all the stored rows together, and what that means to an operator.
part of state

// A new store starts this way, and `State.rules` proves that every change keeps it so.
pub spec fn State.is_valid(self) -> Bool {
  every id: Text {
    @is_valid_with(id, @titles.row(id)) and @titles.row(id)?.is_stalled() != true
  }
}

// Whether the jobs under this id suit `title`, which needn't be saved yet.
pub spec fn State.is_valid_with(self, id: Text, title: Search?) -> Bool {
  search = title else return every key: JobKey { key.0 != id or @jobs.row(key) is none }
  search.has_distinct_settings()
    and every key: JobKey { key.0 != id or orders.agrees(search, key.1, @jobs.row(key)) }
    and every at, candidate in search.candidates {
      not candidate.is_abandoned or @has_failure(id, at)
    }
}

pub spec fn State.has_failure(self, id: Text, candidate: Int) -> Bool {
  any key: JobKey {
    key.0 == id
      and @jobs.row(key) is some(job)
      and job.status is :failed
      and job.work is :trial(at, _)
      and at == candidate
  }
}

pub spec fn State.keeps_failures(self, earlier: State) -> Bool {
  every key: JobKey {
    earlier.jobs.row(key)?.status is not some(:failed) or @jobs.row(key) == earlier.jobs.row(key)
  }
}

pub spec fn State.only_queues_jobs(self, earlier: State) -> Bool {
  every key: JobKey {
    @jobs.row(key) == earlier.jobs.row(key)
      or (earlier.jobs.row(key) is none and @jobs.row(key)?.status is some(:queued))
  }
}

// Whether every other title, with its jobs, is as it was.
pub spec fn State.changes_only(self, id: Text, earlier: State) -> Bool {
  @titles.differs_only_at(earlier.titles, id)
    and every key: JobKey { key.0 == id or @jobs.row(key) == earlier.jobs.row(key) }
}

pub proof fn new_state_is_valid() { claim State {}.is_valid() }

// The claims below don't use `orders.agrees`, so they'd fail if a slip there let too much through.

spec fn State.has_valid_title(self, id: Text, search: Search) -> Bool {
  @is_valid() and @titles.row(id) == some(search)
}

pub proof fn a_result_is_in_the_evidence(state: State, key: JobKey, job: Job, report: Report) {
  require state.is_valid() and state.jobs.row(key) == some(job)
  require job.status is :done(_, :trial(accepted)) and accepted == report
  claim state.titles.row(key.0) is some(search)
    and job.work is :trial(at, scene)
    and search.candidates[at].setting == job.setting
    and search.candidates[at].reports[scene] == report

  prove state.is_valid_with(key.0, state.titles.row(key.0))
}

// Each report in the evidence is a worker's result, and each awaited one can still come.
pub proof fn a_report_has_its_job(state: State, id: Text, search: Search, at: Int, scene: Int) {
  require state.has_valid_title(id, search)
  require 0 <= at < search.candidates.size and 0 <= scene < search.brief.scenes.size
  claim state.jobs.row((id, orders.trial_number(search, at, scene))) is some(job)
    and job.work == :trial(at, scene)
    and job.setting == search.candidates[at].setting
    and match search.candidates[at].reports[scene] {
      some(report) => job.status is :done(_, :trial(accepted)) and accepted == report
      none =>
        search.candidates[at].is_abandoned or job.status is :queued | :running(_) | :retrying(_)
    }
}

pub proof fn an_undecided_title_has_work(state: State, id: Text, search: Search) {
  require state.has_valid_title(id, search) and search.decision is none
  claim any number: Int {
    state.jobs.row((id, number)) is some(job) and job.status is :queued | :running(_) | :retrying(_)
  }

  if search.candidates.find_where(it => it.is_waiting()) is some(at)
      and search.candidates[at].reports.find_where(it => it is none) is some(scene) {
    a_report_has_its_job(state, id, search, at, scene)
  }
}

pub proof fn a_version_has_its_job(state: State, id: Text, search: Search, at: Int) {
  require state.has_valid_title(id, search) and 0 <= at < search.versions().size
  require search.is_approved or not search.brief.needs_approval
  require every it in search.inherited_encodes { it.setting != search.versions()[at].setting }
  claim any number: Int {
    state.jobs.row((id, number)) is some(job)
      and job.work is :full
      and job.status is not :canceled
      and search.decision is some(decision)
      and job.setting == decision.ladder[at].setting
  }

  if search.commissioned().find(search.versions()[at]) is some(position) {
    number = orders.encode_number(search, position)
    prove orders.agrees(search, number, state.jobs.row((id, number)))
  }
}

pub spec fn State.has_full_job(self, id: Text, setting: Setting) -> Bool {
  any key: JobKey {
    key.0 == id and @jobs.row(key) is some(job) and job.work is :full and job.setting == setting
  }
}

pub proof fn full_jobs_match_versions(state: State, id: Text, search: Search) {
  claim if state.has_valid_title(id, search) {
    every version in search.versions() {
      state.has_full_job(id, version.setting)
        == (not search.awaits_approval() and not search.has_inherited_encode(version.setting))
    }
  }

  claim if state.has_valid_title(id, search) {
    every key: JobKey {
      if key.0 == id and state.jobs.row(key) is some(job) and job.work is :full {
        not search.awaits_approval()
          and not search.has_inherited_encode(job.setting)
          and job.status is not :done(_, :trial(_))
          and any version in search.versions() { version.setting == job.setting }
      }
    }
  }

  if state.has_valid_title(id, search) {
    prove every at, version in search.versions() {
      if not search.awaits_approval() and not search.has_inherited_encode(version.setting) {
        state.has_full_job(id, version.setting)
      }
    } by {
      if not search.awaits_approval() and not search.has_inherited_encode(version.setting) {
        a_version_has_its_job(state, id, search, at)
      }
    }
  }
}

pub proof fn only_one_job_encodes_a_version(state: State, key: JobKey, job: Job) {
  require state.is_valid() and state.jobs.row(key) == some(job) and job.work is :full
  claim every other_key: JobKey {
    if other_key.0 == key.0
        and state.jobs.row(other_key) is some(other)
        and other.setting == job.setting
        and other.status is :done(_, :full(_)) {
      other_key == key
    }
  }

  prove state.is_valid_with(key.0, state.titles.row(key.0))
}

pub proof fn nothing_inherited_is_ordered(state: State, key: JobKey, job: Job, search: Search) {
  require state.has_valid_title(key.0, search) and state.jobs.row(key) == some(job)
  claim match job.work {
    :trial(_, _) => every it in search.inherited { it.setting != job.setting }
    :full => every it in search.inherited_encodes { it.setting != job.setting }
  }
}

pub proof fn a_full_encode_waits_for_approval(state: State, key: JobKey, job: Job) {
  require state.is_valid() and state.jobs.row(key) == some(job) and job.work is :full
  claim state.titles.row(key.0) is some(search)
    and (search.is_approved or not search.brief.needs_approval)
}

// No version is commissioned twice, and no scene is tried twice at one setting.
pub proof fn no_work_is_ordered_twice(state: State, key: JobKey, other_key: JobKey) {
  require state.is_valid() and key.0 == other_key.0 and key.1 != other_key.1
  claim if state.jobs.row(key) is some(job)
      and state.jobs.row(other_key) is some(other)
      and job.setting == other.setting {
    match (job.work, other.work) {
      (:full, :full) => false
      (:trial(_, scene), :trial(_, other_scene)) => scene != other_scene
      else => true
    }
  }

  prove state.is_valid_with(key.0, state.titles.row(key.0))
}
