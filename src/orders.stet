// The jobs that a search calls for. They're numbered from 1: each candidate's trials, scene by
// scene, and then a full encode of each version that it has commissioned.
import ./job { Job }
import ./search { Search }

pub fn trial_number(search: Search, candidate: Int, scene: Int) -> Int {
  candidate * search.brief.scenes.size + scene + 1
}

pub fn encode_number(search: Search, version: Int) -> Int { search.trials_ordered() + version + 1 }

pub fn job_count(search: Search) -> Int { search.trials_ordered() + search.commissioned().size }

// Returns the job that has this number, as it's first queued.
pub fn new_job(search: Search, number: Int) -> Job {
  require 1 <= number <= job_count(search)

  if search.commissioned().get(number - search.trials_ordered() - 1) is some(version) {
    return Job { setting: version.setting, work: :full }
  }

  scenes = search.brief.scenes.size
  (candidate, scene) = ((number - 1) / scenes, (number - 1) % scenes)
  Job { setting: search.candidates[candidate].setting, work: :trial(candidate, scene) }
}

// Whether a title has just what its search calls for under this number, which may be no job.
pub fn agrees(search: Search, number: Int, found: Job?) -> Bool {
  claim never panics

  is_ordered = 1 <= number <= job_count(search)
  job = found else return not is_ordered
  is_ordered and match job.work {
    :trial(candidate, scene) => trial_agrees(search, candidate, scene, job)
      and number == trial_number(search, candidate, scene)
    :full => search.commissioned().get(number - search.trials_ordered() - 1) is some(version)
      and job.setting == version.setting
      and job.status is not :done(_, :trial(_)) | :canceled
  }
}

fn trial_agrees(search: Search, at: Int, scene: Int, job: Job) -> Bool {
  candidate = search.candidates.get(at) else return false
  report = candidate.reports.get(scene) else return false
  job.setting == candidate.setting and match job.status {
    :queued | :running(_) | :retrying(_) => report is none and not candidate.is_abandoned
    :done(_, output) => output is :trial(accepted) and report == accepted
    :failed | :canceled => report is none and candidate.is_abandoned
  }
}
