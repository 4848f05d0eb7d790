// The jobs that a search calls for. They're numbered from 1: each candidate's trials, scene by
// scene, and then a full encode of each of the ladder's versions.
import ./job { Job }
import ./search { Search }

pub fn trial_number(search: Search, candidate: Int, scene: Int) -> Int {
  candidate * search.brief.scenes.size + scene + 1
}

pub fn encode_number(search: Search, version: Int) -> Int { search.trials_ordered() + version + 1 }

// Whether a title has just what its search calls for under this number, which may be no job.
pub fn agrees(search: Search, number: Int, found: Job?) -> Bool {
  is_ordered = 1 <= number <= search.trials_ordered() + search.versions().size
  job = found else return not is_ordered
  is_ordered and match job.work {
    :trial(candidate, scene) => trial_agrees(search, candidate, scene, job)
      and number == trial_number(search, candidate, scene)
    :full => search.versions().get(number - search.trials_ordered() - 1) is some(version)
      and job.setting == version.setting
      and job.status is not :done(_, :trial(_))
  }
}

fn trial_agrees(search: Search, at: Int, scene: Int, job: Job) -> Bool {
  candidate = search.candidates.get(at) else return false
  report = candidate.reports.get(scene) else return false
  job.setting == candidate.setting and match job.status {
    :queued | :running(_) | :retrying(_) => report is none and not candidate.is_abandoned
    :done(_, output) => output is :trial(accepted) and report == accepted
    :failed | :canceled => report is none and candidate.is_abandoned
  }
}
