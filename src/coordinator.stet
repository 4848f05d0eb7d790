// The changes that keep a title's search and its jobs in step. Each runs inside one transaction, so
// the work that a result leads to is saved along with it.
import ./brief { Brief }
import ./job { Job, Output }
import ./orders
import ./search { Search }
import ./state { JobKey, State }

pub fn submit(edit state: State, title_id: Str, brief: Brief) {
  require not state.titles.has(title_id)

  advance(edit state, title_id, Search(brief))
}

pub fn remove(edit state: State, title_id: Str) {
  state.titles.remove(title_id)
  _ = state.jobs.remove_range(:under(title_id))
}

pub fn finish(edit state: State, key: JobKey, worker: Str, output: Output, now: Moment) {
  var job = state.job(key)
  is_new = job.finish(worker, output, now)
  if not is_new { return }

  state.jobs.put(key, job)
  if job.work is :trial(candidate, scene) and output is :trial(report) {
    var search = state.title_of(key)
    search.record(candidate, scene, report)
    advance(edit state, key.0, search)
  }
}

pub fn give_back(edit state: State, key: JobKey, worker: Str, reason: Str, now: Moment) {
  var job = state.job(key)
  job.give_back(worker, reason, now)
  save_after_setback(edit state, key, job)
}

// Ends a lease that has run out, or queues a job whose retry is due.
pub fn wake(edit state: State, key: JobKey, now: Moment) {
  var job = state.job(key)
  job.wake(now)
  save_after_setback(edit state, key, job)
}

// A trial that has failed for good takes its whole setting with it, since that can never be
// compared.
fn save_after_setback(edit state: State, key: JobKey, job: Job) {
  state.jobs.put(key, job)
  if job.status is :failed and job.work is :trial(candidate, _) {
    var search = state.title_of(key)
    for scene in 0..search.brief.scenes.size {
      _ = state.jobs.update(
        (key.0, orders.trial_number(search, candidate, scene)),
        it => it.cancel(),
      )
    }

    // allow(slow-guard): the check looks at one setting's reports, which are 50 at most
    search.abandon(candidate)
    advance(edit state, key.0, search)
  }
}

// Moves an undecided search on, orders the trials or the full encodes that it calls for, and saves
// it.
fn advance(edit state: State, title_id: Str, take search: Search) {
  require search.decision is none

  already_ordered = search.candidates.size
  search.advance()
  for candidate in already_ordered..search.candidates.size {
    for scene in 0..search.brief.scenes.size {
      job = Job { setting: search.candidates[candidate].setting, work: :trial(candidate, scene) }
      state.jobs.insert((title_id, orders.trial_number(search, candidate, scene)), job)
    }
  }

  for at, version in search.versions() {
    job = Job { setting: version.setting, work: :full }
    state.jobs.insert((title_id, orders.encode_number(search, at)), job)
  }

  state.titles.put(title_id, search)
}
