// The changes that keep a title's search and its jobs in step. Each runs inside one transaction, so
// the work that a result leads to is saved along with it.
import ./brief { Brief, Changes }
import ./job { Job, Output }
import ./orders
import ./search { BadRevision, Encoded, Search }
import ./state { JobKey, State }

pub fn submit(edit state: State, title_id: Str, brief: Brief) {
  require not state.titles.has(title_id)
  claim if (old state).is_valid() { state.is_valid() }
  claim state.titles.row(title_id)?.brief == brief

  advance(edit state, title_id, Search(brief))
}

// Adds a title that carries on from the original's results.
pub fn revise(edit state: State, title_id: Str, original_id: Str, changes: Changes) {
  require not state.titles.has(title_id)
  proved require state.titles.has(original_id)
  claim if (old state).is_valid() { state.is_valid() }
  claim state.changes_only(title_id, old state)
  claim if succeeds { not (old state).has_unfinished_job(original_id) }
  claim if succeeds and (old state).titles.row(original_id) is some(original) {
    state.titles.row(title_id) is some(revision)
      and revision.revision_of == original_id
      and revision.brief == original.brief.changed(changes)
      and revision.inherits_reports_of(original)
      and every encoded: Encoded {
        revision.inherited_encodes.has(encoded)
          == (original.inherited_encodes.has(encoded) or (old state).has_made(original_id, encoded))
      }
  }

  original = state.titles.get(original_id) else panic("the original exists")
  revision = original.revised(original_id, changes, state.encodes_made_by(original_id))
  if state.has_unfinished_job(original_id) { fail BadRevision.original_is_busy }
  advance(edit state, title_id, revision)
}

// Orders a title's full encodes, unless that's been done. Returns false if it has no versions.
pub fn approve(edit state: State, title_id: Str, take search: Search) -> Bool {
  proved require state.titles.row(title_id) == search
  claim if (old state).is_valid() { state.is_valid() }
  claim state.changes_only(title_id, old state)
  claim result == not (old search).versions().is_empty()
  claim if result and (old search).awaits_approval() {
    state.titles.row(title_id) is some(saved) and not saved.awaits_approval()
  } else {
    identical(state, old state)
  }

  if search.versions().is_empty() { return false }
  if search.awaits_approval() {
    already_ordered = orders.job_count(search)
    search.approve()
    save_with_jobs(edit state, title_id, search, already_ordered)
  }

  true
}

pub fn remove(edit state: State, title_id: Str) {
  claim if (old state).is_valid() { state.is_valid() }
  claim state.changes_only(title_id, old state)

  state.titles.remove(title_id)
  _ = state.jobs.remove_range(:under(title_id))
}

pub fn finish(edit state: State, key: JobKey, worker: Str, output: Output, now: Moment) {
  claim if (old state).is_valid() { state.is_valid() }

  var job = state.job(key)
  is_new = job.finish(worker, output, now)
  if not is_new { return }

  state.jobs.put(key, job)
  if job.work is :trial(candidate, scene) and output is :trial(report) {
    var search = state.title_of(key)
    search.record(candidate, scene, report)
    prove if (old state).is_valid() { (old state).is_valid_with(key.0, state.titles.row(key.0)) }
    prove state.keeps_failures(old state)
    prove if (old state).is_valid() { state.is_valid_with(key.0, search) }
    advance(edit state, key.0, search)
  }
}

pub fn give_back(edit state: State, key: JobKey, worker: Str, reason: Str, now: Moment) {
  claim if (old state).is_valid() { state.is_valid() }

  var job = state.job(key)
  job.give_back(worker, reason, now)
  save_after_setback(edit state, key, job)
}

pub fn resume(edit state: State, key: JobKey, now: Moment) {
  claim if (old state).is_valid() { state.is_valid() }

  var job = state.jobs.get(key) else return  // Its title has just been removed.
  job.resume(now)
  state.jobs.put(key, job)
  if job.status is :running(lease) { state.see_worker(lease.worker, lease.wanted, now) }
}

// Ends a lease that has run out, or queues a job whose retry is due.
pub fn wake(edit state: State, key: JobKey, now: Moment) {
  claim if (old state).is_valid() { state.is_valid() }

  var job = state.job(key)
  job.wake(now)
  save_after_setback(edit state, key, job)
}

// A trial that has failed for good takes its whole setting with it, since that can never be
// compared.
fn save_after_setback(edit state: State, key: JobKey, job: Job) {
  proved require state.jobs.row(key) is some(was)
    and was.status is :running(_) | :retrying(_)
    and was.work == job.work
    and was.setting == job.setting
  proved require job.status is :queued | :retrying(_) | :failed
  claim if (old state).is_valid() { state.is_valid() }

  state.jobs.put(key, job)
  if job.status is :failed and job.work is :trial(candidate, _) {
    var search = state.title_of(key)

    // allow(slow-guard): the check looks at one setting's reports, which are 50 at most
    search.abandon(candidate)
    first = orders.trial_number(search, candidate, 0)
    cancel(edit state, key.0, first, first + search.brief.scenes.size)

    // The failed job is what justifies abandoning its setting, and no earlier failure is undone.
    prove state.has_failure(key.0, candidate) and state.keeps_failures(old state)
    prove if (old state).is_valid() { (old state).is_valid_with(key.0, state.titles.row(key.0)) }
    prove if (old state).is_valid() { state.is_valid_with(key.0, search) }
    advance(edit state, key.0, search)
  }
}

// Cancels a title's unfinished jobs, from the number `first` up to `end`.
fn cancel(edit state: State, title_id: Str, first: Int, end: Int) {
  claim every key: JobKey {
    state.jobs.row(key)
      == if key.0 == title_id and first <= key.1 < end {
        (old state).jobs.row(key).map(job => job.canceled())
      } else {
        (old state).jobs.row(key)
      }
  }

  for number in first..end {
    _ = state.jobs.update((title_id, number), job => { job = job.canceled() })
  }
}

// Moves an undecided search on, orders the trials or the full encodes that it calls for, and saves
// it.
fn advance(edit state: State, title_id: Str, take search: Search) {
  require search.decision is none
  claim if (old state).is_valid_with(title_id, old search) {
    state.is_valid_with(title_id, state.titles.row(title_id))
  }

  claim state.titles.row(title_id) is some(saved) and not saved.is_stalled()
  claim state.titles.row(title_id) is some(saved) and saved.continues(old search)
  claim state.only_queues_jobs(old state)
  claim state.changes_only(title_id, old state)

  already_ordered = orders.job_count(search)
  search.advance()
  save_with_jobs(edit state, title_id, search, already_ordered)
}

// Saves a search, and queues the jobs that it calls for beyond those already ordered.
fn save_with_jobs(edit state: State, title_id: Str, search: Search, already_ordered: Int) {
  proved require already_ordered >= 0
  claim state.titles.row(title_id) == search
  claim state.only_queues_jobs(old state)
  claim state.changes_only(title_id, old state)
  claim every number: Int {
    state.jobs.row((title_id, number))
      == if already_ordered < number <= orders.job_count(search) {
        some(orders.new_job(search, number))
      } else {
        (old state).jobs.row((title_id, number))
      }
  }

  for number in already_ordered + 1..orders.job_count(search) + 1 {
    state.jobs.insert((title_id, number), orders.new_job(search, number))
  }

  state.titles.put(title_id, search)
}
