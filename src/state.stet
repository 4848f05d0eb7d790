// The stored data, and the rules that every change to it has to follow.
part heartbeat, queue, validity

import json
import server/saved_state { Tx }
import server/store
import ./access
import ./job { Job, Kind, Lease, Status, lease_time }
import ./orders
import ./search { Encoded, Search }
import ./tradeoffs { Report, Setting }

// A title's id, and the job's number within that title. Ids sort by age, so jobs do too.
pub type JobKey = (Text, Int)

pub type State {
  pub titles: store.Table<Text, Search> = store.Table(),
  pub jobs: store.Table<JobKey, Job, store.InMemory, JobIndexes> = store.Table(),

  // When each worker was last seen, by the kind of job that it would take and then by its name. It
  // isn't saved, so that a claim that finds no job costs no write.
  last_seen: store.Table<(Text, Text), Moment, store.Unsaved> = store.Table(),

  // When the service was last known to be running, in its only row. It's set every second.
  heartbeat: store.Table<Int, Moment, store.Unsaved> = store.Table(),
}

pub State is store.Tables

pub const database = saved_state.Database<State>.new()

pub data JobIndexes {
  pub title_and_kind: store.Index<(Text, Text)>,
  pub queued: store.Index<Text>,  // by kind
  pub queued_by_group: store.Index<(Text, Text)>,
  pub lease: store.Index<Text>,
  pub wakes_at: store.Due,
  pub version: store.Index<(Text, Int, Int, Int)>,  // so that none is commissioned twice
}

pub JobIndexes is store.Indexes<JobKey, Job> {
  fn add_keys(edit self, key: JobKey, job: Job) {
    kind = job.work.kind().name
    @title_and_kind.add((key.0, kind))
    @wakes_at.add(job.wakes_at())
    if job.work is :full {
      picture = job.setting.picture
      @version.add_unique((key.0, picture.width, picture.height, job.setting.kbps))
    }

    match job.status {
      :queued => {
        @queued.add(kind)
        @queued_by_group.add(group_of(job))
      }
      :running(lease) | :done(lease, _) => @lease.add_unique(lease.id)
      :retrying(_) | :failed | :canceled => {}
    }
  }
}

// These two are for keys that came from the State itself, and not from a caller.
pub fn State.job(self, key: JobKey) -> Job { @jobs.get(key) else panic("the job exists") }

pub fn State.title_of(self, key: JobKey) -> Search {
  @titles.get(key.0) else panic("a job's title exists")
}

pub fn State.jobs_of(self, title_id: Str, kind: Kind) -> List<(JobKey, Job)> {
  claim every (key, job) in result {
    key.0 == title_id and @jobs.row(key) == job and job.work.kind() == kind
  }

  claim every key: JobKey {
    if key.0 == title_id and @jobs.row(key) is some(job) and job.work.kind() == kind {
      result.has((key, job))
    }
  }

  @jobs.all_with_key(it => it.title_and_kind, (title_id, kind.name)).to_list()
}

pub fn State.encodes_made_by(self, title_id: Str) -> List<Encoded> {
  claim every encoded: Encoded { result.has(encoded) == @has_made(title_id, encoded) }

  @jobs_of(title_id, :full).filter_map(((_, job)) => {
    :done(_, :full(encode)) = job.status else return none
    Encoded { setting: job.setting, encode }
  })
}

pub spec fn State.has_made(self, title_id: Str, encoded: Encoded) -> Bool {
  any key: JobKey {
    key.0 == title_id
      and @jobs.row(key) is some(job)
      and job.work is :full
      and job.setting == encoded.setting
      and job.status is :done(_, :full(reported))
      and reported == encoded.encode
  }
}

pub fn State.has_unfinished_job(self, title_id: Str) -> Bool {
  claim result == any key: JobKey {
    key.0 == title_id and @jobs.row(key)?.status is some(:queued | :running(_) | :retrying(_))
  }

  @jobs.all()
    .under(title_id)
    .to_list()
    .any(((_, job)) => job.status is :queued | :running(_) | :retrying(_))
}

pub fn State.running_jobs(self) -> List<JobKey> {
  @jobs.all_by(it => it.wakes_at.index).keys().filter(key => @job(key).status is :running(_))
}

pub State is saved_state.Stored {
  fn add_to_change(before: State, edit after: State, edit tx: Tx) {
    after.see_holders(before, tx.now)
  }

  fn rules(before: State, after: State, edit tx: Tx) {
    // A new table won't compile until it's listed here.
    State { titles, jobs, last_seen: _, heartbeat: _ } = after

    same_titles =
      titles.all_changes(before.titles, (_, was, now) => was is not none and now is not none)
    kept_only_operators = tx.keeps_rule(
      "only an operator adds or removes a title",
      same_titles or tx.role >= access.operator_role,
    )
    proved require kept_only_operators

    fair_approvals = titles.all_changes(before.titles, (_, was, now) => {
      is_approval = now?.is_approved == true and was?.is_approved != true
      not is_approval or (was?.decision is not none and tx.role >= access.operator_role)
    })

    kept_fair_approvals =
      tx.keeps_rule("only an operator approves a ladder, once it's decided", fair_approvals)
    proved require kept_fair_approvals

    within_budget = after.is_within_budget(before)
    tx.guard_rule("trials stay within the budget", within_budget)

    honest_results = jobs.all_changes(
      before.jobs,
      (_, was, now) => match (was?.status, now?.status) {
        (some(:done(_, _)), _) => now is none or now == was
        (status, some(:done(lease, _))) => status == some(:running(lease))
          and lease.worker == tx.user_id
          and tx.now < lease.expires_at
        else => true
      },
    )
    kept_honest_results =
      tx.keeps_rule("a result comes from the job's holder, and is final", honest_results)
    proved require kept_honest_results

    fair_leases = jobs.all_changes(before.jobs, (_, was, now) => {
      respects_lease(was?.status, now?.status, tx.user_id, tx.now)
    })

    kept_fair_leases =
      tx.keeps_rule("only its holder can renew a lease or give it back", fair_leases)
    proved require kept_fair_leases

    fair_endings = jobs.all_changes(before.jobs, (_, was, now) => {
      (some(:running(held)), some(:queued | :retrying(_) | :failed)) =
        (was?.status, now?.status) else return true
      tx.now < held.expires_at or not before.was_frozen(tx.now)
    })

    kept_fair_endings = tx.keeps_rule("no lease runs out by a freeze", fair_endings)
    proved require kept_fair_endings

    known_failures = jobs.all_changes(before.jobs, (_, was, now) => {
      if was is some(earlier) and now is some(job) {
        remembers_failures(earlier, job)
      } else {
        true
      }
    })

    kept_known_failures = tx.keeps_rule("a job remembers who has failed it", known_failures)
    proved require kept_known_failures

    fair_retries = jobs.all_changes(before.jobs, (_, was, now) => {
      job = was else return true
      :running(lease) = (now else return true).status else return true
      job.status is :running(_) or not before.passes_over(job, lease.worker, tx.now)
    })

    kept_fair_retries =
      tx.keeps_rule("a job that a worker has failed waits for one who hasn't", fair_retries)
    proved require kept_fair_retries

    lasting_evidence = titles.all_changes(before.titles, (_, was, now) => {
      if was is some(earlier) and now is some(search) { search.continues(earlier) } else { true }
    })

    kept_lasting_evidence =
      tx.keeps_rule("a title keeps its brief, its settings and their reports", lasting_evidence)
    proved require kept_lasting_evidence

    final_ladders = titles.all_changes(before.titles, (_, was, now) => {
      (some(earlier), some(search)) = (was, now) else return true
      earlier.decision is none or search.differs_only_by_approval(earlier)
    })

    kept_final_ladders = tx.keeps_rule("a ladder and its evidence never change", final_ladders)
    proved require kept_final_ladders

    only_chosen = after.encodes_only_chosen(before)
    tx.guard_rule("only the ladder's versions are encoded in full", only_chosen)

    in_step = after.is_in_step(before)
    tx.guard_rule("a title has just the jobs that its search calls for", in_step)

    fair_drops =
      titles.all_changes(before.titles, (id, was, _) => after.abandons_only_failed(id, was))
    tx.guard_rule("a setting is abandoned only if one of its trials has failed", fair_drops)

    // The guard_rules depend on rows that a change doesn't read, so they're proved here: each
    // claims to pass in any valid state.
    if not tx.skips_proof {
      proved require if before.is_valid() { after.is_valid() }
    }
  }
}

// Whether this caller may take a job from one status to the next. None is a job that isn't there.
fn respects_lease(was: Status?, next: Status?, caller: Str, now: Moment) -> Bool {
  match (was, next) {
    (_, none | some(:canceled)) => true  // Its title is removed, or its setting is abandoned.
    (some(:running(held)), some(:running(renewed))) => {
      is_by_holder = held.worker == caller and now < held.expires_at
      is_by_service = caller == "" and renewed == Lease { ..held, expires_at: now + lease_time }
      (is_by_holder or is_by_service) and renewed.worker == held.worker and renewed.id == held.id
    }
    (some(:running(held)), _) => held.worker == caller or now >= held.expires_at
    (_, some(:running(taken))) => was is some(:queued) and taken.worker == caller
    else => true
  }
}

fn remembers_failures(was: Job, next: Job) -> Bool {
  was.failed_by.all(worker => next.failed_by.has(worker)) and match (was.status, next.status) {
    (:running(held), :queued | :retrying(_) | :failed) => next.failed_by.has(held.worker)
    else => true
  }
}

fn State.abandons_only_failed(self, id: Str, earlier: Search?) -> Bool {
  claim if @is_valid() { result }

  @titles.read(id, search => every at, candidate in search.candidates {
    not candidate.is_abandoned
      or earlier?.candidates.get(at)?.is_abandoned == true
      or @has_failed_trial(id, search, at)
  }) else true
}

fn State.has_failed_trial(self, id: Str, search: Search, candidate: Int) -> Bool {
  any scene in 0..search.brief.scenes.size {
    @jobs.get((id, orders.trial_number(search, candidate, scene)))?.status is some(:failed)
  }
}

// A job keeps its number for as long as its title lasts, so this counts every trial ever ordered.
fn State.is_within_budget(self, before: State) -> Bool {
  claim if @is_valid() { result }

  @jobs.all_changes(before.jobs, ((title_id, number), _, now) => {
    if now?.work is not some(:trial(_, _)) { return true }
    budget = @titles.read(title_id, search => search.brief.trial_budget) else return false
    1 <= number <= budget
  })
}

fn State.encodes_only_chosen(self, before: State) -> Bool {
  claim if @is_valid() { result }

  @jobs.all_changes(before.jobs, ((title_id, _), _, now) => {
    job = now else return true
    job.work is not :full or @is_chosen(title_id, job.setting)
  })
}

fn State.is_chosen(self, title_id: Str, setting: Setting) -> Bool {
  @titles.read(title_id, search => search.versions().any(it => it.setting == setting)) else false
}

fn State.is_in_step(self, before: State) -> Bool {
  claim if @is_valid() { result }

  @jobs.all_changes(before.jobs, (key, _, _) => @is_in_step_at(key))
    and @titles.all_changes(before.titles, (id, was, now) => {
      search = now else return @jobs.count_under(id) == 0
      @is_in_step_since(id, was, search)
    })
}

fn State.is_in_step_at(self, key: JobKey) -> Bool {
  job = @jobs.get(key)
  @titles.read(key.0, search => orders.agrees(search, key.1, job)) else (job is none)
}

// Looks only at the jobs for what has changed in a search, since a title may have thousands.
fn State.is_in_step_since(self, id: Str, earlier: Search?, search: Search) -> Bool {
  claim if @is_valid() { result }

  for at, candidate in search.candidates {
    if earlier is some(was) and at < was.candidates.size and was.candidates[at] == candidate {
      continue
    }

    for scene in 0..search.brief.scenes.size {
      if not @is_in_step_at((id, orders.trial_number(search, at, scene))) { return false }
    }
  }

  every at in 0..search.commissioned().size {
    @is_in_step_at((id, orders.encode_number(search, at)))
  }
}
