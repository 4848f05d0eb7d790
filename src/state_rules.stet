// The rules that every change to the stored data has to follow. README.md lists them in the same
// order, and so do the functions below.
part of state

pub State is saved_state.Stored {
  fn add_to_change(before: State, edit after: State, edit tx: Tx) {
    after.see_holders(before, tx.now)
  }

  fn rules(before: State, after: State, edit tx: Tx) {
    // A new table won't compile until it's listed here.
    State { titles: _, jobs: _, last_seen: _, heartbeat: _ } = after

    // Titles
    kept_titles = tx.keeps_rule(
      "only an operator adds or removes a title",
      after.has_operator_for_titles(before, tx),
    )
    proved require kept_titles

    kept_approvals = tx.keeps_rule(
      "only an operator approves a ladder, once it's decided",
      after.has_operator_for_approvals(before, tx),
    )
    proved require kept_approvals

    kept_evidence = tx.keeps_rule(
      "a title keeps its brief, its settings and their reports",
      after.keeps_evidence(before),
    )
    proved require kept_evidence

    kept_ladders =
      tx.keeps_rule("a ladder and its evidence never change", after.keeps_ladders(before))
    proved require kept_ladders

    // Leases
    kept_results = tx.keeps_rule(
      "a result comes from the job's holder, and is final",
      after.respects_results(before, tx),
    )
    proved require kept_results

    kept_leases = tx.keeps_rule(
      "only its holder can renew a lease or give it back",
      after.respects_leases(before, tx),
    )
    proved require kept_leases

    kept_freezes =
      tx.keeps_rule("no lease runs out by a freeze", after.excuses_freezes(before, tx.now))
    proved require kept_freezes

    kept_failures =
      tx.keeps_rule("a job remembers who has failed it", after.remembers_who_failed(before))
    proved require kept_failures

    kept_turns = tx.keeps_rule(
      "a job that a worker has failed waits for one who hasn't",
      after.prefers_fresh_workers(before, tx.now),
    )
    proved require kept_turns

    // Jobs
    tx.guard_rule("trials stay within the budget", after.is_within_budget(before))
    tx.guard_rule(
      "only the ladder's versions are encoded in full",
      after.encodes_only_chosen(before),
    )
    tx.guard_rule("a title has just the jobs that its search calls for", after.is_in_step(before))
    tx.guard_rule(
      "a setting is abandoned only if one of its trials has failed",
      after.abandons_only_failed(before),
    )

    // The rules about jobs depend on rows that a change doesn't read, so they're proved here: each
    // claims to pass in any valid state.
    if not tx.skips_proof {
      proved require if before.is_valid() { after.is_valid() }
    }
  }
}

// Titles

fn State.has_operator_for_titles(self, before: State, tx: Tx) -> Bool {
  @titles.all_changes(before.titles, (_, was, next) => was is not none and next is not none)
    or tx.role >= access.operator_role
}

fn State.has_operator_for_approvals(self, before: State, tx: Tx) -> Bool {
  @titles.all_changes(before.titles, (_, was, next) => {
    is_approval = next?.is_approved == true and was?.is_approved != true
    not is_approval or (was?.decision is not none and tx.role >= access.operator_role)
  })
}

fn State.keeps_evidence(self, before: State) -> Bool {
  @titles.all_changes(before.titles, (_, was, next) => {
    (some(earlier), some(search)) = (was, next) else return true
    search.continues(earlier)
  })
}

fn State.keeps_ladders(self, before: State) -> Bool {
  @titles.all_changes(before.titles, (_, was, next) => {
    (some(earlier), some(search)) = (was, next) else return true
    earlier.decision is none or search.differs_only_by_approval(earlier)
  })
}

// Leases

fn State.respects_results(self, before: State, tx: Tx) -> Bool {
  @jobs.all_changes(before.jobs, (_, was, next) => match (was?.status, next?.status) {
    (some(:done(_, _)), _) => next is none or next == was
    (status, some(:done(lease, _))) =>
      status == some(:running(lease)) and lease.worker == tx.user_id and tx.now < lease.expires_at
    else => true
  })
}

fn State.respects_leases(self, before: State, tx: Tx) -> Bool {
  @jobs.all_changes(before.jobs, (_, was, next) => {
    may_change_status(was?.status, next?.status, tx.user_id, tx.now)
  })
}

// Whether this caller may take a job from one status to the next. None is a job that isn't there.
fn may_change_status(was: Status?, next: Status?, caller: Str, now: Moment) -> Bool {
  match (was, next) {
    (_, none | some(:canceled)) => true  // Its title is removed, or its setting is abandoned.
    (some(:running(held)), some(:running(renewed))) => {
      is_by_holder = held.worker == caller and now < held.expires_at
      is_by_service = caller == "" and renewed == Lease { ..held, expires_at: now + lease_time }
      (is_by_holder or is_by_service) and renewed.worker == held.worker and renewed.id == held.id
    }
    (some(:running(held)), _) => held.worker == caller or now >= held.expires_at
    (_, some(:running(taken))) => was is some(:queued) and taken.worker == caller
    else => true
  }
}

fn State.excuses_freezes(self, before: State, now: Moment) -> Bool {
  @jobs.all_changes(before.jobs, (_, was, next) => {
    (some(:running(held)), some(:queued | :retrying(_) | :failed)) =
      (was?.status, next?.status) else return true
    now < held.expires_at or not before.was_frozen(now)
  })
}

fn State.remembers_who_failed(self, before: State) -> Bool {
  @jobs.all_changes(before.jobs, (_, was, next) => {
    (some(earlier), some(job)) = (was, next) else return true
    earlier.failed_by.all(it => job.failed_by.has(it)) and match (earlier.status, job.status) {
      (:running(held), :queued | :retrying(_) | :failed) => job.failed_by.has(held.worker)
      else => true
    }
  })
}

// It's inline so that the prover can follow it through the loop that resumes leases.
inline fn State.prefers_fresh_workers(self, before: State, now: Moment) -> Bool {
  @jobs.all_changes(before.jobs, (_, was, next) => {
    job = was else return true
    :running(lease) = (next else return true).status else return true
    job.status is :running(_) or not before.passes_over(job, lease.worker, now)
  })
}

// Jobs

// A job keeps its number for as long as its title lasts, so this counts every trial ever ordered.
fn State.is_within_budget(self, before: State) -> Bool {
  claim if @is_valid() { result }

  @jobs.all_changes(before.jobs, ((title_id, number), _, next) => {
    if next?.work is not some(:trial(_, _)) { return true }
    budget = @titles.read(title_id, search => search.brief.trial_budget) else return false
    1 <= number <= budget
  })
}

fn State.encodes_only_chosen(self, before: State) -> Bool {
  claim if @is_valid() { result }

  @jobs.all_changes(before.jobs, ((title_id, _), _, next) => {
    job = next else return true
    job.work is not :full or @is_chosen(title_id, job.setting)
  })
}

fn State.is_chosen(self, title_id: Str, setting: Setting) -> Bool {
  @titles.read(title_id, search => search.versions().any(it => it.setting == setting)) else false
}

fn State.is_in_step(self, before: State) -> Bool {
  claim if @is_valid() { result }

  @jobs.all_changes(before.jobs, (key, _, _) => @is_in_step_at(key))
    and @titles.all_changes(before.titles, (id, was, next) => {
      search = next else return @jobs.count_under(id) == 0
      @is_in_step_since(id, was, search)
    })
}

fn State.is_in_step_at(self, key: JobKey) -> Bool {
  job = @jobs.get(key)
  @titles.read(key.0, search => orders.agrees(search, key.1, job)) else (job is none)
}

// Looks only at the jobs for what has changed in a search, since a title may have thousands.
fn State.is_in_step_since(self, id: Str, earlier: Search?, search: Search) -> Bool {
  claim if @is_valid() { result }

  for at, candidate in search.candidates {
    if earlier is some(was) and at < was.candidates.size and was.candidates[at] == candidate {
      continue
    }

    for scene in 0..search.brief.scenes.size {
      if not @is_in_step_at((id, orders.trial_number(search, at, scene))) { return false }
    }
  }

  every at in 0..search.commissioned().size {
    @is_in_step_at((id, orders.encode_number(search, at)))
  }
}

fn State.abandons_only_failed(self, before: State) -> Bool {
  claim if @is_valid() { result }

  @titles.all_changes(before.titles, (id, was, _) => @abandons_only_failed_in(id, was))
}

fn State.abandons_only_failed_in(self, id: Str, earlier: Search?) -> Bool {
  claim if @is_valid() { result }

  @titles.read(id, search => every at, candidate in search.candidates {
    not candidate.is_abandoned
      or earlier?.candidates.get(at)?.is_abandoned == true
      or @has_failed_trial(id, search, at)
  }) else true
}

fn State.has_failed_trial(self, id: Str, search: Search, candidate: Int) -> Bool {
  any scene in 0..search.brief.scenes.size {
    @jobs.get((id, orders.trial_number(search, candidate, scene)))?.status is some(:failed)
  }
}
