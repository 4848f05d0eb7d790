// Ends leases and queues retries when they're due. A worker can't renew while the service is
// stopped, frozen or unable to save, so a lease runs out only while it's serving.
import tasks
import server/jobs
import server/rules
import server/saved_state { Tx }
import ./coordinator
import ./refusals { Refusals }
import ./state { JobKey, State, database }

// There's a limit on what one change may write, and none on how many jobs are running.
const jobs_per_change = 1_000

const time_between_checks = 1s

// Gives each running job its whole time again. At a start, it has to finish before the timer or any
// route runs.
pub fn resume_leases(is_start: Bool) {
  (began_at, refused) = (Clock.now(), Refusals.total())
  for keys in database.state().running_jobs().chunks(jobs_per_change) {
    database.change(rules.no_caller(), (state, tx) => {
      // Later on, this failing is how the service knows that it still can't save for its workers.
      if is_start { tx.allow_when_full() }
      for key in keys { coordinator.resume(edit state, key, tx.now) }
    })
  }

  // An outage that came while this ran is still to be made up for.
  database.change(rules.no_caller(), (state, tx) => {
    tx.allow_when_full()
    state.see_service(began_at)
  })

  Refusals.settle(refused)
}

// It stops at the signal, since slow requests can keep the server running after its port is closed.
pub fn run_timer() {
  tasks.cancel_when(run_between_outages, () => _ = Signal.wait_for_term())
}

fn run_between_outages() {
  while not tasks.is_canceled() {
    if Refusals.is_settled() {
      tasks.cancel_when(
        () => jobs.when_due(database, state => state.jobs.times(it => it.wakes_at), wake),
        wait_for_outage,
      )
    }

    // If this fails, the store logs why, and the next turn finds the same outage.
    resume_leases(is_start: false) catch _ {}
    _ = tasks.sleep(time_between_checks)
  }
}

// Keeps the heartbeat going, until it finds a freeze or there's a refusal.
fn wait_for_outage() {
  while not refusals.wait_for_one(time_between_checks) and not tasks.is_canceled() {
    was_frozen = database.change(rules.no_caller(), (state, tx) => {
      if state.was_frozen(tx.now) { return true }
      tx.allow_when_full()
      state.see_service(tx.now)
      false
    }) catch _ {
      continue  // If the store refuses it for a whole minute, that counts as a freeze too.
    }

    if was_frozen { return }
  }
}

// After a freeze, this may run before `wait_for_outage` has noticed.
fn wake(edit state: State, edit tx: Tx, key: JobKey) {
  if state.job(key).status is :running(_) and state.was_frozen(tx.now) {
    coordinator.resume(edit state, key, tx.now)
  } else {
    coordinator.wake(edit state, key, tx.now)
  }
}

// Returns whether a worker holds this lease after all, since it ran out only in an outage. If it
// has really run out, this saves its end. Call it before telling a worker that its lease is lost,
// or a crash would bring that lease back.
pub fn resume_or_end(lease_id: Str, worker: Str) -> Bool {
  has_refused = not Refusals.is_settled()
  database.change(rules.no_caller(), (state, tx) => {
    (key, job) = state.jobs.find(it => it.lease, lease_id) else return false
    :running(lease) = job.status else return false
    if lease.worker != worker { return false }
    if tx.now < lease.expires_at { return true }

    if has_refused or state.was_frozen(tx.now) {
      coordinator.resume(edit state, key, tx.now)
      return true
    }

    coordinator.wake(edit state, key, tx.now)
    false
  })
}
