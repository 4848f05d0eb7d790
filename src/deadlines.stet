// Ends leases and queues retries when they're due. outages.stet says when a lease is owed time
// instead.
import tasks
import server/jobs
import server/rules
import server/saved_state { Tx }
import ./coordinator
import ./outages { FailedSaves }
import ./state { JobKey, State, database }

// It stops at the signal, since slow requests can keep the server running after its port is closed.
pub fn run_timer() {
  tasks.cancel_when(run_between_outages, () => _ = Signal.wait_for_term())
}

fn run_between_outages() {
  while not tasks.is_canceled() {
    if FailedSaves.is_settled() {
      tasks.cancel_when(
        () => jobs.when_due(database, state => state.jobs.times(it => it.wakes_at), wake),
        outages.wait_for_one,
      )
    }

    // If this fails, the store logs why, and the next turn finds the same outage.
    outages.resume_leases(is_start: false) catch _ {}
    _ = tasks.sleep(outages.time_between_checks)
  }
}

// A change can't ask `FailedSaves`, and this one needn't, since a failed save stops the timer at
// once. But after a freeze, this may run before `outages.wait_for_one` has noticed.
fn wake(edit state: State, edit tx: Tx, key: JobKey) {
  is_running = state.job(key).status is :running(_)
  if is_running and outages.is_time_owed(state, tx.now, has_failed_save: false) {
    coordinator.resume(edit state, key, tx.now)
  } else {
    coordinator.wake(edit state, key, tx.now)
  }
}

// Returns whether a worker holds this lease after all, since it ran out only in an outage. If it
// has really run out, this saves its end. Call it before telling a worker that its lease is lost,
// or a crash would bring that lease back.
pub fn resume_or_end(lease_id: Str, worker: Str) -> Bool {
  // Unlike the timer, the routes go on after a failed save.
  has_failed_save = not FailedSaves.is_settled()
  database.change(rules.no_caller(), (state, tx) => {
    (key, job) = state.jobs.find(it => it.lease, lease_id) else return false
    :running(lease) = job.status else return false
    if lease.worker != worker { return false }
    if tx.now < lease.expires_at { return true }

    if outages.is_time_owed(state, tx.now, has_failed_save) {
      coordinator.resume(edit state, key, tx.now)
      return true
    }

    coordinator.wake(edit state, key, tx.now)
    false
  })
}
