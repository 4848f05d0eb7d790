// Ends leases and queues retries when they're due. A worker can't renew while the service is
// stopped, so a lease runs out only while it's serving.
import tasks
import server/jobs
import server/rules
import server/saved_state { Tx }
import ./coordinator
import ./state { JobKey, State, database }

// There's a limit on what one change may write, and none on how many jobs are running.
const jobs_per_change = 1_000

// Gives each running job its whole time again. It has to finish before the timer or any route runs.
pub fn resume_leases() {
  for keys in database.state().running_jobs().chunks(jobs_per_change) {
    database.change(rules.no_caller(), (state, tx) => {
      tx.allow_when_full()
      for key in keys { coordinator.resume(edit state, key, tx.now) }
    })
  }
}

// It stops at the signal, since slow requests can keep the server running after its port is closed.
pub fn run_timer() {
  tasks.cancel_when(
    () => jobs.when_due(database, state => state.jobs.times(it => it.wakes_at), wake),
    () => _ = Signal.wait_for_term(),
  )
}

fn wake(edit state: State, edit tx: Tx, key: JobKey) { coordinator.wake(edit state, key, tx.now) }

// Saves the end of this worker's lease if it has run out, and the timer hasn't yet. Call it before
// telling a worker that its lease is lost, or a crash would bring that lease back.
pub fn end_if_overdue(lease_id: Str, worker: Str) {
  database.change(rules.no_caller(), (state, tx) => {
    (key, job) = state.jobs.find(it => it.lease, lease_id) else return
    if job.status is :running(lease) and lease.worker == worker and lease.expires_at <= tx.now {
      coordinator.wake(edit state, key, tx.now)
    }
  })
}
