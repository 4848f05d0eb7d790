// Says when leases are owed time, and gives it to them. A worker can't renew during an outage, so
// every running job gets its whole time again after each of these:
// - A stop. `main` resumes the leases before it serves.
// - A freeze, which leaves the heartbeat over a minute old.
// - A failure to save a worker's progress or result, which `FailedSaves` counts.
//
// The last two make `wait_for_one` return. The timer in deadlines.stet then stops until it has
// resumed the leases, and `is_time_owed` protects any lease that falls due in the meantime.
import error
import tasks
import server/rules
import ./coordinator
import ./state { State, database }

// There's a limit on what one change may write, and none on how many jobs are running.
const jobs_per_change = 1_000

pub const time_between_checks = 1s

// Whether a lease that has fallen due should be resumed, and not ended.
pub fn is_time_owed(state: State, now: Moment, has_failed_save: Bool) -> Bool {
  has_failed_save or state.was_frozen(now)
}

// What a worker sends about its lease, and whether the leases are owed time if it can't be saved. A
// worker that reports a failure is giving its job up, and so has no work to lose.
pub table Message | earns_time: Bool {
  progress        | true
  result          | true
  failure         | false
}

// Counts a message that got this error as a failed save, if the service was at fault.
pub fn note_error(message: Message, answer: error.Error) {
  if message.earns_time and answer.status >= 500 { FailedSaves.note() }
}

// Keeps the heartbeat going, until it finds a freeze or a save fails.
pub fn wait_for_one() {
  while not wait_for_failed_save(time_between_checks) and not tasks.is_canceled() {
    was_frozen = database.change(rules.no_caller(), (state, tx) => {
      if state.was_frozen(tx.now) { return true }
      tx.allow_when_full()
      state.see_service(tx.now)
      false
    }) catch _ {
      continue  // If the store refuses it for a whole minute, that counts as a freeze too.
    }

    if was_frozen { return }
  }
}

// Returns whether a failed save is unsettled, as soon as one is or the time is up.
fn wait_for_failed_save(time: Duration) -> Bool {
  save_failed.wait_until(time, () => not FailedSaves.is_settled())
}

// Gives each running job its whole time again. At a start, it has to finish before the timer or any
// route runs.
pub fn resume_leases(is_start: Bool) {
  (began_at, failed_saves) = (Clock.now(), FailedSaves.total())
  for keys in database.state().running_jobs().chunks(jobs_per_change) {
    database.change(rules.no_caller(), (state, tx) => {
      // Later on, this failing is how the service knows that it still can't save for its workers.
      if is_start { tx.allow_when_full() }
      for key in keys { coordinator.resume(edit state, key, tx.now) }
    })
  }

  // An outage that came while this ran is still to be made up for.
  database.change(rules.no_caller(), (state, tx) => {
    tx.allow_when_full()
    state.see_service(began_at)
  })

  FailedSaves.settle(failed_saves)
}

// A failed save is settled once the leases have been resumed. The count can't be kept in the store,
// which may be refusing every change just then.
pub locked port FailedSaves = FailedSaveCount

pub port type FailedSaveCount { noted: Int = 0, settled: Int = 0 }

const save_failed = tasks.Notify.new()

pub fn FailedSaveCount.new() -> FailedSaveCount { FailedSaveCount {} }

pub fn FailedSaveCount.note(edit self) {
  @noted += 1
  save_failed.wake_all()
}

pub fn FailedSaveCount.total(self) -> Int { @noted }

// Takes what `total` was before the leases were resumed, so that a later failure isn't forgotten.
pub fn FailedSaveCount.settle(edit self, total: Int) { @settled = total }

pub fn FailedSaveCount.is_settled(self) -> Bool { @settled == @noted }
