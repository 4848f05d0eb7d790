// Counts the renewals and results that couldn't be saved, until their leases have been resumed. It
// can't be kept in the store, which may be refusing every change just then.
import tasks

const refusal_noted = tasks.Notify.new()

pub locked port Refusals = RefusalCount

pub port type RefusalCount { noted: Int = 0, made_up_for: Int = 0 }

pub fn RefusalCount.new() -> RefusalCount { RefusalCount {} }

pub fn RefusalCount.note(edit self) {
  @noted += 1
  refusal_noted.wake_all()
}

pub fn RefusalCount.total(self) -> Int { @noted }

// Takes what `total` was before the leases were resumed, so that a later refusal isn't forgotten.
pub fn RefusalCount.settle(edit self, total: Int) { @made_up_for = total }

pub fn RefusalCount.is_settled(self) -> Bool { @made_up_for == @noted }

// Returns whether a refusal is unsettled, as soon as one is or the time is up.
pub fn wait_for_one(time: Duration) -> Bool {
  refusal_noted.wait_until(time, () => not Refusals.is_settled())
}
