// The heartbeat by which outages.stet finds a freeze. It's kept in the State so that the store's
// rules can read it too.
part of state

const longest_ignored_freeze = 1m

pub fn State.see_service(edit self, at: Moment) { @heartbeat.put(0, at) }

// Whether the service has been frozen, and hasn't yet resumed every lease since.
pub fn State.was_frozen(self, now: Moment) -> Bool {
  @heartbeat.get(0) is some(seen) and now - seen > longest_ignored_freeze
}
