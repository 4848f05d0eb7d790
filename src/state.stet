// The stored tables and their indexes. Every change to them has to pass the rules in
// state_rules.stet.
part heartbeat, lookups, queue, state_rules, validity

import json
import server/saved_state { Tx }
import server/store
import ./access
import ./job { Job, Kind, Lease, Status, lease_time }
import ./orders
import ./search { Encoded, Search }
import ./tradeoffs { Report, Setting }

// A title's id, and the job's number within that title. Ids sort by age, so jobs do too.
pub type JobKey = (Text, Int)

pub type State {
  pub titles: store.Table<Text, Search> = store.Table(),
  pub jobs: store.Table<JobKey, Job, store.InMemory, JobIndexes> = store.Table(),

  // When each worker was last seen, by the kind of job that it would take and then by its name. It
  // isn't saved, so that a claim that finds no job costs no write.
  last_seen: store.Table<(Text, Text), Moment, store.Unsaved> = store.Table(),

  // When the service was last known to be running, in its only row. It's set every second.
  heartbeat: store.Table<Int, Moment, store.Unsaved> = store.Table(),
}

pub State is store.Tables

pub const database = saved_state.Database<State>.new()

pub data JobIndexes {
  pub title_and_kind: store.Index<(Text, Text)>,
  pub queued: store.Index<Text>,  // by kind
  pub queued_by_group: store.Index<(Text, Text)>,
  pub lease: store.Index<Text>,
  pub wakes_at: store.Due,
  pub version: store.Index<(Text, Int, Int, Int)>,  // so that none is commissioned twice
}

pub JobIndexes is store.Indexes<JobKey, Job> {
  fn add_keys(edit self, key: JobKey, job: Job) {
    kind = job.work.kind().name
    @title_and_kind.add((key.0, kind))
    @wakes_at.add(job.wakes_at())
    if job.work is :full {
      picture = job.setting.picture
      @version.add_unique((key.0, picture.width, picture.height, job.setting.kbps))
    }

    match job.status {
      :queued => {
        @queued.add(kind)
        @queued_by_group.add(group_of(job))
      }
      :running(lease) | :done(lease, _) => @lease.add_unique(lease.id)
      :retrying(_) | :failed | :canceled => {}
    }
  }
}
