// What an operator says about a title: the film, what may be tried on it, and what it's for.
import json { Json }

pub type Name = Text
  where not it.is_blank() and it.char_count() <= 200, "must have 1 to 200 characters"

// Where workers find a film, or have left an encode. The service never opens it.
pub type Location = Text where not it.is_blank() and it.size <= 2_000, "must have 1 to 2,000 bytes"

const day_ms = 86_400_000

pub type OffsetMs = Int where 0 <= it <= day_ms
pub type LengthMs = Int where 1 <= it <= day_ms
pub type Pixels = Int where 1 <= it <= 16_384
pub type Kbps = Int where 1 <= it <= 1_000_000
pub type Budget = Int where 0 <= it <= 5_000
pub type FirstBudget = Int where 1 <= it <= 5_000

pub type Score = Decimal(2)
pub type Quality = Score where 0 <= it <= 100

pub data Scene { start_ms: OffsetMs, duration_ms: LengthMs }

fn Scene.end_ms(self) -> Int { @start_ms + @duration_ms }

pub data Picture { width: Pixels, height: Pixels }

pub fn Picture.area(self) -> Int { @width * @height }

pub type Scenes = List<Scene>
  where 1 <= it.size <= 50 and every i in 1..it.size { it[i - 1].end_ms() <= it[i].start_ms },
    "must be 1 to 50 scenes, in order and not overlapping"

pub type Pictures = List<Picture>
  where 1 <= it.size <= 20 and every i in 1..it.size { it[i - 1].area() < it[i].area() },
    "must be 1 to 20 picture sizes, each with more pixels than the one before"

pub type Speeds = List<Kbps>
  where 1 <= it.size <= 20 and every i in 1..it.size { it[i - 1] < it[i] },
    "must be 1 to 20 speeds, each faster than the one before"

const usual_target: Quality = 95
const usual_jump: Quality = 10

pub data Brief {
  name: Name,
  source: Location,
  scenes: Scenes,
  pictures: Pictures,
  connections_kbps: Speeds,
  trial_budget: Budget,                    // A trial is one scene at one setting.
  target_quality: Quality = usual_target,  // Quality above this isn't worth more bytes.
  max_quality_jump: Quality = usual_jump,  // between neighboring versions
  needs_approval: Bool = false,            // before any full encode is ordered
  keep_within: Quality = 0,                // what a version may lose, to reuse a full encode
}

pub Brief is Json

// A brief as it's first sent. Unlike a revision's, its budget has to pay for a setting.
//
// It repeats Brief's fields because a refusal is worded from the field's type. If it wrapped a
// Brief, a budget of 5,001 would be told "must be 0 to 5000", though 0 is refused here too.
pub data Submission {
  name: Name,
  source: Location,
  scenes: Scenes,
  pictures: Pictures,
  connections_kbps: Speeds,
  trial_budget: FirstBudget,
  target_quality: Quality = usual_target,
  max_quality_jump: Quality = usual_jump,
  needs_approval: Bool = false,
  keep_within: Quality = 0,
} where scenes.size <= trial_budget, "trial_budget must allow a trial of every scene"

pub Submission is Json

pub fn Submission.brief(self) -> Brief {
  Brief {
    name: @name,
    source: @source,
    scenes: @scenes,
    pictures: @pictures,
    connections_kbps: @connections_kbps,
    trial_budget: @trial_budget,
    target_quality: @target_quality,
    max_quality_jump: @max_quality_jump,
    needs_approval: @needs_approval,
    keep_within: @keep_within,
  }
}

// What a revision changes. It has no `source` or `scenes`, since the reports are about those.
pub data Changes {
  trial_budget: Budget,
  name: Name? = none,
  pictures: Pictures? = none,
  connections_kbps: Speeds? = none,
  target_quality: Quality? = none,
  max_quality_jump: Quality? = none,
  needs_approval: Bool? = none,
  keep_within: Quality? = none,
}

pub Changes is Json { null_is_none = false }

pub fn Brief.changed(self, changes: Changes) -> Brief {
  Brief {
    ..self,
    trial_budget: changes.trial_budget,
    name: changes.name else @name,
    pictures: changes.pictures else @pictures,
    connections_kbps: changes.connections_kbps else @connections_kbps,
    target_quality: changes.target_quality else @target_quality,
    max_quality_jump: changes.max_quality_jump else @max_quality_jump,
    needs_approval: changes.needs_approval else @needs_approval,
    keep_within: changes.keep_within else @keep_within,
  }
}

// Returns the length of all the sample scenes together.
pub fn Brief.sample_ms(self) -> Int { @scenes.sum(scene => scene.duration_ms) }

// Returns whether a connection keeps up with sample scenes that took this many bytes.
pub fn Brief.fits(self, bytes: Size, connection: Kbps) -> Bool {
  bytes * 8 <= connection * @sample_ms()
}

// Returns the data rate of sample scenes that took this many bytes.
pub fn Brief.kbps_of(self, bytes: Size) -> Int {
  // It's rounded up, so a version never looks as if it fits a connection when it doesn't.
  claim every connection: Kbps { (result <= connection) == @fits(bytes, connection) }

  (bytes * 8).ceil_div(@sample_ms())
}
