// One title's search for its ladder. It goes in rounds, and plans a round only when the last is
// over, so the order in which workers report makes no difference to what it finds.
import server/store
import ./brief { Brief, Changes, Kbps }
import ./job { Encode }
import ./keeping
import ./ladder
import ./planner
import ./tradeoffs { Point, Report, Setting, measure }

// A revision's budget and its inherited reports may come to this much together.
const max_reports = 10_000

// A setting whose trials have been ordered. It has a place for each scene's report.
pub data Candidate {
  setting: Setting,
  round: Int,  // 0 if it's inherited
  reports: List<Report?>,
  is_abandoned: Bool = false,  // One of its scenes couldn't be encoded.
}

pub fn Candidate.is_waiting(self) -> Bool {
  not @is_abandoned and @reports.any(report => report is none)
}

fn Candidate.is_complete(self) -> Bool { @reports.all(report => report is not none) }

fn Candidate.continues(self, earlier: Candidate) -> Bool {
  self == earlier
    or (earlier.is_waiting()
      and @setting == earlier.setting
      and @round == earlier.round
      and @reports.size == earlier.reports.size
      and every scene, report in earlier.reports { report is none or @reports[scene] == report })
}

pub type StopReason = nothing_left_to_try | budget_spent

pub data Decision { ladder: List<Point>, stop_reason: StopReason }

// A finished full encode.
pub data Encoded { setting: Setting, encode: Encode }

pub type Search {
  pub readonly brief: Brief,
  pub readonly candidates: List<Candidate> = [],  // those that this title has ordered
  pub readonly decision: Decision? = none,
  pub readonly is_approved: Bool = false,

  // A revision has its own copy of what it inherits, so it outlasts its original.
  pub readonly revision_of: Text? = none,
  pub readonly inherited: List<Candidate> = [],
  pub readonly inherited_encodes: List<Encoded> = [],
}
  claim every candidate in @candidates { candidate.reports.size == @brief.scenes.size }
  claim @candidates.size * @brief.scenes.size <= @brief.trial_budget
  claim every at, candidate in @candidates { candidate.round <= at + 1 }
  claim every candidate in @inherited { candidate.reports.size == @brief.scenes.size }
  claim @inherited.size * @brief.scenes.size + @brief.trial_budget <= max_reports

  // Nothing is decided while a report may still come.
  claim @decision is none or every candidate in @candidates { not candidate.is_waiting() }

  claim every method { @continues(old self) }
  claim every method {
    if (old self).has_distinct_settings() { @has_distinct_settings() }
  }
  claim every method {
    if (old self).follows_its_evidence() { @follows_its_evidence() }
  }

pub Search is store.Row

// These two aren't claims on the type, since the store would test those whenever it loaded a title.
pub spec fn Search.has_distinct_settings(self) -> Bool {
  are_distinct(@inherited)
    and are_distinct(@candidates)
    and every candidate in @candidates {
      every other in @inherited { other.setting != candidate.setting }
    }
    and every later, version in @versions() {
      every earlier in 0..later { @versions()[earlier].setting != version.setting }
    }
}

spec fn are_distinct(candidates: [Candidate]) -> Bool {
  every later, candidate in candidates {
    every earlier in 0..later { candidates[earlier].setting != candidate.setting }
  }
}

spec fn Search.follows_its_evidence(self) -> Bool {
  decision = @decision else return true
  decision.ladder == @saved_ladder() and @saved_keeps_promises(decision.ladder)
}

// All that a title's saved ladder promises. No version is both larger and worse than a tested
// setting, and each connection stays near both its first pick and every tested setting that fits
// it. It goes by this title's own brief, evidence and encodes, and so holds `saved_ladder` to
// passing those on.
spec fn Search.saved_keeps_promises(self, versions: [Point]) -> Bool {
  encoded = Set.of(@inherited_encodes.map(it => it.setting))
  every version in versions {
    @tested().has(version) and not any other in @tested() {
      version.bytes > other.bytes and version.quality < other.quality
    }
  }
    and every connection in @brief.connections_kbps {
      keeping.saved_is_near_first_pick(@brief, @tested(), encoded, versions, connection)
        and every other in @tested() { @saved_is_near_tested(versions, connection, other) }
    }
}

// Whether a connection gets all that `other` could give it, up to the target. Only an inherited
// encode may fall short, and by no more than `keep_within`.
//
// This follows from `ladder.first_pick_loses_nothing` and `keeping.saved_is_near_first_pick`. It's
// claimed as well because it names no first pick, so a slip in either of those can't hide the harm.
spec fn Search.saved_is_near_tested(
  self,
  versions: [Point],
  connection: Kbps,
  other: Point,
) -> Bool {
  not @brief.fits(other.bytes, connection) or any version in versions {
    short_by = min(other.quality, @brief.target_quality) - version.quality
    @brief.fits(version.bytes, connection)
      and (short_by <= 0
        or (@has_inherited_encode(version.setting) and short_by <= @brief.keep_within))
  }
}

fn Search.saved_ladder(self) -> List<Point> {
  claim @saved_keeps_promises(result)
  claim if ladder.serves_everyone(@brief, ladder.pick(@brief, @tested())) {
    ladder.serves_everyone(@brief, result)
  }

  // Any version that wasn't picked first has been paid for.
  claim every version in result {
    @has_inherited_encode(version.setting) or ladder.pick(@brief, @tested()).has(version)
  }

  keeping.saved_ladder(@brief, @tested(), Set.of(@inherited_encodes.map(it => it.setting)))
}

pub fn Search.new(brief: Brief) -> Search {
  claim result.has_distinct_settings() and result.follows_its_evidence()

  Search { brief }
}

pub type BadRevision = drops_a_picture | too_many_reports | original_is_busy

// Starts a new search from the settings that have all their reports in this one, whose id is given.
// `made` is the full encodes that this title's own jobs have finished.
pub fn Search.revised(self, id: Str, changes: Changes, made: [Encoded] = []) -> Search {
  claim if succeeds {
    result.revision_of == id
      and result.brief == @brief.changed(changes)
      and result.inherits_reports_of(self)
      and result.inherited_encodes == @inherited_encodes + made
      and result.candidates.is_empty()
      and result.decision is none
      and not result.is_approved
  }

  claim if succeeds and @has_distinct_settings() { result.has_distinct_settings() }

  brief = @brief.changed(changes)
  if @brief.pictures.any(picture => not brief.pictures.has(picture)) {
    fail BadRevision.drops_a_picture
  }

  inherited =
    @all_candidates().filter(it => it.is_complete()).map(it => Candidate { ..it, round: 0 })
  if inherited.size * brief.scenes.size + brief.trial_budget > max_reports {
    fail BadRevision.too_many_reports
  }

  inherited_encodes = @inherited_encodes + made
  Search { brief, is_approved: false, revision_of: id, inherited, inherited_encodes }
}

// Whether this has inherited just the original's complete settings, each with the same reports.
pub spec fn Search.inherits_reports_of(self, original: Search) -> Bool {
  every kept in @inherited {
    (every report in kept.reports { report is not none })
      and any source in original.all_candidates() {
        source.setting == kept.setting and source.reports == kept.reports
      }
  }
    and every source in original.all_candidates() {
      source.reports.has(none) or any kept in @inherited {
        source.setting == kept.setting and source.reports == kept.reports
      }
    }
}

// The inherited ones come first, so they win a tie.
pub fn Search.all_candidates(self) -> List<Candidate> { @inherited + @candidates }

pub fn Search.trials_ordered(self) -> Int { @candidates.size * @brief.scenes.size }

// Returns the ladder's versions, of which there are none until it's decided.
pub fn Search.versions(self) -> [Point] {
  if @decision is some(decision) { decision.ladder } else { [] }
}

pub fn Search.awaits_approval(self) -> Bool { @brief.needs_approval and not @is_approved }

// Returns the versions whose full encodes this title orders.
pub fn Search.commissioned(self) -> List<Point> {
  if @awaits_approval() { return [] }
  @versions().filter(version => not @has_inherited_encode(version.setting))
}

pub fn Search.has_inherited_encode(self, setting: Setting) -> Bool {
  @inherited_encodes.any(it => it.setting == setting)
}

// Whether this has the earlier search's brief, and each of its settings and reports in its place.
pub fn Search.continues(self, earlier: Search) -> Bool {
  @brief == earlier.brief
    and @revision_of == earlier.revision_of
    and @inherited == earlier.inherited
    and @inherited_encodes == earlier.inherited_encodes
    and @candidates.size >= earlier.candidates.size
    and every at, candidate in earlier.candidates { @candidates[at].continues(candidate) }
}

// Whether this is the earlier search, apart from any approval that it has gained.
pub fn Search.differs_only_by_approval(self, earlier: Search) -> Bool {
  self == earlier or self == Search { ..earlier, is_approved: true }
}

// Returns the settings that may be compared.
pub fn Search.tested(self) -> List<Point> {
  claim never panics
  claim every point in result { @has_every_scene(point.setting) }
  claim every point in result {
    any candidate in @all_candidates() {
      measure(@brief, candidate.setting, candidate.reports) == some(point)
    }
  }

  claim every candidate in @all_candidates() {
    if measure(@brief, candidate.setting, candidate.reports) is some(point) { result.has(point) }
  }

  @all_candidates().filter_map(candidate => measure(@brief, candidate.setting, candidate.reports))
}

spec fn Search.has_every_scene(self, setting: Setting) -> Bool {
  any candidate in @all_candidates() {
    candidate.setting == setting and every report in candidate.reports { report is not none }
  }
}

// Takes one scene's report for the candidate at this position.
pub fn Search.record(edit self, candidate: Int, scene: Int, report: Report) {
  require @candidates.get(candidate) is some(it)
    and not it.is_abandoned
    and it.reports.get(scene) is some(none)

  claim @decision is none and @differs_only_at(old self, candidate)
  claim not @candidates[candidate].is_abandoned
  claim @candidates[candidate].reports
    == (old self).candidates[candidate].reports.with_item_at(scene, some(report))

  @candidates[candidate].reports[scene] = report
}

pub fn Search.abandon(edit self, candidate: Int) {
  require @candidates.get(candidate) is some(it) and it.is_waiting()
  claim @decision is none and @differs_only_at(old self, candidate)
  claim @candidates[candidate]
    == Candidate { ..(old self).candidates[candidate], is_abandoned: true }

  @candidates[candidate].is_abandoned = true
}

pub fn Search.approve(edit self) {
  claim @is_approved and @differs_only_by_approval(old self)

  @is_approved = true
}

spec fn Search.differs_only_at(self, earlier: Search, candidate: Int) -> Bool {
  @candidates.size == earlier.candidates.size and every at in 0..@candidates.size {
    at == candidate or @candidates[at] == earlier.candidates[at]
  }
}

pub spec fn Search.is_stalled(self) -> Bool {
  @decision is none and not any candidate in @candidates { candidate.is_waiting() }
}

// If a round is over, adds the next one's candidates, or else decides the ladder.
pub fn Search.advance(edit self) {
  // A panic here would refuse a round's last result each time that it was sent.
  claim never panics

  // A search never stalls, and a decision is final.
  claim not @is_stalled()
  claim if old @decision is not none { identical(self, old self) }

  // It leaves the earlier candidates alone, and adds none that has a report.
  claim (old @candidates).is_prefix_of(@candidates)
  claim every at in old @candidates.size..@candidates.size {
    not @candidates[at].is_abandoned and every report in @candidates[at].reports { report is none }
  }

  claim if old @decision is none and @decision is some(decision) {
    decision.ladder == @saved_ladder() and @saved_keeps_promises(decision.ladder)
  }

  // The budget is blamed only if it can't pay for one more setting.
  claim if old @decision is none and @decision?.stop_reason == :budget_spent {
    (@candidates.size + 1) * @brief.scenes.size > @brief.trial_budget
  }

  // With budget to spare, it gives up on a connection only after asking for the least that it can.
  claim if old @decision is none and @decision?.stop_reason == :nothing_left_to_try {
    ladder.serves_everyone(@brief, @versions()) or any candidate in @all_candidates() {
      candidate.setting == Setting { picture: @brief.pictures[0], kbps: 1 }
    }
  }

  // Nor does it leave one under the target while there's more to try for it.
  claim if old @decision is none and @decision?.stop_reason == :nothing_left_to_try {
    planner.has_tried_for_everyone(@brief, @all_candidates().map(it => it.setting), @tested())
  }

  if @decision is not none or @candidates.any(candidate => candidate.is_waiting()) { return }

  tested = @tested()
  known = @all_candidates().map(candidate => candidate.setting)
  wanted = if @candidates.is_empty() {
    planner.first_round(@brief, known, tested)
  } else {
    planner.next_round(@brief, known, tested)
  }

  affordable = @brief.trial_budget / @brief.scenes.size - @candidates.size
  if wanted.is_empty() or affordable == 0 {
    stop_reason: StopReason = if wanted.is_empty() { :nothing_left_to_try } else { :budget_spent }
    @decision = Decision { ladder: @saved_ladder(), stop_reason }
    return
  }

  round = (@candidates.last()?.round else 0) + 1
  reports = List<Report?>.filled(@brief.scenes.size, none)
  @candidates += wanted.first_items(affordable)
    .map(setting => Candidate { setting, round, reports })
}
