// Plans each round of trials. The first has a setting for each connection, and a later one has:
// 1. The guesses in planner_guesses.stet, with the most pressing first.
// 2. Then the second tries of abandoned settings that are owed to connections under the target.
// 3. Only if those give nothing, the next larger picture size for each of those connections.
//
// Stages 2 and 3 keep the rule that a search with budget to spare doesn't give up on a connection
// too soon. planner_promises.stet states that rule, and the others that are proved of a round.
part planner_guesses, planner_promises

import ./brief { Brief, Kbps, Picture }
import ./ladder
import ./rates { aimed_at, is_new, midway, rate_for, tenth_less, top_rate }
import ./tradeoffs { Point, Setting, frontier }

// One thing to find out, as the settings that would tell, with the most promising first.
type Lead = List<Setting>

// A connection whose version in the first pick is under the target. One with no version isn't.
data UnderTarget { connection: Kbps, version: Setting }

// Returns a fresh title's first round, less what was inherited, or a later one if that leaves none.
pub fn first_round(brief: Brief, inherited: [Setting], tested: [Point]) -> List<Setting> {
  claim are_all_new(result, inherited)
  claim are_within_reach(brief, result)
  claim if result.is_empty() { may_give_up(brief, inherited, tested) }

  opening = next_round(brief, [], []).filter(setting => not inherited.has(setting))
  if opening.is_empty() { next_round(brief, inherited, tested) } else { opening }
}

// Returns the next round's settings, with the most pressing first, or none if there's no more to
// learn. `ordered` is every setting so far, and `tested` is those of them that could be measured.
pub fn next_round(brief: Brief, ordered: [Setting], tested: [Point]) -> List<Setting> {
  claim are_all_new(result, ordered)
  claim are_within_reach(brief, result)
  claim if result.is_empty() { may_give_up(brief, ordered, tested) }

  if ordered.is_empty() { return follow(opening_leads(brief), ordered) }

  versions = ladder.pick(brief, tested)
  under_target = find_under_target(brief, versions)
  guesses = follow(later_leads(brief, ordered, tested, versions), ordered)
  round = extended(guesses, owed_second_tries(brief, ordered, tested, under_target))
  if round.is_empty() { return larger_pictures(brief, ordered, under_target) }
  round
}

// Returns the first setting of each lead that would teach something new.
fn follow(leads: [Lead], ordered: [Setting]) -> List<Setting> {
  claim are_all_new(result, ordered)
  claim every setting in result {
    any lead in leads { lead.has(setting) }
  }

  claim if result.is_empty() { not has_new(leads, ordered) }

  var round = List<Setting>()
  for lead in leads {
    if lead.first_where(it => is_new(it, ordered) and is_new(it, round)) is some(setting) {
      round.push(setting)
    }
  }

  round
}

spec fn has_new(leads: [Lead], ordered: [Setting]) -> Bool {
  any lead in leads {
    any setting in lead { is_new(setting, ordered) }
  }
}

// Adds each of `more` to a round, unless that already has a setting that's close to it.
fn extended(take round: List<Setting>, more: [Setting]) -> List<Setting> {
  claim result.is_empty() == ((old round).is_empty() and more.is_empty())

  for setting in more {
    if is_new(setting, round) { round.push(setting) }
  }

  round
}

fn find_under_target(brief: Brief, versions: [Point]) -> List<UnderTarget> {
  claim every it in result { brief.connections_kbps.has(it.connection) }
  claim every connection in brief.connections_kbps {
    if ladder.best_for(brief, versions, connection) is some(version)
        and version.quality < brief.target_quality {
      result.has(UnderTarget { connection, version: version.setting })
    }
  }

  brief.connections_kbps.filter_map(connection => {
    version = try ladder.best_for(brief, versions, connection)
    if version.quality >= brief.target_quality { return none }
    UnderTarget { connection, version: version.setting }
  })
}

// Returns the second tries that might help a connection that's under the target. These are
// promised, so unlike a lead, one isn't passed over for an earlier rate that's only close.
fn owed_second_tries(
  brief: Brief,
  ordered: [Setting],
  tested: [Point],
  under_target: [UnderTarget],
) -> List<Setting> {
  claim every setting in result { not ordered.has(setting) }
  claim are_within_reach(brief, result)
  claim if result.is_empty() {
    every it in under_target {
      has_tried_again(brief, ordered, tested, it.connection, it.version)
    }
  }

  known = Set.of(ordered)
  second_tries(ordered, tested).filter(again => {
    again.kbps <= top_rate(brief)
      and under_target.any(it => it.version.kbps < again.kbps <= it.connection)
      and not known.has(again)
  })
}

// Returns each abandoned setting at a tenth less. `owed_second_tries` orders all those that are
// promised, and `to_close` may guess at one more, for the best version's sake.
fn second_tries(ordered: [Setting], tested: [Point], abandoned_above: Int = 0) -> List<Setting> {
  abandoned(ordered, tested)
    .filter(it => it.kbps > abandoned_above)
    .map(it => Setting { ..it, kbps: tenth_less(it.kbps) })
}

fn abandoned(ordered: [Setting], tested: [Point]) -> List<Setting> {
  claim every setting in ordered {
    result.has(setting) or any it in tested { it.setting == setting }
  }

  measured = Set.of(tested.map(point => point.setting))
  ordered.filter(it => not measured.has(it))
}

// Tries the next larger picture size at each connection's own rate. On an easy film its version may
// have been ordered at far less, where the larger size does worse.
fn larger_pictures(brief: Brief, ordered: [Setting], under_target: [UnderTarget]) -> List<Setting> {
  proved require every it in under_target { brief.connections_kbps.has(it.connection) }
  claim are_all_new(result, ordered)
  claim are_within_reach(brief, result)
  claim if result.is_empty() {
    every it in under_target { has_tried_larger(brief, ordered, it.connection, it.version) }
  }

  follow(under_target.map(it => to_enlarge(brief, it)), ordered)
}

fn to_enlarge(brief: Brief, under_target: UnderTarget) -> Lead {
  picture = next_larger(brief, under_target.version.picture) else return []
  [Setting { picture, kbps: rate_for(under_target.connection) }]
}

fn next_larger(brief: Brief, picture: Picture) -> Picture? {
  brief.pictures.first_where(it => it.area() > picture.area())
}
