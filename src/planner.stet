// Proposes which settings to try next. These are only guesses: a poor one wastes trials, but can't
// break the budget or the ladder's rules.
import ./brief { Brief, Kbps, Picture }
import ./ladder
import ./tradeoffs { Point, Setting, frontier }

// Encoders overshoot a little, so a trial asks for this much of a connection's speed.
const aim_percent = 95

// Two rates that are this close teach the same about a picture size.
const same_rate_percent = 4

// What ordinary footage needs each second. Only the first round goes by it.
const usual_bits_per_pixel = 2

// One thing to find out, as the settings that would tell, with the most promising first.
type Lead = List<Setting>

// A connection whose version is under the target.
data UnderTarget { connection: Kbps, version: Setting }

// Returns a fresh title's first round, less what was inherited, or a later one if that leaves none.
pub fn first_round(brief: Brief, inherited: [Setting], tested: [Point]) -> List<Setting> {
  claim are_all_new(result, inherited)
  claim are_within_reach(brief, result)
  claim if result.is_empty() { may_give_up(brief, inherited, tested) }

  opening = next_round(brief, [], []).filter(setting => not inherited.has(setting))
  if opening.is_empty() { next_round(brief, inherited, tested) } else { opening }
}

// Returns the next round's settings, with the most pressing first, or none if there's no more to
// learn. `ordered` is every setting so far, and `tested` is those of them that could be measured.
pub fn next_round(brief: Brief, ordered: [Setting], tested: [Point]) -> List<Setting> {
  claim are_all_new(result, ordered)
  claim are_within_reach(brief, result)
  claim if result.is_empty() { may_give_up(brief, ordered, tested) }

  if ordered.is_empty() { return follow(opening_leads(brief), ordered) }

  versions = ladder.pick(brief, tested)
  under_target = find_under_target(brief, versions)
  guesses = follow(later_leads(brief, ordered, tested, versions), ordered)
  round = extended(guesses, owed_second_tries(brief, ordered, tested, under_target))
  if round.is_empty() { larger_pictures(brief, ordered, under_target) } else { round }
}

// Adds each of `more` to a round, unless that already has a setting that's close to it.
fn extended(take round: List<Setting>, more: [Setting]) -> List<Setting> {
  for setting in more {
    if is_new(setting, round) { round.push(setting) }
  }

  round
}

// Returns the first setting of each lead that would teach something new.
fn follow(leads: [Lead], ordered: [Setting]) -> List<Setting> {
  claim are_all_new(result, ordered)
  claim every setting in result {
    any lead in leads { lead.has(setting) }
  }

  claim if result.is_empty() { not has_new(leads, ordered) }

  var round = List<Setting>()
  for lead in leads {
    if lead.first_where(it => is_new(it, ordered) and is_new(it, round)) is some(setting) {
      round.push(setting)
    }
  }

  round
}

pub proof fn keep_within_adds_no_trial(brief: Brief, known: [Setting], tested: [Point]) {
  claim next_round(brief, known, tested)
    == next_round(Brief { ..brief, keep_within: 0 }, known, tested)
  claim first_round(brief, known, tested)
    == first_round(Brief { ..brief, keep_within: 0 }, known, tested)
}

// No setting is paid for twice.
spec fn are_all_new(round: [Setting], ordered: [Setting]) -> Bool {
  every at, setting in round { not ordered.has(setting) and not round[..at].has(setting) }
}

spec fn are_within_reach(brief: Brief, round: [Setting]) -> Bool {
  every setting in round {
    any connection in brief.connections_kbps { setting.kbps <= (connection * 95).ceil_div(100) }
  }
}

// A search doesn't give up on a connection while it could still ask for less, or try to better it.
spec fn may_give_up(brief: Brief, ordered: [Setting], tested: [Point]) -> Bool {
  (ladder.serves_everyone(brief, ladder.pick(brief, tested)) or has_the_least(brief, ordered))
    and has_tried_for_everyone(brief, ordered, tested)
}

// Whether enough has been ordered for each connection whose first pick is under the target.
pub spec fn has_tried_for_everyone(brief: Brief, ordered: [Setting], tested: [Point]) -> Bool {
  every connection in brief.connections_kbps {
    if ladder.best_for(brief, ladder.pick(brief, tested), connection) is some(version)
        and version.quality < brief.target_quality {
      has_tried_larger(brief, ordered, connection, version.setting)
        and has_tried_again(brief, ordered, tested, connection, version.setting)
    }
  }
}

// The next picture size up has been ordered within 4% of the rate that the connection calls for.
spec fn has_tried_larger(
  brief: Brief,
  ordered: [Setting],
  connection: Kbps,
  version: Setting,
) -> Bool {
  larger = brief.pictures.first_where(it => it.area() > version.picture.area()) else return true
  any it in ordered {
    it.picture == larger and (it.kbps - (connection * 95).ceil_div(100)).abs() * 100 <= it.kbps * 4
  }
}

// Each abandoned setting has been ordered at a tenth less, if that might better the version.
spec fn has_tried_again(
  brief: Brief,
  ordered: [Setting],
  tested: [Point],
  connection: Kbps,
  version: Setting,
) -> Bool {
  every setting in ordered {
    kbps = (setting.kbps * 9).ceil_div(10)
    if version.kbps < kbps <= min(connection, top_rate(brief))
        and every it in tested { it.setting != setting } {
      ordered.has(Setting { ..setting, kbps })
    }
  }
}

spec fn has_the_least(brief: Brief, ordered: [Setting]) -> Bool {
  ordered.has(Setting { picture: brief.pictures[0], kbps: 1 })
}

spec fn has_new(leads: [Lead], ordered: [Setting]) -> Bool {
  any lead in leads {
    any setting in lead { is_new(setting, ordered) }
  }
}

fn is_new(setting: Setting, others: [Setting]) -> Bool {
  not others.any(other => {
    other.picture == setting.picture
      and (other.kbps - setting.kbps).abs() * 100 <= other.kbps * same_rate_percent
  })
}

// The slowest connection comes first and the fastest next, so that a small budget covers both ends.
fn opening_leads(brief: Brief) -> List<Lead> {
  claim result.size > 0 and result[0].size > 0
  claim every lead in result { are_within_reach(brief, lead) }

  connections = brief.connections_kbps[..1] + brief.connections_kbps[1..].reversed()
  connections.map(connection => {
    kbps = rate_for(connection)
    picture = brief.pictures.last_where(it => it.area() * usual_bits_per_pixel <= kbps * 1_000)
    lead: Lead = [Setting { picture: picture else brief.pictures[0], kbps }]
    lead
  })
}

fn later_leads(brief: Brief, ordered: [Setting], tested: [Point], versions: [Point]) -> List<Lead> {
  claim ladder.serves_everyone(brief, versions)
    or any lead in result { lead.has(less_than_before(brief, ordered)) }
  claim every lead in result { are_within_reach(brief, lead) }

  best = frontier(tested)
  var leads = ladder.gaps(brief, versions).map(gap => to_close(brief, ordered, tested, best, gap))
  leads += brief.connections_kbps.flat_map(connection => to_fill(brief, best, connection))
  leads += versions.flat_map(version => other_pictures(brief, version.setting))
  if versions.last() is some(top) and top.quality >= brief.target_quality {
    leads.push(to_save_bytes(best, top) + just_below(brief, tested, top))
  }

  leads.map(lead => within_reach(brief, lead))
}

fn to_close(
  brief: Brief,
  ordered: [Setting],
  tested: [Point],
  best: [Point],
  gap: ladder.Gap,
) -> Lead {
  claim if gap is :unserved(_) { result.has(less_than_before(brief, ordered)) }

  match gap {
    :unserved(connection) => best.first_items(1).map(it => aimed_at(brief, it, connection))
      + brief.pictures.map(picture => Setting { picture, kbps: rate_for(connection) })
      + [less_than_before(brief, ordered)]
    :jump(lower, upper) => between(lower.setting, upper.setting) + just_below(brief, tested, upper)
    :below_target(top) => brief.connections_kbps.last_items(1).map(it => aimed_at(brief, top, it))
      + second_tries(ordered, tested, abandoned_above: tenth_less(top.setting.kbps))
  }
}

// Returns the second tries that might help a connection that's under the target. These are
// promised, so unlike a lead, one isn't passed over for an earlier rate that's only close.
fn owed_second_tries(
  brief: Brief,
  ordered: [Setting],
  tested: [Point],
  under_target: [UnderTarget],
) -> List<Setting> {
  claim every setting in result { not ordered.has(setting) }
  claim are_within_reach(brief, result)
  claim if result.is_empty() {
    every it in under_target {
      has_tried_again(brief, ordered, tested, it.connection, it.version)
    }
  }

  known = Set.of(ordered)
  second_tries(ordered, tested).filter(again => {
    again.kbps <= top_rate(brief)
      and under_target.any(it => it.version.kbps < again.kbps <= it.connection)
      and not known.has(again)
  })
}

// Returns each abandoned setting at a tenth less. `owed_second_tries` orders all those that are
// promised, and `to_close` may guess at one more, for the best version's sake.
fn second_tries(ordered: [Setting], tested: [Point], abandoned_above: Int = 0) -> List<Setting> {
  abandoned(ordered, tested)
    .filter(it => it.kbps > abandoned_above)
    .map(it => Setting { ..it, kbps: tenth_less(it.kbps) })
}

fn abandoned(ordered: [Setting], tested: [Point]) -> List<Setting> {
  claim every setting in ordered {
    result.has(setting) or any it in tested { it.setting == setting }
  }

  measured = Set.of(tested.map(point => point.setting))
  ordered.filter(it => not measured.has(it))
}

fn tenth_less(kbps: Kbps) -> Kbps { (kbps * 9).ceil_div(10) }

// Returns the smallest picture size at half the lowest rate that it has been ordered at.
fn less_than_before(brief: Brief, ordered: [Setting]) -> Setting {
  claim is_new(result, ordered) or has_the_least(brief, ordered)
  claim result.kbps <= rate_for(brief.connections_kbps[0])

  picture = brief.pictures[0]
  var lowest = brief.connections_kbps[0]
  for at, setting in ordered {
    invariant every earlier in ordered[..at] {
      earlier.picture != picture or lowest <= earlier.kbps
    }

    if setting.picture == picture { lowest = min(lowest, setting.kbps) }
  }

  Setting { picture, kbps: lowest.ceil_div(2) }
}

// Tries the tradeoffs on each side of a connection's speed again, at a rate that just fits it.
fn to_fill(brief: Brief, best: [Point], connection: Kbps) -> List<Lead> {
  var leads = List<Lead>()
  if ladder.best_for(brief, best, connection) is some(under) {
    if under.quality >= brief.target_quality { return [] }
    leads.push([aimed_at(brief, under, connection)])
  }

  if best.first_where(it => not brief.fits(it.bytes, connection)) is some(over) {
    leads.push([aimed_at(brief, over, connection)])
  }

  leads
}

fn find_under_target(brief: Brief, versions: [Point]) -> List<UnderTarget> {
  claim every it in result { brief.connections_kbps.has(it.connection) }
  claim every connection in brief.connections_kbps {
    if ladder.best_for(brief, versions, connection) is some(version)
        and version.quality < brief.target_quality {
      result.has(UnderTarget { connection, version: version.setting })
    }
  }

  brief.connections_kbps.filter_map(connection => {
    version = try ladder.best_for(brief, versions, connection)
    if version.quality >= brief.target_quality { return none }
    UnderTarget { connection, version: version.setting }
  })
}

// Tries the next larger picture size at each connection's own rate. On an easy film its version may
// have been ordered at far less, where the larger size does worse.
fn larger_pictures(brief: Brief, ordered: [Setting], under_target: [UnderTarget]) -> List<Setting> {
  proved require every it in under_target { brief.connections_kbps.has(it.connection) }
  claim are_all_new(result, ordered)
  claim are_within_reach(brief, result)
  claim if result.is_empty() {
    every it in under_target { has_tried_larger(brief, ordered, it.connection, it.version) }
  }

  follow(under_target.map(it => to_enlarge(brief, it)), ordered)
}

fn to_enlarge(brief: Brief, under_target: UnderTarget) -> Lead {
  picture = next_larger(brief, under_target.version.picture) else return []
  [Setting { picture, kbps: rate_for(under_target.connection) }]
}

fn next_larger(brief: Brief, picture: Picture) -> Picture? {
  brief.pictures.first_where(it => it.area() > picture.area())
}

// Tries the same rate at the next larger and the next smaller picture size.
fn other_pictures(brief: Brief, setting: Setting) -> List<Lead> {
  larger = next_larger(brief, setting.picture)
  smaller = brief.pictures.last_where(it => it.area() < setting.picture.area())
  var leads = List<Lead>()
  for neighbor in [larger, smaller] {
    if neighbor is some(picture) { leads.push([Setting { ..setting, picture }]) }
  }

  leads
}

// Looks for a smaller version that meets the target too.
fn to_save_bytes(best: [Point], top: Point) -> Lead {
  if best.last_where(it => ladder.is_clearly_smaller(it, top)) is some(below) {
    return between(below.setting, top.setting)
  }

  [Setting { ..top.setting, kbps: top.setting.kbps.ceil_div(2) }]
}

// Quality follows the logarithm of the rate, so the middle is the geometric mean. The rates on each
// side of it are for when the middle has failed, or didn't help.
fn between(lower: Setting, upper: Setting) -> Lead {
  if lower.kbps >= upper.kbps { return [] }

  middle = midway(lower.kbps, upper.kbps)
  [
    Setting { ..upper, kbps: middle },
    Setting { ..lower, kbps: middle },
    Setting { ..upper, kbps: midway(middle, upper.kbps) },
    Setting { ..lower, kbps: midway(lower.kbps, middle) },
  ]
}

// Closes in on the rate at which a point's picture size comes out clearly smaller. It goes by what
// was delivered, since a whole range of rates may give one size.
fn just_below(brief: Brief, tested: [Point], point: Point) -> Lead {
  alike = tested.filter(it => it.setting.picture == point.setting.picture)
  too_large = alike.filter(it => not ladder.is_clearly_smaller(it, point))
  high = too_large.map(it => it.setting.kbps).min() else point.setting.kbps

  // An encoder that's no smaller at a quarter of the rate is taken to be at its floor.
  spent = brief.kbps_of(point.bytes).clamp(1, point.setting.kbps)
  low = alike.map(it => it.setting.kbps).filter(kbps => kbps < high).max() else spent.ceil_div(4)
  middle = midway(low, high)
  [
    Setting { ..point.setting, kbps: middle },
    Setting { ..point.setting, kbps: midway(middle, high) },
  ]
}

fn midway(low: Kbps, high: Kbps) -> Kbps { (low * high).isqrt() }

fn rate_for(connection: Kbps) -> Kbps { (connection * aim_percent).ceil_div(100) }

fn top_rate(brief: Brief) -> Kbps {
  rate_for(brief.connections_kbps[brief.connections_kbps.size - 1])
}

// An inherited version may have been ordered for a faster connection than this brief has.
fn within_reach(brief: Brief, lead: Lead) -> Lead {
  claim are_within_reach(brief, result)
  claim every setting in lead {
    setting.kbps > rate_for(brief.connections_kbps[0]) or result.has(setting)
  }

  lead.map(setting => Setting { ..setting, kbps: min(setting.kbps, top_rate(brief)) })
}

// Returns the point's picture size at a rate for this connection, less what its encoder overshot
// by. It never makes up for an undershoot, since the rest of the film may use all that's asked for.
fn aimed_at(brief: Brief, point: Point, connection: Kbps) -> Setting {
  asked = point.setting.kbps
  delivered = max(asked, brief.kbps_of(point.bytes))
  Setting { ..point.setting, kbps: (rate_for(connection) * asked).ceil_div(delivered) }
}
