// Guesses at which settings are worth a trial. A poor guess wastes trials, but can't break the
// budget or the ladder's rules.
part of planner

// What ordinary footage needs each second. Only the first round goes by it.
const usual_bits_per_pixel = 2

// The slowest connection comes first and the fastest next, so that a small budget covers both ends.
fn opening_leads(brief: Brief) -> List<Lead> {
  claim result.size > 0 and result[0].size > 0
  claim every lead in result { are_within_reach(brief, lead) }

  connections = brief.connections_kbps[..1] + brief.connections_kbps[1..].reversed()
  connections.map(connection => {
    kbps = rate_for(connection)
    picture = brief.pictures.last_where(it => it.area() * usual_bits_per_pixel <= kbps * 1_000)
    lead: Lead = [Setting { picture: picture else brief.pictures[0], kbps }]
    lead
  })
}

fn later_leads(brief: Brief, ordered: [Setting], tested: [Point], versions: [Point]) -> List<Lead> {
  claim ladder.serves_everyone(brief, versions)
    or any lead in result { lead.has(less_than_before(brief, ordered)) }
  claim every lead in result { are_within_reach(brief, lead) }

  best = frontier(tested)
  var leads = ladder.gaps(brief, versions).map(gap => to_close(brief, ordered, tested, best, gap))
  leads += brief.connections_kbps.flat_map(connection => to_fill(brief, best, connection))
  leads += versions.flat_map(version => other_pictures(brief, version.setting))
  if versions.last() is some(top) and top.quality >= brief.target_quality {
    leads.push(to_save_bytes(best, top) + just_below(brief, tested, top))
  }

  leads.map(lead => within_reach(brief, lead))
}

fn to_close(
  brief: Brief,
  ordered: [Setting],
  tested: [Point],
  best: [Point],
  gap: ladder.Gap,
) -> Lead {
  claim if gap is :unserved(_) { result.has(less_than_before(brief, ordered)) }

  match gap {
    :unserved(connection) => best.first_items(1).map(it => aimed_at(brief, it, connection))
      + brief.pictures.map(picture => Setting { picture, kbps: rate_for(connection) })
      + [less_than_before(brief, ordered)]
    :jump(lower, upper) => between(lower.setting, upper.setting) + just_below(brief, tested, upper)
    :below_target(top) => brief.connections_kbps.last_items(1).map(it => aimed_at(brief, top, it))
      + second_tries(ordered, tested, abandoned_above: tenth_less(top.setting.kbps))
  }
}

// Returns the smallest picture size at half the lowest rate that it has been ordered at.
fn less_than_before(brief: Brief, ordered: [Setting]) -> Setting {
  claim is_new(result, ordered) or has_the_least(brief, ordered)
  claim result.kbps <= rate_for(brief.connections_kbps[0])

  picture = brief.pictures[0]
  var lowest = brief.connections_kbps[0]
  for at, setting in ordered {
    invariant every earlier in ordered[..at] {
      earlier.picture != picture or lowest <= earlier.kbps
    }

    if setting.picture == picture { lowest = min(lowest, setting.kbps) }
  }

  Setting { picture, kbps: lowest.ceil_div(2) }
}

// Tries the tradeoffs on each side of a connection's speed again, at a rate that just fits it.
fn to_fill(brief: Brief, best: [Point], connection: Kbps) -> List<Lead> {
  var leads = List<Lead>()
  if ladder.best_for(brief, best, connection) is some(under) {
    if under.quality >= brief.target_quality { return [] }
    leads.push([aimed_at(brief, under, connection)])
  }

  if best.first_where(it => not brief.fits(it.bytes, connection)) is some(over) {
    leads.push([aimed_at(brief, over, connection)])
  }

  leads
}

// Tries the same rate at the next larger and the next smaller picture size.
fn other_pictures(brief: Brief, setting: Setting) -> List<Lead> {
  larger = next_larger(brief, setting.picture)
  smaller = brief.pictures.last_where(it => it.area() < setting.picture.area())
  var leads = List<Lead>()
  for neighbor in [larger, smaller] {
    if neighbor is some(picture) { leads.push([Setting { ..setting, picture }]) }
  }

  leads
}

// Looks for a smaller version that meets the target too.
fn to_save_bytes(best: [Point], top: Point) -> Lead {
  if best.last_where(it => ladder.is_clearly_smaller(it, top)) is some(below) {
    return between(below.setting, top.setting)
  }

  [Setting { ..top.setting, kbps: top.setting.kbps.ceil_div(2) }]
}

// Quality follows the logarithm of the rate, so the middle is the geometric mean. The rates on each
// side of it are for when the middle has failed, or didn't help.
fn between(lower: Setting, upper: Setting) -> Lead {
  if lower.kbps >= upper.kbps { return [] }

  middle = midway(lower.kbps, upper.kbps)
  [
    Setting { ..upper, kbps: middle },
    Setting { ..lower, kbps: middle },
    Setting { ..upper, kbps: midway(middle, upper.kbps) },
    Setting { ..lower, kbps: midway(lower.kbps, middle) },
  ]
}

// Closes in on the rate at which a point's picture size comes out clearly smaller. It goes by what
// was delivered, since a whole range of rates may give one size.
fn just_below(brief: Brief, tested: [Point], point: Point) -> Lead {
  alike = tested.filter(it => it.setting.picture == point.setting.picture)
  too_large = alike.filter(it => not ladder.is_clearly_smaller(it, point))
  high = too_large.map(it => it.setting.kbps).min() else point.setting.kbps

  // An encoder that's no smaller at a quarter of the rate is taken to be at its floor.
  spent = brief.kbps_of(point.bytes).clamp(1, point.setting.kbps)
  low = alike.map(it => it.setting.kbps).filter(kbps => kbps < high).max() else spent.ceil_div(4)
  middle = midway(low, high)
  [
    Setting { ..point.setting, kbps: middle },
    Setting { ..point.setting, kbps: midway(middle, high) },
  ]
}

// An inherited version may have been ordered for a faster connection than this brief has.
fn within_reach(brief: Brief, lead: Lead) -> Lead {
  claim are_within_reach(brief, result)
  claim every setting in lead {
    setting.kbps > rate_for(brief.connections_kbps[0]) or result.has(setting)
  }

  lead.map(setting => Setting { ..setting, kbps: min(setting.kbps, top_rate(brief)) })
}
