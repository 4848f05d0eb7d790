// Makes the first pick of a ladder from the tested settings, and names the quality gaps that a
// ladder leaves. keeping.stet turns the first pick into the ladder that a title saves.
import ./brief { Brief, Kbps }
import ./tradeoffs { Point, frontier, is_rising }

// A version has to save this much over the next, unless a connection's speed lies between them.
const min_saving_percent = 10

// Returns the versions that a title deserves, smallest first. Each connection gets the best that
// fits it, up to the smallest that meets the target. Between those go as few more as keep the jumps
// in quality within the brief's limit, wherever the tested settings allow it.
pub fn pick(brief: Brief, tested: [Point]) -> List<Point> {
  claim never panics
  claim is_rising(result)
  claim every version in result {
    tested.has(version) and every other in tested { not other.beats(version) }
  }

  // The harm itself, without relying on `beats`.
  claim every version in result {
    not any other in tested {
      version.bytes > other.bytes and version.quality < other.quality
    }
  }

  // No viewer would have been better off with a setting that was passed over.
  claim first_pick_loses_nothing(brief, result, tested)

  // Nothing is encoded that nobody can play, or that's larger than one that meets the target.
  claim every version in result { is_playable(brief, version) }
  claim every i in 1..result.size { result[i - 1].quality < brief.target_quality }

  thin_out(brief, worthwhile(brief, frontier(tested)))
}

// What the first pick promises each connection. The saved ladder's promises rest on this one.
pub spec fn first_pick_loses_nothing(brief: Brief, ladder: [Point], others: [Point]) -> Bool {
  every connection in brief.connections_kbps {
    every other in others { first_pick_matches(brief, ladder, connection, other) }
  }
}

// Whether the ladder gives this connection all that `other` could, up to the target.
spec fn first_pick_matches(brief: Brief, ladder: [Point], connection: Kbps, other: Point) -> Bool {
  not brief.fits(other.bytes, connection) or any version in ladder {
    brief.fits(version.bytes, connection)
      and (version.quality >= other.quality or version.quality >= brief.target_quality)
  }
}

pub fn is_playable(brief: Brief, point: Point) -> Bool {
  brief.connections_kbps.any(connection => brief.fits(point.bytes, connection))
}

// Cuts the frontier off where it meets the target, or outgrows the fastest connection.
fn worthwhile(brief: Brief, best: [Point]) -> List<Point> {
  proved require is_rising(best)
  claim first_pick_loses_nothing(brief, result, best)

  for at, point in best {
    if not is_playable(brief, point) { return best[..at] }
    if point.quality >= brief.target_quality { return best[..at + 1] }
  }

  best
}

// Keeps each connection's version, and the bridges on the best climb between them.
fn thin_out(brief: Brief, choices: [Point]) -> List<Point> {
  proved require is_rising(choices)
  claim is_rising(result) and every version in result { choices.has(version) }
  claim first_pick_loses_nothing(brief, result, choices)

  climbs = best_climbs(brief, choices)
  var ladder = List<Point>(), next_down: Int? = none
  for at, choice in reverse choices {
    invariant is_rising(ladder) and every version in ladder { choices[at..].has(version) }

    if is_needed(brief, choices, at) or next_down == at {
      ladder.insert(0, choice)
      next_down = climbs[at].came_from
    }
  }

  ladder
}

// Whether this is the best of the choices for some connection.
fn is_needed(brief: Brief, choices: [Point], at: Int) -> Bool {
  require 0 <= at < choices.size

  next = choices.get(at + 1) else return true
  brief.connections_kbps.any(
    it => brief.fits(choices[at].bytes, it) and not brief.fits(next.bytes, it)
  )
}

// A way up the ladder to one of the choices.
data Climb { jumps: Size = 0, steps: Size = 0, came_from: Int? = none }

// Returns the climb to each choice that has the fewest jumps, and then the fewest steps. A bridge
// can't be judged by itself: of two that are nearly one size, either may be the one that's wanted.
fn best_climbs(brief: Brief, choices: [Point]) -> List<Climb> {
  claim result.size == choices.size

  var climbs = List<Climb>(), last_needed: Int? = none
  for at, choice in choices {
    invariant climbs.size == at and every climb in climbs { climb.jumps <= climb.steps <= at }

    var ways = List<Climb>()
    if last_needed is some(first) {
      for from in reverse first..at {
        // Several picture sizes at one rate mustn't pass for steps in quality.
        if from > first and not is_clearly_smaller(choices[from], choice) { continue }

        // A jump starts from the nearest choice, so that it shows where trials are missing.
        is_wide = is_jump(brief, choices[from], choice)
        if is_wide and not ways.is_empty() { break }
        ways.push(Climb {
          jumps: climbs[from].jumps + if is_wide { 1 } else { 0 },
          steps: climbs[from].steps + 1,
          came_from: from,
        })
      }
    }

    climbs.push(ways.min_by(way => (way.jumps, way.steps)) else Climb {})
    if is_needed(brief, choices, at) { last_needed = at }
  }

  climbs
}

pub fn is_clearly_smaller(lower: Point, upper: Point) -> Bool {
  lower.bytes * 100 <= upper.bytes * (100 - min_saving_percent)
}

pub fn is_jump(brief: Brief, lower: Point, upper: Point) -> Bool {
  upper.quality - lower.quality > brief.max_quality_jump
}

// Returns the best of some rising points that a connection can play.
pub fn best_for(brief: Brief, points: [Point], connection: Kbps) -> Point? {
  claim if is_rising(points) {
    every point in points {
      (result == point) == is_best_for(brief, points, connection, point)
    }
  }

  points.last_where(point => brief.fits(point.bytes, connection))
}

// Returns the speeds that a version is the best of these for.
pub fn speeds_served(brief: Brief, points: [Point], version: Point) -> List<Kbps> {
  brief.connections_kbps.filter(it => best_for(brief, points, it) == version)
}

pub spec fn is_best_for(brief: Brief, points: [Point], connection: Kbps, point: Point) -> Bool {
  brief.fits(point.bytes, connection) and not any other in points {
    brief.fits(other.bytes, connection) and other.quality > point.quality
  }
}

pub spec fn serves_everyone(brief: Brief, ladder: [Point]) -> Bool {
  every connection in brief.connections_kbps {
    any version in ladder { brief.fits(version.bytes, connection) }
  }
}

pub type Gap =
  | unserved(Kbps)       // No version fits this connection.
  | jump(Point, Point)   // These neighbors are further apart in quality than the brief allows.
  | below_target(Point)  // This is the best version, and it doesn't meet the target.

// Returns a ladder's gaps, from its slow end to its fast end.
pub fn gaps(brief: Brief, ladder: [Point]) -> List<Gap> {
  claim every connection in brief.connections_kbps {
    result.has(:unserved(connection))
      or any version in ladder { brief.fits(version.bytes, connection) }
  }

  claim every i in 1..ladder.size {
    result.has(:jump(ladder[i - 1], ladder[i]))
      or ladder[i].quality - ladder[i - 1].quality <= brief.max_quality_jump
  }

  claim if ladder.last() is some(top) {
    result.has(:below_target(top)) or top.quality >= brief.target_quality
  }

  claim every gap in result { is_real(brief, ladder, gap) }

  var found = List<Gap>()
  for connection in brief.connections_kbps {
    if best_for(brief, ladder, connection) is none { found.push(:unserved(connection)) }
  }

  for at in 1..ladder.size {
    if is_jump(brief, ladder[at - 1], ladder[at]) { found.push(:jump(ladder[at - 1], ladder[at])) }
  }

  if ladder.last() is some(top) and top.quality < brief.target_quality {
    found.push(:below_target(top))
  }

  found
}

spec fn is_real(brief: Brief, ladder: [Point], gap: Gap) -> Bool {
  match gap {
    :unserved(connection) => every version in ladder { not brief.fits(version.bytes, connection) }
    :jump(lower, upper) => upper.quality - lower.quality > brief.max_quality_jump
    :below_target(top) => ladder.last() == some(top) and top.quality < brief.target_quality
  }
}
