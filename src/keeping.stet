// Saves a full encode by keeping an inherited one that's nearly as good. The planner never sees the
// result, so this has no bearing on the trials.
import ./brief { Brief, Kbps }
import ./ladder
import ./tradeoffs { Point, Setting, is_rising }

// Returns the ladder that a title saves, which is the first pick once the `encoded` settings have
// been kept where the brief allows. `tested` is in the order that it was ordered.
pub fn saved_ladder(brief: Brief, tested: [Point], encoded: Set<Setting>) -> List<Point> {
  claim never panics
  claim is_rising(result)
  claim every version in result {
    tested.has(version) and not any other in tested {
      version.bytes > other.bytes and version.quality < other.quality
    }
  }

  claim every it in brief.connections_kbps {
    saved_is_near_first_pick(brief, tested, encoded, result, it)
  }

  // It never adds a full encode, and changes nothing unless it's asked to and has one to keep.
  claim every version in result {
    encoded.has(version.setting) or ladder.pick(brief, tested).has(version)
  }

  claim if brief.keep_within == 0 or encoded.is_empty() { result == ladder.pick(brief, tested) }
  claim result == ladder.pick(brief, tested) or has_no_spare_bridge(brief, encoded, result)

  // As in the first pick, each can be played, and none is larger than one that meets the target.
  claim every version in result { ladder.is_playable(brief, version) }
  claim every i in 1..result.size { result[i - 1].quality < brief.target_quality }

  picked = ladder.pick(brief, tested)
  versions = with_stand_ins(brief, tested, encoded, picked)

  // The first pick has as few bridges as will do.
  if versions == picked { picked } else { without_spare_bridges(brief, encoded, versions) }
}

// What the saved ladder promises a connection, compared with the first pick. It has a version
// that's as good, or else an inherited encode that's within the brief's limit of that, and is no
// worse than any other that's been paid for and fits it.
pub spec fn saved_is_near_first_pick(
  brief: Brief,
  tested: [Point],
  encoded: Set<Setting>,
  versions: [Point],
  connection: Kbps,
) -> Bool {
  first = ladder.best_for(brief, ladder.pick(brief, tested), connection) else return true
  any version in versions {
    brief.fits(version.bytes, connection)
      and (version.quality >= first.quality
        or (encoded.has(version.setting)
          and first.quality - version.quality <= brief.keep_within
          and is_as_good_as_paid(brief, tested, encoded, connection, version)))
  }
}

// Whether no inherited encode that fits this connection is better than the version.
spec fn is_as_good_as_paid(
  brief: Brief,
  tested: [Point],
  encoded: Set<Setting>,
  connection: Kbps,
  version: Point,
) -> Bool {
  every paid in tested {
    if encoded.has(paid.setting) and brief.fits(paid.bytes, connection) {
      paid.quality <= version.quality
    }
  }
}

// Whether each version that has to be encoded is a connection's best, or bridges a jump.
spec fn has_no_spare_bridge(brief: Brief, encoded: Set<Setting>, versions: [Point]) -> Bool {
  every at in 1..versions.size - 1 {
    encoded.has(versions[at].setting)
      or versions[at + 1].quality - versions[at - 1].quality > brief.max_quality_jump
      or any connection in brief.connections_kbps {
        ladder.is_best_for(brief, versions, connection, versions[at])
      }
  }
}

// Replaces each version that has no encode by a setting that has one, where the brief allows.
fn with_stand_ins(
  brief: Brief,
  tested: [Point],
  encoded: Set<Setting>,
  picked: [Point],
) -> List<Point> {
  proved require picked == ladder.pick(brief, tested)
  claim is_rising(result)
  claim every version in result {
    picked.has(version)
      or (encoded.has(version.setting)
        and tested.has(version)
        and not is_outclassed(version, tested))
  }

  claim every version in result { ladder.is_playable(brief, version) }
  claim every version in result {
    version.quality < brief.target_quality or result.last() == version
  }

  claim every it in brief.connections_kbps {
    saved_is_near_first_pick(brief, tested, encoded, result, it)
  }

  claim if brief.keep_within == 0 or encoded.is_empty() { result == picked }

  var versions = List<Point>()
  for at, version in picked {
    invariant every earlier in versions {
      at > 0 and earlier.bytes <= picked[at - 1].bytes and earlier.quality <= picked[at - 1].quality
    }

    invariant if at > 0 and encoded.has(picked[at - 1].setting) {
      versions.last() == picked[at - 1]
    }

    invariant every it in brief.connections_kbps {
      if ladder.best_for(brief, picked, it) is some(first) and picked[..at].has(first) {
        saved_is_near_first_pick(brief, tested, encoded, versions, it)
      }
    }

    speeds = ladder.speeds_served(brief, picked, version)
    kept = stand_in(brief, tested, encoded, version, picked.get(at - 1), speeds) else version
    if versions.last() != kept { versions.push(kept) }
  }

  versions
}

// Returns the encode that takes a version's place, if any does. It fits the `speeds` that the
// version is best for, since it would be outclassed by the version if it were larger.
fn stand_in(
  brief: Brief,
  tested: [Point],
  encoded: Set<Setting>,
  version: Point,
  next_down: Point?,
  speeds: [Kbps],
) -> Point? {
  claim if result is some(kept) {
    tested.has(kept) and may_replace(brief, tested, encoded, version, next_down, speeds, kept)
  }

  claim every point in tested {
    if may_replace(brief, tested, encoded, version, next_down, speeds, point) {
      result is some(kept)
        and (kept.quality > point.quality
          or (kept.quality == point.quality and kept.bytes <= point.bytes))
    }
  }

  if encoded.has(version.setting) { return none }

  paid = tested.filter(point => encoded.has(point.setting))
  playable = paid.filter(point => speeds.any(speed => brief.fits(point.bytes, speed)))
  allowed = paid.filter(point => {
    0 < version.quality - point.quality <= brief.keep_within
      and (next_down is not some(lower) or point.quality > lower.quality or point == lower)
      and not playable.any(other => other.quality > point.quality)
      and not is_outclassed(point, tested)
  })

  allowed.min_by(point => (-point.quality.units, point.bytes))
}

spec fn may_replace(
  brief: Brief,
  tested: [Point],
  encoded: Set<Setting>,
  version: Point,
  next_down: Point?,
  speeds: [Kbps],
  point: Point,
) -> Bool {
  encoded.has(point.setting)
    and not encoded.has(version.setting)
    and point.quality < version.quality <= point.quality + brief.keep_within
    and (if next_down is some(lower) {
      point == lower or point.quality > lower.quality
    } else {
      true
    })
    and every other in tested { point.bytes <= other.bytes or point.quality >= other.quality }
    and every speed in speeds { is_as_good_as_paid(brief, tested, encoded, speed, point) }
}

// No version may be both larger and worse than another tested setting, even one that's paid for.
// Unlike `Point.beats`, this lets a tie in either pass.
fn is_outclassed(point: Point, tested: [Point]) -> Bool {
  tested.any(other => other.bytes < point.bytes and other.quality > point.quality)
}

// Goes up the ladder, and drops each bridge that would need an encode and no longer spans a jump.
fn without_spare_bridges(brief: Brief, encoded: Set<Setting>, versions: [Point]) -> List<Point> {
  proved require is_rising(versions)
  claim is_rising(result) and every version in result { versions.has(version) }
  claim has_no_spare_bridge(brief, encoded, result)
  claim every version in versions { result.has(version) or not encoded.has(version.setting) }
  claim every connection in brief.connections_kbps {
    if ladder.best_for(brief, versions, connection) is some(best) { result.has(best) }
  }

  var left = List<Point>()
  for at, version in versions {
    invariant is_rising(left) and every earlier in left { versions[..at].has(earlier) }
    invariant every connection in brief.connections_kbps {
      if ladder.best_for(brief, versions, connection) is some(best) and versions[..at].has(best) {
        left.has(best)
      }
    }

    is_spare = not encoded.has(version.setting)
      and ladder.speeds_served(brief, versions, version).is_empty()
      and left.last() is some(lower)
      and versions.get(at + 1) is some(upper)
      and not ladder.is_jump(brief, lower, upper)
    if not is_spare { left.push(version) }
  }

  left
}
