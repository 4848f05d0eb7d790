// Saves a full encode by keeping an inherited one that's nearly as good. The planner never sees the
// result, so this has no bearing on the trials.
import ./brief { Brief, Kbps }
import ./ladder
import ./tradeoffs { Point, Setting, is_rising }

// Returns the ladder as first picked, with each version that isn't among the `encoded` settings
// replaced by one that is, where the brief allows. `tested` is in the order that it was ordered.
pub fn final_ladder(brief: Brief, tested: [Point], encoded: Set<Setting>) -> List<Point> {
  claim never panics
  claim is_rising(result)
  claim every version in result {
    tested.has(version) and not any other in tested {
      version.bytes > other.bytes and version.quality < other.quality
    }
  }

  // No connection loses its version, or more quality than the brief allows.
  claim every connection in brief.connections_kbps {
    every first in ladder.pick(brief, tested) {
      not brief.fits(first.bytes, connection) or any version in result {
        brief.fits(version.bytes, connection)
          and (version == first
            or (encoded.has(version.setting)
              and first.quality - version.quality <= brief.keep_within))
      }
    }
  }

  // Nor does it drop below an encode that's been paid for.
  claim every connection in brief.connections_kbps {
    if ladder.best_for(brief, ladder.pick(brief, tested), connection) is some(first) {
      wastes_no_encode(brief, tested, encoded, result, connection, first)
    }
  }

  // It never adds a full encode, and changes nothing unless it's asked to and has one to keep.
  claim every version in result {
    encoded.has(version.setting) or ladder.pick(brief, tested).has(version)
  }

  claim if brief.keep_within == 0 or encoded.is_empty() { result == ladder.pick(brief, tested) }

  // Keeping leaves no version to be encoded that's neither a connection's best nor a bridge.
  claim result == ladder.pick(brief, tested) or every at in 1..result.size - 1 {
    encoded.has(result[at].setting)
      or result[at + 1].quality - result[at - 1].quality > brief.max_quality_jump
      or any connection in brief.connections_kbps {
        ladder.is_best_for(brief, result, connection, result[at])
      }
  }

  // As in the first pick, each can be played, and none is larger than one that meets the target.
  claim every version in result { ladder.is_playable(brief, version) }
  claim every i in 1..result.size { result[i - 1].quality < brief.target_quality }

  picked = ladder.pick(brief, tested)
  var versions = List<Point>()
  for at, version in picked {
    invariant every earlier in versions {
      at > 0 and earlier.bytes <= picked[at - 1].bytes and earlier.quality <= picked[at - 1].quality
    }

    invariant if at > 0 and encoded.has(picked[at - 1].setting) {
      versions.last() == picked[at - 1]
    }

    invariant every connection in brief.connections_kbps {
      every first in picked[..at] {
        if ladder.best_for(brief, picked, connection) == first {
          wastes_no_encode(brief, tested, encoded, versions, connection, first)
        }
      }
    }

    speeds = brief.connections_kbps.filter(it => ladder.best_for(brief, picked, it) == version)
    kept = stand_in(brief, tested, encoded, version, picked.get(at - 1), speeds) else version
    if versions.last() != kept { versions.push(kept) }
  }

  versions
}

// Whether a connection has its first pick, or else no less than any encode could give it.
spec fn wastes_no_encode(
  brief: Brief,
  tested: [Point],
  encoded: Set<Setting>,
  versions: [Point],
  connection: Kbps,
  first: Point,
) -> Bool {
  any version in versions {
    brief.fits(version.bytes, connection)
      and (version == first or is_as_good_as_paid(brief, tested, encoded, connection, version))
  }
}

// Whether no inherited encode that fits this connection is better than the version.
spec fn is_as_good_as_paid(
  brief: Brief,
  tested: [Point],
  encoded: Set<Setting>,
  connection: Kbps,
  version: Point,
) -> Bool {
  every paid in tested {
    if encoded.has(paid.setting) and brief.fits(paid.bytes, connection) {
      paid.quality <= version.quality
    }
  }
}

// Returns the encode that takes a version's place, if any does. It fits the `speeds` that the
// version is best for, since it would be outclassed by the version if it were larger.
fn stand_in(
  brief: Brief,
  tested: [Point],
  encoded: Set<Setting>,
  version: Point,
  next_down: Point?,
  speeds: [Kbps],
) -> Point? {
  claim if result is some(kept) {
    tested.has(kept) and may_replace(brief, tested, encoded, version, next_down, speeds, kept)
  }

  claim every point in tested {
    if may_replace(brief, tested, encoded, version, next_down, speeds, point) {
      result is some(kept)
        and (kept.quality > point.quality
          or (kept.quality == point.quality and kept.bytes <= point.bytes))
    }
  }

  if encoded.has(version.setting) { return none }

  paid = tested.filter(point => encoded.has(point.setting))
  playable = paid.filter(point => speeds.any(speed => brief.fits(point.bytes, speed)))
  allowed = paid.filter(point => {
    0 < version.quality - point.quality <= brief.keep_within
      and (next_down is not some(lower) or point.quality > lower.quality or point == lower)
      and not playable.any(other => other.quality > point.quality)
      and not is_outclassed(point, tested)
  })

  allowed.min_by(point => (-point.quality.units, point.bytes))
}

spec fn may_replace(
  brief: Brief,
  tested: [Point],
  encoded: Set<Setting>,
  version: Point,
  next_down: Point?,
  speeds: [Kbps],
  point: Point,
) -> Bool {
  encoded.has(point.setting)
    and not encoded.has(version.setting)
    and point.quality < version.quality <= point.quality + brief.keep_within
    and (if next_down is some(lower) {
      point == lower or point.quality > lower.quality
    } else {
      true
    })
    and every other in tested { point.bytes <= other.bytes or point.quality >= other.quality }
    and every speed in speeds { is_as_good_as_paid(brief, tested, encoded, speed, point) }
}

// No version may be both larger and worse than another tested setting, even one that's paid for.
// Unlike `Point.beats`, this lets a tie in either pass.
fn is_outclassed(point: Point, tested: [Point]) -> Bool {
  tested.any(other => other.bytes < point.bytes and other.quality > point.quality)
}
