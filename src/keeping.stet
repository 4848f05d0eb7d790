// Saves a full encode by keeping an inherited one that's nearly as good. The planner never sees the
// result, so this has no bearing on the trials.
import ./brief { Brief }
import ./ladder
import ./tradeoffs { Point, Setting, is_rising }

// Returns the ladder as first picked, with each version that isn't among the `encoded` settings
// replaced by one that is, where the brief allows. `tested` is in the order that it was ordered.
pub fn final_ladder(brief: Brief, tested: [Point], encoded: Set<Setting>) -> List<Point> {
  claim never panics
  claim is_rising(result)
  claim every version in result {
    tested.has(version) and not any other in tested {
      version.bytes > other.bytes and version.quality < other.quality
    }
  }

  // No connection loses its version, or more quality than the brief allows.
  claim every connection in brief.connections_kbps {
    every first in ladder.pick(brief, tested) {
      not brief.fits(first.bytes, connection) or any version in result {
        brief.fits(version.bytes, connection)
          and (version == first
            or (encoded.has(version.setting)
              and first.quality - version.quality <= brief.keep_within))
      }
    }
  }

  // Nor does it drop below an encode that's been paid for.
  claim every connection in brief.connections_kbps {
    every first in ladder.pick(brief, tested) {
      every paid in tested {
        if encoded.has(paid.setting)
            and brief.fits(first.bytes, connection)
            and brief.fits(paid.bytes, connection) {
          ladder.gives(brief, result, connection, min(first.quality, paid.quality))
        }
      }
    }
  }

  // It never adds a full encode, and changes nothing unless it's asked to and has one to keep.
  claim every version in result {
    encoded.has(version.setting) or ladder.pick(brief, tested).has(version)
  }

  claim if brief.keep_within == 0 or encoded.is_empty() { result == ladder.pick(brief, tested) }

  // As in the first pick, each can be played, and none is larger than one that meets the target.
  claim every version in result { ladder.is_playable(brief, version) }
  claim every i in 1..result.size { result[i - 1].quality < brief.target_quality }

  picked = ladder.pick(brief, tested)
  var versions = List<Point>()
  for at, version in picked {
    invariant every earlier in versions {
      at > 0 and earlier.bytes <= picked[at - 1].bytes and earlier.quality <= picked[at - 1].quality
    }

    invariant if at > 0 and encoded.has(picked[at - 1].setting) {
      versions.last() == picked[at - 1]
    }

    kept = stand_in(brief, tested, encoded, version, picked.get(at - 1)) else version
    if versions.last() != kept { versions.push(kept) }
  }

  versions
}

// Returns the encode that takes a version's place, if any does. It fits every speed that the
// version does, since it would be outclassed by the version if it were larger.
fn stand_in(
  brief: Brief,
  tested: [Point],
  encoded: Set<Setting>,
  version: Point,
  next_down: Point?,
) -> Point? {
  claim if result is some(kept) {
    tested.has(kept) and may_replace(brief, tested, encoded, version, next_down, kept)
  }

  claim every point in tested {
    if may_replace(brief, tested, encoded, version, next_down, point) {
      result is some(kept)
        and (kept.quality > point.quality
          or (kept.quality == point.quality and kept.bytes <= point.bytes))
    }
  }

  if encoded.has(version.setting) { return none }

  allowed = tested.filter(point => {
    0 < version.quality - point.quality <= brief.keep_within
      and (next_down is not some(lower) or point.quality > lower.quality or point == lower)
      and encoded.has(point.setting)
      and not is_outclassed(point, tested)
  })

  allowed.min_by(point => (-point.quality.units, point.bytes))
}

spec fn may_replace(
  brief: Brief,
  tested: [Point],
  encoded: Set<Setting>,
  version: Point,
  next_down: Point?,
  point: Point,
) -> Bool {
  encoded.has(point.setting)
    and not encoded.has(version.setting)
    and point.quality < version.quality <= point.quality + brief.keep_within
    and (if next_down is some(lower) {
      point == lower or point.quality > lower.quality
    } else {
      true
    })
    and every other in tested { point.bytes <= other.bytes or point.quality >= other.quality }
}

// No version may be both larger and worse than another tested setting, even one that's paid for.
// Unlike `Point.beats`, this lets a tie in either pass.
fn is_outclassed(point: Point, tested: [Point]) -> Bool {
  tested.any(other => other.bytes < point.bytes and other.quality > point.quality)
}
