// Saves a full encode by keeping an inherited one that's nearly as good. The planner never sees the
// result, so this has no bearing on the trials.
import ./brief { Brief }
import ./ladder
import ./tradeoffs { Point, Setting }

// Returns the ladder as first picked, with each version that isn't among the `encoded` settings
// replaced by one that is, where the brief allows. `tested` is in the order that it was ordered.
pub fn final_ladder(brief: Brief, tested: [Point], encoded: Set<Setting>) -> List<Point> {
  picked = ladder.pick(brief, tested)
  var versions = List<Point>()
  for at, version in picked {
    kept = stand_in(brief, tested, encoded, version, picked.get(at - 1)) else version
    if versions.last() != kept { versions.push(kept) }
  }

  versions
}

// Returns the encode that takes a version's place, if any does. It fits every speed that the
// version does, since it would be outclassed by the version if it were larger.
fn stand_in(
  brief: Brief,
  tested: [Point],
  encoded: Set<Setting>,
  version: Point,
  next_down: Point?,
) -> Point? {
  if encoded.has(version.setting) { return none }

  allowed = tested.filter(point => {
    0 < version.quality - point.quality <= brief.keep_within
      and (next_down is not some(lower) or point.quality > lower.quality or point == lower)
      and encoded.has(point.setting)
      and not is_outclassed(point, tested)
  })

  allowed.min_by(point => (-point.quality.units, point.bytes))
}

// No version may be both larger and worse than another tested setting, even one that's paid for.
// Unlike `Point.beats`, this lets a tie in either pass.
fn is_outclassed(point: Point, tested: [Point]) -> Bool {
  tested.any(other => other.bytes < point.bytes and other.quality > point.quality)
}
