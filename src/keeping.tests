import ./brief { Quality }
import ./samples { Notch, film, large, point, small }

// The film's connections are 500, 2,000 and 6,000 kbps. Its target is 95, and it allows jumps
// of 10.

// Returns the ladder of a revision that inherited an encode of each of `paid`, and tested `fresh`.
fn ladder_within(keep_within: Quality, paid: [Point], fresh: [Point]) -> List<Point> {
  saved_ladder(Brief { ..film(), keep_within }, paid + fresh, Set.of(paid.map(it => it.setting)))
}

test "an encode is kept if it's worse by at most keep_within, even under the target" {
  (paid, fresh) = (point(4_000, 94.5), point(5_000, 95.02))
  expect ladder_within(0.52, [paid], [fresh]) == [paid]
  expect ladder_within(each(0, 0.51), [paid], [fresh]) == [fresh]
}

test "only a version that needs an encode gives way, and only to a setting that has one" {
  (lower, upper) = (point(4_000, 90), point(5_000, 91))
  expect ladder_within(100, [lower, upper], []) == [upper]
  expect ladder_within(100, [], [lower, upper]) == [upper]
}

test "an encode that's as good as the version, or better, doesn't take its place" {
  expect ladder_within(100, [point(5_001, 90)], [point(5_000, 90)]) == [point(5_000, 90)]
  expect ladder_within(100, [point(7_000, 91)], [point(5_000, 90)]) == [point(5_000, 90)]
}

test "an encode isn't kept for a connection that it doesn't fit" {
  expect ladder_within(100, [point(501, 80)], [point(500, 81)]) == [point(500, 81)]
}

test "an encode that's both larger and worse than a tested setting is passed over" {
  (outclassed, fresh) = (point(4_750, 90), point(4_700, 90.5))
  expect ladder_within(1, [outclassed], [fresh]) == [fresh]

  // The setting that outclasses it needn't be in the ladder.
  expect ladder_within(1, [outclassed], [fresh, point(5_700, 91)]) == [point(5_700, 91)]
}

test "an encode isn't kept if a better one fits a speed that the version is best for" {
  (worse, fresh) = (point(4_000, 89.5), point(4_700, 90.5))
  better = each(point(4_750, 90), point(6_000, 89.51))
  expect ladder_within(1, [better, worse], [fresh]) == [fresh]

  // One that's only as good, or that's too large for 6,000 kbps, doesn't stand in the way.
  other = each(point(4_750, 89.5), point(6_001, 90))
  expect ladder_within(1, [other, worse], [fresh]) == [worse]
}

test "an encode that's only larger, or only worse, than a tested setting is kept" {
  paid = point(4_750, 90, small)
  expect ladder_within(1, [paid], [point(4_750, 91)]) == [paid]
  expect ladder_within(1, [paid], [point(4_000, 90), point(5_700, 91)]) == [paid]
}

test "an encode has to be better than the next version down as first picked, or be that version" {
  (low, high) = (point(1_900, 85), point(5_700, 90))
  expect ladder_within(5, [low], [high]) == [low]
  expect ladder_within(5, [point(3_000, 85.01)], [low, high]) == [low, point(3_000, 85.01)]
  expect ladder_within(5, [point(3_000, 85)], [low, high]) == [low, high]

  // It takes the lower version's place, which doesn't open the way to the higher one's.
  expect ladder_within(100, [point(1_000, 84)], [low, high]) == [point(1_000, 84), high]
}

test "of several encodes the best is kept, then the smallest, then the one ordered first" {
  fresh = [point(5_700, 91)]
  expect ladder_within(5, [point(3_000, 89), point(4_000, 90)], fresh) == [point(4_000, 90)]
  expect ladder_within(5, [point(4_500, 90), point(4_000, 90)], fresh) == [point(4_000, 90)]

  twins = [point(4_000, 90, large), point(4_000, 90, small)]
  expect ladder_within(5, twins, fresh) == [twins[0]]
  expect ladder_within(5, twins.reversed(), fresh) == [twins[1]]
}

test "a bridge gives way too, even if that opens a jump" {
  (low, bridge, high) = (point(500, 50), point(900, 60), point(2_000, 70))
  expect ladder_within(1, [low, point(800, 59), high], [bridge]) == [low, point(800, 59), high]
  expect ladder_within(10, [low, high], [bridge]) == [low, high]
}

test "a bridge is dropped if its jump has closed, unless it's paid for or a connection's best" {
  (low, bridge, kept, fresh) =
    (point(500, 80), point(3_000, 85), point(5_500, 90), point(5_700, 91))
  expect ladder_within(0, [low, kept], [bridge, fresh]) == [low, bridge, fresh]
  expect ladder_within(1, [low, kept], [bridge, fresh]) == [low, kept]
  expect ladder_within(1, [low, bridge, kept], [fresh]) == [low, bridge, kept]
  expect ladder_within(1, [low, kept], [point(2_000, 85), fresh]) == [low, point(2_000, 85), kept]
}

test "bridges are dropped from the slow end, each by the neighbors that it has by then" {
  versions = [point(2_000, 70), point(2_500, 74), point(3_000, 78), point(5_000, 82)]
  expect without_spare_bridges(film(), Set(), versions) == [versions[0], versions[2], versions[3]]
}

fn best_speeds(brief: Brief, versions: [Point], version: Point) -> List<Kbps> {
  brief.connections_kbps.filter(speed => {
    versions.last_where(it => it.bytes <= speed * 1_000) == version
  })
}

// A plain model of the conditions for keeping an encode and dropping a bridge, as NOTES.md
// gives them. It shares only the first pick with the code.
fn modeled_ladder(brief: Brief, tested: [Point], paid: [Point]) -> List<Point> {
  picked = ladder.pick(brief, tested)
  var versions = List<Point>()
  for at, version in picked {
    speeds = best_speeds(brief, picked, version)
    var best: Point? = none
    for other in tested {
      if paid.has(version) or not paid.has(other) { continue }
      if other.quality >= version.quality { continue }
      if other.quality + brief.keep_within < version.quality { continue }
      if speeds.any(speed => other.bytes > speed * 1_000) { continue }
      if at > 0 and other != picked[at - 1] and other.quality <= picked[at - 1].quality { continue }
      if tested.any(it => other.bytes > it.bytes and other.quality < it.quality) { continue }
      better = paid.filter(it => it.quality > other.quality)
      if better.any(it => speeds.any(speed => it.bytes <= speed * 1_000)) { continue }
      if best is some(it) and (other.quality, it.bytes) <= (it.quality, other.bytes) { continue }
      best = other
    }

    versions.push_unique(best else version)
  }

  var at = 1
  while at < versions.size - 1 {
    is_close = versions[at + 1].quality - versions[at - 1].quality <= brief.max_quality_jump
    is_idle = best_speeds(brief, versions, versions[at]).is_empty()
    if is_close and is_idle and not paid.has(versions[at]) {
      _ = versions.remove(at)
    } else {
      at += 1
    }
  }

  versions
}

// Larger settings tend to be better, so that most are worth keeping, and many tie.
type Noise = Int where 0 <= it <= 3
data Tried { size: Notch, noise: Noise, is_paid: Bool }

// Returns the tested points, and those of them that have an encode.
fn points_of(settings: [Tried]) -> (List<Point>, List<Point>) {
  var tested = List<Point>(), paid = List<Point>()
  for at, tried in settings {
    delivered = point(tried.size * 250, Quality.units((tried.size + tried.noise) * 400))
    tested.push(Point { ..delivered, setting: Setting { picture: small, kbps: at + 1 } })
    if tried.is_paid { paid.push(tested[at]) }
  }

  (tested, paid)
}

const limits: List<Quality> = [0, 3.99, 4, 8, 12, 100]

test "the ladder agrees with a plain model, and needs no more encodes than the first pick" (
  settings: List<Tried>,
  max_quality_jump: Notch,
) {
  (tested, paid) = points_of(settings)
  for keep_within in limits {
    brief = Brief { ..film(), keep_within, max_quality_jump: Quality.units(max_quality_jump * 200) }
    picked = ladder.pick(brief, tested)
    versions = saved_ladder(brief, tested, Set.of(paid.map(it => it.setting)))
    expect versions == modeled_ladder(brief, tested, paid)
    expect versions.all(it => paid.has(it) or picked.has(it))
    if keep_within == 0 { expect versions == picked }
  }
}

test "each version that has to be encoded is some connection's best, or bridges a jump" (
  settings: [Tried; 12],
  max_quality_jump: Notch,
) {
  (tested, paid) = points_of(settings)
  for keep_within in limits {
    brief = Brief { ..film(), keep_within, max_quality_jump: Quality.units(max_quality_jump * 200) }
    versions = saved_ladder(brief, tested, Set.of(paid.map(it => it.setting)))
    for at, version in versions {
      if paid.has(version) or not best_speeds(brief, versions, version).is_empty() { continue }
      expect versions[at + 1].quality - versions[at - 1].quality > brief.max_quality_jump
    }
  }
}
