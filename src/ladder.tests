import ./brief { Quality }
import ./samples { Notch, film, grid_points, point }

// The film's connections are 500, 2,000 and 6,000 kbps. Its target is 95, and it allows jumps
// of 10.

test "each connection gets the best that fits it, and nothing else is picked" {
  wanted = [point(500, 80), point(1_900, 88), point(5_500, 95)]
  others = [point(300, 60), point(900, 84), point(2_000, 87), point(2_001, 90), point(7_000, 99)]
  expect pick(film(), others[..] + wanted) == wanted
  expect gaps(film(), wanted).is_empty()
}

test "an easy title stops at the smallest version that meets the target" {
  tested = [point(450, 90), point(800, 95), point(1_900, 98), point(5_700, 99)]
  expect pick(film(), tested) == [point(450, 90), point(800, 95)]
}

test "a wide jump is bridged by as few versions as will do" {
  tested = [point(500, 50), point(700, 55), point(900, 60), point(1_200, 65), point(2_000, 70)]
  expect pick(film(), tested) == [point(500, 50), point(900, 60), point(2_000, 70)]
}

test "settings of nearly one size don't bridge a jump, or hide it" {
  tested = [point(480, 44), point(1_880, 47), point(1_910, 55), point(1_920, 64)]
  expect pick(film(), tested) == [tested[0], tested[3]]
  expect gaps(film(), pick(film(), tested)).has(:jump(tested[0], tested[3]))
}

test "of two settings of nearly one size, the one that closes the jump is picked" {
  tested = [point(500, 60), point(1_400, 69), point(1_500, 71), point(2_000, 78)]
  expect pick(film(), tested) == [tested[0], tested[1], tested[3]]
}

test "two of nearly one size are both picked if a connection can only play the smaller" {
  expect pick(film(), [point(500, 90), point(501, 95)]) == [point(500, 90), point(501, 95)]
}

test "each kind of gap is named" {
  ladder = [point(501, 60), point(2_000, 70), point(6_000, 80.01)]
  expect gaps(film(), ladder)
    == [:unserved(500), :jump(ladder[1], ladder[2]), :below_target(ladder[2])]
}

test "when nothing can be played, every connection is unserved" {
  expect pick(film(), []).is_empty() and pick(film(), [point(6_001, 99)]).is_empty()
  expect gaps(film(), []) == [:unserved(500), :unserved(2_000), :unserved(6_000)]
}

test "a jump has no tradeoff inside it that saves a tenth" (notches: List<(Notch, Notch)>) {
  tested = grid_points(notches)
  for gap in gaps(film(), pick(film(), tested)) {
    :jump(lower, upper) = gap else continue
    expect not frontier(tested).any(it => lower.bytes < it.bytes <= upper.bytes * 9 / 10)
  }
}

test "each version is some connection's best, or bridges a jump" (notches: List<(Notch, Notch)>) {
  ladder = pick(film(), grid_points(notches))
  for at, version in ladder {
    if film().connections_kbps.any(it => best_for(film(), ladder, it) == version) { continue }
    expect ladder[at + 1].quality - ladder[at - 1].quality > 10
  }
}

// How much larger, in percent, and how much better a tradeoff is than the one before.
type Growth = Int where 1 <= it <= 25
type Gain = Int where 1 <= it <= 8
type Steps = List<(Growth, Gain)> where it.size <= 9

fn close_points(steps: Steps) -> List<Point> {
  var points: List<Point> = [point(500, 20)]
  var kbps = 500, quality = 20
  for (growth, gain) in steps {
    kbps += kbps * growth / 100
    quality += gain
    points.push(point(kbps, Quality.units(quality * 100)))
  }

  points
}

fn has_jump(ladder: [Point]) -> Bool {
  any at in 1..ladder.size { ladder[at].quality - ladder[at - 1].quality > 10 }
}

// Tries every choice of bridges, and returns the fewest versions that leave no jump.
fn fewest_without_a_jump(tradeoffs: [Point]) -> Int? {
  needed =
    [500, 2_000, 6_000].filter_map(kbps => tradeoffs.last_where(it => it.bytes <= kbps * 1_000))

  var ladders: List<List<Point>> = [[]]
  for tradeoff in tradeoffs {
    with_it = ladders.map(ladder => ladder + [tradeoff])
    ladders = if needed.has(tradeoff) { with_it } else { ladders + with_it }
  }

  allowed = ladders.filter(ladder => every at in 1..ladder.size {
    needed.has(ladder[at - 1]) or ladder[at - 1].bytes * 10 <= ladder[at].bytes * 9
  })

  allowed.filter(ladder => not has_jump(ladder)).map(ladder => ladder.size).min()
}

test "no other choice of bridges closes the jumps, or does it with fewer versions" (steps: Steps) {
  tradeoffs = close_points(steps)
  ladder = pick(film(), tradeoffs)
  expect fewest_without_a_jump(tradeoffs) == if has_jump(ladder) { none } else { some(ladder.size) }
}

test "among close settings too, a jump has none inside it that saves a tenth" (steps: Steps) {
  tradeoffs = close_points(steps)
  for gap in gaps(film(), pick(film(), tradeoffs)) {
    :jump(lower, upper) = gap else continue
    expect not tradeoffs.any(it => lower.bytes < it.bytes <= upper.bytes * 9 / 10)
  }
}
