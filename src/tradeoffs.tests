import ./samples { Notch, film, grid_points, large, medium, point, small }

const asked = Setting { picture: medium, kbps: 900 }
const short_scene = Report { bytes: 300_000, quality: 60 }
const long_scene = Report { bytes: 700_001, quality: 80.01 }

test "bytes are added up, and scores are weighted by their scenes' lengths" {
  expect measure(film(), asked, [some(short_scene), some(long_scene)])
    == Point { setting: asked, bytes: 1_000_001, quality: 75 }
}

test "a setting that lacks any scene isn't measured" {
  expect measure(film(), asked, [some(short_scene), none]) is none
  expect measure(film(), asked, [none, some(long_scene)]) is none
}

test "one byte too many doesn't fit a connection" {
  expect film().fits(1_000_000, 1_000) and film().kbps_of(1_000_000) == 1_000
  expect not film().fits(1_000_001, 1_000) and film().kbps_of(1_000_001) == 1_001
}

test "the frontier drops what is larger and no better, or as large and worse" {
  points = [point(900, 70), point(400, 50), point(700, 49), point(400, 55), point(950, 70)]
  expect frontier(points) == [point(400, 55), point(900, 70)]
}

test "of two settings that tie, the earlier is kept" {
  expect frontier([point(400, 50, large), point(400, 50, small)]) == [point(400, 50, large)]
}

test "the frontier is the points that nothing beats" (notches: List<(Notch, Notch)>) {
  points = grid_points(notches)
  var unbeaten =
    points.filter(it => not points.any(other => other.beats(it))).sorted_by(it => it.bytes)
  unbeaten.dedup()
  expect frontier(points) == unbeaten
}
