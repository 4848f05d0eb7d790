// Turns workers' reports into points that can be compared, and traces the best tradeoffs among
// them.
import json { Json }
import ./brief { Brief, Kbps, Picture, Quality, Score }

// What an encoder is asked for. The data rate that it delivers may be another.
pub data Setting is Json { picture: Picture, kbps: Kbps }

pub type ByteCount = Int where 1 <= it <= 100_000_000_000_000

// What a worker found for one scene at one setting.
pub data Report { bytes: ByteCount, quality: Quality }

// A tested setting, with its size and its quality over all the sample scenes.
pub data Point { setting: Setting, bytes: Size, quality: Quality }

// `reports` has a place for each of the brief's scenes. Returns none unless they're all filled.
pub fn measure(brief: Brief, setting: Setting, reports: [Report?]) -> Point? {
  require reports.size == brief.scenes.size
  claim never panics
  claim (result is not none) == every report in reports { report is not none }
  claim if result is some(point) {
    point.setting == setting
      and point.bytes == total_bytes(reports, reports.size)
      and point.quality.units == weighted_scores(brief, reports, reports.size) / brief.sample_ms()
  }

  var bytes = 0, weighted = 0
  for at, scene in brief.scenes {
    report = try reports[at]
    bytes += report.bytes
    weighted += report.quality.units * scene.duration_ms
  }

  Point { setting, bytes, quality: Score.units(weighted / brief.sample_ms()) }
}

spec fn total_bytes(reports: [Report?], count: Int) -> Int {
  range_list(0, count)
    .sum(at => if reports.get(at) is some(some(report)) { report.bytes } else { 0 })
}

spec fn weighted_scores(brief: Brief, reports: [Report?], count: Int) -> Int {
  range_list(0, count).sum(at => match (reports.get(at), brief.scenes.get(at)) {
    (some(some(report)), some(scene)) => report.quality.units * scene.duration_ms
    else => 0
  })
}

// Whether this is at least as small and as good as the other, and is ahead in one of the two.
pub fn Point.beats(self, other: Point) -> Bool {
  (@bytes <= other.bytes and @quality > other.quality)
    or (@bytes < other.bytes and @quality >= other.quality)
}

// Whether each point is both larger and better than those before it.
pub spec fn is_rising(points: [Point]) -> Bool {
  every j in 0..points.size {
    every i in 0..j {
      points[i].bytes < points[j].bytes and points[i].quality < points[j].quality
    }
  }
}

spec fn has_match_for(points: [Point], other: Point) -> Bool {
  any point in points {
    point.bytes <= other.bytes and point.quality >= other.quality
  }
}

// Returns the points that no other beats, smallest first. Of two that tie, the earlier is kept.
pub fn frontier(points: [Point]) -> List<Point> {
  claim every kept in result { points.has(kept) }
  claim is_rising(result)
  claim every point in points { has_match_for(result, point) }

  claim every kept in result {
    every point in points { not point.beats(kept) }
  }

  by_size = points.sorted_by(point => point.bytes)
  var best = List<Point>()
  for at, point in by_size {
    invariant is_rising(best)
    invariant every kept in best { by_size[..at].has(kept) }
    invariant every i in 0..at { has_match_for(best, by_size[i]) }

    if best.last() is some(last) {
      if point.quality <= last.quality { continue }
      if point.bytes == last.bytes { _ = best.pop() }
    }

    best.push(point)
  }

  best
}
