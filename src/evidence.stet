// The evidence for a ladder: every setting that was ordered, its reports, and what became of it.
import json { Json }
import ./brief { Score }
import ./search { Candidate, Search }
import ./tradeoffs { Point, Report, Setting, frontier, measure }
import ./views { PointView }

type Verdict =
  | waiting    // Some scene hasn't reported.
  | abandoned  // Some scene couldn't be encoded.
  | beaten     // Another setting is as small and as good, and is ahead in one of the two.
  | unbeaten
  | chosen

data Finding {
  setting: Setting,
  round: Int,
  verdict: Verdict,
  sample_bytes: Int? = none,
  measured_kbps: Int? = none,
  quality: Score? = none,
  beaten_by: PointView? = none,
  scenes: List<Report?>,  // in the brief's order
}

pub data Evidence is Json { frontier: List<PointView>, settings: List<Finding> }

pub fn Evidence.of(search: Search) -> Evidence {
  best = frontier(search.tested())
  Evidence {
    frontier: best.map(point => PointView.of(search.brief, point)),
    settings: search.candidates.map(candidate => finding(search, best, candidate)),
  }
}

fn finding(search: Search, best: [Point], candidate: Candidate) -> Finding {
  brief = search.brief
  ordered = Finding {
    setting: candidate.setting,
    round: candidate.round,
    verdict: if candidate.is_abandoned { :abandoned } else { :waiting },
    scenes: candidate.reports,
  }

  point = measure(brief, candidate.setting, candidate.reports) else return ordered
  better = best.last_where(other => other.beats(point))
  is_chosen = search.decision is some(decision) and decision.ladder.has(point)
  Finding {
    ..ordered,
    verdict: if is_chosen { :chosen } else if better is none { :unbeaten } else { :beaten },
    sample_bytes: point.bytes,
    measured_kbps: brief.kbps_of(point.bytes),
    quality: point.quality,
    beaten_by: better.map(other => PointView.of(brief, other)),
  }
}
