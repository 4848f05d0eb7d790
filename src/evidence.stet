// The evidence for a ladder: each setting that was inherited or ordered, its reports, and what
// became of it.
import json { Json }
import ./brief { Score }
import ./search { Candidate, Search }
import ./tradeoffs { Point, Report, Setting, frontier, measure }
import ./views { PointView }

type Verdict =
  | waiting    // Some scene hasn't reported.
  | abandoned  // Some scene couldn't be encoded.
  | beaten     // Another setting is as small and as good, and is ahead in one of the two.
  | unbeaten
  | chosen

data Finding {
  setting: Setting,
  round: Int,
  inherited: Bool,
  verdict: Verdict,
  sample_bytes: Int? = none,
  measured_kbps: Int? = none,
  quality: Score? = none,
  beaten_by: PointView? = none,
  scenes: List<Report?>,  // in the brief's order
}

pub data Evidence is Json { frontier: List<PointView>, settings: List<Finding> }

pub fn Evidence.of(search: Search) -> Evidence {
  claim result.settings.size == search.all_candidates().size
  claim every at, candidate in search.all_candidates() {
    is_true_finding(search, search.tested(), candidate, result.settings[at])
      and result.settings[at].inherited == (at < search.inherited.size)
  }

  best = frontier(search.tested())
  Evidence {
    frontier: best.map(point => PointView.of(search.brief, point)),
    settings: search.inherited.map(it => finding(search, best, it, inherited: true))
      + search.candidates.map(it => finding(search, best, it, inherited: false)),
  }
}

// It spells out what beats a setting, so that it doesn't share a slip in `Point.beats`.
spec fn is_true_finding(
  search: Search,
  tested: [Point],
  candidate: Candidate,
  shown: Finding,
) -> Bool {
  if shown.setting != candidate.setting or shown.scenes != candidate.reports { return false }
  if candidate.reports.size != search.brief.scenes.size { return false }
  point = measure(search.brief, candidate.setting, candidate.reports) else {
    return shown.quality is none
      and shown.beaten_by is none
      and if candidate.is_abandoned {
        shown.verdict is :abandoned
      } else {
        shown.verdict is :waiting
      }
  }

  is_beaten = any other in tested { is_ahead(other, point) }
  shown.sample_bytes == point.bytes
    and shown.quality == point.quality
    and match shown.verdict {
      :waiting | :abandoned => false
      :chosen => search.versions().has(point)
      :beaten => is_beaten and not search.versions().has(point)
      :unbeaten => not is_beaten and not search.versions().has(point)
    }
    and match shown.beaten_by {
      some(named) => any other in tested {
        is_ahead(other, point) and named.shows(search.brief, other)
      }
      none => not is_beaten
    }
}

spec fn is_ahead(point: Point, other: Point) -> Bool {
  point.bytes <= other.bytes
    and point.quality >= other.quality
    and (point.bytes, point.quality) != (other.bytes, other.quality)
}

fn finding(search: Search, best: [Point], candidate: Candidate, inherited: Bool) -> Finding {
  brief = search.brief
  ordered = Finding {
    setting: candidate.setting,
    round: candidate.round,
    inherited,
    verdict: if candidate.is_abandoned { :abandoned } else { :waiting },
    scenes: candidate.reports,
  }

  point = measure(brief, candidate.setting, candidate.reports) else return ordered
  better = best.last_where(other => other.beats(point))
  is_chosen = search.decision is some(decision) and decision.ladder.has(point)
  Finding {
    ..ordered,
    verdict: if is_chosen { :chosen } else if better is none { :unbeaten } else { :beaten },
    sample_bytes: point.bytes,
    measured_kbps: brief.kbps_of(point.bytes),
    quality: point.quality,
    beaten_by: better.map(other => PointView.of(brief, other)),
  }
}
