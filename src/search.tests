import ./brief { Picture, Quality }
import ./samples { Footage, Notch, film, large, small }

// Runs a search to its end. `encode` returns none for a scene that can't be encoded.
fn finished(brief: Brief, encode: fn(Setting, Int) -> Report?) -> Search {
  carried_on(Search(brief), encode)
}

fn carried_on(take search: Search, encode: fn(Setting, Int) -> Report?) -> Search {
  var next = 0
  search.advance()
  while search.decision is none {
    for scene in 0..search.brief.scenes.size {
      report = encode(search.candidates[next].setting, scene) else {
        search.abandon(next)
        break
      }

      search.record(next, scene, report)
    }

    search.advance()
    next += 1
  }

  search
}

fn searched(brief: Brief, footage: Footage) -> Search {
  finished(brief, (setting, scene) => footage.encode(setting, brief.scenes[scene]))
}

test "a cartoon gets fewer and smaller versions than a football match" {
  cartoon = searched(film(), :cartoon).versions()
  football = searched(film(), :football).versions()
  expect cartoon.size < football.size
  expect cartoon.last() is some(top) and top.quality >= 95 and top.setting.kbps < 700
  expect football.last() is some(top) and top.setting.kbps > 5_000
  expect cartoon[0].setting.picture == large and football[0].setting.picture == small
}

test "with enough budget, each connection is within 2 points of an exhaustive search" {
  footage = each(Footage.all)
  search = searched(film(), footage)
  expect search.decision?.stop_reason == :nothing_left_to_try
  expect ladder.gaps(film(), search.versions()).all(gap => gap is :below_target(_))
  for picture in film().pictures {
    for kbps in 50..=6_000 by 50 {
      setting = Setting { picture, kbps }
      reports = film().scenes.map(scene => some(footage.encode(setting, scene)))
      other = measure(film(), setting, reports) else panic("every scene has reported")
      for connection in film().connections_kbps.filter(it => film().fits(other.bytes, it)) {
        expect ladder.best_for(film(), search.versions(), connection) is some(version)
          and version.quality + 2 >= min(other.quality, 95)
      }
    }
  }
}

test "jumps are closed even if the encoder never spends more than 1,500 kbps" {
  brief = Brief { ..film(), pictures: [large], connections_kbps: [500, 6_000] }
  search = finished(brief, (setting, scene) => {
    spent = Setting { ..setting, kbps: min(setting.kbps, 1_500) }
    Footage.football.encode(spent, brief.scenes[scene])
  })

  expect ladder.gaps(brief, search.versions()).all(gap => gap is :below_target(_))
}

test "a smaller version that meets the target is found even if the encoder never spends much" {
  brief = Brief { ..film(), pictures: [large], target_quality: 40 }
  search = finished(brief, (setting, scene) => {
    spent = Setting { ..setting, kbps: min(setting.kbps, 200) }
    Footage.cartoon.encode(spent, brief.scenes[scene])
  })

  // 100 kbps is enough for 40.
  expect search.versions() is [only] and only.quality >= 40 and only.setting.kbps <= 115
}

test "a slow connection is served even if every encode has a fixed overhead" {
  overhead_kbps = each(90..=130)
  brief = Brief { ..film(), pictures: [small], connections_kbps: [150, 3_000] }
  search = finished(brief, (setting, scene) => {
    spent = Setting { ..setting, kbps: setting.kbps + overhead_kbps }
    Footage.football.encode(spent, brief.scenes[scene])
  })

  expect ladder.best_for(brief, search.versions(), 150) is not none
}

test "a slow connection is served even if its first setting was abandoned" {
  brief = Brief { ..film(), pictures: [small] }
  search = finished(brief, (setting, scene) => {
    if setting.kbps == 475 { none } else { Footage.football.encode(setting, brief.scenes[scene]) }
  })

  expect ladder.best_for(brief, search.versions(), 500) is not none
}

test "the target is met even if the fastest connection's setting was abandoned" {
  brief = Brief { ..film(), pictures: [large], connections_kbps: [300, 6_000] }
  search = finished(brief, (setting, scene) => {
    if setting.kbps > 5_000 { none } else { Footage.cartoon.encode(setting, brief.scenes[scene]) }
  })

  expect ladder.gaps(brief, search.versions()).is_empty()
}

test "whichever one setting is abandoned, the search still closes the gaps" {
  footage = each(Footage.all)
  brief = Brief { ..film(), pictures: film().pictures[each(0..3)..] }
  unhindered = searched(brief, footage)
  lost = unhindered.candidates[each(0..unhindered.candidates.size)].setting
  search = finished(brief, (setting, scene) => {
    if setting == lost { none } else { footage.encode(setting, brief.scenes[scene]) }
  })

  expect ladder.gaps(brief, search.versions()).all(gap => gap is :below_target(_))
  expect search.versions().last() is some(top)
    and unhindered.versions().last() is some(best)
    and top.quality + 2 >= min(best.quality, 95)
}

test "a budget is spent on whole settings, and the gaps that it leaves are named" {
  brief = Brief { ..film(), trial_budget: 5 }
  search = searched(brief, :football)
  expect search.trials_ordered() == 4 and search.decision?.stop_reason == :budget_spent
  [low, high] = search.versions() else panic("both settings are chosen")
  expect ladder.gaps(brief, search.versions()) == [:jump(low, high), :below_target(high)]
}

test "a setting that shines on one scene and never finishes the other isn't chosen" {
  search = finished(film(), (setting, scene) => {
    if setting.picture != large {
      return Footage.football.encode(setting, film().scenes[scene])
    }

    if scene == 0 { Report { bytes: 1, quality: 100 } } else { none }
  })

  expect not search.versions().is_empty()
  expect search.versions().all(version => version.setting.picture != large)
}

test "a round's last report is awaited before anything more is planned" {
  var search = Search(film())
  search.advance()
  for trial in 0..6 {
    expect search.candidates.size == 3 and search.tested().size == trial / 2
    search.record(trial / 2, trial % 2, Report { bytes: 1_000, quality: 50 })
    search.advance()
  }

  expect search.candidates.size > 3
}

type Percent = Int where 50 <= it <= 200
type Floor = Int where 1 <= it <= 600
type Ceiling = Int where 600 <= it <= 6_000

// How an encoder misses its rate at one picture size: by a share, and within limits in kbps.
data Habit { percent: Percent, floor: Floor, ceiling: Ceiling }

// `habits` has one for each of the film's picture sizes.
data Encoder { footage: Footage, habits: [Habit; 3] }

fn Encoder.encode(self, setting: Setting, scene: Int) -> Report {
  habit = @habits[film().pictures.find(setting.picture) else panic("it's one of the film's")]
  kbps = (setting.kbps * habit.percent / 100).clamp(habit.floor, habit.ceiling)
  @footage.encode(Setting { ..setting, kbps }, film().scenes[scene])
}

fn Encoder.point(self, setting: Setting) -> Point {
  reports = [0, 1].map(scene => some(@encode(setting, scene)))
  measure(film(), setting, reports) else panic("every scene has reported")
}

test "however an encoder misses its rate, no jump is left that a lower rate would narrow" (
  encoder: Encoder,
) {
  search = finished(film(), (setting, scene) => encoder.encode(setting, scene))
  expect search.decision?.stop_reason == :nothing_left_to_try
  gaps = ladder.gaps(film(), search.versions())
  for kbps in 10..=6_000 by 10 {
    expect not gaps.any(gap => {
      :jump(lower, upper) = gap else return false
      other = encoder.point(Setting { ..upper.setting, kbps })
      other.bytes * 4 <= upper.bytes * 3 and other.quality > lower.quality
    })
  }
}

// Returns a candidate's bytes and its weighted score with no rounding, if every scene has reported.
fn exact_totals(brief: Brief, candidate: Candidate) -> (Int, Int)? {
  reports = candidate.reports.filter_map(report => report)
  if reports.size < brief.scenes.size { return none }
  scores = List.filled_by(reports.size, i => reports[i].quality.units * brief.scenes[i].duration_ms)
  (reports.sum(report => report.bytes), scores.sum())
}

test "whatever workers report, the rules hold" (brief: Brief, first: Report, rest: List<Report?>) {
  answers = [some(first)] + rest
  var calls = 0
  search = finished(brief, (_, _) => {
    calls += 1
    answers[calls % answers.size]
  })

  expect calls <= brief.trial_budget
  expect Set.of(search.candidates.map(it => it.setting)).size == search.candidates.size
  all_totals = search.candidates.filter_map(it => exact_totals(brief, it))
  for version in search.versions() {
    expect search.candidates.first_where(it => it.setting == version.setting) is some(chosen)
      and exact_totals(brief, chosen) is some((bytes, score))
      and not all_totals.any(other => bytes > other.0 and score < other.1)
  }
}

fn revised_for(original: Search, changes: Changes, footage: Footage) -> Search {
  carried_on(original.revised("original", changes), (setting, scene) => {
    footage.encode(setting, film().scenes[scene])
  })
}

fn settings_of(candidates: [Candidate]) -> List<Setting> { candidates.map(it => it.setting) }

// How a picture size does in steps: it scores `low` under some rate, and `high` from there on. It
// spends no more than its ceiling, so that higher rates often tie with lower ones.
data Plateau { low: Notch, high: Notch, high_from: Notch, ceiling: Notch }

fn on_plateaus(plateaus: [Plateau; 3], setting: Setting, scene: Int) -> Report {
  plateau = plateaus[film().pictures.find(setting.picture) else panic("it's one of the film's")]
  notch = if setting.kbps < plateau.high_from * 300 { plateau.low } else { plateau.high }
  Report {
    bytes: min(setting.kbps, plateau.ceiling * 100) * film().scenes[scene].duration_ms / 8,
    quality: Quality.units(notch * 500),
  }
}

// Returns each speed that a search has left under the target, with its version's setting.
fn left_under_target(search: Search) -> List<(Int, Setting)> {
  search.brief.connections_kbps.filter_map(speed => {
    version = try search.versions().last_where(it => it.bytes <= speed * 1_000)
    if version.quality < 95 { (speed, version.setting) } else { none }
  })
}

type Speed = Int where 100 <= it <= 8_000

test "no connection is left under the target until a larger picture has been tried for it" (
  plateaus: [Plateau; 3],
  speed: Speed,
) {
  brief = Brief { ..film(), trial_budget: 1_000 }
  original = finished(brief, (setting, scene) => on_plateaus(plateaus, setting, scene))
  changes = Changes { trial_budget: 1_000, connections_kbps: [speed, 9_000] }
  revision = carried_on(original.revised("original", changes), (setting, scene) => {
    on_plateaus(plateaus, setting, scene)
  })

  for search in [original, revision] {
    expect search.decision?.stop_reason == :nothing_left_to_try
    for (connection, version) in left_under_target(search) {
      at = film().pictures.find(version.picture) else panic("it's one of the film's")
      larger = film().pictures.get(at + 1) else continue
      expect settings_of(search.all_candidates())
        .any(it => it.picture == larger and connection * 9 / 10 <= it.kbps <= connection)
    }
  }
}

type SmallerSizes = Int where 0 <= it <= 2

// `is_lost` says which settings can't be encoded, in the order that they're asked for.
test "no connection is left under the target while an abandoned setting might help it" (
  encoder: Encoder,
  is_lost: [Bool; 12],
  left_out: SmallerSizes,
  max_quality_jump: Quality,
) {
  pictures = film().pictures[left_out..]
  brief = Brief { ..film(), pictures, trial_budget: 1_000, max_quality_jump }
  var asked = 0
  search = finished(brief, (setting, scene) => {
    if scene == 0 { asked += 1 }
    if is_lost.get(asked - 1) == true { none } else { encoder.encode(setting, scene) }
  })

  if search.decision?.stop_reason == :budget_spent { return }
  for (connection, version) in left_under_target(search) {
    for lost in settings_of(search.candidates.filter(it => it.is_abandoned)) {
      again = Setting { ..lost, kbps: lost.kbps - lost.kbps / 10 }
      if version.kbps < again.kbps <= connection {
        expect settings_of(search.candidates).has(again)
      }
    }
  }
}

test "a revision with a larger budget pays only for the trials that a fresh title would add" {
  footage = each(Footage.all)
  fresh = searched(film(), footage)

  // It stops at the end of a round, so that the revision plans from what the fresh title knew.
  rounds = each(1..=3)
  paid = fresh.candidates.count(it => it.round <= rounds)
  original = searched(Brief { ..film(), trial_budget: paid * 2 }, footage)
  revision = revised_for(original, Changes { trial_budget: 200 }, footage)
  expect settings_of(revision.candidates) == settings_of(fresh.candidates[paid..])
  expect revision.decision == fresh.decision
}

test "a revision that can afford or finds nothing to try is decided at once" {
  for (first_budget, budget, reason) in [
    (6, 0, StopReason.budget_spent),
    (6, 1, :budget_spent),
    (200, 200, :nothing_left_to_try),
  ] {
    original = searched(Brief { ..film(), trial_budget: first_budget }, :football)
    var revision = original.revised("original", Changes { trial_budget: budget })
    revision.advance()
    expect revision.trials_ordered() == 0 and revision.decision?.stop_reason == reason
    expect revision.versions() == original.versions()
  }
}

test "an inherited setting wins a tie" {
  report = Report { bytes: 1_000, quality: 50 }
  brief = Brief { ..film(), connections_kbps: [2_000], trial_budget: 2 }
  original = finished(brief, (_, _) => report)
  changes = Changes { trial_budget: 2, connections_kbps: [500] }
  revision = carried_on(original.revised("original", changes), (_, _) => report)
  expect revision.tested().size == 2 and revision.versions() == original.versions()
}

test "a setting that was abandoned after one scene isn't inherited, and is ordered again" {
  original = finished(Brief { ..film(), trial_budget: 4 }, (setting, scene) => {
    if setting.kbps == 475 and scene == 1 { none } else { Report { bytes: 1_000, quality: 50 } }
  })

  revision = revised_for(original, Changes { trial_budget: 2 }, :football)
  expect settings_of(revision.inherited) == [original.candidates[1].setting]
  expect settings_of(revision.candidates) == [original.candidates[0].setting]
}

test "a revision may add picture sizes, and can't drop one or change its shape" {
  original = Search(Brief { ..film(), pictures: [small, large] })
  wider = original.revised("original", Changes { trial_budget: 0, pictures: film().pictures })
  expect wider.brief == Brief { ..film(), trial_budget: 0 }

  turned = Picture { width: small.height, height: small.width }
  for pictures in [List<Picture>() + [small], List<Picture>() + [turned, large]] {
    expect original.revised("original", Changes {
      trial_budget: 0,
      pictures,
    }) fails :drops_a_picture
  }
}

test "a revision's budget and its inherited reports can't pass 10,000 together" {
  reports = List<Report?>.filled(2, Report { bytes: 1_000, quality: 50 })
  settings = List.filled_by(3_000, at => Setting { picture: small, kbps: at + 1 })
  original = Search {
    brief: film(),
    inherited: settings[1..].map(setting => Candidate { setting, round: 0, reports }),
    candidates: [Candidate { setting: settings[0], round: 1, reports }],
  }

  expect original.revised("original", Changes { trial_budget: 4_000 }).inherited.size == 3_000
  expect original.revised("original", Changes { trial_budget: 4_001 }) fails :too_many_reports
}

test "however an encoder misses its rate, a revision repeats no trial and asks for at most 95%" (
  encoder: Encoder,
  speed: Speed,
) {
  original = finished(film(), (setting, scene) => encoder.encode(setting, scene))
  changes = Changes { trial_budget: 200, connections_kbps: [speed] }
  revision = carried_on(original.revised("original", changes), (setting, scene) => {
    expect not settings_of(original.candidates).has(setting)
    expect setting.kbps <= (speed * 95).ceil_div(100)
    encoder.encode(setting, scene)
  })

  expect revision.tested()[..original.candidates.size] == original.tested()
}

test "keep_within changes no trial, adds no full encode, and costs no connection more than it says" (
  encoder: Encoder,
  speed: Speed,
  keep_within: Quality,
) {
  brief = Brief { ..film(), trial_budget: 10 }
  original = finished(brief, (setting, scene) => encoder.encode(setting, scene))
  encode = Encode { bytes: 1, location: "out.mp4" }
  made = original.versions().map(it => Encoded { setting: it.setting, encode })

  [exact, thrifty] = (List<Quality>() + [0, keep_within]).map(limit => {
    changes = Changes { trial_budget: 200, connections_kbps: [speed, 9_000], keep_within: limit }
    revision = original.revised("original", changes, made)
    carried_on(revision, (setting, scene) => encoder.encode(setting, scene))
  }) else panic("there are two limits")

  expect exact.versions() == ladder.pick(exact.brief, exact.tested())
  expect thrifty.candidates == exact.candidates
  expect thrifty.decision?.stop_reason == exact.decision?.stop_reason
  expect thrifty.commissioned().all(version => exact.commissioned().has(version))
  for connection in exact.brief.connections_kbps {
    best = ladder.best_for(brief, exact.versions(), connection) else continue
    expect ladder.best_for(brief, thrifty.versions(), connection) is some(kept)
      and best.quality - kept.quality <= keep_within
  }
}
