// Which trials are ordered for a connection that the first round didn't satisfy.
import server/scenarios
import ../main { with_server }
import ../samples { large, medium, small }
import ./steps {
  SentBrief, SentScore, do_all_trials, do_trial, fail_next_job, jobs_of, ladder_of, operator,
  path_of, revise, submit, trailer,
}

with scenarios

fn cartoon(budget: Int) -> SentBrief {
  SentBrief {
    ..trailer,
    pictures: [small, large],
    connections_kbps: [500, 4_000],
    trial_budget: budget,
    needs_approval: true,
  }
}

// The small picture gains nothing from a higher rate, and the large one is worse at a low rate.
fn cartoon_encoder(height: Int, kbps: Int) -> (Int, SentScore) {
  if height == 360 { return (250_000, 77) }
  (kbps * 1_000, if kbps < 3_000 { 63 } else { 97 })
}

fn check_cartoon_meets_target(title: Str) {
  shown = operator().get(title)
  expect shown.text_at("status") == "proposed" and not shown.contains("below_target")
  expect ladder_of(shown).map(it => it.1) == ["[500]", "[4000]"]
  for at, (height, quality) in [(360, "77.00"), (1_080, "97.00")] {
    expect shown.int_at("ladder.{at}.setting.picture.height") == height
    expect shown.json_at("ladder.{at}.quality") == quality
  }
}

test "a cartoon's larger picture is tried for its faster connection" {
  with_server(() => {
    title = submit(cartoon(budget: 100))
    _ = do_all_trials(cartoon_encoder)
    check_cartoon_meets_target(title)
  })
}

test "a revision tries a cartoon's larger picture for its faster connection" {
  with_server(() => {
    original = submit(cartoon(budget: each(2, 3)))
    _ = do_all_trials(cartoon_encoder)
    shown = operator().get(original)
    expect shown.text_at("status") == "proposed" and ladder_of(shown) == [(475, "[500,4000]")]
    expect shown.int_at("ladder.0.setting.picture.height") == 360
    expect shown.json_at("gaps.0.short_by") == "18.00"

    revision = path_of(revise(original, `{"trial_budget":100}`))
    _ = do_all_trials(cartoon_encoder)
    check_cartoon_meets_target(revision)
  })
}

test "a middle connection's abandoned setting is ordered again at a tenth less" {
  with_server(() => {
    title = submit(SentBrief {
      ..trailer,
      connections_kbps: [500, 2_000, 5_000],
      trial_budget: 50,
      max_quality_jump: 30,
      needs_approval: true,
    })

    do_trial(475, 475_000, 60)
    do_trial(4_750, 4_750_000, 90)
    fail_next_job()
    expect jobs_of(title)[2..] == ["3 trial 1900", "4 trial 1710"]
    do_trial(1_710, 1_710_000, 77)

    shown = operator().get(title)
    expect shown.text_at("status") == "proposed" and shown.int_at("trials.ordered") == 4
    expect ladder_of(shown) == [(475, "[500]"), (1_710, "[2000]"), (4_750, "[5000]")]
    expect shown.int_at("gaps.size") == 1 and shown.json_at("gaps.0.short_by") == "5.00"
  })
}

test "a connection that nothing fits is tried at half the rate, down to 1 kbps" {
  with_server(() => {
    title = submit(SentBrief { ..trailer, trial_budget: 20 })
    trials = do_all_trials((_, _) => (600_000, 80))
    expect trials.map(((_, kbps)) => kbps) == [475, 377, 189, 95, 48, 24, 12, 6, 3, 2, 1]

    shown = operator().get(title)
    expect shown.text_at("status") == "failed" and ladder_of(shown).is_empty()
    expect shown.text_at("trials.stop_reason") == "nothing_left_to_try"
    expect shown.json_at("gaps") == `[{"kind":"unserved_connection","connection_kbps":500}]`
  })
}

test "a search looks only one picture size up from a connection's version" {
  with_server(() => {
    title = submit(SentBrief {
      ..trailer,
      pictures: [small, medium, large],
      connections_kbps: [500, 1_500],
      trial_budget: 100,
      needs_approval: true,
    })

    trials = do_all_trials((height, kbps) => if height == 360 {
      (250_000, 77)
    } else {
      (kbps * 1_000, 70)
    })

    expect trials == [(360, 475), (360, 1_425), (720, 475), (720, 1_425)]

    shown = operator().get(title)
    expect shown.text_at("status") == "proposed" and ladder_of(shown) == [(475, "[500,1500]")]
    expect shown.text_at("trials.stop_reason") == "nothing_left_to_try"
    expect shown.int_at("ladder.0.setting.picture.height") == 360
    expect shown.int_at("gaps.size") == 1 and shown.json_at("gaps.0.short_by") == "18.00"
  })
}
