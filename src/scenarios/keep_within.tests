// Keeping an inherited encode in place of a version that's barely better.
import server/scenarios
import ../main { with_server }
import ./steps {
  SentBrief, SentScore, Stop, approve, claim_job, do_full_encode, do_trial, everything_about,
  jobs_of, ladder_of, operator, path_of, restart, reused_in, revise, status_of, submit, trailer,
}

with scenarios

// Returns a ready title, whose ladder is 475 at a quality of 84, and 4,750 at 90.
fn paid_title() -> Text {
  title = submit(SentBrief { ..trailer, connections_kbps: [500, 5_000], trial_budget: 2 })
  do_trial(475, 470_000, 84)
  do_trial(4_750, 4_700_000, 90)
  for kbps in [475, 4_750] { do_full_encode(kbps) }
  expect status_of(title) == "ready"
  title
}

const faster_within_1 = `{"trial_budget":1,"connections_kbps":[500,6000],"keep_within":1}`

// Returns a revision of `paid_title` that has found a quality of 91 at 5,700.
fn barely_bettered_title() -> Text {
  title = path_of(revise(paid_title(), faster_within_1))
  do_trial(5_700, 5_600_000, 91)
  title
}

// Returns a revision of `paid_title` whose first pick has a bridge of 87, between 84 and 91.
fn bridged_title(max_quality_jump: Int) -> Text {
  changes = `{"trial_budget":2,"connections_kbps":[500,6000],"keep_within":1,"max_quality_jump":`
    + "{max_quality_jump}}"
  title = path_of(revise(paid_title(), changes))
  do_trial(5_700, 5_100_000, 91)
  do_trial(1_645, 1_600_000, 87)
  title
}

fn verdicts_of(title: Str) -> List<Text> {
  evidence = operator().get("{title}/evidence")
  List.filled_by(evidence.int_at("settings.size"), at => {
    ["setting.kbps", "verdict"].map(it => evidence.text_at("settings.{at}.{it}")).join(" ")
  })
}

test "a revision keeps an encode in place of one that's barely better" {
  with_server(() => {
    title = barely_bettered_title()
    shown = operator().get(title)
    expect shown.text_at("status") == "ready" and claim_job("ann").status() == 204
    expect ladder_of(shown) == [(475, "[500]"), (4_750, "[6000]")]
    expect reused_in(shown) == [475, 4_750] and jobs_of(title) == ["1 trial 5700"]
    expect shown.int_at("gaps.size") == 1 and shown.json_at("gaps.0.short_by") == "5.00"
    expect verdicts_of(title) == ["475 chosen", "4750 chosen", "5700 unbeaten"]

    before = everything_about(title)
    restart(each(Stop.all))
    expect everything_about(title) == before and claim_job("ann").status() == 204
  })
}

test "a revision copies keep_within, and a version that gives way to the next down is dropped" {
  with_server(() => {
    changes = `{"trial_budget":0,"target_quality":91,"max_quality_jump":5}`
    shown = revise(barely_bettered_title(), changes)
    expect shown.json_at("brief.keep_within") == "1.00" and shown.text_at("status") == "ready"
    expect ladder_of(shown) == [(475, "[500]"), (4_750, "[6000]")]
    expect shown.int_at("gaps.size") == 2
    expect shown.json_at("gaps.0.jump") == "6.00" and shown.json_at("gaps.1.short_by") == "1.00"
  })
}

test "a version that gave way is encoded under a tighter limit, and can then be kept itself" {
  with_server(() => {
    changes = `{"trial_budget":0,"keep_within":0.99,"needs_approval":true}`
    tight = revise(barely_bettered_title(), changes)
    expect tight.text_at("status") == "proposed" and reused_in(tight) == [475]
    expect ladder_of(tight) == [(475, "[500]"), (5_700, "[6000]")]
    expect tight.int_at("gaps.size") == 1 and tight.json_at("gaps.0.short_by") == "4.00"
    expect approve(path_of(tight)).status() == 200 and jobs_of(path_of(tight)) == ["1 full 5700"]
    do_full_encode(5_700)

    faster = `{"trial_budget":1,"connections_kbps":[500,7000],"keep_within":2}`
    title = path_of(revise(path_of(tight), faster))
    do_trial(6_650, 6_600_000, 92)
    shown = operator().get(title)
    expect shown.text_at("status") == "proposed" and reused_in(shown) == [475, 5_700]
    expect ladder_of(shown) == [(475, "[500]"), (5_700, "[7000]")]
    expect approve(title).text_at("status") == "ready" and claim_job("ann").status() == 204
  })
}

test "a connection that no inherited encode fits gets a new one, whatever keep_within is" {
  with_server(() => {
    changes = `{"trial_budget":1,"connections_kbps":[300,5000],"keep_within":100}`
    title = path_of(revise(paid_title(), changes))
    do_trial(285, 280_000, 80)
    shown = operator().get(title)
    expect shown.text_at("status") == "encoding" and reused_in(shown) == [4_750]
    expect ladder_of(shown) == [(285, "[300]"), (4_750, "[5000]")]
    expect jobs_of(title) == ["1 trial 285", "2 full 285"]
    do_full_encode(285)
    expect status_of(title) == "ready"
  })
}

test "a title that inherited nothing encodes every version, whatever keep_within is" {
  with_server(() => {
    _ = paid_title()
    title = submit(SentBrief {
      ..trailer,
      connections_kbps: [500, 5_000],
      trial_budget: 2,
      keep_within: 5,
    })

    do_trial(475, 470_000, 84)
    do_trial(4_750, 4_700_000, 85)
    expect ladder_of(operator().get(title)) == [(475, "[500]"), (4_750, "[5000]")]
    expect jobs_of(title) == ["1 trial 475", "2 trial 4750", "3 full 475", "4 full 4750"]
  })
}

test "an encode isn't kept in place of a version that's both smaller and better" {
  with_server(() => {
    title = path_of(revise(paid_title(), faster_within_1))
    do_trial(5_700, 4_699_999, 91)
    expect verdicts_of(title) == ["475 chosen", "4750 beaten", "5700 chosen"]
    expect jobs_of(title) == ["1 trial 5700", "2 full 5700"]
  })
}

test "an encode is kept in place of a better version of the same size, which the evidence names" {
  with_server(() => {
    title = path_of(revise(paid_title(), faster_within_1))
    do_trial(5_700, 4_700_000, 91)
    expect verdicts_of(title) == ["475 chosen", "4750 chosen", "5700 unbeaten"]
    expect operator().get("{title}/evidence").int_at("settings.1.beaten_by.setting.kbps") == 5_700
    expect status_of(title) == "ready"
  })
}

test "a kept encode that was ordered at more than its connection's speed is named" {
  with_server(() => {
    changes = `{"trial_budget":1,"connections_kbps":[500,4720],"keep_within":1}`
    title = path_of(revise(paid_title(), changes))
    do_trial(4_484, 4_710_000, 91)
    shown = operator().get(title)
    expect ladder_of(shown) == [(475, "[500]"), (4_750, "[4720]")]
    expect shown.json_at("gaps.1")
      == `{"kind":"may_not_fit","connection_kbps":4720,"ordered_kbps":4750}`
  })
}

test "a version doesn't give way to an encode that's worse than another that's paid for" {
  with_server(() => {
    original = paid_title()
    changes =
      `{"trial_budget":1,"connections_kbps":[500,6000],"keep_within":7,"needs_approval":true}`
    cases: List<(Int, SentScore, Int, List<Int>)> = [
      (4_600_000, 90.5, 5_700, [475]),
      (4_600_000, 90, 5_700, [475]),
      (5_600_000, 90.5, 4_750, [475, 4_750]),
    ]
    for (bytes, quality, fastest, reused) in cases {
      title = path_of(revise(original, changes))
      do_trial(5_700, bytes, quality)
      shown = operator().get(title)
      expect ladder_of(shown) == [(475, "[500]"), (fastest, "[6000]")]
      expect reused_in(shown) == reused
    }
  })
}

test "a version stays if a better encode fits just one of the speeds that it's best for" {
  with_server(() => {
    changes = `{"trial_budget":1,"connections_kbps":[500,3000,5000],"target_quality":85,`
      + `"keep_within":2,"needs_approval":true}`
    title = path_of(revise(paid_title(), changes))
    do_trial(2_850, 2_800_000, 86)
    shown = operator().get(title)
    expect ladder_of(shown) == [(475, "[500]"), (2_850, "[3000,5000]")]
    expect reused_in(shown) == [475] and shown.json_at("gaps") == "[]"
  })
}

test "a bridge isn't encoded if keeping an encode has closed its jump" {
  with_server(() => {
    title = bridged_title(6)
    shown = operator().get(title)
    expect ladder_of(shown) == [(475, "[500]"), (4_750, "[6000]")]
    expect shown.text_at("status") == "ready" and reused_in(shown) == [475, 4_750]
    expect shown.int_at("gaps.size") == 1 and shown.text_at("gaps.0.kind") == "below_target"
    expect claim_job("ann").status() == 204
    expect verdicts_of(title) == ["475 chosen", "4750 chosen", "5700 unbeaten", "1645 unbeaten"]
  })
}

test "a bridge is encoded if the kept encodes are still too far apart" {
  with_server(() => {
    title = bridged_title(5)
    expect ladder_of(operator().get(title)) == [(475, "[500]"), (1_645, "[]"), (4_750, "[6000]")]
    expect jobs_of(title) == ["1 trial 5700", "2 trial 1645", "3 full 1645"]
  })
}
