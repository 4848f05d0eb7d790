// What operators are shown of a title's evidence, its ladder and its gaps.
import server/scenarios
import ../main { with_server }
import ./steps {
  SentBrief, claim_job, cup_final, decided_title, do_full_encode, do_trial, encoded, ladder_of,
  operator, send, status_of, submit, trailer,
}

with scenarios

test "the evidence has each scene's report as it comes" {
  with_server(() => {
    title = submit(cup_final(budget: 2))
    do_trial(475, 100_000, 71.236)
    shown = operator().get("{title}/evidence")
    expect shown.json_at("settings.0.scenes") == `[{"bytes":100000,"quality":71.24},null]`
    expect shown.text_at("settings.0.verdict") == "waiting" and shown.int_at("frontier.size") == 0
  })
}

test "when the budget is spent, operators get the ladder and the gaps that are left" {
  with_server(() => {
    shown = operator().get(decided_title())
    expect shown.json_at("trials")
      == `{"budget":5,"ordered":4,"reported":4,"stop_reason":"budget_spent"}`
    expect shown.int_at("ladder.size") == 2 and shown.int_at("gaps.size") == 2
    for at, (kbps, quality, best_for) in [(400, "55.00", "[500]"), (4_800, "90.00", "[5000]")] {
      expect shown.int_at("ladder.{at}.measured_kbps") == kbps
      expect shown.int_at("ladder.{at}.sample_bytes") == kbps * 1_000
      expect shown.json_at("ladder.{at}.quality") == quality
      expect shown.json_at("ladder.{at}.best_for_kbps") == best_for
    }

    expect shown.text_at("gaps.0.kind") == "quality_jump"
      and shown.json_at("gaps.0.jump") == "35.00"
    expect shown.json_at("gaps.0.lower.setting") == shown.json_at("ladder.0.setting")
    expect shown.text_at("gaps.1.kind") == "below_target"
      and shown.json_at("gaps.1.short_by") == "5.00"
  })
}

test "operators follow the full encodes until the title is ready" {
  with_server(() => {
    title = decided_title()
    for at in 0..2 {
      job = claim_job("bo")
      expect send("bo", job, "progress", `{"percent":40}`).status() == 200
      shown = operator().get(title)
      expect shown.text_at("status") == "encoding"
      expect shown.json_at("ladder.{at}.setting") == job.json_at("setting")
      expect shown.int_at("ladder.{at}.job.percent_done") == 40
      expect shown.text_at("ladder.{at}.job.worker") == "bo"
      expect send("bo", job, "result", encoded).status() == 204
    }

    expect status_of(title) == "ready"
    expect operator().get(title).json_at("ladder.1.job.encode") == encoded
    expect claim_job("bo").status() == 204
  })
}

test "a version that was ordered at more than its connection's speed is named" {
  with_server(() => {
    first = submit(SentBrief { ..trailer, connections_kbps: [500, 5_000], trial_budget: 2 })
    do_trial(475, 450_000, 90)
    do_trial(4_750, 400_000, 96)
    easy = operator().get(first)
    expect ladder_of(easy) == [(4_750, "[500,5000]")] and easy.text_at("status") == "encoding"
    expect easy.json_at("gaps")
      == `[{"kind":"may_not_fit","connection_kbps":500,"ordered_kbps":4750}]`
    do_full_encode(4_750)

    second = submit(SentBrief { ..trailer, connections_kbps: [475, 500], trial_budget: 2 })
    do_trial(452, 440_000, 90)
    do_trial(475, 460_000, 96)
    exact = operator().get(second)
    expect ladder_of(exact) == [(475, "[475,500]")] and exact.json_at("gaps") == "[]"
  })
}

test "a version that may not fit is named after the other gaps" {
  with_server(() => {
    title =
      submit(SentBrief { ..trailer, connections_kbps: [300, 500, 600, 5_000], trial_budget: 4 })
    do_trial(285, 310_000, 60)
    do_trial(4_750, 550_000, 80)
    do_trial(570, 560_000, 70)
    do_trial(475, 510_000, 55)
    shown = operator().get(title)

    expect ladder_of(shown) == [(285, "[500]"), (4_750, "[600,5000]")]
    expect shown.int_at("gaps.size") == 4
    expect shown.json_at("gaps.0") == `{"kind":"unserved_connection","connection_kbps":300}`
    expect shown.text_at("gaps.1.kind") == "quality_jump"
      and shown.json_at("gaps.1.jump") == "20.00"
    expect shown.text_at("gaps.2.kind") == "below_target"
      and shown.json_at("gaps.2.short_by") == "15.00"
    expect shown.json_at("gaps.3")
      == `{"kind":"may_not_fit","connection_kbps":600,"ordered_kbps":4750}`
  })
}

test "the connections that a version may not fit are named slowest first" {
  with_server(() => {
    title = submit(SentBrief { ..trailer, connections_kbps: [500, 600, 5_000], trial_budget: 3 })
    do_trial(475, 450_000, 90)
    do_trial(4_750, 400_000, 96)
    do_trial(570, 460_000, 91)
    shown = operator().get(title)

    expect shown.int_at("gaps.size") == 2
    expect [0, 1].map(at => shown.int_at("gaps.{at}.connection_kbps")) == [500, 600]
  })
}
