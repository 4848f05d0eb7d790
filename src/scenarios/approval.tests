// Holding back a title's full encodes until an operator approves its ladder.
import tasks
import server/scenarios
import ../main { with_server }
import ./steps {
  SentBrief, Stop, approve, claim_job, do_trial, everything_about, fail_next_job, is_conflict,
  jobs_of, ladder_of, operator, proposed_title, restart, status_of, submit, trailer,
}

with scenarios

test "a title that needs approval shows its ladder and gaps, and orders no full encode" {
  with_server(() => {
    title = proposed_title()
    shown = operator().get(title)
    expect shown.text_at("status") == "proposed" and ladder_of(shown) == [(475, "[500,5000]")]
    expect shown.int_at("gaps.size") == 1 and shown.json_at("gaps.0.short_by") == "25.00"
    expect not shown.contains(`"job"`) and jobs_of(title) == ["1 trial 475"]
    expect operator().get("/titles").text_at("titles.0.status") == "proposed"
    expect claim_job("ann").status() == 204

    before = everything_about(title)
    restart(each(Stop.all))
    expect everything_about(title) == before and claim_job("ann").status() == 204
  })
}

test "however many approve at once, and whatever fails, a version is ordered once" {
  with_server(() => {
    title = proposed_title()
    replies = simulate(() => tasks.map_index(2, _ => approve(title)))
    if replies.any(reply => reply.end is :status(200)) { expect status_of(title) == "encoding" }

    again = approve(title)
    expect again.status() == 200 and again.text_at("status") == "encoding"
    expect again.int_at("ladder.0.job.number") == 2
    expect jobs_of(title) == ["1 trial 475", "2 full 475"]
  })
}

test "approving a title whose full encodes were ordered changes nothing, even if one has failed" {
  with_server(() => {
    needs_approval = each(false, true)
    title = submit(SentBrief { ..trailer, needs_approval })
    do_trial(475, 470_000, 96)
    if needs_approval { expect approve(title).status() == 200 }
    if each(false, true) { fail_next_job() }

    before = everything_about(title)
    reply = approve(title)
    expect reply.status() == 200 and reply.body == before[0] and everything_about(title) == before
  })
}

test "a title can't be approved during its trials, or with an empty ladder" {
  with_server(() => {
    title = submit(SentBrief { ..trailer, needs_approval: each(false, true) })
    expect is_conflict(approve(title), "cannot_approve")
    fail_next_job()
    expect status_of(title) == "failed" and is_conflict(approve(title), "cannot_approve")
    expect approve("/titles/nothing").status() == 404
  })
}
