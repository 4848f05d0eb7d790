// Compares the server with a plain model of a title and its revisions. The model learns what's
// ordered from Ann's claims, and remembers what she sent, by each setting's rate.
import json
import server/scenarios { wait }
import ../main { with_server }
import ./steps {
  SentBrief, Stop, approve, claim_and_give_back, claim_job, everything_about, full_result,
  give_back, is_conflict, operator, path_of, restart, revise, send, status_of, submit, title_of,
  trailer,
}

with scenarios

data Results { reports: List<(Int, Text)> = [], encodes: List<(Int, Text)> = [] }

data Relative {
  path: Text,
  needs_approval: Bool,
  keep_within: Int = 0,
  is_approved: Bool = false,
  inherited: Results = Results {},
  own: Results = Results {},
  has_failed_encode: Bool = false,
  last_read: List<Text> = [],
}

fn Relative.is_held(self) -> Bool { @needs_approval and not @is_approved }

fn Relative.results(self) -> Results {
  Results { reports: @inherited.reports + @own.reports, encodes: @inherited.encodes + @own.encodes }
}

fn sent_for(results: [(Int, Text)], kbps: Int) -> Text? {
  results.first_where(it => it.0 == kbps)?.1
}

fn Relative.is_busy(self) -> Bool { @last_read[2].contains(`"queued"`) }

// Returns its status, once what it shows has been compared with what Ann sent.
fn Relative.compare(self) -> Text {
  evidence = operator().get("{@path}/evidence")
  var inherited = List<(Int, Text)>()
  for at in 0..evidence.int_at("settings.size") {
    if evidence.json_at("settings.{at}.inherited") == "false" { continue }
    kbps = evidence.int_at("settings.{at}.setting.kbps")
    inherited.push((kbps, evidence.json_at("settings.{at}.scenes.0")))
  }

  expect inherited == @inherited.reports

  shown = json.parse(operator().get(@path).body)
  expect shown.at("brief").at("keep_within").json() == "{@keep_within}.00"
  if not shown.at("ladder").has_value() { return "trialing" }
  var rates = List<Int>()
  for version in shown.at("ladder").items() {
    kbps = version.at("setting").at("kbps").int()
    reused = sent_for(@inherited.encodes, kbps)
    expect version.get("reused").map(it => it.json()) == reused
    expect version.at("job").has_value() == (reused is none and not @is_held())
    rates.push(kbps)
  }

  for speed in shown.at("brief").at("connections_kbps").items() {
    @check_served(speed.int(), rates)
  }

  if rates.is_empty() or @has_failed_encode { return "failed" }
  if @is_held() { return "proposed" }
  if rates.all(kbps => sent_for(@results().encodes, kbps) is not none) {
    "ready"
  } else {
    "encoding"
  }
}

// Checks that a connection's version is the best that fits, or an inherited encode that's near it.
fn Relative.check_served(self, speed: Int, ladder: [Int]) {
  fitting = @results().reports
    .filter(((_, sent)) => json.parse(sent).at("bytes").int() <= speed * 1_000)
    .map(((kbps, _)) => kbps)
  best = fitting.map(kbps => quality_at(kbps)).max() else return
  expect ladder.last_where(kbps => fitting.has(kbps)) is some(served)
    and best - quality_at(served)
      <= if sent_for(@inherited.encodes, served) is none { 0 } else { @keep_within }
}

fn quality_at(kbps: Int) -> Int { kbps.isqrt() + 25 }

type Pick = Int where 0 <= it <= 3  // counting back from the newest title

type SmallBudget = Int where 0 <= it <= 3

table Audience | speeds: Str {
  slow         | "[500]"
  fast         | "[5000]"
  everyone     | "[500,2000,5000]"
}

type Leeway = Int where 0 <= it <= 100

type Work = succeed | fail_for_good

type Errand =
  | revise(Pick, SmallBudget, Audience, needs_approval: Bool?, keep_within: Leeway?)
  | approve(Pick)
  | remove(Pick)
  | work(Work)
  | finish_work
  | restart(Stop)

data Family { titles: List<Relative>, results_sent: Int = 0 }

fn Family.position(self, pick: Pick) -> Int { @titles.size - 1 - pick % @titles.size }

// Checks the one title that may have changed, and that no other has.
fn Family.compare(edit self, changed: Int?) {
  for at in 0..@titles.size {
    edit title = @titles[at]
    if at != changed {
      expect everything_about(title.path) == title.last_read
      continue
    }

    expect status_of(title.path) == title.compare()
    title.last_read = everything_about(title.path)
  }
}

fn Family.run(edit self, errand: Errand) {
  match errand {
    :revise(pick, budget, audience, needs_approval, keep_within) =>
      @revise(@position(pick), budget, audience, needs_approval, keep_within)
    :approve(pick) => @approve(@position(pick))
    :remove(pick) => if @titles.size > 1 {
      expect operator().delete(@titles.remove(@position(pick)).path).status() == 204
      @compare(none)
    }
    :work(work) => _ = @work(work)
    :finish_work => while @work(:succeed) {}
    :restart(stop) => {
      restart(stop)
      @compare(none)
    }
  }
}

fn Family.revise(
  edit self,
  at: Int,
  budget: Int,
  audience: Audience,
  needs_approval: Bool?,
  keep_within: Leeway?,
) {
  original = @titles[at]
  var changes = "\"trial_budget\":{budget},\"connections_kbps\":{audience.speeds}"
  if needs_approval is some(sent) { changes += ",\"needs_approval\":{sent}" }
  if keep_within is some(sent) { changes += ",\"keep_within\":{sent}" }
  reply = revise(original.path, "\{{changes}}")
  if original.is_busy() {
    expect is_conflict(reply, "cannot_revise")
    return @compare(none)
  }

  @titles.push(Relative {
    path: path_of(reply),
    needs_approval: needs_approval else original.needs_approval,
    keep_within: keep_within else original.keep_within,
    inherited: original.results(),
  })

  @compare(@titles.size - 1)
}

fn Family.approve(edit self, at: Int) {
  title = @titles[at]
  has_versions = title.last_read[0].contains("best_for_kbps")
  expect approve(title.path).status() == if has_versions { 200 } else { 409 }
  if not has_versions or not title.is_held() { return @compare(none) }
  @titles[at].is_approved = true
  @compare(at)
}

// Has Ann take the next job to its end. Returns false if there's none.
fn Family.work(edit self, work: Work) -> Bool {
  job = claim_job("ann")
  at = @titles.find_where(title => title.is_busy()) else {
    expect job.status() == 204
    return false
  }

  edit title = @titles[at]
  kbps = job.int_at("setting.kbps")
  is_full = job.text_at("kind") == "full"
  expect title_of(job) == title.path and not (is_full and title.is_held())
  known = title.results()
  expect sent_for(if is_full { known.encodes } else { known.reports }, kbps) is none

  // No two results are alike, so one can't be shown in another's place.
  @results_sent += 1
  bytes = kbps * 900 + @results_sent
  if work is :fail_for_good {
    give_back("ann", job)
    for _ in 0..2 {
      wait(61s)
      claim_and_give_back("ann")
    }

    if is_full { title.has_failed_encode = true }
  } else {
    result = if is_full {
      full_result(bytes, "out/{@results_sent}.mp4")
    } else {
      "\{\"bytes\":{bytes},\"quality\":{quality_at(kbps)}.00}"
    }

    expect send("ann", job, "result", result).status() == 204
    edit sent = if is_full { title.own.encodes } else { title.own.reports }
    sent.push((kbps, result))
  }

  @compare(at)
  true
}

type Errands = List<Errand> where it.size <= 20

test "revisions agree with a plain model, and each can be finished" (
  needs_approval: Bool,
  last_keep_within: Leeway?,
  errands: Errands,
) {
  set_time_limit(120s)
  with_server(() => {
    path = submit(SentBrief {
      ..trailer,
      connections_kbps: [500, 5_000],
      trial_budget: 2,
      needs_approval,
    })

    var family = Family { titles: [Relative { path, needs_approval }] }
    family.compare(0)
    for errand in errands { family.run(errand) }

    // Generated errands seldom revise a title whose full encodes are done.
    for _ in 0..2 {
      family.run(:finish_work)
      for at in 0..family.titles.size { family.approve(at) }
      family.run(:finish_work)
      expect family.titles.all(title => ["ready", "failed"].has(status_of(title.path)))
      family.run(:revise(0, 1, :everyone, none, last_keep_within))
    }
  })
}
