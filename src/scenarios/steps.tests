// The steps that the server's tests share. Each other file in this folder has the tests of one
// subject, after any helpers that only it needs.
import json { Json }
import server/scenarios {
  Reply, TestClient, as_user, kill, main_host, power_loss, send_sigterm, start, wait,
}
import ../brief { Picture, Scene }
import ../samples { large, small }

// Callers

pub fn token(name: Str) -> Text { "{name}-0123456789abcdef" }

pub fn client(name: Str) -> TestClient {
  as_user(name).with_header("authorization", "Bearer {token(name)}")
}

pub fn operator() -> TestClient { client("olga") }

pub const workers = ["ann", "bo"]

// Briefs

// A brief as an operator sends it. What's none is left out, so that the server's default applies.
pub data SentBrief is Json {
  name: Text,
  source: Text,
  scenes: List<Scene>,
  pictures: List<Picture>,
  connections_kbps: List<Int>,
  trial_budget: Int,
  target_quality: Int? = none,
  max_quality_jump: Int? = none,
  needs_approval: Bool? = none,
  keep_within: Int? = none,
}

// Its only trial is at 475 kbps. Its scene lasts 8 s, so 1,000 bytes are 1 kbps.
pub const trailer = SentBrief {
  name: "Trailer",
  source: "films/trailer.mov",
  scenes: [Scene { start_ms: 0, duration_ms: 8_000 }],
  pictures: [small],
  connections_kbps: [500],
  trial_budget: 1,
}

// It has two scenes, so each setting takes two trials. The first two settings are 475 and 4,750
// kbps.
pub fn cup_final(budget: Int) -> SentBrief {
  SentBrief {
    name: "Cup final",
    source: "films/final.mov",
    scenes: [
      Scene { start_ms: 0, duration_ms: 2_000 },
      Scene { start_ms: 60_000, duration_ms: 6_000 },
    ],
    pictures: [small, large],
    connections_kbps: [500, 5_000],
    trial_budget: budget,
  }
}

pub const one_more_trial = `{"trial_budget":1}`

// What an operator does

// Submits a title, and returns its path.
pub fn submit(sent: SentBrief) -> Text { path_of(operator().post("/titles", json.encode(sent))) }

pub fn approve(title: Str) -> Reply { operator().post("{title}/approve", "") }

pub fn revise(title: Str, changes: Str) -> Reply { operator().post("{title}/revisions", changes) }

pub fn retry(title: Str, job: Int) -> Reply { operator().post("{title}/jobs/{job}/retry", "") }

// What a worker sends

pub type SentScore = Decimal(3)

pub fn trial_result(bytes: Int, quality: SentScore) -> Text {
  "\{\"bytes\":{bytes},\"quality\":{quality.text().without_trailing_zeros()}}"
}

pub fn full_result(bytes: Int, location: Str) -> Text {
  json.object().put("bytes", bytes).put("location", location).finish()
}

fn encode_of(kbps: Int) -> Text {
  bytes = match kbps {
    475 => 300_000_000
    5_700 => 3_600_000_000
    else => 3_000_000_000
  }

  full_result(bytes, "out/{kbps}.mp4")
}

pub const score = `{"bytes":100000,"quality":71.236}`
pub const good_score = `{"bytes":470000,"quality":96}`
pub const encoded = `{"bytes":270000000,"location":"out/final.mp4"}`
pub const nearly_done = `{"percent":99}`
pub const crash = `{"reason":"the encoder crashed"}`

// What a worker does

pub fn claim_job(worker: Str, kind: Str? = none) -> Reply {
  client(worker).post(if kind is some(name) { "/leases?kind={name}" } else { "/leases" }, "")
}

// Sends something about a claimed job, such as its "result".
pub fn send(worker: Str, claimed: Reply, what: Str, body: Str) -> Reply {
  client(worker).post("/leases/{claimed.text_at("lease")}/{what}", body)
}

fn do_job(worker: Str, kind: Str, kbps: Int, result: Str) {
  job = claim_job(worker)
  expect job.text_at("kind") == kind and job.int_at("setting.kbps") == kbps
  expect send(worker, job, "result", result).status() == 204
}

// Has a worker do the next job, which has to be a trial at this rate.
pub fn do_trial(kbps: Int, bytes: Int, quality: SentScore, worker: Str = "ann") {
  do_job(worker, "trial", kbps, trial_result(bytes, quality))
}

// Has a worker do the next job, which has to be a full encode at this rate.
pub fn do_full_encode(kbps: Int, worker: Str = "ann") {
  do_job(worker, "full", kbps, encode_of(kbps))
}

// Has Ann do trials until none is queued, and returns their picture heights and rates. `encoder` is
// given those two, and returns the bytes and the quality.
pub fn do_all_trials(encoder: fn(Int, Int) -> (Int, SentScore)) -> List<(Int, Int)> {
  var done = List<(Int, Int)>()
  loop {
    job = claim_job("ann")
    if job.status() == 204 { return done }
    (height, kbps) = (job.int_at("setting.picture.height"), job.int_at("setting.kbps"))
    (bytes, quality) = encoder(height, kbps)
    expect send("ann", job, "result", trial_result(bytes, quality)).status() == 204
    done.push((height, kbps))
  }
}

pub fn give_back(worker: Str, claimed: Reply) {
  expect send(worker, claimed, "failure", crash).status() == 204
}

pub fn claim_and_give_back(worker: Str) { give_back(worker, claim_job(worker)) }

// Uses up the attempts of the job at the front of the queue. If Bo is on hand, he has to take one.
pub fn fail_next_job(is_silent: Bool = false, second_worker: Str = "ann") {
  for worker in ["ann", second_worker, "ann"] {
    job = claim_job(worker)
    if is_silent { wait(5m) } else { give_back(worker, job) }
    wait(65s)
  }
}

// Reading a reply

pub fn is_conflict(reply: Reply, code: Str) -> Bool {
  reply.status() == 409 and reply.text_at("error") == code
}

pub fn path_of(created: Reply) -> Text {
  expect created.status() == 201
  "/titles/{created.text_at("id")}"
}

pub fn title_of(claimed: Reply) -> Text { "/titles/{claimed.text_at("title")}" }

// Returns each version's ordered rate, and the speeds that it's best for.
pub fn ladder_of(shown: Reply) -> List<(Int, Text)> {
  List.filled_by(shown.int_at("ladder.size"), at => {
    (shown.int_at("ladder.{at}.setting.kbps"), shown.json_at("ladder.{at}.best_for_kbps"))
  })
}

// Returns the rates of the versions that show an earlier encode in place of a job.
pub fn reused_in(shown: Reply) -> List<Int> {
  json.parse(shown.body).at("ladder").items().filter_map(version => {
    reused = try version.get("reused")
    kbps = version.at("setting").at("kbps").int()
    expect reused.json() == encode_of(kbps) and version.get("job") is none
    kbps
  })
}

// Reading a title, by its path

pub fn status_of(title: Str) -> Text { operator().get(title).text_at("status") }

// Returns each job's number, kind and rate.
pub fn jobs_of(title: Str) -> List<Text> {
  listed = operator().get("{title}/jobs")
  List.filled_by(listed.int_at("jobs.size"), at => {
    ["number", "kind", "setting.kbps"].map(it => listed.text_at("jobs.{at}.{it}")).join(" ")
  })
}

// Returns the status of a title's latest job, and its count of failures.
pub fn last_job(title: Str) -> (Text, Int) {
  listed = operator().get("{title}/jobs")
  last = "jobs.{listed.int_at("jobs.size") - 1}"
  (listed.text_at("{last}.status"), listed.int_at("{last}.failures"))
}

// Returns all that an operator can read of a title.
pub fn everything_about(title: Str) -> List<Text> {
  ["", "/evidence", "/jobs"].map(part => Text(operator().get("{title}{part}").body))
}

// Titles whose trials are over

// Submits a title whose budget covers two settings, and reports them at 400 and 4,800 kbps.
pub fn decided_title() -> Text {
  title = submit(cup_final(budget: 5))
  trials: List<(Int, Int, SentScore)> = [
    (475, 100_000, 40),
    (475, 300_000, 60),
    (4_750, 1_200_000, 89.996),
    (4_750, 3_600_000, 90),
  ]
  for (kbps, bytes, quality) in trials {
    expect not operator().get(title).contains("ladder")
    do_trial(kbps, bytes, quality)
  }

  title
}

// Its only version is at 475 kbps.
pub fn proposed_title() -> Text {
  title = submit(SentBrief { ..trailer, connections_kbps: [500, 5_000], needs_approval: true })
  do_trial(475, 470_000, 70)
  title
}

// Outages

pub type Stop = sigterm | kill | power_loss

pub fn restart(stop: Stop, downtime: Duration = 0s) {
  match stop {
    :sigterm => send_sigterm()
    :kill => kill()
    :power_loss => power_loss()
  }

  wait(downtime)
  start([])
}

// In a scene, the HTTP library answers 503 to a request that comes just as a long freeze ends.
pub fn freeze(time: Duration) {
  main_host().pause(time)
  wait(time + 1s)
}
