#!/usr/bin/env python3
"""Takes the largest title and its largest revision through the built server, with eight workers at
once and three kills."""
import http.client
import json
import math
import os
import random
import subprocess
from concurrent.futures import ThreadPoolExecutor
from contextlib import contextmanager

WORKERS = [f"worker{n}" for n in range(8)]


def token(name):
    return f"{name}-0123456789abcdef"


@contextmanager
def server():
    """Runs the server, and kills it without warning afterward."""
    settings = {
        "OPERATOR_TOKENS": f"olga:{token('olga')}",
        "WORKER_TOKENS": ",".join(f"{name}:{token(name)}" for name in WORKERS),
    }
    process = subprocess.Popen(
        [os.environ["PROGRAM"]], env=os.environ | settings, stdout=subprocess.PIPE
    )
    try:
        assert process.stdout.readline(), "the server didn't start"
        yield process
    finally:
        process.kill()
        process.wait()


class Client:
    def __init__(self, name):
        self.connection = http.client.HTTPConnection("127.0.0.1", os.environ["PORT"], timeout=60)
        self.headers = {"authorization": f"Bearer {token(name)}", "content-type": "application/json"}

    def call(self, method, path, body=None, refusal=None):
        self.connection.request(method, path, body and json.dumps(body), self.headers)
        response = self.connection.getresponse()
        text = response.read()
        is_expected = response.status == refusal if refusal else response.status < 300
        assert is_expected, (path, response.status, text)
        return json.loads(text) if text else None


def largest_brief(scenes):
    """A jump of 0 is never satisfied, so this title spends its whole budget."""
    return {
        "name": "n" * 200,
        "source": "s" * 2000,
        "scenes": [{"start_ms": n * 60_000, "duration_ms": 4000 + n * 100} for n in range(scenes)],
        "pictures": [{"width": 192 * n, "height": 108 * n} for n in range(1, 21)],
        "connections_kbps": [round(10 ** (1.25 + n / 4)) for n in range(20)],
        "trial_budget": 5000,
        "target_quality": 100,
        "max_quality_jump": 0,
    }


def encode(job):
    """A made-up encoder, which misses its rate and whose scores are noisy."""
    if job["kind"] == "full":
        return {"bytes": 10**14, "location": "l" * 2000}
    noise = random.Random(json.dumps([job["setting"], job["scene"]]))
    kbps = job["setting"]["kbps"] * noise.uniform(0.9, 1.1)
    return {
        "bytes": math.ceil(kbps * job["scene"]["duration_ms"] / 8),
        "quality": 7 * math.log(1 + kbps) + noise.uniform(0, 0.02),
    }


def work_until_idle(kind):
    # Whoever sends a round's last result finds the next round queued, so none is left behind.
    def work(name):
        worker = Client(name)
        while job := worker.call("POST", f"/leases?kind={kind}"):
            worker.call("POST", f"/leases/{job['lease']}/result", encode(job))

    with ThreadPoolExecutor(len(WORKERS)) as pool:
        list(pool.map(work, WORKERS))


def check_ladder(brief, title, evidence, inherited_reports=0):
    """Judges the ladder by the workers' own reports, and not by the server's totals."""

    def totals(finding):
        pairs = list(zip(finding["scenes"], brief["scenes"], strict=True))
        size = sum(report["bytes"] for report, _ in pairs)
        score = sum(round(report["quality"] * 100) * scene["duration_ms"] for report, scene in pairs)
        return size, score

    tested = {json.dumps(finding["setting"]): totals(finding) for finding in evidence["settings"]}
    assert len(tested) * len(brief["scenes"]) == inherited_reports + brief["trial_budget"]
    assert title["trials"]["stop_reason"] == "budget_spent"
    risks = [
        {"kind": "may_not_fit", "connection_kbps": speed, "ordered_kbps": version["setting"]["kbps"]}
        for version in title["ladder"]
        for speed in version["best_for_kbps"]
        if speed < version["setting"]["kbps"]
    ]
    assert title["ladder"] and title["gaps"][-1 - len(risks)]["kind"] == "below_target"
    assert title["gaps"][len(title["gaps"]) - len(risks) :] == risks
    for version in title["ladder"]:
        size, score = tested[json.dumps(version["setting"])]
        assert not any(size > other[0] and score < other[1] for other in tested.values())


def run(brief):
    # Two whole first rounds are running at the first kill, which takes two changes to resume.
    with server():
        path, other = ["/titles/" + Client("olga").call("POST", "/titles", brief)["id"] for _ in "ab"]
        worker = Client(WORKERS[0])
        held = list(iter(lambda: worker.call("POST", "/leases"), None))
        assert len(held) == 2000

    with server():
        worker = Client(WORKERS[0])
        for job in held:
            worker.call("POST", f"/leases/{job['lease']}/result", encode(job))
        Client("olga").call("DELETE", other)
        work_until_idle("trial")
        decided = Client("olga").call("GET", path)

    with server():
        assert Client("olga").call("GET", path) == decided
        check_ladder(brief, decided, Client("olga").call("GET", f"{path}/evidence"))
        work_until_idle("full")
        assert Client("olga").call("GET", "/titles")["titles"][0]["status"] == "ready"
        assert len(Client("olga").call("GET", f"{path}/jobs?limit=200")["jobs"]) == 200

    revise(brief, path)


def keep_encodes(brief, path, picked):
    """Judges the most reports again, under limits that keep some encodes and all that can be kept."""

    def qualities(ladder):
        return {speed: round(it["quality"] * 100) for it in ladder for speed in it["best_for_kbps"]}

    def to_encode(ladder):
        return {json.dumps(it["setting"]) for it in ladder if "reused" not in it}

    olga = Client("olga")
    for limit in [1, 100]:
        title = olga.call("POST", f"{path}/revisions", {"trial_budget": 0, "keep_within": limit})
        evidence = olga.call("GET", f"/titles/{title['id']}/evidence")
        check_ladder(brief, title, evidence, inherited_reports=5000)
        assert to_encode(title["ladder"]) < to_encode(picked)
        kept = qualities(title["ladder"])
        assert all(0 <= best - kept[speed] <= limit * 100 for speed, best in qualities(picked).items())
        olga.call("DELETE", f"/titles/{title['id']}")


def revise(brief, original):
    """Spends a second whole budget, which brings the reports to their limit."""
    with server():
        olga = Client("olga")
        earlier = olga.call("GET", f"{original}/evidence")["settings"]
        ladder = olga.call("GET", original)["ladder"]
        encodes = {json.dumps(it["setting"]): it["job"]["encode"] for it in ladder}
        changes = {"trial_budget": 5000, "needs_approval": True}
        path = "/titles/" + olga.call("POST", f"{original}/revisions", changes)["id"]
        olga.call("DELETE", original)
        work_until_idle("trial")

        olga = Client("olga")
        title, evidence = olga.call("GET", path), olga.call("GET", f"{path}/evidence")
        check_ladder(brief, title, evidence, inherited_reports=5000)
        inherited = [it for it in evidence["settings"] if it["inherited"]]
        assert [(it["setting"], it["scenes"]) for it in inherited] == [
            (it["setting"], it["scenes"]) for it in earlier
        ]
        assert title["status"] == "proposed" and olga.call("POST", "/leases") is None
        keep_encodes(brief, path, title["ladder"])

        for version in olga.call("POST", f"{path}/approve")["ladder"]:
            assert version.get("reused") == encodes.get(json.dumps(version["setting"]))
            assert ("job" in version) != ("reused" in version)
        work_until_idle("full")

        olga = Client("olga")
        olga.call("POST", f"{path}/revisions", {"trial_budget": 1}, refusal=400)
        changes = {"trial_budget": 0, "needs_approval": False}
        assert olga.call("POST", f"{path}/revisions", changes)["status"] == "ready"
        olga.call("DELETE", path)


if __name__ == "__main__":
    run(largest_brief(scenes=50))
