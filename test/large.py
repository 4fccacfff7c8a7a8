#!/usr/bin/env python3
# Runs the built program on a large company's fleet, and checks every laptop's standing.
# The number of laptops can be given as an argument, as slow/large.sh does.
import json
import os
import subprocess
import sys
import tempfile
import time

LAPTOPS = int(sys.argv[1]) if len(sys.argv) > 1 else 20_000
SETTINGS, TEAMS, UPDATES = 50, 100, 200
PAST, TODAY, FUTURE = "2026-12-01T00:00:00Z", "2027-01-07T00:00:00Z", "2027-02-01T00:00:00Z"
YESTERDAY, LEFTOVER = "2027-01-06T00:00:00Z", "2051-01-01T00:00:00Z"

# Laptop n is of the kind n % 6: its lock, its OS, the date of its report, and then its standing.
KINDS = [
    (5, UPDATES, TODAY, "compliant"),
    (10, UPDATES, TODAY, "in_grace"),
    (5, 0, TODAY, "blocked"),
    (5, UPDATES, PAST, "unknown"),
    (60, UPDATES, TODAY, "compliant"),  # It has an exception.
    (60, UPDATES, TODAY, "blocked"),
]


def rules(most):
    return [{"check": f"setting{n}", "expected": {"at_most": most}} for n in range(SETTINGS)]


def check(name, kind):
    return {"id": name, "title": name, "kind": kind, "max_age_hours": 72, "grace_hours": 48}


policy = {
    "groups": [f"team{n}" for n in range(TEAMS)],
    "checks": [check(f"setting{n}", "number") for n in range(SETTINGS)] + [check("os", "version")],
    "baselines": [{"id": "company", "due": PAST, "rules": rules(15)}] + [
        {"id": f"team{n}", "groups": [f"team{n}"], "due": FUTURE, "max_age_hours": 48,
         "rules": rules(5)}
        for n in range(TEAMS)
    ],
    "updates": [
        {"id": f"os{n}", "check": "os", "version": f"1.{n}", "released": PAST, "due": PAST}
        for n in range(1, UPDATES + 1)
    ],
    "exceptions": [
        {"id": f"ex{n}", "laptop": f"laptop{n}", "check": "setting0", "approved_by": "ann",
         "starts": PAST, "expires": FUTURE,
         "safeguards": [{"check": "setting1", "expected": {"at_most": 1}}]}
        for n in range(4, LAPTOPS, 6)
    ],
}

scratch = tempfile.TemporaryDirectory()  # This is removed at exit.
os.chdir(scratch.name)

with open("policy.json", "w") as out:
    json.dump(policy, out)


def line_for(n, lock, version, reported_at):
    facts = {f"setting{i}": {"value": 1} for i in range(SETTINGS)}
    facts.update(setting0={"value": lock}, os={"value": f"1.{version}"})
    groups = [f"team{(n + i) % TEAMS}" for i in range(3)]
    report = {"reported_at": reported_at, "facts": facts}
    return json.dumps({"id": f"laptop{n}", "groups": groups, "report": report}) + "\n"


def run(lines, exit_code, at=TODAY, options=(), standings=tuple(kind[3] for kind in KINDS),
        skipped=0):
    with open("laptops.jsonl", "w") as out:
        out.writelines(lines)

    started = time.monotonic()
    command = [os.environ["PROGRAM"], "policy.json", "laptops.jsonl", "--at", at, "--json", *options]
    judged = 0
    with open("errors", "w") as errors:
        with subprocess.Popen(command, stdout=subprocess.PIPE, stderr=errors) as program:
            for n, line in enumerate(program.stdout):
                assessment = json.loads(line)
                assert assessment["laptop"] == f"laptop{n}"
                assert assessment["standing"] == standings[n % 6], assessment
                assert len(assessment["findings"]) == SETTINGS + 1
                judged += 1

    with open("errors") as errors:
        complaints = errors.readlines()

    assert program.returncode == exit_code and judged == LAPTOPS, complaints[:5]
    assert len(complaints) == len(lines) - LAPTOPS
    assert all("is older than the record's" in line for line in complaints[:skipped])
    assert all("was set aside" in line for line in complaints[skipped:])
    seconds = time.monotonic() - started
    print(f"judged {judged} laptops on {len(lines)} lines in {seconds:.1f} s", *options)


fleet = [line_for(n, *KINDS[n % 6][:3]) for n in range(LAPTOPS)]
run(fleet, exit_code=0)

# Every laptop is first listed with a good report from yesterday, or none if its own is older. One
# that's blocked also has many good reports from the same moment as its bad one.
older = [
    json.dumps({"id": f"laptop{n}", "groups": []}) + "\n" if KINDS[n % 6][2] == PAST
    else line_for(n, 5, UPDATES, YESTERDAY)
    for n in range(LAPTOPS)
]
ties = [line_for(2, 5, UPDATES, TODAY)] * (LAPTOPS // 10)
run(older + ties + fleet, exit_code=2)

# Every laptop that still reports passed yesterday, so the last kind's lock now gets grace.
# An update gets none.
saving = ["--history", "history.json", "--save"]
passing = [line_for(n, 5, UPDATES, min(YESTERDAY, KINDS[n % 6][2])) for n in range(LAPTOPS)]
passed = ["unknown" if kind[2] == PAST else "compliant" for kind in KINDS]
run(passing, exit_code=0, at=YESTERDAY, options=saving, standings=passed)
run(fleet, exit_code=0, options=saving, standings=[kind[3] for kind in KINDS[:5]] + ["in_grace"])

# Each update now comes out a minute after the last, and replaces all before it. Only the newest's
# date counts, so an old OS is in grace.
for n, update in enumerate(policy["updates"]):
    update["released"] = f"2026-12-01T{n // 60:02}:{n % 60:02}:00Z"
    update["due"] = FUTURE if n == UPDATES - 1 else YESTERDAY
    update["replaces"] = [earlier["id"] for earlier in policy["updates"][:n]]

with open("policy.json", "w") as out:
    json.dump(policy, out)

replaced = [kind[3] for kind in KINDS]
replaced[2] = "in_grace"
run(fleet, exit_code=0, standings=replaced)

# But the history saw that OS miss them all, so it stays blocked. Every laptop also has a report
# that's too old, and a good one from the future. One has many copies of its real line.
too_old = [line_for(n, 5, UPDATES, "2026-11-01T00:00:00Z") for n in range(LAPTOPS)]
leftovers = [line_for(n, 5, UPDATES, LEFTOVER) for n in range(LAPTOPS)]
copies = [fleet[1]] * (LAPTOPS // 10)
mixed = ["unknown"] * 6
mixed[2] = "blocked"
lines = too_old + fleet + copies + leftovers
run(lines, exit_code=2, options=saving, standings=mixed, skipped=LAPTOPS)
