#!/usr/bin/env python3
"""Fills a lift's history with defects from several clients at once, on a chain of 200 tests."""
import sys
from concurrent.futures import ThreadPoolExecutor

sys.dont_write_bytecode = True
from service import Service, small_plan

components = [f"c{i:039}" for i in range(100)]
tests = [f"t{i:039}" for i in range(200)]
note = "🛗" * 2000

# The first test stands alone, and the last depends on every component and every other test.
plan = small_plan("ann") | {
    "components": [{"key": key, "serial": "S1"} for key in components],
    "tests": [
        {"key": key, "uses": [components[at % 100]] if at else [], "after": tests[1:at][-1:]}
        for at, key in enumerate(tests)
    ],
}
subjects = [{"component": key} for key in components] + [{"test": key} for key in tests[1:]]
seqs = list(range(1, 4998))


def raise_defect(seq):
    body = {"severity": "major", "note": note} | subjects[seq % len(subjects)]
    return service.expect(201, "bob", "POST", "/lifts/1/defects", body)["seq"]


def record(status, test):
    return service.expect(status, "ann", "POST", f"/lifts/1/tests/{test}/records", {"result": "pass"})


with Service(["ann", "bob"]) as service, ThreadPoolExecutor(16) as pool:
    service.expect(201, "ann", "POST", "/lifts", plan)
    assert sorted(pool.map(raise_defect, seqs)) == seqs

with Service(["ann", "bob"]) as service:
    assert record(409, tests[-1]) == {"error": "held", "defects": seqs}
    record(201, tests[0])
    service.expect(201, "ann", "POST", "/lifts/1/defects/4997/fixes", {"note": note})
    verdict = {"fix": 4999, "verdict": "accept", "note": note}
    service.expect(201, "bob", "POST", "/lifts/1/defects/4997/review", verdict)

    # The history is now full, and a rule's own word outranks the cap.
    for name, path, body, status, word in [
        ("ann", "defects", {"severity": "minor", "note": note}, 409, "limit"),
        ("ann", "defects", {"severity": "minor", "note": note, "test": "x"}, 422, "bad_target"),
        ("ann", "defects/1/fixes", {}, 409, "limit"),
        ("ann", "defects/4997/fixes", {}, 409, "not_open"),
        ("bob", "defects/1/review", verdict, 409, "not_fixed"),
    ]:
        assert service.expect(status, name, "POST", f"/lifts/1/{path}", body) == {"error": word}

    blocked = service.expect(409, "bob", "POST", "/lifts/1/handover", {"revision": 5000})
    assert blocked == {"error": "blocked", "blocking": tests, "defects": seqs[:-1]}
    assert service.expect(200, "ann", "GET", "/lifts/1")["defects"] == seqs[:-1]

    listed = service.list_all("ann", "/lifts/1/defects", "defects")
    assert [defect["seq"] for defect in listed] == seqs
    assert all(defect["note"] == note for defect in listed)
    assert [defect["state"] for defect in listed] == ["open"] * 4996 + ["closed"]
