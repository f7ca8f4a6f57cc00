#!/usr/bin/env python3
"""Fills a lift's history from several clients at once. Then even a handover is refused."""
import sys
from concurrent.futures import ThreadPoolExecutor

sys.dont_write_bytecode = True
from service import Service, small_plan

records = "/lifts/1/tests/hold/records"
failed_run = {"result": "fail", "note": "🛗" * 2000}

with Service(["ann", "bob"]) as service:
    service.expect(201, "ann", "POST", "/lifts", small_plan("ann"))
    with ThreadPoolExecutor(16) as pool:
        runs = pool.map(lambda _: service.expect(201, "ann", "POST", records, failed_run), range(4998))
        assert sorted(run["seq"] for run in runs) == list(range(1, 4999))

    service.expect(201, "ann", "POST", records, {"result": "pass"})
    verdict = {"record": 4999, "verdict": "accept"}
    service.expect(201, "bob", "POST", "/lifts/1/tests/hold/witness", verdict)

with Service(["ann", "bob"]) as service:
    replacements = "/lifts/1/components/brake/replacements"
    for name, path, body, word in [
        ("ann", replacements, {"old_serial": "B1", "new_serial": "B2"}, "limit"),
        ("ann", records, failed_run, "limit"),
        ("bob", "/lifts/1/tests/hold/witness", verdict | {"verdict": "reject"}, "limit"),
        ("bob", "/lifts/1/handover", {"revision": 5000}, "limit"),
        ("ann", "/lifts/1/team", {"installers": ["ann"], "inspectors": ["bob"]}, "limit"),
        # A rule's own word outranks the cap.
        ("bob", "/lifts/1/handover", {"revision": 4999}, "stale"),
        ("ann", records, failed_run | {"revision": 4999}, "stale"),
        ("ann", records, {"result": "pass"}, "already_passed"),
    ]:
        assert service.expect(409, name, "POST", path, body) == {"error": word}

    history = service.list_all("bob", "/lifts/1/history", "entries")
    assert [entry["seq"] for entry in history] == list(range(1, 5001))
