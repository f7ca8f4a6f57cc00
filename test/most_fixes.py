#!/usr/bin/env python3
"""Has one replacement judge as many fixed defects as a history can hold, on a chain of 200 tests."""
import sys
from concurrent.futures import ThreadPoolExecutor

sys.dont_write_bytecode = True
from service import Service, small_plan

# Each test comes after the one before, and only the middle one uses the brake.
tests = [f"t{i}" for i in range(200)]
plan = small_plan("ann") | {
    "tests": [
        {"key": key, "uses": ["brake"] if at == 100 else [], "after": tests[:at][-1:]}
        for at, key in enumerate(tests)
    ],
}


def raise_and_fix(at):
    body = {"severity": "major", "note": "Slips", "test": tests[at % 200]}
    seq = service.expect(201, "bob", "POST", "/lifts/1/defects", body)["seq"]
    service.expect(201, "ann", "POST", f"/lifts/1/defects/{seq}/fixes", {})


with Service(["ann", "bob"]) as service, ThreadPoolExecutor(16) as pool:
    service.expect(201, "ann", "POST", "/lifts", plan)
    list(pool.map(raise_and_fix, range(2499)))
    serials = {"old_serial": "B1", "new_serial": "B2"}
    service.expect(201, "ann", "POST", "/lifts/1/components/brake/replacements", serials)

with Service(["ann", "bob"]) as service:
    listed = service.list_all("ann", "/lifts/1/defects", "defects")
    assert len(listed) == 2499
    for defect in listed:
        assert defect["state"] == ("open" if defect["test"] in tests[100:] else "fixed")
