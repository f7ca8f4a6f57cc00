#!/usr/bin/env python3
"""Takes a plan with every list at its limit through each route, in a body of nearly 1 MiB."""
import sys

sys.dont_write_bytecode = True
from service import Service

installers = [f"installer{i}" for i in range(20)]
inspectors = [f"inspector{i}" for i in range(20)]
owner, inspector = installers[0], inspectors[19]
components = [f"c{i:024}" for i in range(100)]
tests = [f"t{i:024}" for i in range(200)]
serial, note = "🛗" * 100, "🛗" * 2000
plan = {
    "name": "🛗" * 200,
    "installers": installers,
    "inspectors": inspectors,
    "components": [{"key": key, "serial": serial} for key in components],
    "tests": [
        {"key": key, "uses": components, "after": tests[max(at - 100, 0) : at]}
        for at, key in enumerate(tests)
    ],
}


def pass_and_accept_all(service, lift_id=1):
    for key in tests:
        path = f"/lifts/{lift_id}/tests/{key}"
        run = service.expect(201, owner, "POST", f"{path}/records", {"result": "pass", "note": note})
        verdict = {"record": run["seq"], "verdict": "accept", "note": note}
        service.expect(201, inspector, "POST", f"{path}/witness", verdict)


with Service(installers + inspectors) as service:
    for _ in range(101):
        lift = service.expect(201, owner, "POST", "/lifts", plan)
        assert {field: lift[field] for field in plan} == plan
    assert len(service.list_all(inspector, "/lifts", "lifts")) == 101
    service.expect(200, owner, "DELETE", "/lifts/101")

    pass_and_accept_all(service)
    path = f"/lifts/1/components/{components[99]}/replacements"
    entry = service.expect(201, owner, "POST", path, {"old_serial": serial, "new_serial": "new"})
    assert entry["voided"] == tests

with Service(installers + inspectors) as service:
    blocked = service.expect(409, inspector, "POST", "/lifts/1/handover", {"revision": 401})
    assert blocked == {"error": "blocked", "blocking": tests, "defects": []}
    pass_and_accept_all(service)
    service.expect(201, inspector, "POST", "/lifts/1/handover", {"revision": 801})
    assert service.expect(200, inspector, "GET", "/lifts/1")["status"] == "handed_over"
    history = service.list_all(inspector, "/lifts/1/history", "entries")
    assert [entry["seq"] for entry in history] == list(range(1, 803))

    # On another lift, a defect in the first test covers them all.
    defect = {"severity": "major", "test": tests[0], "note": note}
    service.expect(201, inspector, "POST", "/lifts/2/defects", defect)
    held = service.expect(409, owner, "POST", f"/lifts/2/tests/{tests[-1]}/records", {"result": "pass"})
    assert held == {"error": "held", "defects": [1]}
    service.expect(201, owner, "POST", "/lifts/2/defects/1/fixes", {"note": note})
    pass_and_accept_all(service, 2)
    verdict = {"fix": 2, "verdict": "reject", "note": note}
    assert service.expect(201, inspector, "POST", "/lifts/2/defects/1/review", verdict)["voided"] == tests

    # On a third, the first test fails after they've all been witnessed.
    pass_and_accept_all(service, 3)
    failure = {"result": "fail", "note": note, "revision": 400}
    entry = service.expect(201, owner, "POST", f"/lifts/3/tests/{tests[0]}/records", failure)
    assert entry["voided"] == tests[1:]

    # All 40 members change role.
    team = {"owner": inspector, "installers": inspectors, "inspectors": installers}
    entry = service.expect(201, owner, "POST", "/lifts/2/team", team | {"note": note})
    for shown in [entry, service.expect(200, owner, "GET", "/lifts/2")]:
        assert {field: shown[field] for field in team} == team
