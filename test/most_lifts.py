#!/usr/bin/env python3
"""Fills the service with lifts from several clients at once, up to both of its caps."""
import sys
from concurrent.futures import ThreadPoolExecutor

sys.dont_write_bytecode = True
from service import Service, small_plan

owners = [f"owner{i}" for i in range(25)]
names = owners + ["ann", "bob"]

with Service(names) as service, ThreadPoolExecutor(32) as pool:
    for owner in owners:
        replies = list(pool.map(lambda _: service.call(owner, "POST", "/lifts", small_plan(owner)), range(2010)))
        assert [reply for reply in replies if reply[0] != 201] == [(409, {"error": "limit"})] * 10

with Service(names) as service:
    assert service.expect(409, "ann", "POST", "/lifts", small_plan("ann")) == {"error": "limit"}
    lifts = service.list_all("bob", "/lifts", "lifts")
    assert [lift["id"] for lift in lifts] == list(range(1, 50_001))

    service.expect(200, owners[0], "DELETE", "/lifts/1")
    assert service.expect(201, owners[0], "POST", "/lifts", small_plan(owners[0]))["id"] == 50_001

    # A lift counts toward its current owner, and can be passed on though the service is full.
    for lift_id, by, to, status in [
        (2, owners[0], owners[0], 201),
        (2001, owners[1], owners[0], 409),
        (2, owners[0], "ann", 201),
        (2001, owners[1], owners[0], 201),
        (2, "ann", owners[0], 409),
    ]:
        team = {"owner": to, "installers": [to], "inspectors": ["bob"]}
        reply = service.expect(status, by, "POST", f"/lifts/{lift_id}/team", team)
        assert status == 201 or reply == {"error": "limit"}
