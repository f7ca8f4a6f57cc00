#!/usr/bin/env python3
"""Checks on a real disk that a start that's refused for its token leaves DATA as it was."""
import os
import subprocess
import sys
from pathlib import Path

sys.dont_write_bytecode = True
from service import PORT, Service, small_plan, token


def expect_refusal():
    settings = {"PORT": str(PORT), "DATA": "data", "TOKENS": f"bob:{token('bob')},ann:x"}
    ended = subprocess.run([os.environ["PROGRAM"]], env=settings, capture_output=True, timeout=30)
    assert (ended.returncode, ended.stdout) == (2, b"") and b"TOKENS" in ended.stderr, ended


def saved():
    paths = [Path("data"), *Path("data").rglob("*")]
    return {path: (path.stat().st_mtime_ns, path.is_file() and path.read_bytes()) for path in paths}


expect_refusal()
assert not Path("data").exists()

with Service(["ann", "bob"]) as service:
    service.expect(201, "ann", "POST", "/lifts", small_plan("ann"))

before = saved()
expect_refusal()
assert saved() == before
