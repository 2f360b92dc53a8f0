#!/usr/bin/env python3
"""Settles an overlap that was saved before there were settlements, and kills the collector at once.

The archive has the data that commit 61db8fc saved for the records `underbilled` of
src/scenes/operators.tests, and the line that it sent a reader for their report.
"""
import json
import zipfile
from pathlib import Path

from support import collector
from support.collector import client, OPERATOR_PORT, READER_PORT

zipfile.ZipFile(Path(__file__).parent / "support/before_settling.zip").extractall()
first_report = Path("report.json").read_bytes()
stale = {"from": {"gateway": 1, "boot": 1}, "up": 0, "down": 0, "reason": "dropped"}
genuine = {"from": {"gateway": 2, "boot": 1}, "up": 5000, "down": 50000, "reason": "time_limit"}
session = {"gateway": 1, "boot": 1, "number": 7}

with collector.running(wait="2s", has_operators=True), client(READER_PORT) as reader, client(OPERATOR_PORT) as operator:
    assert reader("collect 0")[0] == first_report
    dispute, end = operator("disputes")
    assert json.loads(dispute) == {"session": session, "position": 2, "counted": 1, "claims": [stale, genuine]}
    assert end == b"end\n"
    assert operator("settle 1 1 7 2 2 of 2") == (b"ok\n",)

for _ in range(2):
    with collector.running(wait="2s", has_operators=True), client(READER_PORT) as reader, client(OPERATOR_PORT) as operator:
        _, second = collector.collect_until(lambda got: len(got) >= 2)
        assert reader("collect 0")[0] == first_report
        assert operator("disputes") == (b"end\n",)
        assert not json.loads(operator("show 1 1 7")[0])["is_open"]

    assert (second["revision"], second["added_up"], second["added_down"]) == (2, 5000, 50000)
    assert second["usage"]["is_complete"] and second["usage"]["up"] == 5030
    assert second["usage"]["overlaps"] == [{"position": 2, "accepted": genuine, "rivals": [stale], "settled": True}]
