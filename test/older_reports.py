#!/usr/bin/env python3
"""Skips the empty reports among those that were published before a reader could ask for that.

The archive has the data that commit c5354df saved for the sessions of `with_four_reports` in
src/scenes/nonempty.tests, and its reply to `collect 0`.
"""
import zipfile
from pathlib import Path

from support import collector

zipfile.ZipFile(Path(__file__).parent / "support/before_nonempty.zip").extractall()
first, second, third, fourth, end = Path("page.txt").read_bytes().splitlines(keepends=True)
assert end == b"end 4\n"

with collector.running(wait="2s"), collector.client(collector.READER_PORT) as ask:
    assert ask("collect 0 nonempty") == (second, third, end)
    assert ask("collect 0") == (first, second, third, fourth, end)
    assert ask("collect 5 nonempty") == (b"error no_such_report\n",)
    assert ask("collect 2 nonempty") == (third, end)
    assert ask("collect 3 nonempty") == ask("collect 4 nonempty") == (end,)
