#!/usr/bin/env python3
"""Checks the picker's focus ring, since a page test can't read an element's styles."""
import pathlib
from chromium.driver import run_checks

PARTS = pathlib.Path(__file__).with_suffix("")

run_checks([PARTS / "checks.js"], windows=[(1366, 650), (360, 700)])
