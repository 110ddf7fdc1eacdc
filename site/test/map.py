#!/usr/bin/env python3
"""Checks what's on top at each point of the route map, which would take a page test too long."""
import pathlib
from chromium.driver import run_checks

PARTS = pathlib.Path(__file__).with_suffix("")

run_checks([PARTS / "looking.js", PARTS / "checks.js"], windows=[(1400, 900), (390, 800)])
