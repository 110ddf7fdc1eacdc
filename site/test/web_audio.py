#!/usr/bin/env python3
"""Checks what the built page sends to Web Audio, and what comes out, which no page test can see."""
import pathlib
from chromium.driver import run_checks

PARTS = pathlib.Path(__file__).with_suffix("")

run_checks([PARTS / "studio.js", PARTS / "checks.js"])
