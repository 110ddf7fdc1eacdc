#!/usr/bin/env python3
"""Builds the most crowded drafts that the limits allow, and checks that their maps stay clear."""
import pathlib
from chromium.driver import run_checks

PARTS = pathlib.Path(__file__).with_name("map")

run_checks([PARTS / "looking.js", PARTS / "drafts.js"], windows=[(1400, 900), (390, 800)])
