#!/usr/bin/env python3
# Runs the built program on the village in demo/, and expects the report that README.md shows.
import functools
import http.server
import pathlib

from harness import run, serving

project = pathlib.Path(__file__).resolve().parent.parent
with serving(functools.partial(http.server.SimpleHTTPRequestHandler, directory=project / "demo")) as address:
    result = run(address, address, ["--from", "2026-07-01", "--to", "2026-10-01"], timeout=60)

assert (result.returncode, result.stderr) == (0, ""), result
assert f"```text\n{result.stdout}```" in (project / "README.md").read_text(encoding="utf-8"), result.stdout
