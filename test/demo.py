#!/usr/bin/env python3
# Runs the built program on the village in demo/, and expects the report that README.md shows.
import functools
import http.server
import os
import pathlib
import subprocess
import threading

project = pathlib.Path(__file__).resolve().parent.parent
handler = functools.partial(http.server.SimpleHTTPRequestHandler, directory=project / "demo")
server = http.server.ThreadingHTTPServer(("127.0.0.1", int(os.environ["PORT"])), handler)
threading.Thread(target=server.serve_forever, daemon=True).start()

base = f"http://127.0.0.1:{server.server_port}"
report = subprocess.run(
    [os.environ["PROGRAM"], "--from", "2026-07-01", "--to", "2026-10-01"],
    env={**os.environ, "POWERHOUSE_URL": f"{base}/powerhouse", "BILLING_URL": f"{base}/billing"},
    check=True, stdout=subprocess.PIPE, text=True, timeout=60,
).stdout
assert f"```text\n{report}```" in (project / "README.md").read_text(encoding="utf-8"), report
