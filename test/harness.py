# What the scripts share: servers on this machine, and a run of the built program against them.
import contextlib
import dataclasses
import http.server
import json
import os
import subprocess
import threading
import urllib.parse

PAGE = 20_000


@dataclasses.dataclass(frozen=True)
class Village:
    """What the two servers send. `last_next` is the `next` on each one's last page."""

    wiring: dict
    branches: list
    households: list
    last_next: object = None

    def response_to(self, target):
        url = urllib.parse.urlparse(target)
        if url.path == "/powerhouse/wiring":
            return self.wiring
        readings = {"/powerhouse/readings": self.branches, "/billing/readings": self.households}[url.path]
        first = int(dict(urllib.parse.parse_qsl(url.query)).get("cursor", 0))
        end = first + PAGE
        return {"readings": readings[first:end], "next": str(end) if end < len(readings) else self.last_next}


def handler_for(village):
    class Handler(http.server.BaseHTTPRequestHandler):
        def do_GET(self):
            body = json.dumps(village.response_to(self.path)).encode()
            self.send_response(200)
            self.send_header("Content-Length", str(len(body)))
            self.end_headers()
            self.wfile.write(body)

        def log_message(self, *_):
            pass

    return Handler


@contextlib.contextmanager
def serving(handler, scheme="http"):
    """Gives the address of a server on a free port, which stops when the block ends."""
    with http.server.ThreadingHTTPServer(("127.0.0.1", 0), handler) as server:
        threading.Thread(target=server.serve_forever, daemon=True).start()
        try:
            yield f"{scheme}://127.0.0.1:{server.server_port}"
        finally:
            server.shutdown()


def run(powerhouse, billing, options, timeout, **settings):
    """Takes the addresses that `serving` gave, which may be the same."""
    urls = {"POWERHOUSE_URL": f"{powerhouse}/powerhouse", "BILLING_URL": f"{billing}/billing"}
    return subprocess.run(
        [os.environ["PROGRAM"], *options],
        env={**os.environ, **urls, **settings}, capture_output=True, text=True, timeout=timeout,
    )
