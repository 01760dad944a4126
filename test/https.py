#!/usr/bin/env python3
# Runs the built program against a powerhouse that speaks https, and is slow to begin its side of
# each handshake. The runs go side by side, since they only wait.
import concurrent.futures
import http.server
import json
import os
import pathlib
import shutil
import ssl
import subprocess
import sys
import threading
import time
import urllib.parse

if not shutil.which("openssl"):
    pathlib.Path(os.environ["SKIP_FILE"]).write_text("it needs openssl, to make certificates")
    sys.exit()


def make_certificate(name, *options):
    subprocess.run(
        ["openssl", "req", "-x509", "-newkey", "rsa:2048", "-nodes", "-days", "2", "-subj", f"/CN={name}",
         "-keyout", f"{name}.key", "-out", f"{name}.pem", *options],
        check=True, capture_output=True,
    )


make_certificate("authority")
make_certificate("stranger")
make_certificate(
    "powerhouse", "-CA", "authority.pem", "-CAkey", "authority.key",
    "-addext", "subjectAltName=IP:127.0.0.1", "-addext", "basicConstraints=CA:FALSE",
)
context = ssl.SSLContext(ssl.PROTOCOL_TLS_SERVER)
context.load_cert_chain("powerhouse.pem", "powerhouse.key")


def readings(meter, used):
    ends = [("2025-01-01T00:00:00+05:45", 0), ("2025-01-02T00:00:00+05:45", used)]
    return {"readings": [{"meter": meter, "at": at, "kwh": kwh} for at, kwh in ends]}


RESPONSES = {
    "/powerhouse/wiring": {"nodes": [{"id": "p", "metered": True}], "households": [{"id": "h", "node": "p"}]},
    "/powerhouse/readings": readings("p", 100),
    "/billing/readings": readings("h", 95),
}


class Plain(http.server.BaseHTTPRequestHandler):
    def do_GET(self):
        body = json.dumps(RESPONSES[urllib.parse.urlparse(self.path).path]).encode()
        self.send_response(200)
        self.send_header("Content-Length", str(len(body)))
        self.end_headers()
        self.wfile.write(body)

    def log_message(self, *_):
        pass


def slow_handshake(seconds):
    def handle(connection, address, server):
        time.sleep(seconds)
        try:
            with context.wrap_socket(connection, server_side=True) as secured:
                Plain(secured, address, server)
        except OSError:
            pass  # The program gave up, or didn't trust the certificate.

    return handle


def serve(handler):
    server = http.server.ThreadingHTTPServer(("127.0.0.1", 0), handler)
    threading.Thread(target=server.serve_forever, daemon=True).start()
    return f"127.0.0.1:{server.server_port}"


def run(seconds, trusted="authority"):
    return subprocess.run(
        [os.environ["PROGRAM"], "--from", "2025-01-01", "--to", "2025-01-02"],
        env={
            **os.environ,
            "SSL_CERT_FILE": os.path.abspath(f"{trusted}.pem"),
            "POWERHOUSE_URL": f"https://{serve(slow_handshake(seconds))}/powerhouse",
            "BILLING_URL": f"http://{serve(Plain)}/billing",
        },
        capture_output=True, text=True, timeout=120,
    )


WAITS = [0, 12, 18, 21]
with concurrent.futures.ThreadPoolExecutor(len(WAITS) + 1) as pool:
    untrusted = pool.submit(run, 0, "stranger")
    for seconds, result in zip(WAITS, pool.map(run, WAITS)):
        assert (result.returncode, result.stderr) == (0, ""), (seconds, result)
        *_, verdict, _, row = result.stdout.splitlines()
        assert verdict == "Within the allowance" and row.split()[:2] == ["p", "5"], (seconds, result)

refused = untrusted.result()
assert (refused.returncode, refused.stdout) == (1, "") and "certificate" in refused.stderr, refused
