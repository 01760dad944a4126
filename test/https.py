#!/usr/bin/env python3
# Runs the built program against a powerhouse that speaks https, and is slow to begin its side of
# each handshake. The runs go side by side, since they only wait.
import concurrent.futures
import os
import pathlib
import shutil
import ssl
import subprocess
import sys
import time

from harness import Village, handler_for, run, serving

if not shutil.which("openssl"):
    pathlib.Path(os.environ["SKIP_FILE"]).write_text("it needs openssl, to make certificates")
    sys.exit()


def make_certificate(name, *options):
    subprocess.run(
        ["openssl", "req", "-x509", "-newkey", "rsa:2048", "-nodes", "-days", "2", "-subj", f"/CN={name}",
         "-keyout", f"{name}.key", "-out", f"{name}.pem", *options],
        check=True, capture_output=True,
    )


make_certificate("authority")
make_certificate("stranger")
make_certificate(
    "powerhouse", "-CA", "authority.pem", "-CAkey", "authority.key",
    "-addext", "subjectAltName=IP:127.0.0.1", "-addext", "basicConstraints=CA:FALSE",
)
context = ssl.SSLContext(ssl.PROTOCOL_TLS_SERVER)
context.load_cert_chain("powerhouse.pem", "powerhouse.key")


def readings(meter, used):
    ends = [("2025-01-01T00:00:00+05:45", 0), ("2025-01-02T00:00:00+05:45", used)]
    return [{"meter": meter, "at": at, "kwh": kwh} for at, kwh in ends]


Plain = handler_for(Village(
    wiring={"nodes": [{"id": "p", "metered": True}], "households": [{"id": "h", "node": "p"}]},
    branches=readings("p", 100),
    households=readings("h", 95),
))


def slow_handshake(seconds):
    def handle(connection, address, server):
        time.sleep(seconds)
        try:
            with context.wrap_socket(connection, server_side=True) as secured:
                Plain(secured, address, server)
        except OSError:
            pass  # The program gave up, or didn't trust the certificate.

    return handle


def run_after(seconds, trusted="authority"):
    with serving(slow_handshake(seconds), "https") as powerhouse, serving(Plain) as billing:
        options = ["--from", "2025-01-01", "--to", "2025-01-02"]
        return run(powerhouse, billing, options, timeout=120, SSL_CERT_FILE=os.path.abspath(f"{trusted}.pem"))


WAITS = [0, 12, 18, 21]
with concurrent.futures.ThreadPoolExecutor(len(WAITS) + 1) as pool:
    untrusted = pool.submit(run_after, 0, "stranger")
    for seconds, result in zip(WAITS, pool.map(run_after, WAITS)):
        assert (result.returncode, result.stderr) == (0, ""), (seconds, result)
        *_, verdict, _, row = result.stdout.splitlines()
        assert verdict == "Within the allowance" and row.split()[:2] == ["p", "5"], (seconds, result)

refused = untrusted.result()
assert (refused.returncode, refused.stdout) == (1, "") and "certificate" in refused.stderr, refused
