"""Starts the built server. PROGRAM is its path, and PORT is a free port."""
import os
import pathlib
import subprocess

PORT = int(os.environ["PORT"])
NAMES = [f"shard-{i}" for i in range(100)]
LONG_NAMES = [f"{i:064}" for i in range(20)]


def token_of(name):
    return f"{name}-0123456789abcdef"


def read_log():
    return pathlib.Path("server.log").read_text()


def with_server(check, timeout="2m", **settings):
    """Returns what `check` does, on a fresh server that has these variables set."""
    tokens = ",".join(f"{name}:{token_of(name)}" for name in NAMES + LONG_NAMES)
    server = subprocess.Popen(
        [os.environ["PROGRAM"], "--listen", f"127.0.0.1:{PORT}", "--timeout", timeout],
        env={**os.environ, "TOKENS": tokens, **settings},
        stdout=subprocess.PIPE,
        stderr=open("server.log", "w"),
    )
    try:
        assert server.stdout.readline().startswith(b"listening on")
        result = check()
        server.terminate()
        assert server.wait(timeout=10) == 0
        assert "a round failed" not in read_log()
        return result
    finally:
        server.kill()
