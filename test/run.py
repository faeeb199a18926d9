#!/usr/bin/env python3
"""Runs the built server on real sockets. PROGRAM is its path, and PORT is a free port."""
import os
import socket
import subprocess

PORT = int(os.environ["PORT"])
NAMES = [f"shard-{i}" for i in range(100)]


def token_of(name):
    return f"{name}-0123456789abcdef"


class Shard:
    def __init__(self, name):
        self.stream = socket.create_connection(("127.0.0.1", PORT), timeout=60).makefile("rw")
        assert self.call([f"HELLO {token_of(name)}"]) == [f"OK {name}"]
        self.session = self.call(["JOIN"])[0].removeprefix("OK ")

    def call(self, lines):
        self.stream.write("\n".join(lines) + "\n")
        self.stream.flush()
        reply = []
        while not reply or not reply[-1].startswith(("OK", "ERR")):
            line = self.stream.readline()
            assert line, "the server closed the connection"
            reply.append(line.rstrip("\n"))
        return reply


def main():
    server = subprocess.Popen(
        [os.environ["PROGRAM"], "--listen", f"127.0.0.1:{PORT}"],
        env={**os.environ, "TOKENS": ",".join(f"{name}:{token_of(name)}" for name in NAMES)},
        stdout=subprocess.PIPE,
    )
    try:
        assert server.stdout.readline().startswith(b"listening on")
        shards = [Shard(name) for name in NAMES]
        assert len({shard.session for shard in shards}) == len(shards)
        server.terminate()
        assert server.wait(timeout=10) == 0
    finally:
        server.kill()


main()
