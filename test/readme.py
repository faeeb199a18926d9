#!/usr/bin/env python3
"""Runs README.md's example on the built server, and checks that it prints what's shown."""
import os
import pathlib
import re
import subprocess

readme = (pathlib.Path(__file__).resolve().parent.parent / "README.md").read_text()
start, *example = re.findall(r"```sh\n(.*?)```", readme.replace("7400", os.environ["PORT"]), re.S)
build, serve = start.splitlines()
assert build == "stet build"  # PROGRAM is built already.

command = "exec env " + serve.replace("tmp/main", '"$PROGRAM"')
server = subprocess.Popen(["bash", "-c", command], stdout=subprocess.PIPE)
try:
    assert server.stdout.readline().startswith(b"listening on")
    typed = "".join(example)
    printed = subprocess.check_output(["bash", "-ec", typed], text=True, timeout=60)
    assert printed.splitlines() == re.findall(r"^#> (.*)", typed, re.M), printed
    assert "ABORT" in printed  # So the check wasn't idle.
finally:
    server.kill()
