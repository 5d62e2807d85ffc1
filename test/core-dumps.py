#!/usr/bin/env python3
"""Aborts the built program while it holds the table, and checks that it can't dump core."""
import contextlib
import glob
import os
import resource
import signal
import subprocess
import sys
import time
from pathlib import Path

PROGRAM = os.environ["PROGRAM"]
CONVERT = [PROGRAM, *"convert export --plan plan.csv --vault vault --delivery out --set one".split()]


def full_pipe():
    """Returns a descriptor on which the next write waits, since nothing reads the other end."""
    _, writer = os.pipe()
    os.set_blocking(writer, False)
    with contextlib.suppress(BlockingIOError):
        while True:
            os.write(writer, b"x")
    os.set_blocking(writer, True)
    return writer


_, hard_limit = resource.getrlimit(resource.RLIMIT_CORE)
if hard_limit == 0:
    Path(os.environ["SKIP_FILE"]).write_text("core dumps can't be turned on here")
    sys.exit()
resource.setrlimit(resource.RLIMIT_CORE, (hard_limit, hard_limit))

os.mkdir("export")
os.mkdir("out")
Path("plan.csv").write_text("file,column,treatment,group\n*.csv,name,name,person\n")
for name in ("first", "second"):
    Path(f"export/{name}.csv").write_text("name\nMargaret\n")
subprocess.run([PROGRAM, "init", "--vault", "vault"], check=True)

# The run gets stuck as it reports its first file.
process = subprocess.Popen(CONVERT, stdout=full_pipe())
try:
    deadline = time.monotonic() + 30
    while not glob.glob("vault/staging/*/first.csv"):
        assert process.poll() is None and time.monotonic() < deadline
        time.sleep(0.01)

    assert resource.prlimit(process.pid, resource.RLIMIT_CORE) == (0, 0)
    process.send_signal(signal.SIGABRT)
    assert process.wait(timeout=30) == -signal.SIGABRT
finally:
    process.kill()

assert sorted(os.listdir()) == ["export", "out", "plan.csv", "vault"]
assert os.listdir("out") == []
