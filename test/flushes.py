#!/usr/bin/env python3
"""Uses strace to see what the built program, $PROGRAM, asks Linux to flush, and to fail that."""
import errno
import os
import re
import shutil
import subprocess
import sys

from harness import run, write

if not shutil.which("strace") or subprocess.run(["strace", "-o", "trace", "true"]).returncode:
    with open(os.environ["SKIP_FILE"], "w") as reason:
        reason.write("strace can't be run")
    sys.exit()


def check(exit_code, *options, error=None):
    """Returns the report's first line, and each flush as its call and its path."""
    strace = ["strace", "-f", "-y", "-o", "trace", "-e", "trace=/sync"]
    if error:
        strace += ["-e", f"inject=fsync:error={error}"]
    outcome = run(*options, under=strace)

    # A development build, which stet test may use, notes each kind of call that failed. Any build
    # has a note for ENOENT.
    notes = r"(?m)^(Disk\.(sync|close) failed: |a file that was synced has been removed).*\n"
    stderr = re.sub(notes, "", outcome.stderr) if error else outcome.stderr
    assert (outcome.returncode, stderr) == (exit_code, ""), outcome
    with open("trace") as trace:
        calls = re.findall(r"(\w*sync\w*)\((?:\d+<(.*?)>)?", trace.read())
    flushes = sorted((call, os.path.relpath(path)) for call, path in calls)
    return outcome.stdout.split("\n")[0], flushes


for path, data in {
    "card/a": b"one",
    "card/a twin": b"one",
    "card/b": b"two",
    "archive/2027/01/x": b"one",
    "archive/2027/y": b"two",
    "archive/other/z": b"six",
}.items():
    write(path, data)

due = [
    ("fsync", f"archive{below}") for below in ["", "/2027", "/2027/01", "/2027/01/x", "/2027/y"]
]
files = '"card/a" at "archive/2027/01/x"'
assert check(0) == check(0, "--quick") == (f"held         {files}", due)

for error in ["EINVAL", "EOPNOTSUPP", "ENOSYS"]:
    assert check(0, error=error) == (f"held         {files}", due), error

for error, reason in [
    ("EIO", "the system reported an error"),
    ("ENOSPC", "the disk is full"),
    ("EROFS", "the disk is read-only"),
]:
    assert check(1, error=error) == (f"not saved    {files}: {reason}", due), error

# No other error lets a copy count. An interrupted flush is tried again, so that one never ends.
excused = {errno.EINVAL, errno.EOPNOTSUPP, errno.ENOSYS, errno.EINTR}
for number in errno.errorcode.keys() - excused:
    assert check(1, error=number)[0].startswith(f"not saved    {files}: "), number
