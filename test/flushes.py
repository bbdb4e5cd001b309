#!/usr/bin/env python3
"""Uses strace to see what the built program, $PROGRAM, asks Linux to flush, and to fail that."""
import errno
import os
import re
import shutil
import subprocess
import sys

if not shutil.which("strace") or subprocess.run(["strace", "-o", "trace", "true"]).returncode:
    with open(os.environ["SKIP_FILE"], "w") as reason:
        reason.write("strace can't be run")
    sys.exit()


def check(exit_code, *options, error=None):
    """Returns the report's first line, and each flush as its call and its path."""
    command = ["strace", "-f", "-y", "-o", "trace", "-e", "trace=/sync"]
    if error:
        command += ["-e", f"inject=fsync:error={error}"]
    command += [os.environ["PROGRAM"], *options, "card", "archive"]
    run = subprocess.run(command, capture_output=True, text=True, timeout=120)

    # A development build, which stet test may use, notes each kind of call that failed. Any build
    # has a note for ENOENT.
    notes = r"(?m)^(Disk\.(sync|close) failed: |a file that was synced has been removed).*\n"
    stderr = re.sub(notes, "", run.stderr) if error else run.stderr
    assert (run.returncode, stderr) == (exit_code, ""), run
    with open("trace") as trace:
        calls = re.findall(r"(\w*sync\w*)\((?:\d+<(.*?)>)?", trace.read())
    return run.stdout.split("\n")[0], sorted((call, os.path.relpath(path)) for call, path in calls)


for path, text in {
    "card/a": "one",
    "card/a twin": "one",
    "card/b": "two",
    "archive/2027/01/x": "one",
    "archive/2027/y": "two",
    "archive/other/z": "six",
}.items():
    os.makedirs(os.path.dirname(path), exist_ok=True)
    with open(path, "w") as file:
        file.write(text)

due = [
    ("fsync", f"archive{below}") for below in ["", "/2027", "/2027/01", "/2027/01/x", "/2027/y"]
]
files = '"card/a" at "archive/2027/01/x"'
assert check(0) == check(0, "--quick") == (f"held         {files}", due)

for error in ["EINVAL", "EOPNOTSUPP", "ENOSYS"]:
    assert check(0, error=error) == (f"held         {files}", due), error

for error, reason in [
    ("EIO", "the system reported an error"),
    ("ENOSPC", "the disk is full"),
    ("EROFS", "the disk is read-only"),
]:
    assert check(1, error=error) == (f"not saved    {files}: {reason}", due), error

# No other error lets a copy count. An interrupted flush is tried again, so that one never ends.
excused = {errno.EINVAL, errno.EOPNOTSUPP, errno.ENOSYS, errno.EINTR}
for number in errno.errorcode.keys() - excused:
    assert check(1, error=number)[0].startswith(f"not saved    {files}: "), number
