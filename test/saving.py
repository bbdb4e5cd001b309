#!/usr/bin/env python3
"""Runs the built program, $PROGRAM, with --save, on a real disk and with real streams."""
import os
import re
import stat
import subprocess

from harness import run, run_cases, write

OLDER = b"UNSAFE to wipe: 0 files held, 1 problem.\n"


def read(path):
    with open(path, "rb") as file:
        return file.read()


def save(file, exit_code=0):
    outcome = run("--save", file)

    # Only a development build, which stet test may use, notes that a file had hard links.
    stderr = re.sub(r"^A saved file had other names .*\n", "", outcome.stderr)
    assert (outcome.returncode, stderr) == (exit_code, ""), outcome
    assert read(file) == outcome.stdout.encode()
    return outcome.stdout


def everything():
    """Describes each name here that isn't a folder."""
    paths = [os.path.join(folder, name) for folder, _, names in os.walk(".") for name in names]
    return {
        path: (info.st_mode, info.st_mtime_ns, stat.S_ISREG(info.st_mode) and read(path))
        for path, info in zip(paths, map(os.lstat, paths))
    }


def refuse(file, message, stdout=subprocess.PIPE):
    before = everything()
    outcome = run("--save", file, stdout=stdout)
    assert outcome.returncode == 2 and not outcome.stdout, outcome
    assert message in outcome.stderr.splitlines()[-1], outcome
    assert everything() == before


def any_spelling_of_the_file_gives_the_same_report():
    os.symlink("archive", "folder")
    os.symlink("archive/r", "link")
    first = save("link")
    for file in ["archive/r", "./archive/./r", "card/../archive//r", "folder/r", "link"]:
        assert save(file) == save(os.path.abspath(file)) == first, file
    assert os.path.islink("link")
    os.remove("archive/r")
    for file in [b"archive/\xff\n", b"archive/" + b"n" * 255]:
        assert save(file) == save(file) == first, file
        os.remove(file)
    assert os.listdir("archive") == ["x"]


def no_route_reaches_the_card_or_the_copy():
    for path in ["card/a", "archive/x"]:
        write(path, OLDER)  # Anything else is refused wherever it is.
    os.symlink("card", "folder")
    os.symlink("card/new", "dangling")
    os.link("card/a", "hard")
    for file in ["card/new", "card/./a", "folder/new", "dangling", "hard"]:
        refuse(file, "it's on the card")
    os.symlink("archive/x", "link")
    for file in ["archive/x", "archive/./x", "link"]:
        refuse(file, "it's the only copy")


def a_hard_link_to_the_copy_is_replaced_and_the_copy_stays():
    os.link("archive/x", "hard")
    refuse("hard", "it isn't empty or an earlier report")
    for path in ["card/a", "archive/x"]:
        write(path, OLDER)
    save("hard")
    assert read("archive/x") == OLDER


def a_file_of_any_size_is_left_alone():
    """The first is too large to hold or to read, and the second has no line's start but its own."""
    for size, ending in [(2**40, b"\nthe end"), (2**31, b"the end")]:
        write("clip", ending, at=size)
        before = os.stat("clip")
        outcome = run("--save", "clip")
        assert (outcome.returncode, outcome.stdout) == (2, ""), outcome
        assert "\"clip\": it isn't empty or an earlier report" in outcome.stderr, outcome
        after = os.stat("clip")
        assert (after.st_ino, after.st_ctime_ns) == (before.st_ino, before.st_ctime_ns)


def only_a_regular_file_is_saved():
    os.mkfifo("pipe")
    for file in ["pipe", "archive", "new/", "archive/x/", "/dev/null", "/dev/stdout"]:
        refuse(file, f"can't save the report to \"{file}\"")


def a_report_that_is_lost_is_not_kept():
    os.symlink("archive/r", "link")
    reader, closed_pipe = os.pipe()
    os.close(reader)
    with open("/dev/full", "wb") as full:
        for _ in ["with no file", "with an older one"]:
            for file in ["archive/r", "link"]:
                for stdout in [full, closed_pipe]:
                    refuse(file, "the report was lost", stdout)
            write("archive/r", OLDER)
            os.chmod("archive/r", 0o640)
            os.utime("archive/r", (1000, 1000))


def a_long_report_is_whole():
    for number in range(20_000):
        write(f"card/{number:0100}", b"lost")
    for _ in ["with no file", "with that report"]:
        assert len(save("archive/r", exit_code=1).splitlines()) == 20_003


cases = [
    any_spelling_of_the_file_gives_the_same_report,
    no_route_reaches_the_card_or_the_copy,
    a_hard_link_to_the_copy_is_replaced_and_the_copy_stays,
    a_file_of_any_size_is_left_alone,
    only_a_regular_file_is_saved,
    a_report_that_is_lost_is_not_kept,
    a_long_report_is_whole,
]
run_cases(cases, files={"card/a": b"one", "archive/x": b"one"})
