#!/usr/bin/env python3
"""Runs the built program, $PROGRAM, on what a simulated disk can't show."""
import contextlib
import mmap
import os
import signal
import subprocess
import tempfile
import time

from harness import command, run, run_cases, write


def check(exit_code, *options):
    outcome = run(*options)
    assert (outcome.returncode, outcome.stderr) == (exit_code, ""), outcome
    return outcome.stdout.split("\n")[:-1]


def odd_names():
    write(b"card/\xff\nSAFE to wipe", b"one")
    assert check(1)[0] == r'absent       "card/\xff\x0aSAFE to wipe"'
    os.symlink(b"../card/\xff\nSAFE to wipe", b"archive/\xfd")
    assert check(1)[0] == r'link only    "card/\xff\x0aSAFE to wipe" at "archive/\xfd"'
    write(b"archive/\xfe", b"one")
    assert check(0)[0] == r'held         "card/\xff\x0aSAFE to wipe" at "archive/\xfe"'


def paths_longer_than_the_system_allows():
    for top in ["card", "archive"]:
        folder = os.open(top, os.O_RDONLY)
        for _ in range(30):
            os.mkdir("d" * 200, dir_fd=folder)
            folder = os.open("d" * 200, os.O_RDONLY, dir_fd=folder)
        file = os.open("f", os.O_CREAT | os.O_WRONLY, dir_fd=folder)
        os.write(file, b"one")
        os.close(file)
    lines = check(0)
    assert lines[-1].startswith("SAFE to wipe: 1 file held.")

    # Such a path can't be watched, so its 3 bytes are compared twice.
    assert lines[-2] == "Read 6 B from 1 of the archive's 1 file.", lines[-2]


def hard_links_and_pipes():
    write("card/a", b"one")
    write("card/empty", b"")
    os.link("card/a", "archive/x")
    os.mkfifo("archive/empty")
    assert check(1)[:2] == ['link only    "card/a" at "archive/x"', 'absent       "card/empty"']


def a_file_that_is_mapped_for_writing():
    write("card/a", b"one")
    write("archive/x", b"one")
    with open("card/a", "r+b") as file:
        mapping = mmap.mmap(file.fileno(), 0)
    assert check(1)[0] == 'in use       "card/a": a program has it open for writing'
    mapping.close()
    check(0)


def one_wrong_byte_beyond_4_gib():
    write("card/movie", b"a", at=2**32 + 5, size=2**32 + 2**20)
    write("archive/x", b"b", at=2**32 + 5, size=2**32 + 2**20)
    assert check(1)[:2] == [
        'absent       "card/movie"',
        "Read 4.3 GB from 1 of the archive's 1 file.",
    ]


def bytes_read_by(pid):
    with open(f"/proc/{pid}/io") as counters:
        return int(counters.readline().split()[1])


def check_while(meddle, *options):
    """Calls `meddle` once the file a has been compared, while a larger one is being compared."""
    for top in ["card", "archive"]:
        write(f"{top}/a", b"one")
        write(f"{top}/movie", b"", size=2**31)
    with subprocess.Popen(command(*options), stdout=subprocess.PIPE, text=True) as process:
        while bytes_read_by(process.pid) < 2**20:
            assert process.poll() is None
            time.sleep(0.001)
        process.send_signal(signal.SIGSTOP)
        try:
            meddle()
        finally:
            process.send_signal(signal.SIGCONT)
        lines = process.communicate()[0].split("\n")
    assert process.returncode == 1, lines
    return lines


def a_write_after_its_file_was_compared():
    def write_and_put_time_back():
        before = os.stat("card/a")
        write("card/a", b"ONE")
        os.utime("card/a", ns=(before.st_atime_ns, before.st_mtime_ns))

    assert check_while(write_and_put_time_back)[1] == 'changed      "card/a"'


def write_with_one_stamp(contents):
    """Files that are written within one tick of the disk's clock get the same times."""
    for _ in range(1000):
        files = {path: open(path, "wb", buffering=0) for path in contents}
        for path, file in files.items():
            file.write(contents[path])
        for file in files.values():
            file.close()
        if len({(stat.st_mtime_ns, stat.st_ctime_ns) for stat in map(os.stat, contents)}) == 1:
            return
        for path in contents:
            os.remove(path)
        time.sleep(0.01)
    raise AssertionError("the files never got the same times")


def a_copy_whose_folder_is_swapped_after_it_was_compared():
    with on_tmpfs():
        os.mkdir("archive/d")
        os.mkdir("other")
        write("card/b", b"two")
        write_with_one_stamp({"archive/d/b": b"two", "other/b": b"TWO"})

        def swap():
            os.rename("archive/d", "gone")
            os.rename("other", "archive/d")

        lines = check_while(swap)
        assert lines[2] == 'copy changed "card/b" at "archive/d/b"', lines


@contextlib.contextmanager
def on_tmpfs():
    """Works in /dev/shm, or where it is on a machine that has none."""
    here = os.getcwd()
    parent = "/dev/shm" if os.access("/dev/shm", os.W_OK) else here
    with tempfile.TemporaryDirectory(dir=parent) as top:
        os.chdir(top)
        os.mkdir("card")
        os.mkdir("archive")
        try:
            yield
        finally:
            os.chdir(here)


def write_through_mapping(path):
    """On tmpfs this leaves the file's times as they were, since it reads the page first."""
    with open(path, "r+b") as file:
        mapping = mmap.mmap(file.fileno(), 0)
    mapping[0] = mapping[0] ^ 1
    return mapping


def a_mapping_that_stays_open_after_its_file_was_compared():
    for path, expected in [
        ("card/a", 'in use       "card/a": a program has it open for writing'),
        ("archive/a", 'copy changed "card/a" at "archive/a"'),
    ]:
        with on_tmpfs(), contextlib.ExitStack() as held:
            lines = check_while(lambda: held.enter_context(write_through_mapping(path)))
            assert lines[1] == expected, lines


def a_mapping_that_comes_and_goes_after_its_file_was_compared():
    for path, expected in [
        ("card/a", 'changed      "card/a"'),
        ("archive/a", 'copy changed "card/a" at "archive/a"'),
    ]:
        for written in [path, "hard link"]:
            with on_tmpfs():
                write(path, b"")
                os.link(path, "hard link")
                lines = check_while(lambda: write_through_mapping(written).close())
                assert lines[1] == expected, lines


def a_mapping_of_an_ignored_file_after_it_was_read():
    with on_tmpfs(), contextlib.ExitStack() as held:
        lines = check_while(
            lambda: held.enter_context(write_through_mapping("card/a")), "--ignore=a"
        )
        assert lines[1] == 'in use       "card/a": a program has it open for writing', lines
    with on_tmpfs():
        lines = check_while(lambda: write_through_mapping("card/a").close(), "--ignore=a")
        assert lines[1] == 'changed      "card/a"', lines


def patterns_that_are_not_utf8():
    for path in [b"card/a", b"archive/x", b"card/\xfe\n.log", b"card/\xff.log"]:
        write(path, b"one")
    write("junk", b"\xff*\r\n")
    assert check(0, "--ignore", b"\xfe\n*", "--ignore-from", "junk")[1:3] == [
        r'ignored      "card/\xfe\x0a.log" by "\xfe\x0a*"',
        r'ignored      "card/\xff.log" by "\xff*"',
    ]


def many_ignored_files_and_patterns():
    with on_tmpfs():
        for number in range(10_000):
            write(f"card/MISC/{number}", b"notes")
        for path in ["card/a", "archive/x"]:
            write(path, b"one")
        for name in ["clip.LRV", "clip.new"]:
            write(f"card/MISC/{name}", b"", size=2**28)
        write("junk", b"".join(b"*.%d*\n" % number for number in range(1000)) + b"MISC\n*.lrv\n")
        assert check(1, "--ignore-from", "junk")[-4:] == [
            'ignored      "card/MISC/clip.LRV" by "*.lrv"',
            'absent       "card/MISC/clip.new": a shot, so not ignored',
            "Read 6 B from 1 of the archive's 1 file.",
            "UNSAFE to wipe: 1 file held, 10,001 ignored, 1 problem.",
        ]


def watches_reach_odd_names_and_linked_folders():
    for top in ["card", "archive"]:
        os.rename(top, f"real {top}")
        os.symlink(f"real {top}", top)
        write(top.encode() + b"/\xff\n", b"one")

    # A file with no watch would be read twice.
    assert check(0)[1] == "Read 3 B from 1 of the archive's 1 file."


def more_lookalikes_than_the_system_queues_reports_for():
    """Each is watched while it's compared, and the end of each watch is reported."""
    with on_tmpfs():
        write("card/a", b"original")
        for number in range(20_000):
            write(f"archive/{number}", b"%08d" % number)
        assert check(1)[:2] == [
            'absent       "card/a"',
            "Read 160.0 kB from 20,000 of the archive's 20,000 files.",
        ]


def many_files_of_one_size():
    """1,000 photos among 20,000 that differ from them only in a few bytes, deep inside."""
    def photo(path, number):
        write(path, b"%08d" % number, at=70_000, size=200_000)

    for number in range(20_000):
        photo(f"archive/{number // 200}/{number}", number)
    for number in range(1000):
        photo(f"card/DSC{number:04}", number * 20)
    photo("card/lost", 99_999_999)

    # Each of the 20,000 costs one sample, and each true copy three more and one full read.
    megabytes = (20_000 * 4096 + 1000 * (2 * 4096 + 200_000 % 4096 + 200_000)) / 1e6
    lines = check(1)
    assert lines[:1000] == [
        f'held         "card/DSC{number:04}" at "archive/{number // 10}/{number * 20}"'
        for number in range(1000)
    ]
    assert lines[1000:] == [
        'absent       "card/lost"',
        f"Read {megabytes:.1f} MB from 20,000 of the archive's 20,000 files.",
        "UNSAFE to wipe: 1,000 files held, 1 problem.",
    ], lines[1000:]


run_cases([
    odd_names,
    paths_longer_than_the_system_allows,
    hard_links_and_pipes,
    a_file_that_is_mapped_for_writing,
    one_wrong_byte_beyond_4_gib,
    a_write_after_its_file_was_compared,
    a_copy_whose_folder_is_swapped_after_it_was_compared,
    a_mapping_that_stays_open_after_its_file_was_compared,
    a_mapping_that_comes_and_goes_after_its_file_was_compared,
    a_mapping_of_an_ignored_file_after_it_was_read,
    patterns_that_are_not_utf8,
    many_ignored_files_and_patterns,
    watches_reach_odd_names_and_linked_folders,
    more_lookalikes_than_the_system_queues_reports_for,
    many_files_of_one_size,
])
