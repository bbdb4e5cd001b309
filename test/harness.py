"""What the scripts here share: writing files, and running the built program, $PROGRAM."""
import os
import subprocess


def write(path, data, at=0, size=None):
    """Makes any missing folders. Leaves a hole where there's no data, so a large file is free."""
    os.makedirs(os.path.dirname(path) or ".", exist_ok=True)
    with open(path, "wb") as file:
        file.seek(at)
        file.write(data)
        if size is not None:
            file.truncate(size)


def command(*options):
    return [os.environ["PROGRAM"], *options, "card", "archive"]


def run(*options, stdout=subprocess.PIPE, under=()):
    """Checks card against archive, perhaps under another program. The outputs are text, just as
    they were printed."""
    outcome = subprocess.run(
        [*under, *command(*options)], stdout=stdout, stderr=subprocess.PIPE, timeout=120
    )
    outcome.stdout = (outcome.stdout or b"").decode()
    outcome.stderr = outcome.stderr.decode()
    return outcome


def run_cases(cases, files=None):
    """Runs each case in a new folder, which has a card, an archive and these files."""
    for case in cases:
        print(case.__name__, flush=True)
        for top in ["card", "archive"]:
            os.makedirs(f"case/{top}")
        os.chdir("case")
        for path, data in (files or {}).items():
            write(path, data)
        case()
        os.chdir("..")
        subprocess.run(["rm", "-r", "case"], check=True)
