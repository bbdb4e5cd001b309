# Safe to Wipe

Checks that every file on a memory card is held somewhere in an archive, under any name, and reads as little of the archive as it can. It's for Linux, and changes nothing.

    stet release -o out/safe-to-wipe
    out/safe-to-wipe CARD ARCHIVE

It exits with 0 if it's safe to wipe the card, 1 if it isn't, and 2 if there's no verdict. To try it:

    mkdir -p /tmp/demo/card /tmp/demo/archive
    for name in a b c d; do echo "photo $name" > /tmp/demo/card/$name.jpg; done
    cp /tmp/demo/card/a.jpg /tmp/demo/archive/beach.jpg
    head -c 7 /tmp/demo/card/b.jpg > /tmp/demo/archive/tmp01
    ln -s ../card/c.jpg /tmp/demo/archive/c.jpg
    out/safe-to-wipe /tmp/demo/card /tmp/demo/archive

It prints:

    held         "/tmp/demo/card/a.jpg" at "/tmp/demo/archive/beach.jpg"
    cut short    "/tmp/demo/card/b.jpg" at "/tmp/demo/archive/tmp01": 7 of 8 bytes
    link only    "/tmp/demo/card/c.jpg" at "/tmp/demo/archive/c.jpg"
    absent       "/tmp/demo/card/d.jpg"
    Read 30 B from 2 of the archive's 2 files.
    UNSAFE to wipe: 1 file held, 3 problems.

| Line | Meaning |
|-|-|
| held | Every byte matches this separate file. |
| absent | No copy was found. |
| cut short | The archive has only the start of the file. This is the longest. |
| link only | The archive has only a hard or symbolic link back to the card. |
| unreadable | The file or folder on the card couldn't be read. |
| changed, appeared | It was changed, removed, added or opened for writing during the check. |
| copy changed | The copy matched, and then changed, was opened for writing or couldn't be reached. |
| in use | A program has the card's file open for writing. |
| not a file | The card has a symbolic link, a pipe or a device. |
| not searched | This part of the archive couldn't be used. Only this and `held` allow a verdict of safe. |

## How it reads so little
1. **Size.** It lists the archive, and keeps the files that have the size of one on the card. It tries those with a card file's time or name first, and stops when all are found.
2. **Samples.** It finds where the card's files of that size differ from each other, and reads 4 KiB of a candidate there. That leaves one card file at most, and usually none.
3. **Every byte** of what's left is compared.

At the end it looks at the whole card and at each copy again.

If a file is missing, any smaller file could be its cut-short copy, so each costs a sample. On a slow archive, pass `--quick` to skip that. The verdict is the same, and such files are listed as absent.

A card of 5,000 files (1 GB), against a million files of which 100,000 had the same size, took 4 s and 270 MB with the listings cached. With one file missing it took 17 s, or 4 s with `--quick`.

## What's proved
- When the comparison reports a whole match, the two files have the same bytes, provided that neither changed while it was read. A shorter match is the start of the card's file.
- The program exits with 0 after a check only if the judgment was safe. A judgment is safe only if:
  - neither listing of the card, before and after, met anything unreadable;
  - both have the same names, sizes and times;
  - each thing listed is a folder, or a file with a whole match and no recorded failure;
  - and each copy is none of the card's listed files, and had the same size and times at the end.
- It makes no call that changes a file.

## What's only tested
- That the listings are complete, that failures are recorded, and that the judgment is given the right listings and matches. Tests change a file, or fail the disk, at each file operation of a check.
- That a copy, a link or a cut-short copy is found when there is one, against a plain model.
- How much is read, and the report's wording.

## What it can't see
- A change that leaves a file's size and times as they were. It waits out the disk's clock tick, and refuses a file that's open for writing, but Linux only reveals that to the file's owner or root, on a local disk.
- The card shown again as a different file system, as by a network share, FUSE or an overlay. Its files would pass for copies.
- Whether a fresh copy has reached its disk, since it reads through the system's cache. Run `sync` before you wipe.
