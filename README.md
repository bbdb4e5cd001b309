# Safe to Wipe

Checks that every file on a memory card is held somewhere in an archive, under any name, and reads as little of the archive as it can. It's for Linux. It flushes the copies to their disk, and changes nothing, unless you ask it to save its report.

    stet release -o out/safe-to-wipe
    out/safe-to-wipe CARD ARCHIVE

It exits with 0 if it's safe to wipe the card, 1 if it isn't, and 2 if there's no verdict. A card with nothing but folders gets none, since it may be a mount point whose card isn't mounted. Nor does one whose files are all ignored. To try it:

    mkdir -p /tmp/demo/card /tmp/demo/archive
    for name in a b c d; do echo "photo $name" > /tmp/demo/card/$name.jpg; done
    cp /tmp/demo/card/a.jpg /tmp/demo/archive/beach.jpg
    head -c 7 /tmp/demo/card/b.jpg > /tmp/demo/archive/tmp01
    ln -s ../card/c.jpg /tmp/demo/archive/c.jpg
    out/safe-to-wipe /tmp/demo/card /tmp/demo/archive

It prints:

    held         "/tmp/demo/card/a.jpg" at "/tmp/demo/archive/beach.jpg"
    cut short    "/tmp/demo/card/b.jpg" at "/tmp/demo/archive/tmp01": 7 of 8 bytes
    link only    "/tmp/demo/card/c.jpg" at "/tmp/demo/archive/c.jpg"
    absent       "/tmp/demo/card/d.jpg"
    Read 30 B from 2 of the archive's 2 files.
    UNSAFE to wipe: 1 file held, 3 problems.

| Line | Meaning |
|-|-|
| held | Every byte matches this separate file, which has been flushed. |
| ignored | This pattern lets the file go without a copy. |
| absent | No copy was found. If a pattern covers the file, the line ends with `a shot, so not ignored`. |
| cut short | The archive has only the start of the file. This is the longest. |
| link only | The archive has only a hard or symbolic link back to the card. |
| unreadable | The file or folder on the card couldn't be read, or is hidden by a namesake, as on a damaged card: its folder lists the name twice, or lists an earlier one that leads to the same folder, or to the same file with a link count of 1. |
| changed, appeared | It was changed, removed, added or opened for writing during the check. |
| copy changed | The copy matched, and then changed, was opened for writing or couldn't be reached. |
| not saved | The copy matched, but it or a folder that leads to it couldn't be flushed, even if the reason is that the disk is read-only. No other copy is tried. |
| in use | A program has the card's file open for writing. |
| not a file | The card has a symbolic link, a pipe or a device. |
| not searched | This part of the archive couldn't be used, or is a trash folder. Only this, `held` and `ignored` allow a verdict of safe. |

A folder at any depth below ARCHIVE is a *trash folder* if its name begins with `.Trash`, or is `$RECYCLE.BIN`, `#recycle` or `@Recycle`, with A to Z in either case. Nothing in it is read, counted, or listed as a copy or a link. That doesn't apply to ARCHIVE itself, or to the card. **Other trash isn't recognized,** such as `.local/share/Trash` or a photo library's own, so a copy there counts.

## Keeping the report
    out/safe-to-wipe --save ARCHIVE/2027/report.txt CARD ARCHIVE

With `--save FILE`, the report is printed as usual, and FILE gets the same bytes, whether the verdict is safe or unsafe. FILE is replaced in one step, and flushed, before anything is printed. It may be in the archive, and isn't counted among the archive's files.

If there's no verdict, FILE is left as it was, or isn't made. There's none, and the error names FILE, if:
- it can't be saved, as when its folder is missing, or it's a folder, a pipe or a device;
- it's neither empty nor an earlier report;
- it's on the card, by any route, where it would be wiped;
- or it's the only copy of a file on the card, or such a copy has the name of its temporary file.

**An existing FILE is replaced only if it's empty or an earlier report,** which is a file whose last line begins with `SAFE to wipe: ` or `UNSAFE to wipe: `. Anything else is refused before the card is read, and also if it comes to be at FILE during the check. An empty file or a report may be replaced though it's the only copy of a file that's ignored or couldn't be compared. What's replaced is held in memory meanwhile, to be put back if the report can't be printed.

## Ignoring housekeeping files
Name the files that need no copy with `--ignore PATTERN`, or with `--ignore-from FILE`, which has a pattern on each line. Both can be repeated. Here's a FILE to start from:

    # Empty lines, and those that begin with #, are skipped.

    # Desktops
    .DS_Store
    ._*
    /.fseventsd/
    /.Spotlight-V100/
    /System Volume Information/
    Thumbs.db

    # Cameras' indexes
    /AVF_INFO/
    CANONMSC/
    /PRIVATE/M4ROOT/STATUS.BIN
    /PRIVATE/SONY/SONYCARD.IND

    # Previews. These are shots, so their endings have to be spelled out.
    *.LRV
    THMBNL/*.JPG

A pattern is names joined by `/`, and matches a file or folder whose path below CARD ends with them. A leading `/` makes it match the whole path, and a trailing one only folders. `*` is any part of one name, A to Z match in either case, and nothing else is special. It covers the files that it matches, and all those below the folders that it matches. There's no verdict if a pattern begins with `!` or has a name that's empty, `.` or `..`, or if a FILE can't be read.

A covered file is ignored, unless it's a *shot*. Whatever its name, that's a file that:
- has over 20,000,000 bytes;
- or begins with `II`, `MM`, `RIFF`, `FUJIFILM`, the bytes FF D8, or the bytes 06 0E 2B 34;
- or has `ftyp` at offset 4, or `G` at both offsets 4 and 196.

A shot is ignored only by a pattern that matches the file itself, and whose last name has a dot that no `*` follows. `*.LRV` does that. `PRIVATE`, `*` and `C0001.*` don't, so the clips that they cover are checked as usual. **A small shot in another format, such as a PNG or an MP3, isn't recognized,** and is ignored by any pattern that covers it.

Each ignored file is listed with the first pattern that ignores it, taking each `--ignore` before any FILE. It costs nothing in the archive, but it's read to its end, and is a problem if it's unreadable, changes or is open for writing. No pattern excuses an unreadable folder, a link, a pipe, a device, or something that appears.

## How it reads so little
1. **Size.** It lists the archive, and keeps the files that have the size of one on the card. It tries those with a card file's time or name first, and stops when all are found.
2. **Samples.** It finds where the card's files of that size differ from each other, and reads 4 KiB of a candidate there. That leaves one card file at most, and usually none.
3. **Every byte** of what's left is compared.

Then, even with `--quick`, it flushes each copy to its disk, and each folder from the copy's up to ARCHIVE, once each.

Meanwhile it has Linux watch each card file and each copy (by inotify), since on tmpfs a write through a mapping may not change a file's times. The card's watches start as soon as it's listed, before ARCHIVE is opened. If a file can't be watched, as when the system has run out of watches or the path is over 4,095 bytes, it's compared a second time. So is one whose path leads to another inode by the end. An ignored file is read a second time instead, and has to have the same SHA-256. Last, it looks for writers, and at the whole card and each copy again.

If a file is missing, any smaller file could be its cut-short copy, so each costs a sample. On a slow archive, pass `--quick` to skip that. The verdict is the same, and such files are listed as absent.

A card of 5,000 files (1 GB), against a million files of which 100,000 had the same size, took 4 s and 270 MB with the listings cached. With one file missing it took 17 s, or 4 s with `--quick`. The flushes come on top of that: 0.3 s for 5,000 copies that were already on a fast disk, and for fresh ones as long as they take to write.

## What's proved
These hold for every run that doesn't crash, and take the system's answers as true. They're about the verdict. **The report's other lines are only tested,** such as which copy a `held` line names, and that each ignored file has a line.

- **The verdict is about the folders that you named.** There's one check, which reads each original from CARD and each copy from ARCHIVE.
- **The last line and the exit code give that verdict.** The report's last line begins with SAFE or UNSAFE to match it. A check exits with 0 only once SAFE is printed, 1 only once UNSAFE is, and 2 only if something was refused or failed. Nothing but the report or `--help` goes to standard output. The exit codes of `--help` (0) and of a refused command line (2) are only tested.
- **The verdict is safe only if:**
  - the card was listed before the search and again at the end, and neither listing met anything unreadable;
  - both listings have the same names, sizes and times;
  - each thing listed is a folder, a file with a whole copy, or an ignored file, and no failure was recorded for any of those files;
  - at least one file has a whole copy;
  - no copy was seen to be one of the card's own files, going by device and inode numbers;
  - each copy had the same size and times at the end;
  - and each copy, and each folder from its own up to ARCHIVE, was flushed, unless the system answered that it has no such operation.
- **A whole copy has the same bytes as the card's file,** and one that's cut short is the start of it, provided that neither file changed while it was read. No copy counts without a full comparison.
- **No copy is in a trash folder,** going by the names on its path below ARCHIVE. That each such folder gets its line, and that nothing in it is counted or listed as a link, is only tested.
- **A shot is ignored only if one of your patterns spells out its ending,** provided that the file didn't change while it was read. That is, the pattern and the file's name have the same ending, such as `.LRV`, in either case and with no `*` in it. No file is ignored without a pattern from `--ignore` or `--ignore-from`. That the rest of the pattern matches is only tested, and so is splitting a FILE into patterns.
- **A listing of the card leaves out nothing in silence.** Unless it reports something unreadable, it has every name that the system gave for every folder, with its kind, size and times. And no folder listed a name twice, or two names for one folder, or for one file whose link count is 1.
- **The last look is fresh.** It comes after the card and the copies have been read, and the copies flushed. It opens CARD and ARCHIVE again by name, and they have to be the very folders that were searched.
- **The card's watches are asked for early:** after its listing, and before ARCHIVE is opened or the check waits. That each file then gets one is only tested.
- **No held or ignored file skips the look for writers.** Neither it nor its copy was found open for writing, or had a write on record from its watch. If either had no watch, or its path had come to lead to another inode, it was read a second time, and a copy had to match again.
- **The report that's saved is the one that's printed.** With `--save`, it's printed only after one save of those very bytes to FILE has succeeded. Once it's printed, FILE isn't saved again or removed.
- **A save begins only if FILE was just found to be missing, empty or a report.** So does putting it back. That the look is at the very file that's then replaced, and that there's another before the card is read and one just before the rename, is only tested.
- **If FILE is found to be on the card, there's no verdict.** And an archive file that the save is found to replace never counts as a copy. Finding those is only tested.
- **Without `--save`, it changes no file,** apart from flushing. With it, it only saves FILE (or what that links to), removes it or sets its times, and only after the check has a verdict. A save goes by way of a temporary file beside it. Linux may still update the access time of what's read, unless the disk is mounted read-only or with `noatime`.

## What's only tested
- That a copy's watch starts in time, that each writer is reported and the report kept, and that the look for writers finds one. Tests write a file without changing its times at each file operation from the card's listing up to the last look, and through real mappings on tmpfs.
- That a change shows in the last look, and that a failed read is recorded. Tests fail the disk at each file operation of a check, and change a file or swap a disk or a folder at each one up to the last look. A swap or an unmount is simulated by pointing a link elsewhere.
- That nothing else is flushed, and nothing twice; that a failed flush is a problem only for the files that rest on it; that a write during the flushing is found, even without a watch; and that what's swapped in meanwhile is flushed too. Tests cut the power on a simulated disk, and watch and fail the built program's calls with strace.
- That a card whose files all have copies is called safe, and that a link or a cut-short copy is found when there is one, against a plain model. The proofs would allow a check that finds nothing.
- Which patterns are refused, and which files a pattern covers or spells out, against a slow model on every short name and path. That a covered file that isn't a shot is ignored, and by the first such pattern. The proofs would allow a check that ignores nothing.
- That an ignored file is read to its end, that a second reading finds a change, and that nothing in the archive is opened or flushed for it.
- Which of two namesakes is listed as unreadable, and that real hard links aren't. No real FAT disk has been tried.
- That a card with nothing but folders or ignored files, or an archive inside the card, gets no verdict.
- That FILE is known to be on the card, or to be a file's only copy, through links and in another case, and that otherwise the check goes as if it weren't there, whatever the copies beside it are called. No real second mount has been tried.
- That an empty FILE or a report isn't refused, and that a shot, a pipe, a folder or a link that arrives at FILE is left alone. Tests put each there at each file operation up to the last look.
- That FILE is whole, and is as it was if there's no verdict. Tests fail each call to the disk, kill the program and cut the power at each file operation, lose the output, and run two checks at once.
- How much is read, how long the check waits for a file that has just changed, and the wording of the report, apart from its last line's first word.

## What it can't see
- A change at the very start, before it has listed that file or folder on the card. It first reads the files that `--ignore-from` names and the end of the one that `--save` names, and then lists the card. A write that leaves the times alone, or an opening for writing, goes unseen a little longer: until the whole card is listed and that file's watch has started, or until it's first read if it has no watch. For a copy, that's until it's compared. In each case the file is read after the change.
- A change after its last look at a file. For a write that leaves the times alone, that's the look for writers, or the second comparison or reading if the file has no watch. For a swap of a folder in the archive that brings in a file of the same name, size and times, it's the look at the inode or the second comparison. A folder that's moved away and back after its flush, or made again with the same inode number, isn't flushed again.
- A write that leaves the times alone and that Linux doesn't report: one from another machine, or from a program that still has the file open at the end. Linux reveals such a program only to the file's owner or root, on a local disk.
- That the card isn't mounted, if its mount point has a stray file. That file is checked as if it were the card.
- The card shown again as a different file system, as by a network share, FUSE or an overlay. Its files would pass for copies, since refusing such file systems would refuse every archive on a NAS.
- That a copy is really an ignored file with the same bytes, if one of a FAT card's subfolders is also mounted inside the archive, the file has no watch, and FAT renumbers it after it's read.
- A file on a damaged card that its folder doesn't list, or whose name leads to a file in another folder. Nor one that's hidden by a namesake in another case, if the system gives the two names different inode numbers (as FUSE and network drivers may, or FAT if it renumbers the file between the two looks), or gives the file a link count other than 1.
- Whether a copy has reached its disk, where the file system answers that it has no flush. The copy still counts. So does a copy on tmpfs, which is only ever in memory.
- A failure to save a copy that Linux has already reported to another program. It reads through the system's cache, where the copy may still look whole.
- Whether ARCHIVE's own name is on its disk, since nothing above it is flushed. If you've only just made that folder, run `sync`.
- That FILE has been written or replaced, or its path made to lead somewhere else, in the instant between the last look at it and the rename. That look comes after the new report has been flushed.

## If a save is interrupted
- If the program is killed after the save, FILE has the whole report, though it wasn't printed.
- A kill or a failing disk may leave a hidden file beside FILE, whose name is a dot, FILE's name or the start of it, a dot, 16 hex digits and `.saving~`. The next save of FILE removes it, whatever it holds.
- If the disk fails again while FILE is being put back, it may keep the new report. The exit code is still 2, and an error says so.
- On FAT or exFAT, which have no journal, a power cut during the save can lose both the old FILE and the new.
