# Safe to Wipe

Safe to Wipe tells you whether you can wipe a memory card without losing anything. It looks in your archive for a copy of each file on the card, under any name and in any folder, and compares every byte. It reads as little of the archive as it can, and it changes nothing unless you ask it to save its report. It runs on Linux.

## Checking a card
Build the program once:

    stet release -o out/safe-to-wipe

The build has one warning, `over-limits` in src/saving.stet, whose text it prints twice. That's expected: stet can't trace the calls that a save passes on to the disk.

Then give it the card's folder and the archive's, as in `out/safe-to-wipe CARD ARCHIVE`. This example makes a card of four photos, of which only one was copied properly, and checks it:

    mkdir -p /tmp/demo/card /tmp/demo/archive
    for name in a b c d; do echo "photo $name" > /tmp/demo/card/$name.jpg; done
    cp /tmp/demo/card/a.jpg /tmp/demo/archive/beach.jpg
    head -c 7 /tmp/demo/card/b.jpg > /tmp/demo/archive/tmp01
    ln -sf ../card/c.jpg /tmp/demo/archive/c.jpg
    out/safe-to-wipe /tmp/demo/card /tmp/demo/archive

It prints a line for each file, and the verdict last:

    held         "/tmp/demo/card/a.jpg" at "/tmp/demo/archive/beach.jpg"
    cut short    "/tmp/demo/card/b.jpg" at "/tmp/demo/archive/tmp01": 7 of 8 bytes
    link only    "/tmp/demo/card/c.jpg" at "/tmp/demo/archive/c.jpg"
    absent       "/tmp/demo/card/d.jpg"
    Read 30 B from 2 of the archive's 2 files.
    UNSAFE to wipe: 1 file held, 3 problems.

Once every file has a copy, the last line begins with `SAFE to wipe`. If a copy is on the card's own disk, that line also warns you not to format it.

The program exits with 0 if it's safe to wipe the card, 1 if it isn't, and 2 if there's no verdict. A card with nothing but folders gets no verdict, since it may not be mounted. Nor does one whose files are all ignored.

If a file is missing, the program looks for a copy that was cut short, which can take a while on a slow archive. Pass `--quick` to skip that. The verdict is the same, and such files are listed as absent.

## Reading the report
Only the first three kinds of line allow a verdict of safe.

| Line | Meaning |
|-|-|
| held | Every byte matches this separate file, which has been flushed to its disk. |
| ignored | This pattern of yours lets the file go without a copy. |
| not searched | This part of the archive couldn't be used, or is a trash folder. |
| absent | No copy was found. If a pattern covers the file, the line ends with `a shot, so not ignored`. |
| cut short | The archive has only the start of the file. This is the longest such copy. |
| link only | The archive has only a hard or symbolic link back to the card. |
| unreadable | The file or folder on the card couldn't be read, or a damaged card lists its name twice. |
| changed, appeared | It was changed, removed, added or opened for writing during the check. |
| copy changed | The copy matched, and then changed, was opened for writing or couldn't be reached. |
| not saved | The copy matched, but it or a folder that leads to it couldn't be flushed. No other copy is tried. |
| in use | A program has the card's file open for writing. |
| not a file | The card has a symbolic link, a pipe or a device. |

A copy in the trash doesn't count. A folder at any depth below ARCHIVE is a *trash folder* if its name begins with `.Trash`, or is `$RECYCLE.BIN`, `#recycle` or `@Recycle`, with A to Z in either case. Nothing in it is read, counted or listed. That doesn't apply to ARCHIVE itself, or to the card.

## Ignoring housekeeping files
Name the files that need no copy with `--ignore PATTERN`, or with `--ignore-from FILE`, which has a pattern on each line. Both can be repeated. Here's a FILE to start from:

    # Empty lines, and those that begin with #, are skipped.

    # Desktops
    .DS_Store
    ._*
    /.fseventsd/
    /.Spotlight-V100/
    /System Volume Information/
    Thumbs.db

    # Cameras' indexes
    /AVF_INFO/
    CANONMSC/
    /PRIVATE/M4ROOT/STATUS.BIN
    /PRIVATE/SONY/SONYCARD.IND

    # Previews. These are shots, so their endings have to be spelled out.
    *.LRV
    THMBNL/*.JPG

A pattern is names joined by `/`, and matches a file or folder whose path below CARD ends with them. A leading `/` makes it match the whole path, and a trailing one only folders. `*` is any part of one name, A to Z match in either case, and nothing else is special. It covers the files that it matches, and all those below the folders that it matches. There's no verdict if a pattern begins with `!` or has a name that's empty, `.` or `..`, or if a FILE can't be read.

A covered file is ignored, unless it's a *shot*. Whatever its name, that's a file that:
- has over 20,000,000 bytes;
- or begins with `II`, `MM`, `RIFF`, `FUJIFILM`, the bytes FF D8, or the bytes 06 0E 2B 34;
- or has `ftyp` at offset 4, or `G` at both offsets 4 and 196.

A shot is ignored only by a pattern that matches the file itself and spells out its ending, with no `*` after the last dot of its last name. `*.LRV` does that. `PRIVATE`, `*` and `C0001.*` don't, so the clips that they cover are checked as usual.

Each ignored file is listed with the first pattern that ignores it, taking each `--ignore` before any FILE. It costs nothing in the archive, but it's read to its end, and is a problem if it's unreadable, changes or is open for writing. No pattern excuses an unreadable folder, a link, a pipe, a device, or something that appears.

## Keeping the report
With `--save FILE`, the report is printed as usual, and FILE gets the same bytes, whether the verdict is safe or unsafe. FILE is replaced in one step, and flushed, before anything is printed. It may be in the archive, and isn't counted among the archive's files.

**An existing FILE is replaced only if it's empty or an earlier report,** which is a file whose last line begins with `SAFE to wipe: ` or `UNSAFE to wipe: `. Anything else is refused before the card is read, and also if it comes to be at FILE during the check.

If there's no verdict, FILE is left as it was, or isn't made. There's none, and the error names FILE, if:
- it can't be saved, as when its folder is missing, or it's a folder, a pipe or a device;
- it's neither empty nor an earlier report;
- it's on the card, by any route, where it would be wiped;
- or it's the only copy of a file on the card, or such a copy has the name of its temporary file.

If a save is interrupted:
- A kill after the save leaves the whole report in FILE, though it wasn't printed.
- A kill or a failing disk may leave the temporary file beside FILE, with a name such as `.report.txt.0123456789abcdef.saving~`. The next save of FILE removes it, whatever it holds.
- If the disk fails again while FILE is being put back, it may keep the new report. The exit code is still 2, and an error says so.
- On FAT or exFAT, which have no journal, a power cut during the save can lose both the old FILE and the new.

## How it works
1. **Size.** It lists the archive, and keeps the files that have the size of one on the card. It tries those with a card file's time or name first, and stops when all are found.
2. **Samples.** It finds where the card's files of that size differ from each other, and reads 4 KiB of a candidate there. That leaves one card file at most, and usually none.
3. **Every byte** of what's left is compared. If a file is still missing, any smaller file could be its cut-short copy, so each costs a sample.
4. **Flushing.** Even with `--quick`, it flushes each copy to its disk, and each folder from the copy's up to ARCHIVE, once each.
5. **A last look.** It looks for programs that are writing, and at the whole card and each copy again.

Meanwhile Linux watches each card file and each copy for it (by inotify), since a write doesn't always change a file's times. A file that can't be watched is compared a second time, and so is one whose path leads to another inode by the end. An ignored file is read a second time instead, and has to have the same SHA-256.

Linux may update the access time of what's read, unless the disk is mounted read-only or with `noatime`.

A card of 5,000 files (1 GB), against a million files of which 100,000 had the same size, took 4 s and 270 MB with the listings cached. With one file missing it took 17 s, or 4 s with `--quick`. The flushes come on top of that: 0.3 s for 5,000 copies that were already on a fast disk, and for fresh ones as long as they take to write.

## What's proved
These hold for every run that doesn't crash, and take the system's answers as true.

**The verdict is safe only if:**
- the card was listed before the search and again at the end, with the same names, sizes and times, and neither listing met anything unreadable;
- each thing listed is a folder, a file with a whole copy, or an ignored file, and no failure was recorded for any of those files;
- at least one file has a whole copy;
- no copy was seen to be one of the card's own files, going by device and inode numbers;
- each copy had the same size and times at the end;
- and each copy, and each folder from its own up to ARCHIVE, was flushed, unless the system answered that it has no such operation.

**What the verdict rests on:**
- There's one check, which reads each original from the CARD that you named, and each copy from your ARCHIVE.
- A whole copy has the same bytes as the card's file, and one that's cut short is the start of it, provided that neither file changed while it was read. No copy counts without a full comparison.
- No copy is in a trash folder, going by the names on its path below ARCHIVE.
- A file is ignored only in the name of a pattern from `--ignore` or `--ignore-from`. For a shot, that pattern and the file's name have the same ending, such as `.LRV`, in either case and with no `*` in it, provided that the file didn't change while it was read.
- Unless a listing of the card reports something unreadable, it has every name that the system gave for every folder, with its kind, size and times. And no folder listed a name twice, or two names for one folder, or for one file that has no hard link.
- The card's watches are asked for after its listing, and before ARCHIVE is opened or the check waits.
- No held or ignored file skips the look for writers. Neither it nor its copy was found open for writing, or had a write on record from its watch. If either had no watch, or its path had come to lead to another inode, it was read a second time, and a copy had to match again.
- The last look comes after the card and the copies have been read, and the copies flushed. It opens CARD and ARCHIVE again by name, and they have to be the very folders that were searched.

**What's printed and saved:**
- The report's last line begins with SAFE or UNSAFE to match the verdict. A check exits with 0 only once SAFE is printed, 1 only once UNSAFE is, and 2 only if something was refused or failed. Nothing but the report or `--help` goes to standard output.
- Without `--save`, no file is changed, apart from flushing. With it, the program only saves FILE (or what that links to), removes it or sets its times, and only after the check has a verdict.
- With `--save`, the report is printed only after one save of those very bytes to FILE has succeeded. Once it's printed, FILE isn't saved again or removed.
- A save begins only if the latest reading of FILE found it missing, empty or a report. So does putting it back.
- If FILE is found to be on the card, there's no verdict. An archive file that the save is found to replace never counts as a copy.

## What's only tested
**Finding copies.** The proofs would allow a check that finds nothing.
- A card whose files all have copies is called safe, and a link or a cut-short copy is found when there is one. Tests compare the check with a plain model.
- Each trash folder gets its line, and nothing in it is counted or listed as a link.
- On a damaged card, the right one of two names for one file is listed as unreadable, and real hard links aren't.
- A card with nothing but folders or ignored files, or an archive inside the card, gets no verdict.
- Little is read, and the check waits only briefly for a file that has just changed.

**Seeing changes and failures.**
- Each file gets its watch in time, each writer is reported and the report kept, and the look for writers finds one. Tests write a file without changing its times at each file operation from the card's listing up to the last look, and through real mappings on tmpfs.
- A change shows in the last look, and a failed read is recorded. Tests fail the disk at each file operation, and change a file or swap a disk or a folder at each one up to the last look. A swap or an unmount is simulated by pointing a link elsewhere.
- Nothing else is flushed, and nothing twice, but what's swapped in meanwhile is flushed too. A failed flush is a problem only for the files that rest on it, and a write during the flushing is found, even without a watch. Tests cut the power on a simulated disk, and watch and fail the built program's calls with strace.

**Ignoring.** The proofs would allow a check that ignores nothing.
- A FILE is split into the right patterns, the right ones are refused, and each covers or spells out just the files that it should. Tests compare the matching with a slow model, on every short name and path.
- A covered file that isn't a shot is ignored, and by the first such pattern.
- An ignored file is read to its end, a second reading finds a change, and nothing in the archive is opened or flushed for it.

**Saving.**
- FILE is known to be on the card, or to be a file's only copy, through links and in another case. Otherwise the check goes as if it weren't there, whatever the copies beside it are called.
- The file that's looked at is the one that's replaced, and it's also looked at before the card is read and just before the rename. An empty FILE or a report isn't refused. A shot, a pipe, a folder or a link that arrives there is left alone, which tests try at each file operation up to the last look.
- FILE is whole, and is as it was if there's no verdict. Tests fail each call to the disk, kill the program and cut the power at each file operation, lose the output, and run two checks at once.

**The rest of the output.** That's all of the report but its last line's first word, such as which copy a `held` line names, and that each ignored file has a line. It's also the exit codes of `--help` (0) and of a refused command line (2).

No real FAT disk, NAS or second mount has been tried.

## What it can't see
You may really meet these:
- **That the card isn't mounted,** if its mount point has a stray file. That file is checked as if it were the card.
- **Other trash,** such as `.local/share/Trash` or a photo library's own. A copy there counts.
- **That a small file in another format is a shot,** such as a PNG or an MP3. It's ignored by any pattern that covers it.
- **The card shown again as a different file system,** as by a network share, FUSE or an overlay. Its files would pass for copies, since refusing such file systems would refuse every archive on a NAS.
- **Whether ARCHIVE's own name is on its disk,** since nothing above it is flushed. If you've only just made that folder, run `sync`.
- **Whether a copy has reached its disk,** where the file system answers that it has no flush. The copy still counts. So does a copy on tmpfs, which is only ever in memory.
- **A change after its last look at a file,** so don't add to the card once you've begun the check.

These take a damaged disk, or a change at just the wrong moment:
- A failure to save a copy that Linux has already reported to another program. It reads through the system's cache, where the copy may still look whole.
- A file on a damaged card that its folder doesn't list, or whose name leads to a file in another folder. Nor one that's hidden by the same name in another case, if the system gives the two names different inode numbers (as FUSE and network drivers may, or FAT if it renumbers the file between the two looks), or gives the file a link count other than 1.
- A change at the very start, before it has listed that file or folder on the card. It first reads the files that `--ignore-from` names and the end of the one that `--save` names, and then lists the card. A write that leaves the times alone, or an opening for writing, goes unseen a little longer: until the whole card is listed and that file's watch has started, or until it's first read if it has no watch. For a copy, that's until it's compared. In each case the file is read after the change.
- Some changes shortly before the end. A write that leaves the times alone goes unseen after the look for writers, or after the second comparison or reading if the file has no watch. A swap of a folder in the archive that brings in a file of the same name, size and times goes unseen after the look at the inode or the second comparison. A folder that's moved away and back after its flush, or made again with the same inode number, isn't flushed again.
- A write that leaves the times alone and that Linux doesn't report: one from another machine, or from a program that still has the file open at the end. Linux reveals such a program only to the file's owner or root, on a local disk.
- That a copy is really an ignored file with the same bytes, if one of a FAT card's subfolders is also mounted inside the archive, the file has no watch, and FAT renumbers it after it's read.
- That the FILE of `--save` has been written or replaced, or its path made to lead somewhere else, in the instant between the last look at it and the rename. That look comes after the new report has been flushed.
