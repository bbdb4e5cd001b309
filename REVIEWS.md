# Reviews

## 2027-01-08, of f8554ff
Two bugs, both in `--save`. No wrong SAFE was found, beyond the gaps that README.md names.

### Bugs
**1. `--save` destroys the only copy of a card file that's unreadable or in use.** Here strace stands in for a failing card:

    mkdir card archive
    echo photo-a > card/a.jpg
    cp card/a.jpg archive/x.jpg
    strace -f -o /dev/null -P "$PWD/card/a.jpg" -e inject=read,pread64,preadv,preadv2:error=EIO \
      safe-to-wipe --save archive/x.jpg card archive

- Right answer: exit code 2, no report, and x.jpg left alone, as when the card is healthy. README.md and NOTES.md both say so of a FILE that's the only copy of a file on the card, and NOTES.md adds "even if the card is unsafe anyway".
- What it did: replaced x.jpg with the report, so the last readable copy of the shot is lost without warning. It exited with 1, and listed `absent "card/a.jpg"`. The failed read isn't mentioned, though without `--save` the line is `unreadable`.
- The copy is lost in the same way without strace, after `exec 7>>card/a.jpg` or `exec 7>>archive/x.jpg`. Each case needs the user to name the copy as FILE by mistake.

**2. It hangs if FILE becomes a pipe during the check.** This is unlikely, and loses nothing. Put a 1 GB file in both folders, run `safe-to-wipe --save out/r card archive`, and while it compares them, run `rm -f out/r; mkfifo out/r`.

- Right answer: exit code 2, and an error that names FILE, as README.md says of a pipe.
- What it did: printed nothing, and was still waiting when it was killed, over 10 minutes later.

### For the owner to decide
Each of these was seen, and may be deliberate. README.md or NOTES.md tells of the first seven.

- A copy on tmpfs gives a plain SAFE, though a restart loses it. Should the verdict warn?
- A mount point with only an empty `.keep` is SAFE if the archive has any empty file. The real card would be formatted unchecked.
- `--ignore PRIVATE` ignores a small PNG, MP3 or Sigma X3F raw file below it.
- A card file on tmpfs that's changed through a mapping that stays open is held, and the card is SAFE, if Linux won't reveal the writer (strace refused the call).
- `--save` replaces any other file without a word, even the `--ignore-from` FILE of the same run.
- `--save FILE | head -1` keeps no FILE if the report is very long: 40,000 files did it, and 5,000 didn't. It says so, and exits with 2.
- If the disk fails both the save and the putting back, FILE says SAFE though there was no verdict. An error warns of it.
- "The only copy" doesn't cover that of an ignored file, or one outside ARCHIVE. `--ignore '*.LRV' --save archive/b.LRV` replaces the only copy of card/b.LRV, and says SAFE.
- With CARD as `sd/DCIM`, `--save sd/report.txt` is accepted, and nothing says that formatting would lose the report.
- Where a file system has no flush (EINVAL or ENOSYS, by strace), its copies count, but FILE can't be saved there, so there's no verdict.

### What was tried
- About 3,850 random cards and archives, against a separate model of the verdict, each file's line and the saved bytes. They had twins, lookalikes, cut-short copies, links, patterns, shots, sizes at block edges, and odd or non-UTF-8 names. None differed.
- Changing, adding, removing, moving and mapping files during a check; signals; a busy writer; eight checks saving to one FILE; few file handles; and failed reads, flushes, renames and watches.
- Odd paths and links for CARD, ARCHIVE and both FILEs; each folder inside the other; output that's full, closed, or sent to the card or the archive; times in 1902 and 2400; and files of 20,000,000 and 20,000,001 bytes.
- Large inputs, on tmpfs. 120,000 files, more than there were watches for, took 6 s. 300 raw files among 50,000 of their size took 1 s. Only 900 nested folders were slow, at 47 s, and no card has those.

Not tried: a real FAT disk, a NAS, a second mount, or a user other than root.

## 2027-01-09, of 1297113
The code is the same as in the last review, so its two bugs are still open. This one looked elsewhere. It found more ways into bug 1, and two new bugs, both minor. No SAFE was found that would lose a shot, beyond the gaps that README.md names and those listed below.

### Bugs
Each input starts from:

    mkdir card archive
    echo photo-a > card/a.jpg
    cp card/a.jpg archive/x.jpg

**Bug 1 is wider: `--save` also destroys the only copy when the card's file is healthy and nothing is in use.** Run `safe-to-wipe --save archive/x.jpg card archive`, with any one of these:

| | Trouble | The report's line |
|-|-|-|
| a | One read of the copy fails: `strace -f -P "$PWD/archive/x.jpg" -e inject=preadv2:error=EIO:when=1` | `absent`, with no word of the failed read |
| b | A folder above the copy can't be listed. Move the copy to archive/y, and name it there: `strace -f -P "$PWD/archive" -e inject=getdents64:error=EIO` | `absent`, and `not searched "archive"` |
| c | The card's folder can't be listed: the same, with `-P "$PWD/card"` | `unreadable "card"` |
| d | There's a second copy, archive/y.jpg, which is removed once it has been compared | `copy changed` |
| e | That second copy can't be flushed: `strace -f -P "$PWD/archive/y.jpg" -e inject=fsync:error=EIO` | `not saved` |

- Right answer: exit code 2, no report, and x.jpg left alone, as README.md and NOTES.md say of a file's only copy. In e, it's the only one that may be on the disk.
- What it did: replaced x.jpg with the report each time, without warning, and exited with 1. As before, the user has to have named the copy as FILE.

**3. It says SAFE though the card changed while the archive was being listed.** This loses nothing, since the file is read after the change. Work on tmpfs. Here strace stands in for a large archive:

    echo index > card/idx
    (sleep 1; python3 -c 'import mmap; f=open("card/idx","r+b"); m=mmap.mmap(f.fileno(),0); m[0]^=1') &
    strace -f -o /dev/null -P "$PWD/archive" -e inject=getdents64:delay_exit=3s:when=1 \
      safe-to-wipe --ignore idx card archive

- Right answer: `changed "card/idx"`, and UNSAFE. SPEC.md and rules 4 and 10 say so, and "What it can't see" has no such gap: the writer is local, and has gone by the end.
- What it did: listed idx as ignored, and said SAFE, with exit code 0.
- On ext4 too, `: >> card/a.jpg` at that moment gives SAFE, though NOTES.md says that a card file that's opened for writing during the check has changed.

**4. With `--save`, a good copy is refused for its name, and the error is untrue.** This is unlikely, and loses nothing. Run `mv archive/x.jpg archive/.partial-tree-of-x`, and then `safe-to-wipe --save archive/report.txt card archive`.

- Right answer: SAFE and exit code 0, as without `--save`. Rule 5 says "whatever it's called". NOTES.md leaves out only the temporary file of an unfinished save, whose name README.md says ends with `.saving~`.
- What it did: exited with 2, and said `can't save the report to "archive/report.txt": it's the only copy of a file on the card`. There was no such file.

### For the owner to decide
Each of these was seen, and may be deliberate. README.md tells of the first five. The remarks about ext4 and NFS are from knowledge of Linux, and weren't tried.

- **A flush that's answered "read-only" gives a plain SAFE** (`strace -f -e inject=fsync:error=EROFS`), as an earlier ticket asked. But a healthy read-only ext4 disk answers a flush with success. It gives this answer once an error has turned it read-only, when a fresh copy may be only in memory. Should that be `not saved`?
- The card's own file, shown in the archive under another device number as a share or FUSE would, is held. The verdict is SAFE, without the warning about formatting. (Simulated, by rewriting the system's answers.)
- A shot that's added to the card while `--save` flushes FILE goes unseen, and SAFE is printed afterward. So on a busy disk, the gap after the last look is as long as two flushes. It was seen with one delayed by 5 s.
- Ctrl-C, while a long report (40,000 files) waits for a pager, leaves FILE replaced, though no verdict was printed.
- A FILE that's too large for memory ends the program with `stopped: Memory` and exit code 102, rather than 2 and an error that names it. It was 2 GB, under `ulimit -d 1000000`, and was left alone.
- **A copy in the trash is held,** and the verdict is SAFE. If ARCHIVE is the top of a disk, shots that were deleted on the desktop are still in its `.Trash-1000`, until that's emptied. Only the path on the `held` line shows it.
- If two archive files of one size have the same device and inode numbers, only one is tried, and a good copy can be listed as `absent`. An NFS share of several btrfs subvolumes can do that. (Simulated likewise.)
- A FILE on a read-only disk is refused only after the whole check, and the verdict is then thrown away. (Simulated likewise.)
- With CARD as `sd/DCIM`, a link in the archive to `sd` gives `absent`, and not `link only`.

### What was tried
- The built program, with each of its file calls failing in turn, once or from then on, with five kinds of error: about 17,000 runs. There was no wrong SAFE, crash or hang. A FILE always matched what was printed. With exit code 2, it had changed only if the putting back failed too.
- 18 kinds of change, such as mapped writes, swapped folders and links to the card, made at each of its calls in turn: about 19,000 runs, with watches, without them, and as on a kernel with no `openat2`. Only bug 3 and the gaps that README.md names showed.
- 4,800 paths for FILE, CARD and ARCHIVE through random mazes of links and `..`. Each save went to the right file and changed no other, or was rightly refused.
- FILE names of 255 bytes or not UTF-8; a link, a pipe or a folder under the temporary file's name; a limit on file size; a disk without modes, attributes or locks; a terminal and a slow non-blocking pipe for output; and patterns with CRLF, a byte-order mark or commas, or from a pipe.
- Files that another program has leased, paths of 5,000 bytes, times of ±2^62 s, and 5 GiB clips that differ or are cut short near 4 GiB.
- Large inputs of other shapes: 20,000 fresh copies on ext4, 5,000 patterns, 60,000 twins, 3,000 files that are each the start of the next, 2,000 frames that differ by one byte, and 500,000 names in one folder. None took over 4 s.

Still not tried: a real FAT disk, a NAS, a second mount, or a user other than root.
