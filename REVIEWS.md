# Reviews

## 2027-01-08, of f8554ff
Two bugs, both in `--save`. No wrong SAFE was found, beyond the gaps that README.md names.

### Bugs
**1. `--save` destroys the only copy of a card file that's unreadable or in use.** Here strace stands in for a failing card:

    mkdir card archive
    echo photo-a > card/a.jpg
    cp card/a.jpg archive/x.jpg
    strace -f -o /dev/null -P "$PWD/card/a.jpg" -e inject=read,pread64,preadv,preadv2:error=EIO \
      safe-to-wipe --save archive/x.jpg card archive

- Right answer: exit code 2, no report, and x.jpg left alone, as when the card is healthy. README.md and NOTES.md both say so of a FILE that's the only copy of a file on the card, and NOTES.md adds "even if the card is unsafe anyway".
- What it did: replaced x.jpg with the report, so the last readable copy of the shot is lost without warning. It exited with 1, and listed `absent "card/a.jpg"`. The failed read isn't mentioned, though without `--save` the line is `unreadable`.
- The copy is lost in the same way without strace, after `exec 7>>card/a.jpg` or `exec 7>>archive/x.jpg`. Each case needs the user to name the copy as FILE by mistake.

**2. It hangs if FILE becomes a pipe during the check.** This is unlikely, and loses nothing. Put a 1 GB file in both folders, run `safe-to-wipe --save out/r card archive`, and while it compares them, run `rm -f out/r; mkfifo out/r`.

- Right answer: exit code 2, and an error that names FILE, as README.md says of a pipe.
- What it did: printed nothing, and was still waiting when it was killed, over 10 minutes later.

### For the owner to decide
Each of these was seen, and may be deliberate. README.md or NOTES.md tells of the first seven.

- A copy on tmpfs gives a plain SAFE, though a restart loses it. Should the verdict warn?
- A mount point with only an empty `.keep` is SAFE if the archive has any empty file. The real card would be formatted unchecked.
- `--ignore PRIVATE` ignores a small PNG, MP3 or Sigma X3F raw file below it.
- A card file on tmpfs that's changed through a mapping that stays open is held, and the card is SAFE, if Linux won't reveal the writer (strace refused the call).
- `--save` replaces any other file without a word, even the `--ignore-from` FILE of the same run.
- `--save FILE | head -1` keeps no FILE if the report is very long: 40,000 files did it, and 5,000 didn't. It says so, and exits with 2.
- If the disk fails both the save and the putting back, FILE says SAFE though there was no verdict. An error warns of it.
- "The only copy" doesn't cover that of an ignored file, or one outside ARCHIVE. `--ignore '*.LRV' --save archive/b.LRV` replaces the only copy of card/b.LRV, and says SAFE.
- With CARD as `sd/DCIM`, `--save sd/report.txt` is accepted, and nothing says that formatting would lose the report.
- Where a file system has no flush (EINVAL or ENOSYS, by strace), its copies count, but FILE can't be saved there, so there's no verdict.

### What was tried
- About 3,850 random cards and archives, against a separate model of the verdict, each file's line and the saved bytes. They had twins, lookalikes, cut-short copies, links, patterns, shots, sizes at block edges, and odd or non-UTF-8 names. None differed.
- Changing, adding, removing, moving and mapping files during a check; signals; a busy writer; eight checks saving to one FILE; few file handles; and failed reads, flushes, renames and watches.
- Odd paths and links for CARD, ARCHIVE and both FILEs; each folder inside the other; output that's full, closed, or sent to the card or the archive; times in 1902 and 2400; and files of 20,000,000 and 20,000,001 bytes.
- Large inputs, on tmpfs. 120,000 files, more than there were watches for, took 6 s. 300 raw files among 50,000 of their size took 1 s. Only 900 nested folders were slow, at 47 s, and no card has those.

Not tried: a real FAT disk, a NAS, a second mount, or a user other than root.
