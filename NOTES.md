# Notes

There are no open questions about the spec.

## Rules that must always hold
Their limits are in README.md, under "What it can't see".

1. I'm never told "safe" unless at least one file on my card is held, and every other is held or listed as ignored. A file is held only if every byte of it matched a file in the archive.
2. A link back to the card, or the card itself seen through the archive, never counts as a copy, even if it leads to an ignored file.
3. I'm not told "safe" if anything on my card can't be read, or if my card or one of its copies changes during the check, however early. No pattern excuses that, or anything but a file.
4. A shot never goes without a copy unless a pattern of mine spells out its ending.
5. A good copy is found, whatever it's called and however many files look like it. But one never counts if it's in a trash folder, or if it's the FILE of `--save` or has the name of FILE's own temporary file, which the save may remove.
6. An archive file is read in full only if its size and its samples can't rule it out.
7. I'm never told "safe" until each copy, and the folders that lead to it, have been flushed, unless the file system has no flush.
8. The check never creates, writes, renames or removes anything but the FILE of `--save`, by way of a temporary file beside it, and it replaces only an empty file or an earlier report. It may flush, and Linux may note when a file was read.
9. A saved report is whole, and is the very one that's printed.

## Other rules
These are the ones that neither SPEC.md nor README.md gives.

### The card and the archive
- The card is its folder, and not its whole disk. So a copy elsewhere on the same file system counts, and the FILE of `--save` may be there too.
- Hidden files and empty files need copies too, unless they're ignored. Folders, names, times and attributes don't.
- The card may be inside the archive, and is then left out of the search. An archive that's the card, or is inside it, gets no verdict.
- Symbolic links in the archive are never searched through, even to another disk. CARD and ARCHIVE themselves may be links.
- Identical files on the card may share one copy, which is read once for each of them, usually from the cache. A hard link to one of them holds none of them.
- Two names in one of the card's folders are namesakes if they're the same, or lead to the same folder, or to the same file with a link count of 1. The unreadable one is the later in the disk's own order, which isn't the report's. If it's a folder, it isn't entered. In the archive, only a name that's repeated exactly is left out.

### The report
- Held files are listed first, then ignored ones, then problems, each by path. The `not searched` lines follow, with trash folders first. A trash folder inside another gets no line, and nor does one of the card's own folders.
- Paths are quoted, with `\xNN` for a byte that isn't safe to print.
- An empty archive file counts as cut short only if it has the card file's name. Any other start of the file counts, however short. A file that also has a link back is listed as link only.
- If the report can't be printed, there's no verdict. So a FILE that was just saved is put back as it was, or removed. For that, what's replaced is held in memory.

### Changes during the check
- A change is one to anything on the card, or to a copy that the verdict rests on. Opening a file for writing is one, even if nothing is written, since Linux doesn't say whether a mapping was. Other work in the archive doesn't prevent safe.
- An archive file that's open for writing, or that changed before it was compared, is listed as not searched. Another copy can still make the card safe.
- If any file's time is within a tick of now, the check waits once before it reads, for about 4 s at most.
- A file can't be watched if the system has run out of watches, or its path is over 4,095 bytes.
- If Linux loses its reports of writes, there's no verdict. If it only won't reveal a file's writers, the file may be safe, without a second comparison.
- A new inode number isn't itself a change, since FAT renumbers files. But a swap looks just the same. So the file is read again, and a copy or a folder that had been flushed is flushed again, with the folders above it. CARD and ARCHIVE have to stay the same folders.
- If a second comparison differs, the file that's listed as changed is the unwatched one, or else the one with a new inode. If that's both, it's the card's.

### Flushing
- A file system has no flush only if it answers EINVAL, EOPNOTSUPP or ENOSYS. Any other error, even "read-only", is a failed flush, and so is a copy or a folder that can't be opened for its flush, or looked at after it. If several fail, the reason given is that of the one nearest the copy.
- A copy is flushed before the last looks, so one that they then find fault with has been flushed too. One that's cut short or a link back never is.

### Patterns
- Spaces in a pattern count, even at the end of a line. `#` begins a comment only in a FILE, and a byte-order mark at a FILE's start is dropped. Neither a pattern nor a FILE has to be UTF-8.
- A covered file whose start can't be read is unreadable, even if its size makes it a shot.
- An ignored file's copy may still be opened and flushed for another file's sake.

### Saving
- A temporary file's name is a dot, FILE's name or the start of it, a dot, 16 hex digits and `.saving~`.
- The temporary file of an unfinished save in FILE's folder is left out of the search, as FILE is. Neither is counted, or listed as a copy, whole or cut short. But one that's named for another FILE is searched like any other file if it has a card file's size.
- A FILE that's a symbolic link stays one, and what it leads to is saved. Other hard links to FILE keep the old contents, but a hard link to a card file counts as on the card.
- FILE can't be saved if it's read-only, if it or its folder can't be read, if its file system has no flush, or if its path leads somewhere else by the end of the check.
- A FILE that isn't empty or a report is refused for that, before CARD or ARCHIVE is looked at, even if it's also on the card. A blank line after the verdict is a last line, so it makes FILE no report.
- A FILE that's on the card or is an only copy is refused even if the card is unsafe anyway. But an empty file or a report may be replaced though it's the only copy of a file that's ignored or couldn't be compared.
