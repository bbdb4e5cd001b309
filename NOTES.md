# Notes

## Open questions about the spec
None.

## Rules that must always hold
Their limits are in README.md, under "What it can't see".

1. I'm never told "safe" unless my card has at least one file, and every byte of every file on it matched a file in the archive.
2. A link back to the card, or the card itself seen through the archive, never counts as a copy.
3. If anything on my card can't be read, I'm not told "safe".
4. If my card or one of its copies changes during the check, I'm not told "safe".
5. A good copy is found, whatever it's called and however many files look like it.
6. An archive file is read in full only if its size and its samples can't rule it out.
7. The check never creates, writes, renames or removes anything. It may flush, and Linux may note when a file was read.
8. I'm never told "safe" until each copy, and the folders that lead to it, have been flushed wherever the disk allows.

## Other rules
- A change during the check is one to anything on the card, or to a copy that the verdict rests on. Other work in the archive doesn't prevent safe.
- A card file or a copy that's opened for writing during the check has changed, even if nothing is written, since Linux doesn't say whether a mapping was.
- A file that can't be watched may be safe, after a second comparison. So may one whose writers Linux won't reveal, and that alone doesn't call for a second comparison.
- The card is its folder, and not its whole disk. A copy elsewhere on the same file system counts, and the verdict then warns against formatting.
- Hidden files and empty files need copies too. Folders, names, times and attributes don't.
- Identical files on the card may share one copy, which is read once for each of them, usually from the cache. A hard link to one of them holds none of them.
- Of two namesakes on the card, the unreadable one is the later in the disk's own order, which isn't the report's. If it's a folder, it isn't entered. In the archive, only a name that's repeated exactly is left out.
- Symbolic links in the archive are never searched through, even to another disk. CARD and ARCHIVE themselves may be links.
- The card may be inside the archive, and is then left out of the search. An archive that's the card, or is inside it, gets no verdict.
- An archive file that's open for writing, or that changed before it was compared, is listed as not searched. Another copy can still make the card safe.
- An empty archive file counts as cut short only if it has the card file's name. Any other start of the file counts, however short.
- A file that has both a link back and a cut-short copy is listed as link only.
- Held files are listed first and problems last, each by path. Paths are quoted, with `\xNN` for a byte that isn't safe to print.
- If any file's time is within a tick of now, the check waits once before it reads, for about 4 s at most.
- If Linux loses its reports of writes, there's no verdict.
- A file whose inode number changes during the check is compared again, since FAT renumbers files. If it still matches, it's held. But CARD and ARCHIVE have to stay the same folders.
- If a second comparison differs, the file that's listed as changed is the unwatched one, or else the one with a new inode. If that's both, it's the card's.
- A copy is flushed before the last looks, so one that they then find fault with has been flushed too. One that's cut short or a link back never is.
- A copy or a folder that has a new inode after its flush is flushed again, with the folders above it. Rule 8 outranks flushing only once, since a swap looks just like FAT's renumbering.
- A copy or a folder that can't be opened for its flush, or looked at after it, is not saved. If several of a copy's flushes fail, the reason given is that of the one nearest the copy.
- If the report can't be written, the exit code is 2.
