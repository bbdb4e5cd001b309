# Notes

## Open questions about the spec
- Should a copy count if it has the name of FILE's own temporary file, such as `.report.txt.0123456789abcdef.saving~` beside `report.txt`? Rule 5 says so, but the save may remove it, and rule 1 outranks that. So it doesn't, and if it's the only copy there's no verdict.

## Rules that must always hold
Their limits are in README.md, under "What it can't see".

1. I'm never told "safe" unless at least one file on my card is held, and every other is held or listed as ignored. A file is held only if every byte of it matched a file in the archive.
2. A link back to the card, or the card itself seen through the archive, never counts as a copy.
3. If anything on my card can't be read, I'm not told "safe".
4. If my card or one of its copies changes during the check, however early, I'm not told "safe".
5. A good copy is found, whatever it's called and however many files look like it, unless it's in a trash folder.
6. An archive file is read in full only if its size and its samples can't rule it out.
7. The check never creates, writes, renames or removes anything but the FILE of `--save`, by way of a temporary file beside it. Without `--save`, nothing is written. It may flush, and Linux may note when a file was read.
8. I'm never told "safe" until each copy, and the folders that lead to it, have been flushed, unless the file system has no flush.
9. A shot never goes without a copy unless a pattern of mine spells out its ending.
10. Rules 2 to 4 cover ignored files too. No pattern excuses anything but a readable, unchanged file.
11. A saved report is whole, and is the very one that's printed.
12. `--save` never replaces anything but an empty file or an earlier report.
13. "Safe" never rests on a copy that's in a trash folder.

## Other rules
- A change during the check is one to anything on the card, or to a copy that the verdict rests on. Other work in the archive doesn't prevent safe.
- A card file or a copy that's opened for writing during the check has changed, even if nothing is written, since Linux doesn't say whether a mapping was.
- A file that can't be watched may be safe, after a second comparison. So may one whose writers Linux won't reveal, and that alone doesn't call for a second comparison.
- The card is its folder, and not its whole disk. A copy elsewhere on the same file system counts, and the verdict then warns against formatting.
- Hidden files and empty files need copies too, unless they're ignored. Folders, names, times and attributes don't.
- Identical files on the card may share one copy, which is read once for each of them, usually from the cache. A hard link to one of them holds none of them.
- Of two namesakes on the card, the unreadable one is the later in the disk's own order, which isn't the report's. If it's a folder, it isn't entered. In the archive, only a name that's repeated exactly is left out.
- Symbolic links in the archive are never searched through, even to another disk. CARD and ARCHIVE themselves may be links.
- The card may be inside the archive, and is then left out of the search. An archive that's the card, or is inside it, gets no verdict.
- An archive file that's open for writing, or that changed before it was compared, is listed as not searched. Another copy can still make the card safe.
- The lines for trash folders come before the other `not searched` lines. A trash folder inside another gets none, and nor does one of the card's own folders.
- An empty archive file counts as cut short only if it has the card file's name. Any other start of the file counts, however short.
- A file that has both a link back and a cut-short copy is listed as link only.
- Held files are listed first, then ignored ones, and problems last, each by path. Paths are quoted, with `\xNN` for a byte that isn't safe to print.
- If any file's time is within a tick of now, the check waits once before it reads, for about 4 s at most.
- If Linux loses its reports of writes, there's no verdict.
- A file whose inode number changes during the check is compared again, since FAT renumbers files. If it still matches, it's held. But CARD and ARCHIVE have to stay the same folders.
- If a second comparison differs, the file that's listed as changed is the unwatched one, or else the one with a new inode. If that's both, it's the card's.
- A copy is flushed before the last looks, so one that they then find fault with has been flushed too. One that's cut short or a link back never is.
- A copy or a folder that has a new inode after its flush is flushed again, with the folders above it. Rule 8 outranks flushing only once, since a swap looks just like FAT's renumbering.
- A file system has no flush only if it answers EINVAL, EOPNOTSUPP or ENOSYS. Any other error, even "read-only", is a failed flush.
- A copy or a folder that can't be opened for its flush, or looked at after it, is not saved. If several of a copy's flushes fail, the reason given is that of the one nearest the copy.
- A pattern spells out an ending only if there's no `*` anywhere after its last name's last dot. So `*.M*` and `._*` don't.
- Spaces in a pattern count, even at the end of a line. `#` begins a comment only in a FILE, and a byte-order mark at a FILE's start is dropped. Neither a pattern nor a FILE has to be UTF-8.
- A covered file whose start can't be read is unreadable, even if its size makes it a shot.
- An ignored file has no copy to be compared with again. So if it can't be watched, or its inode number changes, it's read a second time, and has changed unless its bytes have the same digest.
- Nothing in the archive is opened or flushed for an ignored file, but its copy may be for another file's sake.
- If the report can't be printed, the exit code is 2. That's no verdict, so a FILE that was just saved is put back as it was, or removed.
- What's already at FILE isn't counted among the archive's files, and nor is the temporary file of an unfinished save in its folder. Neither is ever listed as a copy, whole or cut short. But by rule 5, a file that's named as another FILE's temporary one is searched like any other if it has a card file's size.
- A FILE that's a symbolic link stays one, and what it leads to is saved. Other hard links to FILE keep the old contents, but a hard link to a card file counts as on the card.
- FILE can't be saved if it's a pipe, a device or read-only, or if it or its folder can't be read. Nor can it if its path leads somewhere else by the end of the check.
- A FILE that isn't empty or a report is refused for that, before CARD or ARCHIVE is looked at, even if it's also on the card. One that's on the card or is an only copy is refused even if the card is unsafe anyway.
- A blank line after the verdict is FILE's last line, so FILE is then no report.
