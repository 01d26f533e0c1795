# Notes

## Open questions
None.

## Rules that must always hold
1. I read back the last bytes that I wrote at each offset, unless I've cleared them since, however often their run has been moved.
2. What I never wrote reads as zeros, and never as a deleted file's bytes. A run that I never wrote to takes no room.
3. Finding a run examines at most two table blocks, so a read within a run takes at most three transfers, whatever the file's size.
4. A write that fails leaves every file as it was, including its own, and uses up no room. One that needs more runs than are free moves nothing either.
5. A write or a copy is only refused for lack of room if it needs more runs than are free, or if no chain of moves within the limit makes room for one of its runs, in its turn.
6. Deleting a file frees all of its room and touches no other file, and its cost depends only on how many runs the file has.
7. A copy has its original's size and reads the same at every offset, whatever the two volumes' options. No other file changes. The one exception is any bytes that a damaged image has past a file's size: a copy leaves those out, and mounting doesn't look for them.
8. A copy that fails leaves every file on both volumes as it was, leaves no new file, and uses up no room. One that needs more runs than are free leaves the target's whole image as it was.
9. A file's written ranges cover exactly its written blocks, up to its size. They rise, and no two touch. Listing them, or counting the runs that a copy needs, reads no data blocks and takes at most two transfers for each of the file's runs.
10. A copy holds just the blocks and runs that writing those ranges to a new file would give it, and "runs needed" is exactly that many runs.
11. Listing, counting and copying never change the source's image. Their time never depends on a file's size, and a copy needs little memory beyond the two disks and a few numbers for each run.
12. A copy of a volume has every file under its own number, and none of a deleted file's bytes anywhere in its image.
13. A range that I clear reads as zeros until I write to it again, and every byte outside it reads as before. The file's size stays as it was.
14. Clearing never takes room, so it works on a full volume. It fails only with no such file, or else with bad range. One that fails, or whose range is empty, leaves the whole image as it was.
15. A written block that a clear touches, and that then holds only zeros, becomes a hole. A run that's left with no written block is freed, for any file to use.
16. A clear takes a fixed few transfers for each run that its range touches, or for each run that the file holds, whichever is fewer. The same goes for its time. So clearing a chunk takes a fixed few, however large or old my world is, and there are still no per-file block maps.
17. A checked save either loads with the files, sizes and bytes that I saved, or is refused. One that isn't damaged always loads. Neither saving nor loading makes a second copy of the image.
18. An image that any earlier version saved still opens, with the same files, sizes and bytes.
19. The README's way to save a small copy goes on until the world is saved. Its first try leaves 2% of the runs spare, and a world that fits that is saved no larger.

## Other rules
- A file's size is the end of its furthest write, and can reach 2^63 - 1. An empty write doesn't change it, and nor does a clear, so a file can end in a hole.
- Zeros that are written take room like any other bytes. Only clearing or deleting frees room.
- A clear's range may reach past the file's size, or start past it. It touches the file's last block if it has any byte of that block, even one past the size.
- An empty range has to start at 0 or later, for a read or a clear.
- A read of more than 2^56 bytes is a caller's mistake, which panics.
- A hole inside a run stays reserved. It isn't counted among the file's blocks, and no other file can use it.
- Bytes can always be written to a run that the file already has, even on a full volume.
- The limit counts the moves for each new run. It doesn't bound the search, which may read the whole table.
- New runs are placed in turn, so a call can be refused though another order would have fit. A write's go from the last to the first. A copy's go from the first to the last, and a volume's files go in the order of their numbers.
- A write or a copy that fails at the limit of moves may have moved runs to other slots. So the image can differ, though no file does.
- A copy into larger blocks has wider ranges than its original, and copying it back doesn't narrow them.
- Mounting an older image, or one with a damaged back link, sets its back links. So the volume's image can differ from the one that was mounted, though no file does.
- A checked save writes its checksum into the volume's own header, which counts as one transfer.
- `mount_checked` can't tell an unchecked save from a damaged one, and refuses both with the same error.
- There's no journal. The disk never fails partway through a call, and a program keeps a volume by saving its whole image.
- Options outside their ranges are a caller's mistake, which panics. In an image, they make `mount` fail.
