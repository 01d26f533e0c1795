# Notes

## Open questions
None.

## Rules that must always hold
1. **Reading.** At each offset I read the last byte that I wrote there, however often its run has moved. If I never wrote one, or have cleared it since, I read a zero, and never a deleted file's byte.
2. **Finding a run** examines at most two table blocks, so a read within a run takes at most three transfers, whatever the file's size.
3. **Room.** A run that I never wrote to takes no room. A write or a copy is only refused for lack of room if it needs more runs than are free, or if no chain of moves within the limit makes room for one of its runs, in its turn.
4. **Failing.** A write or a copy that fails leaves every file on every volume as it was, leaves no new file, and uses up no room. If it needs more runs than are free, it leaves the whole image as it was. So does a clear that fails, or whose range is empty.
5. **Clearing** changes no byte outside its range, and leaves the file's size as it was. It never takes room, so it works on a full volume, and it fails only with no such file or else with bad range. A written block that it touches, and that then holds only zeros, becomes a hole. A run that's left with no written block is freed, for any file to use.
6. **A clear's cost** is a fixed few transfers for each run that its range touches, or for each run that the file holds, whichever is fewer. The same goes for its time, however large or old my world is.
7. **Deleting** a file frees all of its room and touches no other file, and its cost depends only on how many runs the file has.
8. **A file's written ranges** cover exactly its written blocks, up to its size. They rise, and no two touch.
9. **A file's copy** has its original's size and reads the same at every offset, whatever the two volumes' options, and no other file changes. It holds just the blocks and runs that writing the original's ranges to a new file would give it, and "runs needed" is exactly that many runs. The one exception is any bytes that a damaged image has past a file's size: a copy leaves those out, and mounting doesn't look for them.
10. **A volume's copy** has every file under its own number, and none of a deleted file's bytes anywhere in its image.
11. **Listing ranges, counting runs and copying** never change the source's image, and their time never depends on a file's size. The first two read no data blocks, and take at most two transfers for each of the file's runs. A copy needs little memory beyond the two disks and a few numbers for each run.
12. **A save** that isn't damaged loads with the files, sizes and bytes that I saved, whichever version of the package made it. A checked save either loads that way or is refused, and neither making nor loading one makes a second copy of the image.
13. **The README's small copy** goes on until the world is saved. Its first try leaves 2% of the runs spare.

## Other rules
- A file's size can reach 2^63 - 1. An empty write doesn't change it.
- An empty range has to start at 0 or later, like any other.
- A clear's range may reach past the file's size, or start past it. It touches the file's last block if it has any byte of that block, even one past the size.
- Only clearing or deleting frees room. A hole inside a run stays reserved: it isn't counted among the file's blocks, and no other file can use it.
- The limit on moves doesn't bound the search for a chain of them, which may read the whole table.
- A write or a copy that fails at the limit of moves may have moved runs to other slots. So the image can differ, though no file does.
- A volume's files are copied in the order of their numbers, so a copy can be refused though another order would have fit.
- A copy into larger blocks has wider ranges than its original, and copying it back doesn't narrow them.
- A checked save writes its checksum into the volume's own header, which counts as one transfer.
- There's no journal. The disk never fails partway through a call, and a program keeps a volume by saving its whole image.
- A read of more than 2^56 bytes is a caller's mistake, which panics, and so are options outside their ranges. In an image, such options make `mount` fail.
