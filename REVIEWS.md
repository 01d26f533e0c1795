# Reviews

## 2027-01-09, of 9de07c3
**No bug was found.**

### What was tried
All of it ran in optimized builds of callers that aren't committed.
- 200,000 random games of 200 steps, compared with a new model that keeps whole blocks. They mixed writes, reads, clears, deletes, both kinds of copy and mounting again, with every block size, runs of 1 to 32 blocks, and ranges at the edges of blocks, of runs and of 2^63 - 1. That took in a million refused writes and 650,000 copied volumes. Every byte, size, count and range agreed, and each clear kept to the README's transfers.
- Images with up to three damaged bytes in their header, records and table. Each was refused, or could be written, cleared, copied and mounted again with no panic. Images that were cut short were refused, and one stored inside another volume's file came back whole.
- A 5 GiB volume, filled to its last run, cleared and written while full, saved to a file, mounted, read back, and copied to a volume of the same size.

### For the owner to decide
The spec or the README allows each of these, but each could hurt a user. The worst is first.

1. **Clearing an old region a chunk at a time can take minutes.** The world was 500 × 500 chunks of 4 KiB, laid out as in demo/main.stet and written row by row, on a volume of 1 GiB. The ticket lets a clear's time depend on the file's runs, and the README advises one call for a large region. But the ticket also expects chunks to be cleared one at a time, and a rectangle of this map needs a call for each row. Even rows that were never written cost a pass over all of the file's runs. Are these times acceptable?

   | What's cleared | Default options | `run_blocks: 1` |
   |-|-|-|
   | The oldest corner's 100 × 100 chunks, a call for each | 6 s | 196 s |
   | Every chunk, oldest first | 69 s | not run |
   | Every chunk, newest first | 11 ms | 30 ms |
   | Every row, a call for each | 0.5 s | 5 s |
   | 500 rows as long, that were never written | 1 s | 12 s |
   | The whole file, in one call | 4 ms | 25 ms |

2. **A damaged save can mount, and give wrong bytes with no warning.** With "keep" at 0 and "castle" at 4,096, one flipped bit in the run's mask made "castle" read as zeros, and one in its data made it "bastle". The same bit of the mask brought back bytes that had been cleared. Should an image have a checksum?
3. **Cleared bytes stay in a saved image.** After "secret" was written and cleared, `image()` still had it, so a player who shares a save shares that too. The image of a `copy_volume` didn't. Should games be told to share only copies?
4. **Small blocks refuse data well before the volume is full.** With scattered writes to 64 MiB, `run_blocks: 1` and the default `max_moves`, the first refusal came at 76% full with blocks of 64 bytes, and at 96% with 128. So the README's `save_small_copy`, which leaves 2% spare, fails with `:no_room` for 10,000 chunks at both sizes, and saves nothing. It worked with 256 and 4,096. Should the example try again with more room?

## 2027-01-09, of 519c65b
**No bug was found.**

### What was tried
This review looked where the one above didn't. Its callers added the package with `stet add`, and aren't committed.
- **Other builds.** 300 random games, with offsets around 2^31, 2^32, 2^53 and 2^63, gave one checksum of their reads, ranges, transfers and sampled images in an optimized build, a development build, JavaScript and Wasm, and under valgrind. A program made of the README's last example passed `stet prove` and `stet release`.
- **Regular patterns against the hash.** Strides of 2^0 to 2^35 runs, in 1 file and in 1,024, with five seeds. A table of 4 KiB blocks always filled to its last slot, and one of 256-byte blocks to over 99%.
- **Times as one argument grows.** Up to 4 million files were made, copied, mounted and deleted, and up to a million ranges were listed, counted and copied, in three orders. The times grew about in step. With 4 KiB blocks, clearing the newest run of a full volume and writing another took under 1 ms, at up to 8 GiB.
- **The README's helpers.** `write_or_grow` lost and refused nothing, starting from the smallest volume, at six block sizes and five limits of moves. `save_small_copy` fit every world of 1 to 4,000 chunks, at four block sizes from 256 to 4,096.
- **Volumes as values.** A volume and its `copy` stayed apart, even through their moves to huge pages. Part of a volume's image came back whole from one of its own files. A sparse 4 GiB volume was copied, saved and mounted again by `unmount` in 25 MB, though `copy volume`, or mounting it from its file, takes the whole 4 GiB.

### For the owner to decide
The spec or the README allows each of these, but each could hurt a user. The worst is first.

1. **Loading the README's small save leads to the slowest clears.** This adds to item 1 above, whose 196 s needed `run_blocks: 1`. A game gets that without choosing it, since `save_small_copy` sets it and a mounted save keeps it. In the same 500 × 500 world, made with the default options, clearing the oldest 100 × 100 chunks took 5 s before the save and 201 s after loading it. Should the example copy the world back to its old options when it loads?
2. **A save that was only partly written can mount.** This adds to item 2 above, since a cut is noticed only if it changes the image's size. A 2 MiB volume had 100 runs in file 1. With all but the first tenth of its image zeroed, as in an unfinished download, it mounted, and 89 of the runs read as zeros. Then file 1 was deleted and file 2 written. The first tenth of that image over the older one mounted too, and file 2 read the deleted file's "one 50" in place of its own "two 50". The examples' `io.save` is atomic, so they're safe from the second case. Should the README say that a save has to be?
3. **A player who knows the seed can block other players' writes, or the save.** The default seed is 0, and the README doesn't advise another. Both cases used the default options, 1 GiB and the map of demo/main.stet, and neither worked when the volume had another seed. No data was lost. Should a game with strangers in it be told to choose a random seed?
   - A search of under a second found 256 chunks with the same two table blocks as the spawn point. Once those were built on, a write at the spawn point failed with `:no_room`, with 65,280 of 65,536 runs free.
   - In a world of 10,000 chunks, 257 more were chosen to share two table blocks of its small copy. The copy that `save_small_copy` makes then failed with `:no_room`.
4. **A read with a negative size panics, where a clear fails with `:bad_range`.** So does a read of more than 2^56 bytes, such as all of a world by its `info` size. The parameter's type rules both out, and the README warns of the second. Should a game that works out a size from a player's position get a `Problem` for the first?
