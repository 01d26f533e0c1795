# Reviews

## 2027-01-09, of 9de07c3
**No bug was found.**

### What was tried
All of it ran in optimized builds of callers that aren't committed.
- 200,000 random games of 200 steps, compared with a new model that keeps whole blocks. They mixed writes, reads, clears, deletes, both kinds of copy and mounting again, with every block size, runs of 1 to 32 blocks, and ranges at the edges of blocks, of runs and of 2^63 - 1. That took in a million refused writes and 650,000 copied volumes. Every byte, size, count and range agreed, and each clear kept to the README's transfers.
- Images with up to three damaged bytes in their header, records and table. Each was refused, or could be written, cleared, copied and mounted again with no panic. Images that were cut short were refused, and one stored inside another volume's file came back whole.
- A 5 GiB volume, filled to its last run, cleared and written while full, saved to a file, mounted, read back, and copied to a volume of the same size.

### For the owner to decide
The spec or the README allows each of these, but each could hurt a user. The worst is first.

1. **Clearing an old region a chunk at a time can take minutes.** The world was 500 × 500 chunks of 4 KiB, laid out as in demo/main.stet and written row by row, on a volume of 1 GiB. The ticket lets a clear's time depend on the file's runs, and the README advises one call for a large region. But the ticket also expects chunks to be cleared one at a time, and a rectangle of this map needs a call for each row. Even rows that were never written cost a pass over all of the file's runs. Are these times acceptable?

   | What's cleared | Default options | `run_blocks: 1` |
   |-|-|-|
   | The oldest corner's 100 × 100 chunks, a call for each | 6 s | 196 s |
   | Every chunk, oldest first | 69 s | not run |
   | Every chunk, newest first | 11 ms | 30 ms |
   | Every row, a call for each | 0.5 s | 5 s |
   | 500 rows as long, that were never written | 1 s | 12 s |
   | The whole file, in one call | 4 ms | 25 ms |

2. **A damaged save can mount, and give wrong bytes with no warning.** With "keep" at 0 and "castle" at 4,096, one flipped bit in the run's mask made "castle" read as zeros, and one in its data made it "bastle". The same bit of the mask brought back bytes that had been cleared. Should an image have a checksum?
3. **Cleared bytes stay in a saved image.** After "secret" was written and cleared, `image()` still had it, so a player who shares a save shares that too. The image of a `copy_volume` didn't. Should games be told to share only copies?
4. **Small blocks refuse data well before the volume is full.** With scattered writes to 64 MiB, `run_blocks: 1` and the default `max_moves`, the first refusal came at 76% full with blocks of 64 bytes, and at 96% with 128. So the README's `save_small_copy`, which leaves 2% spare, fails with `:no_room` for 10,000 chunks at both sizes, and saves nothing. It worked with 256 and 4,096. Should the example try again with more room?
