# Notes

## Open questions
- **Does a hole inside a run "take no data blocks"?** A slot stands for a fixed run of blocks, so a run with one written byte keeps its other blocks from every other file. They aren't counted as the file's, and they read as zeros, but they aren't free either. With the defaults, lone chunks of 4 KiB fill a volume at a quarter of its capacity. A volume with runs of one block has no such waste.
- **What is "the limit"?** It's taken to be the number of runs that may be moved to make room for one new run, and it's chosen when the volume is formatted. It doesn't limit the search, which may read the whole table for one run. Filling a gibibyte of 128-byte blocks, one to a run, takes 4 s with `max_moves` 4, and minutes with 16. A limit on the blocks that are searched would stop that, but would break rule 5.
- **Must a write across several runs be accepted whenever they could all fit?** They're placed one at a time, from the last, and one may take the slot that another needed. So a write can be refused although its runs would be accepted one by one, from the first. That was so for 4 to 10% of first refusals on volumes with tiny blocks or `max_moves` 0, and wasn't seen with the defaults. The alternative is to search for all of a write's slots together.
- **Should `mount` notice all damage to an image?** It has no checksums. One flipped bit in a run's mask of written blocks can be accepted, and then a written block reads as zeros, or an unwritten one shows a deleted file's bytes. Checksums would need a new format, and would slow each write.
- **Should a volume survive a failing disk?** The blocks are simulated, so the disk never fails or loses power partway through a call, and there's no journal. A program keeps a volume by saving its whole image.

## Rules that must always hold
1. I read back the last bytes that I wrote at each offset, however often their run has been moved.
2. What I never wrote reads as zeros, and never as a deleted file's bytes. A run that I never wrote to takes no room.
3. Finding a run examines at most two table blocks, so a read within a run takes at most three transfers, whatever the file's size.
4. A write that fails leaves every file as it was, including its own, and uses up no room. One that needs more runs than are free moves nothing either.
5. A write is only refused for lack of room if no chain of moves within the limit makes room for one of its runs, in its turn.
6. Deleting a file frees all of its room and touches no other file, and its cost depends only on how many runs the file has.

## Other rules
- A file's size is the end of its furthest write, and can reach 2^63 - 1. An empty write doesn't change it.
- Zeros that are written take room like any other bytes. Only deleting a file frees room.
- Bytes can always be written to a run that the file already has, even on a full volume.
- A write that fails at the limit of moves may have moved runs to other slots. So the image can differ, though no file does.
- A write's new runs are placed one at a time, each with its own limit of moves.
- Deleting a file doesn't erase its bytes from the image, though no read can return them.
- Options outside their ranges are a caller's mistake, which panics. In an image, they make `mount` fail.
