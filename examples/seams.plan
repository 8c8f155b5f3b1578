# The blocks are one row too long, and a writer is left over from an earlier job.
array 100_000 100_000
writer w    grid 32 32  step 64 64  start 0 0  spacing 2048 2048  block 65 64  stop 100_000 100_000
writer old  start 1024 1024  spacing 2048 2048  block 64 64  stop 100_000 100_000
