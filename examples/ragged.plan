# 32 x 32 ranks take blocks of 64 in turn. The last block on each axis has only 32 positions.
array 100_000 100_000
writer w  grid 32 32  step 64 64  start 0 0  spacing 2048 2048  block 64 64  stop 100_000 100_000
