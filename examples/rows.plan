# Three workers should take 100 rows each in turn, but gamma starts one row early.
array 3_000_000_000_000 4096

writer alpha  start 0 0    spacing 300 1  block 100 4096  count 10_000_000_000 1
writer beta   start 100 0  spacing 300 1  block 100 4096  count 10_000_000_000 1
writer gamma  start 199 0  spacing 300 1  block 100 4096  count 10_000_000_000 1

reader probe  start 99 7   spacing 600 1  block 2 1       count 5_000_000_000 1
