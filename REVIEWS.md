# Reviews

## 2027-01-09, at commit 9c88631
**No bug found.**

### What I tried
- About 167,000 random plans with grids, stops, idle workers and readers, against a separate model
  that lists every cell. Reports, refusals and exit codes agreed, with `--largest-first` and without.
  About 1,900 of the plans had more collisions than one batch holds.
- About 3,000 plans on axes 2^63 - 1 long, whose collisions agreed with a model of intervals in both
  orders. Also ties, and nearly equal counts above 2^128.
- Odd text: a byte order mark, CR, UTF-16, control characters, keywords and other scripts as names,
  names that look like members, and malformed or largest numbers.
- A plan that's empty, doubled, cut short, slow to arrive or behind a link. A report piped back in,
  closed streams, a full disk, and wrong command lines.
- Times and memory for halos in 2 to 4 axes, mass collisions, a million readers, 65,536 writers, readers
  with gaps, and 8,000 axes. Memory never followed the number of collisions.

### For the owner to decide
**Is `--largest-first` too slow on mass collisions?** The ticket lets it take longer, and NOTES.md
chooses that over keeping the collisions in memory, so I don't call it a bug. But README.md's slowest
figure is 30 seconds for 4,096 writers, and half as many can take far longer. Here a whole grid is left
over from an earlier job:

    array 1_000_000_000 1_000_000_000
    writer w  grid 32 32  step 64 64    start 0 0  spacing 2048 2048  block 64 64    stop 1_000_000_000 1_000_000_000
    writer v  grid 31 31  step 101 101  start 0 0  spacing 3131 3131  block 101 101  stop 1_000_000_000 1_000_000_000

That's 1,985 writers and 984,064 collisions. It takes 36 seconds without the option, and **nearly 13
minutes** with it. Sorting the plain report gives the same bytes in one more second. One wrong spacing
can also take minutes. This has 8,192 writers, and takes 5.5 seconds without the option and **over 5
minutes** with it:

    array 100_000 100_000
    writer w  grid 128 64  step 64 64  start 0 0  spacing 64 64  block 64 64  stop 100_000 100_000

### Known gaps that the owner has already settled
I tried each, and it behaves as NOTES.md says. These could still hurt a user:
- **A plan that's cut short can pass, even when the cut is inside a line.** On `array 10`, the line
  `writer a start 0 spacing 1 block 10 count 1 grid 2 step 0` is a collision. Cut off before `grid`,
  it's full coverage.
- **Swapping `spacing` and `block` can pass.** On `array 100`,
  `writer a start 0 spacing 1 block 10 stop 100` is full coverage.
- **Collisions can hide a gap.** On `array 10`, two writers of cells 0 to 4 get "may hide gaps", and no
  word of cells 5 to 9.
- **Large plans are slow even when they're right.** 65,536 disjoint writers took 29 seconds, and idle
  writers count too: 131,072 with only 1,000 at work took 15. README.md doesn't say that each reader is
  compared with every writer (998,001 readers of 1,024 writers took 25 seconds), or that a gap is slow
  to find on thousands of axes (2 seconds for 4,000, and 15 for 8,000).
