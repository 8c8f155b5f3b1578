# Reviews

## 2027-01-09, at commit 9c88631
**No bug found.**

### What I tried
- About 167,000 random plans with grids, stops, idle workers and readers, against a separate model
  that lists every cell. Reports, refusals and exit codes agreed, with `--largest-first` and without.
  About 1,900 of the plans had more collisions than one batch holds.
- About 3,000 plans on axes 2^63 - 1 long, whose collisions agreed with a model of intervals in both
  orders. Also ties, and nearly equal counts above 2^128.
- Odd text: a byte order mark, CR, UTF-16, control characters, keywords and other scripts as names,
  names that look like members, and malformed or largest numbers.
- A plan that's empty, doubled, cut short, slow to arrive or behind a link. A report piped back in,
  closed streams, a full disk, and wrong command lines.
- Times and memory for halos in 2 to 4 axes, mass collisions, a million readers, 65,536 writers, readers
  with gaps, and 8,000 axes. Memory never followed the number of collisions.

### For the owner to decide
**Is `--largest-first` too slow on mass collisions?** The ticket lets it take longer, and NOTES.md
chooses that over keeping the collisions in memory, so I don't call it a bug. But README.md's slowest
figure is 30 seconds for 4,096 writers, and half as many can take far longer. Here a whole grid is left
over from an earlier job:

    array 1_000_000_000 1_000_000_000
    writer w  grid 32 32  step 64 64    start 0 0  spacing 2048 2048  block 64 64    stop 1_000_000_000 1_000_000_000
    writer v  grid 31 31  step 101 101  start 0 0  spacing 3131 3131  block 101 101  stop 1_000_000_000 1_000_000_000

That's 1,985 writers and 984,064 collisions. It takes 36 seconds without the option, and **nearly 13
minutes** with it. Sorting the plain report gives the same bytes in one more second. One wrong spacing
can also take minutes. This has 8,192 writers, and takes 5.5 seconds without the option and **over 5
minutes** with it:

    array 100_000 100_000
    writer w  grid 128 64  step 64 64  start 0 0  spacing 64 64  block 64 64  stop 100_000 100_000

### Known gaps that the owner has already settled
I tried each, and it behaves as NOTES.md says. These could still hurt a user:
- **A plan that's cut short can pass, even when the cut is inside a line.** On `array 10`, the line
  `writer a start 0 spacing 1 block 10 count 1 grid 2 step 0` is a collision. Cut off before `grid`,
  it's full coverage.
- **Swapping `spacing` and `block` can pass.** On `array 100`,
  `writer a start 0 spacing 1 block 10 stop 100` is full coverage.
- **Collisions can hide a gap.** On `array 10`, two writers of cells 0 to 4 get "may hide gaps", and no
  word of cells 5 to 9.
- **Large plans are slow even when they're right.** 65,536 disjoint writers took 29 seconds, and idle
  writers count too: 131,072 with only 1,000 at work took 15. README.md doesn't say that each reader is
  compared with every writer (998,001 readers of 1,024 writers took 25 seconds), or that a gap is slow
  to find on thousands of axes (2 seconds for 4,000, and 15 for 8,000).

## 2027-01-09, second review, at commit 0d8349e
**One bug, in the time taken.** I found no wrong answer.

### Bug: readers that lie outside a mass collision take minutes, where seconds would do
Tiles write a field at every time step. A job that wrote the first 4,096 steps, one for each rank, is
left over in the plan. The readers take slices of later steps, which `old` doesn't touch:

    array 4096 4096 100_000
    writer tile   grid 64 64 1   step 64 64 0     start 0 0 0       spacing 1 1 1  block 64 64 100_000  count 1 1 1
    writer old    grid 1 1 4096  step 0 0 1       start 0 0 0       spacing 1 1 1  block 4096 4096 1    count 1 1 1
    reader slice  grid 1 4096 8  step 0 1 10_000  start 0 0 20_000  spacing 1 1 1  block 4096 1 10_000  count 1 1 1

**What it did:** with no option, it took **over 3 minutes** (182 and 192 seconds in two runs), and
printed nothing for the first 174. The plan has 8,192 writers, 32,768 readers and 16,777,216 collisions.

**What's right:** the same report in about 13 seconds. That's what the plan takes with its two `writer`
lines swapped, which gives as many collisions and the same bytes for every reader. Without the `reader`
line it takes 4 seconds, and without `old`, 2.5. NOTES.md accepts the speed that README.md gives, but
nothing there says that collisions make readers slower, or that the writers' order matters.

For a quicker try, give the readers `grid 1 4096 1`: 28 seconds, or 5 with the writers swapped. The
program was as slow on that before `--largest-first` was added. Another layout shows how the time
grows. With n column writers, n leftover row writers and n readers of other rows, it took 5.5, 31 and
224 seconds for n = 2,048, 4,096 and 8,192. The last takes 18 without the readers, and 16 without the
leftover writers.

### What else I tried
- About 41,000 plans of disjoint writers on up to 3 axes as long as 2^63 - 1, with pauses, short blocks,
  stops and drifting readers, in either order of listing. Suppliers, counts, exit codes and the first
  unwritten cell of 32,000 readers' gaps agreed with a separate model.
- Whole reports on up to 1,500 axes, with counts of 28,000 digits, and every Unicode character in a name.
- Non-blocking pipes, sockets, terminals, a named pipe, input that's partly read, signals, and limits on
  a file's size, the stack and the memory. No report was cut short under exit code 0 or 1.
- Plans named `help`, `true`, `-x` or with bytes that aren't UTF-8, and the option repeated or misspelt.
- Five large plans against the build from before `--largest-first`. Without the option, the times are
  within about 10%. A grid of a million readers is quicker than its members written out.
- The cost of a gap in about 2,600 layouts. The worst took 17 times as long as without it, where
  README.md's worst figure is 13.

### For the owner to decide
Nothing new. The first review's question about `--largest-first` is still open.
