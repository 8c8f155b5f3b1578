# Strided slices that collide

Parallel jobs often write to one enormous array, each taking blocks at regular intervals. You list
their selections in a plan, and `slices` tells you whether they overlap or leave gaps. It shows each
pair of colliding writers with a cell that they share, and which writers supply each reader. It works
with remainders and common multiples, so it never visits the array's cells.

## Checking a plan

Build the program, and give it a plan's file:

    stet build -o tmp/slices
    tmp/slices examples/rows.plan

With no file, or with `-`, it reads standard input. That plan is:

    # Three workers should take 100 rows each in turn, but gamma starts one row early.
    array 3_000_000_000_000 4096

    writer alpha  start 0 0    spacing 300 1  block 100 4096  count 10_000_000_000 1
    writer beta   start 100 0  spacing 300 1  block 100 4096  count 10_000_000_000 1
    writer gamma  start 199 0  spacing 300 1  block 100 4096  count 10_000_000_000 1

    reader probe  start 99 7   spacing 600 1  block 2 1       count 5_000_000_000 1

And its report is:

    Array: 3,000,000,000,000 x 4,096 (12,288,000,000,000,000 cells)
    Workers: 3 writers, 1 reader

    Collisions: 1
      beta and gamma share 40,960,000,000,000 cells, first at [199, 0]

    Reader probe: 10,000,000,000 cells
      alpha supplies 5,000,000,000 cells, first at [99, 7]
      beta supplies 5,000,000,000 cells, first at [100, 7]

    Coverage: not full. Writers collide, which may hide gaps.

Change 199 to 200, and the coverage is full. Take gamma out, and the last line is:

    Coverage: not full. No writer for 4,096,000,000,000,000 cells, such as [200, 0].

| Exit code | Meaning |
|-|-|
| 0 | Every cell has exactly one writer. |
| 1 | Writers collide, or leave a gap. |
| 2 | The plan can't be read, or the command line is wrong. |
| 3 | The report can't be written. |
| 102 | The program ran out of memory. |
| 141 | The output's pipe was closed, as it is by `head`. |

### The largest overlaps first

The report follows the plan's order, so the worst collision can be far down a long list. With
`--largest-first`, before or after the plan's name, the collisions and each reader's suppliers are
listed from the most cells to the fewest. Equal counts keep the plan's order, and so do the readers.

    tmp/slices --largest-first examples/seams.plan | head -n 6

That brings the plan's 563rd collision to the top:

    Array: 100,000 x 100,000 (10,000,000,000 cells)
    Workers: 1,025 writers, 0 readers

    Collisions: 1,026
      w[16,16] and old share 9,834,496 cells, first at [1024, 1024]
      w[0,0] and w[1,0] share 153,664 cells, first at [64, 0]

## Writing a plan

- The `array` line comes first, with the length of each axis. There can be any number of axes.
- A `writer` or `reader` line has a name and then its fields in any order, once each, with a number
  for each axis. Along an axis, the worker takes `count` blocks of `block` positions, which begin at
  `start`, `start + spacing` and so on, as in an HDF5 hyperslab. It selects each cell whose
  coordinates it takes on all the axes. The fields `stop`, `grid` and `step` are optional.
- A worker that selects a cell outside the array is refused. One with a count or a block of 0 on any
  axis, or a start at or past its stop, selects nothing, so it's accepted however far its other axes
  reach.
- A block may be longer than its spacing, and each cell then counts once. **HDF5 refuses such a
  selection,** so a plan that passes here can still fail there. Swapping `spacing` and `block` by
  mistake can even pass as full coverage.
- Positions and axes are numbered from 0. A number can be from 0 to 2^63 - 1, and may have
  underscores between its digits. The counts in the report have no limit.
- `#` begins a comment.

### Grids and ragged edges

examples/ragged.plan deals a matrix to 32 x 32 ranks in blocks of 64, though 64 doesn't divide its
length:

    array 100_000 100_000
    writer w  grid 32 32  step 64 64  start 0 0  spacing 2048 2048  block 64 64  stop 100_000 100_000

That's 1,024 writers, from `w[0,0]` to `w[31,31]`, and the coverage is full.

- A worker takes no position at or past its `stop`, so a block that crosses it is cut short. A stop
  may lie beyond the array, since only the cells that are really selected have to fit.
- With `stop`, `count` may be left out. The blocks then go on until the stop, or with a spacing of 0
  there's just the first. With both fields, both limits apply. A line needs at least one of them.
- `grid` and `step` need each other. The line stands for a worker at each place in the grid, numbered
  from 0 along each axis. On each axis, a member starts at `start` plus its number times `step`. Its
  other fields are the line's, and the stop doesn't move. A step may be 0, but a grid's number can't.
- Members are named like `w[3]` or `w[0,2]`, and the bare `w` stays free. They take the line's place
  in the plan, with the last axis changing fastest, and each is a worker like any other. If some reach
  outside the array, the refusal names the first.
- A plan's grids may have at most 1,000,000 members in all, writers and readers, idle or not.

## Time and memory

The array's size hardly affects the time, but every pair of writers is compared, and so is each reader
with every writer. Plans with a few thousand writers that don't collide take under a second. These
kinds are slow:

- **Many writers.** 65,536 disjoint writers took 41 seconds. Idle writers count too, and so do a grid's
  members.
- **Many readers of many writers.** 998,001 readers of 1,024 writers took up to 25 seconds.
- **Many collisions whose cells are hard to count.** Two grids with different block sizes, and 984,064
  collisions between them, took 46 seconds.
- **Readers with gaps.** The worst so far took 17 times as long as it did without its gap.
- **A gap on thousands of axes.** On 8,000 axes of the greatest length, it took 100 seconds.
- **A mass collision between two sets of writers that both supply readers,** if the plan lists one
  set's readers both before and after many of the other's. With 16,777,216 collisions and 32,770 readers,
  that took 135 seconds. Listing each set's readers together avoids it.
- **`--largest-first` with more than about 1,700,000 collisions.** It sorts that many at a time, or fewer
  if their counts are huge, and compares the writers again for each batch. This grid has one wrong
  spacing, and took 80 seconds:

      array 100_000 100_000
      writer w  grid 128 64  step 64 64  start 0 0  spacing 64 64  block 64 64  stop 100_000 100_000

The memory grows with the number of workers, and not with the number of collisions. A million readers
took 240 MB. `--largest-first` may add about 3 KB for each writer, and up to 200 MB more.

## What's proved

The proofs go from a plan's text to the findings and the exit code. They take the claims of Stet's own
libraries as given.

- An accepted plan has just the workers that its lines describe, in order and with their names. Each
  selects just the cells that its numbers say, and those are all in the array. The check that a worker's
  numbers fit the array refuses them just when they select a cell outside it.
- Every pair of writers with a cell in common is listed once, and no other pair is. The total equals
  their number.
- Every reader is listed, with just the writers that share a cell with it. It's warned just when two of
  those collide, even outside its selection.
- The counts of selected and shared cells are exact, and the cell that's found for "first at" is the
  lowest of the shared ones.
- Where the writers don't collide, any gap is found and counted exactly. Where they do, a gap may be
  missed, but a count marked "at least" is never too high. A cell that's given as unwritten has no writer.
- The lists are in the plan's order, or with `--largest-first` in the order that's described above.
- When a plan is checked, exit code 0 means that every cell has exactly one writer, and 1 means that
  this isn't so.
- Reading a plan and working out its findings always come to an end. Comparing two workers along an
  axis takes at most a fixed number of rounds, however long it is and however many blocks they have.
- No plan makes the arithmetic overflow, apart from a sum of counts and the end of a worker's last
  block. Those two are checked at run time, as is the depth of recursion, and all have room to spare.

## What's only tested

- The report's text is only tested. Whole reports for random plans are compared with those of two
  independent models, with `--largest-first` and without. One lists every cell of a small array, and the
  other works on axes up to 2^63 - 1 long. The small model also checks that the cell after "such as"
  is the first unwritten one, when the writers are disjoint.
- Tests check that a valid plan is accepted however it's laid out, and that it's read from the file that
  you named. They cover the other refusals and their words, such as those for bad names, too many members
  and a comment that could hide a worker. They also cover exit codes 2, 3 and 141.
- A grid's report is compared, word for word, with that of its members written out.
- It's only tested that `--largest-first` reaches a last batch, and changes no line and no refusal.
- Speed and memory are only tested. The scripts in test/ run the built program on large plans, compare
  its times, and hold it to the 200 MB.

To run the proofs and all the tests, use `stet prove` and `stet test --scripts`.
