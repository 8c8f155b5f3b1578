# Strided slices that collide

`slices` checks whether parallel workers' regularly spaced selections from a huge array overlap or
leave gaps. It shows each pair of colliding writers with a shared cell, and which writers supply each
reader. It works with remainders and common multiples, so it never visits the array's cells.

## Running it

    stet build -o tmp/slices
    tmp/slices examples/rows.plan

With no file, or with `-`, it reads standard input. That plan is:

    # Three workers should take 100 rows each in turn, but gamma starts one row early.
    array 3_000_000_000_000 4096

    writer alpha  start 0 0    spacing 300 1  block 100 4096  count 10_000_000_000 1
    writer beta   start 100 0  spacing 300 1  block 100 4096  count 10_000_000_000 1
    writer gamma  start 199 0  spacing 300 1  block 100 4096  count 10_000_000_000 1

    reader probe  start 99 7   spacing 600 1  block 2 1       count 5_000_000_000 1

And its report is:

    Array: 3,000,000,000,000 x 4,096 (12,288,000,000,000,000 cells)
    Workers: 3 writers, 1 reader

    Collisions: 1
      beta and gamma share 40,960,000,000,000 cells, first at [199, 0]

    Reader probe: 10,000,000,000 cells
      alpha supplies 5,000,000,000 cells, first at [99, 7]
      beta supplies 5,000,000,000 cells, first at [100, 7]

    Coverage: not full. Writers collide, which may hide gaps.

Change 199 to 200, and the coverage is full. Take gamma out, and the last line is:

    Coverage: not full. No writer for 4,096,000,000,000,000 cells, such as [200, 0].

The exit code is 0 for full coverage, 1 for a collision or a gap, 2 if the plan can't be read, and 3
if the report can't be written. Running out of memory ends it with 102, and a closed pipe, as after
`| head`, with 141.

### The largest overlaps first

The report follows the plan's order, so the worst collision can be far down a long list. In
examples/seams.plan it's 563rd. `--largest-first`, before or after the plan's name or with standard
input, brings it to the top:

    tmp/slices --largest-first examples/seams.plan

    Collisions: 1,026
      w[16,16] and old share 9,834,496 cells, first at [1024, 1024]
      w[0,0] and w[1,0] share 153,664 cells, first at [64, 0]
      ...

- The collisions are listed by the number of cells that the pair shares, and each reader's suppliers
  by the number that they supply. Counts are compared exactly, and equal ones keep the plan's order.
- Nothing else changes. The readers stay in the plan's order, and the lines' words, the refusals and
  the exit code are the same.

## Plans

- The `array` line comes first, with the length of each axis. There can be any number of axes.
- A `writer` or `reader` line has a name and then its fields in any order, once each, with a number
  for each axis. Along an axis, the worker takes `count` blocks of `block` positions, which begin at
  `start`, `start + spacing` and so on, as in an HDF5 hyperslab. It selects each cell whose
  coordinates it takes on all the axes. The fields `stop`, `grid` and `step` are optional.
- A worker that selects a cell outside the array is refused. One with a count or a block of 0 on any
  axis, or a start at or past its stop, selects nothing, so it's accepted however far its other axes
  reach.
- A block may be longer than its spacing, and each cell then counts once. **HDF5 refuses such a
  selection,** so a plan that passes here can still fail there. Swapping `spacing` and `block` by
  mistake can even pass as full coverage.
- Positions and axes are numbered from 0. A number can be from 0 to 2^63 - 1, and may have
  underscores between its digits. The counts in the report have no limit.
- `#` begins a comment.

### Grids and ragged edges

examples/ragged.plan deals a matrix to 32 x 32 ranks in blocks of 64, though 64 doesn't divide its
length:

    array 100_000 100_000
    writer w  grid 32 32  step 64 64  start 0 0  spacing 2048 2048  block 64 64  stop 100_000 100_000

That's 1,024 writers, from `w[0,0]` to `w[31,31]`, and the coverage is full.

- A worker takes no position at or past its `stop`, so a block that crosses it is cut short. A stop
  may lie beyond the array, since only the cells that are really selected have to fit.
- With `stop`, `count` may be left out. The blocks then go on until the stop, or with a spacing of 0
  there's just the first. With both fields, both limits apply. A line needs at least one of them.
- `grid` and `step` need each other. The line stands for a worker at each place in the grid, numbered
  from 0 along each axis. On each axis, a member starts at `start` plus its number times `step`. Its
  other fields are the line's, and the stop doesn't move. A step may be 0, but a grid's number can't.
- Members are named like `w[3]` or `w[0,2]`, and the bare `w` stays free. They take the line's place
  in the plan, with the last axis changing fastest, and each is a worker like any other. If some reach
  outside the array, the refusal names the first.
- A plan's grids may have at most 1,000,000 members in all, writers and readers, idle or not.

### Time and memory

The array's size hardly affects the time, but every pair of writers is compared. In one test, 4,096
disjoint writers took 0.2 seconds, and 65,536 took 41. Idle writers cost time too: 131,072, with only
1,000 at work, took 20 seconds. A pair that shares cells takes up to about 0.1 ms more for each axis. A
writer that collides is compared with the others twice, once for the total and once for the list. That
way the memory only grows with the plan's size: 4,096 writers that all collide need 4 MB.

Each reader is compared with every writer. 998,001 readers of 1,024 writers took from 3 to 25 seconds,
depending on the layout.

A reader with a gap usually takes up to 5 times as long as one without, and the worst gap so far cost 17
times as much. A gap is slow to find on thousands of axes. With every axis at the greatest length, it
took 13 seconds on 4,000 axes, and 100 on 8,000.

A grid costs as much as its members would with a line each. A million readers of one writer took a
second and 240 MB, but a million writers would take hours.

#### Readers and collisions together

A collision with a writer that supplies no reader doesn't make the readers slow, whatever order the
writers are in. Here `old` is left over from an earlier job, and the readers take later time steps:

    array 4096 4096 100_000
    writer tile   grid 64 64 1   step 64 64 0     start 0 0 0       spacing 1 1 1  block 64 64 100_000  count 1 1 1
    writer old    grid 1 1 4096  step 0 0 1       start 0 0 0       spacing 1 1 1  block 4096 4096 1    count 1 1 1
    reader slice  grid 1 4096 8  step 0 1 10_000  start 0 0 20_000  spacing 1 1 1  block 4096 1 10_000  count 1 1 1

That has 16,777,216 collisions and 32,768 readers. It takes 12 seconds, or 10 with the writers swapped,
and 14 with one more reader that `old` does supply, such as one of the whole array.

**One mix stays slow:** when both sides of a mass collision supply readers, and the plan lists the
readers of one side before and after many of the other's. A reader only counts here until the first pair
that warns it has been found, so one of the whole array does no harm. But give the plan above two readers
of `[4095, 4095]` at every step, which only the last tile warns. With one on each side of the `slice`
line, it takes 135 seconds. Listing such readers next to each other avoids that.

#### With `--largest-first`

The collisions are sorted in batches, and the writers may be compared again for each. A batch takes up
to about 3 KB for each writer, and up to 200 MB more, however many collisions there are. A plan with few
collisions takes only what they need, and nothing is written to disk.

A batch holds about 1,700,000 pairs, or fewer if the colliding writers have 2^64 cells or more. If all the
pairs fit, the option only adds their sorting, which takes a second or so. Two grids of 1,985 writers in
all, with 984,064 collisions, took 46 seconds and 90 MB, and no less time without the option.

Larger mass collisions can still be slow. 4,096 writers that all collide took 1 second without the
option. With it they took 2 seconds when all the counts were equal, and 10 when they were mixed. This
128 x 64 grid has one wrong spacing, and takes 6 seconds without the option, but **80 seconds** and 190 MB
with it:

    array 100_000 100_000
    writer w  grid 128 64  step 64 64  start 0 0  spacing 64 64  block 64 64  stop 100_000 100_000

## What's proved

The proofs go from a plan's text to the findings and the exit code. Printing the findings as lines of
text is only tested. The proofs take the claims of Stet's own libraries as given.

Reading a plan:
- An accepted plan has the array's lengths, and a worker for each `writer` or `reader` line, or for
  each member of its grid, with its name and in order. No line is skipped, unless it's blank or a
  comment.
- A grid has as many members as places, and each member has its own place, with the last axis changing
  fastest.
- Each worker selects just the cells that its line's numbers describe, and they're all in the array.
  With a stop, those are the cells of its blocks that lie before the stop on every axis. A member's
  blocks are moved by its number times the step.
- The check that a worker's numbers fit the array refuses them just when they select a cell outside
  it.

The findings:
- Every pair of writers with a cell in common is found, and no other pair. Each comes with a cell
  that both select.
- A reader's suppliers are just the writers that share a cell with it.
- A reader is warned just when two of its suppliers collide, even outside the reader's selection.
- The cell that's found for "first at" is the lowest of the shared cells, on every axis.
- The counts of selected and shared cells are exact.
- If the array's writers, or a reader's suppliers, don't collide, any gap is found and its cells are
  counted exactly. If they do, a gap may be missed, but a count marked "at least" is never too high.
- A cell that's given as unwritten is in the array, or in that reader's selection, and has no writer.
- Coverage is full just when the writers are disjoint and their counts add up to the array's size,
  which is just when every cell has exactly one writer.
- Each colliding pair is listed once, after a total that equals their number. Each reader is listed in
  the plan's order, with each of its suppliers once. This holds with `--largest-first` and without.
- Without that option, the pairs and the suppliers come in the plan's order. With it, none comes before
  one with a larger count in the same list, and those with equal counts keep the plan's order.
- With a valid command line other than `--help`, exit code 0 means that every cell has exactly one
  writer, and 1 means that this isn't so.

The work, however long the axes are and however many blocks there are:
- Reading a plan's text and working out its findings always come to an end. For `--largest-first`,
  that's proved of each batch of collisions. That there's a last batch is only tested.
- Finding whether and where two workers meet takes at most 126 rounds of Euclid's algorithm for each
  axis.
- Counting what they share along an axis looks at no more than 1,000 block edges, and takes no more
  than 1,024 rounds of Euclid's algorithm. The search for a gap tries at most 252 ranges on an axis.
- No plan makes the program's arithmetic overflow, apart from two sums that are checked at run time.

The limits on rounds and block edges are for one comparison of two workers. No proof limits how often
they're compared, and `--largest-first` may compare them again for each batch.

## What's checked at run time

- That a sum of counts, and the end of a worker's last block, fit in 128 bits, and that the recursion
  fits on the stack. All have room to spare, and the tests try the deepest recursion.

## What's only tested

- That a valid plan is accepted, however it's laid out. That bad names and misplaced underscores are
  refused, what a refusal says, and the other exit codes.
- That a grid gets word for word the report of its members written out, and is refused when they would
  be. Random plans are compared in both forms, and test/grids.sh compares a million members.
- That a plan's grids may have 1,000,000 members in all, and no more.
- That the text which is checked comes from the file that you named, or else from standard input.
- That a comment which could hide a worker behind an unusual line break is refused. The proofs take
  only LF to end a line.
- The report's text, with its names, numbers and verdict. Whole reports for random plans are compared
  with those of two models. One lists every cell, on axes up to 9 long. The other intersects
  arithmetic progressions, on axes up to 2^63 - 1 long.
- That `--largest-first` changes no line's words and no refusal. Both models are compared in both
  orders, and test/largest_first.sh compares a report of 523,776 collisions with the plain one, sorted.
  It also checks the order of 3,123,750, which take several batches.
- That the cell after "such as" is the first unwritten one, when the writers are disjoint.
- That the memory doesn't grow with the number of collisions. Reports on several kinds of mass
  collision, with and without readers, have to fit in 1 KB for each worker, or 4 KB and the allowance
  with `--largest-first`. Those tests use a smaller allowance, and the 200 MB were measured by hand.
- That the whole program is quick, since the limits above count rounds and tries, and no other work.
  test/large.sh runs writers and readers on arrays that are too large to list, with a time limit.
  test/gap_time.sh compares the times of plans with and without gaps.
- That leftover writers don't make the readers slow, and that `--largest-first` doesn't double the time
  for one batch of pairs that are slow to count. test/reader_time.sh and
  test/ranking_time.sh compare the times.
