# Strided slices that collide

`slices` checks whether parallel workers' regularly spaced selections from a huge array overlap or
leave gaps. It shows each pair of colliding writers with a shared cell, and which writers supply each
reader. It works with remainders and common multiples, so it never visits the array's cells.

## Running it

    stet build -o tmp/slices
    tmp/slices examples/rows.plan

With no file, or with `-`, it reads standard input. That plan is:

    # Three workers should take 100 rows each in turn, but gamma starts one row early.
    array 3_000_000_000_000 4096

    writer alpha  start 0 0    spacing 300 1  block 100 4096  count 10_000_000_000 1
    writer beta   start 100 0  spacing 300 1  block 100 4096  count 10_000_000_000 1
    writer gamma  start 199 0  spacing 300 1  block 100 4096  count 10_000_000_000 1

    reader probe  start 99 7   spacing 600 1  block 2 1       count 5_000_000_000 1

And its report is:

    Array: 3,000,000,000,000 x 4,096 (12,288,000,000,000,000 cells)
    Workers: 3 writers, 1 reader

    Collisions: 1
      beta and gamma share 40,960,000,000,000 cells, first at [199, 0]

    Reader probe: 10,000,000,000 cells
      alpha supplies 5,000,000,000 cells, first at [99, 7]
      beta supplies 5,000,000,000 cells, first at [100, 7]

    Coverage: not full. Writers collide, which may hide gaps.

Change 199 to 200, and the coverage is full. Take gamma out, and the last line is:

    Coverage: not full. No writer for 4,096,000,000,000,000 cells, such as [200, 0].

The exit code is 0 for full coverage, 1 for a collision or a gap, 2 if the plan can't be read, and 3
if the report can't be written. A closed pipe, as after `| head`, ends it with 141.

## Plans

- The `array` line comes first, with the length of each axis. There can be any number of axes.
- A `writer` or `reader` line has a name and then four fields in any order, each with a number for
  each axis. Along an axis, the worker takes `count` blocks of `block` positions, which begin at
  `start`, `start + spacing` and so on, as in an HDF5 hyperslab. It selects each cell whose
  coordinates it takes on all the axes.
- Positions and axes are numbered from 0. A number can be from 0 to 2^63 - 1, and may have
  underscores between its digits. The counts in the report have no limit.
- `#` begins a comment.

The array's size hardly affects the time, but every pair of writers is compared. In one test, 4,096
disjoint writers took 0.2 seconds, and 65,536 took 41. A pair that shares cells takes up to about
0.1 ms more for each axis, and each collision takes some 150 bytes until the report is done.

## What's proved

- A worker's pattern on an axis has just the positions that its four numbers describe, and is refused
  just when one of them is off the axis.
- Every pair of writers with a cell in common is found, and no other pair. Each comes with a cell
  that both select.
- A reader's suppliers are just the writers that share a cell with it.
- The cell that's found for "first at" is the lowest of the shared cells, on every axis.
- The counts of selected, shared and unwritten cells equal those that listing the cells would give. A
  count that's marked "at least" is never too high.
- Every worker in an accepted plan fits inside the array.
- Coverage is full just when the writers are disjoint and their counts add up to the array's size,
  which is just when every cell has exactly one writer.
- A cell that's given as unwritten is in the array, or in that reader's selection, and has no writer.
- No plan makes the program's arithmetic overflow, apart from a few running totals. Those have room to
  spare and are checked at run time, as is the depth of recursion.

## What's only tested

- Reading a plan's text, printing the findings with the right names, and the exit codes. Whole reports
  for random small plans are compared with those of a model that lists every cell.
- That the program finishes, and quickly, on arrays that are too large to list.
