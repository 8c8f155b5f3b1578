# Notes

## Open questions about the spec
None.

## Rules that must always hold
1. If two writers select the same cell, I'm told about that pair, and the total equals the number of
   pairs that are listed.
2. Every collision that I'm told about comes with a cell that both writers really select.
3. Every count is exact, however large the array is.
4. I'm told that the array is fully covered only if every cell has exactly one writer.
5. A reader's list has every writer that supplies one of its cells, and no other.
6. A cell that's shown to me as unwritten really has no writer.
7. I never wait for the array's cells, or a worker's blocks, to be visited one by one.
8. The memory that a run needs grows with the plan's size, and not with the number of collisions. A
   grid counts as its members. `--largest-first` may add a fixed allowance of 200 MB, which a plan with
   few collisions doesn't use.
9. A worker is refused for reaching outside the array just when it selects a cell outside the array.
10. A worker with a stop selects just those cells of its blocks that lie before the stop on every axis.
11. A grid's line gets exactly the report and exit code that its members would get, written out in
    order with a line each, unless it takes the plan's grids past 1,000,000 members.
12. With `--largest-first`, the report has just the lines that it has without, each as often and under
    the same heading, and the exit code is the same.
13. With `--largest-first`, no collision or supplier is listed above one with a larger count in the same
    list.
14. A reader is warned just when two of its writers collide, even outside its selection.
15. A collision with a writer that supplies no reader doesn't make the readers slow, whatever order the
    writers are in.

## Other rules
- Only the first mistake in a plan is reported. On a grid's line, the fields come first, then the
  limit on members, and then each member in turn, with its name before its selection.
- A writer or reader selects nothing if any axis has a count or a block of 0, or a start at or past its
  stop. It's accepted however far its other axes reach, even as a member whose start works out above
  2^63 - 1. It's counted among the workers, and such a reader is listed with 0 cells. Its line must
  still be well formed, with a name of its own and every number in range.
- A worker that reaches outside the array is refused with the highest position that it really selects
  on the first such axis. A member is also named.
- A grid takes no longer than its members written out.
- An array with an axis of length 0 has no cells, so it's fully covered.
- A block that's longer than its spacing is accepted. Each cell counts once, and no worker collides
  with itself.
- A plan's grids may have 1,000,000 members in all, writers and readers, idle or not. The line that
  passes this is refused at once, however large its grid. There's no limit on other workers or on axes,
  and the speed that README.md gives will do.
- A plan needs no line to mark its end, so one that's cut short is judged by what's left.
- A line ends with LF or CR LF. A comment that goes on after any other line break (a lone CR, VT, FF,
  U+0085, U+2028 or U+2029) is refused, since it could hide a worker.
- A name is one word, with no `#` or control character. Two writers can't share a name, and nor can
  two readers, but a writer and a reader can. A grid takes its members' names, even if it has only one
  member, and leaves its bare name free for another worker or grid.
- Only writers collide. Readers may overlap anything, and don't affect the exit code.
- When writers collide, the number of unwritten cells, in the array or for a reader, may be a lower
  bound, so long as it says "at least". If the counts show no gap, the report says that gaps may be
  hidden.
- Every colliding pair, reader and supplier is listed, in the plan's order. With `--largest-first`, the
  pairs and each reader's suppliers go by their exact counts, and equal counts keep the plan's order.
  The readers stay in the plan's order, and a pair still names its earlier writer first.
- If its collisions don't fit in the allowance, a run with `--largest-first` takes longer, rather than
  use more memory or write to disk.
