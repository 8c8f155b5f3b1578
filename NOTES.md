# Notes

## Open questions about the spec
None.

## Rules that must always hold
1. If two writers select the same cell, I'm told about that pair, with a cell that both really select.
   The total equals the number of pairs that are listed.
2. Every count is exact, however large the array is. Only where writers collide may a number of
   unwritten cells be a lower bound, and it then says "at least". If such counts show no gap, I'm told
   that gaps may be hidden.
3. I'm told that the array is fully covered only if every cell has exactly one writer, and a cell
   that's shown to me as unwritten really has none.
4. A reader's list has every writer that supplies one of its cells, and no other. It's warned just when
   two of those writers collide, even outside its selection.
5. A worker with a stop selects just those cells of its blocks that lie before the stop on every axis.
6. A worker is refused for reaching outside the array just when it selects a cell outside the array.
7. A grid's line gets exactly the report and exit code that its members would get, written out in
   order with a line each, and takes no longer. The exception is a line that takes the plan's grids past
   1,000,000 members, which is refused at once, however large its grid.
8. `--largest-first` only changes the order within each list, so that no collision or supplier is above
   one with a larger count. The report has the same lines, each as often and under the same heading, and
   the exit code is the same.
9. I never wait for the array's cells, or a worker's blocks, to be visited one by one.
10. A collision with a writer that supplies no reader doesn't make the readers slow, whatever order the
    writers are in.
11. The memory that a run needs grows with the plan's size, and not with the number of collisions. A
    grid counts as its members. `--largest-first` may add a fixed allowance of 200 MB, which a plan with
    few collisions doesn't use. If the collisions don't fit in that, the run takes longer, rather than
    use more memory or write to disk.

## Other rules
- Only the first mistake in a plan is reported. On a line with no grid, the name comes first, then the
  fields, and then the selection. On a grid's line, the fields come first, then the limit on members,
  and then each member in turn, with its name before its selection.
- A worker that reaches outside the array is refused with the highest position that it really selects
  on the first such axis.
- A worker that selects nothing is counted among the workers, and such a reader is listed with 0 cells.
  As a grid's member, it may have a start that works out above 2^63 - 1. Its line must still be well
  formed, with a name of its own and every number in range.
- An array with an axis of length 0 has no cells, so it's fully covered.
- Only two different writers can collide. Readers may overlap anything, and don't affect the exit code.
- A colliding pair names its earlier writer first, in either order of listing.
- There's no limit on the workers outside grids, and the speed that README.md gives will do.
- A plan needs no line to mark its end, so one that's cut short, even inside a line, is judged by what's
  left.
- A line ends with LF or CR LF. A comment that goes on after any other line break (a lone CR, VT, FF,
  U+0085, U+2028 or U+2029) is refused, since it could hide a worker.
- A name is one word, with no `#` or control character. Two writers can't share a name, and nor can
  two readers, but a writer and a reader can. A grid takes its members' names, even if it has only one
  member, and leaves its bare name free for another worker or grid.
