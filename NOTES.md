# Notes

## Open questions about the spec
None.

## Rules that must always hold
1. If two writers select the same cell, I'm told about that pair, and the total equals the number of
   pairs that are listed.
2. Every collision that I'm told about comes with a cell that both writers really select.
3. Every count is exact, however large the array is.
4. I'm told that the array is fully covered only if every cell has exactly one writer.
5. A reader's list has every writer that supplies one of its cells, and no other.
6. A cell that's shown to me as unwritten really has no writer.
7. I never wait for the array's cells, or a worker's blocks, to be visited one by one.
8. The memory that a run needs grows with the plan's size, and not with the number of collisions.
9. A worker is refused for reaching outside the array just when it selects a cell outside the array.

## Other rules
- Only the first mistake in a plan is reported.
- A writer or reader with a count or a block of 0 on any axis selects nothing, and is accepted however
  far its other axes reach. It's counted among the workers, and such a reader is listed with 0 cells.
  Its line must still be well formed, with a name of its own and every number in range.
- An array with an axis of length 0 has no cells, so it's fully covered.
- A block that's longer than its spacing is accepted. Each cell counts once, and no worker collides
  with itself.
- There's no limit on writers or axes, and the speed that README.md gives will do.
- A plan needs no line to mark its end, so one that's cut short is judged by what's left.
- A line ends with LF or CR LF. A comment that goes on after any other line break (a lone CR, VT, FF,
  U+0085, U+2028 or U+2029) is refused, since it could hide a worker.
- A name is one word, with no `#` or control character. Two writers can't share a name, and nor can
  two readers, but a writer and a reader can.
- Only writers collide. Readers may overlap anything, and don't affect the exit code.
- A reader is warned if any two of its writers collide, even outside the reader's selection.
- When writers collide, the number of unwritten cells, in the array or for a reader, may be a lower
  bound, so long as it says "at least". If the counts show no gap, the report says that gaps may be
  hidden.
- Every colliding pair, reader and supplier is listed, in the plan's order.
