# Notes

## Open questions about the spec
- **How many cells are unwritten when writers also collide?** The spec judges coverage by counts,
  which only add up for disjoint selections. So the exact number is given when the writers are
  disjoint. Otherwise the report gives a number that it labels "at least", or says that it can't
  tell, and never declares full coverage. The same goes for a reader whose writers collide.
- **Is a block that's longer than its spacing a mistake?** It's accepted. A selection is a set of
  cells, so a cell in two of one worker's blocks counts once, and no worker collides with itself.
  But HDF5 refuses such a selection, and swapping `spacing` and `block` by mistake can pass as full
  coverage. It could be refused instead.
- **Should the list of collisions have a limit?** Every pair is kept and listed. If a mistake gives
  32,768 writers the same cells, that would need some 80 GB before the report begins. It could list
  the first pairs and count the rest, which would change rule 1.
- **How many writers must it handle?** Every pair is compared, so 65,536 take 30 to 40 seconds, and
  a million would take hours. Sorting them first could speed up regular layouts.
- **Should a plan have to mark its end?** It doesn't, so one that's cut short is judged by what's
  left, and passes if only a colliding writer was lost. An `end` line would catch that.

## Rules that must always hold
1. If two writers select the same cell, I'm told about that pair.
2. Every collision that I'm told about comes with a cell that both writers really select.
3. Every count is exact, however large the array is.
4. I'm told that the array is fully covered only if every cell has exactly one writer.
5. A reader's list has every writer that supplies one of its cells, and no other.
6. A cell that's shown to me as unwritten really has no writer.
7. I never wait for the array's cells, or a worker's blocks, to be visited one by one.

## Other rules
- A selection that reaches outside the array is refused, and isn't clipped. Only the first mistake in
  a plan is reported.
- A count or a block of 0 selects nothing, wherever it starts on that axis. The worker's other axes
  still have to fit. An array with an axis of length 0 has no cells, so it's fully covered.
- A line ends with LF or CR LF. A comment that goes on after any other line break (a lone CR, VT, FF,
  U+0085, U+2028 or U+2029) is refused, since it could hide a worker.
- A name is one word, with no `#` or control character. Two writers can't share a name, and nor can
  two readers, but a writer and a reader can.
- Only writers collide. Readers may overlap anything, and don't affect the exit code.
- A reader is warned if any two of its writers collide, even outside the reader's selection.
- Collisions, readers and suppliers are all listed, in the plan's order.
