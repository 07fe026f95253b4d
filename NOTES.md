# Notes

## Open questions about the spec
- **What lies beyond the grid?** The spec doesn't say. Textbook solvers take it for air, which can
  leave a vertical wall at the edge. We take the safer reading: it is ground, as high as the nearest
  column, and is never dug. `--open-edges` gives the textbook reading.
- **May a block be dug in the same year as one above it?** We say yes, and dig each year from the
  top down. Otherwise a pit could only deepen by one layer a year.
- **What does "keep the plant fed" ask for when digging can't keep up?** We feed it as early as we
  can, and report each shortfall. There is no stockpile, and money isn't discounted.

## Rules that must always hold
1. No block is dug before all the blocks that the slope rule puts above it.
2. Each block of the pit is dug exactly once, and no other block is dug.
3. No year digs more than its digging capacity, or sends the plant more than it can take.
4. Ground under a protected area is never touched, nor is anything that depends on removing it.
5. No other pit that keeps the slope and the protected areas earns more.
6. The plant isn't left short because stripping that could have been done earlier was put off.
