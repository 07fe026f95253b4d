# Notes

## Open questions about the spec
- **What lies beyond the grid?** The spec doesn't say. Textbook solvers take it for air, which can
  leave a vertical wall at the edge. We take the safer reading: it is ground, as high as the nearest
  column, and is never dug. `--open-edges` gives the textbook reading.
- **May a block be dug in the same year as one above it?** We say yes, and dig each year from the
  top down. Otherwise a pit could only deepen by one layer a year.
- **What does "keep the plant fed" ask for when digging can't keep up?** We try two orders, keep the
  one whose ore reaches the plant earlier on average, and report each shortfall. That may trade a
  leaner first year for fuller ones after it, and a third order may do better. There is no
  stockpile, and money isn't discounted.
- **Must a plan be found whenever one exists?** If a capacity falls below a block's weight in later
  years, that's a packing problem. We find a plan if one year has room for all such blocks and their
  cover. Otherwise we may exit with 1 and "no way was found", although some order would have worked.
- **Must uneven blocks be packed into the years as tightly as possible?** We take the first fit. With
  5 t and 10 t of waste over 2 t of ore, and `--dig 12 --dig 11 --dig 13`, the ore comes in year 3,
  though digging the 10 t first would get it in year 2. An exact search could be very slow.

## Rules that must always hold
1. No block is dug before all the blocks that the slope rule puts above it.
2. Each block of the pit is dug exactly once, and no other block is dug.
3. No year digs more than its digging capacity, or sends the plant more than it can take.
4. Ground under a protected area is never touched, nor is anything that depends on removing it.
5. No other pit that keeps the slope and the protected areas earns more.
6. The plant isn't left short while the year has the digging to spare for later ore and all that
   covers it. Where blocks weigh the same, nor is it because stripping was put off.
7. The block model is never overwritten by `--out`, if it's given unchanged.

Rules 1 and 2 also hold of the saved order, line by line. All of them are about the finished plan,
and the block model's rows with their own coordinates and weights.

## Other rules that a user would notice
- Ground that only breaks even is left where it is.
- Cuts with the least waste in them go first, and between equals the richer ore. If that leaves the
  plant short, the part of the pit with the most ore for its digging may go before the rest.
- Blocks that later years can't take are hurried only if the usual order would strand one.
- A pit is said to be one that "can't be finished" only if it has a block that no year could take.
- Waste is dug as late as the plant's feed allows. So a year whose plant is short may still show
  spare digging, where that's too little to finish any cut.
- Where spare digging is enough for a later cut, that cut goes ahead of its turn. For this, an
  earlier year counts as full if it has no room for the pit's heaviest block of waste.
- A block is dug whole, within one year, so a full year can be up to one block under its capacity.
- Weights are rounded to the kilogram, grades to 0.0001% and each block's value to the cent. The
  tables show whole tonnes, so their rows may not add up exactly.
- Prices, the slope, percentages and block sizes in options have at most two decimal places.
- Coordinates are within a million of 0, a deposit weighs at most 10^12 t, and its gains and losses
  add up to at most 10^16. These limits only keep the arithmetic exact.
- A protected area may overhang the grid, but one that misses it altogether is refused as a mistake.
- The air above a protected area isn't protected, so a wall's cone may pass through it.
- Ore that's left for several reasons is counted under the first of: protected, needs protected
  ground removed, near the edge, too poor, too costly to uncover.
- A layer with no digging and no ore has no map.
- `--out` replaces its file all at once. It refuses a file with the very bytes of the block model,
  even if that came through a pipe. It can't recognize one that was filtered on the way.
