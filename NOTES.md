# Notes

## Open questions about the spec
- **Is a saved order still "exactly" one after a spreadsheet has saved it again?** We go by the
  header's bytes. With quotes, a byte-order mark or CR LF, it counts as a block model and is spared.

## Rules that must always hold
1. No block is dug before all the blocks that the slope rule puts above it.
2. Each block of the pit is dug exactly once, and no other block is dug.
3. No year digs more than its digging capacity, or sends the plant more than it can take.
4. Ground under a protected area is never touched, nor is anything that depends on removing it.
5. No other pit that keeps the slope and the protected areas earns more.
6. The plant isn't left short while the year has the digging to spare for later ore and all that
   covers it. Nor is it because stripping was put off. Where blocks are uneven, that counts each
   year's spare digging as less by the pit's heaviest block, and the stripping is the short year's
   own waste and what still covers the ore, by their tonnes.
7. `--out` never replaces a block model, however the input arrived.
8. With `--discount`, the plan is never worth less than the usual order, and is never refused where
   that one is found. Both worths are after any yearly cost.
9. Stages 1 to n together are exactly the best pit at stage n's price.
10. Each year of the plan is charged the yearly cost exactly once: from year 1 to the last in which
    a block is dug, even a year that digs nothing.
11. The yearly cost never changes the pit or its stages.
12. Closing the mine after its usual plan has finished never costs us the plan. That's the usual
    plan without the zeros that end `--dig` and `--plant`.

Rules 1 to 7 and 12 hold with `--discount` too. Rules 1 and 2 also hold of the saved order, line by
line. All of them are about the finished plan, and the block model's rows with their own coordinates
and weights.

## Other rules that a user would notice
- Beyond the grid is ground, as high as the nearest column, unless `--open-edges` is given.
- A block may be dug in the same year as one above it. Each year is dug from the top down.
- The usual order may trade a leaner first year for fuller ones after it. There is no stockpile.
- A year's worth is rounded with a half away from zero. A plan that's worth less than nothing is
  said not to pay, and the exit code is still 0.
- A price at which the losses would be too large to count still makes its stage, if it adds rock.
- The yearly cost may change which plan `--discount` keeps, even for a cent.
- The yearly cost is taken from a year's profit before that's discounted and rounded. Without
  `--discount`, a loss after the cost is only shown as a negative amount.
- If nothing is dug, `--discount` changes only the saved order's header, and nothing is charged.
- Ground that only breaks even is left where it is.
- In the usual order, cuts with the least waste in them go first, and between equals the richer ore.
  If that leaves the plant short, the part of the pit with the most ore for its digging may go
  before the rest. If it's still a whole block short, a deep cut may also wait until the ore above
  it has been dug, so that a barren spot doesn't open the lower bed too soon.
- Blocks that later years can't take are hurried only if the usual order would strand one.
- A mine that closes may get another plan than it would if it stayed open. With `--discount`, an
  order by stages is only kept if its first draft ends in time.
- A pit is said to be one that "can't be finished" only if it has a block that no year could take.
- Waste is dug as late as the plant's feed allows. So a year whose plant is short may still show
  spare digging, where that's too little to finish any cut.
- Where spare digging is enough for a later cut, that cut goes ahead of its turn. For this, an
  earlier year may count as full if it has no room for the pit's heaviest block.
- A block is dug whole, within one year, so a full year can be up to one block under its capacity.
- Weights are rounded to the kilogram, grades to 0.0001% and each block's value to the cent. The
  tables show whole tonnes, so their rows may not add up exactly.
- Sums of money, the slope, percentages and block sizes in options have at most two decimal places.
  That goes by their value, so `10.000` and `1e1` are both 10.
- Coordinates are within a million of 0, a deposit weighs at most 10^12 t, and its gains and losses
  add up to at most 10^16. These limits only keep the arithmetic exact.
- A protected area may overhang the grid, but one that misses it altogether is refused as a mistake.
- The air above a protected area isn't protected, so a wall's cone may pass through it.
- Ore that's left for several reasons is counted under the first of: protected, needs protected
  ground removed, near the edge, too poor, too costly to uncover.
- A layer with no digging and no ore has no map.
- `--out` replaces its file all at once. It also refuses a saved order that's this run's input,
  even through a pipe, and an ordinary file that it can't read, since that may be a block model.
