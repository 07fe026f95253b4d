# Notes

README.md explains the words that are used here, such as cut, stripping and the usual order.

## Rules that must always hold
They hold with any options. They're about the finished plan, and the block model's rows with their
own coordinates and weights. Rules 1 and 2 also hold of the saved order, line by line.

1. No block is dug before all the blocks that the slope rule puts above it.
2. Each block of the pit is dug exactly once, and no other block is dug.
3. No year digs more than its digging capacity, or sends the plant more than it can take.
4. Ground under a protected area is never touched, nor is anything that depends on removing it.
5. No other pit that keeps the slope and the protected areas earns more.
6. The plant isn't left short while the year has the digging to spare for later ore and all that
   covers it. Nor is it because stripping was put off. Where blocks are uneven, that counts each
   year's spare digging as less by the pit's heaviest block, and the stripping is the short year's
   own waste and what still covers the ore, by their tonnes.
7. `--out` never replaces a block model, however the input arrived.
8. With `--discount`, the plan is never worth less than the usual order, and is never refused where
   that one is found. Both worths are after any yearly cost.
9. Stages 1 to n together are exactly the best pit at stage n's price.
10. The yearly cost is charged exactly once in each year, from year 1 to the last in which a block
    is dug, even in a year that digs nothing. It never changes the pit or its stages.
11. Closing the mine after its usual plan has finished never costs us the plan. That's the usual
    plan without the zeros that end `--dig` and `--plant`.

## Other rules that a user would notice
**The pit**
- The ground beyond the grid is taken to be as high as the nearest column.
- Ground that only breaks even is left where it is.
- A protected area may overhang the grid, but one that misses it altogether is refused as a mistake.
  The air above it isn't protected, so a wall's cone may pass through that.
- A price at which the losses would be too large to count still makes its stage, if it adds rock.

**The years**
- A block is dug whole, within one year, so a full year can be up to one block under its capacity.
  That may be the same year as a block above it, since each year is dug from the top down.
- Between cuts with the same share of waste, the richer ore goes first.
- If the first order leaves the plant short, the part of the pit with the most ore for its digging
  may go before the rest, even if that makes the first year leaner. If the plant is still a whole
  block short, a deep cut may also wait until the ore above it has been dug.
- A cut goes ahead of its turn wherever spare digging is enough for it, as rule 6 counts that. So a
  year whose plant is short may still show spare digging, if that's too little to finish any cut.
- Blocks that later years can't take are hurried only if the order would otherwise strand one. A pit
  "can't be finished" only if it has a block that no year could take.
- A mine that closes may get another plan than it would if it stayed open. An order by stages is
  then only kept if its draft ends in time, before any ore is brought forward.

**Numbers**
- Weights are rounded to the kilogram, grades to 0.0001% and each block's value to the cent. The
  tables show whole tonnes, so their rows may not add up exactly.
- A year's worth is rounded once, after the yearly cost is taken off, with a half away from zero. So
  the cost may change which plan `--discount` keeps for the sake of a cent.
- Sums of money, the slope, percentages and block sizes in options have at most two decimal places.
  That goes by their value, so `10.000` and `1e1` are both 10.
- Coordinates are within a million of 0, a deposit weighs at most 10^12 t, and its gains and losses
  add up to at most 10^16. These limits only keep the arithmetic exact.

**The report and the saved order**
- A plan that loses money after its yearly cost or discount still exits with 0. It's said not to pay
  only if it's worth less than nothing with `--discount`. Otherwise the loss is just a negative sum.
- If nothing is dug, the report says nothing of worth, stages or the yearly cost.
- Ore that's left for several reasons is counted under the first of: protected, needs protected
  ground removed, near the edge, too poor, too costly to uncover.
- A layer with no digging and no ore has no map.
- A saved order's header goes by its bytes. With quotes, a byte-order mark or CR LF, as a
  spreadsheet may save it, the file counts as a block model and is spared.
- `--out` replaces its file all at once. It also refuses a saved order that's this run's input,
  even through a pipe, and an ordinary file that it can't read, since that may be a block model.
