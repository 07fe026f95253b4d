# Reviews

## 2027-01-09, of commit 18acb88

One bug, which is about time. No wrong answer or panic was found.

### What was tried
- 91,000 small random deposits, against an independent model with its own maximum flow. They had
  cavities, uneven blocks, protected areas, both kinds of edge, changing capacities, `--discount`
  and `--yearly-cost`. The pit, stages, saved order, yearly money and maps all agreed.
- Over 2,500 deposits of 20,000 to a million blocks, for panics and time, and 3,000 small ones near
  the limits on money and weight.
- Odd CSV and odd values of `--yearly-cost`. Files that were cut short, listed twice or had their
  layers upside down. `--out` to a link, a device and standard output, and the program's own output
  as its input.

### Bug: at some digging capacities, a run takes minutes where its neighbors take seconds
This is two flat beds in half a million equal blocks:

    awk 'BEGIN { print "x,y,layer,tonnes,grade"
      for (l = 1; l <= 50; l++) for (y = 1; y <= 100; y++) for (x = 1; x <= 100; x++)
        print x "," y "," l ",6000," (((l >= 16 && l <= 19) || l >= 39) ? 22 : 1) }' > tmp/beds.csv
    tmp/main tmp/beds.csv --block-size 25x25x10 --slope 30 --price 150 --recovery 80 \
      --mining-cost 3 --processing-cost 10 --plant 32000000 --dig 160000000 --open-edges --no-maps

**The right answer** is a plan in about 25 seconds. That's what it takes with `--dig 159000000`
(25 s) or `--dig 161000000` (22 s), which give the same pit in the same 32 years. None of README.md's
reasons for a slow run differs between the three, and a year digs thousands of blocks.

**The program took 142 seconds,** and 132 on another try. With `--discount 10` it took 328 seconds,
against 54 at `--dig 155000000`. It does finish, with the same pit and profit.

A planner who compares capacities will meet this: 4 of the 18 that were first tried, on three sizes
of this deposit, were four to seven times slower than their neighbors. For a quicker case, make it
50 by 50 with `--plant 8000000`. Then `--dig 25000000` takes 29 s, and `--dig 24000000` takes 4 s.

### For the owner to decide
README.md or NOTES.md names each of these gaps, or the rule behind it, so they aren't counted as
bugs. The small cases have 100 t blocks in two columns, whose grades are given from the top down.
They use `--block-size 10x10x10 --slope 90 --price 100 --mining-cost 1 --processing-cost 5`.

1. **A file that's cut short can give a plan that digs under real ground, with no warning.** If the
   rows run from the bottom layer up, the lost ones are taken for air. Sort examples/dipping-bed.csv
   that way and keep 1,500 of its 1,691 lines. With README.md's options but no `--protect`, it earns
   31,975,360.00 in place of 26,899,680.00, and exits with 0. Should the report say how many blocks
   it read, and how many it took for air?
2. **A last year for the mine can be refused although the program's own plan meets it.** The grades
   are 0, 30, 0, 0 and 0, 30, 20, 30. With `--plant 200 --dig 300`, the plan takes 2 years. With
   `--plant 200 --dig 300 --dig 300 --dig 0`, it exits with 1: "no way was found to finish the pit".
   The same happened in 18 of 906 larger deposits. That's how a planner would give the end of a
   lease. Should it be found?
3. **`--out` destroys a block model that was filtered on its way in.** With a copy of the example as
   m.csv, `awk -F, 'NR == 1 || $1 <= 20' m.csv | tmp/main - … --out m.csv` replaces the model with
   the plan. Should `--out` refuse any file that looks like a block model?
4. **`--yearly-cost` can change the saved order even between plans of the same length.** NOTES.md's
   open question only gives different lengths as a reason, but rounding does it too. The grades are
   20, 20, 0, 20 and 0, 0, 10, 30, with `--plant 100 --dig 200 --discount 10`. Adding
   `--yearly-cost 500` gives five of the eight blocks another year, to gain one cent. Both plans
   take 5 years. Is that still "only bookkeeping"?

The owner has already accepted that more digging capacity can cost worth. It can cost far more than
README.md's example does: 25% more capacity took one barely profitable flat bed from 3.34 million to
1.60 million at 10%.

## 2027-01-09, second review, of commit 68f6474

One new bug, which is about feeding the plant. No panic or wrong sum was found. The code is the same
as in the review above, so its findings still stand. This one looked at the years, and not the pit.

### What was tried
- 5,600 random deposits of up to 1,232 blocks, most of them in three dimensions, against an
  independent model. It checked rule 6 for even and uneven blocks, that no waste could wait, and the
  table of ore left behind. A third were also run with their rows shuffled, and a third with one
  roomy year and then too little capacity. All agreed.
- 4,900 dipping and faulted deposits, against a plain sweep from one side. The sweep finished sooner
  in 11, once by 5 years. That led to the bug.
- For time, 250 deposits with ramp-ups, shutdowns and thin or oblong blocks, and long strips, a long
  section and 2,000 protected areas. None was slow. On a million blocks without `--yearly-cost`, the
  output and the time are as they were before that option.
- Each way of writing the options, `--out` to a named pipe, a folder and an appended log, a full
  disk under the report, and a block model replaced during a run.

### Bug: one barren block in an upper bed starves a plant that could be kept full
This is two flat beds in equal blocks. The upper one has a single barren block.

    awk 'BEGIN { print "x,y,layer,tonnes,grade"
      for (l = 1; l <= 23; l++) for (y = 1; y <= 50; y++) for (x = 1; x <= 50; x++)
        print x "," y "," l ",10000," ((l >= 18 || (l == 4 && !(x == 25 && y == 25))) ? 25 : 1)
    }' > tmp/barren.csv
    tmp/main tmp/barren.csv --block-size 25x25x10 --slope 30 --price 180 --recovery 80 \
      --mining-cost 3 --processing-cost 10 --dig 6000000 --plant 1000000 --no-maps

**The right answer** has the plant full, or nearly, in every year but the last, and takes 56 years.
SPEC.md asks for "years that keep the processing plant fed", and the digging can keep up here. The
program itself finds such a plan for the same file if `--discount 10` is added. It also does without
that option, for the same pit, if the barren block is made ore.

**The program feeds the plant 42%, 100%, 100%, 82% and 73%** in the first five years, and takes 57
years. At 10%, that plan is worth 69.5 million, against 87.2 million for the one that's kept full.

With tighter digging the plant stands empty for years. Make the grid 60 by 60, with 2,000 t blocks
and the upper bed in layers 7 to 9, barren at x 30, y 30. Begin the lower bed at layer 20. Use
`--block-size 10x10x10 --slope 45 --dig 1200000 --plant 400000`, at the same prices. **The plant
gets nothing for seven years.** Without the barren column it gets 6%, 42%, 58%, 66%, 69%, 71% and
75% in those years.

README.md's limits of the order only excuse a short plant "when digging can't keep up", which covers
the second case but not the first. Its list of what's only tested does say that "some other order
may feed it better". This is still counted as a bug, since barren spots and faults are ordinary, and
no planner would expect one block in 29,556 to cost a year's feed.

### For the owner to decide
1. **Cover that barely counts as ore can make a paying mine "not pay".** README.md says that a block
   is ore if it earns more than its processing costs, and all ore has to go through the plant. Take
   20 by 20 columns of 10,000 t blocks, with four layers of cover over one of 28%. Give
   `--block-size 25x25x10 --slope 35 --price 180 --recovery 80 --mining-cost 4 --processing-cost 14
   --dig 2500000 --plant 500000 --open-edges --discount 10 --yearly-cost 1000000`. With the cover at
   9.7%, the plan takes 9 years and is worth 9,077,356.86. At 9.8% it takes 40 years and is worth
   -6,697,633.78, and the report says that it doesn't pay. `--min-grade 10` gives the first plan
   back, but nothing points the planner to that. Should the report or README.md?
