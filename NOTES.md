# Notes

## Open questions
- Does a plan count as spoiled by heavy parts if they're all much alike, and the bays so tight that
  they were packed by weight alone? Rule 9 lets it change only if so. For now it does count when it
  costs over a quarter more than the plan with the heaviest seated first. If some part weighs over
  three times the average, any saving counts.

## Rules that must always hold
1. My colleague gets exactly my plan from the same input, options and seed, on any number of threads.
2. Every part is in exactly one bay.
3. No bay holds more than its capacity. If no such plan was found, I'm told so, and get no plan.
4. The wiring cost that I'm told is what a fresh count over my original nets gives.
5. A batch of refinement moves never leaves the wiring worse than it was, or takes a bay over the
   limit that the search is working to. That limit may be up to 1% over the bay's capacity.
6. A million parts take seconds to plan or to revise, whatever they weigh, unless most of their nets
   are large.
7. In any plan I get, every fixed part is in its bay, no more parts have moved than I allowed, and
   the reported moves match a fresh count.
8. Revising a complete plan that fits and agrees with my fixed parts never fails, and moves nothing
   unless the wiring gets cheaper.
9. A seed keeps its plan from release to release. It may change only on input with trouble that has
   been mended: heavy parts that spoiled the plan or got a revision refused, and `--in-order` with
   unequal bays, fixed parts or an earlier plan.
10. `--in-order` never changes which parts share a bay, the wiring cost, the number of parts moved,
    or the capacity of the bay that any part is in.
11. Each load in the report is that of the parts that my plan puts in the bay with that number.
12. A few heavy parts that fit easily never get me a plan that ignores the wiring.

## Other rules
- A bay may be left empty. Fewer bays need less wiring, so spare capacity isn't spread evenly.
- `--slack` rounds the even share up and the margin down, and never gives more than the total weight.
- A part that's named twice on a net counts once. A net with one part costs nothing, and one with
  none is refused.
- Input with more or fewer lines than its header promises is refused. Blank lines are skipped.
- `--out` can't be the input file, even one that's given by `< FILE`. Where a pipe's input came from
  can't be seen. If no plan is found, an earlier file of that name is left alone.
- If only the report can't be written, the exit code is 3, but the plan has been saved.
- `generate` makes from 2 to 400 million parts.
- In the files of `--fixed` and `--from`, only `-1` itself means no bay, and a bay has no sign. A
  mistake in either is reported before any reason that there's no plan.
- A bay's load "in the earlier plan" is what the parts that that plan put there weigh today. It
  leaves out new parts, and takes no account of `--fixed`.
- A revision stays near the earlier plan. It takes a plan from scratch, which moves most parts, only
  if the limit on moves allows that, and it found no other or its own costs over a quarter more.
- Light parts make way for a heavy one that has to move, before a revision is refused. That's only
  tried if a plan from scratch won't do, so with no limit on moves most parts may move.
