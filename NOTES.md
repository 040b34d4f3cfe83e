# Notes

## Rules that must always hold
1. The same input, options and seed give exactly the same plan, on any number of threads and from
   release to release.
2. Every part is in exactly one bay, and no bay holds more than its capacity. If no such plan was
   found, I'm told so, and get no plan.
3. The report is true. Its wiring cost, its moves and the load of each numbered bay are what a fresh
   count over my original parts and nets gives for the plan that I get.
4. In any plan I get, every fixed part is in its bay, and no more parts have moved than I allowed.
5. Revising a complete plan that fits and agrees with my fixed parts never fails, and moves nothing
   unless the wiring gets cheaper.
6. `--in-order` never changes which parts share a bay, the wiring cost, the number of parts moved,
   or the capacity of the bay that any part is in.
7. A few heavy parts that fit easily never get me a plan that ignores the wiring.
8. A batch of refinement moves never leaves the wiring worse than it was, or takes a bay over the
   limit that the search is working to. That limit may be up to 1% over the bay's capacity.
9. A million parts take seconds to plan or to revise, whatever they weigh, unless most of their nets
   are large.

## Other rules
- A bay may be left empty. Fewer bays need less wiring, so spare capacity isn't spread evenly.
- `--slack` rounds the even share up and the margin down, and never gives more than the total
  weight.
- A part that's named twice on a net counts once. A net with no parts is refused.
- `--out` can't be the input file, even one that's given by `< FILE`. If no plan is found, an
  earlier file of that name is left alone.
- If only the report can't be written, the plan has still been saved.
- In the files of `--fixed` and `--from`, only `-1` itself means no bay, and a bay has no sign. A
  mistake in either is reported before any reason that there's no plan.
- A bay's load "in the earlier plan" is what the parts that that plan put there weigh today. It
  leaves out new parts, and takes no account of `--fixed`.
