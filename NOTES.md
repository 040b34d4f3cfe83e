# Notes

## Open questions
- Does rule 5 mean the capacities that I gave? When bays are tight, the search lets each hold up to
  1% more, so that parts can still move, and batches keep to that looser limit. So a batch may take
  a bay over its real capacity for a while, though no final plan does. Holding every batch to the
  real capacities would change the plans for tight bays, and with `--slack 0` the default aircraft
  would need up to 29% more wiring. So it's left for the owner to decide.
- Should it try harder before it says that it found no plan? With `--slack 0`, and heavy parts of
  nearly equal weight, it can miss a plan that dealing the parts out in turn would find. The spec
  allows that. One more last resort would find such plans, but with no thought for their wiring.
- Does rule 6 cover inputs in which most nets are large? The spec says that most touch only a few
  parts, so here it doesn't. A million parts on random nets of 20 to 60 take up to 40 s. Fewer
  batches would be quicker, but would change those plans.
- The spec doesn't define the wiring cost. Here a net costs its weight once for each bay that it
  reaches beyond the first, since each further bay needs one more run of wire.
- The spec doesn't say where capacities come from. Here the command line gives them, either
  outright or as a margin over an even share of the weight.
- The spec doesn't say whether a seed's plan has to stay the same from one release to the next. Here
  it does, since colleagues may not have the same one. A different search could be faster or find
  less wiring, if the owner lets plans change.

## Rules that must always hold
1. My colleague gets exactly my plan from the same input, options and seed, on any number of threads.
2. Every part is in exactly one bay.
3. No bay holds more than its capacity. If no such plan was found, I'm told so, and get no plan.
4. The wiring cost that I'm told is what a fresh count over my original nets gives.
5. A batch of refinement moves never leaves the wiring worse than it was, or overfills a bay.
6. A million parts take seconds.

## Other rules
- A bay may be left empty. Fewer bays need less wiring, so spare capacity isn't spread evenly.
- `--slack` rounds the even share up and the margin down, and never gives more than the total weight.
- A part that's named twice on a net counts once. A net with one part costs nothing, and one with
  none is refused.
- Input with more or fewer lines than its header promises is refused. Blank lines are skipped.
- `--out` can't be the input file, even one that's given by `< FILE`. Where a pipe's input came from
  can't be seen. If no plan is found, an earlier file of that name is left alone.
- If only the report can't be written, the exit code is 3, but the plan has been saved.
- `generate` makes from 2 to 400 million parts.
