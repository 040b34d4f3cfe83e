# Notes

## Open questions
- The spec doesn't define the wiring cost. Here a net costs its weight once for each bay that it
  reaches beyond the first, since each further bay needs one more run of wire.
- The spec doesn't say where capacities come from. Here the command line gives them, either
  outright or as a margin over an even share of the weight.

## Rules that must always hold
1. My colleague gets exactly my plan from the same input, options and seed, on any number of threads.
2. Every part is in exactly one bay.
3. No bay holds more than its capacity. If no such plan was found, I'm told so, and get no plan.
4. The wiring cost that I'm told is what a fresh count over my original nets gives.
5. A batch of refinement moves never leaves the wiring worse than it was, or overfills a bay.
6. A million parts take seconds.
