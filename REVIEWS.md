# Reviews

## 2027-01-07, at 33b77ed
Times are for an optimized build on four cores.

### Bug: a revision of a million parts takes over a minute if their weights are finely measured
Give the default aircraft's weights five more digits, so that few are equal. Make a plan for two
bays, and then revise it for a smaller bay 0, with 10% and 93% of the total weight as capacities.

    tmp/bays generate | awk 'NR == 1 { nets = $1; s = 1 }
      NR > nets + 1 { s = s * 48271 % 2147483647; $1 = $1 * 100000 + s % 100000 } 1' > tmp/fine.hgr
    tmp/bays partition tmp/fine.hgr -k 2 -o tmp/old.txt
    tmp/bays partition tmp/fine.hgr -k 2 -c 120119427272 -c 1117110673634 --from tmp/old.txt -o tmp/new.txt

**Right:** a plan in seconds, as SPEC.md and rule 6 of NOTES.md say. The nets are the default
aircraft's, which are mostly small. With the original weights, the same revision takes 4.6 s.

**Seen:** the last command takes 73 s. Without `--from` it takes 0.6 s, for the same wiring cost.
- With capacities of 30% and 73% it takes 40 s. Weights scattered from 1 to a million take 42 s.
- At 30% and 73%, `--max-moves 200` is far too few, but it takes 35 s to refuse.
- At 30% and 73%, two million parts take 118 s, and 0.8 s without `--from`.

### For the owner to decide
README.md or NOTES.md allows each of these, but they could hurt a user.
1. **The input can be lost.** `cat parts.hgr | bays partition -k 2 -o parts.hgr` replaces the input
   with the plan, and exits with 0.
2. **A file that's cut short in its last line is accepted.** The lines `1 2 10`, `1 2`, `5` and `12`,
   cut before the last digit, get a plan with `-k 2 -c 6`, though the real part fits in no bay.
3. **`--in-order` can turn a small revision into a total one.** Revising the default aircraft's own
   plan for 16 bays moves 305 parts. With `--in-order` it moves 935,911, for the same saving. It
   moves 289 if the earlier plan was made with `--in-order` too.
4. **`--in-order` may do nothing, and exit with 0,** as it does when every hundredth part is fixed as
   that plan has it. Only a line on standard error says so. This is NOTES.md's open question.
5. **A revision with no limit can move nearly every part for a small change.** For tmp/old.txt above
   and capacities of 45% and 58%, it moves 906,143 parts, at a cost of 3,483. That's mostly the two
   bays swapping numbers. With `--max-moves 499999` it moves 5,459, but costs 11,592.
6. **An easy revision can be refused.** Four unwired parts weigh 4, 6, 9 and 7, and the earlier plan
   is 1, -1, 0, 0. With `-k 2 -c 14 --max-moves 1` it finds no plan, though 1, 0, 1, 0 is one. It
   refused 81 of 2,692 tiny, tight revisions that were given just enough moves.
7. **A plan that costs nothing can be missed.** With `-k 2 -c 11973097`, either bay holds the whole
   default aircraft with 4% to spare, but the plan costs 3,489. With 6% to spare it costs 0.
8. **Large nets are slow.** A million parts on 200,000 random nets of 50 take 37 s in 16 bays, and
   58 s in 256.

### What else was tried, and found nothing
- About 7,400 random inputs of up to 20,000 parts and 65,535 bays, with weights of 0 and a billion,
  hubs, large nets, unequal and huge capacities, and every mix of `--fixed`, `--from` and
  `--max-moves`. Each ran on two thread counts, and with and without `--in-order`, against an
  independent count. There was no panic, wrong report or differing plan. One, of large nets in
  65,535 bays, took 69 s and wasn't compared.
- A million parts as an aircraft, stars, a chain, pairs, random nets, hubs of all sizes and no nets,
  fresh, with fixed parts and revised. The aircraft also had up to 30,000 bays, no slack, a bay
  added or closed, and just enough moves to fit.
- Files that were doubled, cut between lines, mixed up, piped or reached through links. CR LF, tabs,
  a byte-order mark and overlarge numbers. Output to a named pipe, a closed stream and a file that
  couldn't be finished.
