# Reviews

## 2027-01-07, at 33b77ed
Times are for an optimized build on four cores.

### Bug: a revision of a million parts takes over a minute if their weights are finely measured
Give the default aircraft's weights five more digits, so that few are equal. Make a plan for two
bays, and then revise it for a smaller bay 0, with 10% and 93% of the total weight as capacities.

    tmp/bays generate | awk 'NR == 1 { nets = $1; s = 1 }
      NR > nets + 1 { s = s * 48271 % 2147483647; $1 = $1 * 100000 + s % 100000 } 1' > tmp/fine.hgr
    tmp/bays partition tmp/fine.hgr -k 2 -o tmp/old.txt
    tmp/bays partition tmp/fine.hgr -k 2 -c 120119427272 -c 1117110673634 --from tmp/old.txt -o tmp/new.txt

**Right:** a plan in seconds, as SPEC.md and rule 6 of NOTES.md say. The nets are the default
aircraft's, which are mostly small. With the original weights, the same revision takes 4.6 s.

**Seen:** the last command takes 73 s. Without `--from` it takes 0.6 s, for the same wiring cost.
- With capacities of 30% and 73% it takes 40 s. Weights scattered from 1 to a million take 42 s.
- At 30% and 73%, `--max-moves 200` is far too few, but it takes 35 s to refuse.
- At 30% and 73%, two million parts take 118 s, and 0.8 s without `--from`.

### For the owner to decide
README.md or NOTES.md allows each of these, but they could hurt a user.
1. **The input can be lost.** `cat parts.hgr | bays partition -k 2 -o parts.hgr` replaces the input
   with the plan, and exits with 0.
2. **A file that's cut short in its last line is accepted.** The lines `1 2 10`, `1 2`, `5` and `12`,
   cut before the last digit, get a plan with `-k 2 -c 6`, though the real part fits in no bay.
3. **`--in-order` can turn a small revision into a total one.** Revising the default aircraft's own
   plan for 16 bays moves 305 parts. With `--in-order` it moves 935,911, for the same saving. It
   moves 289 if the earlier plan was made with `--in-order` too.
4. **`--in-order` may do nothing, and exit with 0,** as it does when every hundredth part is fixed as
   that plan has it. Only a line on standard error says so. This is NOTES.md's open question.
5. **A revision with no limit can move nearly every part for a small change.** For tmp/old.txt above
   and capacities of 45% and 58%, it moves 906,143 parts, at a cost of 3,483. That's mostly the two
   bays swapping numbers. With `--max-moves 499999` it moves 5,459, but costs 11,592.
6. **An easy revision can be refused.** Four unwired parts weigh 4, 6, 9 and 7, and the earlier plan
   is 1, -1, 0, 0. With `-k 2 -c 14 --max-moves 1` it finds no plan, though 1, 0, 1, 0 is one. It
   refused 81 of 2,692 tiny, tight revisions that were given just enough moves.
7. **A plan that costs nothing can be missed.** With `-k 2 -c 11973097`, either bay holds the whole
   default aircraft with 4% to spare, but the plan costs 3,489. With 6% to spare it costs 0.
8. **Large nets are slow.** A million parts on 200,000 random nets of 50 take 37 s in 16 bays, and
   58 s in 256.

### What else was tried, and found nothing
- About 7,400 random inputs of up to 20,000 parts and 65,535 bays, with weights of 0 and a billion,
  hubs, large nets, unequal and huge capacities, and every mix of `--fixed`, `--from` and
  `--max-moves`. Each ran on two thread counts, and with and without `--in-order`, against an
  independent count. There was no panic, wrong report or differing plan. One, of large nets in
  65,535 bays, took 69 s and wasn't compared.
- A million parts as an aircraft, stars, a chain, pairs, random nets, hubs of all sizes and no nets,
  fresh, with fixed parts and revised. The aircraft also had up to 30,000 bays, no slack, a bay
  added or closed, and just enough moves to fit.
- Files that were doubled, cut between lines, mixed up, piped or reached through links. CR LF, tabs,
  a byte-order mark and overlarge numbers. Output to a named pipe, a closed stream and a file that
  couldn't be finished.

## 2027-01-07, second review, at 20f4875
The code is as it was above, so that bug is still open. This review looked at a few very heavy
parts, and at nets that reach every part. The first two bugs start from these files.

    tmp/bays generate -o tmp/a.hgr
    tmp/bays partition tmp/a.hgr -k 16 -o tmp/old.txt

### Bug 1: a few heavy parts give a plan with 24 times the wiring, and no warning
Make the first 16 parts weigh 400,000. Each is about a third of a bay, with the default slack.

    awk 'NR == 1 { nets = $1 } NR > nets + 1 && NR <= nets + 17 { $1 = 400000 } 1' tmp/a.hgr > tmp/heavy.hgr
    tmp/bays partition tmp/heavy.hgr -k 16 -o tmp/plan.txt

**Right:** a cost of about 39,000 or less, since SPEC.md's aim is little wiring. With
`--from tmp/old.txt`, the same input and capacities get a plan that costs 38,843. README.md says
that a cheaper plan usually exists, but no owner would take that to cover this.

**Seen:** a valid plan that costs 921,065, with exit code 0 and the usual report.
- Seeds 2 to 10 all cost over 900,000, so trying others doesn't show that anything is wrong. With
  `--slack 10` it costs 26,506.
- Two heavy parts are enough. If the first two weigh 500,000, seed 1 costs 36,921 and seed 3 costs
  928,594.
- If the first 100 weigh 100,000, which is under a thirteenth of a bay, it costs 928,660.

### Bug 2: a revision is refused though it may make 11 times the moves that it needs
Parts 8 and 9 share a bay in tmp/old.txt. Make each weigh 420,000, so that they no longer can.

    awk 'NR == 1 { nets = $1 } NR == nets + 9 || NR == nets + 10 { $1 = 420000 } 1' tmp/a.hgr > tmp/two.hgr
    tmp/bays partition tmp/two.hgr -k 16 --from tmp/old.txt --max-moves 500000 -o tmp/new.txt

**Right:** a plan. README.md says that moves go first to making the plan fit, and excuses a miss
"with very tight bays or few moves". Here the slack is the default, and half the parts may move.
This gives a plan that fits, and differs from tmp/old.txt on 44,717 lines:

    sed '9s/.*/-1/' tmp/old.txt > tmp/hint.txt
    tmp/bays partition tmp/two.hgr -k 16 --from tmp/hint.txt --max-moves 100000 -o tmp/new.txt

**Seen:** `found no plan`, and exit code 1. So it is with seeds 2 and 3, and with
`--max-moves 800000`. With no limit it moves 803,991 parts. Unlike item 6 above, it's neither tiny
nor short of moves.

### Bug 3: two nets that reach every part make a revision take a minute
A million parts are wired in a chain, and each is also on a power net and a ground net. Make a plan,
and revise it with nothing changed.

    awk 'BEGIN { n = 1000000; print n + 1, n; for (p = 1; p < n; p++) print p, p + 1
      for (bus = 0; bus < 2; bus++) { for (p = 1; p < n; p++) printf "%d ", p; print n } }' > tmp/bus.hgr
    tmp/bays partition tmp/bus.hgr -k 16 -o tmp/first.txt
    tmp/bays partition tmp/bus.hgr -k 16 --from tmp/first.txt -o tmp/new.txt

**Right:** seconds, by SPEC.md and rule 6 of NOTES.md, since only two of the million nets are large.
The first plan takes 0.4 s. Without those two nets, the revision takes 0.3 s.

**Seen:** the revision takes 59 to 69 s, and moves nothing. Every part weighs 1, so this isn't the
first review's bug.
- With one such net it takes 37 s, and with six 104 s. With two and `--max-moves 1` it takes 31 s.
- One such net takes the default aircraft's revision in 200 moves from 2.0 s to 7.3 s.

### For the owner to decide
9. **Mending bug 1 breaks rule 9 of NOTES.md,** that a seed keeps its plan from release to release,
   for the inputs that have the bug.

### What else was tried, and found nothing
- About 3,100 random inputs of up to 9,000 parts, each built around a plan that fits. They had
  repeated nets, net sizes and weights on each side of the packed arrays' limits, and mixes of all
  the options. Each ran on four threads, and on one in a build with `--no-avx512`, against an
  independent count. There was no panic, wrong report or differing plan. Eleven were refused, all
  with 3% of slack or none.
- The two builds also agree on `generate`, and on 16 plans of a million parts.
- The default aircraft with every net twice, with a million unwired parts, with nets that weigh
  nothing, and with parts' weights that are mostly 0, all even or long-tailed. A tree. Two copies of
  the aircraft in two bays cost 0. An aircraft of 80 million parts takes 33 s in 16 bays.
- An input that's renamed over or rewritten as the run starts. All 30 runs gave the old file's plan
  or the new one's.
- Empty paths, folders, `-` and /dev/stdin as files. Repeated options, and malformed or huge numbers
  in them. Inputs with no parts, bare CRs and NULs.
