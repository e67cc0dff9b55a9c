# Reviews

## 2027-01-07, at c201f3c
I found one bug, in the time that searches and audits take. I found no wrong amount, report or route.

### What I tried
All of it was from Go, with a release build.
- 3,000 random networks with 70 calls each, against a model that I wrote for this review. It compared
  statements, reports, searches, audits and which changes are refused. The networks had loops, ties,
  Japanese names, falling fares, fares of ¥0, and fares near the limit of 32 bits.
- Impossible dates, years 0 and 9999, bad UTF-8, a NUL in an id, a 3 MB name, an empty network, and
  overwriting an argument's memory after its call.
- 32 goroutines on one register, with the race detector. The reports added up to the final amount.
- 400,000 rounds of puts, removals, refusals and searches. Memory stayed at 20 MB.
- Searches in the city of hosts/go/city_test.go, with 100 passes and to a station with no fares. The
  slowest took 47 ms. Then searches along lines that run side by side, which showed the bug.

### Bug: where lines run side by side, a search takes many seconds and an audit takes minutes
**Input.** Operator E runs five lines, L0 to L4, as local and express services along one corridor.
Each stops at S0 to S49, which are 1,500 m apart. From 2026-04-01, E has a band for every 4 km up to
400 km, at ¥100 plus ¥12 for each km of the band's limit. There are no passes.
1. Search from S0 to S49 on 2026-04-10, for 4 legs and 1 route.
2. File ten claims for L0 from S0 to S49, one a day from April 10, and audit April with 4 legs.

**The right answer.** The search gives L0 at ¥1,012, and the audit lists nothing. NOTES.md says "A
search takes well under a second with up to five lines at an average interchange", and the owner's
ticket settles the question of dense networks on that promise. This network has five, and only 50
stations.

**What it did.** The search took 23 s, and the audit of ten claims took 3 min 27 s. During the audit,
another employee filed a claim, and then asked for a quote. Both waited until the audit ended.

It also happens well below five lines at an interchange, and without ties in distance. Each of these
is one search from end to end of the corridor, for 4 legs and 1 route. Where I also asked for 20
routes, the time was about the same.

| Corridor | Lines at an average interchange | Time |
|-|-|-|
| 3 lines, 50 stations | 3 | 2 s |
| 3 lines, 100 stations | 3 | 23 s |
| 5 lines, 70 stations. Two stop at all, two at every 2nd, one at every 4th, and all at both ends | 3.3 | 7.6 s |
| 5 lines, 50 stations, with S0 at an interchange of the test's sparsest city (100 lines in all) | 3.1 | 28 s |
| 5 lines, 50 stations, with stops 1,500 m apart on L0, 1,501 m on L1, and so on | 5 | 27 s |
| 5 lines, 70 stations | 5 | 83 s |

### For the owner to decide
README.md or NOTES.md names each of these, so none is counted as a bug. The amounts are for the
lines and fares of the rounding ticket.
- **Rounding stops at the ride's ordinary fare.** With a pass for Main B to C, Main B to E leaves a
  stretch of ¥208 and is paid ¥208. The ticket's rule gives ¥210, so the clerk may still have to make
  up ¥2. This is the open question in NOTES.md.
- **A slow search or audit can hold up every caller.** A change waits for it, and quotes then wait
  behind the change, as above. It has no time limit, and can't be canceled.
- **A misspelled employee is paid in full.** With Sato's pass for Main B to C, a claim for that trip
  is ¥0 for "Sato", but ¥142 for "Sato " with a space after it. Nothing warns of it.
- **A claim's id that's used again replaces the first claim silently.** A claim of ¥406 became one
  of ¥142 for another day. `PutClaim` gives no old amount, and doesn't say that it replaced one.
- **A change that's first loaded at start-up is never reported.** A claim for Main A to D was ¥208. I
  rebuilt the register in README.md's order, with a new pass for Main A to C. The claim came back at
  ¥150, in no report. So the expense system has to compare each reloaded amount with what it paid.
- **A second pass can raise a claim,** as the owner has already accepted. Main A to E is ¥210 with a
  pass for A to B, and ¥310 with another for C to D as well.
