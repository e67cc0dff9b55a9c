# Reviews

## 2027-01-07, at c201f3c
I found one bug, in the time that searches and audits take. I found no wrong amount, report or route.

### What I tried
All of it was from Go, with a release build.
- 3,000 random networks with 70 calls each, against a model that I wrote for this review. It compared
  statements, reports, searches, audits and which changes are refused. The networks had loops, ties,
  Japanese names, falling fares, fares of ¥0, and fares near the limit of 32 bits.
- Impossible dates, years 0 and 9999, bad UTF-8, a NUL in an id, a 3 MB name, an empty network, and
  overwriting an argument's memory after its call.
- 32 goroutines on one register, with the race detector. The reports added up to the final amount.
- 400,000 rounds of puts, removals, refusals and searches. Memory stayed at 20 MB.
- Searches in the city of hosts/go/city_test.go, with 100 passes and to a station with no fares. The
  slowest took 47 ms. Then searches along lines that run side by side, which showed the bug.

### Bug: where lines run side by side, a search takes many seconds and an audit takes minutes
**Input.** Operator E runs five lines, L0 to L4, as local and express services along one corridor.
Each stops at S0 to S49, which are 1,500 m apart. From 2026-04-01, E has a band for every 4 km up to
400 km, at ¥100 plus ¥12 for each km of the band's limit. There are no passes.
1. Search from S0 to S49 on 2026-04-10, for 4 legs and 1 route.
2. File ten claims for L0 from S0 to S49, one a day from April 10, and audit April with 4 legs.

**The right answer.** The search gives L0 at ¥1,012, and the audit lists nothing. NOTES.md says "A
search takes well under a second with up to five lines at an average interchange", and the owner's
ticket settles the question of dense networks on that promise. This network has five, and only 50
stations.

**What it did.** The search took 23 s, and the audit of ten claims took 3 min 27 s. During the audit,
another employee filed a claim, and then asked for a quote. Both waited until the audit ended.

It also happens well below five lines at an interchange, and without ties in distance. Each of these
is one search from end to end of the corridor, for 4 legs and 1 route. Where I also asked for 20
routes, the time was about the same.

| Corridor | Lines at an average interchange | Time |
|-|-|-|
| 3 lines, 50 stations | 3 | 2 s |
| 3 lines, 100 stations | 3 | 23 s |
| 5 lines, 70 stations. Two stop at all, two at every 2nd, one at every 4th, and all at both ends | 3.3 | 7.6 s |
| 5 lines, 50 stations, with S0 at an interchange of the test's sparsest city (100 lines in all) | 3.1 | 28 s |
| 5 lines, 50 stations, with stops 1,500 m apart on L0, 1,501 m on L1, and so on | 5 | 27 s |
| 5 lines, 70 stations | 5 | 83 s |

### For the owner to decide
README.md or NOTES.md names each of these, so none is counted as a bug. The amounts are for the
lines and fares of the rounding ticket.
- **Rounding stops at the ride's ordinary fare.** With a pass for Main B to C, Main B to E leaves a
  stretch of ¥208 and is paid ¥208. The ticket's rule gives ¥210, so the clerk may still have to make
  up ¥2. This is the open question in NOTES.md.
- **A slow search or audit can hold up every caller.** A change waits for it, and quotes then wait
  behind the change, as above. It has no time limit, and can't be canceled.
- **A misspelled employee is paid in full.** With Sato's pass for Main B to C, a claim for that trip
  is ¥0 for "Sato", but ¥142 for "Sato " with a space after it. Nothing warns of it.
- **A claim's id that's used again replaces the first claim silently.** A claim of ¥406 became one
  of ¥142 for another day. `PutClaim` gives no old amount, and doesn't say that it replaced one.
- **A change that's first loaded at start-up is never reported.** A claim for Main A to D was ¥208. I
  rebuilt the register in README.md's order, with a new pass for Main A to C. The claim came back at
  ¥150, in no report. So the expense system has to compare each reloaded amount with what it paid.
- **A second pass can raise a claim,** as the owner has already accepted. Main A to E is ¥210 with a
  pass for A to B, and ¥310 with another for C to D as well.

## 2027-01-07, a second review, at 7b5daa5
I found one more bug. It's also in the time that searches and audits take, and is much milder than the
one above, which isn't fixed yet. I found no wrong amount, report or route, and no crash or leak.

### What I tried
I looked where the first review didn't. All of it was from Go, with a release build.
- Reports of up to 348,000 changes and an audit that listed 37,000 claims, after many puts and
  removals. The ids had long common starts, NULs and rare kanji. Each list was exact and in order.
- A one-day pass on each of 194,000 days, with quotes for that day and the two beside it. They covered
  1890 to 2410, and the first and last five years. Also the extremes of `int` as dates and limits.
- `Close` while ten goroutines were calling, 1,500 times, with cgo's strictest pointer checks. The
  names came from JSON, CSV, the environment and constants.
- A goroutine for each of 10,000 employees, all auditing 50 claims at once. All of them finished, in
  5.5 min and 1.4 GB.
- Four registers in turn, each with 150,000 claims and 800 fare changes. `Close` freed all of each.
- Searches in cities of 100 lines that have hubs of up to 47 lines, or only loops, and to a dead end
  that has one route. Also with flat fares, fares of ¥0, 360 old passes, or a pass for every line. The
  slowest took 0.3 s. Then long fare tables, which showed the bug.

### Bug: a long fare table slows searches and audits, even if no ride reaches its later bands
**Input.** The city "5 lines, one operator" of hosts/go/city_test.go, with seed 1 and no passes. Its
table is replaced by a nationwide one, which has a band for every km up to 3,000 km, at ¥100 plus ¥12
for each km.
1. Search from "interchange 14-7" to "station 4-6" on 2026-05-01, for 4 legs and 20 routes. That was
   the slowest of 100 random searches, which took 0.2 s on average.
2. File 500 claims as `TestALargeAudit` does, and audit them with 4 legs.

**The right answer.** The same routes and findings as when the table stops at 120 km, in about the
same time. NOTES.md says "A search takes well under a second with up to five lines at an average
interchange", and this is the network that README.md measures for five. Nothing limits a table's
length, and README.md doesn't list it among the things that make a search slower.

**What it did.** The answers were the same for each of these tables, but the times weren't. It hardly
matters if the company's tables have only a hundred bands or so.

| Bands of 1 km | The search | The audit |
|-|-|-|
| 120 | 0.1 s | 4.4 s |
| 500 | 0.3 s | 16 s |
| 1,000 | 0.6 s | 25 s |
| 3,000 | 1.5 s | 74 s |

### For the owner to decide
Each follows from README.md or NOTES.md, so none is counted as a bug. The amounts are for the lines
and fares of the rounding ticket.
- **Renewing a pass under its old id makes its earlier trips payable.** With April's pass "P" for Main
  A to D, a claim for that trip on April 10 is ¥0. Putting May's pass as "P" too reported that claim
  from ¥0 to ¥208. So a card's number won't do as an id, and each period needs its own.
- **An audit can come back empty with no warning.** A claim for Main A to D at ¥208 is listed against
  Port at ¥145. It wasn't listed while Bay had no table, or in an audit for "Sato " with a space. Both
  look the same as an audit that found nothing wrong.
- **An audit doesn't know where the business was.** A claim for Main B to D and home by Port to A is
  ¥308. It's listed against Main B to A at ¥142, which never goes to D.
- **A station that's spelled in two ways silently parts two lines.** One line had ガ as one character,
  and another as カ with a combining mark. `New` accepted them, and a search across them found nothing.
- **A fare revision holds up every caller, even if it changes no claim.** With 10,000 employees and
  500,000 claims, next year's tables for 30 operators took 8 s in all with one pass for each employee.
  They took 16 s with 12 monthly passes each, and 47 s with 60. README.md gives 0.6 s for each table,
  and doesn't say that old passes add to it.
