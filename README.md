# Commuter pass coverage register

Many Japanese companies buy each employee a *commuter pass*, which allows free travel along one fixed
rail route between two dates. When a business trip runs along part of that route, the employee pays
nothing for that part. So the company deducts it, and only reimburses the rest of the trip.

This library works out that amount for an expense system that's written in Go. You give it a rail
network, fare tables and passes, and file a *claim* for each trip. If a pass or a fare changes later,
it tells you which claims are affected, with their old and new amounts. It can also search for an
employee's cheapest routes, and audit their claims for trips that could have cost less.

The library is written in Stet, and hosts/go is the Go package that calls it.

## Build it and price a trip
You need `stet`, Go 1.24 or later, and a C compiler for cgo. From this folder, these commands build
the library and run a demo:

```sh
stet release commuter.stet --lib c -o hosts/go/lib
cd hosts/go
go run ./cmd/demo
```

To use it from your own Go module, run
`go mod edit -require commuter@v0.0.0 -replace commuter=PATH/hosts/go` there, where PATH is this
folder. If you vendor your modules, run `go mod vendor` after each build of the library.

The program below files a claim for Sato's trip of 5 km, which costs ¥190. It then adds a pass that
covers the first 2 km, so the claim falls to ¥150, which is the fare for the other 3 km. Save it as
main.go in your module, and run it with `go run .`.

```go
package main

import (
	"fmt"
	"log"

	"commuter"
)

func main() {
	register, err := commuter.New([]commuter.Line{{Name: "Main", Operator: "East", Stops: []commuter.Stop{
		{Station: "Aoba", Meters: 0}, {Station: "Biwa", Meters: 2000}, {Station: "Chiyo", Meters: 5000},
	}}})
	check(err)
	defer register.Close()

	april := func(day int) commuter.Date { return commuter.Date{Year: 2026, Month: 4, Day: day} }
	_, err = register.PutFares(commuter.FareTable{Operator: "East", FirstDay: april(1),
		Bands: []commuter.Band{{UpToMeters: 3000, Yen: 150}, {UpToMeters: 6000, Yen: 190}}})
	check(err)

	statement, err := register.PutClaim("C-1", commuter.Trip{Employee: "Sato", Date: april(10),
		Route: []commuter.Leg{{Line: "Main", From: "Aoba", To: "Chiyo"}}})
	check(err)
	fmt.Println(statement.Amount) // 190

	changes, err := register.PutPass(commuter.Pass{Employee: "Sato", ID: "P-1",
		FirstDay: april(1), LastDay: april(30),
		Route: []commuter.Leg{{Line: "Main", From: "Aoba", To: "Biwa"}}})
	check(err)
	fmt.Printf("%+v\n", changes) // [{Employee:Sato ClaimID:C-1 OldAmount:190 NewAmount:150}]
}

func check(err error) {
	if err != nil {
		log.Fatal(err)
	}
}
```

## How a trip is priced
- A route is a list of *legs*, each on one line. A leg on a loop line gives its direction.
- A *ride* is an unbroken part of a trip with one operator, across any of its lines. Its *ordinary
  fare* is what it would cost without a pass. That's the fare for its whole distance, from the
  operator's latest table that has started by the trip's date.
- A fare table is a list of *bands*, each of which gives the fare for up to some distance.
- A pass covers the track of its own route in both directions, from its first day through its last.
  It doesn't cover another line between the same stations.
- Each uncovered *stretch* of a ride is priced by its own distance. The ride is paid the sum of those
  fares, rounded as below, or its ordinary fare if that's less. So a second pass that cuts a stretch
  in two may raise a claim, within that limit.
- A trip's amount is the total of its rides. Its *statement* shows each ride and uncovered stretch.
- A trip is refused if a ride has no fare for its date or its distance. That's so even if the ride is
  fully covered, since its pass may later be removed.
- A trip is refused if one ride reaches a station twice, counting its first and last stations.
  Different rides may share stations and track, even with the same operator, so a trip may end where
  it began. Track that's traveled twice is covered both times or priced both times.

### Rounding
An employee who rides beyond a pass settles at a machine that rounds up to ¥10. So if passes cover
some of a ride, but not all of it, its amount is rounded up to a multiple of ¥10. That's done once
for the ride, and not for each stretch or for the trip. It stops at the ride's ordinary fare.

| Passes cover | Uncovered stretches | Ordinary fare | The ride is paid |
|-|-|-|-|
| Some of the ride | ¥142 | ¥208 | ¥150 |
| Some of it | ¥150 | ¥208 | ¥150 |
| Some of it | ¥142 and ¥163 | ¥406 | ¥310 |
| Some of it | ¥201 | ¥208 | ¥208, and not ¥210 |
| None of it | ¥208 | ¥208 | ¥208 |
| All of it | None | ¥208 | ¥0 |

Quotes, statements, reports, searches and audits all use the rounded amount, so a fare that goes from
¥142 to ¥149 in the first row isn't reported. A statement still shows each stretch's fare and each
ordinary fare as the table has it.

## Keeping the register
| Call | What it does |
|-|-|
| `New`, `Close` | They start a register for a network, which can't change afterward, and free it. |
| `PutFares`, `RemoveFares` | They add, replace or remove an operator's dated table, and report the changed claims. |
| `PutPass`, `RemovePass` | They add, replace or remove a pass, and report the changed claims. |
| `Quote` | It gives a trip's statement, without filing a claim. |
| `PutClaim`, `RemoveClaim` | They file, correct or withdraw a claim, and report no changes. |
| `Statement` | It says what a claim is worth now. |
| `Search` | It finds an employee's best routes between two stations, each with its statement. |
| `Audit` | It lists an employee's claims that had a cheaper route. |

The register saves nothing, so at start-up put the fares, then the passes, and then the claims. A
change of fares is refused if it would leave a filed claim without a fare.

In a report, a claim's old amount is the one just before that call, whatever has been paid. Goroutines
may share a register, and reports that go to different goroutines can be handled out of order. So
settle by adding `NewAmount - OldAmount`, and not by saving `NewAmount`. A claim whose amount stays the
same isn't reported, even if its stretches change, so call `Statement` when you show them.

**Give each period of a pass its own id,** so a card's number won't do. The register can't tell a
renewal from a correction. If May's pass is put under April's id, it replaces April's, and the trips
that April's covered become payable.

**Give each claim its own id too.** Filing under an id that the employee has already used replaces
that claim, and nothing reports it.

## Searches and audits
A search takes an employee, a date, two stations, the most legs (1 to 4), the most routes (1 to 20)
and any lines to avoid. A route *qualifies* if:
- It joins the two stations within the limit on legs, and uses no avoided line.
- Neighboring legs are on different lines. Each way around a loop counts.
- It reaches no station twice, even on different rides, counting its start and those that it only
  passes through. Quotes and claims have no such limit.
- A quote for it would be accepted, so a route that lacks a fare is left out.

The order is by amount after passes, then legs, then meters. The first leg that differs breaks a tie,
by its line's name, then its last station's name, and then forward before backward. Every leg that's
returned has a direction. If no route qualifies, the list is empty.

An audit takes an employee, a first and a last day, the most legs and any lines to avoid. For each
claim on those days, it searches between the claim's first and last stations, on its date. It lists
the claim if the best route costs strictly less than the claim is worth now, in order of id. A claim
that ends where it began is never listed, and all claims are still paid as filed. The limit on legs
and the lines to avoid only apply to the routes that are offered, so a claim that has more legs, or
that uses such a line, is audited like any other.

**An audit has three limits that it doesn't warn of:**
- It lists nothing for a misspelled employee, just as for one whose claims are all in order.
- It can't offer a line whose operator has no fares on the claim's date, so it lists nothing if that
  line is the only cheaper way.
- It compares only a claim's first and last stations. So the route that it offers may skip the place
  that the employee had to visit.

Searches and audits only read the register, so they run beside quotes, and a change waits for them.

### How long they take
A search takes well under a second in a city with up to five lines at an average interchange, and
where up to five lines run side by side for 50 stations. For 100 stations it takes under a second.
The exceptions are at the end of this section.

These are searches for 4 legs and 20 routes on 100 lines and 1,500 stations, of which 300 are
interchanges (hosts/go/city_test.go). Each time is the average of 20, with the slowest in brackets.

| Lines at an average interchange | 8 operators | 1 operator | 1 operator whose fares fall all the way |
|-|-|-|-|
| 3 | 3 ms (4 ms) | | |
| 5 | 4 ms (11 ms) | 3 ms (7 ms) | 40 ms (0.13 s) |
| 10 | 12 ms (24 ms) | 10 ms (27 ms) | 8.5 s (23 s), measured by hand |

An audit makes one search for each claim. With 5 lines at an interchange, 500 claims take 0.6 s.

Old passes hardly slow a search or an audit. Nor do bands that no ride reaches, unless one is cheaper
than an earlier band. So a table with a band for every km up to 3,000 km takes about as long as its
first 120 bands do.

A *corridor* is a run of stations that several lines share. Along five lines of 50 stations, a search
from end to end takes about 10 ms, even with a pass or a second operator, and an audit of ten claims
takes under 0.1 s (hosts/go/corridor_test.go). Drawn corridors have three to five lines, with expresses,
up to five operators and up to three passes (hosts/go/drawn_corridor_test.go). Their searches take 2 ms
on average for 50 stations, and 5 ms for 100. The slowest of 12,000 on 100 stations took 0.8 s.

A search works out the least that a route could cost from each station on, and turns back from a path
that can't beat the routes already found. **Some searches are still slow,** mostly where that least
is below what any route costs. The densest city with falling fares, above, is one kind. The others
are corridors, which were measured by hand from end to end of five lines:

| Corridor | Time |
|-|-|
| A longer ride costs less than the one that's wanted. One cheaper band is enough, even if no route reaches it | 7 s for 50 stations, and 2 min for 100 |
| A pass covers part of a ride that's longer than the table's last band, so that ride has no fare | 3 s for 50 stations, and 30 s for 100 |
| Two operators share well over 100 stations | 0.7 s for 200 stations, and 6 s for 400 |

Such a search stays exact and is never cut short. An audit takes that long for each such claim. A
change waits for it, and other calls then wait behind the change.

## Errors
A call can return one of four errors.
- `ErrInvalid` means that an argument can't be read at all. It has an impossible date, an unknown
  direction, or text that isn't UTF-8. Nothing was changed.
- A `*Refusal` means that the call broke one of the register's rules, and nothing was changed. It has
  a message for people, and a reason for code to test. hosts/go/errors.go lists the reasons.
- `ErrStopped` means that the library ran out of memory or met a bug. After a `Quote`, `Statement`,
  `Search` or `Audit` the register is still open. After any other call it's closed and its memory is
  freed, so you can build it again.
- `ErrClosed` means that the register has been closed.

A pass or a claim needs an employee and an id. A quote, a search or an audit needs an employee, and a
line needs a name, an operator and a name for each station. If one is empty, the reason is `EmptyName`
and the message says which. That comes before any other refusal, but after `ErrInvalid`. Nothing is
trimmed, so a space is a name. Anywhere else, an empty name is refused as any unknown one is.

A search or an audit may also be refused with `UnknownStation`, `DestinationIsStart`, `UnknownLine`,
`LimitOutOfRange` or `AuditEndsBeforeStart`.

## What's proved
`stet prove` shows that the rules below are true for every input. They hold whenever the Stet library
answers a call. It isn't proved that it always answers, or how soon, and the Go package around it is
only tested. A *section* is the track between two neighboring stops of one line.
- **Routes.** No two lines share a section. A route has exactly the sections that its legs pass over,
  leg by leg and the given way around a loop, and is as long as its stops' positions say.
- **Passes.** A section is free exactly when the traveler has a pass that's valid on that date, and
  whose own route has that section. Someone whose passes are all for other lines gets the whole fare.
- **Amounts.** An amount is whole yen, at least zero and at most the trip's ordinary fare. A fully
  covered trip is paid nothing, and one with no cover its whole fare. All of this holds even if the
  trip crosses itself.
- **Rounding.** A ride is paid the total of its uncovered stretches' fares, rounded up to a multiple
  of ¥10, or its ordinary fare if that's less. Rounding never lowers a ride's amount, and adds at most
  ¥9. A ride that's covered all the way is paid nothing, and one with no cover its fare to the yen,
  whatever covers the trip's other rides.
- **Rides.** A trip is split into rides exactly where its operator changes, and no track is lost,
  added or put out of order. No ride reaches a station twice, and no trip is refused just because two
  rides share a station.
- **Stretches.** Every uncovered section of a ride is in exactly one of that ride's stretches. Each
  stretch has the fare of the first band that reaches its distance, in the operator's latest table
  that has started by the trip's date.
- **Statements.** A statement has each ride and uncovered stretch, with its stations, distance and
  fare. A filed claim's statement is what its trip would be quoted now.
- **Reports.** A change of pass or fare returns every claim whose amount it changed and no other,
  once each and in order, with the amounts on their statements before and after. A pass changes only
  its holder's claims.
- **Storing.** A put stores the pass, table or trip that it was given, and a removal removes the one
  that it names. All others stay as they were. Filing or removing a claim changes no other's amount.
- **Searches.** Every route that's offered qualifies, and has just the statement that a quote or a
  claim for it would get. The routes are in order, none appears twice, and there are no more than were
  asked for. A route that qualifies is only left out if the list is full of ones that rank ahead of it.
- **Audits.** An audit lists exactly the claims on its days that have a cheaper qualifying route, once
  each and in order of id, with the claim's amount and the best such route. Neither an audit nor a
  search can change the register.
- **Names.** No line, fare table, pass or claim is stored with an empty name or id, and no statement
  is made for an empty employee. `New`, `PutPass`, `PutClaim`, `Quote`, `Search` and `Audit` give
  `EmptyName` exactly when a name or id that they need is empty, whatever else is wrong.
- **Refusals.** A call is refused exactly when its input is invalid, it names something that isn't
  there, or it would leave a trip or a filed claim without a fare. Even a fully covered trip needs
  one. A refusal changes nothing.

These rules are written with a few of the library's own short functions, so a mistake in one could
get past the proofs. The main ones look up a ride's ordinary fare (`ordinary_fare`), name a section's
stations (`start_of`, `end_of`), and give a search its employee, date and passes (`trip_by`,
`tariff_for`). The tests below check them against models that have their own code.

## What's only tested
`stet test --scripts` runs all of the tests, including the Go package's and the example above.
- Each refusal's message is only tested, and so is its reason if that isn't `EmptyName`.
- The times of searches and audits are only tested, and only on the networks that were measured above.
- The Go package is only tested, including its checks of dates and text, and its use by several
  goroutines at once. In its largest test, 10,000 employees file 500,000 claims in about 4 s and
  220 MB. A pass change then takes 50 µs, and a fare change that affects a fifth of the employees
  takes 0.2 s.
- A test shows that old passes hardly slow a change of fares. For 500,000 claims, next year's tables
  for 30 operators take 0.2 s in all, whether each employee has one pass or 60. A table that changes
  claims takes about a quarter longer with 60 (hosts/go/old_passes_test.go).
- A test fails each of a call's allocations in turn, and checks that the call returns `ErrStopped` and
  leaks nothing (hosts/go/internal/lowmemory).

tests/model.tests also compares whole statements, reports and which calls are refused with a slow
model, on generated histories and generated networks. tests/search_model.tests does the same for
searches and audits, with a model that lists every route, and for searches along small corridors.

## What's checked at run time
As it runs, the library checks that indexes are in range, that sums don't overflow, and that each
stretch of a ride has a fare. If a check failed, Go would get `ErrStopped`, and if the call was a
change, the register would be closed. That these checks always pass is only tested.
