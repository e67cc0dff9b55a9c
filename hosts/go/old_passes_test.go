//go:build !race

package commuter

import (
	"fmt"
	"math/rand"
	"testing"
	"time"
)

// expectAboutAsFast compares the best of several runs of each, so that a busy machine doesn't matter.
func expectAboutAsFast(t *testing.T, what string, plain, burdened func()) {
	t.Helper()
	best := [2]time.Duration{time.Hour, time.Hour}
	for range 5 {
		for at, work := range []func(){plain, burdened} {
			start := time.Now()
			work()
			best[at] = min(best[at], time.Since(start))
		}
	}
	t.Logf("%s: %v and %v", what, best[0], best[1])
	if best[1] > 2*best[0] {
		t.Errorf("%s: these should take about as long", what)
	}
}

// monthlyPasses returns a pass for May 2026, and as many more as are asked for from 2022 to 2026.
func monthlyPasses(employee string, count int, route []Leg) []Pass {
	var passes []Pass
	for n := range count {
		month := (4*12 + 4 + n) % 60
		first := Date{2022 + month/12, time.Month(1 + month%12), 1}
		last := Date{first.Year, first.Month, time.Date(first.Year, first.Month+1, 0, 0, 0, 0, 0, time.UTC).Day()}
		passes = append(passes, Pass{employee, fmt.Sprint(n), first, last, route})
	}
	return passes
}

func legBetween(line Line, from, to int) []Leg {
	return []Leg{{Line: line.Name, From: line.Stops[from].Station, To: line.Stops[to].Station}}
}

// companyInTheCity gives each employee monthly passes, and 50 claims in May 2026 along the same line.
func companyInTheCity(t *testing.T, operators, employees, passes int) *Register {
	random := rand.New(rand.NewSource(1))
	register, network := city{length: 14, operators: operators, yen: risingFare}.build(t, random)
	for n := range employees {
		employee, line := fmt.Sprint("employee ", n), network[n%cityLines]
		for _, pass := range monthlyPasses(employee, passes, legBetween(line, 2, 8)) {
			must(register.PutPass(pass))
		}
		for id := range 50 {
			route := legBetween(line, random.Intn(6), 6+random.Intn(len(line.Stops)-6))
			must(register.PutClaim(fmt.Sprint(id), Trip{employee, Date{2026, 5, 1 + id%31}, route}))
		}
	}
	return register
}

func TestALargeRevisionForNextYearIsAsFastWithOldPasses(t *testing.T) {
	const operators, employees = 30, 10_000
	revision := func(passes int) func() {
		register := companyInTheCity(t, operators, employees, passes)
		return func() {
			for operator := range operators {
				table := FareTable{fmt.Sprint("operator ", operator), Date{2027, 4, 1}, []Band{{120_000, 500}}}
				expectEqual(t, must(register.PutFares(table)), nil)
			}
		}
	}
	expectAboutAsFast(t, "next year's 30 tables, with 1 pass each and with 60", revision(1), revision(60))
}
