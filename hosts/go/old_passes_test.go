//go:build !race

package commuter

import (
	"fmt"
	"math/rand"
	"testing"
	"time"
)

// monthlyPasses returns a pass for May 2026, and as many more as are asked for from 2022 to 2026.
func monthlyPasses(employee string, count int, route []Leg) []Pass {
	var passes []Pass
	for n := range count {
		month := (4*12 + 4 + n) % 60
		first := Date{2022 + month/12, time.Month(1 + month%12), 1}
		last := Date{first.Year, first.Month, time.Date(first.Year, first.Month+1, 0, 0, 0, 0, 0, time.UTC).Day()}
		passes = append(passes, Pass{employee, fmt.Sprint(n), first, last, route})
	}
	return passes
}

// companyInTheCity gives each employee monthly passes, and 50 claims in May 2026 along the same line.
func companyInTheCity(t *testing.T, operators, employees, passes int) *Register {
	random := rand.New(rand.NewSource(1))
	register, network := city{length: 14, operators: operators, yen: risingFare}.build(t, random)
	for n := range employees {
		employee, line := fmt.Sprint("employee ", n), network[n%cityLines]
		for _, pass := range monthlyPasses(employee, passes, legBetween(line, 2, 8)) {
			must(register.PutPass(pass))
		}
		for id := range 50 {
			route := legBetween(line, random.Intn(6), 6+random.Intn(len(line.Stops)-6))
			must(register.PutClaim(fmt.Sprint(id), Trip{employee, Date{2026, 5, 1 + id%31}, route}))
		}
	}
	return register
}

func TestARevisionForNextYearIsAsFastWithOldPasses(t *testing.T) {
	const operators, employees = 30, 10_000
	revision := func(passes int) func() {
		register := companyInTheCity(t, operators, employees, passes)
		return func() {
			for operator := range operators {
				table := FareTable{fmt.Sprint("operator ", operator), Date{2027, 4, 1}, []Band{{120_000, 500}}}
				expectEqual(t, must(register.PutFares(table)), nil)
			}
		}
	}
	expectAboutAsFast(t, "next year's 30 tables, with 1 pass each and with 60", revision(1), revision(60))
}

// A pass that isn't valid on a trip's date should cost a glance at its dates, and not one at each
// section. These calls all price many sections for one employee, on drawn routes.
func TestOldPassesSlowNoPricing(t *testing.T) {
	calls := func(passes int) map[string]func() {
		random := rand.New(rand.NewSource(1))
		register, network := city{length: 14, operators: 1, yen: fallingFare}.build(t, random)
		commute := legBetween(network[7], 5, 14)
		for _, pass := range monthlyPasses("aoi", passes, commute) {
			must(register.PutPass(pass))
		}
		for id := range 2000 {
			line := network[random.Intn(cityRows)]
			route := legBetween(line, random.Intn(3), len(line.Stops)-1-random.Intn(3))
			day := Date{2026, 5, 2 + id%30}
			if id < 3 {
				day = mayTrip.Date
			}
			must(register.PutClaim(fmt.Sprint(id), Trip{"aoi", day, route}))
		}

		return map[string]func(){
			"a revision that changes every claim": func() {
				must(register.PutFares(FareTable{"operator 0", mayTrip.Date, []Band{{120_000, 5}}}))
				must(register.RemoveFares("operator 0", mayTrip.Date))
			},
			"a change of pass": func() {
				must(register.PutPass(Pass{"aoi", "extra", newYear, Date{2026, 12, 31}, legBetween(network[3], 5, 14)}))
				must(register.RemovePass("aoi", "extra"))
			},
			"a search": func() {
				must(register.Search(Search{"aoi", mayTrip.Date, place{2, 7}.name(), place{17, 9}.name(), 4, 20, nil}))
			},
			"an audit": func() { must(register.Audit(Audit{"aoi", mayTrip.Date, mayTrip.Date, 4, nil})) },
		}
	}

	withOne, withSixty := calls(1), calls(60)
	for name := range withOne {
		expectAboutAsFast(t, name+", with 1 pass and with 60", withOne[name], withSixty[name])
	}
}
