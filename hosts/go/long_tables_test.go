//go:build !race

package commuter

import (
	"fmt"
	"math/rand"
	"testing"
)

// putKilometerBands gives each operator a table that has a band for every km, up to the last.
func putKilometerBands(register *Register, network []Line, lastKm uint32, yen fareRule) {
	bands := bandsEvery(1, lastKm, yen)
	isPut := map[string]bool{}
	for _, line := range network {
		if !isPut[line.Operator] {
			must(register.PutFares(FareTable{line.Operator, newYear, bands}))
			isPut[line.Operator] = true
		}
	}
}

func TestALongTableGivesTheSameRoutesAsFast(t *testing.T) {
	var offers [2][]Offer
	search := func(at int, lastKm uint32) func() {
		register, network := city{length: 14, operators: 1, yen: risingFare}.build(t, rand.New(rand.NewSource(1)))
		putKilometerBands(register, network, lastKm, risingFare)
		return func() {
			offers[at] = must(register.Search(Search{"sato", mayTrip.Date, "interchange 14-7", "station 4-6", 4, 20, nil}))
		}
	}
	expectAboutAsFast(t, "a search, with 120 bands and with 3,000", search(0, 120), search(1, 3000))

	expectEqual(t, offers[1], offers[0])
	expectEqual(t, len(offers[0]), 20)
	expectEqual(t, offers[0][0].Statement.Amount, 388)
	var lines []string
	for _, leg := range offers[0][0].Route {
		lines = append(lines, leg.Line)
	}
	expectEqual(t, lines, []string{"line 42", "line 6", "line 60", "line 4"})
}

// Bands that no ride reaches should change neither an answer nor the time that it takes.
func TestALongTableSlowsNoCall(t *testing.T) {
	for _, c := range []city{
		{"one operator", 14, 1, risingFare},
		{"30 operators", 14, 30, risingFare},
		{"flat fares", 14, 8, flatFare},
		{"fares that dip", 14, 8, func(km uint32) uint32 { return risingFare(km) - 40*(km%5/4) }},
	} {
		var answers [2][]any
		calls := func(at int, lastKm uint32) func() {
			random := rand.New(rand.NewSource(2))
			register, network := c.build(t, random)
			putKilometerBands(register, network, lastKm, c.yen)
			must(register.PutPass(Pass{"aoi", "p", newYear, mayTrip.Date, legBetween(network[7], 5, 14)}))
			var searches []Search
			for range 10 {
				from, to := network[random.Intn(cityRows)], network[cityRows+random.Intn(cityColumns)]
				searches = append(searches, Search{"aoi", mayTrip.Date, from.Stops[1].Station, to.Stops[9].Station, 4, 20, nil})
			}
			return func() {
				answers[at] = nil
				for id, search := range searches {
					offers := must(register.Search(search))
					filed := must(register.PutClaim(fmt.Sprint(id), Trip{"aoi", search.Date, offers[len(offers)-1].Route}))
					answers[at] = append(answers[at], offers, filed)
				}
				answers[at] = append(answers[at], must(register.Audit(auditOfMay)))
			}
		}
		expectAboutAsFast(t, c.name+", with 120 bands and with 10,000", calls(0, 120), calls(1, 10_000))
		expectEqual(t, answers[1], answers[0])
	}
}
