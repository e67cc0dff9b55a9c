//go:build !race

package commuter

import (
	"math/rand"
	"testing"
)

// putKilometerBands gives each operator a table that has a band for every km, up to the last.
func putKilometerBands(register *Register, network []Line, lastKm uint32, yen func(km uint32) uint32) {
	var bands []Band
	for km := uint32(1); km <= lastKm; km++ {
		bands = append(bands, Band{km * 1000, yen(km)})
	}
	isPut := map[string]bool{}
	for _, line := range network {
		if !isPut[line.Operator] {
			must(register.PutFares(FareTable{line.Operator, newYear, bands}))
			isPut[line.Operator] = true
		}
	}
}

func TestALargeTableGivesTheSameRoutesAsFast(t *testing.T) {
	var offers [2][]Offer
	search := func(at int, lastKm uint32) func() {
		register, network := city{length: 14, operators: 1, yen: risingFare}.build(t, rand.New(rand.NewSource(1)))
		putKilometerBands(register, network, lastKm, risingFare)
		return func() {
			offers[at] = must(register.Search(Search{"sato", mayTrip.Date, "interchange 14-7", "station 4-6", 4, 20, nil}))
		}
	}
	expectAboutAsFast(t, "a search, with 120 bands and with 3,000", search(0, 120), search(1, 3000))

	expectEqual(t, offers[1], offers[0])
	expectEqual(t, len(offers[0]), 20)
	expectEqual(t, offers[0][0].Statement.Amount, 388)
	var lines []string
	for _, leg := range offers[0][0].Route {
		lines = append(lines, leg.Line)
	}
	expectEqual(t, lines, []string{"line 42", "line 6", "line 60", "line 4"})
}
