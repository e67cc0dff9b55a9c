//go:build !race

package commuter

import (
	"fmt"
	"slices"
	"strings"
	"testing"
	"time"
)

// quickSearch returns Sato's routes from S0, each as in "L0 to S12, L3 to S49: 1012".
func quickSearch(t *testing.T, register *Register, to, routes int) []string {
	t.Helper()
	var offers []Offer
	expectWithin(t, fmt.Sprint("a search for ", routes), time.Second/2, func() {
		offers = must(register.Search(Search{"Sato", aprilTenth, "S0", station(to), 4, routes, nil}))
	})

	var found []string
	for _, offer := range offers {
		var legs []string
		for _, leg := range offer.Route {
			legs = append(legs, leg.Line+" to "+leg.To)
		}
		found = append(found, fmt.Sprint(strings.Join(legs, ", "), ": ", offer.Statement.Amount))
	}
	return found
}

func TestSearchesAndAnAuditAlongACorridor(t *testing.T) {
	register := corridorRegister(t, corridor(5, 50))
	expectEqual(t, quickSearch(t, register, 49, 1), []string{"L0 to S49: 1012"})

	var expected []string
	for line := range 5 {
		expected = append(expected, fmt.Sprintf("L%d to S49: 1012", line))
	}
	for _, change := range []string{"S1", "S10", "S11", "S12"} {
		for line := 1; line < 5; line++ {
			expected = append(expected, fmt.Sprintf("L0 to %s, L%d to S49: 1012", change, line))
		}
	}
	expectEqual(t, quickSearch(t, register, 49, 20), expected[:20])

	for n := range 10 {
		route := []Leg{{Line: "L0", From: "S0", To: "S49"}}
		must(register.PutClaim(fmt.Sprint(n), Trip{"Sato", Date{2026, 4, 10 + n}, route}))
	}
	expectWithin(t, "an audit of ten claims", 5*time.Second, func() {
		expectEqual(t, must(register.Audit(Audit{"Sato", aprilFirst, aprilLast, 4, nil})), nil)
	})
}

func TestACorridorWhoseLinesDifferInLength(t *testing.T) {
	network := corridor(5, 50)
	for n, line := range network {
		for at := range line.Stops {
			line.Stops[at].Meters = uint32((1504 - n) * at)
		}
	}
	expectEqual(t, quickSearch(t, corridorRegister(t, network), 49, 1), []string{"L4 to S49: 1012"})
}

func TestACorridorOfAHundredStations(t *testing.T) {
	expectEqual(t, quickSearch(t, corridorRegister(t, corridor(3, 100)), 99, 1), []string{"L0 to S99: 1924"})
}

var corridorPass = Pass{"Sato", "P", aprilFirst, aprilLast, []Leg{{Line: "L2", From: "S10", To: "S30"}}}

func TestACorridorWithAPass(t *testing.T) {
	register := corridorRegister(t, corridor(5, 50))
	must(register.PutPass(corridorPass))
	expectEqual(t, quickSearch(t, register, 49, 3),
		[]string{"L2 to S49: 780", "L0 to S1, L2 to S49: 780", "L0 to S10, L2 to S49: 780"})
}

func TestACorridorWithAPassAndTwoOperators(t *testing.T) {
	network := corridor(5, 50)
	network[3].Operator, network[4].Operator = "W", "W"
	register := corridorRegister(t, network)
	must(register.PutPass(corridorPass))
	expectEqual(t, quickSearch(t, register, 49, 1), []string{"L3 to S10, L2 to S28, L3 to S49: 776"})
}

func TestADetourWhoseBandIsTheCheapest(t *testing.T) {
	register := corridorRegister(t, append(corridor(5, 10), Line{"L5", "E", []Stop{{"S0", 0}, {"S9", 399_000}}}))
	table := corridorFares("E", 4, risingFare)
	table.Bands[len(table.Bands)-1].Yen = 200
	must(register.PutFares(table))
	expectEqual(t, quickSearch(t, register, 9, 2), []string{"L5 to S9: 200", "L0 to S9: 292"})
}

// The stations run from S99 down to S0, where only L0 stops, and then S100. So just five routes qualify,
// and a path that goes on past S1 has blocked its own way back.
func TestACorridorWithFewRoutesFromALocalStop(t *testing.T) {
	network := corridor(5, 101)
	for n := range network {
		for at := range network[n].Stops {
			network[n].Stops[at].Station = station(100 - (at+1)%101)
		}
		if n > 0 {
			network[n].Stops = slices.Delete(network[n].Stops, 99, 100)
		}
	}
	found := quickSearch(t, corridorRegister(t, network), 100, 20)
	expectEqual(t, found, []string{"L0 to S100: 148", "L0 to S1, L1 to S100: 196", "L0 to S1, L2 to S100: 196",
		"L0 to S1, L3 to S100: 196", "L0 to S1, L4 to S100: 196"})
}
