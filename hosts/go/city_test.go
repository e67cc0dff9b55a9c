//go:build !race

package commuter

import (
	"fmt"
	"math/rand"
	"testing"
	"time"
)

// Aoi has a pass for the middle of the city's middle row. Searches are for the most that's allowed.
func TestSearchesInACityAreQuickAndCanBeFiled(t *testing.T) {
	const searches = 20
	for _, c := range []city{
		{"2.9 lines at an interchange", 4, 8, risingFare},
		{"5 lines at an interchange", 14, 8, risingFare},
		{"5 lines, one operator", 14, 1, risingFare},
		{"5 lines, flat fares", 14, 1, flatFare},
		{"5 lines, falling fares", 14, 1, fallingFare},
		{"10 lines at an interchange", 37, 8, risingFare},
		{"10 lines, one operator", 37, 1, risingFare},
		{"10 lines, flat fares", 37, 1, flatFare},
	} {
		random := rand.New(rand.NewSource(1))
		register, network := c.build(t, random)
		commute := []Leg{{Line: "line 7", From: place{5, 7}.name(), To: place{14, 7}.name()}}
		must(register.PutPass(Pass{"aoi", "p", newYear, mayTrip.Date, commute}))

		var times searchTimes
		for n := range searches {
			from, to := network[random.Intn(cityLines)], network[random.Intn(cityLines)]
			search := Search{"aoi", mayTrip.Date, from.Stops[0].Station, to.Stops[1].Station, 4, 20, nil}
			if search.From == search.To {
				continue
			}
			for _, offer := range times.search(register, search) {
				trip := Trip{"aoi", search.Date, offer.Route}
				expectEqual(t, must(register.PutClaim(fmt.Sprint(n), trip)), offer.Statement)
			}
		}
		t.Logf("%s: %v", c.name, times)
		if times.average() > time.Second {
			t.Errorf("%s: a search should take well under a second", c.name)
		}
	}
}

// Each claim takes a search's last route, so it's listed unless that costs as little as the first.
func TestAnAuditOfManyClaimsInACity(t *testing.T) {
	const claims = 500
	random := rand.New(rand.NewSource(1))
	register, network := city{length: 14, operators: 8, yen: risingFare}.build(t, random)

	var expected []Finding
	for n := range claims {
		from, to := network[random.Intn(cityLines)].Stops[0], network[random.Intn(cityLines)].Stops[1]
		if from.Station == to.Station {
			continue
		}
		offers := must(register.Search(Search{"aoi", mayTrip.Date, from.Station, to.Station, 4, 5, nil}))
		id, last := fmt.Sprintf("%03d", n), offers[len(offers)-1]
		amount := must(register.PutClaim(id, Trip{"aoi", mayTrip.Date, last.Route})).Amount
		if offers[0].Statement.Amount < amount {
			expected = append(expected, Finding{id, amount, offers[0]})
		}
	}

	what := fmt.Sprintf("auditing %d claims, of which %d had a cheaper route", claims, len(expected))
	logTime(t, what, func() { expectEqual(t, must(register.Audit(auditOfMay)), expected) })
}
