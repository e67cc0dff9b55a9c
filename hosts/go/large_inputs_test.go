//go:build !race

package commuter

import (
	"fmt"
	"slices"
	"testing"
	"time"
)

// A large company's year, on 100 lines of 30 stops. Line n ends where line n+1 starts, and
// neighboring lines have different operators. Every section is 1 km long, at 10 yen a kilometer.
func TestALargeCompany(t *testing.T) {
	const lineCount, sections, operators = 100, 29, 10
	const employees, claimsEach = 10_000, 50
	name := func(kind string, n int) string { return fmt.Sprint(kind, n) }
	leg := func(line, from, to int) Leg {
		first := line * sections
		return Leg{Line: name("line", line), From: name("station", first+from), To: name("station", first+to)}
	}
	fares := func(operator int, firstDay Date, yenPerKm uint32) FareTable {
		bands := bandsEvery(1, sections, func(km uint32) uint32 { return km * yenPerKm })
		return FareTable{name("operator", operator), firstDay, bands}
	}

	network := make([]Line, lineCount)
	for n := range network {
		network[n] = Line{Name: name("line", n), Operator: name("operator", n%operators)}
		for km := range sections + 1 {
			network[n].Stops = append(network[n].Stops, Stop{name("station", n*sections+km), uint32(km * 1000)})
		}
	}
	register := openRegister(t, network)
	for operator := range operators {
		must(register.PutFares(fares(operator, newYear, 10)))
	}

	// Each trip has 10 km on the employee's home line, and 5 km on the next.
	homeLine := func(employee int) int { return employee % (lineCount / 2) }
	logTime(t, "filing every claim", func() {
		for employee := range employees {
			route := []Leg{leg(homeLine(employee), 19, 29), leg(homeLine(employee)+1, 0, 5)}
			for n := range claimsEach {
				trip := Trip{name("employee", employee), Date{2026, time.Month(1 + n%10), 1 + n/10}, route}
				expectEqual(t, must(register.PutClaim(name("claim", n), trip)).Amount, 150)
			}
		}
	})

	logTime(t, "a half-year pass for everyone", func() {
		for employee := range employees {
			route := []Leg{leg(homeLine(employee), 21, 25)}
			pass := Pass{name("employee", employee), "p", newYear, Date{2026, 6, 30}, route}
			changes := must(register.PutPass(pass))
			expectEqual(t, len(changes), claimsEach*6/10)
			expectEqual(t, changes[0], Change{pass.Employee, "claim0", 150, 110})
		}
	})

	logTime(t, "one operator's fare revision", func() {
		changes := must(register.PutFares(fares(0, Date{2026, 4, 1}, 11)))
		expectEqual(t, len(changes), employees*2/operators*claimsEach*7/10)
	})
}

// Rides may share track, so the size of the network doesn't limit the length of a trip.
func TestALongTripOnASmallNetwork(t *testing.T) {
	const laps = 100_000
	subway := Line{"地下鉄", "Metro", []Stop{{"醍醐", 0}, {"青葉", 5000}}}
	register := openRegister(t, []Line{lines[0], subway})
	must(register.PutFares(eastFares))
	must(register.PutFares(metroFares))

	lap := append(mainLine("青葉", "醍醐"), Leg{"地下鉄", "醍醐", "青葉", Implied})
	filed := must(register.PutClaim("c1", Trip{"aoi", mayTrip.Date, slices.Repeat(lap, laps)}))
	expectEqual(t, len(filed.Rides), 2*laps)
	expectEqual(t, must(register.PutPass(springPass)),
		[]Change{{"aoi", "c1", (230 + 180) * laps, (150 + 180) * laps}})
}

// A search keeps its path in a list, so a long one can't overflow the stack.
func TestARouteWithVeryManyStops(t *testing.T) {
	const stops = 200_000
	line := Line{Name: "long", Operator: "East"}
	for n := range stops {
		line.Stops = append(line.Stops, Stop{fmt.Sprint(n), uint32(n)})
	}
	register := openRegister(t, []Line{line})
	must(register.PutFares(FareTable{"East", newYear, []Band{{stops, 900}}}))

	last := fmt.Sprint(stops - 1)
	offers := must(register.Search(Search{"aoi", newYear, last, "0", 4, 20, nil}))
	route := []Leg{{"long", last, "0", Backward}}
	expectEqual(t, offers, []Offer{{route, must(register.Quote(Trip{"aoi", newYear, route}))}})
}
