//go:build !race

package commuter

import (
	"fmt"
	"math/rand"
	"testing"
	"time"
)

func drawFrom[T any](random *rand.Rand, choices ...T) T { return choices[random.Intn(len(choices))] }

// drawLines returns three to five lines along the same stations. They may be of several operators and
// of different lengths, and may skip stations or each serve only a part of the corridor.
func drawLines(random *rand.Rand, stations int) []Line {
	network := make([]Line, 3+random.Intn(3))
	operators, shape := drawFrom(random, 1, 2, 2, 3, 5), drawFrom(random, "local", "express", "staggered")
	gap := drawFrom(random,
		func(int) int { return 1500 },
		func(line int) int { return 1504 - line },
		func(int) int { return 1300 + random.Intn(400) })

	for n := range network {
		first, last, every := 0, stations-1, 1
		if shape == "express" && n > 0 {
			every = 1 + random.Intn(4)
		}
		if parts := min(len(network), 4); shape == "staggered" {
			first = max(first, n%parts*stations/parts-stations/5)
			last = min(last, (n%parts+1)*stations/parts+stations/5)
		}

		network[n] = Line{Name: fmt.Sprint("L", n), Operator: fmt.Sprint("operator ", n%operators)}
		for at, meters := first, 0; at <= last; at, meters = at+1, meters+gap(n) {
			if at%every == 0 || at == last {
				network[n].Stops = append(network[n].Stops, Stop{station(at), uint32(meters)})
			}
		}
	}
	return network
}

// drawCorridor adds fares that never fall with distance, and up to three passes for Sato.
func drawCorridor(random *rand.Rand, stations int) *Register {
	network := drawLines(random, stations)
	register := must(New(network))

	width := drawFrom[uint32](random, 1, 4, 10)
	for _, line := range network {
		yen := drawFrom(random, risingFare, risingFare, flatFare,
			func(km uint32) uint32 { return 130 + 17*min(km, 20) + 3*km },
			func(km uint32) uint32 { return 50 + 8*km + km*km/10 })
		must(register.PutFares(corridorFares(line.Operator, width, yen)))
	}
	for id := range random.Intn(4) {
		line := drawFrom(random, network...)
		stops := random.Perm(len(line.Stops))
		must(register.PutPass(Pass{"Sato", fmt.Sprint(id), aprilFirst, aprilLast, legBetween(line, stops[0], stops[1])}))
	}
	return register
}

// Each corridor is searched from end to end, between two drawn stations, and to the next station.
func TestSearchesAlongDrawnCorridorsAreQuick(t *testing.T) {
	for _, stations := range []int{50, 100} {
		const corridors = 100
		var times searchTimes
		for seed := range corridors {
			random := rand.New(rand.NewSource(int64(seed)))
			register := drawCorridor(random, stations)
			drawn, near := random.Perm(stations), random.Intn(stations-1)
			for _, ends := range [][2]int{{0, stations - 1}, {drawn[0], drawn[1]}, {near + 1, near}} {
				search := Search{"Sato", aprilTenth, station(ends[0]), station(ends[1]), 4, drawFrom(random, 1, 20), nil}
				offers := times.search(register, search)
				if len(offers) == 0 || times.slowest > time.Second {
					t.Fatalf("%d stations, seed %d: %v found %d routes, and %v", stations, seed, search, len(offers), times)
				}
			}
			register.Close()
		}
		t.Logf("%d stations: %v", stations, times)
	}
}
