//go:build !race

package commuter

import (
	"fmt"
	"math/rand"
	"slices"
	"testing"
	"time"
)

// A city's 300 interchanges are on a grid. Each of its 100 lines also has 12 stations of its own.
const cityColumns, cityRows, cityLines, ownStations = 20, 15, 100, 12

type place struct{ column, row int }

func (p place) name() string { return fmt.Sprint("interchange ", p.column, "-", p.row) }

// cityCourses returns the interchanges of each line. There's a line along each row and each column,
// and the rest wander through up to `length` interchanges, often side by side.
func cityCourses(random *rand.Rand, length int) [][]place {
	courses := make([][]place, cityRows+cityColumns)
	for row := range cityRows {
		for column := range cityColumns {
			courses[row] = append(courses[row], place{column, row})
			courses[cityRows+column] = append(courses[cityRows+column], place{column, row})
		}
	}
	for len(courses) < cityLines {
		course := []place{{random.Intn(cityColumns), random.Intn(cityRows)}}
		for tries := 0; len(course) < length && tries < 1000; tries++ {
			last := course[len(course)-1]
			next := place{last.column + random.Intn(3) - 1, last.row + random.Intn(3) - 1}
			isInCity := 0 <= next.column && next.column < cityColumns && 0 <= next.row && next.row < cityRows
			if isInCity && !slices.Contains(course, next) {
				course = append(course, next)
			}
		}
		courses = append(courses, course)
	}
	return courses
}

type city struct {
	name      string
	length    int // the most interchanges on a line that wanders
	operators int
	yen       func(km uint32) uint32
}

func (c city) build(t *testing.T, random *rand.Rand) (*Register, []Line) {
	var network []Line
	for n, course := range cityCourses(random, c.length) {
		line := Line{Name: fmt.Sprint("line ", n), Operator: fmt.Sprint("operator ", n%c.operators)}
		for _, interchange := range course {
			line.Stops = append(line.Stops, Stop{Station: interchange.name()})
		}
		for own := range ownStations {
			stop := Stop{Station: fmt.Sprint("station ", n, "-", own)}
			line.Stops = slices.Insert(line.Stops, random.Intn(len(line.Stops)+1), stop)
		}
		for at := 1; at < len(line.Stops); at++ {
			line.Stops[at].Meters = line.Stops[at-1].Meters + uint32(500+100*random.Intn(11))
		}
		network = append(network, line)
	}

	register := must(New(network))
	t.Cleanup(register.Close)
	for operator := range c.operators {
		table := FareTable{Operator: fmt.Sprint("operator ", operator), FirstDay: newYear}
		for km := uint32(4); km <= 120; km += 4 {
			table.Bands = append(table.Bands, Band{km * 1000, c.yen(km)})
		}
		must(register.PutFares(table))
	}
	return register, network
}

func risingFare(km uint32) uint32  { return 100 + 12*km }
func flatFare(uint32) uint32       { return 200 }
func fallingFare(km uint32) uint32 { return 1600 - 12*km }

// Aoi has a pass for the middle of the city's middle row. Searches are for the most that's allowed.
func TestALargeCity(t *testing.T) {
	const searches = 20
	for _, c := range []city{
		{"2.9 lines at an interchange", 4, 8, risingFare},
		{"5 lines at an interchange", 14, 8, risingFare},
		{"5 lines, one operator", 14, 1, risingFare},
		{"5 lines, flat fares", 14, 1, flatFare},
		{"5 lines, falling fares", 14, 1, fallingFare},
		{"10 lines at an interchange", 37, 8, risingFare},
		{"10 lines, one operator", 37, 1, risingFare},
		{"10 lines, flat fares", 37, 1, flatFare},
	} {
		random := rand.New(rand.NewSource(1))
		register, network := c.build(t, random)
		commute := []Leg{{Line: "line 7", From: place{5, 7}.name(), To: place{14, 7}.name()}}
		must(register.PutPass(Pass{"aoi", "p", newYear, mayTrip.Date, commute}))

		var total, slowest time.Duration
		for n := range searches {
			from, to := network[random.Intn(cityLines)], network[random.Intn(cityLines)]
			search := Search{"aoi", mayTrip.Date, from.Stops[0].Station, to.Stops[1].Station, 4, 20, nil}
			if search.From == search.To {
				continue
			}
			start := time.Now()
			offers := must(register.Search(search))
			took := time.Since(start)
			total, slowest = total+took, max(slowest, took)

			for _, offer := range offers {
				trip := Trip{"aoi", search.Date, offer.Route}
				expectEqual(t, must(register.PutClaim(fmt.Sprint(n), trip)), offer.Statement)
			}
		}
		t.Logf("%s: a search takes %v, and at most %v", c.name, total/searches, slowest)
		if total/searches > time.Second {
			t.Errorf("%s: a search should take well under a second", c.name)
		}
	}
}

// Each claim takes a search's last route, so it's listed unless that costs as little as the first.
func TestALargeAudit(t *testing.T) {
	const claims = 500
	random := rand.New(rand.NewSource(1))
	register, network := city{length: 14, operators: 8, yen: risingFare}.build(t, random)

	var expected []Finding
	for n := range claims {
		from, to := network[random.Intn(cityLines)].Stops[0], network[random.Intn(cityLines)].Stops[1]
		if from.Station == to.Station {
			continue
		}
		offers := must(register.Search(Search{"aoi", mayTrip.Date, from.Station, to.Station, 4, 5, nil}))
		id, last := fmt.Sprintf("%03d", n), offers[len(offers)-1]
		amount := must(register.PutClaim(id, Trip{"aoi", mayTrip.Date, last.Route})).Amount
		if offers[0].Statement.Amount < amount {
			expected = append(expected, Finding{id, amount, offers[0]})
		}
	}

	start := time.Now()
	expectEqual(t, must(register.Audit(auditOfMay)), expected)
	t.Logf("auditing %d claims, of which %d had a cheaper route: %v", claims, len(expected), time.Since(start))
}
