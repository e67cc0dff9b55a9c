// The railways that the tests share: a small sample, a city and a corridor.

package commuter

import (
	"fmt"
	"math/rand"
	"slices"
	"testing"
)

var (
	newYear = Date{2026, 1, 1}
	lines   = []Line{
		{"本線", "East", []Stop{{"青葉", 0}, {"琵琶", 2000}, {"千代", 5000}, {"醍醐", 9000}}},
		{"環状線", "Metro", []Stop{{"醍醐", 0}, {"日野", 1000}, {"伊勢", 3000}, {"醍醐", 10000}}},
	}
	eastFares  = FareTable{"East", newYear, []Band{{3000, 150}, {6000, 190}, {10000, 230}}}
	metroFares = FareTable{"Metro", newYear, []Band{{6000, 180}, {10000, 210}}}
	springPass = Pass{"aoi", "spring", Date{2026, 4, 1}, Date{2026, 6, 30}, mainLine("琵琶", "醍醐")}
	mayTrip    = Trip{"aoi", Date{2026, 5, 1}, mainLine("青葉", "醍醐")}
	auditOfMay = Audit{"aoi", Date{2026, 5, 1}, Date{2026, 5, 31}, 4, nil}
)

func mainLine(from, to string) []Leg { return []Leg{{Line: "本線", From: from, To: to}} }

func sampleRegister(t *testing.T) *Register {
	register := openRegister(t, lines)
	must(register.PutFares(eastFares))
	must(register.PutFares(metroFares))
	return register
}

// A city's 300 interchanges are on a grid. Each of its 100 lines also has 12 stations of its own.
const cityColumns, cityRows, cityLines, ownStations = 20, 15, 100, 12

type place struct{ column, row int }

func (p place) name() string { return fmt.Sprint("interchange ", p.column, "-", p.row) }

// cityCourses returns the interchanges of each line. There's a line along each row and each column,
// and the rest wander through up to `length` interchanges, often side by side.
func cityCourses(random *rand.Rand, length int) [][]place {
	courses := make([][]place, cityRows+cityColumns)
	for row := range cityRows {
		for column := range cityColumns {
			courses[row] = append(courses[row], place{column, row})
			courses[cityRows+column] = append(courses[cityRows+column], place{column, row})
		}
	}
	for len(courses) < cityLines {
		course := []place{{random.Intn(cityColumns), random.Intn(cityRows)}}
		for tries := 0; len(course) < length && tries < 1000; tries++ {
			last := course[len(course)-1]
			next := place{last.column + random.Intn(3) - 1, last.row + random.Intn(3) - 1}
			isInCity := 0 <= next.column && next.column < cityColumns && 0 <= next.row && next.row < cityRows
			if isInCity && !slices.Contains(course, next) {
				course = append(course, next)
			}
		}
		courses = append(courses, course)
	}
	return courses
}

type city struct {
	name      string
	length    int // the most interchanges on a line that wanders
	operators int
	yen       fareRule
}

func (c city) build(t *testing.T, random *rand.Rand) (*Register, []Line) {
	var network []Line
	for n, course := range cityCourses(random, c.length) {
		line := Line{Name: fmt.Sprint("line ", n), Operator: fmt.Sprint("operator ", n%c.operators)}
		for _, interchange := range course {
			line.Stops = append(line.Stops, Stop{Station: interchange.name()})
		}
		for own := range ownStations {
			stop := Stop{Station: fmt.Sprint("station ", n, "-", own)}
			line.Stops = slices.Insert(line.Stops, random.Intn(len(line.Stops)+1), stop)
		}
		for at := 1; at < len(line.Stops); at++ {
			line.Stops[at].Meters = line.Stops[at-1].Meters + uint32(500+100*random.Intn(11))
		}
		network = append(network, line)
	}

	register := openRegister(t, network)
	for operator := range c.operators {
		must(register.PutFares(FareTable{fmt.Sprint("operator ", operator), newYear, bandsEvery(4, 120, c.yen)}))
	}
	return register, network
}

var aprilFirst, aprilTenth, aprilLast = Date{2026, 4, 1}, Date{2026, 4, 10}, Date{2026, 4, 30}

func station(n int) string { return fmt.Sprint("S", n) }

// corridor returns lines of operator E that all stop at the same stations, 1,500 m apart.
func corridor(lineCount, stations int) []Line {
	network := make([]Line, lineCount)
	for n := range network {
		network[n] = Line{Name: fmt.Sprint("L", n), Operator: "E"}
		for at := range stations {
			network[n].Stops = append(network[n].Stops, Stop{station(at), uint32(1500 * at)})
		}
	}
	return network
}

// corridorFares has a band of the same width for every distance up to 400 km.
func corridorFares(operator string, widthKm uint32, yen fareRule) FareTable {
	return FareTable{operator, aprilFirst, bandsEvery(widthKm, 400, yen)}
}

func corridorRegister(t *testing.T, network []Line) *Register {
	register := openRegister(t, network)
	for _, line := range network {
		must(register.PutFares(corridorFares(line.Operator, 4, risingFare)))
	}
	return register
}
