package commuter

import (
	"math"
	"testing"
)

func TestAStatementArrivesWhole(t *testing.T) {
	register := sampleRegister(t)
	must(register.PutPass(springPass))

	trip := mayTrip
	trip.Route = append(mainLine("青葉", "醍醐"), Leg{"環状線", "醍醐", "伊勢", Backward})
	ring := Stretch{"醍醐", "伊勢", 7000, 210}
	expectEqual(t, must(register.Quote(trip)), Statement{360, 440, []Ride{
		{"East", Stretch{"青葉", "醍醐", 9000, 230}, []Stretch{{"青葉", "琵琶", 2000, 150}}, 150},
		{"Metro", ring, []Stretch{ring}, 210},
	}})

	trip.Route[1].Direction = Forward
	expectEqual(t, must(register.Quote(trip)).Amount, 330)
	trip.Route = springPass.Route
	expectEqual(t, must(register.Quote(trip)),
		Statement{0, 230, []Ride{{"East", Stretch{"琵琶", "醍醐", 7000, 230}, nil, 0}}})
}

func TestEmptyValuesCrossSafely(t *testing.T) {
	register := sampleRegister(t)
	must(New(nil)).Close()
	expectRefusal(t, errorOf(New([]Line{{}})), EmptyName, "a line's name is empty")
	expectRefusal(t, errorOf(New([]Line{{"支線", "East", nil}})), TooFewStops, "line 支線 has too few stops")
	expectRefusal(t, errorOf(register.Quote(Trip{Date: newYear})), EmptyName, "the employee is empty")
	expectRefusal(t, errorOf(register.Quote(Trip{"aoi", newYear, nil})), EmptyRoute, "the route has no legs")
	expectRefusal(t, errorOf(register.PutFares(FareTable{"East", newYear, nil})),
		NoBands, "the fare table has no bands")
}

func TestAnInvalidArgumentLeavesTheRegisterOpen(t *testing.T) {
	register := sampleRegister(t)
	for _, date := range []Date{{}, {2026, 2, 29}, {2026, 13, 1}, {10000, 1, 1}, {-1, 1, 1}, {math.MaxInt, 1, 1}} {
		expectError(t, errorOf(register.PutFares(FareTable{"East", date, eastFares.Bands})), ErrInvalid)
	}
	for _, route := range [][]Leg{mainLine("青葉", "\xff"), {{"本線", "青葉", "醍醐", 3}}} {
		expectError(t, errorOf(register.PutPass(Pass{"aoi", "p", newYear, newYear, route})), ErrInvalid)
	}
	expectError(t, errorOf(New([]Line{{Name: "\xff"}})), ErrInvalid)
	expectEqual(t, must(register.Quote(Trip{"aoi", Date{2028, 2, 29}, mayTrip.Route})).Amount, 230)
}

func TestAnInvalidArgumentComesBeforeAnEmptyName(t *testing.T) {
	register := sampleRegister(t)
	expectError(t, errorOf(New([]Line{{Operator: "\xff"}})), ErrInvalid)
	expectError(t, errorOf(register.PutPass(Pass{})), ErrInvalid)
	expectError(t, errorOf(register.PutClaim("", Trip{})), ErrInvalid)
	expectError(t, errorOf(register.Quote(Trip{})), ErrInvalid)
	expectError(t, errorOf(register.Search(Search{})), ErrInvalid)
	expectError(t, errorOf(register.Search(Search{Date: newYear, AvoidedLines: []string{"\xff"}})), ErrInvalid)
	expectError(t, errorOf(register.Audit(Audit{FirstDay: newYear})), ErrInvalid)
}

func TestTheLargestFaresAndDistancesAddUpExactly(t *testing.T) {
	const most = math.MaxUint32
	register := openRegister(t, []Line{
		{"a", "A", []Stop{{"x", 0}, {"y", most}}},
		{"b", "B", []Stop{{"y", 0}, {"z", most}}},
	})
	must(register.PutFares(FareTable{"A", newYear, []Band{{most, most}}}))
	must(register.PutFares(FareTable{"B", newYear, []Band{{most, most}}}))
	trip := Trip{"aoi", Date{9999, 12, 31}, []Leg{{"a", "x", "y", Implied}, {"b", "y", "z", Implied}}}
	expectEqual(t, must(register.Quote(trip)).Amount, 2*most)
}

func TestAClosedRegisterRefusesCalls(t *testing.T) {
	register := sampleRegister(t)
	register.Close()
	expectError(t, errorOf(register.Quote(mayTrip)), ErrClosed)
	expectError(t, errorOf(register.PutPass(springPass)), ErrClosed)
}
