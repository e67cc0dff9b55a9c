package commuter

import "testing"

// Few claims say which refusal a call gives, so here is each one, as the expense system sees it.
func TestEachRuleHasItsOwnReasonAndMessage(t *testing.T) {
	register := sampleRegister(t)
	must(register.PutClaim("c1", mayTrip))

	start := func(stops ...Stop) error { return errorOf(New([]Line{{"支線", "East", stops}})) }
	quote := func(route ...Leg) error { return errorOf(register.Quote(Trip{"aoi", newYear, route})) }
	putFares := func(operator string, bands ...Band) error {
		return errorOf(register.PutFares(FareTable{operator, newYear, bands}))
	}
	search := func(from, to string, legs, routes int, avoided ...string) error {
		return errorOf(register.Search(Search{"aoi", newYear, from, to, legs, routes, avoided}))
	}
	leg := func(line, from, to string) Leg { return Leg{line, from, to, Implied} }
	lastYear := Date{2025, 12, 31}

	for _, c := range []struct {
		err     error
		reason  Reason
		message string
	}{
		{errorOf(New([]Line{lines[0], lines[0]})), DuplicateLine, "two lines are named 本線"},
		{start(Stop{"青葉", 0}), TooFewStops, "line 支線 has too few stops"},
		{start(Stop{"青葉", 1}, Stop{"琵琶", 1}),
			StopsOutOfOrder, "on line 支線, 琵琶 is no further along than the stop before it"},
		{start(Stop{"青葉", 0}, Stop{"琵琶", 1}, Stop{"琵琶", 2}), RepeatedStation, "line 支線 stops at 琵琶 twice"},

		{quote(), EmptyRoute, "the route has no legs"},
		{quote(leg("支線", "青葉", "琵琶")), UnknownLine, "there is no line named 支線"},
		{quote(leg("本線", "日野", "青葉")), NotOnLine, "line 本線 doesn't stop at 日野"},
		{quote(leg("本線", "青葉", "日野")), NotOnLine, "line 本線 doesn't stop at 日野"},
		{quote(leg("本線", "青葉", "青葉")), EmptyLeg, "a leg starts and ends at 青葉"},
		{quote(leg("環状線", "日野", "伊勢")), DirectionNeeded, "line 環状線 is a loop, so a leg on it needs a direction"},
		{quote(Leg{"本線", "青葉", "琵琶", Backward}), WrongDirection, "a leg on line 本線 heads away from its destination"},
		{quote(leg("本線", "青葉", "琵琶"), leg("本線", "千代", "醍醐")),
			LegsDoNotJoin, "a leg ends at 琵琶, but the next one starts at 千代"},
		{quote(leg("本線", "青葉", "千代"), leg("本線", "千代", "青葉")),
			TripReturnsTo, "the trip returns to 琵琶, so make each way its own trip"},
		{errorOf(register.Quote(Trip{"aoi", lastYear, mayTrip.Route})),
			NoFare, "East has no fare for 9000 m on 2025-12-31"},

		{putFares("East"), NoBands, "the fare table has no bands"},
		{putFares("East", Band{9000, 230}, Band{3000, 150}),
			BandsOutOfOrder, "each band of a fare table has to reach further than the one before"},
		{putFares("West", eastFares.Bands...), UnknownOperator, "no line is run by West"},
		{putFares("East", Band{3000, 150}), ClaimNeedsFare, "claim c1 of employee aoi would have no fare"},
		{errorOf(register.RemoveFares("East", lastYear)),
			UnknownFareTable, "East has no fare table that starts on 2025-12-31"},

		{errorOf(register.PutPass(Pass{"aoi", "p1", newYear, lastYear, mayTrip.Route})),
			PassEndsBeforeStart, "the pass ends before it starts"},
		{errorOf(register.RemovePass("aoi", "p1")), UnknownPass, "employee aoi has no pass p1"},
		{register.RemoveClaim("aoi", "c2"), UnknownClaim, "employee aoi has no claim c2"},

		{search("青葉", "城東", 4, 20), UnknownStation, "no line stops at 城東"},
		{search("青葉", "青葉", 4, 20), DestinationIsStart, "the search starts and ends at 青葉"},
		{search("青葉", "琵琶", 4, 20, "本線", "支線"), UnknownLine, "there is no line named 支線"},
		{search("青葉", "琵琶", 5, 20), LimitOutOfRange, "the limit on legs is 5, but has to be from 1 to 4"},
		{search("青葉", "琵琶", 4, -1), LimitOutOfRange, "the limit on routes is -1, but has to be from 1 to 20"},
		{errorOf(register.Audit(Audit{"aoi", newYear, lastYear, 4, nil})),
			AuditEndsBeforeStart, "the audit ends on 2025-12-31, before it starts on 2026-01-01"},

		{errorOf(New([]Line{{"", "East", lines[0].Stops}})), EmptyName, "a line's name is empty"},
		{errorOf(New([]Line{{"支線", "", lines[0].Stops}})), EmptyName, "the operator of line 支線 is empty"},
		{start(Stop{"青葉", 0}, Stop{"", 1}), EmptyName, "on line 支線, a station's name is empty"},
		{errorOf(register.PutClaim("c2", Trip{"", newYear, mayTrip.Route})), EmptyName, "the employee is empty"},
		{errorOf(register.PutClaim("", mayTrip)), EmptyName, "the claim's id is empty"},
		{errorOf(register.PutPass(Pass{"aoi", "", newYear, newYear, mayTrip.Route})),
			EmptyName, "the pass's id is empty"},
	} {
		expectRefusal(t, c.err, c.reason, c.message)
	}
}
