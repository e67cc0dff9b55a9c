// Command demo plays the part of an expense system. It files three claims, searches for routes, audits
// the claims, and then settles the differences when a pass is handed back early and a fare goes up.
package main

import (
	"fmt"
	"log"
	"strings"
	"time"

	"commuter"
)

var network = []commuter.Line{
	{Name: "Main", Operator: "East Rail", Stops: []commuter.Stop{
		{Station: "Aoba", Meters: 0},
		{Station: "Biwa", Meters: 2000},
		{Station: "Chiyo", Meters: 5000},
		{Station: "Daigo", Meters: 9000},
		{Station: "Ebisu", Meters: 14000},
	}},
	{Name: "Subway", Operator: "Metro", Stops: []commuter.Stop{
		{Station: "Biwa", Meters: 0},
		{Station: "Fuji", Meters: 2000},
		{Station: "Daigo", Meters: 4000},
	}},
}

func main() {
	register := must(commuter.New(network))
	defer register.Close()

	must(register.PutFares(commuter.FareTable{
		Operator: "East Rail",
		FirstDay: day(time.January, 1),
		Bands:    []commuter.Band{{UpToMeters: 6000, Yen: 190}, {UpToMeters: 15000, Yen: 320}},
	}))
	must(register.PutFares(metroFares(day(time.January, 1), 180)))

	pass := commuter.Pass{
		Employee: "Sato",
		ID:       "spring",
		FirstDay: day(time.April, 1),
		LastDay:  day(time.June, 30),
		Route:    []commuter.Leg{{Line: "Main", From: "Aoba", To: "Daigo"}},
	}
	must(register.PutPass(pass))

	fmt.Println("Sato has a pass for the Main line from Aoba to Daigo.")
	file(register, "C-1", day(time.May, 11), commuter.Leg{Line: "Main", From: "Biwa", To: "Ebisu"})
	file(register, "C-2", day(time.June, 8), commuter.Leg{Line: "Main", From: "Daigo", To: "Biwa"})
	file(register, "C-3", day(time.June, 9), commuter.Leg{Line: "Subway", From: "Daigo", To: "Biwa"})

	fmt.Println("Sato asks how to get from Aoba to Fuji.")
	for _, offer := range must(register.Search(commuter.Search{
		Employee: "Sato", Date: day(time.June, 10), From: "Aoba", To: "Fuji", MostLegs: 4, MostRoutes: 5,
	})) {
		fmt.Printf("  %s\n", describe(offer))
	}

	fmt.Println("The clerk audits Sato's claims for May and June.")
	for _, finding := range must(register.Audit(commuter.Audit{
		Employee: "Sato", FirstDay: day(time.May, 1), LastDay: day(time.June, 30), MostLegs: 4,
	})) {
		fmt.Printf("  %s: ¥%d, against %s\n", finding.ClaimID, finding.Amount, describe(finding.Cheaper))
	}

	fmt.Println("The pass turns out to have been handed back on May 31.")
	pass.LastDay = day(time.May, 31)
	settle(must(register.PutPass(pass)))

	fmt.Println("Metro turns out to have raised its fare on June 1.")
	settle(must(register.PutFares(metroFares(day(time.June, 1), 200))))
}

func file(register *commuter.Register, id string, date commuter.Date, route ...commuter.Leg) {
	statement := must(register.PutClaim(id, commuter.Trip{Employee: "Sato", Date: date, Route: route}))
	fmt.Printf("  %s: pay ¥%d of ¥%d\n", id, statement.Amount, statement.OrdinaryFare)
	for _, ride := range statement.Rides {
		for _, stretch := range ride.Uncovered {
			fmt.Printf("    %s to %s on %s isn't covered\n", stretch.From, stretch.To, ride.Operator)
		}
	}
}

func describe(offer commuter.Offer) string {
	var legs []string
	for _, leg := range offer.Route {
		legs = append(legs, fmt.Sprintf("%s from %s to %s", leg.Line, leg.From, leg.To))
	}
	return fmt.Sprintf("¥%d by %s", offer.Statement.Amount, strings.Join(legs, ", then "))
}

func settle(changes []commuter.Change) {
	for _, c := range changes {
		fmt.Printf("  %s (%s): was ¥%d, now ¥%d\n", c.ClaimID, c.Employee, c.OldAmount, c.NewAmount)
	}
}

func metroFares(firstDay commuter.Date, yen uint32) commuter.FareTable {
	bands := []commuter.Band{{UpToMeters: 6000, Yen: yen}}
	return commuter.FareTable{Operator: "Metro", FirstDay: firstDay, Bands: bands}
}

func day(month time.Month, day int) commuter.Date {
	return commuter.Date{Year: 2026, Month: month, Day: day}
}

// must ends the demo at an error. A real system would show a *commuter.Refusal on the form.
func must[T any](value T, err error) T {
	if err != nil {
		log.Fatal(err)
	}
	return value
}
