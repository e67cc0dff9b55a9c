package commuter

import "time"

// Date is a calendar day, with no time or zone.
type Date struct {
	Year  int
	Month time.Month
	Day   int
}

// Stop is a station on a line, and how far along the line it is.
type Stop struct {
	Station string
	Meters  uint32
}

// Line is one operator's line. Lines meet at stations that have the same name, and a line whose
// last stop is its first is a loop.
type Line struct {
	Name     string
	Operator string
	Stops    []Stop
}

// Direction is the way that a leg runs along its line.
type Direction int

const (
	Implied  Direction = iota // by the leg's stations, which isn't enough on a loop
	Forward                   // in the order of the line's stops
	Backward                  // against that order
)

// Leg is a part of a route that stays on one line.
type Leg struct {
	Line      string
	From, To  string
	Direction Direction
}

// Band is the fare for any distance up to and including UpToMeters that no earlier band reaches.
type Band struct {
	UpToMeters uint32
	Yen        uint32
}

// FareTable applies from its first day until the operator's next table starts.
type FareTable struct {
	Operator string
	FirstDay Date
	Bands    []Band
}

// Pass is a commuter pass. It's valid in both directions, from its first day through its last.
type Pass struct {
	Employee          string
	ID                string
	FirstDay, LastDay Date
	Route             []Leg
}

// Trip is a business trip. It may come back to a station, but only on another [Ride].
type Trip struct {
	Employee string
	Date     Date
	Route    []Leg
}

// Stretch is a stretch of track, and the fare in yen for a ticket from one end to the other.
type Stretch struct {
	From, To string
	Meters   int64
	Fare     int64
}

// Ride is an unbroken part of a trip with one operator. Its amount is the sum of the uncovered
// stretches' fares, rounded up to ¥10, or the whole ride's fare if that's less.
type Ride struct {
	Operator  string
	Whole     Stretch
	Uncovered []Stretch
	Amount    int64
}

// Statement has the amount to reimburse and the ordinary fare, in yen, as totals over the rides.
type Statement struct {
	Amount       int64
	OrdinaryFare int64
	Rides        []Ride
}

// Change is a claim whose amount, in yen, was changed by a pass or a fare.
type Change struct {
	Employee             string
	ClaimID              string
	OldAmount, NewAmount int64
}

// Search asks for an employee's cheapest routes between two stations on one date.
type Search struct {
	Employee     string
	Date         Date
	From, To     string
	MostLegs     int // from 1 to 4
	MostRoutes   int // from 1 to 20
	AvoidedLines []string
}

// Offer is a route that can be filed as it is, and the statement that it would get. Each of its legs
// has a direction.
type Offer struct {
	Route     []Leg
	Statement Statement
}

// Audit asks which of an employee's claims, from its first day through its last, had a cheaper route.
// MostLegs and AvoidedLines apply to the routes that are offered, and not to the claims.
type Audit struct {
	Employee          string
	FirstDay, LastDay Date
	MostLegs          int // from 1 to 4
	AvoidedLines      []string
}

// Finding is a claim, its present amount in yen, and the best route between its ends, which costs less.
type Finding struct {
	ClaimID string
	Amount  int64
	Cheaper Offer
}
