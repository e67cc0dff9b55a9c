package commuter

// #include "library.h"
import "C"

import "errors"

var (
	// ErrInvalid means that an argument had an impossible date, an unknown direction or text that
	// isn't UTF-8. Nothing was changed.
	ErrInvalid = errors.New("commuter: invalid argument")

	// ErrStopped means that the library ran out of memory or met a bug. If the call was one that
	// makes changes, the register is now closed and freed, and has to be built again.
	ErrStopped = errors.New("commuter: the library stopped")

	// ErrClosed means that the register has been closed.
	ErrClosed = errors.New("commuter: the register is closed")
)

// Refusal is the error for a call that breaks one of the register's rules. Nothing was changed.
type Refusal struct {
	Reason  Reason
	Message string
}

func (r *Refusal) Error() string { return "commuter: " + r.Message }

// Reason says which rule was broken. Its numbers may differ between versions, so don't store them.
type Reason int

const (
	DuplicateLine        Reason = C.commuter_Problem_duplicate_line
	TooFewStops          Reason = C.commuter_Problem_too_few_stops
	StopsOutOfOrder      Reason = C.commuter_Problem_stops_out_of_order
	RepeatedStation      Reason = C.commuter_Problem_repeated_station
	EmptyRoute           Reason = C.commuter_Problem_empty_route
	UnknownLine          Reason = C.commuter_Problem_unknown_line
	NotOnLine            Reason = C.commuter_Problem_not_on_line
	EmptyLeg             Reason = C.commuter_Problem_empty_leg
	DirectionNeeded      Reason = C.commuter_Problem_direction_needed
	WrongDirection       Reason = C.commuter_Problem_wrong_direction
	LegsDoNotJoin        Reason = C.commuter_Problem_legs_do_not_join
	NoBands              Reason = C.commuter_Problem_no_bands
	BandsOutOfOrder      Reason = C.commuter_Problem_bands_out_of_order
	UnknownFareTable     Reason = C.commuter_Problem_unknown_fare_table
	PassEndsBeforeStart  Reason = C.commuter_Problem_pass_ends_before_start
	TripReturnsTo        Reason = C.commuter_Problem_trip_returns_to
	NoFare               Reason = C.commuter_Problem_no_fare
	UnknownOperator      Reason = C.commuter_Problem_unknown_operator
	UnknownPass          Reason = C.commuter_Problem_unknown_pass
	UnknownClaim         Reason = C.commuter_Problem_unknown_claim
	ClaimNeedsFare       Reason = C.commuter_Problem_claim_needs_fare
	EmptyName            Reason = C.commuter_Problem_empty_name
	UnknownStation       Reason = C.commuter_Problem_unknown_station
	DestinationIsStart   Reason = C.commuter_Problem_destination_is_start
	LimitOutOfRange      Reason = C.commuter_Problem_limit_out_of_range
	AuditEndsBeforeStart Reason = C.commuter_Problem_audit_ends_before_start
)
