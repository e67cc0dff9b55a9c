package commuter

// #include "library.h"
import "C"

import "unsafe"

// Each function here whose name begins with "take" copies a result into Go's memory, and frees it from
// the heap that made it. Freeing allocates nothing, so it can't stop.

func takeRefusal(h *heap, union unsafe.Pointer) error {
	problem := (*C.commuter_Problem)(union)
	defer C.commuter_try_drop_Problem(h, problem)

	message, err := attemptApart(takeText, func(h *heap, result *C.commuter_Text) status {
		return C.commuter_try_explain(h, problem, result)
	})
	if err != nil {
		// This mustn't wrap ErrStopped, which would tell the caller that the register is closed.
		message = "the call was refused, but its message couldn't be made"
	}
	return &Refusal{Reason(problem.kind), message}
}

func takeText(h *heap, text *C.commuter_Text) (string, error) {
	defer C.commuter_try_drop_Text(h, text)
	return copyText(*text), nil
}

func takeNothing(h *heap, result *C.commuter_NothingOrProblem) (struct{}, error) {
	if result.kind != C.commuter_NothingOrProblem_ok {
		return struct{}{}, takeRefusal(h, unsafe.Pointer(&result.anon0))
	}
	return struct{}{}, nil
}

func takeChanges(h *heap, result *C.commuter_ChangeListOrProblem) ([]Change, error) {
	if result.kind != C.commuter_ChangeListOrProblem_ok {
		return nil, takeRefusal(h, unsafe.Pointer(&result.anon0))
	}
	changes := (*C.commuter_ChangeList)(unsafe.Pointer(&result.anon0))
	defer C.commuter_try_drop_ChangeList(h, changes)
	return copyList(changes.data, changes.size, copyChange), nil
}

func takeStatement(h *heap, result *C.commuter_StatementOrProblem) (Statement, error) {
	if result.kind != C.commuter_StatementOrProblem_ok {
		return Statement{}, takeRefusal(h, unsafe.Pointer(&result.anon0))
	}
	statement := (*C.commuter_Statement)(unsafe.Pointer(&result.anon0))
	defer C.commuter_try_drop_Statement(h, statement)
	return copyStatement(*statement), nil
}

func takeOffers(h *heap, result *C.commuter_OfferListOrProblem) ([]Offer, error) {
	if result.kind != C.commuter_OfferListOrProblem_ok {
		return nil, takeRefusal(h, unsafe.Pointer(&result.anon0))
	}
	offers := (*C.commuter_OfferList)(unsafe.Pointer(&result.anon0))
	defer C.commuter_try_drop_OfferList(h, offers)
	return copyList(offers.data, offers.size, copyOffer), nil
}

func takeFindings(h *heap, result *C.commuter_FindingListOrProblem) ([]Finding, error) {
	if result.kind != C.commuter_FindingListOrProblem_ok {
		return nil, takeRefusal(h, unsafe.Pointer(&result.anon0))
	}
	findings := (*C.commuter_FindingList)(unsafe.Pointer(&result.anon0))
	defer C.commuter_try_drop_FindingList(h, findings)
	return copyList(findings.data, findings.size, copyFinding), nil
}

func copyList[T, G any](data *T, size C.size_t, convert func(T) G) []G {
	if size == 0 {
		return nil
	}
	items := make([]G, size)
	for i, item := range unsafe.Slice(data, size) {
		items[i] = convert(item)
	}
	return items
}

func copyText(t C.commuter_Text) string {
	return string(unsafe.Slice((*byte)(unsafe.Pointer(t.data)), t.size))
}

func copyChange(c C.commuter_Change) Change {
	return Change{
		Employee:  copyText(c.employee),
		ClaimID:   copyText(c.claim_id),
		OldAmount: int64(c.old_amount),
		NewAmount: int64(c.new_amount),
	}
}

func copyFinding(f C.commuter_Finding) Finding {
	return Finding{ClaimID: copyText(f.claim_id), Amount: int64(f.amount), Cheaper: copyOffer(f.cheaper)}
}

func copyOffer(o C.commuter_Offer) Offer {
	return Offer{Route: copyList(o.route.data, o.route.size, copyLeg), Statement: copyStatement(o.statement)}
}

func copyLeg(l C.commuter_Leg) Leg {
	return Leg{
		Line:      copyText(l.line),
		From:      copyText(l.from),
		To:        copyText(l.to),
		Direction: copyDirection(l.direction),
	}
}

func copyDirection(d C.commuter_DirectionOrNone) Direction {
	switch {
	case !bool(d.is_some):
		return Implied
	case d.value == C.commuter_Direction_forward:
		return Forward
	default:
		return Backward
	}
}

func copyStatement(s C.commuter_Statement) Statement {
	return Statement{
		Amount:       int64(s.amount),
		OrdinaryFare: int64(s.ordinary_fare),
		Rides:        copyList(s.rides.data, s.rides.size, copyRide),
	}
}

func copyRide(r C.commuter_RideStatement) Ride {
	return Ride{
		Operator:  copyText(r.operator_),
		Whole:     copyStretch(r.whole),
		Uncovered: copyList(r.uncovered.data, r.uncovered.size, copyStretch),
		Amount:    int64(r.amount),
	}
}

func copyStretch(s C.commuter_Stretch) Stretch {
	return Stretch{
		From:   copyText(s.from),
		To:     copyText(s.to),
		Meters: int64(s.meters),
		Fare:   int64(s.fare),
	}
}
