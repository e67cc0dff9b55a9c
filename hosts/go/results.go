package commuter

// #include "library.h"
import "C"

import "unsafe"

// Each function here whose name begins with "take" copies a result into Go's memory, and frees it.

func takeRefusal(union unsafe.Pointer) error {
	problem := (*C.commuter_Problem)(union)
	defer C.commuter_drop_Problem(problem)

	var message C.commuter_Text
	err := attempt(func() status { return C.commuter_try_explain(nil, problem, &message) })
	if err != nil {
		// This mustn't wrap ErrStopped, which would tell the caller that the register is closed.
		return &Refusal{Reason(problem.kind), "the call was refused, but its message couldn't be made"}
	}
	defer C.commuter_drop_Text(&message)
	return &Refusal{Reason(problem.kind), copyText(message)}
}

func takeChanges(result *C.commuter_ChangeListOrProblem) ([]Change, error) {
	if result.kind != C.commuter_ChangeListOrProblem_ok {
		return nil, takeRefusal(unsafe.Pointer(&result.anon0))
	}
	changes := (*C.commuter_ChangeList)(unsafe.Pointer(&result.anon0))
	defer C.commuter_drop_ChangeList(changes)
	return copyList(changes.data, changes.size, copyChange), nil
}

func takeStatement(result *C.commuter_StatementOrProblem) (Statement, error) {
	if result.kind != C.commuter_StatementOrProblem_ok {
		return Statement{}, takeRefusal(unsafe.Pointer(&result.anon0))
	}
	statement := (*C.commuter_Statement)(unsafe.Pointer(&result.anon0))
	defer C.commuter_drop_Statement(statement)
	return Statement{
		Amount:       int64(statement.amount),
		OrdinaryFare: int64(statement.ordinary_fare),
		Rides:        copyList(statement.rides.data, statement.rides.size, copyRide),
	}, nil
}

func copyList[T, G any](data *T, size C.size_t, convert func(T) G) []G {
	if size == 0 {
		return nil
	}
	items := make([]G, size)
	for i, item := range unsafe.Slice(data, size) {
		items[i] = convert(item)
	}
	return items
}

func copyText(t C.commuter_Text) string {
	return string(unsafe.Slice((*byte)(unsafe.Pointer(t.data)), t.size))
}

func copyChange(c C.commuter_Change) Change {
	return Change{
		Employee:  copyText(c.employee),
		ClaimID:   copyText(c.claim_id),
		OldAmount: int64(c.old_amount),
		NewAmount: int64(c.new_amount),
	}
}

func copyRide(r C.commuter_RideStatement) Ride {
	return Ride{
		Operator:  copyText(r.operator_),
		Whole:     copyStretch(r.whole),
		Uncovered: copyList(r.uncovered.data, r.uncovered.size, copyStretch),
		Amount:    int64(r.amount),
	}
}

func copyStretch(s C.commuter_Stretch) Stretch {
	return Stretch{
		From:   copyText(s.from),
		To:     copyText(s.to),
		Meters: int64(s.meters),
		Fare:   int64(s.fare),
	}
}
