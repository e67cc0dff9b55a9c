// Package commuter deducts the stretches that employees' rail passes cover from their business
// trips, and finds the claims that a changed pass or fare affects.
package commuter

// #cgo LDFLAGS: ${SRCDIR}/lib/libcommuter.a
// #include "library.h"
import "C"

import (
	"embed"
	"sync"
	"unsafe"
)

// Go's build cache and "go mod vendor" both ignore the files in lib unless they're embedded. The linker
// leaves this unused copy out of the program.
//
//go:embed lib
var _ embed.FS

// Register holds a rail network, with its fares and the employees' passes and claims, in memory.
// Any number of goroutines may use it at once.
//
// Each method that changes a pass or a fare returns the claims whose amounts it changed, in order
// of employee and claim ID.
type Register struct {
	mutex  sync.RWMutex
	handle *C.commuter_Register // nil once the register is closed
	heap   *heap                // holds the register's contents
}

// New starts a register that has no fares, passes or claims. Close it to free its memory.
func New(lines []Line) (*Register, error) {
	var args arguments
	defer args.release()
	var lent C.commuter_LineSlice
	lent.data, lent.size = lend(&args, lines, args.line)
	if args.err != nil {
		return nil, args.err
	}

	h, err := newHeap()
	if err != nil {
		return nil, err
	}
	result, err := attempt(h, func(h *heap, result *C.commuter_RegisterOrProblem) status {
		return C.commuter_try_Register_new(h, lent, result)
	})
	if err == nil && result.kind != C.commuter_RegisterOrProblem_ok {
		err = takeRefusal(h, unsafe.Pointer(&result.anon0))
	}
	if err != nil {
		freeHeap(h)
		return nil, err
	}
	return &Register{handle: (*C.commuter_Register)(unsafe.Pointer(&result.anon0)), heap: h}, nil
}

// Close frees the register. Closing it again does nothing.
func (r *Register) Close() {
	r.mutex.Lock()
	defer r.mutex.Unlock()
	if r.handle != nil {
		r.free()
	}
}

func (r *Register) free() {
	freeHeap(r.heap)
	r.handle, r.heap = nil, nil
}

// PutFares adds a fare table, or replaces the one that has the same operator and first day.
func (r *Register) PutFares(table FareTable) ([]Change, error) {
	var args arguments
	lent := args.fareTable(table)
	return edit(r, &args, takeChanges, func(h *heap, result *C.commuter_ChangeListOrProblem) status {
		return C.commuter_try_Register_put_fares(h, r.handle, &lent, result)
	})
}

// RemoveFares removes a fare table, so that the one before it applies for longer.
func (r *Register) RemoveFares(operator string, firstDay Date) ([]Change, error) {
	var args arguments
	lentOperator, lentDay := args.str(operator), args.date(firstDay)
	return edit(r, &args, takeChanges, func(h *heap, result *C.commuter_ChangeListOrProblem) status {
		return C.commuter_try_Register_remove_fares(h, r.handle, lentOperator, &lentDay, result)
	})
}

// PutPass adds a pass, or replaces the employee's pass that has the same ID. So a renewal needs a
// new ID, or the trips that the old period covered become payable.
func (r *Register) PutPass(pass Pass) ([]Change, error) {
	var args arguments
	lent := args.pass(pass)
	return edit(r, &args, takeChanges, func(h *heap, result *C.commuter_ChangeListOrProblem) status {
		return C.commuter_try_Register_put_pass(h, r.handle, &lent, result)
	})
}

// RemovePass removes a pass as if it had never been held. To end one early, put it again with an
// earlier last day.
func (r *Register) RemovePass(employee, id string) ([]Change, error) {
	var args arguments
	lentEmployee, lentID := args.str(employee), args.str(id)
	return edit(r, &args, takeChanges, func(h *heap, result *C.commuter_ChangeListOrProblem) status {
		return C.commuter_try_Register_remove_pass(h, r.handle, lentEmployee, lentID, result)
	})
}

// Quote returns what would be paid for a trip, without filing a claim.
func (r *Register) Quote(trip Trip) (Statement, error) {
	var args arguments
	lent := args.trip(trip)
	return read(r, &args, takeStatement, func(h *heap, result *C.commuter_StatementOrProblem) status {
		return C.commuter_try_Register_quote(h, r.handle, &lent, result)
	})
}

// PutClaim files a claim for a trip, or replaces the employee's claim that has the same ID.
func (r *Register) PutClaim(id string, trip Trip) (Statement, error) {
	var args arguments
	lentID, lentTrip := args.str(id), args.trip(trip)
	return edit(r, &args, takeStatement, func(h *heap, result *C.commuter_StatementOrProblem) status {
		return C.commuter_try_Register_put_claim(h, r.handle, lentID, &lentTrip, result)
	})
}

// RemoveClaim withdraws a claim, so that later changes no longer report it.
func (r *Register) RemoveClaim(employee, id string) error {
	var args arguments
	lentEmployee, lentID := args.str(employee), args.str(id)
	_, err := edit(r, &args, takeNothing, func(h *heap, result *C.commuter_NothingOrProblem) status {
		return C.commuter_try_Register_remove_claim(h, r.handle, lentEmployee, lentID, result)
	})
	return err
}

// Statement returns what a claim is worth under the passes and fares that the register has now.
func (r *Register) Statement(employee, id string) (Statement, error) {
	var args arguments
	lentEmployee, lentID := args.str(employee), args.str(id)
	return read(r, &args, takeStatement, func(h *heap, result *C.commuter_StatementOrProblem) status {
		return C.commuter_try_Register_statement(h, r.handle, lentEmployee, lentID, result)
	})
}

// Search returns the best routes that reach no station twice, in order of amount, then number of
// legs, then distance. It returns none if no route qualifies.
func (r *Register) Search(search Search) ([]Offer, error) {
	var args arguments
	lent := args.search(search)
	return read(r, &args, takeOffers, func(h *heap, result *C.commuter_OfferListOrProblem) status {
		return C.commuter_try_Register_search(h, r.handle, &lent, result)
	})
}

// Audit returns the claims for which a search now finds a cheaper route, in order of ID. They're
// still paid as filed.
func (r *Register) Audit(audit Audit) ([]Finding, error) {
	var args arguments
	lent := args.audit(audit)
	return read(r, &args, takeFindings, func(h *heap, result *C.commuter_FindingListOrProblem) status {
		return C.commuter_try_Register_audit(h, r.handle, &lent, result)
	})
}

// read makes a call that only reads the register, takes its result, and releases its arguments.
func read[R, T any](
	r *Register, args *arguments, take func(*heap, *R) (T, error), call func(*heap, *R) status,
) (none T, err error) {
	defer args.release()
	if args.err != nil {
		return none, args.err
	}
	r.mutex.RLock()
	defer r.mutex.RUnlock()
	if r.handle == nil {
		return none, ErrClosed
	}
	return attemptApart(take, call)
}

// edit makes a call that changes the register, takes its result, and releases its arguments. The
// result is in the register's heap, so it has to be taken before the lock is let go.
func edit[R, T any](
	r *Register, args *arguments, take func(*heap, *R) (T, error), call func(*heap, *R) status,
) (none T, err error) {
	defer args.release()
	if args.err != nil {
		return none, args.err
	}
	r.mutex.Lock()
	defer r.mutex.Unlock()
	if r.handle == nil {
		return none, ErrClosed
	}
	result, err := attempt(r.heap, call)
	if err != nil {
		r.free() // Its contents were lost with the call.
		return none, err
	}
	return take(r.heap, result)
}
