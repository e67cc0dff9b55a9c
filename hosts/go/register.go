// Package commuter deducts the stretches that employees' rail passes cover from their business
// trips, and finds the claims that a changed pass or fare affects.
package commuter

// #cgo LDFLAGS: ${SRCDIR}/lib/libcommuter.a
// #include "library.h"
import "C"

import (
	_ "embed"
	"fmt"
	"runtime"
	"sync"
	"unsafe"
)

// Go's build cache ignores an archive in LDFLAGS. Embedding it makes the cache notice a new build.
//
//go:embed lib/libcommuter.a
var _ string

// Register holds a rail network, with its fares and the employees' passes and claims, in memory.
// Any number of goroutines may use it at once.
//
// Each method that changes a pass or a fare returns the claims whose amounts it changed, in order
// of employee and claim ID.
type Register struct {
	mutex  sync.RWMutex
	handle *C.commuter_Register // nil once the register is closed
}

// New starts a register that has no fares, passes or claims. Close it to free its memory.
func New(lines []Line) (*Register, error) {
	var args arguments
	defer args.release()
	var lent C.commuter_LineSlice
	lent.data, lent.size = lend(&args, lines, args.line)
	if args.err != nil {
		return nil, args.err
	}

	var result C.commuter_RegisterOrProblem
	err := attempt(func() status { return C.commuter_try_Register_new(nil, lent, &result) })
	if err != nil {
		return nil, err
	}
	if result.kind != C.commuter_RegisterOrProblem_ok {
		return nil, takeRefusal(unsafe.Pointer(&result.anon0))
	}
	return &Register{handle: (*C.commuter_Register)(unsafe.Pointer(&result.anon0))}, nil
}

// Close frees the register. Closing it again does nothing.
func (r *Register) Close() {
	r.mutex.Lock()
	defer r.mutex.Unlock()
	if r.handle != nil {
		C.commuter_drop_Register(r.handle)
		r.handle = nil
	}
}

// PutFares adds a fare table, or replaces the one that has the same operator and first day.
func (r *Register) PutFares(table FareTable) ([]Change, error) {
	var args arguments
	lent := args.fareTable(table)
	return r.change(&args, func(result *C.commuter_ChangeListOrProblem) status {
		return C.commuter_try_Register_put_fares(nil, r.handle, &lent, result)
	})
}

// RemoveFares removes a fare table, so that the one before it applies for longer.
func (r *Register) RemoveFares(operator string, firstDay Date) ([]Change, error) {
	var args arguments
	lentOperator, lentDay := args.str(operator), args.date(firstDay)
	return r.change(&args, func(result *C.commuter_ChangeListOrProblem) status {
		return C.commuter_try_Register_remove_fares(nil, r.handle, lentOperator, &lentDay, result)
	})
}

// PutPass adds a pass, or replaces the employee's pass that has the same ID.
func (r *Register) PutPass(pass Pass) ([]Change, error) {
	var args arguments
	lent := args.pass(pass)
	return r.change(&args, func(result *C.commuter_ChangeListOrProblem) status {
		return C.commuter_try_Register_put_pass(nil, r.handle, &lent, result)
	})
}

// RemovePass removes a pass as if it had never been held. To end one early, put it again with an
// earlier last day.
func (r *Register) RemovePass(employee, id string) ([]Change, error) {
	var args arguments
	lentEmployee, lentID := args.str(employee), args.str(id)
	return r.change(&args, func(result *C.commuter_ChangeListOrProblem) status {
		return C.commuter_try_Register_remove_pass(nil, r.handle, lentEmployee, lentID, result)
	})
}

// Quote returns what would be paid for a trip, without filing a claim.
func (r *Register) Quote(trip Trip) (Statement, error) {
	var args arguments
	var result C.commuter_StatementOrProblem
	lent := args.trip(trip)
	err := r.read(&args, func() status {
		return C.commuter_try_Register_quote(nil, r.handle, &lent, &result)
	})
	if err != nil {
		return Statement{}, err
	}
	return takeStatement(&result)
}

// PutClaim files a claim for a trip, or replaces the employee's claim that has the same ID.
func (r *Register) PutClaim(id string, trip Trip) (Statement, error) {
	var args arguments
	var result C.commuter_StatementOrProblem
	lentID, lentTrip := args.str(id), args.trip(trip)
	err := r.edit(&args, func() status {
		return C.commuter_try_Register_put_claim(nil, r.handle, lentID, &lentTrip, &result)
	})
	if err != nil {
		return Statement{}, err
	}
	return takeStatement(&result)
}

// RemoveClaim withdraws a claim, so that later changes no longer report it.
func (r *Register) RemoveClaim(employee, id string) error {
	var args arguments
	var result C.commuter_NothingOrProblem
	lentEmployee, lentID := args.str(employee), args.str(id)
	err := r.edit(&args, func() status {
		return C.commuter_try_Register_remove_claim(nil, r.handle, lentEmployee, lentID, &result)
	})
	if err != nil {
		return err
	}
	if result.kind != C.commuter_NothingOrProblem_ok {
		return takeRefusal(unsafe.Pointer(&result.anon0))
	}
	return nil
}

// Statement returns what a claim is worth under the passes and fares that the register has now.
func (r *Register) Statement(employee, id string) (Statement, error) {
	var args arguments
	var result C.commuter_StatementOrProblem
	lentEmployee, lentID := args.str(employee), args.str(id)
	err := r.read(&args, func() status {
		return C.commuter_try_Register_statement(nil, r.handle, lentEmployee, lentID, &result)
	})
	if err != nil {
		return Statement{}, err
	}
	return takeStatement(&result)
}

type status = C.commuter_TryStatus

// change makes a call that changes a pass or a fare.
func (r *Register) change(args *arguments, call func(*C.commuter_ChangeListOrProblem) status) ([]Change, error) {
	var result C.commuter_ChangeListOrProblem
	if err := r.edit(args, func() status { return call(&result) }); err != nil {
		return nil, err
	}
	return takeChanges(&result)
}

// read makes a call that only reads the register, and then releases its arguments.
func (r *Register) read(args *arguments, call func() status) error {
	defer args.release()
	if args.err != nil {
		return args.err
	}
	r.mutex.RLock()
	defer r.mutex.RUnlock()
	if r.handle == nil {
		return ErrClosed
	}
	return attempt(call)
}

// edit makes a call that changes the register, and then releases its arguments.
func (r *Register) edit(args *arguments, call func() status) error {
	defer args.release()
	if args.err != nil {
		return args.err
	}
	r.mutex.Lock()
	defer r.mutex.Unlock()
	if r.handle == nil {
		return ErrClosed
	}
	err := attempt(call)
	if err != nil {
		r.handle = nil // A handle whose edit stopped may be neither used nor freed.
	}
	return err
}

// attempt turns a call that stops into an error. The calls are made with no heap, since a heap
// serves one call at a time, and a read that stopped would lose everything in it.
func attempt(call func() status) error {
	// The reason for a stop belongs to the thread.
	runtime.LockOSThread()
	defer runtime.UnlockOSThread()
	if call() != C.commuter_RETURNED {
		return fmt.Errorf("%w: %s", ErrStopped, C.GoString(C.commuter_stopped()))
	}
	return nil
}
