package lowmemory

import (
	"errors"
	"fmt"
	"reflect"
	"strings"
	"sync"
	"testing"

	. "commuter"
)

// A heap serves small blocks from a pool. A name this long needs an allocation for each copy of it, so
// a call can be stopped wherever it makes one.
func long(name string) string { return name + strings.Repeat(".", 8192) }

var (
	mainLine, east    = long("Main"), long("East")
	aoba, biwa, chiyo = long("Aoba"), long("Biwa"), long("Chiyo")
	aoi, p1, c1, c2   = long("aoi"), long("p1"), long("c1"), long("c2")

	today = Date{Year: 2026, Month: 5, Day: 1}
	lines = []Line{{Name: mainLine, Operator: east, Stops: []Stop{
		{Station: aoba, Meters: 0}, {Station: biwa, Meters: 2000}, {Station: chiyo, Meters: 5000},
	}}}
	pass = Pass{Employee: aoi, ID: p1, FirstDay: today, LastDay: today,
		Route: []Leg{{Line: mainLine, From: aoba, To: biwa}}}
	trip = Trip{Employee: aoi, Date: today, Route: []Leg{{Line: mainLine, From: aoba, To: chiyo}}}

	search = Search{Employee: aoi, Date: today, From: aoba, To: chiyo, MostLegs: 4, MostRoutes: 20}
	audit  = Audit{Employee: aoi, FirstDay: today, LastDay: today, MostLegs: 4}
)

func fares(firstDay Date, yen uint32) FareTable {
	return FareTable{Operator: east, FirstDay: firstDay,
		Bands: []Band{{UpToMeters: 3000, Yen: yen}, {UpToMeters: 6000, Yen: yen + 40}}}
}

func must[T any](value T, err error) T {
	if err != nil {
		panic(err)
	}
	return value
}

func errorOf[T any](_ T, err error) error { return err }

func registerWithClaim(t *testing.T) (*Register, Statement) {
	return fill(t, must(New(lines)))
}

func fill(t *testing.T, register *Register) (*Register, Statement) {
	t.Cleanup(register.Close)
	must(register.PutFares(fares(Date{Year: 2026, Month: 1, Day: 1}, 140)))
	must(register.PutFares(fares(today, 150)))
	must(register.PutPass(pass))
	return register, must(register.PutClaim(c1, trip))
}

func expectStopped(t *testing.T, err error) {
	t.Helper()
	if !errors.Is(err, ErrStopped) || err.Error() != "commuter: the library stopped: Memory" {
		t.Errorf("got %v, want a stop for lack of memory", err)
	}
}

func expectUnchanged(t *testing.T, register *Register, filed Statement) {
	t.Helper()
	if got, err := register.Statement(aoi, c1); err != nil || !reflect.DeepEqual(got, filed) {
		t.Errorf("got %+v and %v, want %+v", got, err, filed)
	}
}

func expectClosed(t *testing.T, err error) {
	t.Helper()
	if !errors.Is(err, ErrClosed) {
		t.Errorf("got %v, want %v", err, ErrClosed)
	}
}

func expectHeld(t *testing.T, want int64) {
	t.Helper()
	if got := bytesHeld(); got != want {
		t.Fatalf("the library holds %d bytes that nobody can free", got-want)
	}
}

type calls map[string]func(*Register) error

// failEachAllocation makes each call on a new register once for every allocation that it needs,
// failing that one, and passes the outcome to check. However the call ended, even if nothing failed,
// all of its memory and the register's has to be free once the register is closed.
func (c calls) failEachAllocation(t *testing.T, check func(*testing.T, *Register, Statement, error)) {
	for name, call := range c {
		t.Run(name, func(t *testing.T) {
			for count := 0; ; count++ {
				held := bytesHeld()
				register, filed := registerWithClaim(t)
				var err error
				failed := failAfter(count, func() { err = call(register) })
				if failed {
					check(t, register, filed, err)
				}
				register.Close()
				expectHeld(t, held)
				if !failed {
					if count == 0 {
						t.Error("the call allocates nothing, so it never stopped")
					}
					return
				}
			}
		})
	}
}

func TestAStoppedReadLeavesTheRegisterOpen(t *testing.T) {
	calls{
		"Quote":     func(r *Register) error { return errorOf(r.Quote(trip)) },
		"Statement": func(r *Register) error { return errorOf(r.Statement(aoi, c1)) },
		"Search":    func(r *Register) error { return errorOf(r.Search(search)) },
		"Audit":     func(r *Register) error { return errorOf(r.Audit(audit)) },
	}.failEachAllocation(t, func(t *testing.T, register *Register, filed Statement, err error) {
		expectStopped(t, err)
		expectUnchanged(t, register, filed)
	})
}

func TestAStoppedChangeClosesOnlyItsOwnRegister(t *testing.T) {
	bystander, _ := registerWithClaim(t)
	calls{
		"PutFares":    func(r *Register) error { return errorOf(r.PutFares(fares(today, 160))) },
		"RemoveFares": func(r *Register) error { return errorOf(r.RemoveFares(east, today)) },
		"PutPass":     func(r *Register) error { return errorOf(r.PutPass(pass)) },
		"RemovePass":  func(r *Register) error { return errorOf(r.RemovePass(aoi, p1)) },
		"PutClaim":    func(r *Register) error { return errorOf(r.PutClaim(c2, trip)) },
	}.failEachAllocation(t, func(t *testing.T, register *Register, filed Statement, err error) {
		expectStopped(t, err)
		expectClosed(t, errorOf(register.Quote(trip)))
		expectClosed(t, errorOf(register.PutPass(pass)))
		expectUnchanged(t, bystander, filed)
	})
}

func TestAStoppedStartGivesNoRegister(t *testing.T) {
	_, filed := registerWithClaim(t)
	var register *Register
	var err error
	stops, held := 0, bytesHeld()
	for count, failed := 0, true; failed; count++ {
		failed = failAfter(count, func() { register, err = New(lines) })
		if failed && err != nil {
			stops++
			expectStopped(t, err)
			if register != nil {
				t.Error("got a register that was never finished")
			}
		} else {
			// A heap that can't grow its pool may still have room to finish the call.
			fill(t, must(register, err))
			expectUnchanged(t, register, filed)
			register.Close()
		}
		expectHeld(t, held)
	}
	if stops == 0 {
		t.Error("the call allocates nothing, so it never stopped")
	}
}

// Memory can run out in the change itself, or afterward, while its refusal is put into words. Either
// way, the error has to tell the caller truly whether the register is still open.
func TestARefusedChangeIsOnlyStoppedIfItClosedTheRegister(t *testing.T) {
	backward := pass
	backward.FirstDay.Day++
	early := trip
	early.Date.Year--
	for reason, refused := range map[Reason]calls{
		PassEndsBeforeStart: {"PutPass": func(r *Register) error { return errorOf(r.PutPass(backward)) }},
		NoFare:              {"PutClaim": func(r *Register) error { return errorOf(r.PutClaim(c1, early)) }},
		UnknownClaim:        {"RemoveClaim": func(r *Register) error { return r.RemoveClaim(aoi, c2) }},
	} {
		refused.failEachAllocation(t, func(t *testing.T, register *Register, filed Statement, err error) {
			var refusal *Refusal
			if errors.As(err, &refusal) && refusal.Reason == reason {
				expectUnchanged(t, register, filed)
			} else {
				expectStopped(t, err)
				expectClosed(t, errorOf(register.Quote(trip)))
			}
		})
	}
}

func TestGoroutinesNeverSeeAHalfMadeChange(t *testing.T) {
	const clerks = 4
	for count := range 100 {
		held := bytesHeld()
		register, _ := registerWithClaim(t)
		var lastErrors [clerks]error
		failAfter(count, func() {
			var group sync.WaitGroup
			for clerk := range clerks {
				group.Add(1)
				go func() {
					defer group.Done()
					for lastErrors[clerk] == nil {
						var changes []Change
						if changes, lastErrors[clerk] = register.PutPass(pass); changes != nil {
							t.Errorf("putting the same pass again changed %+v", changes)
						}
					}
				}()
			}
			group.Wait()
		})

		stops := 0
		for _, err := range lastErrors {
			if !errors.Is(err, ErrClosed) {
				expectStopped(t, err)
				stops++
			}
		}
		if stops != 1 {
			t.Errorf("got %v, want one stop and the rest closed", lastErrors)
		}
		expectHeld(t, held)
	}
}

// A register stays open for months, so no call may leave anything behind in it but what it stores.
func TestCallsThatStoreNothingNewKeepNoMemory(t *testing.T) {
	register, _ := registerWithClaim(t)
	early := trip
	early.Date.Year--
	repeat := func(rounds int) {
		for range rounds {
			must(register.PutFares(fares(today, 160)))
			must(register.RemoveFares(east, today))
			must(register.RemovePass(aoi, p1))
			must(register.PutPass(pass))
			must(register.PutClaim(c1, trip))
			must(register.Quote(trip))
			must(register.Statement(aoi, c1))
			must(register.Search(search))
			must(register.Audit(audit))

			// These are all refused.
			New(append(lines, lines...))
			register.RemoveFares(east, today)
			register.PutClaim(c1, early)
			register.RemoveClaim(aoi, c2)
			register.Quote(early)
		}
	}

	repeat(10)
	held := bytesHeld()
	repeat(2000)
	expectHeld(t, held)
}

// README.md says to build a stopped register again. What fitted before has to fit again.
func TestAStoppedRegisterCanBeBuiltAgainInTheSameMemory(t *testing.T) {
	build := func(claims int) (filed int, err error) {
		register, err := New(lines)
		if err != nil {
			return 0, err
		}
		defer register.Close()
		_, err = register.PutFares(fares(today, 150))
		for err == nil && filed < claims {
			if _, err = register.PutClaim(fmt.Sprint(filed), trip); err == nil {
				filed++
			}
		}
		return filed, err
	}

	withRoomFor(1<<20, func() {
		fitted, err := build(1 << 20)
		expectStopped(t, err)
		if filed, err := build(fitted); err != nil || fitted == 0 {
			t.Errorf("%d claims fitted at first, and then only %d: %v", fitted, filed, err)
		}
	})
}
