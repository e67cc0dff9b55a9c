package commuter

import (
	"errors"
	"fmt"
	"sync"
	"sync/atomic"
	"testing"
	"unsafe"
)

func TestEachChangeReturnsOldAndNewAmounts(t *testing.T) {
	register := sampleRegister(t)
	expectEqual(t, must(register.PutClaim("c1", mayTrip)).Amount, 230)

	revision := FareTable{"East", Date{2026, 5, 1}, []Band{{3000, 160}, {10000, 250}}}
	expectEqual(t, must(register.PutPass(springPass)), []Change{{"aoi", "c1", 230, 150}})
	expectEqual(t, must(register.PutPass(springPass)), nil)
	expectEqual(t, must(register.PutFares(revision)), []Change{{"aoi", "c1", 150, 160}})
	expectEqual(t, must(register.RemovePass("aoi", "spring")), []Change{{"aoi", "c1", 160, 250}})
	expectEqual(t, must(register.RemoveFares("East", revision.FirstDay)), []Change{{"aoi", "c1", 250, 230}})
}

func TestAClaimHoldsItsFaresUntilItIsRemoved(t *testing.T) {
	register := sampleRegister(t)
	filed := must(register.PutClaim("c1", mayTrip))
	expectRefusal(t, errorOf(register.RemoveFares("East", newYear)),
		ClaimNeedsFare, "claim c1 of employee aoi would have no fare")
	expectEqual(t, must(register.Statement("aoi", "c1")), filed)

	expectError(t, register.RemoveClaim("aoi", "c1"), nil)
	expectRefusal(t, register.RemoveClaim("aoi", "c1"), UnknownClaim, "employee aoi has no claim c1")
	expectRefusal(t, errorOf(register.Statement("aoi", "c1")), UnknownClaim, "employee aoi has no claim c1")
	expectEqual(t, must(register.RemoveFares("East", newYear)), nil)
}

func TestAPassNeedsANewIDForEachMonth(t *testing.T) {
	register := corridorRegister(t, corridor(5, 50))
	route := []Leg{{Line: "L0", From: "S0", To: "S2"}}
	must(register.PutPass(Pass{"Sato", "P", aprilFirst, aprilLast, route}))
	expectEqual(t, must(register.PutClaim("1", Trip{"Sato", aprilTenth, route})).Amount, 0)

	may := Pass{"Sato", "Q", Date{2026, 5, 1}, Date{2026, 5, 31}, route}
	expectEqual(t, must(register.PutPass(may)), nil)
	may.ID = "P"
	expectEqual(t, must(register.PutPass(may)), []Change{{"Sato", "1", 0, 148}})
}

func TestTheRegisterKeepsNothingOfGosMemory(t *testing.T) {
	register := sampleRegister(t)
	must(register.PutClaim("c1", mayTrip))

	id := []byte("spring")
	pass := springPass
	pass.ID = unsafe.String(&id[0], len(id))
	must(register.PutPass(pass))
	table := FareTable{"East", newYear, []Band{{3000, 160}, {10000, 250}}}
	must(register.PutFares(table))

	clear(id)
	clear(table.Bands)
	expectEqual(t, must(register.RemovePass("aoi", "spring")), []Change{{"aoi", "c1", 160, 250}})
}

// However the calls interleave, the amounts as filed plus the reported differences have to come to
// what the claims are worth at the end. Otherwise payroll would have missed a change or doubled one.
func TestReportsAddUpWhenGoroutinesShareARegister(t *testing.T) {
	const clerks, rounds = 6, 60
	register := sampleRegister(t)
	var paid atomic.Int64
	settle := func(changes []Change) {
		for _, change := range changes {
			paid.Add(change.NewAmount - change.OldAmount)
		}
	}

	var group sync.WaitGroup
	for clerk := range clerks {
		group.Add(1)
		go func() {
			defer group.Done()
			for round := range rounds {
				id := fmt.Sprint(clerk, "-", round)
				paid.Add(must(register.PutClaim(id, mayTrip)).Amount)

				pass := springPass
				pass.Route = mainLine(lines[0].Stops[round%3].Station, "醍醐")
				settle(must(register.PutPass(pass)))
				bands := []Band{{3000, uint32(100 + clerk)}, {10000, uint32(200 + round)}}
				settle(must(register.PutFares(FareTable{"East", newYear, bands})))

				if s := must(register.Statement("aoi", id)); s.Amount > s.OrdinaryFare {
					t.Errorf("claim %s is worth more than its fare: %+v", id, s)
				}
			}
		}()
	}
	group.Wait()

	var worth int64
	for clerk := range clerks {
		for round := range rounds {
			worth += must(register.Statement("aoi", fmt.Sprint(clerk, "-", round))).Amount
		}
	}
	expectEqual(t, paid.Load(), worth)
}

func TestClosingWaitsForCallsInProgress(t *testing.T) {
	register := sampleRegister(t)
	var started, finished sync.WaitGroup
	for range 4 {
		started.Add(1)
		finished.Add(1)
		go func() {
			defer finished.Done()
			started.Done()
			for {
				statement, err := register.Quote(mayTrip)
				if errors.Is(err, ErrClosed) {
					return
				}
				expectEqual(t, must(statement, err).Amount, 230)
			}
		}()
	}
	started.Wait()
	register.Close()
	finished.Wait()
}
