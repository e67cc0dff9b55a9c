package commuter

import (
	"sync"
	"testing"
)

var (
	// The long way around the loop costs 210 yen, and the short way 180.
	longWay   = []Leg{{"環状線", "伊勢", "醍醐", Forward}, {"本線", "醍醐", "琵琶", Backward}}
	shortWay  = []Leg{{"環状線", "伊勢", "醍醐", Backward}, {"本線", "醍醐", "琵琶", Backward}}
	maySearch = Search{"aoi", mayTrip.Date, "伊勢", "琵琶", 4, 20, nil}
)

func TestAnOfferArrivesWholeAndCanBeFiled(t *testing.T) {
	register := sampleRegister(t)
	must(register.PutPass(springPass))
	offers := must(register.Search(maySearch))

	short := must(register.PutClaim("c1", Trip{"aoi", mayTrip.Date, shortWay}))
	long := must(register.PutClaim("c2", Trip{"aoi", mayTrip.Date, longWay}))
	expectEqual(t, []int64{short.Amount, long.Amount}, []int64{180, 210})
	expectEqual(t, offers, []Offer{{shortWay, short}, {longWay, long}})

	expectEqual(t, must(register.Search(Search{"aoi", mayTrip.Date, "伊勢", "琵琶", 2, 1, nil})), offers[:1])
	expectEqual(t, must(register.Search(Search{"aoi", mayTrip.Date, "伊勢", "琵琶", 1, 2, nil})), nil)
	avoiding := maySearch
	avoiding.AvoidedLines = []string{"本線", "本線"}
	expectEqual(t, must(register.Search(avoiding)), nil)
}

func TestAFindingArrivesWhole(t *testing.T) {
	register := sampleRegister(t)
	short := must(register.PutClaim("c1", Trip{"aoi", mayTrip.Date, shortWay}))
	must(register.PutClaim("c2", Trip{"aoi", Date{2026, 5, 31}, longWay}))
	must(register.PutClaim("c3", Trip{"aoi", Date{2026, 6, 1}, longWay}))
	expectEqual(t, must(register.Audit(auditOfMay)), []Finding{{"c2", 440, Offer{shortWay, short}}})

	oneLeg, avoiding := auditOfMay, auditOfMay
	oneLeg.MostLegs = 1
	avoiding.AvoidedLines = []string{"本線"}
	expectEqual(t, must(register.Audit(oneLeg)), nil)
	expectEqual(t, must(register.Audit(avoiding)), nil)
}

// Each answer has to be wholly from before a change or wholly from after it.
func TestGoroutinesSearchAndAuditWhileAPassChanges(t *testing.T) {
	register := sampleRegister(t)
	must(register.PutClaim("c1", Trip{"aoi", mayTrip.Date, longWay}))

	var group sync.WaitGroup
	for range 4 {
		group.Add(1)
		go func() {
			defer group.Done()
			for range 200 {
				offers := must(register.Search(maySearch))
				expectEqual(t, offers[1].Statement.Amount-offers[0].Statement.Amount, 30)
				finding := must(register.Audit(auditOfMay))[0]
				expectEqual(t, finding.Amount-finding.Cheaper.Statement.Amount, 30)
			}
		}()
	}
	for range 200 {
		must(register.PutPass(springPass))
		must(register.RemovePass("aoi", "spring"))
	}
	group.Wait()
}
