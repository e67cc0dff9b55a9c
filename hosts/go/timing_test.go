// Helpers for the tests that go by the clock.

package commuter

import (
	"fmt"
	"testing"
	"time"
)

func timeOf(work func()) time.Duration {
	start := time.Now()
	work()
	return time.Since(start)
}

func logTime(t *testing.T, what string, work func()) time.Duration {
	t.Helper()
	took := timeOf(work)
	t.Logf("%s: %v", what, took)
	return took
}

func expectWithin(t *testing.T, what string, limit time.Duration, work func()) {
	t.Helper()
	if logTime(t, what, work) > limit {
		t.Errorf("%s should take at most %v", what, limit)
	}
}

// expectAboutAsFast compares the best of several runs of each, so that a busy machine doesn't matter.
func expectAboutAsFast(t *testing.T, what string, plain, burdened func()) {
	t.Helper()
	best := [2]time.Duration{time.Hour, time.Hour}
	for range 5 {
		for at, work := range []func(){plain, burdened} {
			best[at] = min(best[at], timeOf(work))
		}
	}
	t.Logf("%s: %v and %v", what, best[0], best[1])
	if best[1] > 2*best[0] {
		t.Errorf("%s: these should take about as long", what)
	}
}

// searchTimes keeps the times of the searches that are made through it.
type searchTimes struct {
	count          int
	total, slowest time.Duration
}

func (s *searchTimes) search(register *Register, search Search) (offers []Offer) {
	took := timeOf(func() { offers = must(register.Search(search)) })
	s.count, s.total, s.slowest = s.count+1, s.total+took, max(s.slowest, took)
	return offers
}

func (s searchTimes) average() time.Duration { return s.total / time.Duration(s.count) }

func (s searchTimes) String() string {
	return fmt.Sprintf("a search takes %v, and at most %v", s.average(), s.slowest)
}
