// Helpers for making a call's arguments and checking its results.

package commuter

import (
	"errors"
	"reflect"
	"testing"
)

func must[T any](value T, err error) T {
	if err != nil {
		panic(err)
	}
	return value
}

func errorOf[T any](_ T, err error) error { return err }

func expectEqual[T any](t *testing.T, got, want T) {
	t.Helper()
	if !reflect.DeepEqual(got, want) {
		t.Errorf("got %+v, want %+v", got, want)
	}
}

func expectError(t *testing.T, err, want error) {
	t.Helper()
	if !errors.Is(err, want) {
		t.Errorf("got %v, want %v", err, want)
	}
}

func expectRefusal(t *testing.T, err error, reason Reason, message string) {
	t.Helper()
	expectEqual[error](t, err, &Refusal{reason, message})
}

// openRegister starts a register that's closed when the test ends.
func openRegister(t *testing.T, network []Line) *Register {
	register := must(New(network))
	t.Cleanup(register.Close)
	return register
}

func legBetween(line Line, from, to int) []Leg {
	return []Leg{{Line: line.Name, From: line.Stops[from].Station, To: line.Stops[to].Station}}
}

// fareRule gives the fare in yen for a band that ends at this distance.
type fareRule = func(km uint32) uint32

func risingFare(km uint32) uint32  { return 100 + 12*km }
func flatFare(uint32) uint32       { return 200 }
func fallingFare(km uint32) uint32 { return 1600 - 12*km }

// bandsEvery returns bands of the same width, up to the last km.
func bandsEvery(widthKm, lastKm uint32, yen fareRule) []Band {
	var bands []Band
	for km := widthKm; km <= lastKm; km += widthKm {
		bands = append(bands, Band{km * 1000, yen(km)})
	}
	return bands
}
