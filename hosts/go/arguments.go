package commuter

// #include "library.h"
import "C"

import (
	"fmt"
	"runtime"
	"time"
	"unicode/utf8"
	"unsafe"
)

// arguments lends Go values to the library for one call. Each capacity is left zero, which tells
// the library to copy whatever it keeps.
//
// The library would stop the call at a bad date or bad UTF-8, and that would cost us the register.
// So those are caught here, and err holds the last of them.
type arguments struct {
	pinner runtime.Pinner
	err    error
}

func (a *arguments) release() { a.pinner.Unpin() }

func lend[G, T any](a *arguments, items []G, convert func(G) T) (*T, C.size_t) {
	if len(items) == 0 {
		return nil, 0
	}
	converted := make([]T, len(items))
	for i, item := range items {
		converted[i] = convert(item)
	}
	a.pinner.Pin(&converted[0])
	return &converted[0], C.size_t(len(converted))
}

func (a *arguments) str(s string) C.commuter_Str {
	if !utf8.ValidString(s) {
		a.err = fmt.Errorf("%w: %q isn't UTF-8", ErrInvalid, s)
	}
	if s == "" {
		return C.commuter_Str{}
	}
	data := unsafe.StringData(s)
	a.pinner.Pin(data)
	return C.commuter_Str{data: (*C.char)(unsafe.Pointer(data)), size: C.size_t(len(s))}
}

func (a *arguments) text(s string) C.commuter_Text {
	lent := a.str(s)
	return C.commuter_Text{data: lent.data, size: lent.size}
}

func (a *arguments) date(d Date) C.commuter_Date {
	year, month, day := time.Date(d.Year, d.Month, d.Day, 0, 0, 0, 0, time.UTC).Date()
	if d != (Date{year, month, day}) || year < 0 || year > 9999 {
		a.err = fmt.Errorf("%w: %04d-%02d-%02d isn't a date", ErrInvalid, d.Year, d.Month, d.Day)
	}
	return C.commuter_Date{year: C.int64_t(year), month: C.int64_t(month), day: C.int64_t(day)}
}

func (a *arguments) stop(s Stop) C.commuter_Stop {
	return C.commuter_Stop{station: a.text(s.Station), meters: C.uint32_t(s.Meters)}
}

func (a *arguments) line(l Line) C.commuter_Line {
	line := C.commuter_Line{name: a.text(l.Name), operator_: a.text(l.Operator)}
	line.stops.data, line.stops.size = lend(a, l.Stops, a.stop)
	return line
}

func (a *arguments) direction(d Direction) C.commuter_DirectionOrNone {
	switch d {
	case Forward:
		return C.commuter_DirectionOrNone{is_some: true, value: C.commuter_Direction_forward}
	case Backward:
		return C.commuter_DirectionOrNone{is_some: true, value: C.commuter_Direction_backward}
	case Implied:
	default:
		a.err = fmt.Errorf("%w: %d isn't a direction", ErrInvalid, d)
	}
	return C.commuter_DirectionOrNone{}
}

func (a *arguments) route(legs []Leg) (route C.commuter_LegList) {
	route.data, route.size = lend(a, legs, func(l Leg) C.commuter_Leg {
		return C.commuter_Leg{
			line:      a.text(l.Line),
			from:      a.text(l.From),
			to:        a.text(l.To),
			direction: a.direction(l.Direction),
		}
	})
	return route
}

func (a *arguments) fareTable(t FareTable) C.commuter_FareTable {
	table := C.commuter_FareTable{operator_: a.text(t.Operator), first_day: a.date(t.FirstDay)}
	table.bands.data, table.bands.size = lend(a, t.Bands, func(b Band) C.commuter_Band {
		return C.commuter_Band{up_to_meters: C.uint32_t(b.UpToMeters), yen: C.uint32_t(b.Yen)}
	})
	return table
}

func (a *arguments) pass(p Pass) C.commuter_Pass {
	return C.commuter_Pass{
		employee:  a.text(p.Employee),
		id:        a.text(p.ID),
		first_day: a.date(p.FirstDay),
		last_day:  a.date(p.LastDay),
		route:     a.route(p.Route),
	}
}

func (a *arguments) trip(t Trip) C.commuter_Trip {
	return C.commuter_Trip{employee: a.text(t.Employee), date: a.date(t.Date), route: a.route(t.Route)}
}

func (a *arguments) texts(names []string) (list C.commuter_TextList) {
	list.data, list.size = lend(a, names, a.text)
	return list
}

func (a *arguments) search(s Search) C.commuter_Search {
	return C.commuter_Search{
		employee:      a.text(s.Employee),
		date:          a.date(s.Date),
		from:          a.text(s.From),
		to:            a.text(s.To),
		most_legs:     C.int64_t(s.MostLegs),
		most_routes:   C.int64_t(s.MostRoutes),
		avoided_lines: a.texts(s.AvoidedLines),
	}
}

func (a *arguments) audit(audit Audit) C.commuter_Audit {
	return C.commuter_Audit{
		employee:      a.text(audit.Employee),
		first_day:     a.date(audit.FirstDay),
		last_day:      a.date(audit.LastDay),
		most_legs:     C.int64_t(audit.MostLegs),
		avoided_lines: a.texts(audit.AvoidedLines),
	}
}
