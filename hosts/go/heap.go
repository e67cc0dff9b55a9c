package commuter

// #include <stdlib.h>
// #include "library.h"
import "C"

import (
	"fmt"
	"runtime"
	"unsafe"
)

// A heap records the memory that its calls allocate. If one of them stops, the library frees all of
// it, where a call that had no heap would leak it. A heap serves one call at a time, and whatever
// edits or frees a value has to use the heap that made it.
type heap = C.commuter_Heap

type status = C.commuter_TryStatus

func newHeap() (*heap, error) {
	// The library keeps pointers to a heap, so it has to be in C's memory.
	h := (*heap)(C.calloc(1, C.sizeof_commuter_Heap))
	if h == nil {
		return nil, fmt.Errorf("%w: Memory", ErrStopped)
	}
	return h, nil
}

// freeHeap frees a heap, and every value that was made with it.
func freeHeap(h *heap) {
	C.commuter_free_heap(h)
	C.free(unsafe.Pointer(h))
}

// attempt makes a call with a heap and returns its result, or an error if the call stopped.
func attempt[R any](h *heap, call func(*heap, *R) status) (*R, error) {
	// The reason for a stop belongs to the thread.
	runtime.LockOSThread()
	defer runtime.UnlockOSThread()
	var result R
	if call(h, &result) != C.commuter_RETURNED {
		return nil, fmt.Errorf("%w: %s", ErrStopped, C.GoString(C.commuter_stopped()))
	}
	return &result, nil
}

// attemptApart makes a call that changes nothing, and takes its result. The call has a heap to itself,
// so that it can run beside others, and loses no register if it stops.
func attemptApart[R, T any](take func(*heap, *R) (T, error), call func(*heap, *R) status) (none T, err error) {
	h, err := newHeap()
	if err != nil {
		return none, err
	}
	defer freeHeap(h)
	result, err := attempt(h, call)
	if err != nil {
		return none, err
	}
	return take(h, result)
}
