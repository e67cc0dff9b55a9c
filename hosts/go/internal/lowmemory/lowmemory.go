// Package lowmemory lets tests make the library run out of memory. It's a package of its own because
// a test file can't use cgo, and because it replaces the allocator of any program that imports it.
package lowmemory

/*
#include <stdatomic.h>
#include <stdlib.h>
#include "../../library.h"

// How many allocations succeed before one fails. None fails while this is negative.
static atomic_llong countdown = -1;

static bool fails(void) { return atomic_fetch_sub(&countdown, 1) == 0; }
static long long set_countdown(long long count) { return atomic_exchange(&countdown, count); }

static void *allocate(size_t size) { return fails() ? NULL : malloc(size); }
static void *allocate_zeros(size_t size) { return fails() ? NULL : calloc(1, size); }
static void *resize(void *block, size_t size) { return fails() ? NULL : realloc(block, size); }

static void install(void) {
	static const commuter_Allocator allocator = {
		.allocate = allocate, .allocate_zeros = allocate_zeros, .resize = resize, .release = free,
	};
	commuter_use_allocator(&allocator);
}
*/
import "C"

import _ "commuter" // This links the library.

func init() { C.install() }

// failAfter runs work, and fails the allocation that follows its first count. It reports whether the
// library got as far as that allocation.
func failAfter(count int, work func()) bool {
	C.set_countdown(C.longlong(count))
	work()
	return C.set_countdown(-1) < 0
}
