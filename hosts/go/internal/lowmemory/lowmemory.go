// Package lowmemory lets tests make the library run out of memory. It's a package of its own because
// a test file can't use cgo, and because it replaces the allocator of any program that imports it.
package lowmemory

/*
#include <limits.h>
#include <stdatomic.h>
#include <stdlib.h>
#include <string.h>
#include "../../library.h"

// How many allocations succeed before one fails. None fails while this is negative.
static atomic_llong countdown = -1;

static bool fails(void) { return atomic_fetch_sub(&countdown, 1) == 0; }
static long long set_countdown(long long count) { return atomic_exchange(&countdown, count); }

// How many bytes the library holds, and how many it may.
static atomic_llong held, limit = LLONG_MAX;

static long long bytes_held(void) { return held; }
static void set_limit(long long bytes) { limit = bytes; }

// Each block's size is kept just before it.
typedef union { long long size; max_align_t alignment; } Header;

static void *resize(void *block, size_t size) {
	Header *header = block ? (Header *)block - 1 : NULL;
	long long growth = (long long)size - (header ? header->size : 0);
	if (fails() || held + growth > limit) return NULL;
	if (!(header = realloc(header, sizeof *header + size))) return NULL;
	header->size = size;
	held += growth;
	return header + 1;
}

static void *allocate(size_t size) { return resize(NULL, size); }

static void *allocate_zeros(size_t size) {
	void *block = allocate(size);
	return block ? memset(block, 0, size) : NULL;
}

static void release(void *block) {
	if (!block) return;
	Header *header = (Header *)block - 1;
	held -= header->size;
	free(header);
}

static void install(void) {
	static const commuter_Allocator allocator = {
		.allocate = allocate, .allocate_zeros = allocate_zeros, .resize = resize, .release = release,
	};
	commuter_use_allocator(&allocator);
}
*/
import "C"

import _ "commuter" // This links the library.

func init() { C.install() }

// failAfter runs work, and fails the allocation that follows its first count. It reports whether the
// library got as far as that allocation.
func failAfter(count int, work func()) bool {
	C.set_countdown(C.longlong(count))
	work()
	return C.set_countdown(-1) < 0
}

// withRoomFor runs work, and lets the library hold that many more bytes than it does now.
func withRoomFor(bytes int64, work func()) {
	C.set_limit(C.longlong(bytesHeld() + bytes))
	defer C.set_limit(C.LLONG_MAX)
	work()
}

func bytesHeld() int64 { return int64(C.bytes_held()) }
