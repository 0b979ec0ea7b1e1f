// Package litter lets a test choose what C finds in the memory that it doesn't initialize. It's a
// package of its own because a test's file can't use cgo.
package litter

// #include <stdint.h>
//
// static void fill_stack(uintptr_t word) {
//   enum { count = 2048 };  // This is well past feedsplit_stet_own_stack.
//   volatile uintptr_t words[count];
//   for (int i = 0; i < count; i++) words[i] = word;
// }
import "C"

import "runtime"

// With runs call on a thread whose unused C stack is full of word.
func With(word uintptr, call func()) {
	runtime.LockOSThread()
	defer runtime.UnlockOSThread()
	C.fill_stack(C.uintptr_t(word))
	call()
}
