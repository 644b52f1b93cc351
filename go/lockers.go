// Package lockers simulates a neighborhood's parcel lockers. The rules are all in a Stet library,
// and this package only copies values to and from it.
package lockers

// #cgo CFLAGS: -I${SRCDIR}/lib
// #cgo LDFLAGS: ${SRCDIR}/lib/liblockers.a
// #include <stdlib.h>
// #include <lockers.h>
import "C"

import (
	"embed"
	"errors"
	"runtime"
	"unsafe"
)

// Go doesn't know that cgo uses the files in lib. Embedding them makes it vendor them, and makes its
// cache notice a new build. The linker leaves this unused copy out of the program.
//
//go:embed lib
var _ embed.FS

// Simulate plays out a plan, or returns a *PlanError if it has a mistake. The same plan always
// gives the same report, and any number of goroutines may call this at once.
func Simulate(plan Plan) (*Report, error) {
	var in encoder
	defer in.pinner.Unpin()
	input := in.plan(plan)
	if in.err != nil {
		return nil, in.err
	}

	// The reason that a call stopped is kept by its thread.
	runtime.LockOSThread()
	defer runtime.UnlockOSThread()

	// Freeing the heap frees the result too.
	heap := (*C.lockers_Heap)(C.calloc(1, C.sizeof_lockers_Heap))
	if heap == nil {
		return nil, errors.New("lockers: out of memory")
	}
	defer C.free(unsafe.Pointer(heap))
	defer C.lockers_free_heap(heap)

	var result C.lockers_ReportOrInvalidPlan
	if C.lockers_try_simulate(heap, &input, &result) != C.lockers_RETURNED {
		return nil, errors.New("lockers: " + C.GoString(C.lockers_stopped()))
	}

	union := unsafe.Pointer(&result.anon0)
	if result.kind == C.lockers_ReportOrInvalidPlan_failed {
		return nil, planError((*C.lockers_InvalidPlan)(union))
	}
	return decoder{plan.EndsAt.Location()}.report((*C.lockers_Report)(union)), nil
}
