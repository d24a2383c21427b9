package landshare

// #cgo LDFLAGS: ${SRCDIR}/lib/liblandshare.a
// #include <stdlib.h>
// #include "lib/landshare.h"
import "C"

import (
	"bytes"
	"embed"
	"fmt"
	"runtime"
	"unsafe"
)

// Go only counts the files in lib/ as part of this package if they're embedded. That makes
// `go mod vendor` copy them, and Go's cache notice a new build. The linker drops the unused copy.
//
//go:embed lib
var _ embed.FS

// call runs one case on a heap of its own, so that calls share nothing.
func call(table, family []byte) ([]byte, error) {
	// The reason why a call stopped is kept by thread.
	runtime.LockOSThread()
	defer runtime.UnlockOSThread()

	// The library points into this, so it can't be in Go's memory. Freeing it frees the answer.
	heap := (*C.landshare_Heap)(C.calloc(1, C.sizeof_landshare_Heap))
	if heap == nil {
		return nil, fmt.Errorf("landshare: out of memory")
	}
	defer C.free(unsafe.Pointer(heap))
	defer C.landshare_free_heap(heap)

	var answer C.landshare_Text
	if C.landshare_try_divide_json(heap, borrow(table), borrow(family), &answer) != C.landshare_RETURNED {
		return nil, fmt.Errorf("landshare: the library stopped: %s", C.GoString(C.landshare_stopped()))
	}
	return bytes.Clone(unsafe.Slice((*byte)(unsafe.Pointer(answer.data)), answer.size)), nil
}

func borrow(data []byte) C.landshare_Bytes {
	return C.landshare_Bytes{data: (*C.uint8_t)(unsafe.SliceData(data)), size: C.size_t(len(data))}
}
