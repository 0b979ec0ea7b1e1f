package feedsplit

// #cgo LDFLAGS: ${SRCDIR}/lib/libfeedsplit.a
// #include <stdlib.h>
// #include "lib/feedsplit.h"
//
// static void write_default_options(feedsplit_Options *to) { *to = feedsplit_default_options(); }
import "C"

import (
	"bytes"
	_ "embed"
	"errors"
	"fmt"
	"runtime"
	"unicode/utf8"
	"unsafe"
)

// Go's cache doesn't look at an archive in LDFLAGS, and this makes it notice a new build.
//
//go:embed lib/libfeedsplit.a
var _ string

// native is the library's splitter and the heap that holds all of its memory. The library keeps
// pointers to that heap, so both are in C's memory.
type native struct {
	heap     *C.feedsplit_Heap
	splitter *C.feedsplit_Splitter
}

// try makes a call into the library, and turns a refused argument or a panic into an error.
func try(call func() C.feedsplit_TryStatus) error {
	// The reason that a call stopped belongs to the thread.
	runtime.LockOSThread()
	defer runtime.UnlockOSThread()
	if call() != C.feedsplit_RETURNED {
		return errors.New("feedsplit: " + C.GoString(C.feedsplit_stopped()))
	}
	return nil
}

// DefaultOptions finds <hotel> in any namespace, with documents of up to 1 MiB in batches of up to
// 4 MiB or 1,000 listings.
func DefaultOptions() Options {
	// The library leaves an absent optional's value unset, so the namespace's pointer holds whatever
	// was on C's stack. The result goes in plain words, where cgo and the collector won't follow it.
	// The other calls' optionals are inside unions, which cgo already treats as plain bytes.
	var words [C.sizeof_feedsplit_Options / 8]uint64
	defaults := (*C.feedsplit_Options)(unsafe.Pointer(&words))
	C.write_default_options(defaults)
	defer C.feedsplit_drop_Options(defaults)
	return Options{
		Listing:          goText(defaults.listing),
		MaxDocumentBytes: int64(defaults.max_document_bytes),
		MaxBatchBytes:    int64(defaults.max_batch_bytes),
		MaxBatchListings: int64(defaults.max_batch_listings),
		MaxNesting:       int64(defaults.max_nesting),
	}
}

func newNative(options Options) (*native, error) {
	return build(options, func(n *native, lent *C.feedsplit_Options) error {
		return try(func() C.feedsplit_TryStatus {
			return C.feedsplit_try_Splitter_new(n.heap, lent, n.splitter)
		})
	})
}

func resumeNative(options Options, checkpoint []byte) (*native, error) {
	return build(options, func(n *native, lent *C.feedsplit_Options) error {
		var result C.feedsplit_SplitterOrResumeError
		err := try(func() C.feedsplit_TryStatus {
			return C.feedsplit_try_Splitter_resume(n.heap, lent, lendBytes(checkpoint), &result)
		})
		switch value := unsafe.Pointer(&result.anon0); {
		case err != nil:
			return err
		case result.kind == C.feedsplit_SplitterOrResumeError_ok:
			*n.splitter = *(*C.feedsplit_Splitter)(value)
			return nil
		case *(*C.feedsplit_ResumeError)(value) == C.feedsplit_ResumeError_damaged:
			return ErrDamagedCheckpoint
		case *(*C.feedsplit_ResumeError)(value) == C.feedsplit_ResumeError_other_carry:
			return ErrOtherCarry
		default:
			return ErrOtherListings
		}
	})
}

// build allocates a native, and has fill make its splitter.
func build(options Options, fill func(*native, *C.feedsplit_Options) error) (*native, error) {
	if err := checkOptions(options); err != nil {
		return nil, err
	}
	n := &native{
		heap:     (*C.feedsplit_Heap)(C.calloc(1, C.sizeof_feedsplit_Heap)),
		splitter: (*C.feedsplit_Splitter)(C.calloc(1, C.sizeof_feedsplit_Splitter)),
	}

	var pinner runtime.Pinner
	defer pinner.Unpin()
	lent := lendOptions(options, &pinner)
	if err := fill(n, &lent); err != nil {
		n.free()
		return nil, err
	}
	return n, nil
}

// The library refuses these options too, but wouldn't say which one, or call it by Go's name.
func checkOptions(options Options) error {
	if !C.feedsplit_can_be_listing(lendBytes([]byte(options.Listing))) {
		return fmt.Errorf("feedsplit: Listing is %q, but it must be an XML name without a prefix",
			options.Listing)
	}
	if options.Namespace != nil && !utf8.ValidString(*options.Namespace) {
		return fmt.Errorf("feedsplit: Namespace is %q, but it must be UTF-8 text", *options.Namespace)
	}
	if err := errors.Join(
		checkLimit("MaxDocumentBytes", options.MaxDocumentBytes),
		checkLimit("MaxBatchBytes", options.MaxBatchBytes),
		checkLimit("MaxBatchListings", options.MaxBatchListings),
		checkLimit("MaxNesting", options.MaxNesting),
		checkNames("Carry", options.Carry, options.Listing),
		checkNames("Omit", options.Omit, options.Listing),
	); err != nil {
		return err
	}
	if options.MaxBatchBytes < options.MaxDocumentBytes {
		return fmt.Errorf("feedsplit: MaxBatchBytes is %d, but it must be at least MaxDocumentBytes, "+
			"which is %d", options.MaxBatchBytes, options.MaxDocumentBytes)
	}
	return nil
}

func checkLimit(option string, limit int64) error {
	if largest := int64(C.feedsplit_largest_limit()); limit > largest {
		return fmt.Errorf("feedsplit: %s is %d, but it must be at most %d", option, limit, largest)
	}
	if limit < 1 {
		return fmt.Errorf("feedsplit: %s is %d, but it must be at least 1", option, limit)
	}
	return nil
}

func checkNames(option string, names []string, listing string) error {
	for _, name := range names {
		if !C.feedsplit_can_carry_or_omit(lendBytes([]byte(name)), lendBytes([]byte(listing))) {
			return fmt.Errorf("feedsplit: %s has %q, but each name in it must be an XML name "+
				"without a prefix, and not the listings' own", option, name)
		}
	}
	return nil
}

func (n *native) free() {
	C.feedsplit_free_heap(n.heap)
	C.free(unsafe.Pointer(n.heap))
	C.free(unsafe.Pointer(n.splitter))
}

func (n *native) offset() (int64, error) {
	var offset C.int64_t
	err := try(func() C.feedsplit_TryStatus {
		return C.feedsplit_try_Splitter_offset(n.heap, n.splitter, &offset)
	})
	return int64(offset), err
}

func (n *native) push(piece []byte) error {
	var result C.feedsplit_NothingOrFault
	err := try(func() C.feedsplit_TryStatus {
		return C.feedsplit_try_Splitter_push(n.heap, n.splitter, lendBytes(piece), &result)
	})
	if err == nil && result.kind == C.feedsplit_NothingOrFault_failed {
		return goFault(*(*C.feedsplit_Fault)(unsafe.Pointer(&result.anon0)))
	}
	return err
}

func (n *native) finish() error {
	return try(func() C.feedsplit_TryStatus {
		return C.feedsplit_try_Splitter_finish(n.heap, n.splitter)
	})
}

// nextBatch returns nil if no batch is ready.
func (n *native) nextBatch() (*Batch, error) {
	var result C.feedsplit_BatchOrNoneOrFault
	err := try(func() C.feedsplit_TryStatus {
		return C.feedsplit_try_Splitter_next_batch(n.heap, n.splitter, &result)
	})
	if err != nil {
		return nil, err
	}
	if result.kind == C.feedsplit_BatchOrNoneOrFault_failed {
		return nil, goFault(*(*C.feedsplit_Fault)(unsafe.Pointer(&result.anon0)))
	}

	found := (*C.feedsplit_BatchOrNone)(unsafe.Pointer(&result.anon0))
	if !found.is_some {
		return nil, nil
	}
	batch := goBatch(&found.value)
	return batch, try(func() C.feedsplit_TryStatus {
		return C.feedsplit_try_drop_Batch(n.heap, &found.value)
	})
}

func lendOptions(options Options, pinner *runtime.Pinner) C.feedsplit_Options {
	lent := C.feedsplit_Options{
		listing:            lendText(options.Listing, pinner),
		max_document_bytes: C.int64_t(options.MaxDocumentBytes),
		max_batch_bytes:    C.int64_t(options.MaxBatchBytes),
		max_batch_listings: C.int64_t(options.MaxBatchListings),
		max_nesting:        C.int64_t(options.MaxNesting),
	}
	if options.Namespace != nil {
		lent.namespace_.is_some = true
		lent.namespace_.value = lendText(*options.Namespace, pinner)
	}
	if len(options.Carry) > 0 {
		lent.carry = lendTexts(options.Carry, pinner)
	}
	if len(options.Omit) > 0 {
		lent.omit = lendTexts(options.Omit, pinner)
	}
	return lent
}

func lendTexts(texts []string, pinner *runtime.Pinner) C.feedsplit_TextList {
	lent := make([]C.feedsplit_Text, len(texts))
	for i, text := range texts {
		lent[i] = lendText(text, pinner)
	}
	pinner.Pin(&lent[0])
	return C.feedsplit_TextList{data: &lent[0], size: C.size_t(len(lent))}
}

func lendText(text string, pinner *runtime.Pinner) C.feedsplit_Text {
	data := unsafe.StringData(text)
	pinner.Pin(data)
	return C.feedsplit_Text{data: (*C.char)(unsafe.Pointer(data)), size: C.size_t(len(text))}
}

func lendBytes(data []byte) C.feedsplit_Bytes {
	return C.feedsplit_Bytes{data: (*C.uint8_t)(unsafe.SliceData(data)), size: C.size_t(len(data))}
}

// The functions below copy the library's values into Go's memory.

func goBatch(from *C.feedsplit_Batch) *Batch {
	batch := &Batch{
		Documents:  make([]Document, from.documents.size),
		Checkpoint: goBytes(from.checkpoint),
	}
	for i, each := range unsafe.Slice(from.documents.data, from.documents.size) {
		batch.Documents[i] = Document{int64(each.start), int64(each.end), goBytes(each.xml)}
	}
	for _, each := range unsafe.Slice(from.rejects.data, from.rejects.size) {
		reject := Reject{int64(each.start), int64(each.end), goText(each.tag), goFault(each.fault)}
		batch.Rejects = append(batch.Rejects, reject)
	}
	return batch
}

func goFault(from C.feedsplit_Fault) Fault {
	name := C.feedsplit_problem_name(from.problem)
	message := C.feedsplit_problem_message(from.problem)
	return Fault{
		Problem: C.GoStringN(name.data, C.int(name.size)),
		Message: C.GoStringN(message.data, C.int(message.size)),
		At:      int64(from.at),
	}
}

func goBytes(from C.feedsplit_U8List) []byte {
	return bytes.Clone(unsafe.Slice((*byte)(from.data), from.size))
}

func goText(from C.feedsplit_Text) string { return C.GoStringN(from.data, C.int(from.size)) }
