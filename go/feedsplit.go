// Package feedsplit cuts one enormous XML feed into small standalone documents.
//
// Write the feed's bytes to a Splitter, and call Finish at the end of the download.
package feedsplit

import (
	"errors"
	"fmt"
	"sync"
)

// Options say what a listing is, and set the limits. Start from DefaultOptions.
type Options struct {
	// Listing is the listings' element name, without a prefix.
	Listing string
	// Namespace is the listings' namespace. Nil matches any, and "" only names that have none.
	Namespace *string
	// A listing whose document would be larger than MaxDocumentBytes is rejected.
	MaxDocumentBytes int64
	// MaxBatchBytes is the most that a batch's documents add up to.
	MaxBatchBytes int64
	// MaxBatchListings is the most listings in a batch, counting the rejected ones.
	MaxBatchListings int64
	// MaxNesting is how many listings may be open inside one another before the outermost is taken
	// to have lost its end tag.
	MaxNesting int64
	// Carry is the names, without prefixes, of the ancestors' children that go into each document,
	// such as a city's name. Their order and repeats don't matter.
	Carry []string
	// Omit is the names, without prefixes, of the ancestors to leave out of each document, such as
	// hotels. The root stays, and so does one that has an xml:base, or gives the document a detail,
	// or a namespace, a language or an xml:space that it needs.
	Omit []string
}

// A Batch belongs to whoever receives it. Both of its lists are in the feed's order.
type Batch struct {
	Documents []Document
	Rejects   []Reject
	// Checkpoint is what Resume takes, to give the listings after these. Save it only once this
	// batch and all those before it are stored.
	Checkpoint []byte
}

// A Document is one listing inside copies of its ancestors' tags, with the details that Carry names
// and without the wrappers that Omit does.
type Document struct {
	Start, End int64 // The listing's offsets in the feed.
	XML        []byte
}

// A Reject is a stretch of the feed that couldn't be made into a document.
type Reject struct {
	Start, End int64
	Tag        string // The beginning of its first tag, which usually says which listing it was.
	Fault      Fault
}

// A Fault says why a listing was rejected or, as an error, why a feed can't be read any further.
type Fault struct {
	Problem string // A name such as "bad_reference" or "truncated".
	Message string
	At      int64 // The offset of the byte where it showed.
}

func (f Fault) Error() string { return fmt.Sprintf("at byte %d, %s", f.At, f.Message) }

var (
	ErrClosed            = errors.New("feedsplit: the splitter is closed")
	ErrDamagedCheckpoint = errors.New("feedsplit: the checkpoint is damaged")
	ErrOtherListings     = errors.New("feedsplit: the checkpoint is for listings of another name or namespace")
	ErrOtherCarry        = errors.New("feedsplit: the checkpoint is for another set of names in Carry")
)

// The library copies what it's pushed, so a larger write is passed on in pieces of this size.
const maxPush = 1 << 20

// A Splitter reads one feed. Its methods may be called from any goroutine, and take turns.
type Splitter struct {
	mutex  sync.Mutex
	native *native
	handle func(Batch) error
	err    error
}

// New returns a Splitter for a feed's first byte. Write and Finish call handle with each batch, in
// order. It mustn't call the Splitter, and an error from it stops the Splitter for good.
func New(options Options, handle func(Batch) error) (*Splitter, error) {
	native, err := newNative(options)
	if err != nil {
		return nil, err
	}
	return &Splitter{native: native, handle: handle}, nil
}

// Resume is like New, but for the listings after a batch. Write the feed from Offset on. The limits
// and Omit may differ from before, but the listings' name and namespace can't, and nor can the set
// of names in Carry.
func Resume(options Options, checkpoint []byte, handle func(Batch) error) (*Splitter, error) {
	native, err := resumeNative(options, checkpoint)
	if err != nil {
		return nil, err
	}
	return &Splitter{native: native, handle: handle}, nil
}

// Offset returns the offset in the feed of the next byte to write.
func (s *Splitter) Offset() (offset int64, err error) {
	err = s.use(func() error {
		offset, err = s.native.offset()
		return err
	})
	return offset, err
}

// Write takes the feed's next bytes, which may be cut anywhere. If the feed can't be read any
// further, it hands over the listings before that point and returns a Fault.
func (s *Splitter) Write(bytes []byte) (written int, err error) {
	err = s.use(func() error {
		for written < len(bytes) {
			piece := bytes[written:min(written+maxPush, len(bytes))]
			if err := s.native.push(piece); err != nil {
				return err
			}
			written += len(piece)
			if err := s.drain(); err != nil {
				return err
			}
		}
		return nil
	})
	return written, err
}

// Finish says that no more bytes will come, and hands over the last batches. It returns nil only if
// the feed reads as whole, and a Fault whose Problem is "truncated" if it stopped early.
func (s *Splitter) Finish() error {
	return s.use(func() error {
		if err := s.native.finish(); err != nil {
			return err
		}
		return s.drain()
	})
}

// Close frees the Splitter's memory. It drops any listings that weren't handed over.
func (s *Splitter) Close() {
	s.mutex.Lock()
	defer s.mutex.Unlock()
	if s.native != nil {
		s.native.free()
		s.native, s.err = nil, ErrClosed
	}
}

var errInterrupted = errors.New("feedsplit: an earlier call didn't return")

// use runs one call at a time, and none after one has failed. Carrying on past a batch that wasn't
// handled would lose its listings, so a panic in the handler counts as a failure too.
func (s *Splitter) use(call func() error) error {
	s.mutex.Lock()
	defer s.mutex.Unlock()
	if s.err == nil {
		s.err = errInterrupted
		s.err = call()
	}
	return s.err
}

func (s *Splitter) drain() error {
	for {
		batch, err := s.native.nextBatch()
		if batch == nil {
			return err
		}
		if err := s.handle(*batch); err != nil {
			return err
		}
	}
}
