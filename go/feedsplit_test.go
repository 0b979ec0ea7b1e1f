package feedsplit

import (
	"encoding/xml"
	"errors"
	"fmt"
	"io"
	"reflect"
	"strings"
	"sync"
	"testing"
	"testing/iotest"
)

func TestSplit(t *testing.T) {
	options, namespace := DefaultOptions(), "urn:feed"
	options.Namespace = &namespace
	splitter, batches := collect(t, options)
	_, err := io.Copy(splitter, iotest.OneByteReader(strings.NewReader(sample)))
	must(t, err)
	must(t, splitter.Finish())
	splitter.Close() // A batch outlives its Splitter.

	batch := (*batches)[0]
	if len(*batches) != 1 || len(batch.Documents) != 1 || len(batch.Rejects) != 1 {
		t.Fatalf("got %+v", *batches)
	}

	var feed struct {
		Lang string `xml:"http://www.w3.org/XML/1998/namespace lang,attr"`
		City struct {
			Name  string `xml:"name,attr"`
			Hotel struct {
				Lat string `xml:"urn:geo lat"`
			} `xml:"urn:feed hotel"`
		} `xml:"city"`
	}
	must(t, xml.Unmarshal(batch.Documents[0].XML, &feed))
	if feed.Lang != "fr" || feed.City.Name != "Nice" || feed.City.Hotel.Lat != "43.7" {
		t.Errorf("got %+v", feed)
	}

	reject := batch.Rejects[0]
	if sample[reject.Start:reject.End] != `<hotel id="2">B&B</hotel>` ||
		reject.Tag != `<hotel id="2">` || reject.Fault.Problem != "bad_reference" ||
		sample[reject.Fault.At] != '&' {
		t.Errorf("got %+v", reject)
	}
}

func TestQuotedTagEndsWithAWholeCharacter(t *testing.T) {
	feed := `<f><hotel id="` + strings.Repeat("é", 100) + `">&</hotel></f>`
	batches, err := importFeed(DefaultOptions(), nil, feed)
	fault := Fault{"bad_reference", "an & doesn't begin a valid reference", 216}
	reject := Reject{3, 225, `<hotel id="` + strings.Repeat("é", 94), fault}
	must(t, errors.Join(err, isOneBatch(batches, []Document{}, reject)))
}

func TestDocumentAtItsLimit(t *testing.T) {
	const feed = "<f><hotel/></f>"
	options := DefaultOptions()
	options.MaxDocumentBytes = 53
	batches, err := importFeed(options, nil, feed)
	must(t, errors.Join(err, isOneBatch(batches, []Document{document(3, 11, feed)})))

	options.MaxDocumentBytes = 52
	batches, err = importFeed(options, nil, feed)
	reject := Reject{3, 11, "<hotel/>", Fault{"too_large", "it doesn't fit in max_document_bytes", 3}}
	must(t, errors.Join(err, isOneBatch(batches, []Document{}, reject)))
}

func TestTruncatedFeed(t *testing.T) {
	splitter, batches := collect(t, DefaultOptions())
	_, err := io.WriteString(splitter, sample[:120])
	must(t, err)

	var fault Fault
	if !errors.As(splitter.Finish(), &fault) || fault.Problem != "truncated" || fault.At != 120 {
		t.Errorf("got %+v", fault)
	}
	if len(*batches) != 1 {
		t.Errorf("got %+v", *batches)
	}
}

func TestResume(t *testing.T) {
	options := DefaultOptions()
	options.MaxBatchListings = 1
	whole, err := importFeed(options, nil, sample)
	must(t, err)
	checkpoint := whole[0].Checkpoint

	rest, err := importFeed(options, checkpoint, sample)
	must(t, err)
	if len(rest) != 2 || !reflect.DeepEqual(rest, whole[1:]) {
		t.Errorf("got %+v", rest)
	}

	for _, damaged := range [][]byte{nil, checkpoint[1:]} {
		if _, err := Resume(options, damaged, nil); err != ErrDamagedCheckpoint {
			t.Errorf("got %v", err)
		}
	}
	options.Namespace = new(string)
	if _, err := Resume(options, checkpoint, nil); err != ErrOtherListings {
		t.Errorf("got %v", err)
	}
}

func TestNoBatchFollowsOneThatFailed(t *testing.T) {
	options, full, calls := DefaultOptions(), errors.New("the disk is full"), 0
	options.MaxBatchListings = 1
	splitter, err := New(options, func(Batch) error { calls++; return full })
	must(t, err)
	defer splitter.Close()

	_, err = io.WriteString(splitter, sample)
	if err != full || splitter.Finish() != full || calls != 1 {
		t.Errorf("got %v after %d calls", err, calls)
	}
}

func TestNoCallFollowsAHandlersPanic(t *testing.T) {
	calls := 0
	splitter, err := New(DefaultOptions(), func(Batch) error { calls++; panic("a bug") })
	must(t, err)
	_, err = io.WriteString(splitter, "<f><hotel/></f>")
	must(t, err)
	func() {
		defer func() {
			if reason := recover(); reason != "a bug" {
				t.Errorf("recovered %v", reason)
			}
		}()
		splitter.Finish()
	}()

	errFinish := splitter.Finish()
	_, errWrite := io.WriteString(splitter, "more")
	_, errOffset := splitter.Offset()
	for _, err := range []error{errFinish, errWrite, errOffset} {
		if fmt.Sprint(err) != "feedsplit: an earlier call didn't return" {
			t.Errorf("got %v", err)
		}
	}

	splitter.Close()
	splitter.Close()
	if err := splitter.Finish(); err != ErrClosed || calls != 1 {
		t.Errorf("got %v after %d calls", err, calls)
	}
}

func TestCallersAtOnce(t *testing.T) {
	options := DefaultOptions()
	options.MaxBatchListings = 1
	splitter, batches := collect(t, options)
	_, err := io.WriteString(splitter, "<feed>")
	must(t, err)

	var group sync.WaitGroup
	for range 8 {
		group.Add(1)
		go func() {
			defer group.Done()
			own, _ := collect(t, options)
			for range 500 {
				io.WriteString(splitter, "<hotel>a</hotel>")
				io.WriteString(own, "<hotel>")
			}
		}()
	}
	group.Wait()

	_, err = io.WriteString(splitter, "</feed>")
	must(t, err)
	must(t, splitter.Finish())
	if len(*batches) != 4000 {
		t.Errorf("got %d batches", len(*batches))
	}

	splitter.Close()
	if _, err := splitter.Write([]byte("more")); err != ErrClosed {
		t.Errorf("got %v", err)
	}
}
