// These tests import from new goroutines, over and over, and side by side, as a service does.

package feedsplit

import (
	"encoding/hex"
	"errors"
	"fmt"
	"os"
	"os/exec"
	"reflect"
	"slices"
	"testing"
)

var (
	firstHotel  = document(18, 33, `<feed><city n="A"><hotel id="1"/></city></feed>`)
	secondHotel = document(33, 48, `<feed><city n="A"><hotel id="2"/></city></feed>`)
)

func importTwoHotels() error {
	batches, err := importFeed(DefaultOptions(), nil, twoHotels)
	return errors.Join(err, isOneBatch(batches, []Document{firstHotel, secondHotel}))
}

func TestFirstImportOfAProcess(t *testing.T) {
	if os.Getenv("FEEDSPLIT_NEW_PROCESS") != "" {
		inGoroutines(t, 1, importTwoHotels)
		return
	}

	for range 10 {
		child := exec.Command(os.Args[0], "-test.run=^"+t.Name()+"$")
		child.Env = append(os.Environ(), "FEEDSPLIT_NEW_PROCESS=1", "GORACE=atexit_sleep_ms=0")
		if output, err := child.CombinedOutput(); err != nil {
			t.Fatalf("%v\n%s", err, output)
		}
	}
}

func TestImportsInARow(t *testing.T) { inGoroutines(t, 100_000, importTwoHotels) }

func TestImportsSideBySide(t *testing.T) {
	inGoroutines(t, 10_000, slices.Repeat([]func() error{importTwoHotels}, 8)...)
}

func TestDefaultsAreTheCallersOwnCopy(t *testing.T) {
	wanted := Options{
		Listing:          "hotel",
		MaxDocumentBytes: 1_048_576,
		MaxBatchBytes:    4_194_304,
		MaxBatchListings: 1000,
		MaxNesting:       8,
	}
	inGoroutines(t, 2, func() error {
		options := DefaultOptions()
		if !reflect.DeepEqual(options, wanted) {
			return fmt.Errorf("got %+v", options)
		}
		options.Listing, options.Namespace, options.MaxNesting = "city", new(string), 1
		_, err := importFeed(options, nil, twoHotels)
		return err
	})
}

func TestResumeInAnotherGoroutine(t *testing.T) {
	// Callers have checkpoints saved, so these bytes have to go on working.
	saved, err := hex.DecodeString("84da2314a86eb058bd82ad426dc7182158213c666565643e3c63697479206e3d22" +
		"41223e3c686f74656c2069643d2231222f3ea203784c64bc88bee0463c666565643ec0a108e04c3c63697479206e3d" +
		"2241223ec053afe045686f74656cfe62fc5b")
	must(t, err)

	var checkpoint []byte
	inGoroutines(t, 1, func() error {
		batches, err := importFeed(DefaultOptions(), nil, twoHotels[:40])
		if fault, _ := err.(Fault); fault.Problem != "truncated" || fault.At != 40 {
			return fmt.Errorf("got %v", err)
		}
		if err := isOneBatch(batches, []Document{firstHotel}); err != nil {
			return err
		}
		checkpoint = batches[0].Checkpoint
		return nil
	})

	for _, from := range [][]byte{checkpoint, saved} {
		inGoroutines(t, 1, func() error {
			batches, err := importFeed(DefaultOptions(), from, twoHotels)
			return errors.Join(err, isOneBatch(batches, []Document{secondHotel}))
		})
	}
}

func TestDifferentImportsSideBySide(t *testing.T) {
	withNamespace := func() error {
		options, namespace := DefaultOptions(), "urn:h"
		options.Namespace = &namespace
		feed := `<feed xmlns="urn:h"><hotel id="1"/><hotel xmlns="urn:o" id="2"/></feed>`
		batches, err := importFeed(options, nil, feed)
		hotel := document(20, 35, `<feed xmlns="urn:h"><hotel id="1"/></feed>`)
		return errors.Join(err, isOneBatch(batches, []Document{hotel}))
	}
	withReject := func() error {
		feed := `<feed><hotel id="1">A & B</hotel><hotel id="2"/></feed>`
		batches, err := importFeed(DefaultOptions(), nil, feed)
		hotel := document(33, 48, `<feed><hotel id="2"/></feed>`)
		fault := Fault{"bad_reference", "an & doesn't begin a valid reference", 22}
		reject := Reject{6, 33, `<hotel id="1">`, fault}
		return errors.Join(err, isOneBatch(batches, []Document{hotel}, reject))
	}
	inGoroutines(t, 10_000, withNamespace, withReject)
}
