package feedsplit

import (
	"strings"
	"testing"
)

func omitting(names ...string) Options {
	options := DefaultOptions()
	options.Omit = names
	return options
}

func TestBadNamesToOmit(t *testing.T) {
	batches, err := importFeed(omitting("hotels", "régions"), nil, twoHotels)
	must(t, err)

	for _, name := range []string{"g:hotels", "", "hotel", "1st", "a,b", "\xff"} {
		_, errNew := New(omitting("cities", name), nil)
		_, errResume := Resume(omitting(name), batches[0].Checkpoint, nil)
		for _, err := range []error{errNew, errResume} {
			if err == nil || !strings.Contains(err.Error(), "Omit") {
				t.Errorf("got %v for %q", err, name)
			}
		}
	}
}
