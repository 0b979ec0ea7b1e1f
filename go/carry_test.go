package feedsplit

import (
	"strings"
	"testing"
)

func carrying(names ...string) Options {
	options := DefaultOptions()
	options.Carry = names
	return options
}

func TestBadNamesToCarry(t *testing.T) {
	batches, err := importFeed(carrying("name", "région"), nil, twoHotels)
	must(t, err)

	for _, name := range []string{"g:name", "", "hotel", "1st", "a,b", "\xff"} {
		_, errNew := New(carrying("name", name), nil)
		_, errResume := Resume(carrying(name), batches[0].Checkpoint, nil)
		for _, err := range []error{errNew, errResume} {
			if err == nil || !strings.Contains(err.Error(), "Carry") {
				t.Errorf("got %v for %q", err, name)
			}
		}
	}
}
