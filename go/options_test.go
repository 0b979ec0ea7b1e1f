package feedsplit

import (
	"fmt"
	"reflect"
	"regexp"
	"strings"
	"testing"
)

// expectRefusal expects New and Resume to name the option and what's allowed, and no source code.
func expectRefusal(t *testing.T, options Options, name, allowed string) {
	t.Helper()
	source := regexp.MustCompile(`\.stet|\.go|where|[<>=_()]`)
	batches, err := importFeed(DefaultOptions(), nil, twoHotels)
	must(t, err)
	_, errNew := New(options, nil)
	_, errResume := Resume(options, batches[0].Checkpoint, nil)
	_, errResumeDamaged := Resume(options, nil, nil)
	for _, err := range []error{errNew, errResume, errResumeDamaged} {
		text := fmt.Sprint(err)
		if !strings.HasPrefix(text, "feedsplit: "+name+" ") || !strings.Contains(text, allowed) ||
			source.MatchString(text) {
			t.Errorf("wanted a plain error about %s, and got %v", name, err)
		}
	}
}

func TestBadOptions(t *testing.T) {
	for _, each := range []struct {
		name, allowed string
		spoil         func(*Options)
	}{
		{"MaxNesting", "at least 1", func(o *Options) { o.MaxNesting = 0 }},
		{"MaxDocumentBytes", "at least 1", func(o *Options) { o.MaxDocumentBytes = -1 }},
		{"MaxBatchBytes", "at least MaxDocumentBytes", func(o *Options) { o.MaxBatchBytes = 10 }},
		{"MaxBatchListings", "at least 1", func(o *Options) { o.MaxBatchListings = 0 }},
		{"Listing", "without a prefix", func(o *Options) { o.Listing = "a:b" }},
		{"Listing", "an XML name", func(o *Options) { o.Listing = "" }},
	} {
		options := DefaultOptions()
		each.spoil(&options)
		expectRefusal(t, options, each.name, each.allowed)
	}
}

func TestBadNames(t *testing.T) {
	for option, with := range map[string]func(...string) Options{"Carry": carrying, "Omit": omitting} {
		_, err := importFeed(with("name", "hotels", "région", "régions"), nil, twoHotels)
		must(t, err)

		const allowed = "an XML name without a prefix, and not the listings' own"
		for _, bad := range []string{"g:name", "g:hotels", "", "hotel", "1st", "a,b", "\xff"} {
			expectRefusal(t, with(bad), option, allowed)
			expectRefusal(t, with("name", bad), option, allowed)
		}
	}
}

func TestTwoBadOptionsAreOneError(t *testing.T) {
	options := omitting("hotel")
	options.MaxNesting = 0
	wanted := "feedsplit: MaxNesting is 0, but it must be at least 1\n" +
		`feedsplit: Omit has "hotel", but each name in it must be an XML name without a prefix, ` +
		"and not the listings' own"
	if _, err := New(options, nil); fmt.Sprint(err) != wanted {
		t.Errorf("got %v", err)
	}
}

// This goes by the fields of Options, so it covers one that's added later.
func TestEveryOptionIsRefusedByName(t *testing.T) {
	notUTF8 := "\xff"
	spoilers := []any{int64(0), int64(-1), int64(1<<63 - 1), notUTF8, &notUTF8, []string{notUTF8}}
	for _, field := range reflect.VisibleFields(reflect.TypeFor[Options]()) {
		tried := false
		for _, bad := range spoilers {
			if reflect.TypeOf(bad) == field.Type {
				options := DefaultOptions()
				reflect.ValueOf(&options).Elem().FieldByIndex(field.Index).Set(reflect.ValueOf(bad))
				expectRefusal(t, options, field.Name, "must be")
				tried = true
			}
		}
		if !tried {
			t.Errorf("there's no bad value to try for %s", field.Name)
		}
	}
}
