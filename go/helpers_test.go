package feedsplit

import (
	"fmt"
	"io"
	"reflect"
	"strings"
	"sync"
	"testing"
)

const declaration = `<?xml version="1.0" encoding="UTF-8"?>`

const sample = `<feed xmlns="urn:feed" xmlns:g="urn:geo" xml:lang="fr"><city name="Nice">` +
	`<hotel id="1"><g:lat>43.7</g:lat></hotel><hotel id="2">B&B</hotel>` +
	`<hotel xmlns="urn:other"/></city></feed>`

const twoHotels = `<feed><city n="A"><hotel id="1"/><hotel id="2"/></city></feed>`

func carrying(names ...string) Options {
	options := DefaultOptions()
	options.Carry = names
	return options
}

func omitting(names ...string) Options {
	options := DefaultOptions()
	options.Omit = names
	return options
}

// collect returns a Splitter, and the list to which it adds its batches.
func collect(t *testing.T, options Options) (*Splitter, *[]Batch) {
	var batches []Batch
	splitter, err := New(options, func(batch Batch) error {
		batches = append(batches, batch)
		return nil
	})
	must(t, err)
	t.Cleanup(splitter.Close)
	return splitter, &batches
}

func must(t *testing.T, err error) {
	t.Helper()
	if err != nil {
		t.Fatal(err)
	}
}

func document(start, end int64, root string) Document {
	return Document{start, end, []byte(declaration + root)}
}

// importFeed follows the README's example, and resumes if it's given a checkpoint.
func importFeed(options Options, checkpoint []byte, feed string) (batches []Batch, err error) {
	store := func(batch Batch) error {
		batches = append(batches, batch)
		return nil
	}
	var splitter *Splitter
	if checkpoint == nil {
		splitter, err = New(options, store)
	} else {
		splitter, err = Resume(options, checkpoint, store)
	}
	if err != nil {
		return nil, err
	}
	defer splitter.Close()

	offset, err := splitter.Offset()
	if err == nil {
		_, err = io.Copy(splitter, strings.NewReader(feed[offset:]))
	}
	if err == nil {
		err = splitter.Finish()
	}
	return batches, err
}

// isOneBatch returns an error unless there's one batch, with just these listings.
func isOneBatch(batches []Batch, documents []Document, rejects ...Reject) error {
	if len(batches) != 1 || !reflect.DeepEqual(batches[0].Documents, documents) ||
		!reflect.DeepEqual(batches[0].Rejects, rejects) {
		return fmt.Errorf("got %+v", batches)
	}
	return nil
}

// inGoroutines repeats each job in a new goroutine of its own, and waits for them all.
func inGoroutines(t *testing.T, times int, jobs ...func() error) {
	var group sync.WaitGroup
	for _, job := range jobs {
		group.Add(1)
		go func() {
			defer group.Done()
			for range times {
				if err := job(); err != nil {
					t.Error(err)
					return
				}
			}
		}()
	}
	group.Wait()
}
