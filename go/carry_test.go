package feedsplit

import (
	"errors"
	"strings"
	"testing"
)

func TestResumeWithDetails(t *testing.T) {
	const feed = `<feed><name>Nice</name><name>Nizza</name><currency/><hotel id="1"/>` +
		`<name>Lyon</name><name>Lione</name><hotel id="2"/></feed>`
	first := document(52, 67, `<feed><name>Nice</name><name>Nizza</name><currency/><hotel id="1"/></feed>`)
	second := document(102, 117, `<feed><currency/><name>Lyon</name><name>Lione</name><hotel id="2"/></feed>`)

	options := carrying("name", "currency")
	options.MaxBatchListings = 1
	whole, err := importFeed(options, nil, feed)
	must(t, errors.Join(err, isOneBatch(whole[:1], []Document{first})))

	rest, err := importFeed(carrying("currency", "name", "name"), whole[0].Checkpoint, feed)
	must(t, errors.Join(err, isOneBatch(rest, []Document{second})))

	for _, other := range []Options{carrying("name"), carrying()} {
		if _, err := Resume(other, whole[0].Checkpoint, nil); err != ErrOtherCarry {
			t.Errorf("got %v for %q", err, other.Carry)
		}
	}
}

func TestBrokenDetailsMessage(t *testing.T) {
	batches, err := importFeed(carrying("name"), nil, "<city><name>A & B</name><hotel/></city>")
	must(t, err)
	reject := batches[0].Rejects[0]
	if reject.Start != 24 || reject.End != 32 || reject.Fault.Problem != "broken_ancestor" ||
		reject.Fault.At != 14 || !strings.Contains(reject.Fault.Message, "detail") {
		t.Errorf("got %+v", reject)
	}
}
