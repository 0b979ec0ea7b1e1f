//go:build !race

// These tests are about time and memory, which the race detector would distort.

package feedsplit

import (
	"fmt"
	"io"
	"reflect"
	"strings"
	"syscall"
	"testing"
	"time"
)

func peakMegabytes(t *testing.T) int64 {
	var usage syscall.Rusage
	must(t, syscall.Getrusage(syscall.RUSAGE_SELF, &usage))
	return usage.Maxrss >> 10
}

// stream writes a start, many copies of a middle and an end, in pieces as a download would.
func stream(t *testing.T, splitter *Splitter, start, middle string, copies int, end string) error {
	began, block := time.Now(), []byte(middle)
	_, err := io.WriteString(splitter, start)
	for i := 0; i < copies && err == nil; i++ {
		for at := 0; at < len(block) && err == nil; at += 32 << 10 {
			_, err = splitter.Write(block[at:min(at+32<<10, len(block))])
		}
	}
	io.WriteString(splitter, end)
	err = splitter.Finish() // This repeats any earlier error.

	megabytes := float64(len(middle)*copies) / 1e6
	t.Logf("%.0f MB at %.0f MB/s, peak memory %d MB",
		megabytes, megabytes/time.Since(began).Seconds(), peakMegabytes(t))
	if peakMegabytes(t) > 200 {
		t.Error("that's too much memory")
	}
	return err
}

func TestFeedOfFiveGigabytes(t *testing.T) {
	room := `<room id="12" beds="2"><name>Double</name><price currency="EUR">120.00</price></room>` + "\n"
	hotel := `<hotel id="1"><name>Hôtel du Parc</name><g:point g:lat="43.7" g:lon="7.26"/><about><![CDATA[` +
		strings.Repeat("<p>A quiet hotel, près de la plage.</p>", 12) + "]]></about>\n" +
		strings.Repeat(room, 12) + "</hotel>\n"
	start := `<feed xmlns="urn:hotels" xmlns:g="urn:geo"><country code="FR">`
	city := `<city name="Nice">` + strings.Repeat(hotel, 499) + `<hotel id="broken"></city>`
	end := "</country></feed>"
	cities := 5_000_000_000 / len(city)

	var documents, rejects int
	var previous, last Batch
	splitter, err := New(DefaultOptions(), func(batch Batch) error {
		documents, rejects = documents+len(batch.Documents), rejects+len(batch.Rejects)
		previous, last = last, batch
		return nil
	})
	must(t, err)
	defer splitter.Close()
	must(t, stream(t, splitter, start, city, cities, end))
	if documents != 499*cities || rejects != cities {
		t.Errorf("got %d documents and %d rejects from %d cities", documents, rejects, cities)
	}

	// Resume from an offset that doesn't fit in 32 bits.
	var again []Batch
	resumed, err := Resume(DefaultOptions(), previous.Checkpoint, func(batch Batch) error {
		again = append(again, batch)
		return nil
	})
	must(t, err)
	defer resumed.Close()
	offset, err := resumed.Offset()
	must(t, err)
	tail := strings.Repeat(city, 4) + end
	missing := len(start) + cities*len(city) + len(end) - int(offset)
	_, err = io.WriteString(resumed, tail[len(tail)-missing:])
	must(t, err)
	must(t, resumed.Finish())
	if len(again) != 1 || !reflect.DeepEqual(again[0], last) {
		t.Errorf("got %d batches that aren't the last one", len(again))
	}
}

// A hostile feed has a start, many copies of a middle and an end, inside its root.
type hostile struct {
	name, start, middle string
	copies              int
	end                 string
	documents, rejects  int
}

// run streams the feed in a subtest, and counts what it gives. It passes each batch to any checks.
func (h hostile) run(t *testing.T, options Options, root string, checks ...func(Batch) error) {
	t.Run(h.name, func(t *testing.T) {
		var documents, rejects int
		splitter, err := New(options, func(batch Batch) error {
			documents, rejects = documents+len(batch.Documents), rejects+len(batch.Rejects)
			for _, check := range checks {
				if err := check(batch); err != nil {
					return err
				}
			}
			return nil
		})
		must(t, err)
		defer splitter.Close()
		must(t, stream(t, splitter, root+h.start, h.middle, h.copies, h.end+"</feed>"))
		if documents != h.documents || rejects != h.rejects {
			t.Errorf("got %d documents and %d rejects", documents, rejects)
		}
	})
}

// No number or size of details may fill the memory or a checkpoint, or take quadratic time.
func TestHostileDetails(t *testing.T) {
	many := strings.Repeat
	large := "<name>" + many("a", 1_000_000) + "</name>"

	for _, each := range []hostile{
		{"endless text", "<name>", many("a", 1<<20), 500, "</name><hotel/><name/><hotel/>", 1, 1},
		{"endless section", "<name><![CDATA[", many("</name>", 1<<17), 500, "]]></name><hotel/>", 0, 1},
		{"endless children", "<name>", many("<a>b</a>", 1<<17), 20, "<hotel/></name>", 1, 0},
		{"endless details", "", many("<name/>", 1<<17), 20, "<hotel/><name/><hotel/>", 1, 1},
		{"endless replacements", "", large + "<hotel/>", 250, "", 250, 0},
		{"large details at each depth", "", "<a>" + large, 500, "<hotel/>" + many("</a>", 500), 0, 1},
		{"nested details", "", many("<name>", 70_000) + many("</name>", 70_000) + "<hotel/>", 10, "", 0, 10},
		{"strays after many details", many("<currency/>", 90_000) + "<hotel/>", many("<name/></hotel>", 1000), 100, "<hotel/>", 2, 100_000},
	} {
		each.run(t, carrying("name", "currency"), "<feed>", func(batch Batch) error {
			if len(batch.Checkpoint) > 2<<20 {
				return fmt.Errorf("got a checkpoint of %d bytes", len(batch.Checkpoint))
			}
			return nil
		})
	}
}

// Choosing wrappers mustn't take quadratic time, and those left out mustn't fill a batch's memory.
func TestHostileWrappers(t *testing.T) {
	var declarations, uses, chain strings.Builder
	for i := range 15_000 {
		fmt.Fprintf(&declarations, ` xmlns:p%d="u"`, i)
		fmt.Fprintf(&uses, `<p%d:a/>`, i)
		fmt.Fprintf(&chain, `<hotels p%d:a="" xmlns:p%d="u">`, i, i+1)
	}
	many := strings.Repeat

	for _, each := range []struct {
		name, start, hotel string
		copies, depth      int
		stay               bool
	}{
		{"large wrapper", "<hotels a='" + many("a", 1_000_000) + "'>", "<hotel/>", 3000, 1, false},
		{"deep wrappers", many("<hotels>", 60_000), "<hotel/>", 100, 60_000, false},
		{"deep repeats", many(`<hotels xmlns:p0="u">`, 34_000), "<p0:hotel/>", 20, 34_000, false},
		{"chain of prefixes", chain.String(), "<p15000:hotel/>", 20, 15_000, true},
		{"many prefixes", "<hotels" + declarations.String() + ">", "<hotel>" + many(uses.String(), 4) + "</hotel>", 20, 1, true},
		{"deep hotel", `<hotels xmlns:q="u">`, "<hotel>" + many(`<q:a xmlns:q="v">`, 45_000) + many("</q:a>", 45_000) + "</hotel>", 20, 1, false},
		{"many references", `<hotels xmlns:q="u">`, "<hotel>" + many("&#97;<!---->", 80_000) + " q&#58;</hotel>", 20, 1, true},
		{"many colons", `<hotels xmlns:q="u">`, "<hotel>" + many("a", 500_000) + many(":", 500_000) + "</hotel>", 20, 1, false},
	} {
		const root = `<feed xmlns:p0="u">`
		end := many("</hotels>", each.depth)
		want := declaration + root + each.hotel + "</feed>"
		if each.stay {
			want = declaration + root + each.start + each.hotel + end + "</feed>"
		}

		feed := hostile{each.name, each.start, each.hotel, each.copies, end, each.copies, 0}
		feed.run(t, omitting("hotels"), root, func(batch Batch) error {
			for _, document := range batch.Documents {
				if string(document.XML) != want {
					return fmt.Errorf("the document from byte %d is wrong", document.Start)
				}
			}
			return nil
		})
	}
}

// Each of these would take hours, or all the memory, if it met quadratic or unbounded code.
func TestHostileFeeds(t *testing.T) {
	var attributes, prefixes strings.Builder
	for i := range 30_000 {
		fmt.Fprintf(&attributes, ` a%d=""`, i)
		fmt.Fprintf(&prefixes, ` xmlns:p%d="u%d" p%d:a=""`, i, i, i)
	}
	many := strings.Repeat

	for _, each := range []hostile{
		{"endless text", "<hotel>", many("a", 1<<20), 500, "</hotel>", 0, 1},
		{"endless attribute", "<hotel a='", many("a>", 1<<19), 500, "'></hotel>", 0, 1},
		{"endless comment", "<!--", many("<hotel>", 1<<17), 500, "-->", 0, 0},
		{"endless instruction name", "<?", many("a", 1<<20), 250, ":b/><hotel/>", 1, 0},
		{"endless overrun", "<hotel><![CDATA[</feed>", many("<feed><a><![CDATA[", 1<<16), 250, "]]></hotel><hotel/>", 0, 2},
		{"endless tag in an overrun", "<hotel><!--<!--<feed a='", many("a>", 1<<19), 250, "'></feed>--></hotel><hotel/>", 1, 1},
		{"endless overruns", "<hotel>", many("<!--</feed><!-- -->", 1<<16), 100, "</hotel><hotel/>", 0, 2},
		{"endless nesting", "<hotel>", many("<a>", 1<<18), 40, "</hotel>", 0, 1},
		{"stray end tags", "<hotel>" + many("<a>", 1<<18), many("</b>", 1<<18), 10, "</hotel>", 0, 1},
		{"no end tags", "", many("<hotel><a>b", 1000), 200, "", 0, 200_000},
		{"endless nesting past listings", "<hotel>", many(many("<feed>", 1000)+"<hotel/><</feed>", 100), 100, "</hotel>", 0, 1},
		{"endless nesting past damage", "<hotel>", many("<hotel/>"+many("<a>", 1000)+"< ", 100), 100, "</hotel>", 0, 1},
		{"end tags in doubt", "", many("<city><hotel><city></hotel></city>", 1000), 200, "", 0, 200_000},
		{"extra end tags in a deep town", "<city><hotel></city>" + many("<a>", 100_000) + "<hotel/>", many("</hotel>", 1000), 60, many("</a>", 100_000), 1, 60_001},
		{"odd quotes", "", many("<city n='L'A'><hotel/></city>", 1000), 200, "", 0, 200_000},
		{"many attributes", "", "<hotel" + attributes.String() + "/>", 20, "", 20, 0},
		{"many prefixes", "", "<hotel" + prefixes.String() + "/>", 20, "", 20, 0},
		{"overruns in deep ancestors", many("<a>", 100_000) + "<hotel>", many("<!--</a></b><!-- -->", 1<<16), 10, "</hotel><hotel/>" + many("</a>", 100_000), 0, 2},
		{"deep ancestors", many("<a>", 100_000), "<hotel/>", 100, many("</a>", 100_000), 100, 0},
	} {
		each.run(t, DefaultOptions(), "<feed>")
	}
}

func TestLongTagOneByteAtATime(t *testing.T) {
	splitter, batches := collect(t, DefaultOptions())
	for _, each := range []byte("<hotel a='" + strings.Repeat(">", 1_000_000) + "'/>") {
		_, err := splitter.Write([]byte{each})
		must(t, err)
	}
	must(t, splitter.Finish())
	if len(*batches) != 1 || len((*batches)[0].Documents) != 1 {
		t.Errorf("got %d batches", len(*batches))
	}
}
