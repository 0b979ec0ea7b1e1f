package main

import (
	"flag"
	"fmt"
	"net/http"
	"net/http/httptest"
	"os"
	"path/filepath"
	"strings"
	"testing"
	"time"

	"feedsplit"
)

const hotels = 300

func feed() string {
	var text strings.Builder
	text.WriteString("<feed><currency>EUR</currency>")
	for i := range hotels {
		fmt.Fprintf(&text, `<city id="%d"><name>%d</name><hotel id="%d"/><hotel>B&B</hotel></city>`, i, i, i)
	}
	return text.String() + "</feed>"
}

// flaky drops the connection once it has written a few thousand bytes.
type flaky struct{ http.ResponseWriter }

func (f flaky) Write(bytes []byte) (int, error) {
	const limit = 3001
	if len(bytes) <= limit {
		return f.ResponseWriter.Write(bytes)
	}
	f.ResponseWriter.Write(bytes[:limit])
	f.ResponseWriter.(http.Flusher).Flush()
	panic(http.ErrAbortHandler)
}

// serve starts a flaky server, which lets prepare see each request first.
func serve(t *testing.T, prepare func(http.ResponseWriter, *http.Request)) string {
	server := httptest.NewServer(http.HandlerFunc(func(w http.ResponseWriter, r *http.Request) {
		prepare(w, r)
		http.ServeContent(flaky{w}, r, "feed.xml", time.Time{}, strings.NewReader(feed()))
	}))
	t.Cleanup(server.Close)
	return server.URL
}

// attempt runs a new importer, as a new process would.
func attempt(source, folder string) (progress, error) {
	im := &importer{folder: folder}
	err := im.run(source, feedsplit.DefaultOptions())
	return im.progress, err
}

func TestBrokenDownloads(t *testing.T) {
	url, folder := serve(t, func(http.ResponseWriter, *http.Request) {}), t.TempDir()
	failures := 0
	for ; failures < 20; failures++ {
		if _, err := attempt(url, folder); err == nil {
			break
		}
	}

	// One more run finds nothing left to do.
	done, err := attempt(url, folder)
	if err != nil || failures < 5 || done.Imported != hotels || done.Rejected != hotels {
		t.Fatalf("got %+v and %v after %d failures", done, err, failures)
	}

	files, _ := filepath.Glob(filepath.Join(folder, "*.xml"))
	if len(files) != hotels {
		t.Fatalf("got %d files", len(files))
	}
	for i, file := range files {
		got, _ := os.ReadFile(file)
		want := fmt.Sprintf(`<feed><city id="%d"><hotel id="%d"/></city></feed>`, i, i)
		if !strings.HasSuffix(string(got), want) {
			t.Errorf("got %s", got)
		}
	}
}

func TestBrokenDownloadsWithDetails(t *testing.T) {
	options, flags := feedsplit.DefaultOptions(), flag.NewFlagSet("importer", flag.PanicOnError)
	defineFlags(flags, &options)
	flags.Parse([]string{"-carry", "name,currency"})

	url, folder := serve(t, func(http.ResponseWriter, *http.Request) {}), t.TempDir()
	failures := 0
	for failures < 20 && (&importer{folder: folder}).run(url, options) != nil {
		failures++
	}

	files, _ := filepath.Glob(filepath.Join(folder, "*.xml"))
	if failures < 5 || failures == 20 || len(files) != hotels {
		t.Fatalf("got %d files after %d failures", len(files), failures)
	}
	for i, file := range files {
		got, _ := os.ReadFile(file)
		want := fmt.Sprintf(`<feed><currency>EUR</currency><city id="%d"><name>%d</name>`+
			`<hotel id="%d"/></city></feed>`, i, i, i)
		if !strings.HasSuffix(string(got), want) {
			t.Errorf("got %s", got)
		}
	}
}

func TestOmitAfterBrokenDownload(t *testing.T) {
	options, flags := feedsplit.DefaultOptions(), flag.NewFlagSet("importer", flag.PanicOnError)
	defineFlags(flags, &options)
	flags.Parse([]string{"-omit", "cities,city", "-omit", "", "-omit", "hotels"})

	url, folder := serve(t, func(http.ResponseWriter, *http.Request) {}), t.TempDir()
	first, _ := attempt(url, folder)
	failures := 0
	for failures < 20 && (&importer{folder: folder}).run(url, options) != nil {
		failures++
	}

	files, _ := filepath.Glob(filepath.Join(folder, "*.xml"))
	if first.Imported == 0 || failures == 0 || failures == 20 || len(files) != hotels {
		t.Fatalf("got %d and then %d files after %d failures", first.Imported, len(files), failures)
	}
	for i, file := range files {
		got, _ := os.ReadFile(file)
		want := fmt.Sprintf(`<hotel id="%d"/>`, i)
		if i < first.Imported {
			want = fmt.Sprintf(`<city id="%d">%s</city>`, i, want)
		}
		if !strings.HasSuffix(string(got), "<feed>"+want+"</feed>") {
			t.Errorf("got %s", got)
		}
	}
}

func TestServerThatCannotResume(t *testing.T) {
	for mention, prepare := range map[string]func(http.ResponseWriter, *http.Request){
		"200 OK":   func(_ http.ResponseWriter, r *http.Request) { r.Header.Del("Range") },
		"replaced": func(w http.ResponseWriter, r *http.Request) { w.Header().Set("ETag", `"`+r.Header.Get("Range")+`"`) },
	} {
		url, folder := serve(t, prepare), t.TempDir()
		first, _ := attempt(url, folder)
		second, err := attempt(url, folder)
		if err == nil || !strings.Contains(err.Error(), mention) || second.Imported != first.Imported {
			t.Errorf("wanted an error about %q, and got %v", mention, err)
		}
	}
}
