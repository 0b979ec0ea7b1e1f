// Importer is a small caller of feedsplit. It downloads a feed, and has workers write each listing
// to a file in a folder. If the download breaks, run it again, and it carries on from there.
// It's only an example: README.md says what a real one has to add.
package main

import (
	"encoding/json"
	"errors"
	"flag"
	"fmt"
	"io"
	"io/fs"
	"log"
	"net/http"
	"os"
	"path/filepath"
	"strings"
	"sync"

	"feedsplit"
)

const workers = 4

// progress is what's saved after each batch. The ETag tells whether the feed has been replaced.
type progress struct {
	Checkpoint         []byte
	ETag               string
	Imported, Rejected int
}

type importer struct {
	folder   string
	progress progress
}

func main() {
	log.SetFlags(0)
	options := feedsplit.DefaultOptions()
	defineFlags(flag.CommandLine, &options)
	flag.Parse()
	if flag.NArg() != 2 {
		log.Fatal("usage: importer [-listing NAME] [-carry NAME,...] [-omit NAME,...] URL|FILE FOLDER")
	}

	im := &importer{folder: flag.Arg(1)}
	err := im.run(flag.Arg(0), options)
	fmt.Printf("%d imported, %d rejected\n", im.progress.Imported, im.progress.Rejected)
	if err != nil {
		log.Fatal(err)
	}
}

func defineFlags(flags *flag.FlagSet, options *feedsplit.Options) {
	flags.StringVar(&options.Listing, "listing", options.Listing, "the listings' element name")
	flags.Func("carry", "the `names` of the ancestors' children to carry, with commas between",
		addNamesTo(&options.Carry))
	flags.Func("omit", "the `names` of the ancestors to leave out, with commas between",
		addNamesTo(&options.Omit))
}

func addNamesTo(list *[]string) func(string) error {
	return func(names string) error {
		if names != "" {
			*list = append(*list, strings.Split(names, ",")...)
		}
		return nil
	}
}

func (im *importer) run(source string, options feedsplit.Options) error {
	if err := os.MkdirAll(im.folder, 0o755); err != nil {
		return err
	}
	splitter, err := im.newSplitter(options)
	if err != nil {
		return err
	}
	defer splitter.Close()

	offset, err := splitter.Offset()
	if err != nil {
		return err
	}
	feed, err := im.open(source, offset)
	if err != nil {
		return err
	}
	defer feed.Close()

	// Finish is called even if the download broke, to keep the listings that did arrive.
	_, copyErr := io.Copy(splitter, feed)
	finishErr := splitter.Finish()
	if copyErr != nil {
		return copyErr
	}
	return finishErr
}

func (im *importer) progressPath() string { return filepath.Join(im.folder, "progress.json") }

func (im *importer) newSplitter(options feedsplit.Options) (*feedsplit.Splitter, error) {
	saved, err := os.ReadFile(im.progressPath())
	if errors.Is(err, fs.ErrNotExist) {
		return feedsplit.New(options, im.store)
	}
	if err == nil {
		err = json.Unmarshal(saved, &im.progress)
	}
	if err != nil {
		return nil, err
	}
	return feedsplit.Resume(options, im.progress.Checkpoint, im.store)
}

// open returns the feed from an offset on.
func (im *importer) open(source string, offset int64) (io.ReadCloser, error) {
	if !strings.Contains(source, "://") {
		file, err := os.Open(source)
		if err == nil && offset > 0 {
			_, err = file.Seek(offset, io.SeekStart)
		}
		return file, err
	}

	request, err := http.NewRequest("GET", source, nil)
	if err != nil {
		return nil, err
	}
	request.Header.Set("Accept-Encoding", "identity") // Offsets count uncompressed bytes.
	wanted := http.StatusOK
	if offset > 0 {
		request.Header.Set("Range", fmt.Sprintf("bytes=%d-", offset))
		wanted = http.StatusPartialContent
	}

	response, err := http.DefaultClient.Do(request)
	if err != nil {
		return nil, err
	}
	etag := response.Header.Get("ETag")
	switch {
	case response.StatusCode != wanted:
		err = fmt.Errorf("asked for the feed from byte %d, and got %s", offset, response.Status)
	case im.progress.Checkpoint != nil && etag != im.progress.ETag:
		err = errors.New("the feed has been replaced, so import it into a new folder")
	default:
		im.progress.ETag = etag
		return response.Body, nil
	}
	response.Body.Close()
	return nil, err
}

// store writes a batch's documents and then its checkpoint. A file is named for its listing's
// offset, so a batch that was interrupted half way is written over and not added twice.
func (im *importer) store(batch feedsplit.Batch) error {
	var group sync.WaitGroup
	failures := make([]error, workers)
	for worker := range workers {
		group.Add(1)
		go func() {
			defer group.Done()
			for i := worker; i < len(batch.Documents) && failures[worker] == nil; i += workers {
				document := batch.Documents[i]
				path := filepath.Join(im.folder, fmt.Sprintf("%012d.xml", document.Start))
				failures[worker] = os.WriteFile(path, document.XML, 0o644)
			}
		}()
	}
	group.Wait()
	if err := errors.Join(failures...); err != nil {
		return err
	}

	for _, reject := range batch.Rejects {
		log.Printf("rejected %q: %v", reject.Tag, reject.Fault)
	}
	im.progress.Checkpoint = batch.Checkpoint
	im.progress.Imported += len(batch.Documents)
	im.progress.Rejected += len(batch.Rejects)
	return im.saveProgress()
}

func (im *importer) saveProgress() error {
	saved, err := json.Marshal(im.progress)
	if err != nil {
		return err
	}
	draft := im.progressPath() + ".new"
	if err := os.WriteFile(draft, saved, 0o644); err != nil {
		return err
	}
	return os.Rename(draft, im.progressPath())
}
