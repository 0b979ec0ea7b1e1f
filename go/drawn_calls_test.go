package feedsplit

import (
	"fmt"
	"math/rand/v2"
	"reflect"
	"runtime"
	"slices"
	"testing"
	"unsafe"

	"feedsplit/internal/litter"
)

// play makes the calls that a seed draws, each by way of run, and returns all that they answered.
// Any call may follow any other, including one that was refused or that closed the Splitter.
func play(seed uint64, run func(call func())) (answers []any) {
	random := rand.New(rand.NewPCG(seed, 0))
	note := func(values ...any) { answers = append(answers, values...) }
	feed := pick(random, twoHotels, sample, "<feed/>", "<feed><hotel>&</hotel></feed>", "<a><hotel/></b>",
		"<feed><name>Nice</name><hotel/><name>Pau</name><hotel/></feed>")

	var (
		options    Options
		splitter   *Splitter
		checkpoint []byte
		rest       string
	)
	store := func(batch Batch) error {
		note(batch)
		checkpoint = batch.Checkpoint
		return nil
	}
	adopt := func(made *Splitter, err error) {
		note(err)
		if err != nil {
			return
		}
		if splitter != nil {
			splitter.Close()
		}
		offset, err := made.Offset()
		note(offset, err)
		splitter, rest = made, feed[offset:]
	}

	askForDefaults := func() { options = DefaultOptions(); note(options) }
	begin := func() { adopt(New(options, store)) }
	write := func() {
		written, err := splitter.Write([]byte(rest[:min(random.IntN(150), len(rest))]))
		note(written, err)
		rest = rest[written:]
	}
	steps := []func(){
		askForDefaults, askForDefaults, begin, write, write, write,
		func() { adopt(Resume(options, checkpoint, store)) },
		func() { note(splitter.Offset()) },
		func() { note(splitter.Finish()) },
		func() { splitter.Close() },
		func() {
			namespace := pick(random, "", "urn:feed")
			options.Namespace = pick(random, nil, &namespace)
			options.Carry = pick(random, nil, []string{"name", "lat"}, []string{"name"}, []string{""})
			options.MaxBatchListings = random.Int64N(3) // The library refuses 0.
		},
	}

	run(askForDefaults)
	run(begin)
	for range 30 {
		run(pick(random, steps...))
	}
	run(splitter.Close)
	return answers
}

func pick[T any](random *rand.Rand, choices ...T) T { return choices[random.IntN(len(choices))] }

// collectNonstop keeps the garbage collector running until the test ends.
func collectNonstop(t *testing.T) {
	running := t.Context()
	go func() {
		for running.Err() == nil {
			runtime.GC()
		}
	}()
}

// Whatever ran before a call, on whichever thread, and whatever runs beside it, it gives the answer
// that it would give alone. What C leaves unset is filled here with words that Go won't accept as
// pointers, so a call that lets Go take one for a pointer ends the process.
func TestAnyCallsAnswerAsTheyWouldAlone(t *testing.T) {
	alone := make([][]any, 500)
	for seed := range alone {
		alone[seed] = play(uint64(seed), func(call func()) { litter.With(0, call) })
	}

	for name, word := range map[string]uintptr{
		"an address in Go's heap":       uintptr(unsafe.Pointer(t)), // cgo refuses to pass this to C.
		"a small number":                8,                          // Go refuses this on a stack that it moves.
		"Go's mark for a dead variable": 0xdeaddeaddeaddead,         // The collector refuses this anywhere.
	} {
		t.Run(name, func(t *testing.T) {
			collectNonstop(t)
			inNewGoroutine := func(call func()) {
				inGoroutines(t, 1, func() error { litter.With(word, call); return nil })
			}
			playAll := func() error {
				for seed, wanted := range alone {
					if got := play(uint64(seed), inNewGoroutine); !reflect.DeepEqual(got, wanted) {
						return fmt.Errorf("seed %d got %+v, and alone it got %+v", seed, got, wanted)
					}
				}
				return nil
			}
			inGoroutines(t, 1, slices.Repeat([]func() error{playAll}, 4)...)
		})
	}
}
