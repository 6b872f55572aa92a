package toprank

// This file holds all of the cgo. It converts values and decides nothing.

/*
#cgo CFLAGS: -I${SRCDIR}/lib
#cgo LDFLAGS: ${SRCDIR}/lib/libtoprank.a
#include <stdlib.h>

// With quotes, cgo would look in the temporary folder first, and might find another build's header.
#include <toprank.h>

// The library keeps pointers to its heap, and Go doesn't know how C aligns a union. So a search
// and the results of its calls all stay in C's memory.
typedef struct {
	toprank_Heap heap;
	toprank_SearchOrProblem search;
	toprank_NothingOrProblem outcome;
	toprank_RequestOrNoneOrProblem request;
	toprank_PageOrProblem page;
} Engine;

static toprank_TryStatus send_reply(Engine *e, toprank_Reply reply, int64_t took) {
	return toprank_try_Search_reply(&e->heap, &e->search.ok, &reply, took, &e->outcome);
}

static toprank_TryStatus send_batch(Engine *e, toprank_Entry *entries, size_t size, bool is_last, int64_t took) {
	toprank_Batch batch = {.entries = {entries, size, 0}, .is_last = is_last};
	return send_reply(e, (toprank_Reply){.kind = toprank_Reply_batch, .batch = batch}, took);
}

static toprank_TryStatus send_scores(Engine *e, toprank_U32OrNone *scores, size_t size, int64_t took) {
	return send_reply(e, (toprank_Reply){.kind = toprank_Reply_scores, .scores = {scores, size, 0}}, took);
}

static toprank_TryStatus send_verdicts(Engine *e, toprank_BoolOrNone *verdicts, size_t size, int64_t took) {
	return send_reply(e, (toprank_Reply){.kind = toprank_Reply_verdicts, .verdicts = {verdicts, size, 0}}, took);
}

static toprank_TryStatus send_silence(Engine *e, bool interrupted, int64_t took) {
	return send_reply(e, (toprank_Reply){.kind = interrupted ? toprank_Reply_interrupted : toprank_Reply_silence}, took);
}
*/
import "C"

import (
	_ "embed"
	"errors"
	"fmt"
	"runtime"
	"slices"
	"time"
	"unsafe"
)

// Go's cache doesn't look at an archive in LDFLAGS. This makes it notice each new build.
//
//go:embed lib/libtoprank.a
var _ string

// An engine is the library's Search. Only one goroutine may use it at a time.
//
// It must hold none of the caller's functions. The Search's cleanup holds the engine, so a function
// that referred to that Search would keep both in memory for good.
type engine struct {
	c     *C.Engine
	names []string
}

// A request is a scanRequest, a lookupRequest or a checkRequest.
type request any

type scanRequest struct{ source, offset int }

type lookupRequest struct {
	source  int
	recipes []int64
}

type checkRequest struct{ recipes []int64 }

// A reply is a batch, the answers of a lookup or a check, or silence.
type reply interface {
	// isBlank says whether it gives nothing that was asked.
	isBlank() bool
}

type batch struct {
	entries []Entry
	last    bool
}

func (b batch) isBlank() bool { return len(b.entries) == 0 && !b.last }

// interrupted says that the page ended before the call had a fair chance.
type silence struct{ interrupted bool }

func (silence) isBlank() bool { return true }

func newEngine(query Query) (*engine, error) {
	converted := make([]C.toprank_Source, len(query.Sources))
	names := make([]string, len(query.Sources))
	for i, source := range query.Sources {
		names[i] = source.Name
		converted[i].criterion.weight = C.uint32_t(source.Weight)
		converted[i].criterion.max_score = C.uint32_t(source.MaxScore)
		converted[i].criterion.ties_by_id = C.bool(source.TiesByID)
		converted[i].prices.scan = C.uint32_t(source.ScanCost)
		converted[i].prices.lookup = C.uint32_t(source.LookupCost)
		converted[i].lookup_limit = C.uint32_t(source.LookupLimit)
	}
	slice := C.toprank_SourceSlice{data: unsafe.SliceData(converted), size: C.size_t(len(converted))}

	e := &engine{c: (*C.Engine)(C.calloc(1, C.sizeof_Engine)), names: names}
	err := try(func() C.toprank_TryStatus {
		return C.toprank_try_Search_new(
			&e.c.heap, slice, C.uint32_t(query.CheckCost), C.uint32_t(query.Patience), C.uint32_t(query.CheckLimit),
			C.int64_t(query.Minimum), &e.c.search)
	})
	if err == nil && e.c.search.kind != C.toprank_SearchOrProblem_ok {
		err = e.problem(&e.c.search.anon0[0])
	}
	if err != nil {
		e.free()
		return nil, err
	}
	return e, nil
}

func (e *engine) free() {
	C.toprank_free_heap(&e.c.heap)
	C.free(unsafe.Pointer(e.c))
}

func (e *engine) startPage(offset, size int) error {
	return e.edit(func() C.toprank_TryStatus {
		return C.toprank_try_Search_start_page(
			&e.c.heap, e.search(), C.int64_t(offset), C.int64_t(size), &e.c.outcome)
	})
}

// nextRequest returns nil when there's nothing more to ask.
func (e *engine) nextRequest() (request, error) {
	result := &e.c.request
	if err := try(func() C.toprank_TryStatus {
		return C.toprank_try_Search_next_request(&e.c.heap, e.search(), result)
	}); err != nil {
		return nil, err
	}
	if result.kind != C.toprank_RequestOrNoneOrProblem_ok {
		return nil, e.problem(&result.anon0[0])
	}

	next := member[C.toprank_RequestOrNone](&result.anon0[0])
	if !next.is_some {
		return nil, nil
	}
	converted := convertRequest(&next.value)
	return converted, try(func() C.toprank_TryStatus { return C.toprank_try_drop_Request(&e.c.heap, &next.value) })
}

// convertRequest returns a copy that refers to none of the library's memory.
func convertRequest(next *C.toprank_Request) request {
	switch union := &next.anon0[0]; next.kind {
	case C.toprank_Request_scan:
		scan := member[C.toprank_Scan](union)
		return scanRequest{int(scan.source), int(scan.offset)}
	case C.toprank_Request_look_up:
		group := member[C.toprank_GroupLookup](union)
		return lookupRequest{int(group.source), convertRecipes(&group.recipes)}
	case C.toprank_Request_check:
		return checkRequest{convertRecipes(member[C.toprank_IntList](union))}
	}
	panic("toprank: unknown kind of request")
}

func convertRecipes(list *C.toprank_IntList) []int64 {
	return slices.Clone(unsafe.Slice((*int64)(list.data), list.size))
}

// send answers the latest request. took is the time since the page's previous reply, or its start.
func (e *engine) send(got reply, took time.Duration) error {
	switch got := got.(type) {
	case batch:
		return e.sendBatch(got.entries, got.last, took)
	case answers[uint32]:
		return e.sendScores(got, took)
	case answers[bool]:
		return e.sendVerdicts(got, took)
	case silence:
		return e.sendSilence(got.interrupted, took)
	}
	panic("toprank: unknown kind of reply")
}

func (e *engine) sendBatch(entries []Entry, last bool, took time.Duration) error {
	converted := make([]C.toprank_Entry, len(entries))
	for i, entry := range entries {
		converted[i].recipe = C.int64_t(entry.Recipe)
		converted[i].score = C.uint32_t(entry.Score)
	}
	return e.edit(func() C.toprank_TryStatus {
		return C.send_batch(e.c, unsafe.SliceData(converted), C.size_t(len(converted)), C.bool(last), C.int64_t(took))
	})
}

func (e *engine) sendScores(scores []answer[uint32], took time.Duration) error {
	converted := make([]C.toprank_U32OrNone, len(scores))
	for i, score := range scores {
		converted[i].is_some, converted[i].value = C.bool(score.given), C.uint32_t(score.value)
	}
	return e.edit(func() C.toprank_TryStatus {
		return C.send_scores(e.c, unsafe.SliceData(converted), C.size_t(len(converted)), C.int64_t(took))
	})
}

func (e *engine) sendVerdicts(verdicts []answer[bool], took time.Duration) error {
	converted := make([]C.toprank_BoolOrNone, len(verdicts))
	for i, verdict := range verdicts {
		converted[i].is_some, converted[i].value = C.bool(verdict.given), C.bool(verdict.value)
	}
	return e.edit(func() C.toprank_TryStatus {
		return C.send_verdicts(e.c, unsafe.SliceData(converted), C.size_t(len(converted)), C.int64_t(took))
	})
}

func (e *engine) sendSilence(interrupted bool, took time.Duration) error {
	return e.edit(func() C.toprank_TryStatus { return C.send_silence(e.c, C.bool(interrupted), C.int64_t(took)) })
}

func (e *engine) page() (Page, error) {
	result := &e.c.page
	if err := try(func() C.toprank_TryStatus {
		return C.toprank_try_Search_page(&e.c.heap, e.search(), result)
	}); err != nil {
		return Page{}, err
	}
	if result.kind != C.toprank_PageOrProblem_ok {
		return Page{}, e.problem(&result.anon0[0])
	}

	found := member[C.toprank_Page](&result.anon0[0])
	page := Page{Complete: bool(found.is_complete), Last: bool(found.is_last)}
	for _, place := range unsafe.Slice(found.places.data, found.places.size) {
		page.Places = append(page.Places, Place{
			Recipe:   int64(place.recipe),
			MinTotal: int64(place.min_total),
			MaxTotal: int64(place.max_total),
			Certain:  bool(place.is_certain),
		})
	}
	return page, try(func() C.toprank_TryStatus { return C.toprank_try_drop_Page(&e.c.heap, found) })
}

func (e *engine) search() *C.toprank_Search {
	return member[C.toprank_Search](&e.c.search.anon0[0])
}

// edit makes a call whose only result is in e.c.outcome.
func (e *engine) edit(call func() C.toprank_TryStatus) error {
	if err := try(call); err != nil {
		return err
	}
	if e.c.outcome.kind != C.toprank_NothingOrProblem_ok {
		return e.problem(&e.c.outcome.anon0[0])
	}
	return nil
}

var flaws = map[C.toprank_Flaw]string{
	C.toprank_Flaw_out_of_order: "is out of order, or above MaxScore",
	C.toprank_Flaw_repeated:     "is listed twice",
	C.toprank_Flaw_changed:      "has two different scores",
	C.toprank_Flaw_skipped:      "has a score by Lookup, but Scan skipped it",
}

func (e *engine) problem(union *byte) error {
	switch problem := member[C.toprank_Problem](union); problem.kind {
	case C.toprank_Problem_total_too_large:
		return errors.New("toprank: the highest possible total doesn't fit in an int64")
	case C.toprank_Problem_negative_minimum:
		return errors.New("toprank: a Minimum can't be negative")
	case C.toprank_Problem_bad_range:
		return errors.New("toprank: a page's offset and size must be from 0 to 1<<56")
	case C.toprank_Problem_contradiction:
		found := member[C.toprank_Contradiction](&problem.anon0[0])
		return fmt.Errorf("%w: in %q, recipe %d %s",
			ErrContradiction, e.names[found.source], found.recipe, flaws[found.flaw])
	}
	panic("toprank: a reply didn't match its request")
}

// try turns a call that stopped, as when memory runs out, into an error.
func try(call func() C.toprank_TryStatus) error {
	// The reason for a stop belongs to the thread.
	runtime.LockOSThread()
	defer runtime.UnlockOSThread()
	switch call() {
	case C.toprank_RETURNED:
		return nil
	case C.toprank_HEAP_LOST:
		return errors.New("toprank: the search was lost when an earlier call stopped")
	}
	return errors.New("toprank: " + C.GoString(C.toprank_stopped()))
}

// member reads a C union, which cgo shows as bytes, as one of its members.
func member[T any](union *byte) *T { return (*T)(unsafe.Pointer(union)) }
